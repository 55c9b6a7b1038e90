import ./engine/stops { StopView }
import ./engine/tempo { after_free_tests }

// A span whose x is 7 more than its position, which starts at 100. The tests before it took no
// time.
fn span_of(size: Int, ran_before: Count) -> Span {
  tempo = after_free_tests(ran_before, 100)
  runner = Runner { run: Run { number: 0 }, thread: 0, stop: StopView(), tempo }
  Span.at(Point { x: 107, y: 0 }, size, 100, runner)
}

test "a search tests each index in order up to its match, and stops the loop there" {
  (size, wanted) = (2100, each(107, 108, 139, 1130, 1131, 2206, 2207))
  var stop = StopView(), tested = List<Int>()
  span_of(size, each(0, 100, 1 << 40)).stop_at_first(x => {
    tested.push(x)
    x >= wanted
  })

  expect tested == List.filled_by(min(wanted - 106, size), i => 107 + i)
  expect stop.finish() == if wanted < 107 + size { some(wanted - 7) } else { none }
}

// Another thread stops the loop at `position` during one of a span's tests, none of which match.
// Returns how many tests are made in all.
fn count_tests(ran_before: Count, stopped_in: Int, position: Count) -> Int {
  var stop = StopView(), tests = 0
  span_of(100_000, ran_before).stop_at_first(_ => {
    tests += 1
    if tests == stopped_in { stop_at(position) }
    false
  })

  _ = stop.finish()
  tests
}

test "after a lower stop, a thread makes a 32nd more tests, and never over 1,024" {
  ran_before = each(0, 31, 3200, 32_768, 1_000_000, 1 << 40)
  stopped_in = each(1, 2, 64, 1025, 5000)
  wasted = count_tests(ran_before, stopped_in, 0) - stopped_in
  expect wasted <= 1024 and wasted <= (ran_before + stopped_in) / 32
}

test "a thread that has made many tests looks for a stop only once in 1,024" {
  expect count_tests(1 << 40, 1, 0) == 1024
}

test "a stop further on cuts off just the indexes from there" {
  expect count_tests(each(0, 1 << 40), 1, 100 + 3000) == 3000
}
