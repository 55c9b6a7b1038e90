// How long a search takes, and how many tests it wastes past its match.

import clock { FineClock }
import sim
import tasks
import ../engine/stops { stop_at }
import ../loops {
  Desks, Grain, Kernel, Options, Parts, Point, Span, Team, loop_of, new_desks, new_parts, with_team,
  without_helpers,
}
import ../test/helpers { add, indexes_in }
import ./ranges { OneToFive, OneToFour, UpToSix }

with Desks = new_desks<Seek>(), Parts = new_parts<Int>(), TestCount = Counter {}
with Desks = new_desks<Slope>(), Spent = Stopwatch {}

// How long the test at a position takes.
pub type TestTime =
  | free
  | one_ms
  // 1 ms below this position, and an hour from there on.
  | dear_from(Int)
  // Each stretch of 100 positions has its own time.
  | by_hundreds(List<Duration>)
  // One in 1,000 takes 1 ms, so that no simulated thread runs on by itself forever.
  | mostly_free

fn TestTime.at(self, position: Int) -> Duration {
  match self {
    :free => 0ms
    :one_ms => 1ms
    :dear_from(first) => if position < first { 1ms } else { 1h }
    :by_hundreds(times) => times[position / 100]
    :mostly_free => if position % 1000 == 0 { 1ms } else { 0ms }
  }
}

// Matches one position or two, in a line or in a grid whose corner is at (0, 0). A cancel can't
// shorten a test, just as it couldn't shorten computing. A span's part is its number of tests,
// which it also adds to `TestCount`.
pub data Seek { wanted: Int, other: Int? = none, time: TestTime = :one_ms, width: Int = 0 }

pub Seek is Kernel {
  Data = ()

  fn run(self, _data: (), span: Span) {
    var tests = 0
    span.stop_at_first(x => {
      position = span.y * @width + x
      time = @time.at(position)
      if time > 0ms { _ = tasks.uncanceled(forever, () => tasks.sleep(time)) }
      tests += 1
      position == @wanted or position == @other
    })

    TestCount.add(tests)
    span.give(tests)
  }
}

pub locked port TestCount = Counter { add, total, clear }

pub data Counter { sum: Int = 0 }

fn Counter.add(edit self, amount: Int) { @sum += amount }

fn Counter.total(self) -> Int { @sum }

fn Counter.clear(edit self) { @sum = 0 }

test "a search of a vast range ends as soon as the match is found" {
  sim.set_max_delay(0ms)
  with_team((), Options { threads: 3, spin: 0us }, (edit team: Team<Seek>) => {
    var all = team.new_loop(0, Int.max_value())
    expect team.find(edit all, Seek { wanted: 19 }) == Point { x: 19, y: 0 }
  })

  expect TestCount.total() <= 3 * 21
}

test "a long search wastes only a small part of its tests after the match is found" {
  sim.set_max_delay(0ms)
  with_team((), Options { threads: 3, spin: 0us }, (edit team: Team<Seek>) => {
    var all = team.new_loop(0, Int.max_value())
    expect team.find(edit all, Seek { wanted: 999 }) == Point { x: 999, y: 0 }
  })

  expect TestCount.total() <= 3 * 1000 + 2 * 32
}

test "a thread that has found a higher match still notices the lowest one at once" {
  sim.set_max_delay(0ms)
  with_team((), Options { threads: 2, spin: 0us }, (edit team: Team<Seek>) => {
    // The helper's first test matches, and it then takes a chunk of the caller's region.
    var all = team.new_loop(0, 1_000_000_000)
    other = all.boundaries()[1]
    expect team.find(edit all, Seek { wanted: 19, other }) == Point { x: 19, y: 0 }
  })

  expect TestCount.total() <= 2 * 21
}

test "a repeated search learns to share the part before its match" {
  sim.set_max_delay(0ms)
  with_team((), Options { threads: 3, spin: 0us }, (edit team: Team<Seek>) => {
    var job = team.new_loop(0, 100_000), took = 0s
    for _ in 0..15 {
      start = Clock.monotonic()
      expect team.find(edit job, Seek { wanted: 149 })?.x == 149
      took = Clock.monotonic() - start
    }

    expect took <= 55ms
  })
}

test "a repeated search with no real end comes to share the part before its match" {
  sim.set_max_delay(0ms)
  end = each(1 << 60, Int.max_value())
  with_team((), Options { threads: 4, spin: 0us }, (edit team: Team<Seek>) => {
    var job = team.new_loop(0, end)
    for run in 1..=25 {
      start = Clock.monotonic()
      expect team.find(edit job, Seek { wanted: 200 })?.x == 200
      expect run < 20 or (Clock.monotonic() - start <= 100ms and job.boundaries()[1] < 100)
    }

    expect job.report().runs == 25 and indexes_in(job.report()) == 25 * 201
  })
}

test "a learned search doesn't go through its whole range once a deadline has passed" {
  sim.set_max_delay(0ms)
  options = Options { threads: 3, spin: 0us }
  tasks.limit_waits(1m, () => with_team((), options, (edit team: Team<Seek>) => {
    var job = team.new_loop(0, 10_000)
    for _ in 0..5 { team.run(edit job, Seek { wanted: 29 }) }
    _ = tasks.uncanceled(forever, () => tasks.sleep(2m))

    TestCount.clear()
    expect team.find(edit job, Seek { wanted: 29 })?.x == 29
    expect TestCount.total() <= 3 * 31
  }))
}

test "no search is much slower than a plain loop, whatever it learned and whenever it's canceled" (
  threads: OneToFive,
  grain: OneToFour,
  matches: [u8; 5],
  deadline_ms: u8?,
) {
  sim.set_max_delay(0ms)
  deadline = deadline_ms.map(ms => 1ms * Int(ms)) else forever
  options = Options { threads, spin: 0us }
  tasks.limit_waits(deadline, () => with_team((), options, (edit team: Team<Seek>) => {
    var job = team.new_loop(0, 2000, grain)
    for wanted in matches {
      start = Clock.monotonic()
      expect team.find(edit job, Seek { wanted })?.x == Int(wanted)

      // Another thread may still finish its batch after the match.
      plain = 1ms * (Int(wanted) + 1)
      expect Clock.monotonic() - start <= plain + plain / 32 + 1ms
    }
  }))
}

test "a repeated search whose tests are dear far past its match waits for at most two of those" {
  sim.set_max_delay(0ms)
  has_result = each(false, true)
  with_team((), Options { threads: 4, spin: 0us }, (edit team: Team<Seek>) => {
    var job = team.new_loop(0, 4000), counting = team.new_reduction(0, 4000, block: 64)
    (seek, at) = (Seek { wanted: 900, time: :dear_from(3600) }, Point { x: 900, y: 0 })
    for _ in 0..12 {
      start = Clock.monotonic()
      if has_result {
        expect team.find_and_reduce(edit counting, seek, 0, add) == (at, 901)
      } else {
        expect team.find(edit job, seek) == at
      }

      expect Clock.monotonic() - start <= 901ms + 2h
    }
  })
}

test "a search takes at most a plain loop's time and two of its dearest tests, whatever they cost" (
  threads: OneToFive,
  rows: OneToFive,
  block: OneToFive?,
  scales: [UpToSix; 6],
  matches: [u16; 4],
) {
  sim.set_max_delay(0ms)
  (width, times) = (600 / rows, scales.map(scale => 1s * 10.pow(scale)))
  with_team((), Options { threads, spin: 0us }, (edit team: Team<Seek>) => {
    var grid = if block is some(size) {
      loop_of(team.new_reduction_2d(0, width, 0, rows, block: 13 * size))
    } else {
      team.new_loop_2d(0, width, 0, rows)
    }

    for number in matches {
      (wanted, start) = (Int(number) % 600, Clock.monotonic())
      found = team.find(edit grid, Seek { wanted, time: :by_hundreds(times), width })
      expect found == Point { x: wanted % width, y: wanted / width }

      var limit = (times.max() else 0s) * 2
      for position in 0..=wanted { limit += times[position / 100] }
      expect Clock.monotonic() - start <= limit
    }
  })
}

// A clock that only moves when a kernel says that it has spent some time.
locked port Spent = Stopwatch { add, nanos }

type Stopwatch { total: Int = 0 }

fn Stopwatch.add(edit self, nanos: Int) { @total += nanos }

fn Stopwatch.nanos(self) -> Int { @total }

type SpentClock {}

SpentClock is FineClock {
  fn nanos(self) -> Int { Spent.nanos() }
}

// A test takes `first` ns before the position `change`, and `then` ns from there on. During the
// test of `stopped_in`, the loop is stopped as if by another thread. `TestCount` counts those from
// that one on.
data Slope { width: Int, first: Int, change: Int, then: Int, stopped_in: Int }

Slope is Kernel {
  Data = ()

  fn run(self, _data: (), span: Span) {
    span.stop_at_first(x => {
      position = span.y * @width + x
      Spent.add(if position < @change { @first } else { @then })
      if position == @stopped_in { stop_at(0) }
      if position == @stopped_in or TestCount.total() > 0 { TestCount.add(1) }
      false
    })
  }
}

// Returns how many tests a lone thread ends after the stop, in a grid of 60,000.
fn count_late_tests(slope: Slope, block: Grain?) -> Int {
  var team = without_helpers<Slope>((), 1)
  rows = 60_000 / slope.width
  var grid = team.new_loop_2d(0, slope.width, 0, rows)
  if block is some(size) {
    grid = loop_of(team.new_reduction_2d(0, slope.width, 0, rows, block: size))
  }

  team.run(edit grid, slope)
  TestCount.total()
}

test "once the cheap tests are 18,000 behind it, a thread ends at most two after a stop"
    with FineClock = SpentClock {} {
  (width, block) = each<(Int, Grain?)>((60_000, none), (30_000, none), (6, none), (60_000, 64))
  (first, then) = each((0, 100), (1, 100), (50, 10_000_000))
  slope = Slope { width, first, change: 12_000, then, stopped_in: 30_000 }
  expect count_late_tests(slope, block) <= 2
}

test "where cheap tests run into dear ones, a thread ends no more than fitted in 4 us, or 1,024"
    with FineClock = SpentClock {} {
  (width, first, change) = (each(60_000, 1000), each(1, 20, 79, 100), each(40_000, 40_150))
  slope = Slope { width, first, change, then: 10_000_000, stopped_in: change }
  expect count_late_tests(slope, none) <= if first < 100 { min(4000 / first, 1024) } else { 2 }
}

test "a thread that jumps from cheap tests to dear ones looks for a stop after the first"
    with FineClock = SpentClock {} {
  var team = without_helpers<Slope>((), 2), job = team.new_loop(0, 6400)

  // The caller runs its own region, and then the last cell of the other.
  team.run(edit job, Slope { width: 0, first: 1, change: 6000, then: 1000, stopped_in: 6200 })
  expect TestCount.total() == 1
}
