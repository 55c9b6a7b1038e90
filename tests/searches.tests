// What a search finds, and what it adds to the report.

import net { ProcessCounters }
import sim
import tasks
import ../loops {
  Desks, Kernel, Loop, Options, Parts, Point, Span, Team, ThreadReport, loop_of, new_desks,
  new_parts, with_team, without_helpers,
}
import ../test/helpers { indexes_in }
import ./fixtures { Marks, Slate, SpanList, Spans, Tile, new_grid, position_in_grid }
import ./made_up { each_taking, make_up_run }
import ./ranges { OneToFive, OneToFour, UpToSix }
import ./search_times { Counter, Seek, TestCount }

with Desks = new_desks<Search>(), Marks = Slate {}, Spans = SpanList {}
with Desks = new_desks<Scan>()
with Desks = new_desks<Beyond>()
with Desks = new_desks<Seek>(), Parts = new_parts<Int>(), TestCount = Counter {}
with Desks = new_desks<Tile>()

// Searches a grid like Mark's for the positions whose bits are set. It marks each that it tests,
// and writes down its spans.
data Search { width: Int, matching: u64, is_slow: Bool = false }

Search is Kernel {
  Data = ()

  fn run(self, _data: (), span: Span) {
    Spans.add(span)
    span.stop_at_first(x => {
      position = position_in_grid(@width, x, span.y)
      if @is_slow { _ = tasks.sleep(1ms * (1 + position % 3)) }
      Marks.add(position, 1)
      ((@matching >> position) & 1) == 1
    })
  }
}

fn expect_lowest(edit team: Team<Search>, edit grid: Loop, search: Search, height: Int) {
  var lowest: Point? = none, needed = 0
  for y in 0..height {
    for x in 0..search.width {
      if lowest is none {
        if ((search.matching >> needed) & 1) == 1 { lowest = Point { x: x - 3, y: y + 10 } }
        needed += 1
      }
    }
  }

  bounds = grid.boundaries()
  grid.clear_report()
  expect team.find(edit grid, search) == lowest
  marks = Marks.wipe(40)
  expect marks[..needed].all(count => count == 1) and marks.all(count => count <= 1)
  expect marks[search.width * height..].all(count => count == 0)

  // The report has each index that a plain loop would have run, on the line of the thread that did.
  var own = List<i128>.filled(team.threads, 0), taken = copy own
  for span in Spans.take_sorted() {
    for x in span.from..span.to {
      (position, thread) = (position_in_grid(search.width, x, span.y), span.thread)
      if position >= needed { continue }
      if bounds[thread] <= position < bounds[thread + 1] {
        own[thread] += 1
      } else {
        taken[thread] += 1
      }
    }
  }

  expect grid.report().threads.map(thread => thread.own.indexes) == own
  expect grid.report().threads.map(thread => thread.taken.indexes) == taken
}

test "a search finds what a plain loop does, whatever earlier ones taught it" (
  width: UpToSix,
  height: UpToSix,
  threads: OneToFive,
  grain: OneToFour,
  rounds: [(u64, u64, u64); 4],
) {
  with_team((), Options { threads, spin: 0us }, (edit team: Team<Search>) => {
    var grid = new_grid(team, width, height, grain)
    for (a, b, c) in rounds {
      matching = (a & b) <<% Int(c % 36)
      expect_lowest(edit team, edit grid, Search { width, matching, is_slow: true }, height)
    }
  })
}

test "a search finds the lowest match, however the threads interleave" {
  // The regions start at 0, 6 and 12. These have a match in each, at two ends that meet, and none.
  first = each<u64>(0b000001_000100_100000, 0b000001_100000_000000, 0)
  is_slow = each(false, true)
  options = Options { threads: 3, spin: 0us }
  simulate(only: [], () => with_team((), options, (edit team: Team<Search>) => {
    var grid = new_grid(team, 9, 2)
    for matching in [first, 1 << 17, 0x3ffff, 0] {
      expect_lowest(edit team, edit grid, Search { width: 9, matching, is_slow }, 2)
    }
  }))
}

// Matches `first`, and every `gap`th position after it.
data Scan { corner: Point = Point { x: -3, y: 10 }, width: Int, first: Int, gap: Int }

fn Scan.matches(self, x: Int, y: Int) -> Bool {
  position = (y - @corner.y) * @width + (x - @corner.x)
  position >= @first and (position - @first) % @gap == 0
}

Scan is Kernel {
  Data = ()

  fn run(self, _data: (), span: Span) { span.stop_at_first(x => @matches(x, span.y)) }
}

fn plain_scan(scan: Scan, height: Int) -> Point? {
  for y in 10..10 + height {
    for x in -3..scan.width - 3 {
      if scan.matches(x, y) { return Point { x, y } }
    }
  }

  none
}

test "a search that's long enough to go in batches finds what a plain loop does" (
  width: u16,
  height: UpToSix,
  threads: OneToFive,
  rounds: [(u32, u8); 3],
) {
  with_team((), Options { threads, spin: 0us }, (edit team: Team<Scan>) => {
    var grid = new_grid(team, width, height)
    for (first, gap) in rounds {
      scan = Scan { width, first: Int(first) % (Int(width) * height + 1), gap: Int(gap) + 1 }
      expect team.find(edit grid, scan) == plain_scan(scan, height)
    }
  })
}

test "a search's batches keep growing from one row to the next" {
  with_team((), Options { threads: 1 }, (edit team: Team<Scan>) => {
    var grid = new_grid(team, 100, 100)
    expect team.find(edit grid, Scan { width: 100, first: 10_000, gap: 1 }) is none
  })

  // Each look for a stop reads a counter. If each row began afresh, there would be 8,000 or so.
  expect ProcessCounters.count.calls.size < 1000
}

test "a search in blocks doesn't go through the rest of a vast chunk" {
  with_team((), Options { threads: 1 }, (edit team: Team<Tile>) => {
    var all = loop_of(team.new_reduction(0, Int.max_value()))
    expect team.find(edit all, Tile { matching_row: 0 }) == Point { x: 0, y: 0 }
  })

  expect ProcessCounters.count.calls.size < 100
}

// Matches `first` and every index after it. It skips the rest, to get through a vast range.
data Beyond { first: Point }

Beyond is Kernel {
  Data = ()

  fn run(self, _data: (), span: Span) {
    if (span.y, span.to) > (@first.y, @first.x) {
      span.stop_at_first(x => (span.y, x) >= (@first.y, @first.x))
    }
  }
}

test "a search is exact in a range at the ends of Int, whose steps cross its rows" {
  (low, high, width) = (Int.min_value(), Int.max_value(), 10_000_000_019)
  first = Point { x: low + each(0, 1, 1000), y: high - each(1, 2, 5) }
  with_team((), Options { threads: 3, spin: 0us }, (edit team: Team<Beyond>) => {
    var grid = team.new_loop_2d(low, low + width, high - 5, high)
    for _ in 0..3 { expect team.find(edit grid, Beyond { first }) == first }
    expect team.find(edit grid, Beyond { first: Point { x: low, y: high } }) is none
  })
}

test "each search adds to the report what a plain loop would have run" {
  simulate(only: [], () => with_team((), Options { threads: 3 }, (edit team: Team<Scan>) => {
    var grid = new_grid(team, 10, 10, grain: 7)

    // This matches (2, 13) and (-3, 18).
    expect team.find(edit grid, Scan { width: 10, first: 35, gap: 45 }) == Point { x: 2, y: 13 }
    expect indexes_in(grid.report()) == 36
    expect team.find(edit grid, Scan { width: 10, first: 100, gap: 1 }) is none
    expect indexes_in(grid.report()) == 136
    expect team.find(edit grid, Scan { width: 10, first: 0, gap: 1 }) == Point { x: -3, y: 10 }
    expect indexes_in(grid.report()) == 137 and grid.report().runs == 3
  }))
}

test "a stopped search of a trillion indexes reports just those up to its match" {
  with_team((), Options { threads: 4 }, (edit team: Team<Seek>) => {
    var job = team.new_loop(0, 1_000_000_000_000)
    expect team.find(edit job, Seek { wanted: 50_000, time: :mostly_free })?.x == 50_000
    expect indexes_in(job.report()) == 50_001
  })
}

test "if a helper never turns up, its indexes up to the match count as taken by the caller" {
  sim.set_max_delay(0ms)
  var team = without_helpers<Seek>((), 2), job = team.new_loop(0, 10)
  expect team.find(edit job, Seek { wanted: 7 })?.x == 7
  lines = job.report().threads
  expect lines[0].own.indexes == 5 and lines[0].taken.indexes == 3 and lines[1] == ThreadReport {}

  // The caller came at that region from the far end, and the time that it wasted there still shows.
  expect TestCount.total() == 10 and lines[0].taken.nanos == 5_000_000
}

test "a search covers just the range up to the end's new place, however the threads interleave" {
  simulate(only: [], () => with_team((), Options { threads: 4 }, (edit team: Team<Seek>) => {
    var job = team.new_loop(0, 100)
    kernel = Seek { wanted: 150, other: 170, time: :free }
    expect team.find(edit job, kernel) is none
    for end in [200, 151, 150] {
      job.move_end(end)
      expect team.find(edit job, kernel)?.x == if end > 150 { some(150) } else { none }
    }

    expect job.report().runs == 4 and indexes_in(job.report()) == 552
  }))
}

test "the end of a loop that has run may move to the largest Int, and back" {
  simulate(only: [], () => with_team((), Options { threads: 4 }, (edit team: Team<Scan>) => {
    var job = team.new_loop(0, 100)
    make_up_run(edit job, each_taking(1_000_000), :on_one_thread)
    kernel = Scan { corner: Point { x: 0, y: 0 }, width: 0, first: 5000, gap: 1 }
    for end in [Int.max_value(), 5001, Int.max_value(), Int.max_value() - 1] {
      job.move_end(end)
      expect team.find(edit job, kernel)?.x == 5000
    }
  }))
}
