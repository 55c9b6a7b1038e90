import sim
import ./engine/pile { bracket, join_in_rounds }
import ./summaries { exactly }
import ./test/helpers { add, indexes_in }
import ./tests/made_up { Patch, each_taking, make_up_run }
import ./tests/ranges { OneToFive, UpToSix }

with Desks = new_desks<Sums>(), Parts = new_parts<Int>()
with Desks = new_desks<Names>(), Parts = new_parts<Text>()
with Desks = new_desks<Hunt>()
with Desks = new_desks<Roll>()
with Desks = new_desks<Survey>(), Parts = new_parts<Bounds>()
with Desks = new_desks<Solver>(), Parts = new_parts<Change>()

fn append(edit text: Text, later: Text) { text.add(later) }

// Adds up its indexes. Each one from `dear_from` up to `dear_to` takes 1 ms.
data Sums { dear_from: Int = 0, dear_to: Int = 0 }

Sums is Kernel {
  Data = ()

  fn run(self, _data: (), span: Span) {
    dear = min(span.to, @dear_to) - max(span.from, @dear_from)
    if dear > 0 { _ = tasks.sleep(1ms * dear) }
    var total = 0
    for x in span.from..span.to { total += x }
    span.give(total)
  }
}

test "a sum counts its starting value and each index once, on any number of threads" {
  with_team((), Options { threads: each(1, 2, 3, 4, 17, 256) }, (edit team: Team<Sums>) => {
    var job = team.new_reduction(1, 1001)
    for runs in 1..=3 {
      expect team.reduce(edit job, Sums {}, 7, add) == 500_507
      expect indexes_in(job.report()) == 1000 * runs
    }
  })
}

test "an empty range returns the starting value, without calling the kernel" {
  with_team((), Options { threads: 3 }, (edit team: Team<Sums>) => {
    var job = team.new_reduction(5, each(5, -5))
    expect team.reduce(edit job, Sums {}, 7, add) == 7
    expect job.report().threads.all(line => line == ThreadReport {})
  })
}

test "a run with no result drops its kernel's parts, and the next one doesn't see them" {
  with_team((), Options { threads: 3 }, (edit team: Team<Sums>) => {
    var job = team.new_reduction(0, 10), plain = team.new_loop(0, 100)
    for _ in 0..2 {
      team.run(edit plain, Sums {})
      expect team.reduce(edit job, Sums {}, 0, add) == 45
    }
  })
}

test "a kernel that gives parts of another type is never taken to have given nothing" {
  sim.allow_panics(1)
  expect tasks.isolated(() => {
    var team = without_helpers<Sums>((), 1), job = team.new_reduction(0, 10)
    team.reduce(edit job, Sums {}, ">", append)
  }) fails tasks.StopReport { .. }
}

test "a reduction can't be run by a later team of another size" {
  sim.allow_panics(1)
  made = with_team((), Options { threads: 4 }, (edit team: Team<Sums>) => team.new_reduction(0, 10))
  expect tasks.isolated(() => {
    var team = without_helpers<Sums>((), 3), job = copy made
    team.reduce(edit job, Sums {}, 0, add)
  }) fails tasks.StopReport { .. }
}

test "a sum shares out unexpected work, and then learns it" {
  sim.set_max_delay(0ms)
  with_team((), Options { threads: 4 }, (edit team: Team<Sums>) => {
    var job = team.new_reduction(0, 1000)

    // A simulation charges 1 ms for each 1,000 locks that are taken, so free runs are made up.
    for _ in 0..10 { make_up_run(edit job.job, Patch {}, :on_one_thread) }
    expect job.boundaries() == [0, 252, 501, 753, 1000]  // These have 84, 83, 84 and 83 blocks.

    job.clear_report()
    (dear, start) = (Sums { dear_to: 250 }, Clock.monotonic())
    expect team.reduce(edit job, dear, 0, add) == 499_500
    expect Clock.monotonic() - start <= 150ms
    expect job.report().threads.sum(thread => thread.taken.indexes) >= 100

    for _ in 0..50 { expect team.reduce(edit job, dear, 0, add) == 499_500 }
    bounds = job.boundaries()
    expect bounds[1] < 100

    _ = team.reduce(edit job, dear, 0, add)
    expect job.boundaries() == bounds
  })
}

test "with smaller blocks, a narrow patch of work in a long range is shared out too" {
  sim.set_max_delay(0ms)
  with_team((), Options { threads: 4 }, (edit team: Team<Sums>) => {
    var job = team.new_reduction(0, 25_600, block: 25), took = 0s
    for _ in 0..20 {
      start = Clock.monotonic()
      _ = team.reduce(edit job, Sums { dear_from: 400, dear_to: 500 }, 0, add)
      took = Clock.monotonic() - start
    }

    // By default those indexes would all be in one block.
    expect took <= 50ms
  })
}

// Names each index, in a grid whose corner is at (-1, 4). A position takes 9 ms if its bit is set.
data Names { width: Int, dear: u64 = 0 }

Names is Kernel {
  Data = ()

  fn run(self, _data: (), span: Span) {
    var names = ""
    for x in span.from..span.to {
      position = (span.y - 4) * @width + x + 1
      if position < 64 and ((@dear >> position) & 1) == 1 { _ = tasks.sleep(9ms) }
      names.add("({x},{span.y})")
    }

    span.give(names)
  }
}

fn expect_row_order(edit team: Team<Names>, grain: Grain) {
  var grid = team.new_reduction_2d(-1, 2, 4, 6, grain)
  for _ in 0..2 {
    expect team.reduce(edit grid, Names { width: 3 }, ">", append)
      == ">(-1,4)(0,4)(1,4)(-1,5)(0,5)(1,5)"
  }
}

test "parts are joined in row order, however the threads interleave" {
  grain = each(1, 2, 4, 100)
  simulate(only: [], () => with_team((), Options { threads: 3 }, (edit team: Team<Names>) => {
    expect_row_order(edit team, grain)
  }))
}

test "parts are joined in row order if no helper ever turns up" {
  var team = without_helpers<Names>((), 3)
  expect_row_order(edit team, each(1, 2, 4, 100))
}

// Groups the names of the first `count` indexes as README.md says, with brackets to show how.
fn plain_names(width: Int, count: Int, block: Int) -> Text {
  var blocks = List<Text>()
  for first in 0..count by block {
    var rows = List<Text>()
    for position in first..min(first + block, count) {
      if position == first or position % width == 0 { rows.push("") }
      rows[rows.size - 1].add("({position % width - 1},{position / width + 4})")
    }

    blocks.push(rows[0])
    for row in rows[1..] { bracket(edit blocks[blocks.size - 1], row) }
  }

  join_in_rounds(blocks, bracket).map(all => "(> {all})") else ">"
}

test "a result is grouped as README.md says, while the costs and the regions shift" (
  width: UpToSix,
  height: UpToSix,
  threads: OneToFive,
  grain: OneToFive,
  block: OneToFive?,
  rounds: [u64; 5],
) {
  plain = plain_names(width, width * height, max((block else 0) / grain, 1) * grain)
  with_team((), Options { threads, spin: 0us }, (edit team: Team<Names>) => {
    var grid = team.new_reduction_2d(-1, width - 1, 4, 4 + height, grain, block)
    for dear in rounds {
      expect team.reduce(edit grid, Names { width, dear }, ">", bracket) == plain
      expect grid.boundaries().all(at => at % grain == 0 or at == width * height)
    }
  })
}

test "moving the end adds and drops rows, even if there were none" {
  simulate(only: [], () => with_team((), Options { threads: 3 }, (edit team: Team<Names>) => {
    var grid = team.new_reduction_2d(-1, 2, 4, 6)
    names = Names { width: 3 }
    _ = team.reduce(edit grid, names, ">", append)
    grid.move_end(7)
    expect team.reduce(edit grid, names, ">", append)
      == ">(-1,4)(0,4)(1,4)(-1,5)(0,5)(1,5)(-1,6)(0,6)(1,6)"

    grid.move_end(2)
    grid.clear_report()
    expect team.reduce(edit grid, names, ">", append) == ">"
    expect grid.report().threads.all(line => line == ThreadReport {})
    grid.move_end(5)
    expect team.reduce(edit grid, names, ">", append) == ">(-1,4)(0,4)(1,4)"
  }))
}

test "a grid that only has row 0 gains rows, where a line gains indexes" {
  with_team((), Options { threads: 2 }, (edit team: Team<Sums>) => {
    var grid = team.new_reduction_2d(0, 3, 0, 1), line = team.new_reduction(0, 3)
    grid.move_end(5)
    line.move_end(5)
    expect team.reduce(edit grid, Sums {}, 0, add) == 15
    expect team.reduce(edit line, Sums {}, 0, add) == 10
  })
}

test "a sum and its report are right while the end goes far out and comes back" {
  with_team((), Options { threads: 4 }, (edit team: Team<Sums>) => {
    var job = team.new_reduction(0, 2000)
    for (end, sum) in [(2000, 1_999_000), (1_100_000, 604_999_450_000), (2000, 1_999_000)] {
      job.move_end(end)
      expect team.reduce(edit job, Sums {}, 0, add) == sum
    }

    expect job.report().runs == 3 and indexes_in(job.report()) == 1_104_000
  })
}

test "a result is grouped as a new reduction's would be, wherever the end has been" (
  width: UpToSix,
  threads: OneToFive,
  grain: OneToFive,
  block: OneToFive?,
  heights: [u8; 4],
) {
  with_team((), Options { threads, spin: 0us }, (edit team: Team<Names>) => {
    var grid = team.new_reduction_2d(-1, width - 1, 4, 4, grain, block)
    for height in heights {
      grid.move_end(4 + Int(height))
      size = width * height
      plain = plain_names(width, size, max((block else size / 256) / grain, 1) * grain)
      expect team.reduce(edit grid, Names { width }, ">", bracket) == plain
    }
  })
}

test "a reduction keeps its costs, and its boundaries as nearly as it can, as its blocks change" {
  team = without_helpers<Sums>((), 4)
  var job = team.new_reduction(0, 1000)
  make_up_run(edit job.job, each_taking(1_000_000), :on_one_thread)
  expect job.boundaries() == [0, 252, 501, 753, 1000]

  // The blocks go from 3 indexes to 4, to 3,906 and to 1.
  job.move_end(1024)
  expect job.boundaries() == [0, 252, 500, 752, 1024]
  job.move_end(1_000_000)
  expect job.boundaries() == [0, 0, 0, 0, 1_000_000]
  job.move_end(500)
  expect job.job.plan.profile.end().cost == 500_000_000
}

test "a reduction whose blocks change before every run still learns" {
  sim.set_max_delay(0ms)
  with_team((), Options { threads: 4, spin: 0us }, (edit team: Team<Sums>) => {
    var job = team.new_reduction(0, 2000)
    for run in 0..60 {
      end = [1700, 2000, 2300][run % 3]
      job.move_end(end)
      job.clear_report()
      expect team.reduce(edit job, Sums { dear_to: 400 }, 0, add) == end * (end - 1) / 2
      if run >= 20 {
        expect 85 <= job.boundaries()[1] <= 115 and job.report().changed_hands() < 0.1
      }
    }
  })
}

// Adds x + 100 y for each index that it tests. A span takes 1 ms, so that no simulated thread runs
// on by itself forever, and each test in the row `slow_row` takes 1 s.
data Hunt { wanted: List<Point>, slow_row: Int? = none }

Hunt is Kernel {
  Data = ()

  fn run(self, _data: (), span: Span) {
    _ = tasks.sleep(1ms)
    var total = 0
    span.stop_at_first(x => {
      if span.y == @slow_row { _ = tasks.sleep(1s) }
      total += x + 100 * span.y
      @wanted.has(Point { x, y: span.y })
    })

    span.give(total)
  }
}

test "a search's result covers just the indexes up to its lowest match" {
  // With a slow first row, the higher match is found first.
  slow_row = each<Int?>(none, 10, 13)
  (lowest, first) = (Point { x: 2, y: 13 }, Point { x: -3, y: 10 })
  everything = List.filled_by(100, at => Point { x: at % 10 - 3, y: at / 10 + 10 })
  simulate(only: [], () => with_team((), Options { threads: 3 }, (edit team: Team<Hunt>) => {
    var grid = team.new_reduction_2d(-3, 7, 10, 20, grain: 7)
    two = Hunt { wanted: [lowest, Point { x: -3, y: 18 }], slow_row }
    expect team.find_and_reduce(edit grid, two, 0, add) == (lowest, 40_842)
    expect indexes_in(grid.report()) == 36
    expect team.find_and_reduce(edit grid, Hunt { wanted: [] }, 0, add) == (none, 145_150)
    expect team.find_and_reduce(edit grid, Hunt { wanted: everything }, 0, add) == (first, 997)
    expect team.reduce(edit grid, two, 0, add) == 40_842
  }))
}

test "what the caller ran past the match, for helpers that never turned up, doesn't count" {
  var team = without_helpers<Hunt>((), 3)
  var job = team.new_reduction(0, 2000, block: each(1, 4, 7))
  for x in [1999, 1023, 700, 1024, 0, 1335] {
    at = Point { x, y: 0 }
    expect team.find_and_reduce(edit job, Hunt { wanted: [at] }, 0, add) == (at, x * (x + 1) / 2)
  }
}

test "a repeated search of a trillion indexes learns to share the part before its match" {
  sim.set_max_delay(0ms)
  with_team((), Options { threads: 3 }, (edit team: Team<Hunt>) => {
    var job = team.new_reduction_2d(0, 1000, 0, 1_000_000_000)
    at = Point { x: 999, y: 9 }
    for _ in 0..20 {
      expect team.find_and_reduce(edit job, Hunt { wanted: [at] }, 0, add) == (at, 9_495_000)
    }

    expect job.boundaries()[..3] == [0, 4096, 8192]
  })
}

// Like Names, but it searches for the positions whose bits are set in `matching`.
data Roll { width: Int, matching: u64, dear: u64 }

Roll is Kernel {
  Data = ()

  fn run(self, _data: (), span: Span) {
    var names = ""
    span.stop_at_first(x => {
      position = (span.y - 4) * @width + x + 1
      if ((@dear >> position) & 1) == 1 { _ = tasks.sleep(9ms) }
      names.add("({x},{span.y})")
      ((@matching >> position) & 1) == 1
    })

    span.give(names)
  }
}

fn expect_roll(edit team: Team<Roll>, edit grid: Reduction, roll: Roll, size: Size, block: Int) {
  lowest = List.filled_by(size, position => (roll.matching >> position) & 1).find(1)
  at = lowest.map(position => Point { x: position % roll.width - 1, y: position / roll.width + 4 })
  needed = lowest.map(position => position + 1) else size
  grid.clear_report()
  expect team.find_and_reduce(edit grid, roll, ">", bracket)
    == (at, plain_names(roll.width, needed, block))
  expect indexes_in(grid.report()) == needed
}

test "a search's result is grouped as README.md says, whatever earlier ones taught it" (
  width: UpToSix,
  height: UpToSix,
  threads: OneToFive,
  block: OneToFive,
  rounds: [(u64, u8, u64); 5],
) {
  with_team((), Options { threads, spin: 0us }, (edit team: Team<Roll>) => {
    var grid = team.new_reduction_2d(-1, width - 1, 4, 4 + height, block: block)
    for (bits, shift, dear) in rounds {
      roll = Roll { width, matching: bits <<% (Int(shift) % 36), dear }
      expect_roll(edit team, edit grid, roll, width * height, block)
    }
  })
}

test "no work past the lowest match shows in a result, however the threads interleave" {
  // The regions start at 0, 6 and 12. These have a match in each, and at two ends that meet.
  first = each<u64>(0b000001_000100_010000, 0b000001_100000_000000)
  dear = each<u64>(0, 0b1, 0b000000_000001_000000)
  options = Options { threads: 3, spin: 0us }
  simulate(only: [], () => with_team((), options, (edit team: Team<Roll>) => {
    var grid = team.new_reduction_2d(-1, 2, 4, 10, block: 2)
    for matching in [first, 1 << 14, 0] {
      expect_roll(edit team, edit grid, Roll { width: 3, matching, dear }, 18, 2)
    }
  }))
}

data Bounds { largest: Largest = Largest {}, smallest: Smallest = Smallest {} }

fn Bounds.join(edit self, later: Bounds) {
  @largest.join(later.largest)
  @smallest.join(later.smallest)
}

data Survey {}

Survey is Kernel {
  Data = [F64]

  fn run(self, values: [F64], span: Span) {
    var bounds = Bounds {}
    for x in span.from..span.to {
      bounds.largest.add(values[x], x)
      bounds.smallest.add(values[x], x)
    }

    span.give(bounds)
  }
}

fn extreme(value: F64, x: Int) -> Extreme { Extreme { value, at: Point { x, y: 0 } } }

fn expect_bounds(values: [F64], block: Grain?, largest: Extreme?, smallest: Extreme?) {
  bounds = with_team(values, Options { threads: 3 }, (edit team: Team<Survey>) => {
    var job = team.new_reduction(0, values.size, block: block)
    team.reduce(edit job, Survey {}, Bounds {}, Bounds.join)
  })

  expect exactly(bounds.largest.found) == exactly(largest)
  expect exactly(bounds.smallest.found) == exactly(smallest)
}

test "the largest and the smallest come with their lowest index, and a NaN wins both" {
  (block, nan, lowest) = (each<Grain?>(none, 2, 5), 0.0 / 0.0, -F64.infinity())
  expect_bounds([3.0, 9.0, -2.0, 9.0, -2.0], block, extreme(9.0, 1), extreme(-2.0, 2))
  expect_bounds([3.0, 9.0, -2.0, nan, nan], block, extreme(nan, 3), extreme(nan, 3))
  expect_bounds([-0.0, 0.0], block, extreme(-0.0, 0), extreme(-0.0, 0))
  expect_bounds([lowest; 5], block, extreme(lowest, 0), extreme(lowest, 0))
  expect_bounds([], block, none, none)
}

data Change { largest: Largest = Largest {}, squares: Sum = Sum {} }

fn Change.join(edit self, later: Change) {
  @largest.join(later.largest)
  @squares.join(later.squares)
}

// The third array is for the loop that has no result.
type Solver = relax(Int) | add_up | fill(F64)

Solver is Kernel {
  Data = [Floats]

  fn run(self, arrays: [Floats], span: Span) {
    match self {
      :relax(step) => span.give(arrays[step % 2].view(span, before => {
        var change = Change {}
        for x in span.from..span.to {
          mean = (before[x - 1] + before[x + 1]) / 2.0
          arrays[1 - step % 2].set(x, mean)
          change.largest.add((mean - before[x]).abs(), x)
          change.squares.add((mean - before[x]).powi(2))
        }

        change
      }))
      :add_up => Sums {}.run((), span)
      :fill(value) => for x in span.from..span.to { arrays[2].set(x, value) }
    }
  }
}

test "a run can view and write arrays too, between runs with other results and with none" {
  arrays = List.filled_by(3, _ => Floats(5))
  for array in arrays { array.set(4, 8.0) }
  simulate(only: [], () => with_team(arrays, Options { threads: 3 }, (edit team: Team<Solver>) => {
    var inside = team.new_reduction(1, 4), numbers = team.new_reduction(1, 1001)
    var whole = team.new_loop(0, 5)
    for step, (largest, x, squares) in [(4.0, 3, 16.0), (2.0, 2, 4.0), (1.0, 1, 2.0)] {
      change = team.reduce(edit inside, :relax(step), Change {}, Change.join)
      expect change.largest.found == extreme(largest, x) and change.squares.total == squares
      expect team.reduce(edit numbers, :add_up, 7, add) == 500_507
      team.run(edit whole, :fill(squares))
      expect arrays[2].to_list() == [squares; 5]
    }
  }))

  expect arrays[1].to_list() == [0.0, 1.0, 2.0, 5.0, 8.0]
}
