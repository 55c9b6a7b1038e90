// Checks how long some loops take on four real threads. Each needs a core to itself, so this can't
// run beside the scripts in test/.
//
//     stet build slow/timings.stet -o tmp/timings && tmp/timings

import clock { FineClock }
import loops { Floats, Loop, Options, Span, Team }
import ../test/helpers { add, check, indexes_in, peak_bytes, scramble }

type Job =
  // Looks for a perfect number. Its part is its number of tests.
  | perfect
  // Matches 90,000. A test takes 200 ns below 360,000, and 10 ms from there on.
  | cliff
  // Adds up one item of each index's own array, through a view.
  | pick
  // Makes an array of this size, views it and drops it.
  | scratch(Size)
  | busy(Patch)
  // Matches one index, with a test of about a nanosecond.
  | seek(Int)

// Each index from `from` up to `to` takes `nanos`, and the others nothing.
data Patch { from: Int = 0, to: Int = 0, nanos: Int = 0 }

Job is loops.Kernel {
  Data = [Floats]

  fn run(self, arrays: [Floats], span: Span) {
    match self {
      :perfect => {
        var tests = 0
        span.stop_at_first(x => {
          tests += 1
          is_perfect(x)
        })

        span.give(tests)
      }
      :cliff => span.stop_at_first(x => {
        work_for(if x < 360_000 { 200 } else { 10_000_000 })
        x == 90_000
      })
      :pick => {
        var sum = 0.0
        for x in span.from..span.to { sum += arrays[x].view(span, all => all[x % 16]) }
        span.give(sum.to_int() else panic("the items are whole"))
      }
      :scratch(size) => check(Floats(size).view(span, all => all.size) == size, "a view's size")
      :seek(wanted) => span.stop_at_first(x => scramble(x) == scramble(wanted))
      :busy(patch) => {
        for _ in max(span.from, patch.from)..min(span.to, patch.to) { work_for(patch.nanos) }
      }
    }
  }
}

fn is_perfect(x: Int) -> Bool {
  var sum = 0
  for divisor in 1..x {
    if x % divisor == 0 { sum += divisor }
  }

  sum == x
}

fn work_for(nanos: Int) {
  end = FineClock.nanos() + nanos
  while FineClock.nanos() < end {}
}

// Prints the times of some runs, each of which says whether its answer is right.
fn check_runs(what: Str, runs: Int, limit: Duration, run: fn() -> Bool) {
  times = List.filled_by(runs, _ => {
    start = Clock.monotonic()
    check(run(), "the answer of {what}")
    Clock.monotonic() - start
  })

  Console.print("{what}, in ms: {times.map(time => time.ms())}")
  check(times.all(time => time <= limit), "{what} takes at most {limit}")
}

fn check_uneven_searches(edit team: Team<Job>) {
  var job = team.new_loop(500, 10_000_000)
  check_runs("a perfect number", 25, 250ms, () => team.find(edit job, :perfect)?.x == 8128)

  var counting = team.new_reduction(500, 10_000_000, block: 64)
  check_runs("a perfect number and a result", 25, 250ms, () => {
    (found, tests) = team.find_and_reduce(edit counting, :perfect, 0, add)
    found?.x == 8128 and tests == 7629
  })

  job = team.new_loop(0, 400_000)
  check_runs("a match before dear tests", 12, 60ms, () => team.find(edit job, :cliff)?.x == 90_000)
}

fn check_many_views(edit team: Team<Job>, arrays: [Floats]) {
  var rows = team.new_reduction(0, arrays.size)
  for x, array in arrays { array.set(x % 16, F64(x)) }
  check_runs("many views", 3, 200ms, () => team.reduce(edit rows, :pick, 0, add) == 4_999_950_000)
  for x, array in arrays { array.set(x % 16, F64(x + 1)) }
  check_runs(
    "changed views",
    1,
    200ms,
    () => team.reduce(edit rows, :pick, 0, add) == 5_000_050_000,
  )

  var job = team.new_loop(0, 4)
  before = peak_bytes()
  check_runs("500 runs with scratch arrays", 1, 2s, () => {
    for run in 0..500 { team.run(edit job, :scratch(100_000 + run)) }
    peak_bytes() - before < 50_000_000
  })
}

// Returns whether the run had each index once, by its report.
fn run_patch(edit team: Team<Job>, edit job: Loop, patch: Patch) -> Bool {
  job.clear_report()
  team.run(edit job, :busy(patch))
  job.boundaries().last() is some(size) and indexes_in(job.report()) == size
}

fn check_work_after_idling(edit team: Team<Job>) {
  var job = team.new_loop(0, 1_000_000)
  patch = Patch { from: 400_000, to: 401_000, nanos: 100_000 }
  for _ in 0..100 { team.run(edit job, :busy(Patch {})) }
  check_runs("finding a patch", 7, forever, () => run_patch(edit team, edit job, patch))
  check_runs("a patch after idling", 20, 40ms, () => run_patch(edit team, edit job, patch))
}

fn check_new_indexes(edit team: Team<Job>, size: Int) {
  var job = team.new_loop(0, size)
  patch = Patch { from: size, to: size + 100, nanos: 400_000 }
  for _ in 0..1000 { team.run(edit job, :busy(Patch {})) }
  job.move_end(patch.to)
  check_runs("new indexes after {size}", 5, 24ms, () => run_patch(edit team, edit job, patch))
}

fn check_endless_search(edit team: Team<Job>) {
  wanted = 100_000_000
  start = Clock.monotonic()
  var x = 0
  while scramble(x) != scramble(wanted) { x += 1 }
  check(x == wanted, "a plain loop's match")
  plain = Clock.monotonic() - start

  var job = team.new_loop(0, Int.max_value())
  check_runs(
    "learning a search",
    19,
    forever,
    () => team.find(edit job, :seek(wanted))?.x == wanted,
  )
  check_runs("a search with no end", 6, plain / 2, () => {
    job.boundaries()[1] < wanted / 2 and team.find(edit job, :seek(wanted))?.x == wanted
  })

  check(
    job.report().runs == 25 and indexes_in(job.report()) == 2_500_000_025,
    "the search's report",
  )
}

fn main() {
  arrays = List.filled_by(100_000, _ => Floats(16))
  with loops.Desks = loops.new_desks<Job>(), loops.Parts = loops.new_parts<Int>() {
    loops.with_team(arrays, Options { threads: 4 }, (edit team: Team<Job>) => {
      check_uneven_searches(edit team)
      check_many_views(edit team, arrays)
      check_work_after_idling(edit team)
      for size in [1000, 1_000_000] { check_new_indexes(edit team, size) }
      check_endless_search(edit team)
    })
  }
}
