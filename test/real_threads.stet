// Checks the rules on real threads, which the other tests only simulate. Teams
// are also made larger than the machine, and made to sleep at once, to get late and paused helpers.

import loops { Floats, Loop, Options, Span, Team }
import random
import tasks
import ./helpers { check, indexes_in, scramble }

const most_indexes = 4096
const stripes = 64

// A mark for each index. They're spread over many locks, so that threads seldom wait for each
// other.
locked port Marks = Stripe { add, wipe }

type Stripe { marks: List<u64> = List.filled(most_indexes / stripes, 0) }

fn Stripe.add(edit self, position: Int, amount: u64) {
  @marks[position / stripes] = @marks[position / stripes] +% amount
}

fn Stripe.wipe(edit self, position: Int) -> u64 { replace(edit @marks[position / stripes], 0) }

type Job =
  // Marks each index. One in 16 is made dear, somewhere that depends on `salt`.
  | mark(Grid)
  // Marks each index that it tests, and matches those from `first` on that are a multiple of 3
  // away.
  | search(Grid, Int)
  // Matches one index.
  | seek(Int)
  // Matches every index from this one on.
  | seek_from(Int)
  // Each index takes a millisecond.
  | nap
  // Adds a hash of each index to the first mark.
  | checksum

data Grid { width: Int, salt: u64 }

Job is loops.Kernel {
  Data = ()

  fn run(self, _data: (), span: Span) {
    match self {
      :mark(grid) => for x in span.from..span.to { mark(grid, span.y * grid.width + x) }
      :search(grid, first) => span.stop_at_first(x => {
        position = span.y * grid.width + x
        mark(grid, position)
        position >= first and (position - first) % 3 == 0
      })
      :seek(wanted) => span.stop_at_first(x => scramble(x) == scramble(wanted))
      :seek_from(first) => span.stop_at_first(x => x >= first)
      :nap => for _ in span.from..span.to { _ = tasks.sleep(1ms) }
      :checksum => {
        var sum: u64 = 0
        for x in span.from..span.to { sum = sum +% scramble(x) }
        Marks.add(0, sum)
      }
    }
  }
}

// Adds the run's salt to a mark, so that a stale kernel shows up as well as a repeat.
fn mark(grid: Grid, position: Int) {
  if u64(position / 32 % 16) == grid.salt % 16 {
    for _ in 0..10 { Marks.add(position, 0) }
  }

  Marks.add(position, grid.salt)
}

data Case { job: Loop, width: Int, size: Int, is_moving: Bool }

fn stress(options: Options, time: Duration) -> Int {
  loops.with_team((), options, (edit team: Team<Job>) => {
    var rng = random.new(team.threads), runs = 0
    var cases = List.filled_by(16, number => {
      (width, height) = (1 + rng.below(64), 1 + rng.below(1 + 5 * (number % 12)))
      job = team.new_loop_2d(0, width, 0, height, grain: 1 + number % 3)
      Case { job, width, size: width * height, is_moving: number >= 12 }
    })

    end = Clock.monotonic() + time
    while Clock.monotonic() < end {
      runs += 1
      edit case = cases[rng.below(cases.size)]
      if case.is_moving and rng.below(4) == 0 {
        height = rng.below(65)
        case.job.move_end(height)
        case.size = case.width * height
      }

      grid = Grid { width: case.width, salt: u64(runs) }
      var needed = case.size
      case.job.clear_report()
      if rng.below(2) == 0 {
        check(team.find(edit case.job, :mark(grid)) is none, "a plain run isn't stopped")
      } else {
        first = rng.below(case.size + 1)
        found = team.find(edit case.job, :search(grid, first))
        lowest = if first < case.size { some(first) } else { none }
        check(found.map(at => at.y * case.width + at.x) == lowest, "the lowest match is found")
        needed = min(first + 1, case.size)
      }

      counted = indexes_in(case.job.report())
      check(counted == needed, "the report has as many indexes as a plain loop runs")
      for position in 0..case.size {
        value = Marks.wipe(position)
        check(value == grid.salt or (position >= needed and value == 0), "an index runs once")
      }
    }

    check(is_clear(), "nothing runs outside its range, or after its run")
    runs
  })
}

fn is_clear() -> Bool {
  List.filled_by(most_indexes, i => Marks.wipe(i)).all(value => value == 0)
}

// This range has more steps than 32 bits can count.
fn check_long_range() {
  size = (1 << 32) + 12_345
  var plain: u64 = 0
  for x in 0..size { plain = plain +% scramble(x) }

  loops.with_team((), Options { threads: 4 }, (edit team: Team<Job>) => {
    var job = team.new_loop(0, size)
    team.run(edit job, :checksum)
  })

  check(Marks.wipe(0) == plain, "a long range has the plain loop's checksum")
}

// The new indexes are predicted to take far longer than an Int can count.
fn check_vast_move() {
  loops.with_team((), Options { threads: 4 }, (edit team: Team<Job>) => {
    var job = team.new_loop(0, 100)
    team.run(edit job, :nap)
    job.move_end(Int.max_value())
    for _ in 0..1000 {
      check(team.find(edit job, :seek_from(5000))?.x == 5000, "a vast range's first match is found")
    }
  })
}

// The threads are drawn to the start of the range, and then the match moves away and back.
fn check_endless_search(threads: loops.Threads) {
  loops.with_team((), Options { threads }, (edit team: Team<Job>) => {
    var job = team.new_loop(0, Int.max_value()), needed: i128 = 0
    for wanted in [3_000_000, 50_000_000, 7, 3_000_000] {
      for _ in 0..8 {
        check(team.find(edit job, :seek(wanted))?.x == wanted, "an endless search finds its match")
        needed += wanted + 1
      }
    }

    counted = indexes_in(job.report())
    check(counted == needed, "an endless search's report has a plain loop's indexes")
  })
}

// Fills one of two arrays from scattered items of the other, through a view or an item at a time.
data Shuffle { round: Int }

fn source_of(x: Int, size: Int) -> Int { (x * 7919 + 1) % size }

Shuffle is loops.Kernel {
  Data = [Floats]

  fn run(self, arrays: [Floats], span: Span) {
    before = arrays[@round % 2]
    after = arrays[1 - @round % 2]
    if @round % 3 == 0 {
      for x in span.from..span.to { after.set(x, before.get(source_of(x, after.size)) + F64(x)) }
    } else {
      var items = before.view(span, all => {
        List.filled_by(span.to - span.from, i => all[source_of(span.from + i, all.size)])
      })

      for i, edit item in items { item += F64(span.from + i) }
      after.write(span.from, items)
    }
  }
}

fn check_arrays(options: Options, size: Size) {
  arrays = List.filled_by(2, _ => Floats(size))
  loops.with_team(arrays, options, (edit team: Team<Shuffle>) => {
    var job = team.new_loop(0, size), plain = List.filled(size, 0.0)
    for round in 0..40 {
      team.run(edit job, Shuffle { round })
      plain = List.filled_by(size, x => plain[source_of(x, size)] + F64(x))
      check(arrays[1 - round % 2].to_list() == plain, "a run sees all that the last one wrote")
    }
  })
}

data GaveUp {}

// Helpers that never sleep can't be canceled, so this hangs unless they're told to leave.
fn check_failure_ends_team() {
  options = Options { threads: 3, spin: forever }
  has_failed = loops.with_team((), options, (edit team: Team<Job>) => {
    _ = tasks.sleep(20ms)
    if team.threads == 3 { fail GaveUp {} }
    false
  }) catch GaveUp(_) {
    true
  }

  check(has_failed, "a body's failure comes out of its team")
}

// If a cancel made the helpers leave, the last search would go through nearly all of this range.
fn check_search_after_cancel() {
  tasks.cancel_when(
    () => loops.with_team((), Options { threads: 4 }, (edit team: Team<Job>) => {
      var job = team.new_loop(0, 1 << 44)
      for _ in 0..200 { team.run(edit job, :seek(2_000_000)) }
      check(tasks.sleep(1m) is :canceled, "the team is canceled")
      _ = tasks.uncanceled(1s, () => tasks.sleep(50ms))
      check(team.find(edit job, :seek(2_000_000))?.x == 2_000_000, "a canceled team still finds")
    }),
    () => { _ = tasks.sleep(1s) },
  )
}

fn main() {
  with loops.Desks = loops.new_desks<Job>(), Marks = List.filled_by(stripes, _ => Stripe {}) {
    check_failure_ends_team()
    check_search_after_cancel()
    for threads in [1, 2, 4, 13, 256] {
      for spin in [0us, 5us, 500us] {
        runs = stress(Options { threads, spin }, 400ms)
        Console.print("{threads} threads, spinning for {spin}: {runs} runs")
      }
    }

    check_long_range()
    check_vast_move()
    for threads in [1, 4, 13] { check_endless_search(threads) }
  }

  with loops.Desks = loops.new_desks<Shuffle>() {
    for threads in [1, 4, 13, 256] {
      for size in [3, 5000, 140_000] { check_arrays(Options { threads, spin: 5us }, size) }
    }
  }
}
