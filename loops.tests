import shared_memory { Words }
import sim
import tasks

with SharedWords = shared_memory.FakeWords.new()

// Adds `weight` to the word of each index, in a grid whose corner is at (-3, 10).
data Mark { width: Int, weight: u64 = 1 }

Mark is Kernel {
  Data = read Words

  fn run(self, marks: read Words, span: Span) {
    if span.from >= span.to { panic("an empty span") }
    for x in span.from..span.to { _ = marks.add((span.y - 10) * @width + x + 3, @weight) }
  }
}

fn Team.new_grid(self, width: Int, height: Int) -> Loop {
  @new_loop_2d(-3, width - 3, 10, 10 + height)
}

fn new_words(size: Size) -> Words { shared_memory.new_words(size) else panic("no memory") }

fn take_all(words: Words) -> List<u64> { List.filled_by(words.size, i => words.swap(i, 0)) }

fn first_marked(count: Int, weight: u64, size: Size) -> List<u64> {
  List.filled_by(size, i => if i < count { weight } else { 0 })
}

type Side = Int where 0 <= it <= 6
type FewThreads = Int where 1 <= it <= 5

test "every index runs once" (width: Side, height: Side, threads: FewThreads) {
  marks = new_words(40)
  with_team(marks, Options { threads, spin: 0us }, (edit team: Team<Mark>) => {
    var grid = team.new_grid(width, height)
    team.run(edit grid, Mark { width })
    expect take_all(marks) == first_marked(width * height, 1, 40)
  })
}

test "every index runs once, with its own run's kernel, however the threads interleave" {
  marks = new_words(24)
  options = Options { threads: 3, spin: each(0us, 1us) }
  simulate(only: [], () => with_team(marks, options, (edit team: Team<Mark>) => {
    var wide = team.new_grid(7, 3), small = team.new_grid(2, 2)
    for round in 1..=3 {
      weight = u64(round)
      team.run(edit wide, Mark { width: 7, weight })
      expect take_all(marks) == first_marked(21, weight, 24)
      team.run(edit small, Mark { width: 2, weight: 10 * weight })
      expect take_all(marks) == first_marked(4, 10 * weight, 24)
    }
  }))
}

// Adds up the sizes of its spans, and the sum of their ends' squares, which cancel if they abut.
data Measure {}

Measure is Kernel {
  Data = read Words

  fn run(self, totals: read Words, span: Span) {
    (from, to) = (u64.wrap(span.from), u64.wrap(span.to))
    _ = totals.add(0, to -% from)
    _ = totals.add(1, to *% to -% from *% from)
  }
}

test "a range may have as many indexes as an Int can count" {
  totals = new_words(2)
  with_team(totals, Options { threads: 3 }, (edit team: Team<Measure>) => {
    var all = team.new_loop(0, Int.max_value())
    team.run(edit all, Measure {})
  })

  size = u64(Int.max_value())
  expect take_all(totals) == [size, size *% size]
}

test "a team returns its body's result or its failure" {
  totals = new_words(2)
  options = Options { threads: 3 }
  simulate(only: [], () => {
    expect with_team(totals, options, (edit team: Team<Measure>) => team.threads()) == 3
    expect with_team(totals, options, (edit team: Team<Measure>) => {
      var job = team.new_loop(0, 9)
      team.run(edit job, Measure {})
      if totals.get(0) == 9 { fail NoAnswer {} }
    }) fails NoAnswer {}
  })
}

test "a team whose helpers have been canceled still runs every index" {
  marks = new_words(12)
  tasks.limit_waits(1s, () => with_team(marks, Options { threads: 3 }, (edit team: Team<Mark>) => {
    _ = tasks.sleep(1m)
    var grid = team.new_grid(4, 3)
    team.run(edit grid, Mark { width: 4 })
  }))

  expect take_all(marks) == first_marked(12, 1, 12)
}

test "a team fails if its memory is refused" {
  totals = new_words(2)
  SharedWords.make.answer_next(:refused)
  expect with_team(totals, body: (edit team: Team<Measure>) => team.threads()) fails Refused.memory
}

// Each index takes 1 ms of simulated time, or 9 ms if it's dear. It writes down which thread ran
// it.
data Uneven { dear_from: Int, dear_to: Int }

Uneven is Kernel {
  Data = read Words

  fn run(self, runners: read Words, span: Span) {
    for x in span.from..span.to {
      _ = tasks.sleep(if @dear_from <= x < @dear_to { 9ms } else { 1ms })
      runners.set_soon(x, u64(span.thread))
    }
  }
}

// Runs `body` with a team of three, and a loop of 100 indexes whose times are exact.
fn with_timed_loop(runners: Words, body: concurrent fn(edit Team<Uneven>, edit Loop)) {
  sim.set_max_delay(0ms)
  with_team(runners, Options { threads: 3, spin: 0us }, (edit team: Team<Uneven>) => {
    var job = team.new_loop(0, 100)
    body(edit team, edit job)
  })
}

test "threads that finish early take the end of the busiest region" {
  runners = new_words(100)
  with_timed_loop(runners, (edit team, edit job) => {
    team.run(edit job, Uneven { dear_from: 33, dear_to: 67 })
  })

  ran_by = take_all(runners)
  expect ran_by[..33].all(thread => thread == 0) and ran_by[67..].all(thread => thread == 2)
  expect ran_by[33..43].all(thread => thread == 1) and ran_by[54..67].all(thread => thread != 1)
}

test "a loop learns its costs, and then each thread runs the same region every time" {
  runners = new_words(100)
  with_timed_loop(runners, (edit team, edit job) => {
    kernel = Uneven { dear_from: 0, dear_to: 10 }
    for _ in 0..10 { team.run(edit job, kernel) }

    // The shares are 63 ms, 59 ms and 58 ms.
    for _ in 0..10 {
      expect job.regions.bounds == [0, 7, 42, 100]
      team.run(edit job, kernel)
      ran_by = take_all(runners)
      expect ran_by == List.filled_by(100, x => u64(Int(x >= 7) + Int(x >= 42)))
    }
  })
}

test "the regions follow the work when it moves" {
  runners = new_words(100)
  with_timed_loop(runners, (edit team, edit job) => {
    for _ in 0..10 { team.run(edit job, Uneven { dear_from: 0, dear_to: 10 }) }
    for _ in 0..25 { team.run(edit job, Uneven { dear_from: 90, dear_to: 100 }) }

    // No division has a longest share of less than 63 ms.
    costs = List.filled_by(100, x => if x >= 90 { 9 } else { 1 })
    bounds = job.regions.bounds
    expect List.filled_by(3, k => costs[bounds[k]..bounds[k + 1]].sum()).max() == 63
  })
}

test "an even loop's boundaries never move" {
  runners = new_words(100)
  with_timed_loop(runners, (edit team, edit job) => {
    for _ in 0..10 {
      team.run(edit job, Uneven { dear_from: 0, dear_to: 0 })
      expect job.regions.bounds == [0, 33, 67, 100]
    }
  })
}
