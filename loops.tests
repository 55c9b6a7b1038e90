// A team's life: how it starts, waits for its helpers and ends. The files in tests/ have what it
// does in between, by subject.

import sim
import ./tests/fixtures { Mark, Marks, Slate, SpanList, Spans, first_marked, new_grid, who_ran }

with Desks = new_desks<Mark>(), Marks = Slate {}
with Desks = new_desks<Linger>(), Spans = SpanList {}

// Returns a team whose helpers never turn up.
pub fn without_helpers<K: Kernel>(data: K.Data, threads: Int, spin: Duration = 0us) -> Team<K> {
  Team<K> { threads, spin, data }
}

// Returns a loop that has a reduction's blocks, for a kernel that needn't give parts.
pub fn loop_of(take reduction: Reduction) -> Loop { reduction.job }

test "a team returns its body's result or its failure" {
  options = Options { threads: 3 }
  simulate(only: [], () => {
    expect with_team((), options, (edit team: Team<Mark>) => team.threads) == 3
    expect with_team((), options, (edit team: Team<Mark>) => {
      var grid = new_grid(team, 9, 1)
      team.run(edit grid, Mark { width: 9 })
      if Marks.wipe(9) == [1; 9] { fail NoAnswer {} }
    }) fails NoAnswer {}
  })
}

test "by default a team has a thread for each core" {
  expect with_team((), body: (edit team: Team<Mark>) => team.threads) == cores.count()
}

test "if a thread is refused, the team ends without running its body" {
  started = each(0..3)
  for _ in 0..started { Helpers.start.answer_next(true) }
  Helpers.start.answer_next(false)
  expect with_team((), Options { threads: 4 }, (edit team: Team<Mark>) => {
    Marks.add(0, u64(team.threads))
  }) fails NoThread {}

  expect Marks.wipe(1) == [0]
}

// The caller's index takes a moment, and each helper's takes an hour. It then writes down its
// span.
data Linger {}

Linger is Kernel {
  Data = ()

  fn run(self, _data: (), span: Span) {
    _ = tasks.sleep(if span.thread == 0 { 1s } else { 1h })
    Spans.add(span)
  }
}

test "sleeping helpers are woken, and even a canceled caller waits for them" {
  deadline = each(1m, forever)
  simulate(only: [], () => with_team((), Options { threads: 3 }, (edit team: Team<Linger>) => {
    var job = team.new_loop(0, 3)
    _ = tasks.sleep(1m)
    tasks.limit_waits(deadline, () => team.run(edit job, Linger {}))
    expect who_ran(3) == [0, 1, 2]
  }))
}

test "a team whose helpers have been canceled still runs every index" {
  tasks.limit_waits(1s, () => with_team((), Options { threads: 3 }, (edit team: Team<Mark>) => {
    _ = tasks.sleep(1m)
    var grid = new_grid(team, 4, 3)
    team.run(edit grid, Mark { width: 4 })
  }))

  expect Marks.wipe(12) == first_marked(12, 1, 12)
}

test "a run doesn't wait for helpers that never turn up" {
  var team = without_helpers<Mark>((), 3)
  var grid = new_grid(team, 4, 3)
  team.run(edit grid, Mark { width: 4 })
  expect Marks.wipe(12) == first_marked(12, 1, 12)
}

test "a loop can't be run by a team of another size" {
  sim.allow_panics(1)
  threads = each(1, 3)
  expect tasks.isolated(() => {
    var team = without_helpers<Mark>((), threads)
    var job = Loop.over(Shape { start: 10, columns: Columns { from: -3, to: 3 } }, 11, 2)
    team.run(edit job, Mark { width: 6 })
  }) fails tasks.StopReport { .. }

  expect Marks.wipe(6) == [0; 6]
}
