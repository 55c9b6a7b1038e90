// Runs of a loop whose end moves. learning.tests has what it remembers meanwhile.

import sim
import tasks
import ../loops { Desks, Options, Team, loop_of, new_desks, with_team, without_helpers }
import ../test/helpers { indexes_in }
import ./fixtures {
  Burst, Lesson, Mark, Marks, Slate, SpanList, Spans, first_marked, new_grid, teach, time_burst,
}
import ./made_up { Patch, make_up_run }
import ./ranges { OneToFive, OneToFour, TwoToSix, UpToSix }

with Desks = new_desks<Mark>(), Marks = Slate {}
with Desks = new_desks<Burst>(), Spans = SpanList {}

test "a loop whose end moves keeps its boundaries and its report, and runs just the new range" {
  sim.set_max_delay(0ms)
  with_team((), Options { threads: 4 }, (edit team: Team<Burst>) => {
    var job = team.new_loop(0, 1000)
    _ = time_burst(edit team, edit job, Burst { to: 1000 })
    expect job.boundaries() == [0, 250, 500, 750, 1000]
    job.move_end(1010)
    expect job.boundaries() == [0, 250, 500, 750, 1010]
    job.move_end(600)
    expect job.boundaries() == [0, 250, 500, 600, 600]
    expect job.report().runs == 1 and job.report().moves == 0

    _ = time_burst(edit team, edit job, Burst { to: 1000 })
    expect job.report().runs == 2 and indexes_in(job.report()) == 1600
  })
}

test "a loop keeps its boundaries while its end goes to the largest Int and back" {
  sim.set_max_delay(0ms)
  with_team((), Options { threads: 4 }, (edit team: Team<Burst>) => {
    var job = team.new_loop(0, 1000)
    _ = time_burst(edit team, edit job, Burst { others: 1ms })
    for end in [9_223_372_036_854_775_807, 1000] {
      job.move_end(end)
      expect job.boundaries() == [0, 250, 500, 750, end]
    }
  })
}

test "each run covers just the rows that a grid has then, while the costs and the regions shift" (
  width: UpToSix,
  height: UpToSix,
  threads: OneToFive,
  grain: OneToFour,
  rounds: [(UpToSix, UpToSix, u64); 6],
) {
  with_team((), Options { threads, spin: 0us }, (edit team: Team<Mark>) => {
    var grid = new_grid(team, width, height, grain), indexes = 0
    for (passing, rows, dear) in rounds {
      grid.move_end(9 + passing)
      grid.move_end(10 + rows)
      expect grid.boundaries().all(at => at % grain == 0 or at == width * rows)
      team.run(edit grid, Mark { width, dear })
      expect Marks.wipe(40) == first_marked(width * rows, 1, 40)

      indexes += width * rows
      expect indexes_in(grid.report()) == indexes
    }
  })
}

test "moving the end to too many indexes panics, as making such a loop does" {
  sim.allow_panics(1)
  team = without_helpers<Mark>((), 2)
  (is_grid, is_new) = (each(false, true), each(false, true))
  expect tasks.isolated(() => {
    end = if is_new { Int.max_value() } else { 20 }
    var job = if is_grid { team.new_loop_2d(0, 2, 0, end) } else { team.new_loop(-1, end) }
    job.move_end(Int.max_value())
  }) fails tasks.StopReport { .. }
}

test "later runs share out the indexes that were added" {
  sim.set_max_delay(0ms)
  with_team((), Options { threads: 4 }, (edit team: Team<Burst>) => {
    var job = team.new_loop(0, 1000)
    _ = time_burst(edit team, edit job, Burst { to: 2000 })
    job.move_end(2000)
    expect job.boundaries() == [0, 250, 500, 750, 2000]

    for _ in 0..20 { _ = time_burst(edit team, edit job, Burst { to: 2000 }) }
    bounds = job.boundaries()
    for k in 0..4 { expect 450 <= bounds[k + 1] - bounds[k] <= 550 }
  })
}

test "one run is enough to learn where the dear ones among new indexes are" {
  sim.set_max_delay(0ms)
  with_team((), Options { threads: 4 }, (edit team: Team<Burst>) => {
    var job = team.new_loop(0, 1000)
    _ = time_burst(edit team, edit job, Burst { others: 1ms })
    job.move_end(2000)
    _ = time_burst(edit team, edit job, Burst { from: 1000, to: 1250, time: 12ms, others: 1ms })
    for k, wanted in [1016, 1115, 1214] { expect (job.boundaries()[k + 1] - wanted).abs() <= 10 }
  })
}

test "a loop whose end moves before every run still learns" {
  sim.set_max_delay(0ms)

  // Simulated time only passes in whole milliseconds, so these stand for 200 us and 10 us.
  particles = Burst { to: 200, time: 20ms, others: 1ms }
  with_team((), Options { threads: 4, spin: 0us }, (edit team: Team<Burst>) => {
    var job = team.new_loop(0, 2000)
    for run in 1..=200 {
      job.move_end([1990, 1997, 2004][(run - 1) % 3])
      expect run < 50 or job.boundaries()[1] < 100
      job.clear_report()
      _ = time_burst(edit team, edit job, particles)
      expect run < 50 or job.report().changed_hands() < 0.1
    }
  })
}

test "dear new indexes after an empty range get help from their first run" {
  sim.set_max_delay(0ms)
  size = each(1000, 1_000_000)
  with_team((), Options { threads: 4 }, (edit team: Team<Burst>) => {
    var job = team.new_loop(0, size)
    for _ in 0..1000 { make_up_run(edit job, Patch {}, :evenly) }
    job.move_end(size + 100)
    for _ in 0..5 {
      expect time_burst(edit team, edit job, Burst { from: size, to: size + 100 }) <= 60ms
    }
  })
}

test "work on new indexes takes at most 60% of one thread's time, whatever came before them" (
  threads: TwoToSix,
  grain: OneToFour,
  has_blocks: Bool,
  lesson: Lesson,
  free_growth: [u16; 2],
  added: u8,
  later_growth: [UpToSix; 4],
) {
  sim.set_max_delay(0ms)
  with_team((), Options { threads, spin: 0us }, (edit team: Team<Burst>) => {
    var end = 500, job = team.new_loop(0, end, grain)
    if has_blocks { job = loop_of(team.new_reduction(0, end, block: grain)) }
    teach(edit job, lesson)
    for count in free_growth {
      end += count
      job.move_end(end)
      make_up_run(edit job, Patch {}, :evenly)
    }

    // A step can't be divided, so the rule is for many new ones.
    from = end
    end += 20 * grain + added
    for count in later_growth {
      job.move_end(end)

      // A simulation charges for the lock that each span takes, so these have to be far dearer.
      took = time_burst(edit team, edit job, Burst { from, to: end, time: 1s })
      expect took * 10 <= 6s * (end - from)
      end += count
    }
  })
}

test "unexpected work in a region takes at most 60% of one thread's time, wherever the end moved" (
  threads: TwoToSix,
  grain: OneToFour,
  rounds: [(Lesson, u8, u8); 3],
) {
  sim.set_max_delay(0ms)
  with_team((), Options { threads, spin: 0us }, (edit team: Team<Burst>) => {
    var job = team.new_loop(0, 500, grain)
    for (lesson, tens, choice) in rounds {
      teach(edit job, lesson)
      job.move_end(1 + 10 * Int(tens))
      (bounds, owner) = (job.boundaries(), Int(choice) % threads)
      (from, to) = (bounds[owner], bounds[owner + 1])
      took = time_burst(edit team, edit job, Burst { from, to })
      if to - from >= 10 * grain { expect took * 10 <= 6ms * (to - from) }
    }
  })
}
