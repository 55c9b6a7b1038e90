// How a team shares out work, both what a loop has learned and what it didn't expect, and what the
// report says of that.

import clock { FineClock }
import sim
import ../loops { Desks, Loop, Options, Team, new_desks, with_team, without_helpers }
import ../test/helpers { indexes_in }
import ./fixtures { Burst, Lesson, SpanList, Spans, teach, time_burst, who_ran }
import ./ranges { OneToFour, TwoToSix }

with Desks = new_desks<Burst>(), Spans = SpanList {}

// Each index takes 1 ms, or 9 ms if it's from `from` up to `to`.
fn uneven(from: Int, to: Int) -> Burst { Burst { from, to, time: 9ms, others: 1ms } }

// Runs `body` with a team of three, and a loop of 100 indexes whose times are exact.
fn with_timed_loop(body: concurrent fn(edit Team<Burst>, edit Loop)) {
  sim.set_max_delay(0ms)
  with_team((), Options { threads: 3, spin: 0us }, (edit team: Team<Burst>) => {
    var job = team.new_loop(0, 100)
    body(edit team, edit job)
  })
}

test "threads that finish early take the end of the busiest region" {
  with_timed_loop((edit team, edit job) => { team.run(edit job, uneven(33, 67)) })

  ran_by = who_ran(100)
  expect ran_by[..33].all(thread => thread == 0) and ran_by[67..].all(thread => thread == 2)
  expect ran_by[33..43].all(thread => thread == 1) and ran_by[54..67].all(thread => thread != 1)
}

test "a loop learns its costs, and then each thread runs the same region every time" {
  with_timed_loop((edit team, edit job) => {
    kernel = uneven(0, 10)
    for _ in 0..10 { _ = time_burst(edit team, edit job, kernel) }

    // The shares are 63 ms, 59 ms and 58 ms.
    for _ in 0..10 {
      expect job.boundaries() == [0, 7, 42, 100]
      team.run(edit job, kernel)
      ran_by = who_ran(100)
      expect ran_by == List.filled_by(100, x => Int(x >= 7) + Int(x >= 42))
    }
  })
}

test "the regions follow the work when it moves" {
  with_timed_loop((edit team, edit job) => {
    for _ in 0..10 { team.run(edit job, uneven(0, 10)) }
    for _ in 0..25 { team.run(edit job, uneven(90, 100)) }

    // No division has a longest share of less than 63 ms.
    costs = List.filled_by(100, x => if x >= 90 { 9 } else { 1 })
    bounds = job.boundaries()
    expect List.filled_by(3, k => costs[bounds[k]..bounds[k + 1]].sum()).max() == 63
  })
}

test "regions and chunks are whole grains" {
  with_timed_loop((edit team, _) => {
    var job = team.new_loop(0, 100, grain: 8)
    for _ in 0..5 {
      expect job.boundaries().all(at => at % 8 == 0 or at == 100)
      team.run(edit job, uneven(0, 30))
      expect who_ran(100).chunks(8).all(grain => grain.min() == grain.max())
    }
  })
}

test "an even loop's boundaries never move" {
  with_timed_loop((edit team, edit job) => {
    for _ in 0..10 {
      team.run(edit job, uneven(0, 0))
      expect job.boundaries() == [0, 33, 67, 100]
    }
  })
}

test "the report agrees with who really ran each index, in every run" {
  simulate(only: [], () => with_timed_loop((edit team, edit job) => {
    for dear_from in [0, 0, 80] {
      bounds = job.boundaries()
      job.clear_report()
      team.run(edit job, uneven(dear_from, dear_from + 10))

      var own: List<i128> = [0, 0, 0], taken: List<i128> = [0, 0, 0]
      for x, thread in who_ran(100) {
        if bounds[thread] <= x < bounds[thread + 1] { own[thread] += 1 } else { taken[thread] += 1 }
      }

      report = job.report()
      expect report.threads.map(thread => thread.own.indexes) == own
      expect report.threads.map(thread => thread.taken.indexes) == taken
      expect report.runs == 1 and report.moves == Int(job.boundaries() != bounds)
    }
  }))
}

test "the report shows a loop settling down" {
  with_timed_loop((edit team, edit job) => {
    kernel = uneven(0, 10)
    team.run(edit job, kernel)
    expect job.report().changed_hands() > 0.25

    for _ in 0..10 { team.run(edit job, kernel) }
    job.clear_report()
    for _ in 0..2 { team.run(edit job, kernel) }
    report = job.report()
    expect report.threads.map(thread => thread.busy_nanos() / 2_000_000) == [63, 59, 58]
    expect report.balance() == 60.0 / 63.0 and report.changed_hands() == 0.0
    expect report.runs == 2 and report.moves == 0
  })
}

test "a loop takes its regions and its report to a later team" {
  sim.set_max_delay(0ms)
  (options, burst) = (Options { threads: 4 }, Burst { to: 250 })
  taught = with_team((), options, (edit team: Team<Burst>) => {
    var job = team.new_loop(0, 1000)
    for _ in 0..10 { _ = time_burst(edit team, edit job, burst) }
    job
  })

  with_team((), options, (edit team: Team<Burst>) => {
    var job = copy taught
    expect job.boundaries() == taught.boundaries() and job.boundaries()[1] < 100
    _ = time_burst(edit team, edit job, burst)
    expect job.report().runs == 11 and indexes_in(job.report()) == 11_000
  })
}

test "the report of a loop that has never run prints a line of zeros for each thread" {
  job = with_team((), Options { threads: 4 }, (edit team: Team<Burst>) => team.new_loop(0, 1000))
  expect "{job.report()}" == """
    0 runs: balance 100.0%, 0.0% of the work changed hands, 0 boundary moves
    thread        busy ms    own indexes  taken indexes   taken chunks
         0          0.000              0              0              0
         1          0.000              0              0              0
         2          0.000              0              0              0
         3          0.000              0              0              0
    """
}

test "a dear run after ten empty ones is shared out, whichever region it's in" {
  sim.set_max_delay(0ms)
  from = each(0, 250, 500, 750)
  simulate(only: [], () => with_team((), Options { threads: 4 }, (edit team: Team<Burst>) => {
    var job = team.new_loop(0, 1000)
    for _ in 0..10 { _ = time_burst(edit team, edit job, Burst {}) }
    expect job.boundaries() == [0, 250, 500, 750, 1000]

    job.clear_report()
    expect time_burst(edit team, edit job, Burst { from, to: from + 250 }) <= 150ms
    expect job.report().threads.sum(thread => thread.taken.indexes) >= 100
  }))
}

test "unexpected work in a region takes at most 60% of one thread's time, whatever was learned" (
  threads: TwoToSix,
  extra: u8,
  grain: OneToFour,
  lessons: [Lesson; 3],
  choices: [u8; 3],
) {
  sim.set_max_delay(0ms)
  with_team((), Options { threads, spin: 0us }, (edit team: Team<Burst>) => {
    var job = team.new_loop(0, 500 + Int(extra), grain)
    for number, lesson in lessons {
      teach(edit job, lesson)
      (bounds, owner) = (job.boundaries(), Int(choices[number]) % threads)
      (from, to) = (bounds[owner], bounds[owner + 1])
      took = time_burst(edit team, edit job, Burst { from, to })

      // A step can't be divided, so the rule is for regions of many.
      if to - from >= 10 * grain { expect took * 10 <= 6ms * (to - from) }
    }
  })
}

test "a narrow patch of work in a loop that has been idle is shared out by its eighth run" {
  sim.set_max_delay(0ms)
  with_team((), Options { threads: 4 }, (edit team: Team<Burst>) => {
    var job = team.new_loop(0, 1_000_000)
    for _ in 0..100 { _ = time_burst(edit team, edit job, Burst {}) }
    for run in 1..=30 {
      took = time_burst(edit team, edit job, Burst { from: 400_000, to: 401_000 })
      expect run < 8 or took <= 400ms
    }
  })
}

test "an empty run takes two chunks of each region, even if the caller has to run them all" {
  var team = without_helpers<Burst>((), 4), job = team.new_loop(0, 1000)
  team.run(edit job, Burst {})
  job.clear_report()
  team.run(edit job, Burst {})
  expect job.report().threads.sum(thread => thread.own.chunks + thread.taken.chunks) == 8
}

// Ticks each time that it's read, so that a spin takes time, as it does on a real clock.
locked type Ticking { now: Int = 0 }

Ticking is FineClock {
  fn nanos(edit self) -> Int {
    @now += 10
    @now
  }
}

test "the caller of an empty run spends no time waiting before it helps"
    with FineClock = Ticking {} {
  var team = without_helpers<Burst>((), 4, spin: 500us), job = team.new_loop(0, 1000)
  for _ in 0..5 {
    start = FineClock.nanos()
    team.run(edit job, Burst {})
    expect FineClock.nanos() - start < 3000
  }
}
