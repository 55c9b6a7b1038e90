import ./engine/orders { Work }

test "a short loop is recorded on its first run, and then only now and then" {
  var job = Loop.over(Shape { start: 0 }, 100, 4), recorded = List<Int>()
  for run in 0..300 {
    if job.should_record() { recorded.push(run) }
    job.finish_run(List.filled(4, Tally { own: Work { nanos: 10_000 } }), none)
  }

  expect recorded == [0, 120, 240]
}

test "when long and short runs take turns, the long ones are recorded too" {
  var job = Loop.over(Shape { start: 0 }, 100, 4)
  for run in 0..10 {
    expect run < 2 or job.should_record()
    nanos = if run % 2 == 0 { 1000 } else { 5_000_000 }
    job.finish_run(List.filled(4, Tally { own: Work { nanos } }), none)
  }
}

// What a run would report if each index took `nanos_at` its position. One thread has it all.
pub fn tallies_for(job: Loop, nanos_at: fn(Int) -> Int) -> List<Tally> {
  (area, edges) = (job.plan.area, job.plan.profile.edges)
  samples = List.filled_by(edges.size - 1, cell => {
    (from, to) = (area.position_of(edges[cell].step), area.position_of(edges[cell + 1].step))
    Sample { cell, nanos: List.filled_by(to - from, i => nanos_at(from + i)).sum() }
  })

  var tallies = List.filled(job.regions.threads(), Tally {})
  tallies[0] = Tally { own: Work { nanos: samples.sum(sample => sample.nanos) }, samples }
  tallies
}

test "a search learns the part of its range that's before its match, whatever its grain" {
  var job = Loop.over(Shape { start: 0, grain: each(1, 4, 50) }, 6400, 2)
  for _ in 0..10 { job.finish_run(tallies_for(job, _ => 10_000), 799) }
  expect job.boundaries() == [0, 400, 6400]
}

test "a gain that's too small moves nothing, even in a run that was stopped" {
  stop = each<Count?>(none, 1999)
  var job = Loop.over(Shape { start: 0 }, 2000, 2)
  for _ in 0..5 {
    job.finish_run(tallies_for(job, x => if x < 1000 { 10_400 } else { 10_000 }), stop)
  }

  expect Regions.cut(job.plan.profile, 2).bounds != job.regions.bounds
  expect job.boundaries() == [0, 1000, 2000] and job.report().moves == 0
}

test "a first run replaces the guess, and a later one counts for a quarter" {
  var job = Loop.over(Shape { start: 0 }, 640, 2)
  job.finish_run(tallies_for(job, _ => 4000), none)
  expect job.plan.profile.end().cost == 640 * 4000
  job.finish_run(tallies_for(job, _ => 8000), none)
  expect job.plan.profile.end().cost == 640 * 5000
}

test "one very long run pays for only eight records" {
  var job = Loop.over(Shape { start: 0 }, 100, 4), records = 0
  job.finish_run(List.filled(4, Tally { own: Work { nanos: 60_000_000_000 } }), none)
  for _ in 0..50 {
    records += Int(job.should_record())
    job.finish_run(List.filled(4, Tally {}), none)
  }

  expect records == 8
}
