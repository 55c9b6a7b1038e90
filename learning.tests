import ./engine/orders { Work }

test "a short loop is recorded on its first run, and then only now and then" {
  var job = Loop.over(Area(0, 100, 0, 1), 4), recorded = List<Int>()
  for run in 0..300 {
    if job.should_record() { recorded.push(run) }
    job.finish_run(List.filled(4, Tally { own: Work { nanos: 10_000 } }), none)
  }

  expect recorded == [0, 120, 240]
}

test "when long and short runs take turns, the long ones are recorded too" {
  var job = Loop.over(Area(0, 100, 0, 1), 4)
  for run in 0..10 {
    expect run < 2 or job.should_record()
    nanos = if run % 2 == 0 { 1000 } else { 5_000_000 }
    job.finish_run(List.filled(4, Tally { own: Work { nanos } }), none)
  }
}
