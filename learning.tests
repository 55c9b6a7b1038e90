import ./engine/orders { Work }

test "a short loop is recorded on its first run, and then only now and then" {
  var job = Loop.over(Area(0, 100, 0, 1), 4), recorded = List<Int>()
  for run in 0..100 {
    if job.should_record() { recorded.push(run) }
    job.finish_run(List.filled(4, Tally { own: Work { nanos: 10_000 } }), none)
  }

  expect recorded == [0, 40, 80]
}
