import ./engine/board { Work }

test "a short loop is recorded on its first run, and then only now and then" {
  var job = Loop.over(Area(0, 100, 0, 1), 4), recorded = List<Int>()
  for run in 0..100 {
    if job.should_record() {
      job.record(List.filled(job.plan.profile.cell_count(), 100), none)
      recorded.push(run)
    }

    job.count_run(_ => Tally { own: Work { nanos: 10_000 } })
  }

  expect recorded == [0, 40, 80]
}
