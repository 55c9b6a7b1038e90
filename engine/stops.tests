import cores

test "a thread that looks while others are stopping still comes to see the lowest stop" {
  (start, looks) = (StopView(), each(1, 2))
  simulate(only: [], () => {
    views = cores.map([0, 1, 2], thread => {
      var view = start
      if thread > 0 { stop_at(10 * thread) }
      for _ in 0..looks { expect view.limit() >= 10 }
      view
    })

    for view in views {
      var later = copy view
      expect later.limit() == 10
    }
  })
}

test "a stop is forgotten once its run has finished" {
  var first = StopView()
  stop_at(3)
  expect first.finish() == 3

  var quiet = StopView()
  expect quiet.finish() is none

  var next = StopView()
  stop_at(8)
  expect next.finish() == 8
}
