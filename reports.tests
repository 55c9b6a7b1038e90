import ./engine/trail { trail_of }

fn busy(own_ms: Int, taken_ms: Int) -> Tally {
  Tally {
    own: Work { chunks: 1, trail: trail_of(0, 10 * own_ms), nanos: own_ms * 1_000_000 },
    taken: Work {
      chunks: taken_ms,
      trail: trail_of(60, 60 + 10 * taken_ms),
      nanos: taken_ms * 1_000_000,
    },
  }
}

test "uneven runs don't cancel out, even if each thread's total is the same" {
  var report = Report.empty(2)
  for turn in 0..2 {
    _ = report.add_run(
      List.filled_by(2, thread => busy(if thread == turn { 5 } else { 0 }, 0)),
      100,
    )
  }

  expect report.balance() == 0.5
}

test "of a stopped run, only the indexes are cut short, and wasted work still shows" {
  var stopped = Report.empty(2), whole = Report.empty(2)
  _ = stopped.add_run([busy(5, 0), busy(1, 2)], 30)
  _ = whole.add_run([busy(5, 0), busy(1, 2)], 100)
  expect stopped.threads[0].own == Amount { chunks: 1, indexes: 30, nanos: 5_000_000 }
  expect stopped.threads[1].taken == Amount { chunks: 2, indexes: 0, nanos: 2_000_000 }
  expect stopped.balance() == whole.balance() and stopped.changed_hands() == whole.changed_hands()
}

test "a report of no work is balanced, and nothing has changed hands" {
  expect Report.empty(3).balance() == 1.0 and Report.empty(3).changed_hands() == 0.0
}

test "a report prints as a summary and a table" {
  var report = Report.empty(2)
  expect report.add_run([busy(5, 0), busy(1, 2)], 100) == 5_000_000
  expect "{report}" == """
    1 run: balance 80.0%, 25.0% of the work changed hands, 0 boundary moves
    thread        busy ms    own indexes  taken indexes   taken chunks
         0          5.000             50              0              0
         1          3.000             10             20              2
    """
}
