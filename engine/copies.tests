// Takes away a thread's copies of one size, and returns how many it had. No array has the serial 0.
pub fn count_copies(thread: Int, size: Size) -> Int {
  (last_run, array) = (Run { number: Int.max_value() }, ArrayId { serial: 0, size })
  var count = 0
  while Copies.check_out(thread, last_run, array) is :refill(refill) and refill.spare is not none {
    count += 1
  }

  count
}

test "no word of dropped arrays piles up for a thread that never needs more memory"
    with Copies = ThreadCopies {} {
  for number in 0..10 {
    arrays = List.filled_by(3, k => ArrayId { serial: 1 + 3 * number + k, size: 5 })
    for array in arrays {
      _ = copy_of(array, 0, Run { number }, () => {}, (edit items) => items.grow_to(5, 0.0))
    }

    for array in arrays { Copies.note_dropped(0, array) }
  }

  expect Copies.free_dropped.calls.size == 3
    and Copies.dropped.size == 3
    and Copies.watched.is_empty()
}
