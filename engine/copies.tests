test "no word of dropped arrays piles up for a thread that never needs more memory" {
  var tray = Tray {}
  for number in 0..10 {
    (run, serials) = (Run { number }, List.filled_by(3, k => Size(1 + 3 * number + k)))
    for serial in serials {
      expect (tray.find(0, run, serial, 5) is none) == (number == 0)
      _ = tray.keep(0, ArrayCopy { run, serial, items: Frozen.of(List.filled(5, 0.0)) })
    }

    for serial in serials { tray.note_dropped(0, ArrayId { serial, size: 5 }) }
  }

  expect tray.dropped.size == 3
}
