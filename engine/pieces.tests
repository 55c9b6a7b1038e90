test "a shelf holds just its live pieces, in no more slots than it has needed at once" (
  steps: List<u8?>,
) {
  var shelf = Shelf {}, live = List<u32>(), most = 0
  for step in steps {
    if step is some(choice) and live.size > 0 {
      _ = shelf.remove(0, live.remove(Int(choice) % live.size))
    } else {
      slot = shelf.add(0, 5)
      expect not live.has(slot)
      live.push(slot)
    }

    most = max(most, live.size)
    expect shelf.pieces.size == most and shelf.pieces.sum(piece => piece.size) == 5 * live.size
  }
}
