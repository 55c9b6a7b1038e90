// Returns a trail of one chunk.
pub fn trail_of(from: Count, to: Count) -> Trail {
  var trail = Trail()
  trail.add(from, to)
  trail
}

test "chunks that touch take no memory, from whichever end they come" {
  var trail = trail_of(40, 50)
  for (from, to) in [(50, 55), (30, 40), (55, 56), (29, 30)] { trail.add(from, to) }
  expect trail.earlier.is_empty() and trail.count_below(100) == 27
}
