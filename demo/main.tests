import system { FakeStdout }

with loops.Desks = loops.new_desks<Job>(), Console = FakeStdout.new()

test "a team leaves the plate exactly as two plain loops do" {
  (side, steps) = (16, 4)
  var plain = List.filled(side * side, 0.0)
  for _ in 0..steps {
    before = copy plain
    for y in 1..side - 1 {
      for x in 1..side - 1 {
        at = y * side + x
        around = before[at - 1] + before[at + 1] + before[at - side] + before[at + side]
        plain[at] = react(side, x, y, around / 4.0)
      }
    }
  }

  grids = new_grids(side)
  expect burn(Plate { side, grids }, steps, loops.Options { threads: 3 }) is none
  expect grids[0].to_list() == plain and grids[0].get(3 * side + 8) > 0.0
}
