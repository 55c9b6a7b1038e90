import shared_memory { SharedWords }
import system { FakeStdout }

with SharedWords = shared_memory.FakeWords.new(), Console = FakeStdout.new()

test "a team leaves the plate exactly as two plain loops do" {
  (side, steps) = (16, 4)
  (grids, plain_grids) = (new_grids(side), new_grids(side))
  for step in 0..steps {
    for y in 1..side - 1 {
      for x in 1..side - 1 {
        heat = next_heat(Plate { side, grids: plain_grids }, step, x, y)
        plain_grids[(step + 1) % 2].set(y * side + x, heat)
      }
    }
  }

  expect burn(Plate { side, grids }, steps, loops.Options { threads: 3 }) is none
  expect grids[0].to_list() == plain_grids[0].to_list() and grids[0].get(3 * side + 8) > 0.0
}
