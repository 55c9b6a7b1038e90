type Quiet {}

Quiet is Stderr {
  fn write(self, _bytes: [u8]) -> Stderr.write { :done }
}

with loops.Desks = loops.new_desks<Job>(), Stderr = Quiet {}

fn plain_spread(grid: [F64], edit next: [F64], step: Int) {
  (left, top) = (40 + step / 8, 20 + step / 6)
  for y in 1..side - 1 {
    for x in 1..side - 1 {
      at = y * side + x
      next[at] = 0.2 * (grid[at - 1] + grid[at] + grid[at + 1] + grid[at - side] + grid[at + side])
      if top <= y < top + 114 and left <= x < left + 114 { burn(edit next[at..at + 1]) }
    }
  }
}

fn plain_relax(edit track: [F64], number: Int) {
  slope = (12 + number / 2) * 65_536 / track.size
  for x, edit value in track {
    for _ in 0..=x * slope / 65_536 { value = value * 0.999 + 0.01 }
  }
}

test "a team leaves every array exactly as plain loops do" {
  set_time_limit(120s)
  (world, steps) = (new_world(), 3)
  var grid = world.grids[0].to_list(), next = world.grids[1].to_list(), places = 0
  var vector = List.filled(matrix_rows, 0.0), tracks = world.tracks.map(track => track.to_list())
  for step in 0..steps {
    plain_spread(grid, edit next, step)
    swap(edit grid, edit next)
    vector = List.filled_by(matrix_rows, row => multiply_row(world.matrix, vector, row))
    for number, edit track in tracks { plain_relax(edit track, number) }
    places += world.keys.find(world.keys[695_000 + step * 37]) else panic("the key is there")
  }

  found = loops.with_team(world, Options { threads: 4, spin: 0us }, (edit team: Team<Job>) => {
    run_steps(edit team, world, steps)
  })

  expect found == places
  expect world.grids[steps % 2].to_list() == grid and world.vectors[steps % 2].to_list() == vector
  expect world.tracks.map(track => track.to_list()) == tracks
}
