import ./area { Point }

test "the end is that of x in one dimension, and of y in two" {
  line = Shape { start: 4 }.up_to(6)
  expect line.size == 2 and line.point_at(1) == Point { x: 5, y: 0 }

  grid = Shape { start: 4, columns: Columns { from: -1, to: 2 } }.up_to(6)
  expect grid.size == 6 and grid.point_at(5) == Point { x: 1, y: 5 }
}

test "a default block follows the size of the range, and one that was given doesn't" {
  default = Shape { start: 0, grain: 2, blocks: Blocks { size: none } }
  given = Shape { ..default, blocks: Blocks { size: 11 } }
  expect [100, 200_000].map(end => default.up_to(end).stride) == [2, 780]
  expect [100, 200_000].map(end => given.up_to(end).stride) == [10, 10]
}
