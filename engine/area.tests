test "positions go through the indexes in the order of two plain loops" {
  (x_to, y_to) = (each(-3..3), each(4..8))
  var plain = List<Point>()
  for y in 5..y_to {
    for x in -2..x_to { plain.push(Point { x, y }) }
  }

  area = Area(-2, x_to, 5, y_to)
  expect List.filled_by(area.size, position => area.point_at(position)) == plain
}

fn expect_steps_cover(size: Count, grain: Grain) {
  plain = Area(0, size, 0, 1, grain)
  area = each(plain, plain.in_blocks(grain, grain))
  expect area.stride % grain == 0
  expect area.position_of(0) == 0 and area.position_of(area.steps()) == size
  if size > 0 { expect area.position_of(area.steps() - 1) < size }
}

test "the steps cover a range, and none is empty" (size: Count, grain: Grain) {
  expect_steps_cover(size, grain)
}

test "the steps cover a range whose size is at a limit" {
  size = each(most_blocks - 1, most_blocks, most_blocks + 1, 2 * most_blocks - 1, Int.max_value())
  expect_steps_cover(size, each(1, 3, Int.max_value()))
}

test "a range may reach the ends of Int" {
  (low, high) = (Int.min_value(), Int.max_value())
  expect Area(high - 2, high, low, low + 2).point_at(3) == Point { x: high - 1, y: low + 1 }
  expect Area(low, high, 0, 0).size == 0
}

fn block_of(size: Count, grain: Grain, wanted: Grain?) -> Int {
  Area(0, size, 0, 1, grain).in_blocks(grain, wanted).stride
}

test block_of {
  0, 1, none                          => 1
  511, 1, none                        => 1
  512, 1, none                        => 2
  200_000, 1, none                    => 781
  200_000, 16, none                   => 768
  200_000, 5000, none                 => 5000
  1_000_000_000, 1, none              => 4096
  1 << 43, 1, none                    => 4096
  (1 << 43) + 1, 1, none              => 8192
  200_000, 1, 10                      => 10
  200_000, 4, 10                      => 8
  200_000, 16, 10                     => 16
  200_000, 1, 50_000                  => 50_000
  1 << 32, 1, 1                       => 2
  Int.max_value(), 2, Int.max_value() => 9_223_372_036_854_775_806
}
