// The range of a loop, and the two ways of numbering its indexes.
//
// A *position* counts indexes from 0, in row order. A *step* is a run of `stride` positions, and is
// what threads hand to each other. A step is one grain, however long the range is.
//
// In a loop that has a result, a step is a *block* of several grains, and no span crosses the edge
// of one. So the kernel gets the same spans however the steps are shared out.

pub type Step = Int where it >= 0
pub type Count = Int where it >= 0
pub type Grain = Int where it >= 1

// An index of a loop. In a loop of one dimension, y is 0.
pub data Point { x: Int, y: Int }

// A rectangle of `size` indexes, in rows of `width`.
pub type Area {
  pub readonly corner: Point,
  pub readonly width: Count,
  pub readonly size: Count,
  pub readonly stride: Grain,
  pub readonly has_blocks: Bool = false,
}
  // Its rows are whole.
  claim if @width == 0 { @size == 0 } else { @size % @width == 0 }

pub spec fn Area.has(self, x: Int, y: Int) -> Bool {
  @corner.x <= x < @corner.x + @width and 0 <= (y - @corner.y) * @width < @size
}

// How many indexes come before this one, in row order.
pub spec fn Area.position_at(self, x: Int, y: Int) -> Int {
  (y - @corner.y) * @width + (x - @corner.x)
}

// Whether a step starts or ends at this position.
pub spec fn Area.is_edge(self, position: Int) -> Bool {
  position == @size or position % @stride == 0
}

pub spec fn Area.is_step(self, from: Int, to: Int) -> Bool {
  from % @stride == 0 and to == min(from + @stride, @size)
}

// As in a `for`, the ends are left out, and a range that ends before it starts is empty.
pub fn Area.new(x_from: Int, x_to: Int, y_from: Int, y_to: Int, grain: Grain = 1) -> Area {
  claim every x: Int {
    every y: Int {
      result.has(x, y) == (x_from <= x < x_to and y_from <= y < y_to)
    }
  }

  claim result.stride == grain

  corner = Point { x: x_from, y: y_from }
  if x_to <= x_from or y_to <= y_from { return Area { corner, width: 0, size: 0, stride: grain } }

  width = x_to.checked_sub(x_from) else too_large()
  size = width.checked_mul(y_to.checked_sub(y_from) else too_large()) else too_large()
  Area { corner, width, size, stride: grain }
}

// By default there's a block for each thread of the largest team. A long range has more, since the
// cost of handing in a part is already small beside that of this many indexes. These numbers decide
// how a result is rounded, so README.md gives them, and a change would alter callers' results.
const fewest_blocks = 256
const largest_block = 4096
const most_blocks = 1 << 31

// Returns the same range in blocks of about `wanted` indexes, or else of the default size.
pub fn Area.in_blocks(self, grain: Grain, wanted: Grain?) -> Area {
  claim result.corner == @corner and result.width == @width and result.size == @size
  claim result.has_blocks and result.stride % grain == 0

  block = wanted else min(@size / fewest_blocks, largest_block)
  Area { ..self, stride: stride_for(@size, grain * max(block / grain, 1)), has_blocks: true }
}

fn stride_for(size: Count, block: Grain) -> Grain {
  block * max(size.ceil_div(block).ceil_div(most_blocks), 1)
}

fn too_large() -> never { panic("a loop's number of indexes has to fit in an Int") }

pub fn Area.steps(self) -> Step {
  // The steps reach the end of the range, and none of them is empty.
  claim @position_of(0) == 0 and @position_of(result) == @size
  claim every step in 0..result { @position_of(step) < @position_of(step + 1) }

  @steps_below(@size)
}

// Returns the fewest steps that cover every position below this one.
pub fn Area.steps_below(self, position: Count) -> Step {
  require position <= @size
  claim every step: Step { (step < result) == (@position_of(step) < position) }

  position.ceil_div(@stride)
}

// Returns where a step starts. The last step may be short, so the one after it starts at `size`.
pub fn Area.position_of(self, step: Step) -> Count {
  claim result == @size or (result < @size and result == step * @stride)

  Int(min(i128(step) * i128(@stride), i128(@size)))
}

// No place where the range can be cut is nearer to a position, and none that's lower is as near.
pub spec fn Area.is_nearest(self, step: Step, position: Int) -> Bool {
  distance = (@position_of(step) - position).abs()
  every other: Step {
    if other < step {
      distance < (@position_of(other) - position).abs()
    } else {
      distance <= (@position_of(other) - position).abs()
    }
  }
}

// Returns the step that starts nearest to a position, or the lower of two. The end of the range
// counts as a start.
pub fn Area.step_nearest(self, position: Count) -> Step {
  claim result <= @size.ceil_div(@stride) and @is_nearest(result, position)

  if position >= @size { return @steps() }

  below: Step = position / @stride
  is_lower = position - @position_of(below) <= @position_of(below + 1) - position
  if is_lower { below } else { below + 1 }
}

pub fn Area.point_at(self, position: Count) -> Point {
  require position < @size
  claim @has(result.x, result.y) and @position_at(result.x, result.y) == position

  Point { x: @corner.x + position % @width, y: @corner.y + position / @width }
}

// Returns the position of an index of the range.
pub fn Area.count_before(self, at: Point) -> Count {
  claim result == @position_at(at.x, at.y)

  (at.y - @corner.y) * @width + (at.x - @corner.x)
}

// With the claim on `point_at`, this says that each index has one position and each position one
// index, and that a lower position is a lower index.
pub proof fn positions_are_in_row_order(area: Area, a: Point, b: Point) {
  require area.has(a.x, a.y), area.has(b.x, b.y)

  claim 0 <= area.position_at(a.x, a.y) < area.size
  claim (area.position_at(a.x, a.y) < area.position_at(b.x, b.y))
    == (a.y < b.y or (a.y == b.y and a.x < b.x))
}
