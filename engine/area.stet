// The range of a loop, and the two ways of numbering its indexes.
//
// A *position* counts indexes from 0, in row order. A *step* is a run of `stride` positions, and is
// what threads hand to each other. A step is one grain, unless the range has over 2^31 of those.
// That keeps the profile's arithmetic inside an Int, however large the range is.

pub const most_steps = 1 << 31

pub type Step = Int where 0 <= it <= most_steps
pub type Count = Int where it >= 0
pub type Grain = Int where it >= 1

// An index of a loop. In a loop of one dimension, y is 0.
pub data Point { x: Int, y: Int }

// A rectangle of `size` indexes, in rows of `width`.
pub data Area { corner: Point, width: Count, size: Count, stride: Grain }

// As in a `for`, the ends are left out, and a range that ends before it starts is empty.
pub fn Area.new(x_from: Int, x_to: Int, y_from: Int, y_to: Int, grain: Grain = 1) -> Area {
  corner = Point { x: x_from, y: y_from }
  if x_to <= x_from or y_to <= y_from { return Area { corner, width: 0, size: 0, stride: grain } }

  width = x_to.checked_sub(x_from) else too_large()
  size = width.checked_mul(y_to.checked_sub(y_from) else too_large()) else too_large()
  Area { corner, width, size, stride: grain * size.ceil_div(grain).ceil_div(most_steps) }
}

fn too_large() -> never { panic("a loop's number of indexes has to fit in an Int") }

pub fn Area.steps(self) -> Step { @steps_below(@size) }

// Returns the fewest steps that cover every position below this one.
pub fn Area.steps_below(self, position: Count) -> Step {
  require position <= @size

  position.ceil_div(@stride)
}

// Returns where a step starts. The last step may be short, so the one after it starts at `size`.
pub fn Area.position_of(self, step: Step) -> Count {
  Int(min(i128(step) * i128(@stride), i128(@size)))
}

pub fn Area.point_at(self, position: Count) -> Point {
  require position < @size

  Point { x: @corner.x + position % @width, y: @corner.y + position / @width }
}
