// The range of a loop, and the two ways of numbering its indexes.
//
// A *position* counts indexes from 0, in row order. A *step* is a run of `stride` positions, and is
// what threads hand to each other. Two step numbers fit in one atomic word, however large the range
// is. In a range of under 2^31 indexes, a step is just one index.

pub const most_steps = 1 << 31

pub type Step = Int where 0 <= it <= most_steps
pub type Count = Int where it >= 0

// An index of a loop. In a loop of one dimension, y is 0.
pub data Point { x: Int, y: Int }

// A rectangle of `size` indexes, in rows of `width`.
pub data Area { corner: Point, width: Count, size: Count }

// As in a `for`, the ends are left out, and a range that ends before it starts is empty.
pub fn Area.new(x_from: Int, x_to: Int, y_from: Int, y_to: Int) -> Area {
  corner = Point { x: x_from, y: y_from }
  if x_to <= x_from or y_to <= y_from { return Area { corner, width: 0, size: 0 } }

  size = x_to.checked_sub(x_from)?.checked_mul(y_to.checked_sub(y_from) else too_large())
  Area { corner, size: size else too_large(), width: x_to - x_from }
}

fn too_large() -> never { panic("a loop's number of indexes has to fit in an Int") }

pub fn Area.stride(self) -> Int { @size / most_steps + 1 }

pub fn Area.steps(self) -> Step { @steps_below(@size) }

// Returns the fewest steps that cover every position below this one.
pub fn Area.steps_below(self, position: Count) -> Step {
  require position <= @size

  position.ceil_div(@stride())
}

// Returns where a step starts. The last step may be short, so the one after it starts at `size`.
pub fn Area.position_of(self, step: Step) -> Count {
  Int(min(i128(step) * i128(@stride()), i128(@size)))
}

pub fn Area.point_at(self, position: Count) -> Point {
  require position < @size

  Point { x: @corner.x + position % @width, y: @corner.y + position / @width }
}
