// Ready-made results over floats. Each starts empty, as in `Sum {}`. A kernel calls `add` for each
// index, and `join` is what to pass to `reduce`, or to call on a field of your own record.

import ./engine/area { Point }

pub data Sum { total: F64 = 0.0 }

pub inline fn Sum.add(edit self, value: F64) { @total += value }

pub fn Sum.join(edit self, later: Sum) { @total += later.total }

// A float, and the index where it was.
pub data Extreme { value: F64, at: Point }

// `found` is none until a float is added. A tie goes to the lowest index, and 0.0 ties with -0.0. A
// NaN wins, so that a solver that has blown up never looks settled.
pub data Largest { found: Extreme? = none }

pub inline fn Largest.add(edit self, value: F64, x: Int, y: Int = 0) {
  next = Extreme { value, at: Point { x, y } }
  if @found is some(best) and not next.is_larger(best) { return }
  @found = next
}

pub fn Largest.join(edit self, later: Largest) {
  if later.found is some(best) { @add(best.value, best.at.x, best.at.y) }
}

// This has the same rules as `Largest`, so a NaN wins here too.
pub data Smallest { found: Extreme? = none }

pub inline fn Smallest.add(edit self, value: F64, x: Int, y: Int = 0) {
  next = Extreme { value, at: Point { x, y } }
  if @found is some(best) and not next.negated().is_larger(best.negated()) { return }
  @found = next
}

pub fn Smallest.join(edit self, later: Smallest) {
  if later.found is some(best) { @add(best.value, best.at.x, best.at.y) }
}

inline fn Extreme.negated(self) -> Extreme { Extreme { value: -@value, at: @at } }

inline fn Extreme.is_larger(self, other: Extreme) -> Bool {
  if @value < other.value { return false }
  if @value > other.value { return true }
  if @value.is_nan() != other.value.is_nan() { return @value.is_nan() }
  (@at.y, @at.x) < (other.at.y, other.at.x)
}
