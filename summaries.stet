// Ready-made results over floats. Each starts empty, as in `Sum {}`. A kernel calls `add` for each
// index, and `join` is what to pass to `reduce`, or to call on a field of your own record.

import ./engine/area { Point }

pub data Sum { total: F64 = 0.0 }

pub inline fn Sum.add(edit self, value: F64) { @total += value }

pub fn Sum.join(edit self, later: Sum) { @total += later.total }

// A float, and the index where it was.
pub data Extreme { value: F64, at: Point }

// `found` is none until a float is added. A tie goes to the lowest index, and 0.0 ties with -0.0. A
// NaN wins, so that a solver that has blown up never looks settled.
pub data Largest { found: Extreme? = none }

pub inline fn Largest.add(edit self, value: F64, x: Int, y: Int = 0) {
  claim is_winner(@found, old @found, Extreme { value, at: Point { x, y } }, (a, b) => a > b)

  next = Extreme { value, at: Point { x, y } }
  if @found is some(best) and not next.is_larger(best) { return }
  @found = next
}

pub fn Largest.join(edit self, later: Largest) {
  claim is_winner(@found, old @found, later.found, (a, b) => a > b)

  if later.found is some(best) { @add(best.value, best.at.x, best.at.y) }
}

// This has the same rules as `Largest`, so a NaN wins here too.
pub data Smallest { found: Extreme? = none }

pub inline fn Smallest.add(edit self, value: F64, x: Int, y: Int = 0) {
  claim is_winner(@found, old @found, Extreme { value, at: Point { x, y } }, (a, b) => a < b)

  next = Extreme { value, at: Point { x, y } }
  if @found is some(best) and not next.negated().is_larger(best.negated()) { return }
  @found = next
}

pub fn Smallest.join(edit self, later: Smallest) {
  claim is_winner(@found, old @found, later.found, (a, b) => a < b)

  if later.found is some(best) { @add(best.value, best.at.x, best.at.y) }
}

inline fn Extreme.negated(self) -> Extreme { Extreme { value: -@value, at: @at } }

inline fn Extreme.is_larger(self, other: Extreme) -> Bool {
  if @value < other.value { return false }
  if @value > other.value { return true }
  if @value.is_nan() != other.value.is_nan() { return @value.is_nan() }
  (@at.y, @at.x) < (other.at.y, other.at.x)
}

// It's one of the two, unchanged, and it holds its own against both.
spec fn is_winner(
  winner: Extreme?,
  first: Extreme?,
  second: Extreme?,
  is_better: fn(F64, F64) -> Bool,
) -> Bool {
  (identical(winner, first) or identical(winner, second))
    and holds_against(winner, first, is_better)
    and holds_against(winner, second, is_better)
}

spec fn holds_against(winner: Extreme?, rival: Extreme?, is_better: fn(F64, F64) -> Bool) -> Bool {
  other = rival else return true
  best = winner else return false
  is_no_later = best.at.y < other.at.y or (best.at.y == other.at.y and best.at.x <= other.at.x)
  if other.value.is_nan() { return best.value.is_nan() and is_no_later }
  best.value.is_nan()
    or is_better(best.value, other.value)
    or (best.value == other.value and is_no_later)
}
