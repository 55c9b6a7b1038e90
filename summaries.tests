type Value = nan | minus_infinity | minus_one | minus_zero | zero | one | infinity

table float(value: Value) -> F64 {
  :nan            => 0.0 / 0.0
  :minus_infinity => -F64.infinity()
  :minus_one      => -1.0
  :minus_zero     => -0.0
  :zero           => 0.0
  :one            => 1.0
  :infinity       => F64.infinity()
}

// Unlike `==`, this tells 0.0 from -0.0, and takes a NaN to be the same as a NaN.
pub fn exactly(found: Extreme?) -> (u64, Int, Int)? {
  found.map(best => (best.value.bits(), best.at.x, best.at.y))
}

// The items are in rows of three.
fn extreme_at(items: [F64], position: Int?) -> Extreme? {
  position.map(at => Extreme { value: items[at], at: Point { x: at % 3, y: at / 3 } })
}

test "the largest and the smallest are the same however the items are added and joined" (
  values: List<Value>,
  cut: u8,
  is_backward: Bool,
) {
  items = values.map(float)
  var largest = [Largest {}; 2], smallest = [Smallest {}; 2]
  for turn in 0..items.size {
    at = if is_backward { items.size - 1 - turn } else { turn }
    half = Int(at >= Int(cut) % (items.size + 1))
    largest[half].add(items[at], at % 3, at / 3)
    smallest[half].add(items[at], at % 3, at / 3)
  }

  largest[0].join(largest[1])
  smallest[0].join(smallest[1])

  first_nan = items.find_where(item => item.is_nan())
  top = first_nan else items.find_where(item => items.all(other => other <= item))
  bottom = first_nan else items.find_where(item => items.all(other => other >= item))
  expect exactly(largest[0].found) == exactly(extreme_at(items, top))
  expect exactly(smallest[0].found) == exactly(extreme_at(items, bottom))
}

test "a sum adds in order, as a plain loop does" {
  var sum = Sum {}
  for value in [1e16, 1.0, -1e16, 0.25] { sum.add(value) }
  sum.join(Sum { total: 2.0 })
  expect sum.total == 2.25
}
