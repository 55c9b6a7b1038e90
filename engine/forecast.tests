import ./area { Grain }
import ./beliefs { blend_costs }
import ./profile { with_edges }
import ../tests/ranges { OneToFive, OneToSeven }

// A record of `size` indexes, in cells that each have a number of steps and a cost.
fn record_of(size: Count, grain: Grain, cells: [(Int, Int)]) -> Frozen<Plan> {
  var edges: List<Edge> = [Edge { step: 0, cost: 0 }]
  for (steps, cost) in cells {
    last = edges[edges.size - 1]
    edges.push(Edge { step: last.step + steps, cost: last.cost + cost })
  }

  Frozen.of(Plan { area: Area(0, size, 0, 1, grain), profile: with_edges(edges) })
}

fn step_costs(profile: Profile) -> List<Int> {
  List.filled_by(profile.end().step, step => profile.cost_between(step, step + 1))
}

// Indexes 0 to 4 cost 1 each, 4 to 6 cost 100, and 6 to 9 cost 7.
fn costs_after(kept: Count, size: Count, grain: Grain) -> List<Int> {
  forecast = Forecast { recorded: record_of(9, 1, [(4, 4), (2, 200), (3, 21)]), guessed_from: kept }
  step_costs(forecast.profile(Area(0, size, 0, 1, grain), 2, untried_from: 0))
}

test costs_after {
  9, 9, 1   => [1, 1, 1, 1, 100, 100, 7, 7, 7]
  9, 11, 1  => [1, 1, 1, 1, 100, 100, 7, 7, 7, 7, 7]
  5, 5, 1   => [1, 1, 1, 1, 100]
  5, 7, 1   => [1, 1, 1, 1, 100, 100, 100]
  4, 6, 1   => [1, 1, 1, 1, 1, 1]
  9, 15, 5  => [104, 128, 35]
  9, 12, 50 => [246]
}

test "a short last step counts for just the indexes that it had" {
  forecast = Forecast { recorded: record_of(101, 100, [(2, 1010)]), guessed_from: 101 }
  expect step_costs(forecast.profile(Area(0, 300, 0, 1, 100), 2, untried_from: 0))
    == [1000, 1000, 1000]
}

test "indexes that cost less than a nanosecond aren't taken to be free" {
  forecast = Forecast { recorded: record_of(1000, 1, [(1000, 250)]), guessed_from: 1 }
  expect forecast.profile(Area(0, 1_000_001, 0, 1), 2, untried_from: 0).end().cost == 250_000
}

test "a guess that's too large for an Int is still even, and can be blended" {
  forecast = Forecast { recorded: record_of(100, 1, [(100, 100_000_000)]), guessed_from: 100 }
  var profile = forecast.profile(Area(0, Int.max_value(), 0, 1), 4, untried_from: 0)
  expect profile.end().cost == most_nanos

  // Half of the kept indexes' cost is worth about 400,000,000 new ones.
  expect (profile.step_near(most_nanos / 2) - ((1 << 62) - 400_000_000)).abs() <= 100
  blend_costs(edit profile, List.filled(profile.cell_count(), 0), 4)
}

test "every step is predicted to cost what a plain list of its indexes' costs says" (
  cells: [(OneToSeven, u16); 5],
  old_grain: OneToSeven,
  grain: OneToSeven,
  dropped: u8,
  added: u8,
  threads: OneToFive,
) {
  var plain = cells.flat_map(((steps, each)) => List.filled(steps * old_grain, Int(each)))
  totals = cells.map(((steps, each)) => (Int(steps), steps * old_grain * each))
  recorded = record_of(plain.size, old_grain, totals)

  kept = plain.size - Int(dropped) % plain.size
  plain.truncate(kept)
  plain.grow_to((kept + added).round_up(grain), plain[kept - 1])
  profile = Forecast { recorded, guessed_from: kept }.profile(
    Area(0, plain.size, 0, 1, grain),
    threads,
    untried_from: 0,
  )
  expect step_costs(profile) == plain.chunks(grain).map(step => step.sum())
}
