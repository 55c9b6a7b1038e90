// What a loop expects its indexes to cost, from when its end moves until its next record.
//
// This goes by positions, since moving the end can change the size of a step. Each move starts
// again from the last record, so many moves in a row don't blur it or add up their rounding.

import ./area { Area, Count, Step }
import ./orders { Plan }
import ./profile { Edge, Profile, cells_for, most_nanos, scale }

// The plan from a loop's last record. The indexes below `guessed_from` have been in the range ever
// since, and have kept their costs.
pub data Forecast { recorded: Frozen<Plan>, guessed_from: Count }
  where 1 <= guessed_from <= recorded.area.size

// Each edge among the kept indexes has their recorded cost before it, and each recorded edge among
// them is still there, or has one on each side of the step that it's now in.
pub spec fn Forecast.is_kept_by(self, area: Area, profile: Profile) -> Bool {
  every edge in profile.edges { @has_kept_cost(area, edge) }
    and every edge in @recorded.profile.edges {
      position = @recorded.area.position_of(edge.step)
      position > @guessed_from or has_edges_around(area, profile, position)
    }
}

spec fn Forecast.has_kept_cost(self, area: Area, edge: Edge) -> Bool {
  position = area.position_of(edge.step)
  position > @guessed_from or @is_recorded_before(position, edge.cost)
}

// A recorded cell's cost is spread evenly over its indexes.
spec fn Forecast.is_recorded_before(self, position: Int, cost: Int) -> Bool {
  (area, edges) = (@recorded.area, @recorded.profile.edges)
  every cell in 0..edges.size - 1 {
    (low, high) = (edges[cell], edges[cell + 1])
    (from, to) = (area.position_of(low.step), area.position_of(high.step))
    if from < position <= to {
      cost == low.cost + (high.cost - low.cost) * (position - from) / (to - from)
    }
  }
}

spec fn has_edges_around(area: Area, profile: Profile, position: Int) -> Bool {
  profile.edges.any(edge => edge.step == position / area.stride)
    and profile.edges.any(edge => edge.step == position.ceil_div(area.stride))
}

// Returns the profile of a range that starts with the kept indexes. Untried ones may cost far more
// than the others, so they don't share a cell with them.
pub fn Forecast.profile(self, area: Area, threads: Int, untried_from: Count) -> Profile {
  require @guessed_from <= area.size
  claim result.end().step == area.steps() and @is_kept_by(area, result)

  guess = @guess(area.size - @guessed_from)
  var profile = @kept_cells(area, guess)
  @add_cells(edit profile, area, guess, threads, area.steps_below(untried_from))
  @add_cells(edit profile, area, guess, threads, area.steps())
  profile
}

// Adds even cells up to a step, unless the profile already reaches that.
fn Forecast.add_cells(
  self,
  edit profile: Profile,
  area: Area,
  guess: Count,
  threads: Int,
  end: Step,
) {
  claim profile.end().step == max((old profile).end().step, end)
  claim if @is_kept_by(area, old profile) { @is_kept_by(area, profile) }

  (first, added) = (profile.end().step, end - profile.end().step)
  if added <= 0 { return }

  // Guessed indexes may turn out to be dear, so they get at least their share of the cells.
  cells = cells_for(max(guess, scale(profile.end().cost, added, area.steps())), threads)
  for cell in 0..cells {
    @extend(edit profile, area, guess, first + scale(added, cell + 1, cells))
  }
}

// Returns the profile of the steps that have a kept index.
fn Forecast.kept_cells(self, area: Area, guess: Count) -> Profile {
  proved require @guessed_from <= area.size
  claim result.end().step <= area.size.ceil_div(area.stride) and @is_kept_by(area, result)

  // If the steps are the same size, most cells can just be copied, which is several times as fast.
  unchanged = if area.stride == @recorded.area.stride { @guessed_from / area.stride } else { 0 }
  var profile = @recorded.profile.cells_below(unchanged)
  prove every k, edge in profile.edges {
    edge == @recorded.profile.edges[k]
      and @place_of(k) == edge.step * area.stride
      and area.position_of(edge.step) == @place_of(k)
  }

  for at in profile.edges.size..@recorded.profile.edges.size {
    invariant profile.end().step == @place_of(at - 1).ceil_div(area.stride)
    invariant every edge in profile.edges { @has_kept_cost(area, edge) }
    invariant every k in 0..at { has_edges_around(area, profile, @place_of(k)) }

    position = @place_of(at)
    prove @place_of(at - 1) <= position
    @cut_at(edit profile, area, guess, position)
    if position == @guessed_from { break }
  }

  profile
}

// Returns the position of a recorded edge, or the end of the kept indexes if it's past that.
fn Forecast.place_of(self, edge: Int) -> Count {
  min(@recorded.area.position_of(@recorded.profile.edges[edge].step), @guessed_from)
}

// Adds an edge at a position. If that's inside a step, it adds one on each side, so that no cost
// leaks to other steps.
fn Forecast.cut_at(self, edit profile: Profile, area: Area, guess: Count, position: Count) {
  proved require any earlier in 0..=position {
    has_edges_around(area, profile, earlier) and profile.end().step == earlier.ceil_div(area.stride)
  }

  claim has_edges_around(area, profile, position)
  claim profile.end().step == position.ceil_div(area.stride)
  claim every edge in old profile.edges { profile.edges.has(edge) }
  claim every edge in profile.edges { (old profile.edges).has(edge) or @has_kept_cost(area, edge) }

  @extend(edit profile, area, guess, position / area.stride)
  @extend(edit profile, area, guess, area.steps_below(position))
}

// Adds a cell that ends at a step, unless the profile already reaches that.
fn Forecast.extend(self, edit profile: Profile, area: Area, guess: Count, step: Int) {
  claim if step <= (old profile).end().step {
    profile.edges == old profile.edges
  } else {
    profile.edges == old profile.edges + [profile.end()]
      and profile.end().step == step
      and @has_kept_cost(area, profile.end())
  }

  if step <= profile.end().step { return }
  position = area.position_of(step)
  var cost = @recorded_before(min(position, @guessed_from))
  if position > @guessed_from {
    cost += scale(guess, position - @guessed_from, area.size - @guessed_from)
  }

  profile.push(Edge { step, cost })
}

// Returns a guess at what some indexes cost in all, if each costs what the last kept one did.
fn Forecast.guess(self, added: Count) -> Count {
  cell = @cell_at(@guessed_from - 1)
  exact = i128(cell.cost) * i128(added) / i128(cell.to - cell.from)
  Int(min(exact, i128(max(most_nanos - @recorded_before(@guessed_from), 0))))
}

// Returns what was recorded for the indexes below a position.
fn Forecast.recorded_before(self, position: Count) -> Count {
  claim @is_recorded_before(position, result)

  if position == 0 { return 0 }
  cell = @cell_at(position - 1)
  cell.cost_before + scale(cell.cost, position - cell.from, cell.to - cell.from)
}

// It has the positions from `from` up to `to`.
data RecordedCell { from: Count, to: Count, cost_before: Count, cost: Count }

fn Forecast.cell_at(self, position: Count) -> RecordedCell {
  (area, profile) = (@recorded.area, @recorded.profile)
  cell = profile.cell_of(position / area.stride)
  (low, high) = (profile.edges[cell], profile.edges[cell + 1])
  (from, to) = (area.position_of(low.step), area.position_of(high.step))
  RecordedCell { from, to, cost_before: low.cost, cost: high.cost - low.cost }
}
