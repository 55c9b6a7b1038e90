// What a loop expects its indexes to cost, from when its end moves until its next record.
//
// This goes by positions, since moving the end can change the size of a step. Each move starts
// again from the last record, so many moves in a row don't blur it or add up their rounding.

import ./area { Area, Count }
import ./orders { Plan }
import ./profile { Edge, Profile, cells_for, scale }

// A guess for a vast range needn't fit in an Int, and blending takes several times a cost. So new
// indexes can't raise the total past this, which is 36 years.
const most_nanos = 1 << 60

// The plan from a loop's last record, and how many of its indexes have been in the range ever
// since.
pub data Forecast { recorded: Frozen<Plan>, kept: Count } where 1 <= kept <= recorded.area.size

// Returns the profile of a range that starts with the kept indexes.
pub fn Forecast.profile(self, area: Area, threads: Int) -> Profile {
  require @kept <= area.size

  guess = @guess(area.size - @kept)

  // If the steps are the same size, most cells can just be copied, which is several times as fast.
  unchanged = if area.stride == @recorded.area.stride { @kept / area.stride } else { 0 }
  var profile = @recorded.profile.cells_below(unchanged)
  for edge in @recorded.profile.edges[profile.edges.size..] {
    // An edge that's now inside a step becomes one on each side, so no cost leaks to other steps.
    position = min(@recorded.area.position_of(edge.step), @kept)
    @extend(edit profile, area, guess, position / area.stride)
    @extend(edit profile, area, guess, area.steps_below(position))
    if position == @kept { break }
  }

  // New indexes may turn out to be dear, so they get at least their share of the cells.
  (first, added) = (profile.end().step, area.steps() - profile.end().step)
  cells = cells_for(max(guess, scale(profile.end().cost, added, area.steps())), threads)
  for cell in 1..=cells {
    @extend(edit profile, area, guess, first + added * cell / cells)
  }

  profile
}

// Adds a cell that ends at a step, unless the profile already reaches that.
fn Forecast.extend(self, edit profile: Profile, area: Area, guess: Count, step: Int) {
  if step <= profile.end().step { return }
  position = area.position_of(step)
  var cost = @recorded_before(min(position, @kept))
  if position > @kept { cost += scale(guess, position - @kept, area.size - @kept) }
  profile.push(Edge { step, cost })
}

// Returns what some new indexes would cost in all, if each costs what the last kept one did.
fn Forecast.guess(self, added: Count) -> Count {
  cell = @cell_at(@kept - 1)
  exact = i128(cell.cost) * i128(added) / i128(cell.to - cell.from)
  Int(min(exact, i128(max(most_nanos - @recorded_before(@kept), 0))))
}

// Returns what was recorded for the indexes below a position.
fn Forecast.recorded_before(self, position: Count) -> Count {
  if position == 0 { return 0 }
  cell = @cell_at(position - 1)
  cell.cost_before + scale(cell.cost, position - cell.from, cell.to - cell.from)
}

// A recorded cell, which has the positions from `from` up to `to`.
data Cell { from: Count, to: Count, cost_before: Count, cost: Count }

fn Forecast.cell_at(self, position: Count) -> Cell {
  (area, profile) = (@recorded.area, @recorded.profile)
  cell = profile.cell_of(position / area.stride)
  (low, high) = (profile.edges[cell], profile.edges[cell + 1])
  (from, to) = (area.position_of(low.step), area.position_of(high.step))
  Cell { from, to, cost_before: low.cost, cost: high.cost - low.cost }
}
