// What a loop's steps have cost. The range is cut into a few *cells*, each with one cost, which is
// taken to be spread evenly over it. Cells are narrow where the work is dense, so the profile's
// size depends on the number of threads, and not on the range.

import ./area { Count, Step }

// Handing out a chunk, timing it and moving its items takes about 500 ns, so a chunk should do at
// least this much work, and a cell should hold a few chunks.
pub const least_chunk_nanos = 3000
pub const least_cell_nanos = 8000

const cells_per_thread = 16

// A guess for a vast range needn't fit in an Int, and blending takes several times a cost. So no
// guess raises the total past this, which is 36 years.
pub const most_nanos = 1 << 60

// An edge of a cell, with the cost in nanoseconds of all the steps before it.
pub data Edge { step: Step, cost: Count }

pub type Profile { pub readonly edges: List<Edge> }
  claim are_rising(@edges)

// They start from nothing, no cell is empty, and none has a negative cost.
spec fn are_rising(edges: [Edge]) -> Bool {
  edges.size >= 1 and edges[0] == Edge { step: 0, cost: 0 } and every high in 0..edges.size {
    every low in 0..high {
      edges[low].step < edges[high].step and edges[low].cost <= edges[high].cost
    }
  }
}

data Cell { width: Int, cost: Int }

// The profile of a loop that hasn't run. It takes each step to be worth a cell of its own, so that
// a first run can be shared out finely, whatever it turns out to cost.
pub fn Profile.guess(steps: Step, threads: Int) -> Profile {
  claim result.end().step == steps

  if steps == 0 { return Profile { edges: [Edge { step: 0, cost: 0 }] } }
  var profile = Profile { edges: [Edge { step: 0, cost: 0 }, Edge { step: steps, cost: 0 }] }
  profile.replace_costs([min(steps, most_nanos / least_cell_nanos) * least_cell_nanos], threads)
  profile
}

// Returns how many cells some work is worth.
pub fn cells_for(cost: Int, threads: Int) -> Int {
  (cost / least_cell_nanos).clamp(1, cells_per_thread * threads)
}

// Returns the cells that end at or below a step, with room for a few more.
pub fn Profile.cells_below(self, step: Step) -> Profile {
  var edges = List<Edge>()
  edges.reserve(@edges.size + 4)
  edges.extend(@edges[..@cell_of(step) + 1])
  Profile { edges }
}

// Adds a cell that ends at an edge.
pub fn Profile.push(edit self, edge: Edge) {
  require @end().step < edge.step and @end().cost <= edge.cost

  @edges.push(edge)
}

pub fn Profile.cell_count(self) -> Int { @edges.size - 1 }

pub fn Profile.end(self) -> Edge { @edges[@edges.size - 1] }

pub fn Profile.cell_cost(self, cell: Int) -> Int { @edges[cell + 1].cost - @edges[cell].cost }

// Returns the cell that holds a step.
pub fn Profile.cell_of(self, step: Step) -> Int {
  claim 0 <= result <= @cell_count() and @edges[result].step <= step
  claim result == @cell_count() or step < @edges[result + 1].step

  @edges.partition_point(edge => edge.step <= step) - 1
}

// What's recorded for one step, which is its part of its cell's cost.
pub spec fn Profile.cost_of(self, step: Int) -> Int {
  cell = @edges.find_last_where(edge => edge.step <= step) else return 0
  high = @edges.get(cell + 1) else return 0
  low = @edges[cell]
  (cost, width) = (high.cost - low.cost, high.step - low.step)
  cost * (step + 1 - low.step) / width - cost * (step - low.step) / width
}

pub spec fn Profile.cost_of_steps(self, from: Int, to: Int) -> Int {
  range_list(from, to).sum(step => @cost_of(step))
}

// A cell's steps share all of its cost, evenly to within a nanosecond.
pub proof fn a_cell_is_spread_evenly(profile: Profile, cell: Int, step: Step) {
  require 0 <= cell < profile.cell_count()
  require profile.edges[cell].step <= step < profile.edges[cell + 1].step

  spec low = profile.edges[cell]
  spec high = profile.edges[cell + 1]

  claim profile.cost_of_steps(low.step, high.step) == high.cost - low.cost
  claim 0 <= profile.cost_of(step) - (high.cost - low.cost) / (high.step - low.step) <= 1

  steps_add_up(profile, cell, low.step)
  steps_add_up(profile, cell, high.step)
}

// The steps before one that's in a cell, or at its end, add up to what `cost_in` works out.
proof fn steps_add_up(profile: Profile, cell: Int, step: Int) {
  require 0 <= cell < profile.edges.size - 1
  require profile.edges[cell].step <= step <= profile.edges[cell + 1].step

  spec low = profile.edges[cell]
  spec high = profile.edges[cell + 1]
  claim profile.cost_of_steps(0, step)
    == low.cost + (high.cost - low.cost) * (step - low.step) / (high.step - low.step)

  decreases (step, cell)

  if step > low.step {
    steps_add_up(profile, cell, step - 1)
  } else if cell > 0 {
    steps_add_up(profile, cell - 1, step)
  }
}

// Returns the predicted cost of the steps from `from` up to `to`.
pub fn Profile.cost_between(self, from: Step, to: Step) -> Int {
  claim if from <= to <= @end().step { result == @cost_of_steps(from, to) }

  @cost_before(to) - @cost_before(from)
}

pub fn Profile.cost_before(self, step: Step) -> Int {
  claim if step <= @end().step { result == @cost_of_steps(0, step) }

  cell = @cell_of(step)
  proof {
    if step <= @end().step and @cell_count() > 0 {
      steps_add_up(self, min(cell, @cell_count() - 1), step)
    }
  }

  @cost_in(cell, step)
}

// Returns `cost_before` for a step that's known to be in a cell, or at its end.
pub fn Profile.cost_in(self, cell: Int, step: Step) -> Int {
  low = @edges[cell]
  if step == low.step { return low.cost }

  high = @edges[cell + 1]
  low.cost + scale(high.cost - low.cost, step - low.step, high.step - low.step)
}

// Returns the step whose `cost_before` is nearest to `cost`.
pub fn Profile.step_near(self, cost: Count) -> Step {
  next = @edges.partition_point(edge => edge.cost <= cost)
  if next == @edges.size { return @end().step }

  (low, high) = (@edges[next - 1], @edges[next])
  (width, part, whole) = (high.step - low.step, cost - low.cost, high.cost - low.cost)
  below = scale(width, part, whole)
  low.step + below + Int(2 * (i128(width) * i128(part) - i128(below) * i128(whole)) >= whole)
}

// Ends the cell that holds the step before `end` there. It keeps all of its cost, and the rest of
// its steps become a free cell, whose number is returned, if there are any.
pub fn Profile.end_cell_at(edit self, end: Step) -> Int? {
  require 1 <= end <= @end().step

  // No cost is lost or made up, and none leaves its cell.
  claim @end() == (old self).end()
  claim if result is some(free) {
    @edges
      == (old @edges)[..free]
        + [Edge { step: end, cost: (old @edges)[free].cost }]
        + (old @edges)[free..]
  } else {
    @edges == old @edges
  }

  next = @cell_of(end - 1) + 1
  if @edges[next].step == end { return none }
  @edges.insert(next, Edge { step: end, cost: @edges[next].cost })
  next
}

// Gives each cell a new cost, as a first run does to replace a guess.
//
// It then splits each cell that's twice as dear or as wide as an ideal one, and joins neighbors
// that would fit in one. Those in between are left alone, so a steady loop keeps its edges. The
// limit on width is for cheap stretches, which have to be divisible if work suddenly appears there.
pub fn Profile.replace_costs(edit self, costs: [Count], threads: Int) {
  require costs.size == @cell_count()

  // The profile still covers the same range, and no time is lost or made up.
  claim @end().step == (old self).end().step and @end().cost == costs.sum()

  // Time stays where it was spent: each new edge has the given costs before it.
  claim every edge in @edges { has_costs_before(edge, (old self).edges, costs) }

  total = Cell { width: @end().step, cost: costs.sum() }
  wanted = cells_for(total.cost, threads)
  ideal = Cell { width: total.width.ceil_div(wanted), cost: max(total.cost.ceil_div(wanted), 1) }

  var edges: List<Edge> = [Edge { step: 0, cost: 0 }]
  for cell, cost in costs {
    invariant edges[edges.size - 1].step == @edges[cell].step

    add_cell(edit edges, Cell { width: @edges[cell + 1].step - @edges[cell].step, cost }, ideal)
  }

  @edges = edges
}

pub spec fn has_costs_before(edge: Edge, edges: [Edge], costs: [Count]) -> Bool {
  every cell in 0..min(costs.size, edges.size - 1) {
    (from, to) = (edges[cell].step, edges[cell + 1].step)
    if from < edge.step <= to {
      edge.cost == costs[..cell].sum() + costs[cell] * (edge.step - from) / (to - from)
    }
  }
}

spec fn is_in_cell(edge: Edge, start: Edge, cell: Cell) -> Bool {
  0 < edge.step - start.step <= cell.width
    and edge.cost == start.cost + cell.cost * (edge.step - start.step) / cell.width
}

// Adds a cell after the last edge, in parts if it's too large.
fn add_cell(edit edges: List<Edge>, cell: Cell, ideal: Cell) {
  proved require are_rising(edges) and cell.width >= 1 and cell.cost >= 0
  spec first = (old edges)[(old edges).size - 1]

  claim are_rising(edges)
  claim edges[edges.size - 1].step == first.step + cell.width
  claim edges[edges.size - 1].cost == first.cost + cell.cost
  claim every edge in edges { (old edges).has(edge) or is_in_cell(edge, first, cell) }

  start = edges[edges.size - 1]
  parts = max(cell.cost / ideal.cost, cell.width / ideal.width).clamp(1, cell.width)
  for part in 0..parts {
    // The last edge is where the parts so far end. No part is empty, so the next edge is past it.
    invariant edges[edges.size - 1].step == start.step + cell.width * part / parts
    invariant every edge in edges { (old edges).has(edge) or is_in_cell(edge, start, cell) }

    width = scale(cell.width, part + 1, parts)
    edge = Edge { step: start.step + width, cost: start.cost + scale(cell.cost, width, cell.width) }
    extend(edit edges, edge, ideal)
  }
}

// Extends the last cell to an edge if it then still fits in `ideal`, and otherwise adds a cell.
fn extend(edit edges: List<Edge>, edge: Edge, ideal: Cell) {
  proved require are_rising(edges)
  proved require edges[edges.size - 1].step < edge.step and edges[edges.size - 1].cost <= edge.cost
  claim are_rising(edges) and edges[edges.size - 1] == edge
  claim every kept in edges { kept == edge or (old edges).has(kept) }

  if edges is [.., start, middle] and should_join(start, middle, edge, ideal) { _ = edges.pop() }
  edges.push(edge)
}

// A dear cell's parts may be a little under the ideal cost. If one were joined to a wide neighbor
// that's free, the loop would lose the place of its work.
fn should_join(start: Edge, middle: Edge, end: Edge, ideal: Cell) -> Bool {
  is_first_narrower = middle.step - start.step < end.step - middle.step
  narrower_cost = if is_first_narrower { middle.cost - start.cost } else { end.cost - middle.cost }
  end.step - start.step <= ideal.width
    and end.cost - start.cost <= ideal.cost
    and narrower_cost < max(ideal.cost, least_cell_nanos) / 8 * 7
}

// Returns amount * part / whole, rounded down, even if the product wouldn't fit in an Int.
pub fn scale(amount: Int, part: Int, whole: Int) -> Int {
  claim result == amount * part / whole

  if amount.checked_mul(part) is some(product) { return product / whole }
  Int(i128(amount) * i128(part) / i128(whole))
}
