// How much of a range a thread takes at a time, and from which end.

import ./area { Step }
import ./profile { Profile, least_chunk_nanos, scale }

// The steps from `from` up to `to`.
pub data Stretch { from: Step, to: Step } where from <= to

pub fn Stretch.size(self) -> Int { @to - @from }

// Returns the part that's below a step, which may be empty.
pub fn Stretch.below(self, limit: Step) -> Stretch {
  claim every step: Int { holds(result, step) == (holds(self, step) and step < limit) }

  Stretch { from: @from, to: limit.clamp(@from, @to) }
}

// A region's owner works from the front and its helpers from the back, so what the owner runs is
// all in one piece, and it's the same steps that change hands from one run to the next.
pub type End = front | back

pub data Split { chunk: Stretch, rest: Stretch }

// Takes a chunk from one end of what's left of a region.
pub fn Stretch.split(self, end: End, profile: Profile) -> Split {
  require @from < @to

  // Each step is in exactly one of the two parts, and the chunk isn't empty.
  claim every step: Int {
    Int(holds(result.chunk, step)) + Int(holds(result.rest, step)) == Int(holds(self, step))
  }

  claim result.chunk.size() >= 1

  size = @chunk_size(end, profile).clamp(1, @size())
  match end {
    :front => {
      cut = @from + size
      Split { chunk: Stretch { from: @from, to: cut }, rest: Stretch { from: cut, to: @to } }
    }
    :back => {
      cut = @to - size
      Split { chunk: Stretch { from: cut, to: @to }, rest: Stretch { from: @from, to: cut } }
    }
  }
}

spec fn holds(stretch: Stretch, step: Int) -> Bool { stretch.from <= step < stretch.to }

// A chunk has a third of the cost that's left, so chunks shrink as a range empties, and threads end
// close together. It stops at the edge of its cell, so that its time belongs to one cell.
fn Stretch.chunk_size(self, end: End, profile: Profile) -> Int {
  cell = profile.cell_of(if end is :front { @from } else { @to - 1 })
  (low, high) = (profile.edges[cell], profile.edges[cell + 1])
  in_cell = min(high.step, @to) - max(low.step, @from)
  cell_cost = high.cost - low.cost
  wanted = max(profile.cost_between(@from, @to) / 3, least_chunk_nanos)
  if wanted >= cell_cost { return in_cell }

  min(scale(high.step - low.step, wanted, cell_cost), in_cell)
}
