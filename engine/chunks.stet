// How much of a range a thread takes at a time, and from which end.

import ./area { Count, Step }
import ./profile { Profile, least_chunk_nanos }

// The steps from `from` up to `to`.
pub data Stretch { from: Step, to: Step } where from <= to

pub fn Stretch.size(self) -> Int { @to - @from }

// Returns how many of the steps are at or past one.
pub fn Stretch.count_from(self, step: Step) -> Int { @to - step.clamp(@from, @to) }

// Returns the part that's below a step, which may be empty.
pub fn Stretch.below(self, limit: Step) -> Stretch {
  claim every step: Int { holds(result, step) == (holds(self, step) and step < limit) }

  Stretch { from: @from, to: limit.clamp(@from, @to) }
}

// A region's owner works from the front and its helpers from the back, so what the owner runs is
// all in one piece, and it's the same steps that change hands from one run to the next.
pub type End = front | back

pub data Split { chunk: Stretch, rest: Stretch }

// What a run's chunks are sized by. The steps from `untried_from` on have just been added by moving
// the end, as learning.stet explains, and may cost anything.
pub data Guide { profile: read Profile, is_recording: Bool, untried_from: Step }

// How long some steps of a region have just taken, in the current run, and how many were untried.
pub data Pace { steps: Step, nanos: Count, untried_steps: Step = 0 } where untried_steps <= steps

// A chunk that takes no longer than this can't hold up a dear run much.
const brief_nanos = 20_000

// Tried and untried steps say nothing about each other, so either kind may have taken all the time.
fn Pace.is_brief(self, steps: Int, are_untried: Bool) -> Bool {
  seen = if are_untried { @untried_steps } else { @steps - @untried_steps }
  seen > 0 and i128(steps) * i128(@nanos) <= brief_nanos * i128(seen)
}

// Takes a chunk from one end of what's left of a region.
pub fn Stretch.split(self, end: End, guide: Guide, pace: Pace?) -> Split {
  require @from < @to

  // Each step is in exactly one of the two parts, and the chunk isn't empty.
  claim every step: Int {
    Int(holds(result.chunk, step)) + Int(holds(result.rest, step)) == Int(holds(self, step))
  }

  claim result.chunk.size() >= 1

  // Whatever the profile says, a chunk of several steps leaves at least as many for other threads,
  // unless it would take at most 20 us at a pace that has been seen.
  claim result.chunk.size() <= max(result.rest.size(), 1)
    or (pace is some(seen) and result.chunk.size() * seen.nanos <= 20_000 * seen.steps)

  // The same goes for just the untried steps, and the pace of just those.
  spec untried_taken = result.chunk.count_from(guide.untried_from)
  claim untried_taken <= max(result.rest.count_from(guide.untried_from), 1)
    or (pace is some(seen)
      and seen.untried_steps > 0
      and untried_taken * seen.nanos <= 20_000 * seen.untried_steps)

  predicted = @predicted_size(end, guide.profile, guide.is_recording)
  cautious =
    @cautious_size(predicted, pace, are_untried: @from >= guide.untried_from).clamp(1, @size())
  size = @leave_untried_steps(cautious, end, guide.untried_from, pace)
  match end {
    :front => {
      cut = @from + size
      Split { chunk: Stretch { from: @from, to: cut }, rest: Stretch { from: cut, to: @to } }
    }
    :back => {
      cut = @to - size
      Split { chunk: Stretch { from: cut, to: @to }, rest: Stretch { from: @from, to: cut } }
    }
  }
}

pub spec fn holds(stretch: Stretch, step: Int) -> Bool { stretch.from <= step < stretch.to }

// A prediction may be far too low, so it's only trusted with most of the steps once their pace
// bears it out. If it would take them all, a quarter is tried. That makes no more chunks of a cheap
// run than a half would, and a dear one is shared among more threads.
fn Stretch.cautious_size(self, predicted: Int, pace: Pace?, are_untried: Bool) -> Int {
  if pace is some(seen) and seen.is_brief(predicted, are_untried) { return predicted }
  if predicted >= @size() { @size() / 4 } else { min(predicted, @size() / 2) }
}

// Untried steps may cost anything, so a chunk has just a quarter of those that are left, unless
// their own pace shows that more are brief.
fn Stretch.leave_untried_steps(self, size: Int, end: End, untried_from: Step, pace: Pace?) -> Int {
  untried_left = @count_from(untried_from)
  tried_first = if end is :front { @size() - untried_left } else { 0 }
  (untried_wanted, quarter) = (min(size - tried_first, untried_left), max(untried_left / 4, 1))
  if untried_wanted <= quarter { return size }
  if pace is some(seen) and seen.is_brief(untried_wanted, are_untried: true) { return size }
  tried_first + quarter
}

// A chunk has half of the cost that's left, so chunks shrink as a range empties, and threads end
// close together. In a recorded run it stops at the edge of its cell, so that its time belongs to
// one cell.
fn Stretch.predicted_size(self, end: End, profile: Profile, is_recording: Bool) -> Int {
  (first, last) = (profile.cell_of(@from), profile.cell_of(@to - 1))
  (before, after) = (profile.cost_in(first, @from), profile.cost_in(last, @to))
  wanted = max((after - before) / 2, least_chunk_nanos)
  by_cost = if after - before - wanted < least_chunk_nanos / 2 {
    @size()  // The rest wouldn't be worth handing out.
  } else if end is :front {
    profile.step_near(before + wanted) - @from
  } else {
    @to - profile.step_near(after - wanted)
  }

  if first == last or (last == first + 1 and not is_recording) { return by_cost }

  in_cell = match end {
    :front => profile.edges[first + 1].step - @from
    :back => @to - profile.edges[last].step
  }

  // Work may have appeared where there was none, so even a cheap chunk leaves half of the steps.
  min(by_cost, if is_recording { in_cell } else { max(in_cell, @size() / 2) })
}
