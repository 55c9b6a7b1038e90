// How far a loop believes a record. A thread that the system paused makes a cell look far dearer
// than it is, so that has to be told from a lasting change in the costs.
//
// Most records are only *blended* in. They move each cost part of the way, and can only raise it by
// so much, so a modest rise takes a few runs to be believed.
//
// A run is a *surprise* if a millisecond or more of its time wasn't expected. One may be a pause,
// so it's blended too. But if the next run spends most of its time unexpectedly in the same places,
// the profile is wrong, and is replaced. That makes the dear cells many times narrower, so a narrow
// patch of work is a surprise again, until its cells fit it.

import ./area { Count, Step }
import ./orders { Plan }
import ./profile { Profile, has_costs_before, least_cell_nanos, scale }
import ./records { Record }

// Blending moves a cost this part of the way to its cell's time.
const blend_divisor = 4

// It counts that time only up to this many times the cost, plus this part of one thread's share.
const rise_factor = 2
const rise_divisor = 4

// Moves each cell's cost part of the way to the time that it took in a run. The costs from the step
// `guessed_from` on were only a guess, so those go all the way.
pub fn blend_costs(
  edit profile: Profile,
  spent: [Count],
  threads: Int,
  guessed_from: Step? = none,
) {
  claim profile.end().step == (old profile).end().step
  claim every edge in profile.edges {
    has_costs_before(edge, (old profile).edges, blended(old profile, spent, threads, guessed_from))
  }

  profile.replace_costs(blended(profile, spent, threads, guessed_from), threads)
}

fn blended(profile: Profile, spent: [Count], threads: Int, guessed_from: Step?) -> List<Count> {
  require spent.size == profile.cell_count()

  // A cost only ever moves toward what was measured, and never past it.
  claim result.size == spent.size
  claim every cell in 0..spent.size {
    cost = profile.edges[cell + 1].cost - profile.edges[cell].cost
    if threads >= 1 {
      min(cost, spent[cell]) <= result[cell] <= max(cost, spent[cell])
    }
  }

  // A guess is replaced in full.
  claim every cell in 0..spent.size {
    if guessed_from is some(first) and profile.edges[cell].step >= first {
      result[cell] == spent[cell]
    }
  }

  allowance = profile.end().cost / (rise_divisor * threads) + least_cell_nanos
  List.filled_by(spent.size, cell => {
    if guessed_from is some(first) and profile.edges[cell].step >= first { return spent[cell] }
    cost = profile.cell_cost(cell)
    counted = min(spent[cell], rise_factor * cost + allowance)
    Count(((blend_divisor - 1) * cost + counted) / blend_divisor)
  })
}

// A surprise is at least this long, and in a record it's at least this part of the time.
const least_surprise_nanos = 1_000_000
const surprise_divisor = 2

// A cell's time is unexpected if it's over this many times its cost.
const unexpected_factor = 4

// The cells that are ignored as noise come to less than this part of a record's time.
const noise_divisor = 4

// Once a surprise has been confirmed, this part of one thread's share is enough for another.
const narrowing_divisor = 4

// That holds for this many in a row, which are enough for any range. A loop whose costs are random
// mustn't go on chasing them.
const most_narrowings = 12

// The work has gone again if a run takes less than this part of the usual time.
const gone_divisor = 2

// The positions from `from` up to `to`. Unlike steps, they stay the same when the end moves.
data Place { from: Count, to: Count }

pub type Surprises {
  // Where the last run's time was unexpected, in order, if that was a surprise.
  places: List<Place> = [],
  // How many runs in a row have borne out the surprise of the one before.
  confirmed: Count = 0,
  // All the threads' time in the last run, or in the one before if the last was a lone surprise.
  usual_nanos: Count = 0,
}

pub fn Surprises.new(usual_nanos: Count = 0) -> Surprises { Surprises { usual_nanos } }

pub fn Surprises.is_surprised(self) -> Bool { not @places.is_empty() }

// Takes in a run whose cells' times aren't known, so that a surprise could have been anywhere.
pub fn Surprises.note_total(edit self, nanos: Count) {
  var places = List<Place>()
  if nanos - @usual_nanos >= least_surprise_nanos {
    places.push(Place { from: 0, to: Int.max_value() })
  }

  @note(nanos, places, confirmed: 0)
}

// Takes in a recorded run, and returns whether to believe it in full.
pub fn Surprises.note_record(edit self, record: Record, plan: Plan, threads: Int) -> Bool {
  total = record.times.sum()
  found = @find_unexpected(record, plan, total)
  least = @least_surprise(total, threads)
  is_confirmed = found.repeated_nanos >= least

  // The record after a confirmed surprise has finer cells, so that's believed too.
  is_believed = is_confirmed or (@confirmed > 0 and not @has_work_gone(record))
  places = if found.nanos >= least { take found.places } else { [] }
  @note(record.nanos, places, confirmed: if is_confirmed { @confirmed + 1 } else { 0 })
  is_believed
}

// The cells of a record whose time was unexpected, and that time. `repeated_nanos` is the part of
// it that's where the last run's surprise was.
data Unexpected { places: List<Place> = [], nanos: Count = 0, repeated_nanos: Count = 0 }

fn Surprises.find_unexpected(self, record: Record, plan: Plan, total: Count) -> Unexpected {
  (area, edges) = (plan.area, plan.profile.edges)
  noise = total / (noise_divisor * max(record.times.size, 1))
  var found = Unexpected {}
  for cell, time in record.times {
    if time < noise or time / unexpected_factor <= @expected_in(cell, plan.profile, record) {
      continue
    }

    (low, high) = (edges[cell], edges[cell + 1])
    place = Place { from: area.position_of(low.step), to: area.position_of(high.step) }
    found.places.push(place)
    found.nanos += time
    if @was_at(place) { found.repeated_nanos += time }
  }

  found
}

// An idle loop is seldom recorded, so it may still predict work that's long gone, and then its
// costs are scaled down to its usual time. A search isn't idle just because its last match came
// early.
fn Surprises.expected_in(self, cell: Int, profile: Profile, record: Record) -> Int {
  (cost, predicted) = (profile.cell_cost(cell), profile.end().cost)
  is_overrated = @usual_nanos < predicted and record.stop is none
  if is_overrated { scale(cost, @usual_nanos, predicted) } else { cost }
}

// Returns how much of a record's time has to be unexpected for it to be a surprise. Part of a patch
// may fit its cells sooner than the rest, so less will do while those are being narrowed.
fn Surprises.least_surprise(self, total: Count, threads: Int) -> Int {
  if 1 <= @confirmed <= most_narrowings {
    max(total / (narrowing_divisor * threads), 1)
  } else {
    max(total / surprise_divisor, least_surprise_nanos)
  }
}

fn Surprises.has_work_gone(self, record: Record) -> Bool {
  record.nanos < @usual_nanos / gone_divisor
}

fn Surprises.note(edit self, nanos: Count, take places: List<Place>, confirmed: Count) {
  if places.is_empty() or @is_surprised() { @usual_nanos = nanos }
  (@places, @confirmed) = (places, confirmed)
}

fn Surprises.was_at(self, place: Place) -> Bool {
  next = @places.partition_point(earlier => earlier.to <= place.from)
  @places.get(next) is some(earlier) and earlier.from < place.to
}
