// Tells a lasting change in a loop's costs from a thread that was paused.
//
// A run is a *surprise* if a millisecond or more of its time wasn't expected. One may be a pause,
// so the profile gives it little weight. But if the next run spends most of its time unexpectedly
// in the same places, the profile is wrong, and is replaced. That makes the dear cells many times
// narrower, so a narrow patch of work is a surprise again, until its cells fit it.

import ./area { Count }
import ./orders { Plan }
import ./profile { scale }
import ./records { Record }

const least_surprise_nanos = 1_000_000

// A cell's time is unexpected if it's over this many times its cost.
const unexpected_factor = 4

// This many are enough for any range. A loop whose costs are random mustn't go on chasing them.
const most_narrowings = 12

// The positions from `from` up to `to`. Unlike steps, they stay the same when the end moves.
data Place { from: Count, to: Count }

pub type Surprises {
  // Where the last run's time was unexpected, in order, if that was a surprise.
  places: List<Place> = [],
  // How many runs in a row have borne out the surprise of the one before.
  confirmed: Count = 0,
  // All the threads' time in the last run, or in the one before if the last was a lone surprise.
  usual_nanos: Count = 0,
}

pub fn Surprises.new(usual_nanos: Count = 0) -> Surprises { Surprises { usual_nanos } }

pub fn Surprises.is_surprised(self) -> Bool { not @places.is_empty() }

// Takes in a run whose cells' times aren't known, so that a surprise could have been anywhere.
pub fn Surprises.note_total(edit self, nanos: Count) {
  var places = List<Place>()
  if nanos - @usual_nanos >= least_surprise_nanos {
    places.push(Place { from: 0, to: Int.max_value() })
  }

  @note(nanos, places, confirmed: 0)
}

// Takes in a recorded run, and returns whether to believe it in full. The record after a confirmed
// surprise is believed too, since it has finer cells, unless the work has gone again.
pub fn Surprises.note_record(edit self, record: Record, plan: Plan, threads: Int) -> Bool {
  (area, edges, predicted) = (plan.area, plan.profile.edges, plan.profile.end().cost)

  // An idle loop is seldom recorded, so it may still predict work that's long gone. A search isn't
  // idle just because its last match came early.
  is_overrated = @usual_nanos < predicted and record.stop is none

  // Cells with less time than this come to under a quarter of the run, and are noise.
  total = record.times.sum()
  trifle = total / (4 * max(record.times.size, 1))

  var places = List<Place>(), unexpected = 0, repeated = 0
  for cell, time in record.times {
    (low, high) = (edges[cell], edges[cell + 1])
    var cost = high.cost - low.cost
    if is_overrated { cost = scale(cost, @usual_nanos, predicted) }
    if time < trifle or time / unexpected_factor <= cost { continue }

    place = Place { from: area.position_of(low.step), to: area.position_of(high.step) }
    places.push(place)
    unexpected += time
    if @was_at(place) { repeated += time }
  }

  // Part of a patch may fit its cells sooner than the rest, so then a smaller part counts.
  is_narrowing = 1 <= @confirmed <= most_narrowings
  least = if is_narrowing {
    max(total / (4 * threads), 1)
  } else {
    max(total / 2, least_surprise_nanos)
  }

  if unexpected < least { places.clear() }

  is_believed = repeated >= least or (@confirmed > 0 and record.nanos >= @usual_nanos / 2)
  @note(record.nanos, places, confirmed: if repeated >= least { @confirmed + 1 } else { 0 })
  is_believed
}

fn Surprises.note(edit self, nanos: Count, take places: List<Place>, confirmed: Count) {
  if places.is_empty() or @is_surprised() { @usual_nanos = nanos }
  (@places, @confirmed) = (places, confirmed)
}

fn Surprises.was_at(self, place: Place) -> Bool {
  next = @places.partition_point(earlier => earlier.to <= place.from)
  @places.get(next) is some(earlier) and earlier.from < place.to
}
