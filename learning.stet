// A loop that's run again and again, and what it remembers between runs.

import ./engine/area { Area, Count }
import ./engine/board { Plan, Tally }
import ./engine/profile { Profile }
import ./engine/regions { Regions }
import ./reports { Report }

// Learning from a run takes the caller about 1 us for each thread. So that this doesn't slow a
// short loop, a run is recorded only once the loop has run this long, for each thread, since the
// last.
const nanos_between_records = 100_000

// A range, where its cost lies, and how it's divided among a team's threads. Keep one for each loop
// in your program.
pub type Loop {
  internal plan: Plan,
  internal regions: Regions,
  // This is none until the first run.
  nanos_since_record: Count? = none,
  totals: Report,
}

internal fn Loop.over(area: Area, threads: Int) -> Loop {
  profile = Profile.guess(area.steps(), threads)
  regions = Regions.cut(profile, threads)
  Loop { plan: Plan { area, profile }, regions, totals: Report.empty(threads) }
}

// Returns where the regions start and end, as counts of indexes from the start of the range, in row
// order. In the next run, thread k's region is from item k up to item k + 1.
pub fn Loop.boundaries(self) -> List<Int> {
  @regions.bounds.map(step => Int(@plan.area.position_of(step)))
}

// Returns the totals of the runs since the loop was made, or since `clear_report`.
pub fn Loop.report(self) -> read Report { @totals }

// Starts the report afresh. The loop keeps all that it has learned.
pub fn Loop.clear_report(edit self) { @totals = Report.empty(@regions.threads()) }

internal fn Loop.should_record(self) -> Bool {
  nanos = @nanos_since_record else return true
  nanos >= nanos_between_records * @regions.threads()
}

// Learns from the time that each of the profile's cells took in a run.
internal fn Loop.record(edit self, take cell_times: List<Count>, stop: Count?) {
  // Work past a stop was wasted. Counting it as free draws all the threads to the part of the range
  // that a repeated search really needs.
  if stop is some(position) {
    last_needed = @plan.profile.cell_of(position / @plan.area.stride)
    cell_times[last_needed + 1..].fill(0)
  }

  if @nanos_since_record is none {
    @plan.profile.replace_costs(cell_times, @regions.threads())
  } else {
    @plan.profile.blend_costs(cell_times, @regions.threads())
  }

  @nanos_since_record = 0
  if @regions.rebalance(@plan.profile) { @totals.moves += 1 }
}

// Call this after every run, and after `record` if the run was recorded.
internal fn Loop.count_run(edit self, tally_of: fn(Int) -> Tally) {
  longest = @totals.add_run(tally_of)
  if edit @nanos_since_record is some(nanos) { nanos += longest }
}
