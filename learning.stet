// A loop that's run again and again, and what it remembers between runs.

import ./engine/area { Area, Count }
import ./engine/orders { Plan, Tally }
import ./engine/profile { Profile }
import ./engine/regions { Regions }
import ./reports { Report }

// Learning from a run takes the caller about 1 us for each thread. So that this doesn't slow a
// short loop, a run is recorded only once the loop has run this long, for each thread, since the
// last.
const nanos_between_records = 100_000

// A range, where its cost lies, and how it's divided among a team's threads. Keep one for each loop
// in your program.
pub type Loop {
  internal plan: Frozen<Plan>,
  internal regions: Regions,
  // This is none until the first run.
  nanos_since_record: Count? = none,
  totals: Report,
}

internal fn Loop.over(area: Area, threads: Int) -> Loop {
  profile = Profile.guess(area.steps(), threads)
  regions = Regions.cut(profile, threads)
  Loop { plan: Frozen.of(Plan { area, profile }), regions, totals: Report.empty(threads) }
}

// Returns where the regions start and end, as counts of indexes from the start of the range, in row
// order. In the next run, thread k's region is from item k up to item k + 1.
pub fn Loop.boundaries(self) -> List<Int> {
  @regions.bounds.map(step => Int(@plan.area.position_of(step)))
}

// Returns the totals of the runs since the loop was made, or since `clear_report`.
pub fn Loop.report(self) -> read Report { @totals }

// Starts the report afresh. The loop keeps all that it has learned.
pub fn Loop.clear_report(edit self) { @totals = Report.empty(@regions.threads()) }

internal fn Loop.should_record(self) -> Bool {
  nanos = @nanos_since_record else return true
  nanos >= nanos_between_records * @regions.threads()
}

// Takes in what each thread did in a run, and where that was stopped.
internal fn Loop.finish_run(edit self, tallies: [Tally], stop: Count?) {
  if @should_record() { @record(tallies, stop) }
  longest = @totals.add_run(tallies)
  if edit @nanos_since_record is some(nanos) { nanos += longest }
}

fn Loop.record(edit self, tallies: [Tally], stop: Count?) {
  var profile = copy @plan.profile
  var cell_times = List<Count>.filled(profile.cell_count(), 0)
  for tally in tallies {
    for sample in tally.samples { cell_times[sample.cell] += sample.nanos }
  }

  // Work past a stop was wasted. Counting it as free draws all the threads to the part of the range
  // that a repeated search really needs.
  if stop is some(position) {
    last_needed = profile.cell_of(position / @plan.area.stride)
    cell_times[last_needed + 1..].fill(0)
  }

  if @nanos_since_record is none {
    profile.replace_costs(cell_times, @regions.threads())
  } else {
    profile.blend_costs(cell_times, @regions.threads())
  }

  if @regions.rebalance(profile) { @totals.moves += 1 }
  @plan = Frozen.of(Plan { area: @plan.area, profile })
  @nanos_since_record = 0
}
