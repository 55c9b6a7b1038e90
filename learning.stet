// A loop that's run again and again, and what it remembers between runs.

import ./engine/area { Area, Count }
import ./engine/orders { Plan, Tally }
import ./engine/profile { Profile }
import ./engine/regions { Regions }
import ./reports { Report }

// A recorded run has more chunks, and the caller then learns from it, which together take a few
// microseconds for each thread. So that this doesn't slow a short loop, each record is paid for
// with this much running time for each thread.
const nanos_per_record = 300_000

// A long run pays for several records. Otherwise a long run that follows a short one would never be
// recorded.
const most_records_saved = 8

// A range, where its cost lies, and how it's divided among a team's threads. Keep one for each loop
// in your program.
pub type Loop {
  internal plan: Frozen<Plan>,
  internal regions: Regions,
  // The running time that hasn't been spent on records. It's none until the first run.
  saved_nanos: Count? = none,
  totals: Report,
}

internal fn Loop.over(area: Area, threads: Int) -> Loop {
  profile = Profile.guess(area.steps(), threads)
  regions = Regions.cut(profile, threads)
  Loop { plan: Frozen.of(Plan { area, profile }), regions, totals: Report.empty(threads) }
}

// Returns where the regions start and end, as counts of indexes from the start of the range, in row
// order. In the next run, thread k's region is from item k up to item k + 1.
pub fn Loop.boundaries(self) -> List<Int> {
  @regions.bounds.map(step => Int(@plan.area.position_of(step)))
}

// Returns the totals of the runs since the loop was made, or since `clear_report`.
pub fn Loop.report(self) -> read Report { @totals }

// Starts the report afresh. The loop keeps all that it has learned.
pub fn Loop.clear_report(edit self) { @totals = Report.empty(@regions.threads()) }

internal fn Loop.should_record(self) -> Bool {
  nanos = @saved_nanos else return true
  nanos >= @record_price()
}

fn Loop.record_price(self) -> Int { nanos_per_record * @regions.threads() }

// Takes in what each thread did in a run, and where that was stopped.
internal fn Loop.finish_run(edit self, tallies: [Tally], stop: Count?) {
  if @should_record() { @record(tallies, stop) }
  longest = @totals.add_run(tallies)
  saved = @saved_nanos else panic("a first run is always recorded")
  @saved_nanos = min(saved + longest, most_records_saved * @record_price())
}

fn Loop.record(edit self, tallies: [Tally], stop: Count?) {
  var profile = copy @plan.profile
  var cell_times = List<Count>.filled(profile.cell_count(), 0)
  for tally in tallies {
    for sample in tally.samples { cell_times[sample.cell] += sample.nanos }
  }

  // Work past a stop was wasted. Counting it as free draws all the threads to the part of the range
  // that a repeated search really needs.
  if stop is some(position) {
    last_needed = profile.cell_of(position / @plan.area.stride)
    cell_times[last_needed + 1..].fill(0)
  }

  if @saved_nanos is none {
    profile.replace_costs(cell_times, @regions.threads())
  } else {
    profile.blend_costs(cell_times, @regions.threads())
  }

  if @regions.rebalance(profile) { @totals.moves += 1 }
  @plan = Frozen.of(Plan { area: @plan.area, profile })
  @saved_nanos = if @saved_nanos is some(saved) { saved - @record_price() } else { 0 }
}
