// What a recorded run measured.

import ./area { Area, Count }
import ./orders { Plan, Sample, Tally, nanos_in }
import ./profile { Profile }

pub type Record {
  // The time in each cell of the profile, apart from those that are wholly past the stop.
  pub readonly times: List<Count>,
  // All the threads' time, even past the stop.
  pub readonly nanos: Count,
  pub readonly stop: Count?,
}

pub fn Record.new(plan: Plan, tallies: [Tally], stop: Count?) -> Record {
  Record { times: needed_times(plan, tallies, stop), nanos: nanos_in(tallies), stop }
}

// In a long range, the part before a stop may be a tiny part of its cell. So this cuts that cell in
// two, in both the record and its profile, and the part past the stop gets none of the time.
pub fn Record.end_cell_at_stop(edit self, edit profile: Profile, area: Area) {
  position = @stop else return
  if profile.end_cell_at(position / area.stride + 1) is some(free) { @times.insert(free, 0) }
}

// Returns the time that a run spent in each cell. Work past a stop was wasted, and counting it as
// free draws all the threads to the part of the range that a repeated search really needs.
fn needed_times(plan: Plan, tallies: [Tally], stop: Count?) -> List<Count> {
  claim result.size == plan.profile.cell_count()
  claim every cell, time in result {
    start = plan.profile.edges[cell].step * plan.area.stride
    time == if stop is some(position) and position < start { 0 } else { time_in(tallies, cell) }
  }

  var times = List<Count>.filled(plan.profile.cell_count(), 0)
  for thread, tally in tallies {
    invariant every cell, time in times { time == time_in(tallies[..thread], cell) }

    for at, sample in tally.samples {
      invariant every cell, time in times {
        time == time_in(tallies[..thread], cell) + sampled_in(tally.samples[..at], cell)
      }

      times[sample.cell] += sample.nanos
    }
  }

  if stop is some(position) {
    last_needed = plan.profile.cell_of(position / plan.area.stride)
    times[last_needed + 1..].fill(0)
  }

  times
}

spec fn time_in(tallies: [Tally], cell: Int) -> Int {
  tallies.sum(tally => sampled_in(tally.samples, cell))
}

spec fn sampled_in(samples: [Sample], cell: Int) -> Int {
  samples.sum(sample => if sample.cell == cell { sample.nanos } else { 0 })
}
