// What the caller tells each thread about a run, and what each reports back.

import ./area { Area, Count, Step }
import ./chunks { Guide }
import ./profile { Profile }
import ./progress { Run }
import ./stops { StopView }
import ./trail { Trail }

// All that a thread needs to know about a loop in order to take chunks of it.
pub data Plan { area: Area, profile: Profile }

pub data Order<K> {
  kernel: K,
  plan: Frozen<Plan>,
  run: Run,
  stop: StopView,
  is_recording: Bool,
  // The steps from here on are untried, and may cost anything.
  untried_from: Step,
}

pub fn Order.guide(self) -> Guide {
  Guide { profile: @plan.profile, is_recording: @is_recording, untried_from: @untried_from }
}

// What one thread did in a run. `taken` is the work that came from other threads' regions. There's
// a sample for each chunk, if the run is being recorded.
pub data Tally { own: Work = Work {}, taken: Work = Work {}, samples: List<Sample> = [] }

pub data Work { chunks: Count = 0, trail: Trail = Trail(), nanos: Count = 0 }

pub data Sample { cell: Int, nanos: Count }

pub fn Tally.nanos(self) -> Int { @own.nanos + @taken.nanos }

// Returns all the threads' time together.
pub fn nanos_in(tallies: [Tally]) -> Count { tallies.sum(tally => tally.nanos()) }
