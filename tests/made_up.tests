// Runs that a loop is told about, but that never happen. Simulated time only passes in whole
// milliseconds, so this is how a test gives a loop shorter times, or exact ones.

import ../engine/area { Count }
import ../engine/orders { Sample, Tally, Work }
import ../learning { Loop }

// Each position from `from` up to `to` takes `nanos`, and each of the rest takes `others`.
pub data Patch { from: Int = 0, to: Int = 0, nanos: Int = 0, others: Int = 0 }

pub fn each_taking(nanos: Int) -> Patch { Patch { others: nanos } }

pub fn Patch.time_of(self, from: Int, to: Int) -> Int {
  inside = max(min(to, @to) - max(from, @from), 0)
  @nanos * inside + @others * (to - from - inside)
}

// Which threads have a run's time. The busiest one's time pays for records, so sharing it `evenly`
// pays for the fewest. In a search the helpers may all be past the match, so it goes `by_region`.
pub type Sharing = on_one_thread | evenly | by_region

pub fn make_up_run(edit job: Loop, patch: Patch, sharing: Sharing, stop: Count? = none) {
  (area, edges, threads) = (job.plan.area, job.plan.profile.edges, job.regions.threads())
  (bounds, total) = (job.boundaries(), patch.time_of(0, area.size))
  var tallies = List.filled_by(threads, k => {
    nanos = match sharing {
      :on_one_thread => if k == 0 { total } else { 0 }
      :evenly => total / threads
      :by_region => patch.time_of(bounds[k], bounds[k + 1])
    }

    Tally { own: Work { nanos } }
  })

  tallies[0].samples = List.filled_by(edges.size - 1, cell => {
    (from, to) = (area.position_of(edges[cell].step), area.position_of(edges[cell + 1].step))
    Sample { cell, nanos: patch.time_of(from, to) }
  })

  job.finish_run(tallies, stop)
}
