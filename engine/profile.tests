import ../tests/ranges { OneToFive }
import ./beliefs { blend_costs }

pub fn with_edges(take edges: List<Edge>) -> Profile { Profile { edges } }

// Returns what a run would record for each cell, given the true cost of each step.
pub fn measure(profile: Profile, costs: [Int]) -> List<Count> {
  List.filled_by(profile.cell_count(), cell => {
    Count(costs[profile.edges[cell].step..profile.edges[cell + 1].step].sum())
  })
}

// Returns the profile of a loop that has run a number of times with the same costs.
pub fn learned(costs: [Int], threads: Int, runs: Int) -> Profile {
  var profile = Profile.guess(costs.size, threads)
  profile.replace_costs(measure(profile, costs), threads)
  for _ in 1..runs { blend_costs(edit profile, measure(profile, costs), threads) }
  profile
}

// A profile for this many threads shouldn't have more cells. Two neighbors stay apart only if
// together they have about the cost or the width of an ideal cell, which each limit such pairs.
fn most_cells(threads: Int) -> Int { 4 * cells_per_thread * threads + 1 }

fn expect_sound(profile: Profile, steps: Step, threads: Int) {
  expect profile.edges[0] == Edge { step: 0, cost: 0 } and profile.end().step == steps
  expect profile.cell_count() <= most_cells(threads)
  for cell in 0..profile.cell_count() {
    (low, high) = (profile.edges[cell], profile.edges[cell + 1])
    expect low.step < high.step and low.cost <= high.cost
  }
}

test "a profile covers its range and stays small, whatever is recorded" (
  steps: Step,
  threads: OneToFive,
  runs: List<[u32; 5]>,
) {
  var profile = Profile.guess(steps, threads)
  expect_sound(profile, steps, threads)
  for number, times in runs {
    spent = List.filled_by(profile.cell_count(), cell => Count(times[cell % 5]))
    if number % 3 == 0 {
      profile.replace_costs(spent, threads)
      expect profile.end().cost == spent.sum()
    } else {
      blend_costs(edit profile, spent, threads)
    }

    expect_sound(profile, steps, threads)
  }
}

test "a cost is spread evenly over its cell" {
  profile = Profile {
    edges: [Edge { step: 0, cost: 0 }, Edge { step: 4, cost: 40 }, Edge { step: 6, cost: 240 }],
  }

  expect List.filled_by(7, step => profile.cost_before(step)) == [0, 10, 20, 30, 40, 140, 240]
  expect [0, 4, 5, 89, 90, 240, 999].map(cost => profile.step_near(cost)) == [0, 0, 1, 4, 5, 6, 6]
}

test "a cell that's ended early keeps its cost, and the rest of it is free" {
  var profile = Profile { edges: [Edge { step: 0, cost: 0 }, Edge { step: 4, cost: 40 }] }
  expect profile.end_cell_at(4) is none and profile.end_cell_at(2) == 1
  expect List.filled_by(5, step => profile.cost_before(step)) == [0, 20, 40, 40, 40]
}

test "it finds one dear step among thousands" {
  costs = List.filled_by(5000, step => if step == 3210 { 5_000_000 } else { 100 })
  profile = learned(costs, 4, 30)
  expect 4_900_000 <= profile.cost_between(3210, 3211) <= 5_000_000
}

test "a cheap loop has few cells, and a dear one has more" {
  expect learned(List.filled(1000, 1), 4, 3).cell_count() == 1
  expect learned(List.filled(1000, 1000), 4, 3).cell_count() == 64
}

expect scale(1 << 60, 1 << 30, 1 << 31) == 1 << 59
