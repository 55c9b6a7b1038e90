import ./profile { Edge, learned, with_edges }
import ../tests/ranges { OneToFive }

// A profile that has each step's own cost.
fn exact(costs: [Int]) -> Profile {
  with_edges(List.filled_by(costs.size + 1, step => Edge { step, cost: costs[..step].sum() }))
}

fn true_longest(regions: Regions, costs: [Int]) -> Int {
  var longest = 0
  for k in 1..regions.bounds.size {
    longest = max(longest, costs[regions.bounds[k - 1]..regions.bounds[k]].sum())
  }

  longest
}

test "a new loop is divided evenly" {
  expect Regions.cut(Profile.guess(100, 4), 4).bounds == [0, 25, 50, 75, 100]
  expect Regions.cut(Profile.guess(2, 4), 4).bounds == [0, 1, 2, 2, 2]
  expect Regions.cut(Profile.guess(0, 2), 2).bounds == [0, 0, 0]
}

test "a very dear step gets a thread to itself" {
  expect Regions.cut(exact([100, 1, 1, 1, 1, 1, 1]), 3).bounds == [0, 1, 4, 7]
}

test "a move shortens the longest share, and asking again moves nothing" (
  times: List<u16>,
  threads: OneToFive,
) {
  costs = times.map(time => Int(time))
  before = Regions.cut(Profile.guess(costs.size, threads), threads)
  var after = copy before
  if after.rebalance(exact(costs)) {
    expect true_longest(after, costs) < true_longest(before, costs)
  } else {
    expect after == before
  }

  expect not after.rebalance(exact(costs))
}

test "a gain of a few percent isn't worth a move, and a larger one is" {
  even = Regions.cut(Profile.guess(200, 2), 2)
  var regions = copy even
  expect not regions.rebalance(exact(List.filled_by(200, i => if i < 100 { 1040 } else { 1000 })))
  expect regions == even
  expect regions.rebalance(exact(List.filled_by(200, i => if i < 100 { 1100 } else { 1000 })))
  expect regions.bounds == [0, 95, 200]
}

test "a learned profile gives each thread nearly the same true cost" {
  shape = each(0..3)
  costs = List.filled_by(2000, i => match shape {
    0 => 10 * i
    1 => if 700 <= i < 780 { 100_000 } else { 50 }
    else => 100 + i * i / 100
  })

  var regions = Regions.cut(Profile.guess(2000, 4), 4)
  expect regions.rebalance(learned(costs, 4, 10))
  expect true_longest(regions, costs) <= costs.sum() / 4 * 106 / 100
}
