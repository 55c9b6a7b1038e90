import ./profile { learned, measure }

test "a thread that was paused once hardly changes the profile" {
  costs = List.filled(640, 1000)
  var profile = learned(costs, 4, 3), spent = measure(profile, costs)
  spent[0] += 50_000_000
  blend_costs(edit profile, spent, 4)
  expect profile.cost_between(0, 160) <= 176_000
}

test "a profile follows the work when that moves for good" {
  var profile = learned(List.filled_by(1000, step => if step < 100 { 10_000 } else { 0 }), 4, 10)
  moved = List.filled_by(1000, step => if step >= 900 { 10_000 } else { 0 })
  for _ in 0..15 { blend_costs(edit profile, measure(profile, moved), 4) }
  expect profile.cost_between(900, 1000) >= 900_000 and profile.cost_between(0, 900) <= 50_000
}
