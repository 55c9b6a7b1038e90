import ./profile { Edge, learned, with_edges }

// Each step really takes `step_nanos`, whatever the profile says.
fn chunk_sizes(
  whole: Stretch,
  end: End,
  profile: Profile,
  is_recording: Bool = false,
  step_nanos: Count = 0,
  untried_from: Step? = none,
) -> List<Int> {
  guide = Guide { profile, is_recording, untried_from: untried_from else whole.to }
  var rest = whole, sizes = List<Int>(), pace: Pace? = none
  while rest.size() > 0 {
    split = rest.split(end, guide, pace)
    (steps, untried_steps) = (split.chunk.size(), split.chunk.count_from(guide.untried_from))
    pace = Pace { steps, nanos: steps * step_nanos, untried_steps }
    sizes.push(steps)
    rest = split.rest
  }

  sizes
}

fn one_cell(steps: Step, cost: Int) -> Profile {
  with_edges([Edge { step: 0, cost: 0 }, Edge { step: steps, cost }])
}

test "chunks shrink until they're only just worth handing out" {
  sizes = chunk_sizes(Stretch { from: 0, to: 80 }, each(End.all), one_cell(80, 80 * 500))
  expect sizes == [40, 20, 10, 6, 4]
}

test "work that's predicted to be cheap is taken at once when its pace shows that it's brief" {
  (whole, end, profile) = (Stretch { from: 0, to: 16 }, each(End.all), one_cell(16, each(0, 900)))
  expect chunk_sizes(whole, end, profile, step_nanos: each(0, 1666)) == [4, 12]
  expect chunk_sizes(whole, end, profile, step_nanos: 1667) == [4, 3, 9]
  expect chunk_sizes(whole, end, profile, step_nanos: 1_000_000) == [4, 3, 2, 1, 1, 1, 1, 1, 1, 1]
}

test "new steps are tried with a quarter of their own, and say nothing about the old ones" {
  (whole, profile) = (Stretch { from: 0, to: 56 }, one_cell(56, 0))
  expect chunk_sizes(whole, :front, profile, untried_from: 40) == [14, 30, 12]
  expect chunk_sizes(whole, :back, profile, untried_from: 40) == [4, 13, 39]
}

test "dear steps are taken one at a time in the end" {
  expect chunk_sizes(Stretch { from: 0, to: 9 }, :back, one_cell(9, 9_000_000)) == [4, 2, 1, 1, 1]
}

test "a recorded chunk comes from the right end, and lies in one cell" (
  times: List<u16>,
  ends: [End; 3],
  untried_from: Step,
  pace: Pace?,
) {
  profile = learned(times.map(time => Int(time)), 2, 2)
  var rest = Stretch { from: 0, to: times.size }, turn = 0
  while rest.size() > 0 {
    end = ends[turn % 3]
    split = rest.split(end, Guide { profile, is_recording: true, untried_from }, pace)
    expect if end is :front { split.chunk.from == rest.from } else { split.chunk.to == rest.to }
    expect profile.cell_of(split.chunk.from) == profile.cell_of(split.chunk.to - 1)
    rest = split.rest
    turn += 1
  }
}

test "a chunk that isn't recorded may cross cells, but leaves half of a cheap stretch" {
  cost = each(0, 100_000)
  profile = with_edges(List.filled_by(9, k => Edge { step: 10 * k, cost: cost * k }))
  whole = Stretch { from: 0, to: 80 }
  expect chunk_sizes(whole, each(End.all), profile)[..2] == [40, 20]
  expect chunk_sizes(whole, :front, profile, is_recording: true)[..6] == [10; 6]
}
