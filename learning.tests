import ./engine/area { Grain }
import ./engine/orders { Sample, Work }
import ./engine/shape { Blocks }
import ./tests/made_up { Patch, each_taking, make_up_run }
import ./tests/ranges { TwoToSixteen }

test "a short loop is recorded on its first run, and then only now and then" {
  var job = Loop.over(Shape { start: 0 }, 100, 4), recorded = List<Int>()
  for run in 0..300 {
    if job.should_record() { recorded.push(run) }
    job.finish_run(List.filled(4, Tally { own: Work { nanos: 10_000 } }), none)
  }

  expect recorded == [0, 120, 240]
}

test "when long and short runs take turns, the long ones are recorded too" {
  var job = Loop.over(Shape { start: 0 }, 100, 4)
  for run in 0..10 {
    expect run < 2 or job.should_record()
    nanos = if run % 2 == 0 { 1000 } else { 5_000_000 }
    job.finish_run(List.filled(4, Tally { own: Work { nanos } }), none)
  }
}

test "a search learns the part of its range that's before its match, whatever its grain" {
  var job = Loop.over(Shape { start: 0, grain: each(1, 4, 50) }, 6400, 2)
  for _ in 0..10 {
    make_up_run(edit job, each_taking(10_000), :on_one_thread, stop: 799)
  }

  expect job.boundaries() == [0, 400, 6400]
}

test "a gain that's too small moves nothing, even in a run that was stopped" {
  stop = each<Count?>(none, 1999)
  var job = Loop.over(Shape { start: 0 }, 2000, 2)
  for _ in 0..5 {
    make_up_run(edit job, Patch { to: 1000, nanos: 10_400, others: 10_000 }, :on_one_thread, stop)
  }

  expect Regions.cut(job.plan.profile, 2).bounds != job.regions.bounds
  expect job.boundaries() == [0, 1000, 2000] and job.report().moves == 0
}

test "a first run replaces the guess, and a later one counts for a quarter" {
  var job = Loop.over(Shape { start: 0 }, 640, 2)
  make_up_run(edit job, each_taking(4000), :on_one_thread)
  expect job.plan.profile.end().cost == 640 * 4000
  make_up_run(edit job, each_taking(8000), :on_one_thread)
  expect job.plan.profile.end().cost == 640 * 5000
}

// Each position takes 10 us, apart from one that takes 100 ms.
fn slow_at(position: Int) -> Patch {
  Patch { from: position, to: position + 1, nanos: 100_000_000, others: 10_000 }
}

test "one slow run doesn't upset a steady loop" {
  var job = Loop.over(Shape { start: 0 }, 1000, 4)
  for run in 0..60 {
    patch = if run == 50 { slow_at(100) } else { each_taking(10_000) }
    make_up_run(edit job, patch, :on_one_thread)
    bounds = job.boundaries()
    for k in 0..4 { expect 200 <= bounds[k + 1] - bounds[k] <= 300 }
  }
}

// Whether no region has more than a quarter over its fair part of a patch.
fn Loop.shares_well(self, patch: Patch) -> Bool {
  (bounds, threads) = (@boundaries(), @regions.threads())
  longest = List.filled_by(threads, k => patch.time_of(bounds[k], bounds[k + 1])).max() else 0
  4 * longest * threads <= 5 * patch.time_of(0, @plan.area.size)
}

type Digits = Int where 4 <= it <= 9

// A patch of at least 200 indexes and 2 ms, anywhere in a range.
data Draw { place: u32, width: u16, micros: u16, shift: u8 }

fn Draw.patch_in(self, size: Int) -> Patch {
  width = min(200 + (Int(@width) >> (Int(@shift) % 16)), size)
  from = Int(@place) % (size - width + 1)
  Patch { from, to: from + width, nanos: (1000 * (2000 + Int(@micros))).ceil_div(width) }
}

test "work that appears in an idle loop is shared well by its eighth run, whatever came before" (
  threads: TwoToSixteen,
  digits: Digits,
  earlier: Draw?,
  idle_runs: u8,
  draw: Draw,
) {
  size = 10.pow(digits)
  var job = Loop.over(Shape { start: 0 }, size, threads)
  if earlier is some(old_draw) {
    for _ in 0..Int(old_draw.shift) % 10 { make_up_run(edit job, old_draw.patch_in(size), :evenly) }
  }

  for _ in 0..=idle_runs { make_up_run(edit job, Patch {}, :evenly) }
  patch = draw.patch_in(size)
  for run in 1..=20 {
    expect run < 8 or job.shares_well(patch)
    make_up_run(edit job, patch, :evenly)
  }
}

test "a search of any range shares the part before its match by its twentieth run" (
  threads: TwoToSixteen,
  grain: u8,
  shortfall: Count,
  shift: u8,
  place: u32,
  micros: u16,
  had_short_range: Bool,
) {
  // The match is at least 1,000 grains in, and takes at least 100 us for each thread to reach.
  shape = Shape { start: 0, grain: 1 + Int(grain) }
  needed = 1000 * shape.grain + Int(place)
  size = max((Int.max_value() - shortfall) >> (Int(shift) % 64 * Int(shift >= 64)), needed)
  work = Patch { to: needed, nanos: (1000 * (100 * threads + Int(micros))).ceil_div(needed) }

  var job = Loop.over(shape, if had_short_range { 100 } else { size }, threads)
  if had_short_range {
    make_up_run(edit job, work, :evenly)
    job.move_end(size)
  }

  for run in 1..=25 {
    expect run < 20 or job.shares_well(work)
    make_up_run(edit job, work, :by_region, stop: needed - 1)
  }
}

test "a narrow patch isn't lost at the edge of a cell" {
  (threads, size, from) = each((2, 100_000_000, 488_281), (13, 1_000_000_000, 258_839_179))
  var job = Loop.over(Shape { start: 0 }, size, threads)
  patch = Patch { from, to: from + 200, nanos: 10_000 }
  make_up_run(edit job, Patch {}, :evenly)
  for _ in 1..8 { make_up_run(edit job, patch, :evenly) }
  expect job.shares_well(patch)
}

test "two slow runs in a row only upset a loop if they're slow in the same place, and it recovers" {
  var job = Loop.over(Shape { start: 0 }, 1000, 4)
  second = each(100, 700)
  for run in 0..=31 {
    patch = match run {
      10 => slow_at(100)
      11 => slow_at(second)
      else => each_taking(10_000)
    }

    make_up_run(edit job, patch, :on_one_thread)
    bounds = job.boundaries()
    is_even = List.filled_by(4, k => bounds[k + 1] - bounds[k]).all(size => 200 <= size <= 300)
    if second != 100 or run < 11 or run == 31 { expect is_even }
    if second == 100 and run == 11 { expect not is_even }
  }
}

test "a narrow patch is learned even if every third run is empty" {
  var job = Loop.over(Shape { start: 0 }, 1_000_000, 4)
  patch = Patch { from: 400_000, to: 401_000, nanos: 100_000 }
  for run in 0..30 {
    expect run < 15 or job.shares_well(patch)
    make_up_run(edit job, if run % 3 == 0 { Patch {} } else { patch }, :evenly)
  }
}

test "one slow run doesn't upset an idle loop, whether or not it's recorded" {
  var job = Loop.over(Shape { start: 0 }, 1000, 4)
  make_up_run(edit job, Patch {}, :evenly)
  for _ in 0..each(0, 7) {
    make_up_run(edit job, Patch { to: 1000, nanos: 750 }, :evenly)
  }

  make_up_run(edit job, Patch { from: 100, to: 101, nanos: 100_000_000 }, :evenly)
  for _ in 0..10 {
    make_up_run(edit job, Patch {}, :evenly)
    expect job.boundaries() == [0, 250, 500, 750, 1000] and job.plan.profile.end().cost < 10_000
  }
}

test "a loop whose work takes turns between two places comes to expect both" {
  var job = Loop.over(Shape { start: 0 }, 6400, 4)
  for run in 0..40 {
    from = run % 2 * 6000
    make_up_run(edit job, Patch { from, to: from + 400, nanos: 100_000 }, :evenly)
  }

  for from in [0, 6000] {
    expect job.plan.profile.cost_between(from, from + 400) > 15_000_000
  }
}

test "one very long run pays for only eight records" {
  var job = Loop.over(Shape { start: 0 }, 100, 4), records = 0
  job.finish_run(List.filled(4, Tally { own: Work { nanos: 60_000_000_000 } }), none)
  for _ in 0..50 {
    records += Int(job.should_record())
    make_up_run(edit job, Patch {}, :evenly)
  }

  expect records == 8
}

// A loop over `0..size` that has had one run, in which each index took 1 ms.
fn after_even_run(size: Size, threads: Int, grain: Int = 1) -> Loop {
  var job = Loop.over(Shape { start: 0, grain }, size, threads)
  make_up_run(edit job, each_taking(1_000_000), :on_one_thread)
  job
}

fn boundaries_after(grain: Int, ends: [Int]) -> List<Int> {
  var job = after_even_run(100, 2, grain)
  for end in ends { job.move_end(end) }
  job.boundaries()
}

test boundaries_after {
  10, []        => [0, 50, 100]
  10, [47]      => [0, 47, 47]
  10, [47, 100] => [0, 50, 100]
  10, [45, 100] => [0, 40, 100]
  10, [47, 48]  => [0, 48, 48]
  10, [42, 48]  => [0, 40, 48]
  10, [3, 100]  => [0, 0, 100]
  1, [47, 100]  => [0, 47, 100]
  1, [-5]       => [0, 0, 0]
}

test "a loop with nothing to keep is divided evenly, and learns as from a first run" {
  var job = Loop.over(Shape { start: 0 }, 8, 4)
  history = each(0..3)
  if history >= 1 {
    make_up_run(
      edit job,
      Patch { from: 5, to: 8, nanos: 6_000_000, others: 2_000_000 },
      :on_one_thread,
    )
    job.move_end(0)
  }

  if history == 2 { make_up_run(edit job, Patch {}, :on_one_thread) }
  job.move_end(400)
  expect job.boundaries() == [0, 100, 200, 300, 400] and job.report().runs == history

  expect job.should_record()
  make_up_run(edit job, each_taking(123), :on_one_thread)
  expect job.plan.profile.end().cost == 400 * 123
}

test "moving the end to where it is changes nothing" {
  var job = after_even_run(103, 4, 10)
  end = each(103, 57, 250, 0)
  job.move_end(end)
  before = copy job
  job.move_end(end)
  expect job == before
}

test "many moves between two records don't wear away what's known of the indexes that remain" {
  var job = Loop.over(Shape { start: 0, grain: each(1, 8) }, 2000, 4)
  for _ in 0..5 {
    make_up_run(edit job, Patch { to: 200, nanos: 2000, others: 3 }, :on_one_thread)
  }

  (before, bounds, report) = (copy job.plan.profile, job.boundaries(), copy job.report())
  for end in [1_000_000_000, 1999, 2004, 1990, 1997] { job.move_end(end) }
  for step in 0..1900 / job.plan.area.stride {
    expect (job.plan.profile.cost_before(step) - before.cost_before(step)).abs() <= 1
  }

  expect job.boundaries()[..4] == bounds[..4] and job.report() == report
}

test "indexes that come back are predicted from the last one that stayed" {
  var job = Loop.over(Shape { start: 0 }, 8, 2)
  make_up_run(
    edit job,
    Patch { from: 2, to: 3, nanos: 3_000_000, others: 1_000_000 },
    :on_one_thread,
  )
  for end in [3, 8] { job.move_end(end) }
  expect job.plan.profile.cost_between(3, 8) == 5 * 3_000_000
}

test "a move starts from the latest record" {
  var job = after_even_run(8, 2)
  job.move_end(6)
  make_up_run(edit job, Patch {}, :on_one_thread)
  job.move_end(10)
  expect job.plan.profile.end().cost == 10 * 750_000
}

test "moving the end doesn't make a short loop's next run a recorded one" {
  var job = Loop.over(Shape { start: 0 }, 100, 4), recorded = List<Int>()
  for run in 0..300 {
    job.move_end(100 + run % 7)
    if job.should_record() { recorded.push(run) }
    job.finish_run(List.filled(4, Tally { own: Work { nanos: 10_000 } }), none)
  }

  expect recorded == [0, 120, 240]
}

test "the first record of new indexes replaces their guess, and the next counts for a quarter" {
  var job = after_even_run(1000, 4, each(1, 10))
  for end in [1500, 2000] { job.move_end(end) }
  (middle, end) = (job.plan.area.steps() / 2, job.plan.area.steps())
  make_up_run(edit job, each_taking(200_000), :on_one_thread)
  expect job.plan.profile.cost_between(0, middle) == 1000 * 800_000
  expect job.plan.profile.cost_between(middle, end) == 1000 * 200_000

  make_up_run(edit job, Patch {}, :on_one_thread)
  expect job.plan.profile.end().cost == 1000 * 600_000 + 1000 * 150_000
}

test "indexes stay untried until they've been recorded, or have been no surprise" {
  var job = Loop.over(Shape { start: 0 }, 1000, 4)
  make_up_run(edit job, Patch {}, :evenly)
  job.move_end(1100)
  expect job.untried_from_step() == 1000
  make_up_run(edit job, Patch {}, :evenly)
  expect job.untried_from_step() == 1100

  job.move_end(1200)
  dear = Patch { from: 1100, to: 1200, nanos: 20_000 }
  make_up_run(edit job, dear, :evenly)
  job.move_end(1201)
  expect job.untried_from_step() == 1100 and job.should_record()
  make_up_run(edit job, dear, :evenly)
  expect job.untried_from_step() == 1201 and job.shares_well(dear)
}

test "new indexes that turn out to be free move no boundary" {
  var job = after_even_run(1000, 4)
  job.move_end(1_000_000)
  make_up_run(edit job, Patch { to: 1000, nanos: 1_000_000 }, :on_one_thread)
  expect job.boundaries() == [0, 250, 500, 750, 1_000_000] and job.report().moves == 0
}

test "a loop's costs fit in an Int, however far its end moves and whatever is recorded" (
  grain: Grain,
  blocks: Blocks?,
  threads: u8,
  rounds: [(Count, u8, u32?); 8],
) {
  shape = Shape { start: 0, grain, blocks }
  var job = Loop.over(shape, 100, Int(threads) % 8 + 1)
  for (bits, shift, time) in rounds {
    end = (Int.max_value() - bits) >> (Int(shift) % 64 * Int(shift >= 64))
    job.move_end(end)
    expect job.boundaries().last() == end and job.boundaries().is_sorted()
    if time is some(nanos) {
      samples = List.filled_by(job.plan.profile.cell_count(), cell => Sample { cell, nanos })
      job.finish_run([Tally { own: Work { nanos: 1_000_000_000 }, samples }], none)
    }
  }
}
