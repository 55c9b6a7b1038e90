// A loop that's run again and again, and what it remembers between runs.
//
// Indexes that are added by moving the end are new in two ways, and may stop being so at different
// times:
// - They're *guessed* until the loop's next record, which replaces their predicted costs in full.
// - They're *untried* until that record, or an earlier run that's no surprise. Till then they may
//   cost anything, so threads take them in small chunks.
//
// So a short loop, which is seldom recorded, needn't pay for small chunks while it waits for a
// record. Each kind starts at some position, and goes on to the end of the range.

import ./engine/area { Count, Step }
import ./engine/forecast { Forecast }
import ./engine/orders { Plan, Sample, Tally }
import ./engine/profile { Profile }
import ./engine/regions { Regions }
import ./engine/shape { Shape }
import ./engine/surprises { Surprises }
import ./reports { Report, ThreadReport, has_added }

// A recorded run has more chunks, and the caller then learns from it, which together take a few
// microseconds for each thread. So that this doesn't slow a short loop, each record is paid for
// with this much running time for each thread.
const nanos_per_record = 300_000

// A long run pays for several records. Otherwise a long run that follows a short one would never be
// recorded.
const most_records_saved = 8

// A range, where its cost lies, and how it's divided among a team's threads. Keep one for each loop
// in your program.
pub type Loop {
  internal readonly shape: Shape,
  internal readonly plan: Frozen<Plan>,
  internal readonly regions: Regions,
  // The running time that hasn't been spent on records. It's none until the first run.
  saved_nanos: Count? = none,
  // If the end has moved since the last record, this has that record and where the guesses start.
  forecast: Forecast? = none,
  // This is the end of the range if every index has been tried.
  untried_from: Count,
  surprises: Surprises = Surprises(),
  totals: Report,
}
  // The profile and the regions both cover the whole range.
  claim @plan.area.position_of(@plan.profile.end().step) == @plan.area.size
  claim @regions.bounds[@regions.threads()] == @plan.profile.end().step
  claim if @forecast is some(forecast) { forecast.guessed_from <= @plan.area.size }

  // Unless its end is moved, the range stays the same, and boundaries move only for a shorter
  // longest share.
  claim every method except [move_end] {
    @shape == old @shape
      and @plan.area == old @plan.area
      and @regions.threads() == (old @regions).threads()
      and (@regions.bounds == old @regions.bounds or @regions.beats(old @regions, @plan.profile))
  }

internal fn Loop.over(shape: Shape, end: Int, threads: Int) -> Loop {
  claim result.shape == shape and result.plan.area == shape.up_to(end)
  claim result.regions.threads() == threads

  area = shape.up_to(end)
  profile = Profile.guess(area.steps(), threads)
  regions = Regions.cut(profile, threads)
  plan = Frozen.of(Plan { area, profile })
  Loop { shape, plan, regions, untried_from: area.size, totals: Report.empty(threads) }
}

// Moves the end of the range, which in two dimensions is the end of y. The loop keeps its report,
// what it has learned about the indexes that remain, and its boundaries as nearly as it can. The
// number of indexes has to fit in an Int.
pub fn Loop.move_end(edit self, to: Int) {
  spec was = old @plan.area
  spec has_learned = old @saved_nanos is not none and was.size > 0

  // The range is that of a new loop with the same start and settings, and the report carries on.
  claim @shape == old @shape and @plan.area == @shape.up_to(to)
  claim every x: Int {
    every y: Int { @plan.area.has(x, y) == @shape.has(to, x, y) }
  }

  claim @totals == old @totals and @regions.threads() == (old @regions).threads()
  claim if @plan.area == was { identical(self, old self) }

  // With nothing to keep, it's like a new loop.
  claim if @plan.area != was and not (has_learned and @plan.area.size > 0) {
    identical(self, Loop { ..Loop.over(@shape, to, @regions.threads()), totals: @totals })
  }

  // Otherwise each boundary stays, or goes to the nearest place where the loop can be cut.
  claim if @plan.area != was and has_learned and @plan.area.size > 0 {
    every k in 0..@regions.threads() {
      @plan.area.is_nearest(@regions.bounds[k], was.position_of((old @regions.bounds)[k]))
    }
  }

  // The indexes that have been in the range since the last record keep the costs that it gave them.
  claim if @plan.area != was and has_learned and @plan.area.size > 0 {
    earlier = old @forecast else Forecast { recorded: old @plan, guessed_from: was.size }
    @saved_nanos == old @saved_nanos
      and @forecast is some(now)
      and now.recorded == earlier.recorded
      and now.guessed_from == min(earlier.guessed_from, @plan.area.size)
      and now.is_kept_by(@plan.area, @plan.profile)
  }

  (before, area, threads) = (@plan.area, @shape.up_to(to), @regions.threads())
  if area == before { return }

  remaining = min(before.size, area.size)
  if @saved_nanos is none or remaining == 0 {
    self = Loop { ..Loop.over(@shape, to, threads), totals: @totals }
    return
  }

  var forecast = @forecast.take() else Forecast { recorded: @plan, guessed_from: remaining }
  forecast.guessed_from = min(forecast.guessed_from, remaining)
  @untried_from = min(@untried_from, remaining)
  @regions = @regions.carried_over(before, area)
  @plan = Frozen.of(Plan { area, profile: forecast.profile(area, threads, @untried_from) })
  @forecast = forecast
}

// Returns where the regions start and end, as counts of indexes from the start of the range, in row
// order. In the next run, thread k's region is from item k up to item k + 1.
pub fn Loop.boundaries(self) -> List<Int> {
  claim result.size == @regions.threads() + 1 and result.is_sorted()
  claim result[0] == 0 and result[result.size - 1] == @plan.area.size
  claim every k, step in @regions.bounds { result[k] == @plan.area.position_of(step) }

  @regions.bounds.map(step => Int(@plan.area.position_of(step)))
}

// Returns the totals of the runs since the loop was made, or since `clear_report`.
pub fn Loop.report(self) -> read Report { @totals }

// Starts the report afresh. The loop keeps all that it has learned.
pub fn Loop.clear_report(edit self) {
  claim identical(self, Loop { ..old self, totals: @totals })
  claim @totals.runs == 0 and @totals.moves == 0 and @totals.longest_nanos == 0
  claim every line in @totals.threads { line == ThreadReport {} }

  @totals = Report.empty(@regions.threads())
}

internal fn Loop.should_record(self) -> Bool {
  nanos = @saved_nanos else return true
  nanos >= @record_price()
}

// Returns the first step whose indexes are all untried.
internal fn Loop.untried_from_step(self) -> Step { @plan.area.steps_below(@untried_from) }

fn Loop.record_price(self) -> Int { nanos_per_record * @regions.threads() }

// Takes in what each thread did in a run, and where that was stopped.
internal fn Loop.finish_run(edit self, tallies: [Tally], stop: Count?) {
  // A plain loop would have run every index, or else those up to and including the one at the stop.
  spec plain = if stop is some(position) { position + 1 } else { old @plan.area.size }

  // The report counts every run and every move, all of the chunks and time, and just those indexes.
  claim @totals.runs == old @totals.runs + 1
  claim every thread, tally in tallies {
    has_added((old @totals.threads)[thread], tally, plain, @totals.threads[thread])
  }

  claim @totals.moves == old @totals.moves + Int(@regions.bounds != old @regions.bounds)

  // A later move of the end starts from the latest record.
  claim if (old self).should_record() {
    @forecast is none
  } else {
    @forecast == old @forecast and @plan == old @plan
  }

  nanos = tallies.sum(tally => tally.nanos())
  if @should_record() { @record(tallies, stop, nanos) } else { @surprises.note_total(nanos) }
  if @forecast is none or not @surprises.is_surprised() { @untried_from = @plan.area.size }

  needed = stop.map(position => position + 1) else @plan.area.size
  longest = @totals.add_run(tallies, needed)
  saved = @saved_nanos else panic("a first run is always recorded")

  // The run after a surprise is recorded, to see whether that lasts.
  least = if @surprises.is_surprised() { @record_price() } else { 0 }
  @saved_nanos = (saved + longest).clamp(least, most_records_saved * @record_price())
}

fn Loop.record(edit self, tallies: [Tally], stop: Count?, nanos: Count) {
  var profile = copy @plan.profile, cell_times = needed_times(@plan, tallies, stop)
  threads = @regions.threads()
  if @saved_nanos is none { @surprises = Surprises(nanos) }
  is_believed = @saved_nanos is none
    or @surprises.note_record(nanos, @plan, cell_times, stop is not none, threads)

  // In a long range, the part before a stop may be a tiny part of its cell.
  if stop is some(position)
      and profile.end_cell_at(position / @plan.area.stride + 1) is some(free) {
    cell_times.insert(free, 0)
  }

  if is_believed {
    profile.replace_costs(cell_times, threads)
  } else {
    guessed_from = @forecast.map(forecast => @plan.area.steps_below(forecast.guessed_from))
    profile.blend_costs(cell_times, threads, guessed_from)
  }

  if @regions.rebalance(profile) { @totals.moves += 1 }
  @plan = Frozen.of(Plan { area: @plan.area, profile })
  @forecast = none
  @saved_nanos = if @saved_nanos is some(saved) { saved - @record_price() } else { 0 }
}

// Returns the time that a run spent in each cell. Work past a stop was wasted, and counting it as
// free draws all the threads to the part of the range that a repeated search really needs.
fn needed_times(plan: Plan, tallies: [Tally], stop: Count?) -> List<Count> {
  claim result.size == plan.profile.cell_count()
  claim every cell, time in result {
    start = plan.profile.edges[cell].step * plan.area.stride
    time == if stop is some(position) and position < start { 0 } else { time_in(tallies, cell) }
  }

  var times = List<Count>.filled(plan.profile.cell_count(), 0)
  for thread, tally in tallies {
    invariant every cell, time in times { time == time_in(tallies[..thread], cell) }

    for at, sample in tally.samples {
      invariant every cell, time in times {
        time == time_in(tallies[..thread], cell) + sampled_in(tally.samples[..at], cell)
      }

      times[sample.cell] += sample.nanos
    }
  }

  if stop is some(position) {
    last_needed = plan.profile.cell_of(position / plan.area.stride)
    times[last_needed + 1..].fill(0)
  }

  times
}

spec fn time_in(tallies: [Tally], cell: Int) -> Int {
  tallies.sum(tally => sampled_in(tally.samples, cell))
}

spec fn sampled_in(samples: [Sample], cell: Int) -> Int {
  samples.sum(sample => if sample.cell == cell { sample.nanos } else { 0 })
}
