// A loop that's run again and again, and what it remembers between runs.
//
// Indexes that are added by moving the end are new in two ways, and may stop being so at different
// times:
// - They're *guessed* until the loop's next record, which replaces their predicted costs in full.
// - They're *untried* until that record, or an earlier run that's no surprise. Till then they may
//   cost anything, so threads take them in small chunks.
//
// So a short loop, which is seldom recorded, needn't pay for small chunks while it waits for a
// record. Each kind starts at some position, and goes on to the end of the range.

import ./engine/area { Count, Step }
import ./engine/beliefs { Surprises, blend_costs }
import ./engine/budget { Budget }
import ./engine/forecast { Forecast }
import ./engine/orders { Plan, Tally, nanos_in }
import ./engine/profile { Profile }
import ./engine/records { Record }
import ./engine/regions { Regions }
import ./engine/shape { Shape }
import ./reports { Report, ThreadReport, has_added }

// A range, where its cost lies, and how it's divided among a team's threads. Keep one for each loop
// in your program.
pub type Loop {
  internal readonly shape: Shape,
  internal readonly plan: Frozen<Plan>,
  internal readonly regions: Regions,
  budget: Budget,
  // Until the first run, the plan's profile is only a stand-in that divides the range evenly.
  has_record: Bool = false,
  // If the end has moved since the last record, this has that record and where the guesses start.
  forecast: Forecast? = none,
  // This is the end of the range if every index has been tried.
  untried_from: Count,
  surprises: Surprises = Surprises(),
  totals: Report,
}
  // The profile and the regions both cover the whole range.
  claim @plan.area.position_of(@plan.profile.end().step) == @plan.area.size
  claim @regions.bounds[@regions.threads()] == @plan.profile.end().step
  claim if @forecast is some(forecast) { forecast.guessed_from <= @plan.area.size }

  // A first run is always recorded.
  claim @has_record or @budget.can_pay()

  // Unless its end is moved, the range stays the same, and boundaries move only for a shorter
  // longest share.
  claim every method except [move_end] {
    @shape == old @shape
      and @plan.area == old @plan.area
      and @regions.threads() == (old @regions).threads()
      and (@regions.bounds == old @regions.bounds or @regions.beats(old @regions, @plan.profile))
  }

internal fn Loop.over(shape: Shape, end: Int, threads: Int) -> Loop {
  claim result.shape == shape and result.plan.area == shape.up_to(end)
  claim result.regions.threads() == threads

  area = shape.up_to(end)
  profile = Profile.guess(area.steps(), threads)
  regions = Regions.cut(profile, threads)
  plan = Frozen.of(Plan { area, profile })
  (budget, totals) = (Budget(threads), Report.empty(threads))
  Loop { shape, plan, regions, budget, untried_from: area.size, totals }
}

// Moves the end of the range, which in two dimensions is the end of y. The loop keeps its report,
// what it has learned about the indexes that remain, and its boundaries as nearly as it can. The
// number of indexes has to fit in an Int.
pub fn Loop.move_end(edit self, to: Int) {
  spec was = old @plan.area
  spec has_learned = old @has_record and was.size > 0

  // The range is that of a new loop with the same start and settings, and the report carries on.
  claim @shape == old @shape and @plan.area == @shape.up_to(to)
  claim every x: Int {
    every y: Int { @plan.area.has(x, y) == @shape.has(to, x, y) }
  }

  claim @totals == old @totals and @regions.threads() == (old @regions).threads()
  claim if @plan.area == was { identical(self, old self) }

  // With nothing to keep, it's like a new loop.
  claim if @plan.area != was and not (has_learned and @plan.area.size > 0) {
    identical(self, Loop { ..Loop.over(@shape, to, @regions.threads()), totals: @totals })
  }

  // Otherwise each boundary stays, or goes to the nearest place where the loop can be cut.
  claim if @plan.area != was and has_learned and @plan.area.size > 0 {
    every k in 0..@regions.threads() {
      @plan.area.is_nearest(@regions.bounds[k], was.position_of((old @regions.bounds)[k]))
    }
  }

  // The indexes that have been in the range since the last record keep the costs that it gave them.
  claim if @plan.area != was and has_learned and @plan.area.size > 0 {
    earlier = old @forecast else Forecast { recorded: old @plan, guessed_from: was.size }
    @has_record
      and @budget == old @budget
      and @forecast is some(now)
      and now.recorded == earlier.recorded
      and now.guessed_from == min(earlier.guessed_from, @plan.area.size)
      and now.is_kept_by(@plan.area, @plan.profile)
  }

  (before, area, threads) = (@plan.area, @shape.up_to(to), @regions.threads())
  if area == before { return }

  remaining = min(before.size, area.size)
  if not @has_record or remaining == 0 {
    self = Loop { ..Loop.over(@shape, to, threads), totals: @totals }
    return
  }

  var forecast = @forecast.take() else Forecast { recorded: @plan, guessed_from: remaining }
  forecast.guessed_from = min(forecast.guessed_from, remaining)
  @untried_from = min(@untried_from, remaining)
  @regions = @regions.carried_over(before, area)
  @plan = Frozen.of(Plan { area, profile: forecast.profile(area, threads, @untried_from) })
  @forecast = forecast
}

// Returns where the regions start and end, as counts of indexes from the start of the range, in row
// order. In the next run, thread k's region is from item k up to item k + 1.
pub fn Loop.boundaries(self) -> List<Int> {
  claim result.size == @regions.threads() + 1 and result.is_sorted()
  claim result[0] == 0 and result[result.size - 1] == @plan.area.size
  claim every k, step in @regions.bounds { result[k] == @plan.area.position_of(step) }

  @regions.bounds.map(step => Int(@plan.area.position_of(step)))
}

// Returns the totals of the runs since the loop was made, or since `clear_report`.
pub fn Loop.report(self) -> read Report { @totals }

// Starts the report afresh. The loop keeps all that it has learned.
pub fn Loop.clear_report(edit self) {
  claim identical(self, Loop { ..old self, totals: @totals })
  claim @totals.runs == 0 and @totals.moves == 0 and @totals.longest_nanos == 0
  claim every line in @totals.threads { line == ThreadReport {} }

  @totals = Report.empty(@regions.threads())
}

internal fn Loop.should_record(self) -> Bool { @budget.can_pay() }

// Returns the first step whose indexes are all untried.
internal fn Loop.untried_from_step(self) -> Step { @plan.area.steps_below(@untried_from) }

// Takes in what each thread did in a run, and where that was stopped.
internal fn Loop.finish_run(edit self, tallies: [Tally], stop: Count?) {
  // A plain loop would have run every index, or else those up to and including the one at the stop.
  spec plain = if stop is some(position) { position + 1 } else { old @plan.area.size }

  // The report counts every run and every move, all of the chunks and time, and just those indexes.
  claim @totals.runs == old @totals.runs + 1
  claim every thread, tally in tallies {
    has_added((old @totals.threads)[thread], tally, plain, @totals.threads[thread])
  }

  claim @totals.moves == old @totals.moves + Int(@regions.bounds != old @regions.bounds)

  // A later move of the end starts from the latest record, and now there is one.
  claim @has_record
  claim if (old self).should_record() {
    @forecast is none
  } else {
    @forecast == old @forecast and @plan == old @plan
  }

  if @should_record() {
    @learn_from(Record(@plan, tallies, stop))
    @budget.pay()
  } else {
    @surprises.note_total(nanos_in(tallies))
  }

  // Untried indexes only stay so after a surprise that wasn't recorded.
  if @forecast is none or not @surprises.is_surprised() { @untried_from = @plan.area.size }

  needed = stop.map(position => position + 1) else @plan.area.size
  longest = @totals.add_run(tallies, needed)
  @budget.earn(longest)

  // The run after a surprise is recorded, to see whether that lasts.
  if @surprises.is_surprised() { @budget.top_up() }
}

fn Loop.learn_from(edit self, take record: Record) {
  is_believed = @judge(record)
  @adopt(@profile_after(record, is_believed))
}

// Looks for a surprise in a record, and returns whether to believe that in full, as a first one is.
fn Loop.judge(edit self, record: Record) -> Bool {
  if @has_record {
    return @surprises.note_record(record, @plan, @regions.threads())
  }

  @surprises = Surprises(record.nanos)
  true
}

fn Loop.profile_after(self, take record: Record, is_believed: Bool) -> Profile {
  (area, threads) = (@plan.area, @regions.threads())
  var profile = copy @plan.profile
  record.end_cell_at_stop(edit profile, area)
  if is_believed {
    profile.replace_costs(record.times, threads)
  } else {
    guessed_from = @forecast.map(forecast => area.steps_below(forecast.guessed_from))
    blend_costs(edit profile, record.times, threads, guessed_from)
  }

  profile
}

// Plans later runs by the profile from a record, so no index is guessed any more.
fn Loop.adopt(edit self, take profile: Profile) {
  if @regions.rebalance(profile) { @totals.moves += 1 }
  @plan = Frozen.of(Plan { area: @plan.area, profile })
  @forecast = none
  @has_record = true
}
