// Parallel loops that remember: a team of threads for loops that are uneven and run many times.

pub module

part desks, reductions

import clock { FineClock }
import cores
import net { ProcessCounters }
import tasks
import ./engine/area { Area, Step }
import ./engine/bell { run_started }
import ./engine/chunks { End, Guide, Pace, Split, Stretch, holds }
import ./engine/copies { Copies }
import ./engine/orders { Order, Tally }
import ./engine/pile { Part, Pile, join_all }
import ./engine/progress { Run }
import ./engine/shape { Blocks, Columns, Shape }
import ./engine/stops { StopView, Stops }
import ./engine/worker { take_part }
import ./floats
import ./kernels
import ./learning
import ./reports
import ./summaries

pub trait Kernel = kernels.Kernel

pub type Amount = reports.Amount
pub type Extreme = summaries.Extreme
pub type Floats = floats.Floats
pub type Grain = area.Grain
pub type Largest = summaries.Largest
pub type Loop = learning.Loop
pub type Point = area.Point
pub type Report = reports.Report
pub type Smallest = summaries.Smallest
pub type Span = kernels.Span
pub type Sum = summaries.Sum
pub type ThreadReport = reports.ThreadReport

// The runtime can't start more.
pub type Threads = Int where 1 <= it <= cores.most_threads + 1

pub data Options {
  // How many threads run each loop, counting the caller's. The default is one for each core.
  threads: Threads? = none,
  // How long an idle thread keeps its core before it sleeps. A sleeper is late for the next run.
  spin: Duration = 500us,
}

// The system refused to start one of a team's threads.
pub data NoThread {}

NoThread is Shown {
  fn text(self) -> Text { "the system refused a thread for the team" }
}

pub unique type Team<K: Kernel> {
  pub readonly threads: Int,
  spin: Duration,
  data: read K.Data,
  // This is kept only to save allocating it in each run.
  tallies: List<Tally> = [],
}

locked port Helpers = cores.Crew<Int>
locked port Dismissal = Flag { raise, is_raised }

type Flag { is_up: Bool = false }

fn Flag.raise(edit self) { @is_up = true }

fn Flag.is_raised(self) -> Bool { @is_up }

// Starts a team, calls `body` with it on this thread, and ends the team when that returns or fails.
// Every kernel is given `data`. Only `main`'s own task can call this.
pub fn with_team<K: Kernel, R: Copy + Owned, E: Copy>(
  data: K.Data,
  options: Options = Options {},
  body: concurrent fn(edit Team<K>) -> R fails E,
) -> R fails E | NoThread uses Copies, Desks, FineClock, ProcessCounters, Stops, tasks {
  threads = options.threads else cores.count()
  with Helpers = cores.Crew<Int>.new(), Dismissal = Flag {} {
    cores.with_threads(
      Helpers,
      () => {
        result = lead(Team<K> { threads, spin: options.spin, data }, body) catch e {
          dismiss(threads)
          fail e
        }

        dismiss(threads)
        result
      },
      helper => help<K>(data, helper, threads, options.spin),
    )
  }
}

fn lead<K: Kernel, R, E>(take team: Team<K>, body: fn(edit Team<K>) -> R fails E) -> R
    fails E | NoThread {
  // The body only gets a team whose helpers have all started.
  claim if succeeds { Helpers.start.calls.size == max(team.threads - 1, 0) }
  claim if Helpers.start returned false { fails NoThread }

  for helper in 1..team.threads {
    if not Helpers.start(helper) { fail NoThread {} }
  }

  body(edit team)
}

fn dismiss(threads: Int) {
  Dismissal.raise()
  run_started.ring()
  for thread in 0..threads { Copies.free_all(thread) }
}

// A helper's life. It joins each run that it's in time for, until it's dismissed. It mustn't leave
// sooner: only it works from the front of its region, and a search that came at that from the back
// would test nearly the whole range.
fn help<K: Kernel>(data: K.Data, helper: Int, threads: Int, spin: Duration) {
  loop {
    rings = run_started.rings()
    if not take_part<K>(data, helper, threads) and Dismissal.is_raised() { return }
    if not run_started.spin_past(rings, spin) { run_started.sleep_past(rings) }
  }
}

// Returns a loop over x in `from..to`. It's only ever cut at a multiple of `grain` indexes from its
// start, which suits a kernel that works on several at once.
pub fn Team.new_loop(self, from: Int, to: Int, grain: Grain = 1) -> Loop {
  claim every x: Int {
    every y: Int { result.plan.area.has(x, y) == (from <= x < to and y == 0) }
  }

  claim result.shape == Shape { start: from, grain }

  Loop.over(Shape { start: from, grain }, to, @threads)
}

// Returns a loop over x in `x_from..x_to` and y in `y_from..y_to`. A region is a band of rows. It
// may start or end partway along one, unless `grain` is the width. The number of indexes has to fit
// in an Int.
pub fn Team.new_loop_2d(
  self,
  x_from: Int,
  x_to: Int,
  y_from: Int,
  y_to: Int,
  grain: Grain = 1,
) -> Loop {
  claim every x: Int {
    every y: Int {
      result.plan.area.has(x, y) == (x_from <= x < x_to and y_from <= y < y_to)
    }
  }

  claim result.shape == Shape { start: y_from, columns: Columns { from: x_from, to: x_to }, grain }

  columns = Columns { from: x_from, to: x_to }
  Loop.over(Shape { start: y_from, columns, grain }, y_to, @threads)
}

// Runs the kernel on every index of a loop, and returns when that's all done. The loop learns from
// the run, so that the next is divided better.
pub fn Team.run(edit self, edit job: Loop, kernel: K)
    uses Desks, FineClock, ProcessCounters, Stops, tasks {
  _ = @find(edit job, kernel)
}

// Runs a loop whose kernel may stop it, by `Span.stop_at_first`. Returns the lowest index that
// matches, in row order, or none if none does. Each index up to that one has run exactly once, and
// some of those after it may have too.
pub fn Team.find(edit self, edit job: Loop, kernel: K) -> Point?
    uses Desks, FineClock, ProcessCounters, Stops, tasks {
  require job.regions.threads() == @threads

  // A run moves the boundaries only for a shorter longest share.
  claim job.regions.bounds == old job.regions.bounds
    or job.regions.beats(old job.regions, job.plan.profile)

  var stop = StopView()
  run = Run { number: run_started.rings() }
  invite_all(job, kernel, run, stop)
  run_started.ring()
  _ = take_part<K>(@data, 0, @threads)
  @end_run(edit job, run, edit stop)
}

// Gathers what the threads did, and returns where they stopped the loop.
fn Team.end_run(edit self, edit job: Loop, run: Run, edit stop: StopView) -> Point? {
  claim job.regions.bounds == old job.regions.bounds
    or job.regions.beats(old job.regions, job.plan.profile)

  // The answer is the index at the stop, which isn't read until every thread has been collected.
  claim before collect<K>(_, thread, _) { thread == collect<K>.calls.size }
  claim before StopView.finish { collect<K>.calls.size >= old @threads }
  claim last StopView.finish returned stopped
    and if result is some(at) {
      job.plan.area.has(at.x, at.y) and stopped == job.plan.area.position_at(at.x, at.y)
    } else {
      stopped is none
    }

  // The report is cut short at that same stop.
  claim before learning.Loop.finish_run(_, _, given) { last StopView.finish returned (given) }

  @tallies.clear()
  for thread in 0..@threads { @tallies.push(collect<K>(run, thread, @spin)) }

  position = stop.finish()
  job.finish_run(@tallies, position)
  job.plan.area.point_at(try position)
}

fn invite_all<K: Kernel>(job: Loop, kernel: K, run: Run, stop: StopView) {
  // Each thread is invited once, and to its own region.
  claim Desks<K>.invite.calls.size == job.regions.threads()
  claim before Desks<K>.invite(thread, region, _) {
    thread == Desks<K>.invite.calls.size
      and thread < job.regions.threads()
      and region.from == job.regions.bounds[thread]
      and region.to == job.regions.bounds[thread + 1]
  }

  // If they took no samples in a run that the loop learns from, it would take the work to be free.
  claim before Desks<K>.invite(_, _, order) {
    order.is_recording == job.should_record() and order.plan == job.plan and order.run == run
  }

  (is_recording, untried_from) = (job.should_record(), job.untried_from_step())
  for thread in 0..job.regions.threads() {
    region = Stretch { from: job.regions.bounds[thread], to: job.regions.bounds[thread + 1] }
    Desks<K>.invite(thread, region, Order {
      kernel: copy kernel,
      plan: job.plan,
      run,
      stop,
      is_recording,
      untried_from,
    })
  }
}

// Waits until a thread is out of the run and can't join it, and returns what it did.
fn collect<K: Kernel>(run: Run, thread: Int, spin: Duration) -> Tally {
  claim last Desks<K>.collect(thread) returned some(result)

  if not run.has_reached(thread, :emptied) and Desks<K>.collect(thread) is some(tally) {
    return tally
  }

  run.wait_for(thread, spin)
  Desks<K>.collect(thread) else panic("a finished thread has left its desk")
}
