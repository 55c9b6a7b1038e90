// Parallel loops that remember: a team of threads for loops that are uneven and run many times.

pub module

import clock { FineClock }
import cores
import shared_memory { SharedWords }
import ./reports
import ./engine/area { Area }
import ./engine/board { Board, Plan }
import ./engine/gate { Gate, notice_at }
import ./engine/packing { read, size_of, write }
import ./engine/worker { Worker }
import ./floats
import ./kernels
import ./learning

pub trait Kernel = kernels.Kernel
pub trait Packed = packing.Packed

pub type Amount = reports.Amount
pub type Floats = floats.Floats
pub type Grain = area.Grain
pub type Loop = learning.Loop
pub type Point = area.Point
pub type Report = reports.Report
pub type Span = kernels.Span
pub type ThreadReport = reports.ThreadReport

// The runtime can't start more.
pub type Threads = Int where 1 <= it <= cores.most_threads + 1

pub data Options {
  // How many threads run each loop, counting the caller's. The default is one for each core.
  threads: Threads? = none,
  // How long an idle thread keeps its core before it sleeps. A sleeper is late for the next run.
  spin: Duration = 500us,
}

// The system refused something that a team needs.
pub type Refused = memory | thread

Refused is Shown {
  fn text(self) -> Text {
    match self {
      :memory => "the system refused memory for threads to share"
      :thread => "the system refused a thread for the team"
    }
  }
}

pub unique type Team<K: Kernel> {
  board: read Board,
  data: read K.Data,
  runs: u64 = 0,
  // The plan that's on the board, and how many have been there.
  posted: Plan? = none,
  plan_version: u64 = 0,
}

data Notice<K: Kernel> { plan_version: u64, is_recording: Bool, kernel: K }

locked port Helpers = cores.Crew<Int>

// Starts a team, calls `body` with it on this thread, and ends the team when that returns or fails.
// Every kernel is given `data`. Only `main`'s own task can call this.
pub fn with_team<K: Kernel, R: Copy + Owned, E: Copy>(
  data: K.Data,
  options: Options = Options {},
  body: concurrent fn(edit Team<K>) -> R fails E,
) -> R fails E | Refused uses FineClock, SharedWords, tasks {
  threads = options.threads else cores.count()
  gate = Gate(threads, size_of<Notice<K>>(), options.spin) else fail Refused.memory
  board = Board(gate) else fail Refused.memory
  with Helpers = cores.Crew<Int>.new() {
    cores.with_threads(
      Helpers,
      () => {
        result = lead(board, data, body) catch e {
          board.gate.dismiss()
          fail e
        }

        board.gate.dismiss()
        result
      },
      helper => help<K>(board, data, helper),
    )
  }
}

fn lead<K: Kernel, R, E>(board: Board, data: K.Data, body: fn(edit Team<K>) -> R fails E) -> R
    fails E | Refused {
  for helper in 1..board.gate.threads {
    if not Helpers.start(helper) { fail Refused.thread }
  }

  var team = Team<K> { board, data }
  body(edit team)
}

fn help<K: Kernel>(board: Board, data: K.Data, helper: Int) {
  var known: (u64, Plan)? = none
  board.gate.serve(helper, () => {
    notice = read<Notice<K>>(board.gate.words, notice_at)
    if known?.0 != notice.plan_version { known = (notice.plan_version, board.read_plan()) }
    plan = known?.1 else panic("the plan was just read")
    worker = Worker { board, plan, thread: helper, is_recording: notice.is_recording }
    worker.work(notice.kernel, data)
  })
}

pub fn Team.threads(self) -> Int { @board.gate.threads }

// Returns a loop over x in `from..to`. It's only ever cut at a multiple of `grain` indexes from its
// start, which suits a kernel that works on several at once.
pub fn Team.new_loop(self, from: Int, to: Int, grain: Grain = 1) -> Loop {
  @new_loop_2d(from, to, 0, 1, grain)
}

// Returns a loop over x in `x_from..x_to` and y in `y_from..y_to`. A region is a band of rows. It
// may start or end partway along one, unless `grain` is the width. The number of indexes has to fit
// in an Int.
pub fn Team.new_loop_2d(
  self,
  x_from: Int,
  x_to: Int,
  y_from: Int,
  y_to: Int,
  grain: Grain = 1,
) -> Loop {
  Loop.over(Area(x_from, x_to, y_from, y_to, grain), @threads())
}

// Runs the kernel on every index of a loop, and returns when that's all done. The loop learns from
// the run, so that the next is divided better.
pub fn Team.run(edit self, edit job: Loop, kernel: K) uses FineClock, SharedWords, tasks {
  _ = @find(edit job, kernel)
}

// Runs a loop whose kernel may stop it, by `Span.stop_at_first`. Returns the lowest index that
// matches, in row order, or none if none does. Each index up to that one has run exactly once, and
// some of those after it may have too.
pub fn Team.find(edit self, edit job: Loop, kernel: K) -> Point?
    uses FineClock, SharedWords, tasks {
  require job.regions.threads() == @threads()

  if @posted != job.plan {
    @board.post_plan(job.plan)
    @posted = job.plan
    @plan_version += 1
  }

  @runs += 1
  is_recording = job.should_record()
  @board.deal(job.regions)
  write(@board.gate.words, notice_at, Notice { plan_version: @plan_version, is_recording, kernel })
  @board.gate.open(@runs)
  Worker { board: @board, plan: job.plan, thread: 0, is_recording }.work(kernel, @data)
  @board.gate.close(@runs)

  stop = @board.take_stop()
  if is_recording { job.record(@board.take_cell_times(job.plan), stop) }
  job.count_run(thread => @board.tally(thread, @runs))
  job.plan.area.point_at(try stop)
}
