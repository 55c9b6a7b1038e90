// How a run starts and ends. The caller, which is thread 0, opens the gate, and each helper that
// sees that in time joins the run. The caller closes it when no work is left, and waits only for
// the helpers that joined. So one that's asleep, or that the system has paused, delays nobody.
//
// Twice here, two threads each write one word and then read the other's, so that at least one sees
// what the other did: when a helper joins as the gate shuts, and when a thread falls asleep as its
// bell is rung. Those writes have to be `set` or `add`, since `set_soon` lets the read go first.

import clock { FineClock }
import shared_memory { Words }
import tasks

// Words that different threads write are this far apart. That's two cache lines, since processors
// fetch them in pairs.
pub const spacing = 16

const sleeping_helpers_at = 0
const sleeping_caller_at = 1
const gate_at = spacing

// The *notice* is for the caller to describe a run. It starts in the gate's cache line, so a helper
// that sees the gate open has fetched it too.
pub const notice_at = gate_at + 1

pub type Gate {
  pub readonly words: Words,
  pub readonly threads: Int,
  seats_at: Int,
  spin: Duration,
  helpers_bell: Bell,
  caller_bell: Bell,
}

// The word counts the sleepers, so that ringing costs one read if there are none.
type Bell { sleepers_at: Int, notify: tasks.Notify }

// Runs are numbered from 1. The gate's word always has the latest number, so a helper that missed a
// run still learns that the team is busy, and stays awake for the next.
fn shut(run: u64) -> u64 { 2 * run }

fn open(run: u64) -> u64 { 2 * run + 1 }

const dismissed = u64.max_value()

// A helper's *seat* is a word that says whether it's in a run.
const away: u64 = 0

fn inside(run: u64) -> u64 { 2 * run + 1 }

fn finished(run: u64) -> u64 { 2 * run }

// Returns none if the system refuses the memory.
pub fn Gate.new(threads: Int, notice_words: Int, spin: Duration) -> Gate? {
  seats_at = (notice_at + notice_words).round_up(spacing)
  Gate {
    words: try shared_memory.new_words(seats_at + threads * spacing),
    threads,
    seats_at,
    spin,
    helpers_bell: Bell { sleepers_at: sleeping_helpers_at, notify: tasks.Notify.new() },
    caller_bell: Bell { sleepers_at: sleeping_caller_at, notify: tasks.Notify.new() },
  }
}

fn Gate.seat_at(self, thread: Int) -> Int { @seats_at + thread * spacing }

// A thread's *desk* is the seven other words in its seat's cache line, which the gate doesn't use.
pub fn Gate.desk_at(self, thread: Int) -> Int { @seat_at(thread) + 1 }

// Starts a run. A helper that joins it sees all that the caller wrote before this.
pub fn Gate.open(self, run: u64) {
  @words.set(gate_at, open(run))
  @ring(@helpers_bell)
}

// Ends a run. Afterward no helper is in it or can join it, and the caller sees all that they wrote.
pub fn Gate.close(self, run: u64) {
  for helper in 1..@threads {
    seat = @words.get(@seat_at(helper))
    if seat != inside(run) and seat != finished(run) {
      // It's only worth taking the gate's line from the helpers' caches if one might still come.
      @words.set(gate_at, shut(run))
      break
    }
  }

  for helper in 1..@threads {
    if @spin_until(() => @has_left(helper, run)) { continue }

    // Even a canceled caller has to wait, since the helper is still running its kernel.
    _ = tasks.uncanceled(forever, () => @sleep_until(@caller_bell, () => @has_left(helper, run)))
  }
}

fn Gate.has_left(self, helper: Int, run: u64) -> Bool {
  @words.get(@seat_at(helper)) != inside(run)
}

// Whether a helper joined the run that was last closed.
pub fn Gate.took_part(self, helper: Int, run: u64) -> Bool {
  @words.get(@seat_at(helper)) == finished(run)
}

pub fn Gate.dismiss(self) {
  @words.set(gate_at, dismissed)
  @ring(@helpers_bell)
}

// A helper's life. It calls `work` in each run that it joins, until it's dismissed or canceled.
pub fn Gate.serve(self, helper: Int, work: fn()) {
  var last_run: u64 = 0
  while @wait_for_run_after(last_run) {
    gate = @words.get(gate_at)
    if gate == dismissed { return }
    last_run = gate / 2
    if gate == shut(last_run) { continue }

    @words.set(@seat_at(helper), inside(last_run))
    has_joined = @words.get(gate_at) == gate
    if has_joined { work() }
    @words.set(@seat_at(helper), if has_joined { finished(last_run) } else { away })
    @ring(@caller_bell)
  }
}

fn Gate.wait_for_run_after(self, run: u64) -> Bool {
  @spin_until(() => @words.get(gate_at) > open(run))
    or @sleep_until(@helpers_bell, () => @words.get(gate_at) > open(run))
}

// A real clock ticks long before it has been read this often. A test's stands still until every
// thread waits, so there this is what ends a spin.
const most_looks_in_a_tick = 32

// Returns false if the spin's time runs out first. Reading the clock also spaces out the looks.
inline fn Gate.spin_until(self, is_ready: fn() -> Bool) -> Bool {
  if is_ready() { return true }

  start = FineClock.nanos()
  var now = start, looks = 0
  while (now - start) / 1000 < @spin.micros() and looks < most_looks_in_a_tick {
    if is_ready() { return true }
    before = replace(edit now, FineClock.nanos())
    looks = if now == before { looks + 1 } else { 0 }
  }

  false
}

// Returns false if the task is canceled first.
fn Gate.sleep_until(self, bell: Bell, is_ready: nonblocking fn() -> Bool) -> Bool {
  _ = @words.add(bell.sleepers_at, 1)
  woke = bell.notify.wait_until(is_ready)
  _ = @words.add(bell.sleepers_at, u64.wrap(-1))
  woke
}

fn Gate.ring(self, bell: Bell) {
  if @words.get(bell.sleepers_at) > 0 { bell.notify.wake_all() }
}
