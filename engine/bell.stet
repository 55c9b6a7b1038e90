// Tells threads that something may have changed. A bell is a counter that they can watch without a
// lock, so they only take one when there's news. What the news is, they read under that lock.

import clock { FineClock }
import cores
import net { ProcessCounters }
import serving
import tasks

pub type Bell { counter: Int }

// Counters that are closer together than this share a cache line, and slow each other.
const spacing = 8
const counters = serving.Counters.new(spacing * (cores.most_threads + 3))

pub const run_started = Bell { counter: counters.id(0) }
pub const stop_lowered = Bell { counter: counters.id(spacing) }

pub fn of_thread(thread: Int) -> Bell { Bell { counter: counters.id(spacing * (thread + 2)) } }

// Only the thread itself rings or reads this, so it can share the cache line of its other bell.
pub fn of_searches(thread: Int) -> Bell {
  Bell { counter: counters.id(spacing * (thread + 2) + 1) }
}

// Read this before you look for news, and wait for it to change if there's none.
pub inline fn Bell.rings(self) -> Int { ProcessCounters.count(@counter) }

pub fn Bell.ring(self, times: Int = 1) {
  if not ProcessCounters.take(@counter, times, Int.max_value()) {
    panic("the process has used up its counters")
  }

  // Otherwise the count would fall back when this thread's task ends.
  ProcessCounters.keep(@counter, times)
}

// Rings until the bell has been rung this often in all. No other thread may be ringing it.
pub fn Bell.ring_up_to(self, rings: Int) {
  behind = rings - @rings()
  if behind > 0 { @ring(behind) }
}

// A real clock ticks long before it has been read this often. A test's stands still until every
// thread waits, so there this is what ends a spin.
const most_looks_in_a_tick = 32

// Keeps the core until the bell has rung, and returns false if `time` runs out first. Reading the
// clock also spaces out the looks.
pub fn Bell.spin_past(self, rings: Int, time: Duration) -> Bool {
  start = FineClock.nanos()
  var now = start, looks = 0
  while @rings() == rings {
    if (now - start) / 1000 >= time.micros() or looks >= most_looks_in_a_tick { return false }
    before = replace(edit now, FineClock.nanos())
    looks = if now == before { looks + 1 } else { 0 }
  }

  true
}

// Sleeps until the bell has rung, even if the task is canceled, since the team still counts on it.
pub fn Bell.sleep_past(self, rings: Int) {
  // It starts to watch before each look, or a ring between the two would never wake it. A
  // simulation doesn't switch threads there, so no test would notice.
  claim before Bell.rings { Bell.rings.calls.size < ProcessCounters.watch.calls.size }
  claim after ProcessCounters.watch returned _ { Bell.rings called }
  claim last Bell.rings returned now and now != rings

  tasks.uncanceled(
    forever,
    () => loop {
      wake = tasks.Notify.from_int(ProcessCounters.watch(@counter, false))
      if @rings() != rings { return }
      if wake.wait() is not :woke { panic("only a ring ends an uncanceled wait") }
    },
  )
}
