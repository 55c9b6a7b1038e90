// How far each thread has got in a run. Others can see that without touching its desk, which would
// take the desk out of its owner's cache, and cost both of them time.

import ./area { Count }
import ./bell { of_searches, of_thread }

// A run's number is higher than that of any before it.
pub data Run { number: Count }

// A thread is `silent` until it has joined the run, and nothing that's needed is left of its
// region. Then it's `emptied`, and once its tally is on its desk it's `finished`.
pub type Stage = silent | emptied | finished

// A thread's bell has been rung this many times when it reaches a stage.
fn Run.rings_at(self, stage: Stage) -> Int { 2 * @number + Int(stage) }

// Only the thread itself may call this.
pub fn Run.reach(self, thread: Int, stage: Stage) { of_thread(thread).ring_up_to(@rings_at(stage)) }

pub fn Run.has_reached(self, thread: Int, stage: Stage) -> Bool {
  of_thread(thread).rings() >= @rings_at(stage)
}

// A kernel returns nothing, so this is how it tells its own thread that the run is a search.
pub fn Run.note_search(self, thread: Int) { of_searches(thread).ring_up_to(@number + 1) }

pub fn Run.is_search(self, thread: Int) -> Bool { of_searches(thread).rings() > @number }

// Keeps the core until a thread is finished, and returns false if it gets no further for `time`.
pub fn Run.spin_for(self, thread: Int, time: Duration) -> Bool {
  @spin_until_stall(thread, time) is none
}

// Waits until a thread that has joined the run is finished.
pub fn Run.wait_for(self, thread: Int, spin: Duration) {
  while @spin_until_stall(thread, spin) is some(rings) { of_thread(thread).sleep_past(rings) }
}

// Returns none once a thread is finished, or else its rings once it has got no further for `time`.
fn Run.spin_until_stall(self, thread: Int, time: Duration) -> Int? {
  bell = of_thread(thread)
  loop {
    rings = bell.rings()
    if rings >= @rings_at(:finished) { return none }
    if not bell.spin_past(rings, time) { return rings }
  }
}
