// How many tests a search may make before it next looks for a stop, going by how long its latest
// ones took.
//
// Reading the clock costs as much as a hundred comparisons, so tests are timed in *laps*. Each lap
// decides how long the next one is, and how large its batches may be.

import clock { FineClock }
import ./area { Count }

// A lap is meant to take this long, so that the clock adds about 1% to it.
const lap_nanos = 4000
const shortest_lap = 32
const longest_lap = 16_384

// A thread starts afresh several times in a run, so it soon looks whether the tests are cheap.
const first_lap = 8

// A lap that takes this long may hide many slow tests behind a low average.
const overdue_nanos = 20_000

// Only tests that are cheaper than this go more than two at a time. README.md says 100 ns, which
// leaves a margin.
const cheap_test_nanos = 80

type Tests = Int where it >= 1

// A lap that began at the position `from`, when the clock read `start`.
pub type Tempo { from: Count, start: Int, length: Tests = first_lap, pub readonly batch: Tests = 1 }

// The tempo of a thread that's about to test indexes of which it knows nothing.
pub fn Tempo.new(position: Count, now: Int) -> Tempo { Tempo { from: position, start: now } }

pub fn Tempo.is_lap_over(self, position: Count) -> Bool { position - @from >= @length }

// Starts a lap at a position, once the thread has tested all of those from the last one's start.
pub fn Tempo.next_lap(edit self, position: Count) {
  now = FineClock.nanos()
  (tests, nanos) = (min(position - @from, longest_lap), max(now - @start, 1))
  self = Tempo(position, now)
  if nanos >= overdue_nanos { return }

  @length = (tests * lap_nanos / nanos).clamp(shortest_lap, longest_lap)
  @batch = if nanos < tests * cheap_test_nanos { @length } else { 2 }
}

// Makes the lap longer without a look at the clock, for a kernel that hasn't searched so far.
pub fn Tempo.prolong(edit self, position: Count) {
  (@from, @length) = (position, min(2 * @length, longest_lap))
}
