// How many tests a search makes before it next looks for another thread's stop. A look costs far
// more than a comparison, so cheap tests go in *batches*, whose size is decided here.
//
// Reading the clock costs as much as a hundred comparisons, so tests are timed in *laps*. Each lap
// decides how long the next one is, and how large its batches may be.
//
// A kernel can't hand anything back. So a search works on a copy of its thread's tempo, and the
// thread keeps its own up to date between spans.

import clock { FineClock }
import ./area { Count }
import ./progress { Run }

const largest_batch = 1024

// The tests after cheap ones may be dear. So those after a batch's first are also at most this part
// of what the thread has run.
const batch_divisor = 32

// Only tests that are cheaper than this go more than two at a time. README.md says 100 ns, which
// leaves a margin.
const cheap_test_nanos = 80

// A lap is meant to take this long, so that the clock adds about 1% to it.
const lap_nanos = 4000
const shortest_lap = 32
const longest_lap = 16_384

// A thread starts afresh several times in a run, so it soon looks whether the tests are cheap.
const first_lap = 8

// A lap that takes this long may hide many slow tests behind a low average.
const overdue_nanos = 20_000

type Tests = Int where it >= 1

// What a lap showed of its tests.
type Timing = untimed | overdue | dear | cheap

// A lap that began at the position `from`, when the clock read `start`.
data Lap { from: Count, start: Int, length: Tests = first_lap, previous: Timing = :untimed }

// `ran` is how many indexes the thread is sure to have run so far in this run.
pub type Tempo { ran: Count, lap: Lap }

// Where a thread's last chunk ended, and its tempo there.
pub data LeftOff { position: Count, tempo: Tempo }

// Returns the tempo for a chunk that starts at a position. Unless that's where the thread left off,
// it knows nothing of the tests there.
pub fn Tempo.for_chunk(position: Count, now: Int, left_off: LeftOff?) -> Tempo {
  if left_off is some(last) and last.position == position { return last.tempo }
  Tempo { ran: left_off?.tempo.ran else 0, lap: Lap { from: position, start: now } }
}

// A thread calls this before each span. It spares other kernels than searches the clock.
pub inline fn Tempo.start_span(edit self, position: Count, run: Run, thread: Int) {
  if not @lap.is_over(position) { return }
  if run.is_search(thread) { @lap = @lap.next(position) } else { @lap.prolong(position) }
}

// It calls this afterward, with the number of indexes that no stop can have cut off.
pub inline fn Tempo.end_span(edit self, ran: Count) { @ran += ran }

// A search calls this in each span, so that its thread times the laps between spans. If that has
// timed one, it already knows.
pub inline fn Tempo.start_search(self, run: Run, thread: Int) {
  if @lap.previous is :untimed { run.note_search(thread) }
}

// Returns how many of the needed tests from a position on to make at once, and counts them as run.
pub inline fn Tempo.take_batch(edit self, position: Count, needed: Tests) -> Int {
  claim 1 <= result <= min(needed, 1024)

  if @lap.is_over(position) { @lap = @lap.next(position) }
  batch = min(min(1 + @ran / batch_divisor, @lap.batch()), needed)
  @ran += batch
  batch
}

inline fn Lap.batch(self) -> Tests {
  match @previous {
    :untimed | :overdue => 1
    :dear => 2
    :cheap => min(@length, largest_batch)
  }
}

inline fn Lap.is_over(self, position: Count) -> Bool { position - @from >= @length }

// Returns the lap that starts at a position, once the thread has tested all of those from this
// one's start.
fn Lap.next(self, position: Count) -> Lap {
  now = FineClock.nanos()
  (tests, nanos) = (min(position - @from, longest_lap), max(now - @start, 1))
  if nanos >= overdue_nanos {
    return Lap { from: position, start: now, previous: :overdue }
  }

  length = (tests * lap_nanos / nanos).clamp(shortest_lap, longest_lap)
  previous: Timing = if nanos < tests * cheap_test_nanos { :cheap } else { :dear }
  Lap { from: position, start: now, length, previous }
}

// Makes the lap longer without a look at the clock.
fn Lap.prolong(edit self, position: Count) {
  (@from, @length) = (position, min(2 * @length, longest_lap))
}
