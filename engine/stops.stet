// The lowest position at which a kernel has stopped the current run.

import ./area { Count }
import ./bell { stop_lowered }

// This is past every position.
const no_stop = Int.max_value()

// It provides itself, so a program needn't mention it. A process has one team at a time.
pub port Stops {
  internal lowest() -> Count
  internal lower(position: Count)
  internal clear()
}

default Stops = LowestStop {}

locked type LowestStop { position: Count = no_stop }

LowestStop is Stops {
  fn lowest(self) -> Count {
    claim result == @position

    @position
  }

  fn lower(edit self, position: Count) {
    // In whatever order the stops come, the lowest is kept.
    claim @position <= position and @position <= old @position
    claim @position == position or @position == old @position

    @position = min(@position, position)
  }

  fn clear(edit self) {
    claim @position == Int.max_value()

    @position = no_stop
  }
}

pub fn stop_at(position: Count) {
  // A thread reads the stop once for each ring, so it would miss one that was lowered afterward.
  claim Stops.lower(position) called
  claim after Stops.lower returned _ { bell.Bell.ring(stop_lowered) called }

  Stops.lower(position)
  stop_lowered.ring()
}

// What one thread knows of the stop. That only falls during a run, so an old view is safe: it can
// only make its thread run an index that wasn't needed.
pub type StopView { rings: Int, pub readonly known: Count }

// Only call this between runs.
pub fn StopView.new() -> StopView { StopView { rings: stop_lowered.rings(), known: no_stop } }

// Returns the position from which nothing more has to run. It takes no lock unless that has fallen.
pub inline fn StopView.limit(edit self) -> Count {
  // A ring that came after the stop was read mustn't be taken as heard.
  claim before bell.Bell.rings { not Stops.lowest called }
  claim result == @known and (result == old @known or Stops.lowest returned (result))

  // Any ring since the last look makes it read the stop.
  claim last bell.Bell.rings(stop_lowered) returned now
    and now == @rings
    and (now == old @rings or Stops.lowest returned (result))

  rings = stop_lowered.rings()
  if rings != @rings { self = StopView { rings, known: Stops.lowest() } }
  @known
}

// Returns where the run was stopped, if it was, and clears that. Only call this once it has ended.
pub fn StopView.finish(edit self) -> Count? {
  // No stop is dropped, and none is left to cut the next run short.
  claim last StopView.limit returned limit
    and result == if limit < Int.max_value() { some(limit) } else { none }
  claim result is none or Stops.clear called

  stop = @limit()
  if stop == no_stop { return none }
  Stops.clear()
  stop
}
