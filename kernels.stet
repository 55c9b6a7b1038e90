// What a caller writes: the body of a loop. The module loops has these names too.

pub module

import clock { FineClock }
import net { ProcessCounters }
import ./engine/area { Count, Point }
import ./engine/pile { Part }
import ./engine/progress { Run }
import ./engine/stops { StopView, Stops, stop_at }
import ./engine/tempo { Tempo }
import ./loops { Parts }

// The body of a loop, with the small values that change from one run to the next. Every thread gets
// a copy. To run several kinds of loop on one team, make it a variant.
pub trait Kernel: Copy + Owned {
  // What every run shares, such as the arrays. Give a borrow, or a record of borrows.
  type Data

  // Runs the indexes of one span. Other threads are running other spans meanwhile.
  concurrent run(self, data: Self.Data, span: Span)
}

// Some indexes in one row: x from `from` up to `to`, with at least one.
pub type Span {
  pub readonly from: Int,
  pub readonly to: Int,
  // This is 0 in a loop of one dimension.
  pub readonly y: Int,
  // Which of the team's threads is running it. The caller is 0.
  pub readonly thread: Int,
  internal run: Run,
  internal readonly position: Count,
  stop: StopView,
  tempo: Tempo,
}

// A thread in a run, as it is when it starts a span.
internal data Runner { run: Run, thread: Int, stop: StopView, tempo: Tempo }

// Returns the span of `size` indexes from `first`, which is at `position` in its range.
internal fn Span.at(first: Point, size: Int, position: Count, runner: Runner) -> Span {
  Runner { run, thread, stop, tempo } = runner
  Span { from: first.x, to: first.x + size, y: first.y, thread, run, position, stop, tempo }
}

// Hands in what this span's indexes came to. In a run that returns a result, the kernel has to call
// this once for each span, with a value of the result's type. Any other run drops the part.
pub fn Span.give<R: Copy + Owned>(self, take part: R) uses Parts {
  // The part stands for just this span's positions.
  claim Parts<R>.add.calls.size == 1
  claim before Parts<R>.add(thread, given) {
    thread == @thread and given.from == @position and given.to == @position + @to - @from
  }

  Parts<R>.add(@thread, Part { from: @position, to: @position + (@to - @from), value: part })
}

// Calls `matches` on each x in order, and stops the loop at the first for which it returns true.
// All lower indexes still run, on whichever threads have them, and one of those may stop it lower.
// This returns soon after any thread has stopped the loop below the next x.
pub inline fn Span.stop_at_first(self, matches: fn(Int) -> Bool)
    uses FineClock, ProcessCounters, Stops {
  // It tests the span's indexes once each and in order, and none after a match.
  claim before is_match(x, _) { x == @from + is_match.calls.size and x < @to }
  claim before is_match { not is_match returned true }

  // It stops the loop if there's a match and only then, at the position of that match.
  claim stop_at.calls.size == Int(is_match returned true)
  claim before stop_at(position) { position == @position + is_match.calls.size - 1 }

  // It only leaves an index untested if that's past a match, or not below a stop that it has seen.
  claim is_match returned true
    or is_match.calls.size >= @to - @from
    or any StopView.limit returned limit { limit <= @position + is_match.calls.size }

  // It looks for a stop at least once in 1,024 tests, and makes none that it knows aren't needed.
  claim before first_match(from, to, _) { to - from <= 1024 }
  claim before first_match(_, to, _) {
    first_match.calls.size < StopView.limit.calls.size
      and last StopView.limit returned limit
      and @position + (to - @from) <= limit
  }

  @tempo.start_search(@run, @thread)
  var stop = @stop, tempo = @tempo, done = 0
  while done < @to - @from {
    invariant done == is_match.calls.size and not is_match returned true
    invariant first_match.calls.size == StopView.limit.calls.size

    needed = min(@to - @from, stop.limit() - @position) - done
    if needed <= 0 { return }
    batch = tempo.take_batch(@position + done, needed)
    if first_match(@from + done, @from + done + batch, matches) is some(x) {
      stop_at(@position + (x - @from))
      return
    }

    done += batch
  }
}

// As a `simd fn`, this makes several comparisons at once if that's all that `matches` does.
simd fn first_match(from: Int, to: Int, matches: fn(Int) -> Bool) -> Int? {
  for x in from..to {
    if is_match(x, matches) { return x }
  }

  none
}

// Every test goes through this, so that claims can speak of it.
inline fn is_match(x: Int, matches: fn(Int) -> Bool) -> Bool { matches(x) }
