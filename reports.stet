// How evenly a loop's work was shared, and how much of it changed hands.

import ./engine/area { Count }
import ./engine/orders { Tally, Work }

// The totals of some runs of one loop.
pub data Report {
  runs: Int = 0,
  // How many times the regions' boundaries moved.
  moves: Int = 0,
  // The sum, over the runs, of the time that each one's busiest thread spent in the kernel.
  longest_nanos: Int = 0,
  threads: List<ThreadReport>,
}

// `own` is what a thread ran of its own region, and `taken` what it ran of others'.
pub data ThreadReport { own: Amount = Amount {}, taken: Amount = Amount {} }

// Of a stopped run, `indexes` has just those up to and including the lowest match, while `chunks`
// and `nanos` cover all that was done. It's an i128 because each run can add all that an Int holds.
pub data Amount { chunks: Int = 0, indexes: i128 = 0, nanos: Int = 0 }

internal fn Report.empty(threads: Int) -> Report {
  Report { threads: List.filled(threads, ThreadReport {}) }
}

// Adds a run, of which only the first `needed` indexes count, and returns its busiest thread's
// time.
internal fn Report.add_run(edit self, tallies: [Tally], needed: Count) -> Int {
  // Each thread's work is added to its own line, and under the right heading.
  claim @threads.size == (old @threads).size
  claim every thread, tally in tallies {
    has_added((old @threads)[thread], tally, needed, @threads[thread])
  }

  claim @runs == old @runs + 1 and @longest_nanos == old @longest_nanos + result
  claim every tally in tallies { tally.own.nanos + tally.taken.nanos <= result }
  claim result == 0 or any tally in tallies { tally.own.nanos + tally.taken.nanos == result }

  var longest = 0
  for thread, tally in tallies {
    @threads[thread].own.add(tally.own, needed)
    @threads[thread].taken.add(tally.taken, needed)
    longest = max(longest, tally.nanos())
  }

  @runs += 1
  @longest_nanos += longest
  longest
}

internal spec fn has_added(
  before: ThreadReport,
  tally: Tally,
  needed: Int,
  after: ThreadReport,
) -> Bool {
  is_sum(before.own, tally.own, needed, after.own)
    and is_sum(before.taken, tally.taken, needed, after.taken)
}

spec fn is_sum(before: Amount, work: Work, needed: Int, after: Amount) -> Bool {
  after.chunks == before.chunks + work.chunks
    and after.nanos == before.nanos + work.nanos
    and after.indexes == before.indexes + work.trail.below(needed)
}

fn Amount.add(edit self, work: Work, needed: Count) {
  @chunks += work.chunks
  @indexes += i128(work.trail.count_below(needed))
  @nanos += work.nanos
}

pub fn ThreadReport.busy_nanos(self) -> Int { @own.nanos + @taken.nanos }

// The time that all the threads together spent in the kernel.
pub fn Report.busy_nanos(self) -> Int { @threads.sum(thread => thread.busy_nanos()) }

// The average thread's time over the busiest one's, run by run. It's 1 if they were all equally
// busy, and 1 / threads if one did everything.
pub fn Report.balance(self) -> F64 {
  if @longest_nanos == 0 { return 1.0 }
  F64(@busy_nanos()) / F64(@threads.size) / F64(@longest_nanos)
}

// The part of the work, by time, that was run by a thread other than its region's, from 0 to 1.
pub fn Report.changed_hands(self) -> F64 {
  busy = @busy_nanos()
  if busy == 0 { 0.0 } else { F64(@threads.sum(thread => thread.taken.nanos)) / F64(busy) }
}

pub Report is Shown {
  fn text(self) -> Text {
    var out = "{@runs.with_noun("run", "runs")}: balance {percent(@balance())}, "
    out.add("{percent(@changed_hands())} of the work changed hands, ")
    out.add("{@moves.with_noun("boundary move", "boundary moves")}")
    out.add(row(["thread", "busy ms", "own indexes", "taken indexes", "taken chunks"]))
    for number, thread in @threads {
      busy = (F64(thread.busy_nanos()) / 1e6).to_fixed(3)
      taken = thread.taken
      out.add(row(["{number}", busy, "{thread.own.indexes}", "{taken.indexes}", "{taken.chunks}"]))
    }

    out
  }
}

fn percent(part: F64) -> Text { "{(100.0 * part).to_fixed(1)}%" }

fn row(cells: [Text; 5]) -> Text {
  "\n{cells[0].pad_start(6)} {cells[1..].map(cell => cell.pad_start(14)).join(" ")}"
}
