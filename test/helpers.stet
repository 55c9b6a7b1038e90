// What the programs here and in slow/ share. It has no `main`, so it isn't run as a script.

import loops { Report }
import unix { Process }

pub fn check(is_true: Bool, what: Str) {
  if not is_true { panic("failed: {what}") }
}

// A hash that takes about a nanosecond, and is different for each index.
pub fn scramble(x: Int) -> u64 { (u64(x) ^ (u64(x) >> 7)) *% 0x9e37_79b9_7f4a_7c15 }

// Returns the most memory that the process has held so far.
pub fn peak_bytes() -> Int {
  :ok(_, _, bytes) = Process.resource_usage() else panic("the system doesn't give the peak memory")
  bytes
}

pub fn add(edit total: Int, later: Int) { total += later }

pub fn indexes_in(report: Report) -> i128 {
  report.threads.sum(thread => thread.own.indexes + thread.taken.indexes)
}
