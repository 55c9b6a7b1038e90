// Where a thread's chunks were. Which of their indexes count isn't known until the run has ended,
// since any thread may still stop it lower.

import ./area { Count }

data Positions { from: Count, to: Count } where from <= to

// Chunks that touch are joined, so a thread that keeps to one region allocates nothing. Passing a
// list from each helper to the caller would add over half a microsecond to every run.
pub type Trail { latest: Positions = Positions { from: 0, to: 0 }, earlier: List<Positions> = [] }

pub fn Trail.new() -> Trail {
  claim every end: Count { result.below(end) == 0 }

  Trail {}
}

// How many of the positions that have been added are below `end`.
pub spec fn Trail.below(self, end: Int) -> Int {
  overlap(@latest.from, @latest.to, end) + @earlier.sum(part => overlap(part.from, part.to, end))
}

// How many of the positions from `from` up to `to` are below `end`.
pub spec fn overlap(from: Int, to: Int, end: Int) -> Int { max(min(to, end) - from, 0) }

pub fn Trail.add(edit self, from: Count, to: Count) {
  require from <= to
  claim every end: Count {
    @below(end) == (old self).below(end) + overlap(from, to, end)
  }

  if from == @latest.to {
    @latest.to = to
  } else if to == @latest.from {
    @latest.from = from
  } else {
    if @latest.from < @latest.to { @earlier.push(@latest) }
    @latest = Positions { from, to }
  }
}

pub fn Trail.count_below(self, end: Count) -> Count {
  claim result == @below(end)

  @latest.count_below(end) + @earlier.sum(part => part.count_below(end))
}

fn Positions.count_below(self, end: Count) -> Int { end.clamp(@from, @to) - @from }
