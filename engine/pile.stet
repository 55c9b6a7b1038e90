// Joins the parts of a result in a grouping that depends only on where the blocks are.
//
// A block's rows are joined one by one. Blocks are then joined in pairs, 0 with 1 and 2 with 3, and
// those pairs in pairs, and so on. Each pair is joined as soon as it's whole, so a chunk of n
// blocks leaves at most 2 log n parts, and most of the joining is done by the thread that ran it.

import ./area { Count, Grain }

// What the positions from `from` up to `to` came to.
pub data Part<R> { from: Count, to: Count, value: R } where from < to

// The parts that haven't been joined yet, in the order that they were added.
pub type Pile<R: Owned> { block: Grain, join: fn(edit R, R), parts: List<Part<R>> }

pub fn Pile.new(block: Grain, take join: fn(edit R, R)) -> Pile<R> {
  Pile { block, join, parts: [] }
}

// A part is only joined to what came before it, both in the range and in time. A thread runs
// nothing past a match that it has found, so no part has indexes from both sides of one.
pub fn Pile.add(edit self, take part: Part<R>) {
  // No position is lost or counted twice.
  claim every position: Int {
    times_in(@parts, position)
      == times_in(old @parts, position) + Int(part.from <= position < part.to)
  }

  claim if are_in_order(old @parts, part.from) { are_in_order(@parts, part.to) }

  @parts.push(part)
  while @parts is [.., earlier, later] and are_pair(earlier, later, @block) { @join_last_two() }
}

spec fn times_in<R>(parts: [Part<R>], position: Int) -> Int {
  parts.count(part => part.from <= position < part.to)
}

// The parts lie end to end, from position 0 up to `end`.
spec fn are_in_order<R>(parts: [Part<R>], end: Int) -> Bool {
  if parts.size == 0 { return end == 0 }
  parts[0].from == 0
    and parts[parts.size - 1].to == end
    and every k in 1..parts.size { parts[k - 1].to == parts[k].from }
}

fn are_pair<R>(earlier: Part<R>, later: Part<R>, block: Grain) -> Bool {
  size = earlier.to - earlier.from
  earlier.to == later.from
    and (later.from % block != 0
      or (later.to - later.from == size and earlier.from / size % 2 == 0))
}

fn Pile.join_last_two(edit self) {
  // The caller's `join` is only ever given a part and the one that comes right after it.
  proved require @parts.size >= 2 and @parts[@parts.size - 2].to == @parts[@parts.size - 1].from

  claim every position: Int { times_in(@parts, position) == times_in(old @parts, position) }
  claim every end: Int {
    if are_in_order(old @parts, end) { are_in_order(@parts, end) }
  }

  claim @parts.size == (old @parts).size - 1

  later = @parts.remove(@parts.size - 1)
  edit earlier = @parts[@parts.size - 1]
  @join(edit earlier.value, later.value)
  earlier.to = later.to
}

pub fn Pile.into_parts(take self) -> List<Part<R>> { @parts }

// Returns what the first `needed` positions came to, from the parts that all of the threads were
// left with. It's none if there are no such positions.
pub fn join_all<R: Owned>(
  take parts: List<Part<R>>,
  needed: Count,
  block: Grain,
  take join: fn(edit R, R),
) -> R? {
  claim (result is none) == (needed == 0)
  claim before Pile<R>.add(_, part) { part.from < needed }

  parts.sort_by_int(part => part.from)
  var pile = Pile<R>.new(block, join), reached = 0
  for part in take parts {
    invariant are_in_order(pile.parts, reached) and (needed > 0 or reached == 0)

    if part.from >= needed { break }
    if part.from != reached { wrong_parts() }
    reached = part.to
    pile.add(part)
  }

  if reached < needed { wrong_parts() }

  // What's left are the parts that had no partner in some round, and those meet from the end.
  while pile.parts.size >= 2 {
    invariant are_in_order(pile.parts, reached)

    pile.join_last_two()
  }

  pile.into_value(needed)
}

fn Pile.into_value(take self, needed: Count) -> R? {
  // It's all in one part, which reaches from the first position to the last that's needed.
  proved require if needed == 0 {
    @parts.is_empty()
  } else {
    @parts is [whole] and whole.from == 0 and whole.to >= needed
  }

  (try @parts.pop()).value
}

fn wrong_parts() -> never {
  panic("a kernel has to give one part for each span, of the same type as the starting value")
}
