import sim
import tasks
import ../tests/ranges { OneToThree }

// The result shows how it was grouped.
pub fn bracket(edit earlier: Text, later: Text) { earlier = "({earlier} {later})" }

// Joins neighbors in rounds until one is left, as README.md says.
pub fn join_in_rounds<R: Copy + Owned>(blocks: [R], join: fn(edit R, R)) -> R? {
  var parts = copy blocks
  while parts.size > 1 {
    parts = parts.chunks(2).map(pair => {
      var joined = copy pair[0]
      if pair.size == 2 { join(edit joined, pair[1]) }
      joined
    })
  }

  parts.pop()
}

fn part_at(position: Count) -> Part<Text> {
  Part { from: position, to: position + 1, value: "{position}" }
}

// Each position is a row of its own.
fn grouping(size: Count, block: Grain) -> Text {
  join_all(List.filled_by(size, part_at), size, block, bracket) else "nothing"
}

test grouping {
  0, 1 => "nothing"
  1, 1 => "0"
  3, 1 => "((0 1) 2)"
  4, 1 => "((0 1) (2 3))"
  7, 1 => "(((0 1) (2 3)) ((4 5) 6))"
  4, 4 => "(((0 1) 2) 3)"
  7, 2 => "(((0 1) (2 3)) ((4 5) 6))"
  8, 3 => "((((0 1) 2) ((3 4) 5)) (6 7))"
}

// A thread takes some blocks from one end of what's left.
data Turn { thread: OneToThree, blocks: u8, is_from_back: Bool }

test "the grouping is the same whoever runs each block, in whatever order, up to any stop" (
  size: u8,
  block: OneToThree,
  turns: List<Turn>,
  stop: u8?,
) {
  needed = min(stop.map(position => Int(position) + 1) else size, size)
  var piles = List.filled_by(3, _ => Pile<Text>.new(block, bracket))
  var front = 0, back = Int(size).ceil_div(block)
  for turn in turns + [Turn { thread: 1, blocks: 255, is_from_back: false }] {
    count = min(turn.blocks, back - front)
    first = if turn.is_from_back { back - count } else { front }
    if turn.is_from_back { back -= count } else { front += count }
    for position in first * block..min((first + count) * block, size) {
      // Only the thread that finds the match is sure to know of it.
      if position >= needed and piles[turn.thread - 1].has_run(needed - 1) { break }
      piles[turn.thread - 1].add(part_at(position))
    }
  }

  blocks = List.filled_by(needed, position => "{position}").chunks(block).map(rows => {
    var joined = copy rows[0]
    for row in rows[1..] { bracket(edit joined, row) }
    joined
  })

  parts = piles.flat_map(pile => copy pile.parts)
  expect join_all(parts, needed, block, bracket) == join_in_rounds(blocks, bracket)
}

fn Pile.has_run(self, position: Int) -> Bool { @parts.any(part => part.from <= position < part.to) }

fn ignore(edit _earlier: Text, _later: Text) {}

test "a chunk of a thousand blocks never leaves more than twenty parts" {
  var pile = Pile<Text>.new(1, ignore)
  first = each(0, 1, 341, 1025, 1 << 40)
  for position in first..first + 1000 {
    pile.add(part_at(position))
    expect pile.parts.size <= 20
  }
}

test "a part that's missing or given twice is never passed over" {
  sim.allow_panics(1)
  (block, position, is_missing) = (each(1, 2), each(0..4), each(false, true))
  var pile = Pile<Text>.new(block, bracket)
  for at in 0..4 {
    times = if at != position { 1 } else if is_missing { 0 } else { 2 }
    for _ in 0..times { pile.add(part_at(at)) }
  }

  parts = pile.into_parts()
  expect tasks.isolated(() => join_all(parts, 4, block, bracket)) fails tasks.StopReport { .. }
}
