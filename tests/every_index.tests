// Every index of a range runs exactly once, and nothing outside it runs.

import ../loops { Desks, Grain, Options, Point, Team, loop_of, new_desks, with_team }
import ../test/helpers { indexes_in }
import ./fixtures {
  Mark, Marks, Slate, SpanList, Spans, Tile, expect_spans_cover, first_marked, new_grid,
}
import ./ranges { OneToFive, OneToFour, UpToSix }

with Desks = new_desks<Mark>(), Marks = Slate {}
with Desks = new_desks<Tile>(), Spans = SpanList {}

test "every index runs once" (
  width: UpToSix,
  height: UpToSix,
  threads: OneToFive,
  grain: OneToFour,
) {
  with_team((), Options { threads, spin: 0us }, (edit team: Team<Mark>) => {
    var grid = new_grid(team, width, height, grain)
    team.run(edit grid, Mark { width })
    expect Marks.wipe(40) == first_marked(width * height, 1, 40)
  })
}

test "every index runs once, with its own run's kernel, however the threads interleave" {
  options = Options { threads: 3, spin: each(0us, 1us) }
  simulate(only: [], () => with_team((), options, (edit team: Team<Mark>) => {
    var wide = new_grid(team, 7, 3), small = new_grid(team, 2, 2)
    for round in 1..=3 {
      weight = u64(round)
      team.run(edit wide, Mark { width: 7, weight })
      expect Marks.wipe(24) == first_marked(21, weight, 24)
      team.run(edit small, Mark { width: 2, weight: 10 * weight })
      expect Marks.wipe(24) == first_marked(4, 10 * weight, 24)
    }

    // A helper that missed a run mustn't be counted for the one before it again.
    expect indexes_in(wide.report()) == 3 * 21
  }))
}

test "every index runs once in every run, while the costs and the regions shift" (
  width: UpToSix,
  height: UpToSix,
  threads: OneToFive,
  grain: OneToFour,
  rounds: [u64; 6],
) {
  with_team((), Options { threads, spin: 0us }, (edit team: Team<Mark>) => {
    var grid = new_grid(team, width, height, grain), moves = 0
    for number, dear in rounds {
      bounds = grid.boundaries()
      team.run(edit grid, Mark { width, dear })
      expect Marks.wipe(40) == first_marked(width * height, 1, 40)

      moves += Int(grid.boundaries() != bounds)
      report = grid.report()
      expect report.moves == moves and indexes_in(report) == (number + 1) * width * height
    }
  })
}

test "a range may have as many indexes as an Int can count" {
  with_team((), Options { threads: 3 }, (edit team: Team<Tile>) => {
    var all = team.new_loop(0, Int.max_value())
    team.run(edit all, Tile { matching_row: none })
  })

  expect_spans_cover(Spans.take_sorted(), Int.max_value())
}

// Six rows of these fit in an Int, from any such corner.
type Corner = Int where it < 1 << 62
type Width = Int where 1 <= it <= 1 << 60

test "the kernel's spans tile a range of any place and width, up to its match" (
  x: Corner,
  y: Corner,
  width: Width,
  height: UpToSix,
  threads: OneToFive,
  grain: Grain,
  rounds: [UpToSix?; 3],
) {
  with_team((), Options { threads, spin: 0us }, (edit team: Team<Tile>) => {
    var grid = team.new_loop_2d(x, x + width, y, y + height, grain)
    for row in rounds {
      grid.clear_report()
      found = team.find(edit grid, Tile { matching_row: row.map(number => y + number) })
      end = Point { x, y: y + min(row else height, height) }
      expect found == if end.y < y + height { some(end) } else { none }

      var next = Point { x, y }
      for span in Spans.take_sorted() {
        if next == found { break }
        expect Point { x: span.from, y: span.y } == next and span.from < span.to <= x + width
        next = if span.to < x + width {
          Point { x: span.to, y: span.y }
        } else {
          Point { x, y: span.y + 1 }
        }
      }

      expect next == end
      expect indexes_in(grid.report()) == (end.y - y) * width + Int(found is not none)
    }
  })
}

test "a loop in blocks has a span for each row of each block, however it's shared out" (
  width: UpToSix,
  height: UpToSix,
  threads: OneToFive,
  block: OneToFive,
) {
  var plain = List<(Int, Int, Int)>()
  for position in 0..width * height {
    (x, y) = (position % width, position / width)
    if x == 0 or position % block == 0 { plain.push((y, x, x)) }
    plain[plain.size - 1].2 += 1
  }

  with_team((), Options { threads, spin: 0us }, (edit team: Team<Tile>) => {
    var grid = loop_of(team.new_reduction_2d(0, width, 0, height, block: block))
    for _ in 0..3 {
      team.run(edit grid, Tile { matching_row: none })
      expect Spans.take_sorted().map(span => (span.y, span.from, span.to)) == plain
    }
  })
}
