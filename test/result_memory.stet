// Checks the real memory of sums over a long range, with tiny blocks, and over many runs.

import loops { Options, Span, Team }
import ./helpers { add, check, peak_bytes }

const most_bytes = 50_000_000

data AddUp {}

AddUp is loops.Kernel {
  Data = ()

  fn run(self, _data: (), span: Span) {
    var total = 0
    for x in span.from..span.to { total += x }
    span.give(total)
  }
}

fn check_sum(total: Int, wanted: Int, what: Str) {
  check(total == wanted, "{what} should come to {wanted}, and came to {total}")
  bytes = peak_bytes()
  Console.print("{bytes / 1_000_000} MB after {what}")
  check(bytes < most_bytes, "parts don't fill the memory")
}

fn main() {
  with loops.Desks = loops.new_desks<AddUp>(), loops.Parts = loops.new_parts<Int>() {
    loops.with_team((), Options { threads: 4 }, (edit team: Team<AddUp>) => {
      var long = team.new_reduction(0, 1_000_000_000)
      check_sum(team.reduce(edit long, AddUp {}, 0, add), 499_999_999_500_000_000, "a long range")

      var fine = team.new_reduction(0, 10_000_000, block: 1)
      check_sum(team.reduce(edit fine, AddUp {}, 0, add), 49_999_995_000_000, "tiny blocks")

      var column = team.new_reduction_2d(1, 2, 0, 10_000_000, block: 2_500_000)
      check_sum(team.reduce(edit column, AddUp {}, 0, add), 10_000_000, "blocks of many rows")

      var short = team.new_reduction(0, 100), total = 0
      for _ in 0..50_000 { total = team.reduce(edit short, AddUp {}, total, add) }
      check_sum(total, 50_000 * 4950, "many runs")
    })
  }
}
