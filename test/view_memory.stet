// Checks the real memory of a team whose kernel makes a new array in every call, and views it.

import loops { Floats, Options, Span, Team }
import ./helpers { check, peak_bytes }

const most_bytes = 50_000_000

data Scratch { size: Size }

Scratch is loops.Kernel {
  Data = ()

  fn run(self, _data: (), span: Span) {
    scratch = Floats(@size)
    zeros = scratch.view(span, all => all.count(item => item == 0.0))
    if zeros != @size { panic("a view of {@size} items has {zeros} zeros") }
  }
}

fn check_peak(runs: Int) {
  bytes = peak_bytes()
  Console.print("{bytes / 1_000_000} MB after {runs} runs")
  check(bytes < most_bytes, "views of dropped arrays don't fill the memory")
}

fn main() {
  with loops.Desks = loops.new_desks<Scratch>() {
    loops.with_team((), Options { threads: 4 }, (edit team: Team<Scratch>) => {
      var job = team.new_loop(0, 4)
      for run in 0..2000 {
        team.run(edit job, Scratch { size: 100_000 + run })
        if (run + 1) % 500 == 0 { check_peak(run + 1) }
      }
    })
  }
}
