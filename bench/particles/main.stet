// Times steps of about 2,000 uneven particles, whose number changes a little each time. It compares
// a new loop for each step, a loop of a fixed size, and one whose end is moved.

import clock { FineClock }
import loops { Span, Sum, Team }

// The first 200 particles take 20 times as many rounds of arithmetic as the others.
data Push { rounds: Int }

Push is loops.Kernel {
  Data = ()

  fn run(self, _data: (), span: Span) {
    var sum = Sum {}
    for x in span.from..span.to {
      var value = F64(x)
      rounds = if x < 200 { 20 * @rounds } else { @rounds }
      for _ in 0..rounds { value = value * 0.999 + 1.0 }
      sum.add(value)
    }

    span.give(sum)
  }
}

type Way = new_loop | fixed_loop | moved_loop | fixed_reduction | moved_reduction | move_alone

const push = Push { rounds: 24 }

// The count wanders around this, by enough to change a reduction's default block.
const usual_count = 2025

fn count_at(step: Int) -> Int { usual_count - 75 + (step * 7 % 300 - 150).abs() }

fn compare(edit team: Team<Push>) {
  var jobs = Way.all.map(_ => team.new_loop(0, usual_count))
  var sums = Way.all.map(_ => team.new_reduction(0, usual_count))
  var times = Way.all.map(_ => List<Int>())

  // The ways take turns, since a machine's speed drifts.
  for step in 0..300_000 {
    (turn, count) = (step / 500 % Way.all.size, count_at(step))
    way = Way.all[turn]
    start = FineClock.nanos()
    match way {
      :new_loop => jobs[turn] = team.new_loop(0, count)
      :moved_loop | :move_alone => jobs[turn].move_end(count)
      :moved_reduction => sums[turn].move_end(count)
      :fixed_loop | :fixed_reduction => {}
    }

    match way {
      :new_loop | :fixed_loop | :moved_loop => team.run(edit jobs[turn], push)
      :fixed_reduction | :moved_reduction => {
        _ = team.reduce(edit sums[turn], push, Sum {}, Sum.join)
      }
      :move_alone => if jobs[turn].report().runs < 500 { team.run(edit jobs[turn], push) }
    }

    times[turn].push(FineClock.nanos() - start)
  }

  for turn, way in Way.all {
    median = F64(times[turn].sorted()[times[turn].size / 2]) / 1000.0
    taken = jobs[turn].report().changed_hands() + sums[turn].report().changed_hands()
    percent = (100.0 * taken).to_fixed(1)
    Console.print("{way.name.pad_end(16)}{median.to_fixed(1).pad_start(6)} us  {percent}% taken")
  }
}

fn main() {
  with loops.Desks = loops.new_desks<Push>(), loops.Parts = loops.new_parts<Sum>() {
    loops.with_team((), body: (edit team: Team<Push>) => compare(edit team))
  }
}
