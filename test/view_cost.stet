// Checks that a view costs about the same among many arrays as among few, however arrays are made,
// viewed and dropped. It goes by one thread's processor time, which other programs hardly change.

import loops { Floats, Options, Span, Team }
import random
import unix { Process }

const few = 10
const many = 30_000

// Many arrays don't fit in a cache, but a cost that grew with their number would be far past this.
const most_ratio = 5

type Job = view_others | churn(Habit)

// How a kernel uses arrays of its own, whose sizes it draws from `sizes` that start at 16.
data Habit { seed: Int, sizes: Int, runs: Int, depth: Int }

Job is loops.Kernel {
  Data = [Floats]

  fn run(self, others: [Floats], span: Span) {
    match self {
      :view_others => for array in others { _ = array.view(span, all => all.size) }
      :churn(habit) => {
        var rng = random.new(habit.seed)
        var own = List.filled_by(4, _ => Floats(16 + rng.below(habit.sizes)))
        for _ in 0..20_000 / habit.runs {
          own[rng.below(own.size)] = Floats(16 + rng.below(habit.sizes))
          view_nested(own, edit rng, habit.depth, span)
          _ = others[rng.below(few)].view(span, all => all.size)
        }
      }
    }
  }
}

fn view_nested(arrays: [Floats], edit rng: random.Rng, depth: Int, span: Span) {
  if depth <= 0 { return }
  array = arrays[rng.below(arrays.size)]
  array.view(span, all => {
    if all.size != array.size { panic("a view of {array.size} items has {all.size}") }

    // allow(may-not-terminate): each call has less depth left, and a habit has at most 3.
    view_nested(arrays, edit rng, depth - 1, span)
  })
}

fn processor_time() -> Duration {
  :ok(user, system, _) = Process.resource_usage() else panic("the system doesn't give the time")
  1us * (user + system)
}

// Returns the least time that a habit takes in a few tries, beside arrays that have been viewed.
fn time_among(count: Size, habit: Habit) -> Duration {
  others = List.filled_by(count, _ => Floats(16))
  loops.with_team(others, Options { threads: 1 }, (edit team: Team<Job>) => {
    var job = team.new_loop(0, 1), least = 1h
    for _ in 0..3 {
      team.run(edit job, :view_others)
      start = processor_time()
      for run in 0..habit.runs { team.run(edit job, :churn(Habit { ..habit, seed: run })) }
      least = min(least, processor_time() - start)
    }

    least
  })
}

fn main() {
  with loops.Desks = loops.new_desks<Job>() {
    for sizes in [1, 50] {
      for runs in [1, 2000] {
        for depth in [1, 3] {
          habit = Habit { seed: 0, sizes, runs, depth }
          (alone, crowded) = (time_among(few, habit), time_among(many, habit))
          Console.print("{habit}: {alone} among {few} arrays, and {crowded} among {many}")
          if crowded > alone * most_ratio { panic("a view's cost grows with the number of arrays") }
        }
      }
    }
  }
}
