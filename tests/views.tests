// A team's views of arrays: what they show, and how many copies they hold.

import sim
import tasks
import ../engine/copies { ArrayId, Copies, count_copies }
import ../engine/progress { Run }
import ../floats { view_nested }
import ../loops {
  Desks, Floats, Kernel, Options, Parts, Span, Sum, Team, Threads, new_desks, new_parts, with_team,
}
import ./ranges { OneToFive }

with Desks = new_desks<Mix>()
with Desks = new_desks<Nest>()
with Desks = new_desks<Sweep>(), Parts = new_parts<Sum>()

// Of three arrays, it writes one from scattered items of two others, which may be the same.
data Mix { first: Int, second: Int, target: Int }

fn mixed(first: [F64], second: [F64], x: Int) -> F64 {
  first[x * 7 % first.size] + 2.0 * second[(x * x + 1) % second.size] + 1.0
}

Mix is Kernel {
  Data = [Floats]

  fn run(self, arrays: [Floats], span: Span) {
    arrays[@first].view(span, first => arrays[@second].view(span, second => {
      items = List.filled_by(span.to - span.from, i => mixed(first, second, span.from + i))
      arrays[@target].write(span.from, items)
    }))
  }
}

// Runs some mixes on arrays of three sizes, and on plain lists. The caller changes an item too.
fn expect_mixes(threads: Threads, sizes: [Size; 3], turns: [(u8, Bool)]) {
  arrays = sizes.map(size => Floats(size))
  with_team(arrays, Options { threads, spin: 0us }, (edit team: Team<Mix>) => {
    var plain = arrays.map(floats => floats.to_list())
    var jobs = sizes.map(size => team.new_loop(0, size))
    for number, (choice, is_same) in turns {
      target = Int(choice) % 3
      mix = Mix { first: (target + 1) % 3, second: (target + 2 - Int(is_same)) % 3, target }
      arrays[mix.first].set(0, F64(number))
      plain[mix.first][0] = F64(number)

      team.run(edit jobs[target], mix)
      items = List.filled_by(sizes[target], x => mixed(plain[mix.first], plain[mix.second], x))
      plain[target] = items
      expect arrays[target].to_list() == plain[target]
    }
  })
}

test "a view has all that was written before its run" (threads: OneToFive, turns: [(u8, Bool); 6]) {
  expect_mixes(threads, [2500, 1, 1100], turns)
}

test "a view is never left over from an earlier run or team, however the threads interleave" {
  simulate(only: [], () => {
    for _ in 0..2 {
      expect_mixes(3, [6, 4, 5], [(0, false), (0, true), (1, false)])
    }
  })
}

// Sets each odd item, or each even one, to the mean of its neighbors, and adds up those means.
data Sweep { parity: Int }

Sweep is Kernel {
  Data = read Floats

  fn run(self, array: read Floats, span: Span) {
    var sum = Sum {}
    for x in span.from..span.to {
      if x % 2 != @parity { continue }
      mean = array.view(span, all => (all[x - 1] + all[x + 1]) / 2.0)
      array.set(x, mean)
      sum.add(mean)
    }

    span.give(sum)
  }
}

test "a red-black sweep may view the array that it writes, on any number of threads" {
  options = Options { threads: each(1, 3, 4) }
  array = Floats(7)
  array.set(6, 64.0)
  simulate(only: [], () => with_team(array, options, (edit team: Team<Sweep>) => {
    var job = team.new_reduction(1, 6)
    for (parity, sum) in [(1, 32.0), (0, 16.0), (1, 48.0), (0, 28.0)] {
      expect team.reduce(edit job, Sweep { parity }, Sum {}, Sum.join).total == sum
    }
  }))

  expect array.to_list() == [0.0, 0.0, 4.0, 8.0, 24.0, 40.0, 64.0]
}

data GaveUp {}

test "a team's copies of arrays are freed when it ends, even if its body fails" {
  sim.set_max_delay(0ms)
  should_fail = each(false, true)
  arrays = List.filled_by(3, _ => Floats(9))
  with_team(arrays, Options { threads: 3 }, (edit team: Team<Mix>) => {
    var job = team.new_loop(0, 9)
    for _ in 0..5 { team.run(edit job, Mix { first: 0, second: 1, target: 2 }) }

    // The caller's runs have all used the same two.
    expect count_copies(0, 9) == 2

    // Whichever helpers came in time, each now has one.
    ones = Frozen.of(List.filled(9, 1.0))
    for thread in 0..3 {
      Copies.keep(thread, Run { number: 0 }, ArrayId { serial: 0, size: 9 }, ones)
    }

    if should_fail { fail GaveUp {} }
  }) catch GaveUp(_) {}

  for thread in 0..3 { expect count_copies(thread, 9) == 0 }
}

// Views four arrays, each inside the one before. It takes a moment, so that every thread has a
// turn.
data Nest { order: [Int; 4] }

Nest is Kernel {
  Data = [Floats]

  fn run(self, arrays: [Floats], span: Span) {
    view_nested(arrays, @order, span)
    _ = tasks.sleep(1ms)
  }
}

test "each thread holds one copy of a large array, in whatever order it's viewed with tiny ones" {
  sim.set_max_delay(0ms)
  sizes = [50_000, 2, 2, 3]
  arrays = sizes.map(size => Floats(size))
  with_team(arrays, Options { threads: 4 }, (edit team: Team<Nest>) => {
    var job = team.new_loop(0, 4)
    for order in [[0, 1, 2, 3], [1, 0, 3, 2], [3, 2, 0, 1], [2, 3, 1, 0], [0, 3, 1, 2]] {
      team.run(edit job, Nest { order })
    }

    for thread in 0..4 { expect count_copies(thread, 50_000) == 1 }
  })
}
