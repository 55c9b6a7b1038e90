// Times the start of a loop, and some uneven loops beside a plain `for`, std's parallel loop, and a
// team that's given a new Loop for every run and so remembers nothing.

import loops { Floats, Loop, Span, Team }

// The compiler runs several indexes side by side, and a shorter span would lose that.
const grain = 16

type Shape = empty | even | ramp | hot_spot | spikes | burst

data Work { shape: Shape, size: Int }

// How many rounds of arithmetic an index takes.
table rounds(shape: Shape, x: Int, size: Int) -> Int {
  :empty    | _ | _ => 0
  :even     | _ | _ => 20
  :ramp     | _ | _ => 40 * x / size
  :hot_spot | _ | _ => if size / 10 <= x < size / 10 + size / 50 { 900 } else { 2 }
  :spikes   | _ | _ => if x * x % 97 == 1 { 900 } else { 2 }
  :burst    | _ | _ => if x < size / 4 { 20_000 } else { 0 }
}

fn compute(work: Work, x: Int) -> F64 {
  var value = F64(x)
  for _ in 0..rounds(work.shape, x, work.size) { value = value * 0.999 + 1.0 }
  value
}

Work is loops.Kernel {
  Data = read Floats

  fn run(self, out: read Floats, span: Span) {
    if @shape is :empty { return }

    // Storing a block at a time takes few locks, and lets the compiler vectorize the inner loop.
    var block = [0.0; 512]
    for start in span.from..span.to by block.size {
      edit items = block[..min(block.size, span.to - start)]
      for i, edit item in items { item = compute(self, start + i) }
      out.write(start, items)
    }
  }
}

// Returns the microseconds that a call takes, in the median of several batches.
fn time(call: fn()) -> F64 {
  var times = List<F64>()
  for _ in 0..9 {
    start = Clock.monotonic()
    var calls = 0
    while Clock.monotonic() - start < 30ms {
      for _ in 0..8 { call() }
      calls += 8
    }

    times.push(F64((Clock.monotonic() - start).micros()) / F64(calls))
  }

  times.sort_by(micros => micros)
  times[4]
}

fn print_row(cells: [Text]) {
  Console.print(cells.map(cell => cell.pad_start(10)).join(" "))
}

fn time_starts(out: Floats) {
  loops.with_team(out, body: (edit team: Team<Work>) => {
    var job = team.new_loop(0, 1000)
    micros = time(() => team.run(edit job, Work { shape: :empty, size: 1000 }))
    Console.print("An empty loop on {team.threads} threads takes {micros.to_fixed(2)} us.")

    // Real programs go round several loops, so the team's threads change plans all the time.
    work = Work { shape: :ramp, size: 4000 }
    for count in [1, 3] {
      var jobs = List.filled_by(count, k => team.new_loop(0, work.size - k, grain)), turn = 0
      each = time(() => {
        turn = (turn + 1) % count
        team.run(edit jobs[turn], work)
      })

      Console.print("Going round {count} short loops, each takes {each.to_fixed(2)} us.")
    }
  })
}

// The loop is predicted to be cheap, since nearly all of its runs are.
fn time_rare_runs(out: Floats) {
  dear = Work { shape: :burst, size: 1024 }
  plain = time(() => out.write(0, List.filled_by(dear.size, x => compute(dear, x))))
  shared = loops.with_team(out, body: (edit team: Team<Work>) => {
    var job = team.new_loop(0, dear.size, grain)
    time(() => {
      for _ in 0..10 { team.run(edit job, Work { ..dear, shape: :empty }) }
      team.run(edit job, dear)
    })
  })

  part = (100.0 * shared / plain).to_fixed(0)
  Console.print("Ten empty runs and a dear one take {part}% of a plain loop's time.")
}

fn compare(out: Floats, work: Work) {
  var list = List.filled(work.size, 0.0)
  plain = time(() => {
    for x, edit item in list { item = compute(work, x) }
  })

  standard = time(() => list.parallel_each((x, edit item) => { item = compute(work, x) }))
  loops.with_team(out, body: (edit team: Team<Work>) => {
    forgetful = time(() => {
      var fresh = team.new_loop(0, work.size, grain)
      team.run(edit fresh, work)
    })

    var job = team.new_loop(0, work.size, grain)
    for _ in 0..20 { team.run(edit job, work) }
    job.clear_report()
    learned = time(() => team.run(edit job, work))
    report = job.report()
    times = [plain, standard, forgetful, learned].map(micros => micros.to_fixed(1))
    parts = [report.balance(), report.changed_hands()].map(part => "{(100.0 * part).to_fixed(1)}%")
    print_row(["{work.shape}", "{work.size}"] + times + parts + ["{report.moves}/{report.runs}"])
  })

  if out.to_list()[..work.size] != list { panic("the team's results differ from the plain loop's") }
}

fn main() {
  with loops.Desks = loops.new_desks<Work>() {
    out = Floats(200_000)
    time_starts(out)
    time_rare_runs(out)
    Console.print("\nMicroseconds for each run:")
    print_row([
      "shape", "indexes", "plain", "std", "forgetful", "learned", "balance", "taken", "moves",
    ])
    for size in [1000, 10_000, 200_000] {
      for shape in [Shape.even, :ramp, :hot_spot, :spikes] { compare(out, Work { shape, size }) }
    }
  }
}
