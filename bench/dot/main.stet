// Times a dot product as a plain loop, as blocks that are cut by hand, and as a run with a result.

import clock { FineClock }
import loops { Floats, Largest, Span, Sum, Team }

const hand_block = 1000

data Vectors { a: List<F64>, b: List<F64>, parts: Floats }

fn Vectors.dot(self, from: Int, to: Int) -> Sum {
  var sum = Sum {}
  for x in from..to { sum.add(@a[x] * @b[x]) }
  sum
}

type Job = by_hand | dot | largest

Job is loops.Kernel {
  Data = read Vectors

  fn run(self, vectors: read Vectors, span: Span) {
    match self {
      :by_hand => for k in span.from..span.to {
        end = min((k + 1) * hand_block, vectors.a.size)
        vectors.parts.set(k, vectors.dot(k * hand_block, end).total)
      }
      :dot => span.give(vectors.dot(span.from, span.to))
      :largest => {
        var largest = Largest {}
        for x in span.from..span.to { largest.add(vectors.a[x] * vectors.b[x], x) }
        span.give(largest)
      }
    }
  }
}

// Prints the median time of a call, and what it returns.
fn time(name: Str, call: fn() -> F64) {
  var answer = 0.0
  var times = List.filled_by(3001, _ => {
    start = FineClock.nanos()
    answer = call()
    FineClock.nanos() - start
  })

  times.sort()
  micros = (F64(times[times.size / 2]) / 1000.0).to_fixed(1)
  Console.print("{name.pad_end(8)}{micros.pad_start(8)} us   {answer}")
}

fn compare(size: Size) {
  vectors = Vectors {
    a: List.filled_by(size, i => F64(7919 * i % 10_007 - 5003) / 77.0),
    b: List.filled_by(size, i => 1.0 / F64(1 + i % 1013)),
    parts: Floats(size.ceil_div(hand_block)),
  }

  Console.print("{size.with_commas()} items")

  // It starts at 0. Reading that from an array keeps the compiler from doing the work just once.
  time("plain", () => vectors.dot(Int(vectors.parts.get(0)), size).total)
  loops.with_team(vectors, body: (edit team: Team<Job>) => {
    var blocks = team.new_loop(0, vectors.parts.size)
    time("by hand", () => {
      team.run(edit blocks, :by_hand)
      vectors.parts.to_list().sum()
    })

    var products = team.new_reduction(0, size), peaks = team.new_reduction(0, size)
    time("reduce", () => team.reduce(edit products, :dot, Sum {}, Sum.join).total)
    time("largest", () => {
      team.reduce(edit peaks, :largest, Largest {}, Largest.join).found?.value else 0.0
    })
  })
}

fn main() {
  with loops.Desks = loops.new_desks<Job>() {
    with loops.Parts = loops.new_parts<Sum>(), loops.Parts = loops.new_parts<Largest>() {
      for size in [1000, 20_000, 200_000, 2_000_000] { compare(size) }
    }
  }
}
