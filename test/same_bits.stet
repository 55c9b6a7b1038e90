// Checks on real threads that a result has the same bits as a plain loop that groups as README.md
// says, whatever the timing, the number of threads, what the loop has learned or where its end has
// been.

import loops { Options, Reduction, Span, Sum, Team }
import random
import tasks
import ./helpers { check }

const size = 200_000

data Vectors { a: List<F64>, b: List<F64> }

fn Vectors.dot(self, from: Int, to: Int) -> F64 {
  var total = 0.0
  for x in from..to { total += @a[x] * @b[x] }
  total
}

// This is the dot product of the first `count` items.
fn plain_dot(vectors: Vectors, count: Int) -> F64 {
  block = size / 256
  var parts = List.filled_by(count.ceil_div(block), k => {
    vectors.dot(k * block, min((k + 1) * block, count))
  })

  while parts.size > 1 {
    parts = parts.chunks(2).map(pair => if pair.size == 2 { pair[0] + pair[1] } else { pair[0] })
  }

  0.0 + parts[0]
}

type Job =
  | dot
  // Spans in the first tenth of the range take a millisecond or more.
  | dear_start
  // The first helper is held up in each of its spans.
  | slow_helper
  // Matches every 1,000th index from this one on.
  | search(Int)

Job is loops.Kernel {
  Data = read Vectors

  fn run(self, vectors: read Vectors, span: Span) {
    if (self is :dear_start and span.from < size / 10)
        or (self is :slow_helper and span.thread == 1) {
      _ = tasks.sleep(1ms)
    }

    var sum = Sum {}
    if self is :search(first) {
      span.stop_at_first(x => {
        sum.add(vectors.a[x] * vectors.b[x])
        x >= first and (x - first) % 1000 == 0
      })
    } else {
      for x in span.from..span.to { sum.add(vectors.a[x] * vectors.b[x]) }
    }

    span.give(sum)
  }
}

fn check_runs(edit team: Team<Job>, edit job: Reduction, kernel: Job, runs: Int, plain: F64) {
  for _ in 0..runs {
    sum = team.reduce(edit job, kernel, Sum {}, Sum.join)
    check(sum.total.bits() == plain.bits(), "{kernel} on {team.threads} threads has the same bits")
  }
}

fn check_dot(edit team: Team<Job>, plain: F64) {
  var job = team.new_reduction(0, size)
  check_runs(edit team, edit job, :dot, 1000, plain)
  check_runs(edit team, edit job, :slow_helper, 3, plain)

  // The helpers fall asleep between these, and so are late.
  for _ in 0..10 {
    _ = tasks.sleep(2ms)
    check_runs(edit team, edit job, :dot, 1, plain)
  }

  var learner = team.new_reduction(0, size)
  even = learner.boundaries()
  check_runs(edit team, edit learner, :dear_start, 10, plain)
  check(team.threads is 1 | 256 or learner.boundaries() != even, "dear indexes move the boundaries")
  check_runs(edit team, edit learner, :dot, 10, plain)
}

fn check_moves(edit team: Team<Job>, plain: F64) {
  var job = team.new_reduction(0, 1000), rng = random.new(team.threads)
  for _ in 0..50 {
    job.move_end(rng.below(size))
    _ = team.reduce(edit job, :dot, Sum {}, Sum.join)
    job.move_end(size)
    check_runs(edit team, edit job, :dot, 1, plain)
  }
}

fn check_searches(edit team: Team<Job>, vectors: Vectors) {
  var job = team.new_reduction(0, size), rng = random.new(team.threads)
  for _ in 0..200 {
    first = rng.below(size)
    (found, sum) = team.find_and_reduce(edit job, :search(first), Sum {}, Sum.join)
    check(found?.x == first, "the lowest match is found")
    check(sum.total.bits() == plain_dot(vectors, first + 1).bits(), "a search has the same bits")
  }
}

fn main() {
  vectors = Vectors {
    a: List.filled_by(size, i => F64(7919 * i % 10_007 - 5003) / 77.0),
    b: List.filled_by(size, i => 1.0 / F64(1 + i % 1013)),
  }

  plain = plain_dot(vectors, size)
  check((plain + 71.18514542641).abs() < 1e-9, "the dot product is right")
  check(plain != vectors.dot(0, size), "another grouping would show")
  with loops.Desks = loops.new_desks<Job>(), loops.Parts = loops.new_parts<Sum>() {
    for threads in [1, 2, 3, 4, 8, 256] {
      loops.with_team(vectors, Options { threads, spin: 5us }, (edit team: Team<Job>) => {
        check_dot(edit team, plain)
        check_moves(edit team, plain)
        check_searches(edit team, vectors)
      })
    }
  }
}
