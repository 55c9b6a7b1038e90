import ../loops { new_desks }
import ./area { Area }
import ./chunks { Stretch }
import ./orders { Plan, Work }
import ./profile { Edge, with_edges }
import ./progress { Run }
import ./stops { StopView, stop_at }
import ./trail { trail_of }

// Writes down its spans in the order that they run.
data Trace {}

Trace is Kernel {
  Data = ()

  fn run(self, _data: (), span: Span) { Spans.add(span.from, span.to) }
}

locked port Spans = SpanList { add, all }

type SpanList { spans: List<(Int, Int)> = [] }

fn SpanList.add(edit self, from: Int, to: Int) { @spans.push((from, to)) }

fn SpanList.all(self) -> List<(Int, Int)> { @spans }

with Desks = new_desks<Trace>(), Spans = SpanList {}

// Thread 1 has the most steps, at 10 us each, and thread 2 has the most work, at 25 us each.
const edges: List<Edge> = [
  Edge { step: 0, cost: 0 },
  Edge { step: 1, cost: 10_000 },
  Edge { step: 7, cost: 70_000 },
  Edge { step: 10, cost: 145_000 },
]

// The whole loop is predicted to take `nanos`.
fn invite(thread: Int, nanos: Count = 145_000) {
  profile = with_edges(edges.map(edge => Edge { ..edge, cost: edge.cost * nanos / 145_000 }))
  plan = Frozen.of(Plan { area: Area(0, 10, 0, 1), profile })
  region = Stretch { from: edges[thread].step, to: edges[thread + 1].step }
  order = Order {
    kernel: Trace {},
    plan,
    run: Run { number: 0 },
    stop: StopView(),
    is_recording: false,
    untried_from: 10,
  }

  Desks<Trace>.invite(thread, region, order)
}

test "a thread runs its own region, and then always helps the one with the most work left" {
  for thread in 0..3 { invite(thread) }
  expect take_part<Trace>((), 0, 3)
  expect Spans.all() == [(0, 1), (9, 10), (4, 7), (8, 9), (3, 4), (7, 8), (2, 3), (1, 2)]
}

test "a helper can't join a run once it has been collected" {
  invite(1)
  expect Desks<Trace>.collect(1) == Tally {}
  expect not take_part<Trace>((), 1, 3)
  expect Spans.all().is_empty()
}

test "a helper that's early for a run doesn't find what a stopped one left" {
  invite(2)
  _ = Desks<Trace>.collect(2)
  invite(1)
  expect take_part<Trace>((), 1, 3)
  expect Spans.all().all(((from, to)) => 1 <= from and to <= 7)
}

test "a thread says when its region is empty, and when it has left its tally" {
  invite(1)
  run = Run { number: 0 }
  expect not run.has_reached(1, :emptied)
  expect take_part<Trace>((), 1, 3)
  expect run.has_reached(1, :finished) and not run.has_reached(2, :emptied)

  // That's no news about the next run.
  expect not Run { number: 1 }.has_reached(1, :emptied)
}

test "every thread takes from other regions, however cheap the loop is predicted to be" {
  (thread, nanos) = (each(0, 1), each(0, 9000, 9001))
  for owner in 0..3 { invite(owner, nanos) }
  expect take_part<Trace>((), thread, 3)
  expect Spans.all().sum(((from, to)) => to - from) == 10
}

test "in a loop of at most 3 us for each thread, a helper leaves once the caller has finished" {
  nanos = each(9000, 9001)
  for owner in 1..3 { invite(owner, nanos) }
  Run { number: 0 }.reach(0, :finished)
  expect take_part<Trace>((), 1, 3)

  // A real caller wouldn't have left this work. It's here to show whether the helper looks.
  expect Spans.all().any(((from, _)) => from >= 7) == (nanos > 9000)
}

test "a thread tries each cheap region with one chunk, and then takes the rest of it" {
  for owner in 0..3 { invite(owner, 0) }
  expect take_part<Trace>((), 0, 3)
  expect Spans.all() == [(0, 1), (6, 7), (1, 6), (9, 10), (7, 9)]
}

test "no chunk is taken from past a stop, and the tally has just what was run" {
  for thread in 0..3 { invite(thread) }
  stop_at(3)
  expect take_part<Trace>((), 1, 3)
  expect Spans.all() == [(1, 2), (2, 3), (0, 1)]
  expect Desks<Trace>.collect(1) == Tally {
    own: Work { chunks: 2, trail: trail_of(1, 3) },
    taken: Work { chunks: 1, trail: trail_of(0, 1) },
  }
}
