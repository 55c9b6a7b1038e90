// What each thread does in a run, whether it's the caller or a helper.

import clock { FineClock }
import ./profile { least_chunk_nanos }
import ../kernels { Kernel, Runner, Span }
import ../loops { Desks }
import ./area { Count, Step }
import ./chunks { End, Pace, Split, Stretch }
import ./orders { Order, Sample, Tally }
import ./tempo { LeftOff, Tempo }
import ./trail { overlap }

// A run that's predicted to be cheap and lasts this long has probably turned out to be dear.
const patience = 20us

type Worker<K: Kernel> {
  order: Order<K>,
  thread: Int,
  // For each region, how fast its last chunk from there went, if it has had one.
  paces: List<Pace?>,
  tally: Tally = Tally {},
  // This is none until it has had a chunk.
  left_off: LeftOff? = none,
  // The position of each index that it has given to the kernel, in turn.
  given: ProofOnly<List<Int>> = proof_only([]),
}

// Runs the thread's own region, and then helps with the others until nothing is left. Returns false
// if there was no run to join.
pub fn take_part<K: Kernel>(data: K.Data, thread: Int, threads: Int) -> Bool {
  order = Desks<K>.join(thread) else return false
  var worker = Worker<K> { order, thread, paces: List.filled(threads, none) }
  worker.run_own(data)
  if worker.should_help(threads) {
    while worker.busiest(threads) is some(owner) {
      if worker.take_chunk(owner, :back) is some(split) {
        worker.run_chunk(data, owner, split.chunk)
      }
    }
  }

  Desks<K>.leave(thread, take worker.tally)
  worker.order.run.reach(thread, :finished)
  true
}

fn Worker.run_own(edit self, data: K.Data) {
  while @take_chunk(@thread, :front) is some(split) {
    is_last = split.rest.size() == 0
    if is_last { @order.run.reach(@thread, :emptied) }
    @run_chunk(data, @thread, split.chunk)
    if is_last { return }
  }

  @order.run.reach(@thread, :emptied)
}

fn Worker.take_chunk(edit self, owner: Int, end: End) -> Split? {
  limit = @limit()
  Desks<K>.take_chunk(owner, end, limit, @order.guide(), @paces[owner])
}

// In a run that's as cheap as predicted, helpers would only get in each other's way at a late one's
// desk. So they first give the caller a moment to finish, which it does once no work is left.
fn Worker.should_help(self, threads: Int) -> Bool {
  @thread == 0
    or @order.plan.profile.end().cost > threads * least_chunk_nanos
    or not @order.run.spin_for(0, patience)
}

// Returns the first step that doesn't have to run.
fn Worker.limit(edit self) -> Step {
  // That's the first with no index below the stop, as far as this thread knows.
  claim every step: Step {
    (step < result)
      == (@order.plan.area.position_of(step) < min(@order.stop.known, @order.plan.area.size))
  }

  area = @order.plan.area
  area.steps_below(min(@order.stop.limit(), area.size))
}

// Returns the other thread whose region has the most predicted work left, if any has some.
fn Worker.busiest(edit self, threads: Int) -> Int? {
  limit = @limit()
  var busiest: Int? = none, most = (0, 0)
  for offset in 1..threads {
    // Each thread starts with the next, so that they don't all queue at one lock.
    owner = (@thread + offset) % threads
    if @order.run.has_reached(owner, :emptied) { continue }
    left = Desks<K>.left(owner).below(limit)
    if left.size() == 0 { continue }
    load = (@order.plan.profile.cost_between(left.from, left.to), left.size())
    if load > most { (busiest, most) = (owner, load) }
  }

  busiest
}

// Runs a chunk of a thread's region.
fn Worker.run_chunk(edit self, data: K.Data, owner: Int, chunk: Stretch) {
  spec start_at = (old @order.plan.area).position_of(chunk.from)
  spec end_at = (old @order.plan.area).position_of(chunk.to)
  claim has_given(old self, self, start_at, end_at)

  // The tally has the chunk and its indexes, as taken if and only if they're another thread's.
  claim every end: Count {
    size = overlap(start_at, end_at, end)
    @tally.own.trail.below(end) == (old @tally.own.trail).below(end) + size * Int(owner == @thread)
      and @tally.taken.trail.below(end)
        == (old @tally.taken.trail).below(end) + size * Int(owner != @thread)
  }

  claim @tally.own.chunks == old @tally.own.chunks + Int(owner == @thread)
  claim @tally.taken.chunks == old @tally.taken.chunks + Int(owner != @thread)

  (from, to) = (@order.plan.area.position_of(chunk.from), @order.plan.area.position_of(chunk.to))
  start = FineClock.nanos()
  var tempo = Tempo.for_chunk(from, start, @left_off)
  @run_steps(data, from, to, edit tempo)
  nanos = FineClock.nanos() - start
  @left_off = LeftOff { position: to, tempo }

  // The range's last step may be short, so only whole ones show the pace.
  steps = (to - from) / @order.plan.area.stride
  untried_steps =
    Stretch { from: chunk.from, to: chunk.from + steps }.count_from(@order.untried_from)
  @paces[owner] = Pace { steps, nanos, untried_steps }
  if @order.is_recording {
    @tally.samples.push(Sample { cell: @order.plan.profile.cell_of(chunk.from), nanos })
  }

  edit done = if owner == @thread { @tally.own } else { @tally.taken }
  done.chunks += 1
  done.trail.add(from, to)
  done.nanos += nanos
}

// Runs a block at a time if the loop has blocks, and otherwise all of the positions together.
fn Worker.run_steps(edit self, data: K.Data, start: Count, end: Count, edit tempo: Tempo) {
  proved require end <= @order.plan.area.size
  proved require @order.plan.area.is_edge(start) and @order.plan.area.is_edge(end)
  claim has_given(old self, self, start, end)
  claim @order.plan.area == old @order.plan.area

  area = @order.plan.area
  var position = start
  while position < min(end, @order.stop.known) {
    invariant @order.plan.area == area and start <= position <= max(start, end)
    invariant area.is_edge(position)
    invariant has_given(old self, self, start, position)

    next = if area.has_blocks { position + min(area.stride, end - position) } else { end }
    @run_rows(data, position, next, edit tempo)
    position = next
  }
}

fn Worker.run_rows(edit self, data: K.Data, start: Count, end: Count, edit tempo: Tempo) {
  proved require end <= @order.plan.area.size

  // A loop with blocks is given just one whole block, so its spans never depend on the chunk.
  proved require not @order.plan.area.has_blocks or @order.plan.area.is_step(start, end)
  claim has_given(old self, self, start, end)
  claim @order.plan.area == old @order.plan.area

  area = @order.plan.area
  var position = start, limit = @order.stop.known
  var point = area.point_at(position)
  while position < min(end, limit) {
    invariant start <= position <= max(start, end)
      and @given == old @given + range_list(start, position)
    invariant if position < end {
      area.has(point.x, point.y) and area.position_at(point.x, point.y) == position
    }

    size = min(area.width - (point.x - area.corner.x), end - position)
    tempo.start_span(position, @order.run, @thread)
    runner = Runner { run: @order.run, thread: @thread, stop: @order.stop, tempo }
    @run_span(data, Span.at(point, size, position, runner))
    limit = @order.stop.limit()
    tempo.end_span((limit - position).clamp(0, size))
    position += size
    point.x = area.corner.x
    point.y += 1
  }
}

inline fn Worker.run_span(edit self, data: K.Data, span: Span) {
  // A span has some of the range's indexes, in one row, and knows where they are in row order.
  proved require span.from < span.to and span.thread == @thread
  proved require @order.plan.area.has(span.from, span.y)
    and @order.plan.area.has(span.to - 1, span.y)
  proved require span.position == @order.plan.area.position_at(span.from, span.y)

  @given = proof_only(@given + range_list(span.position, span.position + span.to - span.from))
  @order.kernel.run(data, span)
}

// In the meantime, the kernel was given the positions from `start` on, once each and in order. They
// reach `end`, unless the thread knows of a stop at or below the first that was left out.
spec fn has_given<K: Kernel>(before: Worker<K>, after: Worker<K>, start: Int, end: Int) -> Bool {
  reached = start + after.given.size - before.given.size
  after.given == before.given + range_list(start, reached)
    and min(end, after.order.stop.known) <= reached <= max(start, end)
}
