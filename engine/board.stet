// What a team's threads share: the plan of the current loop, what's left of each region, where
// the run has been stopped, and how long the work took.

import shared_memory { Words }
import ./area { Area, Count }
import ./chunks { End, Stretch }
import ./gate { Gate, spacing }
import ./packing { read, size_of, write }
import ./profile { Edge, Profile, most_cells }
import ./regions { Regions }

// All that a thread needs to know about a loop in order to take chunks of it.
pub data Plan { area: Area, profile: Profile }

// What one thread did in a run. It goes on the thread's desk, after what's left of its region,
// and fills it. `taken` is the work that came from other threads' regions.
pub data Tally { own: Work = Work {}, taken: Work = Work {} }

pub data Work { chunks: Count = 0, indexes: Count = 0, nanos: Count = 0 }

pub fn Tally.nanos(self) -> Int { @own.nanos + @taken.nanos }

pub type Board { pub readonly gate: Gate, plan_words: Words, cell_times: Words, stop: Words }

// The stop is the lowest position at which a kernel has stopped this run, or else this, which is
// past every position. Threads read it all the time, so it's only written when it changes.
const no_stop = Int.max_value()

// Returns none if the system refuses the memory.
pub fn Board.new(take gate: Gate) -> Board? {
  cells = most_cells(gate.threads)
  board = Board {
    gate,
    plan_words: try shared_memory.new_words(edge_at(cells + 1)),
    cell_times: try shared_memory.new_words(cells),
    stop: try shared_memory.new_words(spacing),
  }

  board.stop.set(0, u64(no_stop))
  board
}

// A plan is laid out as its area, the number of edges, and the edges.
fn edge_at(index: Int) -> Int { size_of<(Area, Int)>() + index * size_of<Edge>() }

// Only call this between runs.
pub fn Board.post_plan(self, plan: Plan) {
  write(@plan_words, 0, (plan.area, plan.profile.edges.size))
  for i, edge in plan.profile.edges { write(@plan_words, edge_at(i), edge) }
}

pub fn Board.read_plan(self) -> Plan {
  (area, edge_count) = read<(Area, Int)>(@plan_words, 0)
  edges = List.filled_by(edge_count, i => read<Edge>(@plan_words, edge_at(i)))
  Plan { area, profile: Profile { edges } }
}

// Gives each thread its whole region. Only call this between runs.
pub fn Board.deal(self, regions: Regions) {
  for thread in 0..@gate.threads {
    region = Stretch { from: regions.bounds[thread], to: regions.bounds[thread + 1] }
    @gate.words.set_soon(@gate.desk_at(thread), region.to_word())
  }
}

// Takes a chunk of a thread's region, or returns none if nothing is left of it. What's left only
// shrinks during a run, so if its word is unchanged, no other thread has taken any.
pub fn Board.take_chunk(self, plan: Plan, owner: Int, end: End) -> Stretch? {
  at = @gate.desk_at(owner)
  loop {
    word = @gate.words.get(at)
    left = @still_needed(plan, Stretch.from_word(word))
    if left.size() == 0 { return none }
    split = left.split(end, plan.profile)
    if @gate.words.compare_swap(at, word, split.rest.to_word()) { return split.chunk }
  }
}

// Returns the thread whose region has the most predicted work left, or none if all are empty.
pub fn Board.busiest(self, plan: Plan) -> Int? {
  var busiest: Int? = none, most = (0, 0)
  for owner in 0..@gate.threads {
    left = @still_needed(plan, Stretch.from_word(@gate.words.get(@gate.desk_at(owner))))
    if left.size() == 0 { continue }
    load = (plan.profile.cost_between(left.from, left.to), left.size())
    if load > most { (busiest, most) = (owner, load) }
  }

  busiest
}

// Leaves out the steps that start at the stop or later. The stop only falls, so they'll never be
// needed again in this run.
fn Board.still_needed(self, plan: Plan, stretch: Stretch) -> Stretch {
  stop = @stop_position()
  if stop == no_stop { stretch } else { stretch.below(plan.area.steps_below(stop)) }
}

pub inline fn Board.stop_position(self) -> Int { Int(@stop.get(0)) }

// Lowers the stop to this position, unless another thread has already put it lower.
pub fn Board.stop_at(self, position: Count) {
  loop {
    stop = @stop_position()
    if stop <= position or @stop.compare_swap(0, u64(stop), u64(position)) { return }
  }
}

// Returns where the last run was stopped, if it was, and clears that. Only call this between runs.
pub fn Board.take_stop(self) -> Count? {
  stop = @stop_position()
  if stop == no_stop { return none }
  @stop.set_soon(0, u64(no_stop))
  stop
}

pub fn Board.add_cell_time(self, cell: Int, nanos: Count) { _ = @cell_times.add(cell, u64(nanos)) }

// Returns the time that each cell has taken, and clears it. Only call this between runs.
pub fn Board.take_cell_times(self, plan: Plan) -> List<Count> {
  List.filled_by(plan.profile.cell_count(), cell => {
    nanos = Count(Int(@cell_times.get(cell)))
    @cell_times.set_soon(cell, 0)
    nanos
  })
}

pub fn Board.post_tally(self, thread: Int, tally: Tally) {
  write(@gate.words, @gate.desk_at(thread) + 1, tally)
}

// Returns what a thread did in the run that has just ended.
pub fn Board.tally(self, thread: Int, run: u64) -> Tally {
  if thread > 0 and not @gate.took_part(thread, run) { return Tally {} }
  read<Tally>(@gate.words, @gate.desk_at(thread) + 1)
}
