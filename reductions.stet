// Loops that return a result. Each thread has a *tray* with its own lock, where its kernel leaves
// a part for each span, and the caller joins what's on the trays once the run has ended.
//
// Parts don't go through the desks, whose type is fixed for the life of a team. So each type of
// result has its own trays, and a loop with no result pays nothing for them.

part of loops

// A loop that returns a result. It's run in blocks that no run changes, so that its parts are
// grouped in the same way every time. Otherwise it's like a `Loop`.
pub type Reduction { job: Loop }
  claim @job.plan.area.has_blocks and @job.shape.blocks is not none

// Returns a reduction over x in `from..to`. `block` is how many indexes are worked out together. It
// affects rounding, and how finely the work can be shared. README.md gives the default.
pub fn Team.new_reduction(
  self,
  from: Int,
  to: Int,
  grain: Grain = 1,
  block: Grain? = none,
) -> Reduction {
  claim every x: Int {
    every y: Int {
      result.job.plan.area.has(x, y) == (from <= x < to and y == 0)
    }
  }

  // The team has no say in the blocks, and they're whole grains.
  claim result.job.plan.area == Area(from, to, 0, 1, grain).in_blocks(grain, block)
  claim result.job.plan.area.stride % grain == 0
  claim result.job.shape == Shape { start: from, grain, blocks: Blocks { size: block } }

  shape = Shape { start: from, grain, blocks: Blocks { size: block } }
  Reduction { job: Loop.over(shape, to, @threads) }
}

// Returns a reduction over x in `x_from..x_to` and y in `y_from..y_to`, in row order.
pub fn Team.new_reduction_2d(
  self,
  x_from: Int,
  x_to: Int,
  y_from: Int,
  y_to: Int,
  grain: Grain = 1,
  block: Grain? = none,
) -> Reduction {
  claim every x: Int {
    every y: Int {
      result.job.plan.area.has(x, y) == (x_from <= x < x_to and y_from <= y < y_to)
    }
  }

  // The team has no say in the blocks, and they're whole grains.
  claim result.job.plan.area == Area(x_from, x_to, y_from, y_to, grain).in_blocks(grain, block)
  claim result.job.plan.area.stride % grain == 0
  claim result.job.shape == Shape {
    start: y_from,
    columns: Columns { from: x_from, to: x_to },
    grain,
    blocks: Blocks { size: block },
  }

  columns = Columns { from: x_from, to: x_to }
  shape = Shape { start: y_from, columns, grain, blocks: Blocks { size: block } }
  Reduction { job: Loop.over(shape, y_to, @threads) }
}

// Moves the end as a `Loop` does. The blocks become those of a new reduction over the new range, so
// a result doesn't depend on where the end has been.
pub fn Reduction.move_end(edit self, to: Int) {
  claim @job.shape == old @job.shape and @job.plan.area == @job.shape.up_to(to)

  @job.move_end(to)
}

pub fn Reduction.boundaries(self) -> List<Int> { @job.boundaries() }

pub fn Reduction.report(self) -> read Report { @job.report() }

pub fn Reduction.clear_report(edit self) { @job.clear_report() }

// Runs a kernel that calls `Span.give` once for each span, and returns `start` with all of those
// parts joined to it, in row order. `join` adds a later part to an earlier one.
pub fn Team.reduce<K: Kernel, R: Copy + Owned>(
  edit self,
  edit job: Reduction,
  kernel: K,
  take start: R,
  take join: fn(edit R, R),
) -> R uses Desks, FineClock, Parts, ProcessCounters, Stops, tasks {
  @find_and_reduce(edit job, kernel, start, join).1
}

// Returns what `find` and `reduce` both would. The result has the parts of the spans up to and
// including the one with the lowest match, or all of them if nothing matches.
pub fn Team.find_and_reduce<K: Kernel, R: Copy + Owned>(
  edit self,
  edit job: Reduction,
  kernel: K,
  take start: R,
  take join: fn(edit R, R),
) -> (Point?, R) uses Desks, FineClock, Parts, ProcessCounters, Stops, tasks {
  // No run changes the blocks.
  claim job.job.plan.area == old job.job.plan.area

  area = job.job.plan.area
  for thread in 0..@threads { Parts<R>.open(thread, Pile<R>.new(area.stride, join)) }
  found = @find(edit job.job, kernel)

  var value = start
  if gather(area, found, @threads, join) is some(all) { join(edit value, all) }
  (found, value)
}

// Empties the trays, and joins their parts up to the match.
fn gather<R: Copy + Owned>(
  area: Area,
  found: Point?,
  threads: Int,
  take join: fn(edit R, R),
) -> R? {
  // A plain loop would have run every index, or else those up to and including the match.
  spec plain = if found is some(at) { area.position_at(at.x, at.y) + 1 } else { area.size }
  claim before join_all<R>(_, given, block, _) { given == plain and block == area.stride }

  var parts = List<Part<R>>()
  for thread in 0..threads { parts.append(Parts<R>.close(thread)) }
  needed = found.map(at => area.count_before(at) + 1) else area.size
  join_all(parts, needed, area.stride, join)
}

pub port Parts<R: Copy + Owned> {
  // Starts a run that wants parts of this type.
  internal open(thread: Int, take pile: Pile<R>)
  internal add(thread: Int, take part: Part<R>)
  internal close(thread: Int) -> List<Part<R>>
}

pub locked type Tray<R: Copy + Owned> {
  pile: Pile<R>? = none,
  // If neighboring trays shared a cache line, handing in a part would take three times as long.
  padding: [Int; 8] = [0; 8],
}

// Returns what a team needs for results of one type. Provide it around `with_team`, once for each
// type, as in `with loops.Parts = loops.new_parts<Sum>() { … }`.
pub fn new_parts<R: Copy + Owned>() -> List<Tray<R>> {
  List.filled_by(cores.most_threads + 1, _ => Tray<R> {})
}

pub Tray<R> is Parts<R> {
  fn open(edit self, _thread: Int, take pile: Pile<R>) { @pile = pile }

  fn add(edit self, _thread: Int, take part: Part<R>) {
    if edit @pile is some(pile) { pile.add(part) }
  }

  fn close(edit self, _thread: Int) -> List<Part<R>> {
    (@pile.take() else panic("a tray is opened before each run")).into_parts()
  }
}
