// A simulation in which every time step runs the same loops: a stencil, a sparse matrix times a
// vector, twenty short loops and a search. It prints a checksum, and logs the time of each part.
//
//     simulation [STEPS [THREADS]]

import clock { FineClock }
import loops { Floats, Loop, Options, Span, Team }
import random

const side = 512
const matrix_rows = 50_000
const short_loops = 20
const key_count = 1_000_000

// Row r's entries are those from starts[r] up to starts[r + 1].
data Matrix { starts: List<u32>, columns: List<u32>, values: List<F64> }

// Each step reads one grid and one vector, and writes the other.
data World {
  grids: List<Floats>,
  matrix: Matrix,
  vectors: List<Floats>,
  tracks: List<Floats>,
  keys: List<Int>,
}

type Job = spread(Int) | multiply(Int) | relax(Int) | find_key(Int)

Job is loops.Kernel {
  Data = read World

  fn run(self, world: read World, span: Span) {
    match self {
      :spread(step) => spread(world.grids[step % 2], world.grids[1 - step % 2], step, span)
      :multiply(step) => world.vectors[step % 2].view(span, vector => {
        multiply(world.matrix, vector, world.vectors[1 - step % 2], span)
      })
      :relax(number) => relax(world.tracks[number], number, span)
      :find_key(key) => span.stop_at_first(x => world.keys[x] == key)
    }
  }
}

fn spread(grid: Floats, next: Floats, step: Int, span: Span) {
  (at, size) = (span.y * side + span.from, span.to - span.from)
  cells = grid.items(at - side, at + side + size)
  var out = spread_row(cells[..size], cells[side - 1..side + size + 1], cells[2 * side..])

  // The patch is 114 cells square, which is one cell in twenty.
  (left, top) = (40 + step / 8 % 300, 20 + step / 6 % 350)
  if top <= span.y < top + 114 {
    (from, to) = (left.clamp(span.from, span.to), (left + 114).clamp(span.from, span.to))
    burn(edit out[from - span.from..to - span.from])
  }

  next.write(at, out)
}

fn spread_row(above: [F64], row: [F64], below: [F64]) -> List<F64> {
  require row.size == above.size + 2, below.size == above.size

  List.filled_by(above.size, x => 0.2 * (row[x] + row[x + 1] + row[x + 2] + above[x] + below[x]))
}

// This takes about a hundred times as long for each cell as `spread_row` does.
fn burn(edit cells: [F64]) {
  for _ in 0..400 {
    for edit heat in cells { heat += 0.0001 * (2.0 - heat) * (0.1 + heat) }
  }
}

// A span can be half of a region, so this goes a block at a time.
fn multiply(matrix: Matrix, vector: [F64], product: Floats, span: Span) {
  for from in span.from..span.to by 1024 {
    count = min(1024, span.to - from)
    product.write(from, List.filled_by(count, i => multiply_row(matrix, vector, from + i)))
  }
}

fn multiply_row(matrix: Matrix, vector: [F64], row: Int) -> F64 {
  var sum = 0.0
  for k in Int(matrix.starts[row])..Int(matrix.starts[row + 1]) {
    sum += matrix.values[k] * vector[matrix.columns[k]]
  }

  0.5 * sum + F64(row % 7)
}

// Later indexes cost more. On a plain List, the first track takes about 5 us and the last 100.
fn relax(track: Floats, number: Int, span: Span) {
  slope = (12 + number / 2) * 65_536 / track.size
  var values = track.items(span.from, span.to)
  for i, edit value in values {
    for _ in 0..1 + (((span.from + i) * slope) >> 16) { value = value * 0.999 + 0.01 }
  }

  track.write(span.from, values)
}

fn new_matrix(edit rng: random.Rng) -> Matrix {
  var starts: List<u32> = [0]
  for row in 0..matrix_rows {
    starts.push(starts[row] + u32(max(4, 2000 * 15 / (row + 15))))
  }

  entries = Int(starts[matrix_rows])
  var values = List.filled(entries, 0.0)
  for row in 0..matrix_rows {
    (from, to) = (Int(starts[row]), Int(starts[row + 1]))
    for edit value in values[from..to] { value = 2.0 * rng.float() / F64(to - from) }
  }

  Matrix { starts, values, columns: List.filled_by(entries, _ => u32(rng.below(matrix_rows))) }
}

fn new_grid() -> Floats {
  grid = Floats(side * side)
  for y in 0..side {
    grid.write(y * side, List.filled_by(side, x => 1.0 + F64(x * y % 5) / 8.0))
  }

  grid
}

fn new_world() -> World {
  var rng = random.new(1)
  World {
    grids: List.filled_by(2, _ => new_grid()),
    matrix: new_matrix(edit rng),
    vectors: List.filled_by(2, _ => Floats(matrix_rows)),
    tracks: List.filled_by(short_loops, k => Floats(1000 + 9000 * k / (short_loops - 1))),
    keys: List.filled_by(key_count, x => x * 7919 % 1_000_003),
  }
}

// Runs a part of a step, and adds its time to `nanos`.
fn timed(edit nanos: Int, part: fn()) {
  start = FineClock.nanos()
  part()
  nanos += FineClock.nanos() - start
}

// Returns the sum of the places where the keys were found.
fn run_steps(edit team: Team<Job>, world: World, steps: Int) -> Int {
  var stencil = team.new_loop_2d(1, side - 1, 1, side - 1, grain: side - 2)
  var product = team.new_loop(0, matrix_rows), search = team.new_loop(0, key_count)
  var shorts = world.tracks.map(track => team.new_loop(0, track.size))
  var nanos = [0; 4], places = 0
  for step in 0..steps {
    timed(edit nanos[0], () => team.run(edit stencil, :spread(step)))
    timed(edit nanos[1], () => team.run(edit product, :multiply(step)))
    timed(edit nanos[2], () => {
      for number, edit short in shorts { team.run(edit short, :relax(number)) }
    })

    timed(edit nanos[3], () => {
      key = world.keys[695_000 + step * 37 % 10_000]
      places += team.find(edit search, :find_key(key))?.x else panic("the key is there")
    })
  }

  log_part("stencil", nanos[0], steps, stencil)
  log_part("matrix", nanos[1], steps, product)
  log_part("short loops", nanos[2], steps, shorts[short_loops / 2])
  log_part("search", nanos[3], steps, search)
  places
}

fn log_part(name: Str, nanos: Int, steps: Int, job: Loop) {
  micros = (F64(nanos) / 1000.0 / F64(steps)).to_fixed(1)
  summary = "{job.report()}"
  _ = Stderr.write("{name.pad_end(12)}{micros.pad_start(8)} us a step; {summary.lines()[0]}\n")
}

fn total(floats: Floats) -> F64 {
  var sum = 0.0
  for at in 0..floats.size { sum += floats.get(at) }
  sum
}

fn main() {
  numbers = Env.args().map(arg => arg.to_int() else panic("the arguments are numbers"))
  steps = numbers.get(0) else 2000
  options = Options { threads: numbers.get(1).map(threads => loops.Threads(threads)) }
  world = new_world()
  with loops.Desks = loops.new_desks<Job>() {
    places = loops.with_team(world, options, (edit team: Team<Job>) => {
      run_steps(edit team, world, steps)
    })

    Console.print("grids {world.grids.sum(total)}, vectors {world.vectors.sum(total)}")
    Console.print("tracks {world.tracks.sum(total)}, places {places}")
    Console.print("{world.matrix.values.size} entries in the matrix")
  }
}
