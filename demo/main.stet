// Heat spreads over a plate with a burning patch near one edge. A burning cell needs a hundred
// small steps of chemistry for each step of the plate, so an even split would leave most threads
// idle.

import loops { Floats, Span, Team }

// What every run shares. Each step reads one of the two grids and writes the other.
data Plate { side: Int, grids: [Floats] }

// The two loops of this program, with what changes from run to run.
type Job = advance(Int) | find_hotter(Int, F64)

Job is loops.Kernel {
  Data = Plate

  fn run(self, plate: Plate, span: Span) {
    match self {
      :advance(step) => advance(plate, step, span)
      :find_hotter(step, limit) => {
        row = plate.cells(step, span.y, span.from, span.to)
        span.stop_at_first(x => row[x - span.from] > limit)
      }
    }
  }
}

// Returns part of a row, as it is before a step.
fn Plate.cells(self, step: Int, y: Int, from: Int, to: Int) -> List<F64> {
  @grids[step % 2].items(y * @side + from, y * @side + to)
}

fn advance(plate: Plate, step: Int, span: Span) {
  above = plate.cells(step, span.y - 1, span.from, span.to)
  row = plate.cells(step, span.y, span.from - 1, span.to + 1)
  below = plate.cells(step, span.y + 1, span.from, span.to)
  next = List.filled_by(span.to - span.from, i => {
    react(plate.side, span.from + i, span.y, (row[i] + row[i + 2] + above[i] + below[i]) / 4.0)
  })

  plate.grids[(step + 1) % 2].write(span.y * plate.side + span.from, next)
}

fn react(side: Int, x: Int, y: Int, start: F64) -> F64 {
  var heat = start
  if (x - side / 2).pow(2) + (y - side / 5).pow(2) < (side / 8).pow(2) {
    for _ in 0..100 { heat += 0.0001 * (1.0 - heat) * (0.1 + heat) }
  }

  heat
}

// Returns the first cell that's hotter than 0.5 at the end.
fn burn(plate: Plate, steps: Int, options: loops.Options) -> loops.Point? {
  loops.with_team(plate, options, (edit team: Team<Job>) => {
    var inside = team.new_loop_2d(1, plate.side - 1, 1, plate.side - 1)
    for step in 0..steps {
      team.run(edit inside, :advance(step))
      if step == 0 or step == steps / 10 or step == steps - 1 {
        Console.print("{inside.report()}\nNext regions: {inside.boundaries()}\n")
        inside.clear_report()
      }
    }

    // A search has other costs, so it gets a loop of its own.
    var search = team.new_loop_2d(0, plate.side, 0, plate.side)
    team.find(edit search, :find_hotter(steps, 0.5))
  })
}

fn new_grids(side: Int) -> List<Floats> { List.filled_by(2, _ => Floats(side * side)) }

fn main() {
  with loops.Desks = loops.new_desks<Job>() {
    grids = new_grids(256)
    match burn(Plate { side: 256, grids }, 2000, loops.Options {}) {
      some(cell) => Console.print("The first cell above 0.5 is at ({cell.x}, {cell.y}).")
      none => Console.print("No cell is above 0.5.")
    }
  }
}
