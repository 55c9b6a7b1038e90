# loops

Parallel loops that remember, for Stet programs that run the same uneven loop many times. A team of threads stays up between runs. Each loop keeps a small profile of where its time goes, and gives each thread the same region of about equal cost every time. A thread that finishes early takes shrinking chunks from the end of the busiest region.

## Using it
Add the package, and then write `trusted` at the end of its line in your package.stet. Stet asks that of any package that starts threads.

    stet add PATH/TO/THIS/FOLDER local/loops

```stet
import local/loops { Floats, Span, Team }

// A kernel holds the small values that change between runs. Here it has a case for each loop.
type Job = fill(F64) | find_above(F64)

Job is loops.Kernel {
  Data = read Floats  // What every run shares. For several things, use a record of borrows.

  fn run(self, sums: read Floats, span: Span) {
    match self {
      :fill(scale) => for x in span.from..span.to {
        var sum = 0.0
        for k in 1..=x { sum += scale / F64(k) }  // Later indexes cost more.
        sums.set(x, sum)
      }
      :find_above(limit) => span.stop_at_first(x => sums.get(x) > limit)
    }
  }
}

fn main() {
  sums = Floats(2000)
  with loops.Desks = loops.new_desks<Job>() {
    loops.with_team(sums, body: (edit team: Team<Job>) => {
      var filling = team.new_loop(0, sums.size)
      for step in 1..=1000 { team.run(edit filling, :fill(F64(step))) }
      Console.print("{filling.report()}")

      var search = team.new_loop(0, sums.size)
      if team.find(edit search, :find_above(7000.0)) is some(at) { Console.print("{at.x}") }  // 616
    })
  }
}
```

demo/main.stet has a loop of two dimensions. To run it: `stet build demo/main.stet -o tmp/demo && tmp/demo`. bench/simulation/main.stet has a stencil, a sparse matrix and a search, written for speed.

| Call | What it does |
|-|-|
| `new_desks<K>()` | Returns the provider of `loops.Desks`, through which a team passes kernels of type K to its threads. |
| `with_team(data, options, body)` | Starts a team for the length of `body`, and returns what that does. The calling thread is one of the team. It fails with `NoThread` if the system refuses a thread. |
| `Options { threads, spin }` | From 1 to 256 threads, by default one for each core, and how long an idle one stays awake, by default 500 µs. |
| `team.new_loop(from, to, grain)`, `team.new_loop_2d(x_from, x_to, y_from, y_to, grain)` | Makes a `Loop`, which holds what's learned. Ends are left out, as in a `for`. It's only cut at multiples of `grain`, which is 1 by default. |
| `team.run(edit job, kernel)` | Runs every index once, and returns when all are done. |
| `team.find(edit job, kernel)` | The same, and returns the lowest `Point` at which the kernel stopped the loop, if it did. |
| `span.from`, `to`, `y`, `thread` | The part of one row that the kernel is to run, and which thread it's on. |
| `span.stop_at_first(matches)` | Tests each x, and stops the loop at the first match. Lower indexes all still run. Higher ones may have. |
| `job.report()`, `job.clear_report()` | Totals for the runs so far, which can be printed. `balance()` is the average thread's time over the busiest one's, and `changed_hands()` is the part of the time that went on another thread's region. |
| `job.boundaries()` | Where the next run's regions start and end, counted from the start of the range. |
| `Floats(size)` | An array that kernels can write, with `get`, `set` and `to_list`. For other results, a kernel can call a locked port of yours. |
| `floats.items(from, to)`, `read(start, edit into)`, `write(start, items)` | Copies a stretch to a new list, to your own, or back. |
| `floats.view(span, all => …)` | Lends a kernel the whole array as a slice. Each thread copies it once in a run, so it may not show what that same run writes. |

- A kernel is copied to each thread on every run, so keep large things in its `Data`. It can't fail, and a panic in it ends the program.
- Call `with_team` from `main`'s own task, and have one team at a time. Its body can't change the variables around it, so return what you need.
- Which thread runs an index can vary. For a sum that's the same every time, store a part for each row or index, and add those up after the run.
- Each call on a `Floats` takes a lock, which costs 30 ns or more, so `get` and `set` only suit a dear kernel like the one above. A cheap one is ten times as fast if it fetches its stretch with `items`, computes in that list and stores it with `write`. A span can be half of a region, so go a block at a time if it's long.
- To read an array in scattered order, as a sparse matrix reads its vector, use `view`. It costs a copy of the array for each thread, until the team ends. Data that no kernel writes is best kept in a plain List.
- If the kernel is vectorized, set a `grain`, such as the width of a row.
- Your tests need only the same `with` line. They run the team on simulated threads and time.

## Speed
These times are from a virtual machine with four cores, whose speed varies by half from one hour to the next.
- An empty loop starts and ends in 2.5 to 3 µs.
- The simulation's 2,000 steps, of 23 loops each, take about 2.9 s and 24 MB. That's 3 to 4 times as fast as one thread. Written with `get` and `set` for its matrix and short loops, it takes 20 s.
- A search whose test is one comparison is vectorized, and its four threads get through 700,000 keys in 60 to 90 µs.
- The demo has a balance of 98%. About 3% of its work changes hands, against 30% in its first run.

Remembering pays most on uneven loops of tens of microseconds. On even loops, and on much longer ones, std's parallel loops are about as fast or faster. bench/main.stet compares them on your machine.

## What's proved, and what's only tested
Proved:
- Regions lie end to end, with no gap or overlap, from the first step of a loop's profile to its last. That the profile covers the whole range is only tested. (A step is a grain of indexes, or several in a very long range.)
- The rule that moves boundaries either leaves them exactly as they were, or makes every predicted share shorter than the longest one before. The predictions themselves are only tested, as is that boundaries do move when it pays.
- Cutting a chunk from a region puts each of the remaining steps in either the chunk or what's left, and never both, and the chunk isn't empty.
- Cutting off what's left at a stop keeps exactly the steps below the cut.

Nothing about how threads interleave is proved. So these are only tested, with simulated orders of threads, and with teams of up to 256 real ones in test/real_threads.stet:
- Every index runs exactly once unless the loop is stopped, and none runs after its run has returned.
- A search returns the lowest match, and every index below that has run exactly once.
- A run ends even if helpers are asleep, late or canceled.
- A run sees all that was written to a `Floats` before it, through a view too.

Turning steps into rows of indexes, learning the costs and the report are tested on generated inputs or simulated time. `Floats`, searches and the simulation are compared with plain lists and loops.

Checked as the program runs, with a panic: that a range's size fits in an Int, that a `Loop` is run by a team of the size that made it, and that an index into `Floats` is in range.
