# loops

Parallel loops that remember, for Stet programs that run the same uneven loop many times. A team of threads stays up between runs. Each loop keeps a small profile of where its time goes, and gives each thread the same region of about equal cost every time. A thread that finishes early takes shrinking chunks from the end of the busiest region.

## Using it
Add the package, and then write `trusted` at the end of its line in your package.stet. Stet asks that of any package that starts threads.

    stet add PATH/TO/THIS/FOLDER local/loops

```stet
import local/loops { Floats, Span, Team }

// A kernel holds the small values that change between runs. Here it has a case for each loop.
type Job = fill(F64) | find_above(F64)

Job is loops.Kernel {
  Data = read Floats  // What every run shares. For several things, use a record of borrows.

  fn run(self, sums: read Floats, span: Span) {
    match self {
      :fill(scale) => for x in span.from..span.to {
        var sum = 0.0
        for k in 1..=x { sum += scale / F64(k) }  // Later indexes cost more.
        sums.set(x, sum)
      }
      :find_above(limit) => span.stop_at_first(x => sums.get(x) > limit)
    }
  }
}

fn main() {
  sums = Floats(2000)
  with loops.Desks = loops.new_desks<Job>() {
    loops.with_team(sums, body: (edit team: Team<Job>) => {
      var filling = team.new_loop(0, sums.size)
      for step in 1..=1000 { team.run(edit filling, :fill(F64(step))) }
      Console.print("{filling.report()}")

      var search = team.new_loop(0, sums.size)
      if team.find(edit search, :find_above(7000.0)) is some(at) { Console.print("{at.x}") }  // 616
    })
  }
}
```

demo/main.stet has a loop of two dimensions. To run it: `stet build demo/main.stet -o tmp/demo && tmp/demo`. bench/simulation/main.stet has a stencil, a sparse matrix and a search, written for speed.

| Call | What it does |
|-|-|
| `new_desks<K>()` | Returns the provider of `loops.Desks`, through which a team passes kernels of type K to its threads. |
| `with_team(data, options, body)` | Starts a team for the length of `body`, and returns what that does. The calling thread is one of the team. It fails with `NoThread` if the system refuses a thread. |
| `Options { threads, spin }` | From 1 to 256 threads, by default one for each core, and how long an idle one stays awake, by default 500 µs. |
| `team.new_loop(from, to, grain)`, `team.new_loop_2d(x_from, x_to, y_from, y_to, grain)` | Makes a `Loop`, which holds what's learned. Ends are left out, as in a `for`. It's only cut at multiples of `grain`, which is 1 by default. |
| `team.run(edit job, kernel)` | Runs every index once, and returns when all are done. |
| `team.find(edit job, kernel)` | The same, and returns the lowest `Point` at which the kernel stopped the loop, if it did. |
| `span.from`, `to`, `y`, `thread` | The part of one row that the kernel is to run, and which thread it's on. |
| `span.stop_at_first(matches)` | Tests each x, and stops the loop at the first match. Lower indexes all still run. Higher ones may have. |
| `job.report()`, `job.clear_report()` | Totals for the runs so far, which can be printed. `balance()` is the average thread's time over the busiest one's, and `changed_hands()` is the part of the time that went on another thread's region. |
| `job.boundaries()` | Where the next run's regions start and end, counted from the start of the range. |
| `Floats(size)` | An array that kernels can write, with `get`, `set` and `to_list`. For other results, a kernel can call a locked port of yours. |
| `floats.items(from, to)`, `read(start, edit into)`, `write(start, items)` | Copies a stretch to a new list, to your own, or back. |
| `floats.view(span, all => …)` | Lends a kernel the whole array as a slice. Each thread copies it once in a run, so it may not show what that same run writes. |

- A kernel is copied to each thread on every run, so keep large things in its `Data`. It can't fail, and a panic in it ends the program.
- Call `with_team` from `main`'s own task, and have one team at a time. The compiler checks both. Its body can't change the variables around it, so return what you need.
- The test that you give `stop_at_first` can't itself call `stop_at_first`. The compiler refuses that.
- Give each pattern of costs a `Loop` of its own. A rare dear run of a cheap loop is still shared out, if its work is spread over a region. But once the first quarter of a region has turned out to be cheap, one thread may take the rest at once.
- A search's report counts the indexes up to and including its match. Work past the match shows only in the times and the counts of chunks.
- A loop's first run is believed in full, so an unusually slow one takes a while to wear off. One of 3 ms cost a loop of 8 µs about 10 ms in all, over a few thousand runs.
- Which thread runs an index can vary. For a sum that's the same every time, store a part for each row or index, and add those up after the run.
- Each call on a `Floats` takes a lock, which costs 30 ns or more, so `get` and `set` only suit a dear kernel like the one above. A cheap one is ten times as fast if it fetches its stretch with `items`, computes in that list and stores it with `write`. A span can be half of a region, so go a block at a time if it's long.
- To read an array in scattered order, as a sparse matrix reads its vector, use `view`. It costs a copy of the array for each thread. Once the array is dropped, a thread frees that copy the next time that it needs a new one, so scratch arrays don't pile up. Data that no kernel writes is best kept in a plain List.
- If the kernel is vectorized, set a `grain`, such as the width of a row.
- Your tests need only the same `with` line. They run the team on simulated threads and time.

## Speed
These times are from a virtual machine with four cores, whose speed varies by half from one hour to the next.
- An empty loop starts and ends in 3.5 to 4.5 µs. That holds only when each thread has a core, and so does the limit of 2 µs on what sharing out unexpected work adds to it. Sixteen threads on four cores take 100 µs or more.
- After ten empty runs, a dear one whose work is all in one region takes about 30% of a plain loop's time.
- The simulation's 2,000 steps, of 23 loops each, take about 2.9 s and 24 MB. That's 3 to 4 times as fast as one thread. Written with `get` and `set` for its matrix and short loops, it takes 20 s.
- A search whose test is one comparison is vectorized, and its four threads get through 700,000 keys in 60 to 90 µs.
- The demo has a balance of 98%. About 3% of its work changes hands, against 30% in its first run.

Remembering pays most on uneven loops of tens of microseconds. On even loops, and on much longer ones, std's parallel loops are about as fast or faster. bench/main.stet compares them on your machine.

## What's proved, and what's only tested
Each link from your range to your kernel is proved by itself, for calls that return. How the threads put those links together is only tested. A step is a grain of indexes, or several in a very long range.

**Every index runs once.** Proved:
- A loop has exactly the indexes of your range, numbered in row order. Its steps cover them, and none is empty.
- Its profile and its regions always cover the whole range. The regions have no gap or overlap, and each thread's desk is given its own.
- Whichever threads ask, in whatever order, a desk hands out no step twice, none from outside its region, and no empty chunk. It loses none that's below every limit that it has been given, and only refuses if nothing is left below the asker's.
- A chunk is cut into spans of one row, which have each of its indexes once and in order. They only leave out those at or past a stop.

**A search returns the lowest match.** Proved:
- `stop_at_first` tests a span's indexes once each and in order, for any test of yours. It stops the loop at the first match, and nowhere else. It only leaves out indexes that are past that match, or at or past a stop that it has seen.
- It looks for another thread's stop at least once in 1,024 tests.
- Of several stops the lowest is kept. A stop is stored before its bell is rung, and a thread reads the stop afresh whenever it finds that the bell has rung.
- `find` reads the stop only after collecting every thread. It returns the index at that stop, or none if there's none, and clears the stop for the next run.

**Boundaries move only for a shorter longest share.** Proved:
- A run either leaves a loop's boundaries as they were, or makes every share shorter than the longest one before, by the costs now recorded. The rule does move them if its fresh cut gains more than a 32nd and 200 ns.
- A share is the sum of its steps' recorded costs, and a cell's cost is spread evenly over its steps.
- A cell's time in a run is the sum of its samples, or 0 if it's wholly past a stop. Blending moves a cost toward a time and never past it, and cutting cells afresh keeps the total, and the cost before each new edge.

**The report.** It's proved to count every run and every move, and to add each thread's tally to its own line. A chunk and its indexes are tallied as taken just if they're from another thread's region. Of a stopped run it counts every chunk and all the time, but only the tallied indexes up to and including the one that `find` returns.

**Only tested,** with simulated orders of threads, and with teams of up to 256 real ones in test/real_threads.stet:
- That a thread runs each chunk that it takes, that it calls the kernel once on each span, and that a run lasts until no needed work is left and no thread is in the kernel. So exactly once and the lowest match aren't proved from end to end.
- That a run ends even if helpers are asleep or late, and that a cancel doesn't slow a search. It's only proved that a sleeper starts to watch its bell before it looks, and sleeps until a ring.
- That a run sees all that was written to a `Floats` before it, through a view too.

Also only tested:
- Timing a chunk and picking its cell, passing those times on to the profile, which runs are recorded, and how fast a loop learns.
- That unexpected work, spread over a region, takes at most 60% of one thread's time. It's only proved that a chunk of several steps has at most half of what's left, unless the pace that it's given says that it will take at most 20 µs.
- That a fresh cut is well balanced, that chunks shrink and come from the busiest region, and that a search wastes at most a 32nd of its tests.
- Passing each thread's tally on to the report, and so that a run adds exactly a plain loop's number of indexes. Also `balance()`, `changed_hands()` and the printed report.
- `Floats` and the simulation, which are compared with plain lists and loops, how much memory views take, which test/view_memory.stet also measures, and that slots and views' copies are given back.
- That a refused thread ends the team without running its body. test/refused_thread.sh has the system really refuse one.

**Checked as the program runs,** with a panic: that a range's size fits in an Int, that a `Loop` is run by a team of the size that made it, and that an index into `Floats` is in range. Nothing is proved never to panic, so the other indexes and sums keep their guards.
