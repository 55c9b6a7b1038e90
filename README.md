# loops

This is a Stet package for programs that run the same loop many times on several cores, when some of its indexes cost far more than others. A team of threads stays up between runs, so a loop starts in a few microseconds. Each loop learns where its time goes, and gives every thread the same part of about equal cost each time. A loop can also search for its lowest match, or return a result that has the same bits in every run.

It pays most on uneven loops of tens of microseconds. On even loops, and on much longer ones, std's parallel loops are about as fast or faster.

## Your first loop
Make a program, and add the package to it:

    stet new first tool empty
    cd first
    stet add PATH/TO/THIS/FOLDER local/loops

The last command says that the package isn't ready, because Stet asks you to trust any package that starts threads. So write `trusted` at the end of its line in package.stet. Then put this in src/main.stet:

```stet
import local/loops { Floats, Span, Team }

// A kernel holds the small values that change between runs. Here it has a case for each loop.
type Job = fill(F64) | find_above(F64)

Job is loops.Kernel {
  Data = read Floats  // What every run shares. For several things, use a record of borrows.

  fn run(self, sums: read Floats, span: Span) {
    match self {
      :fill(scale) => for x in span.from..span.to {
        var sum = 0.0
        for k in 1..=x { sum += scale / F64(k) }  // Later indexes cost more.
        sums.set(x, sum)
      }
      :find_above(limit) => span.stop_at_first(x => sums.get(x) > limit)
    }
  }
}

fn main() {
  sums = Floats(2000)
  with loops.Desks = loops.new_desks<Job>() {
    loops.with_team(sums, body: (edit team: Team<Job>) => {
      var filling = team.new_loop(0, sums.size)
      for step in 1..=1000 { team.run(edit filling, :fill(F64(step))) }
      Console.print("{filling.report()}")

      var search = team.new_loop(0, sums.size)
      if team.find(edit search, :find_above(7000.0)) is some(at) { Console.print("{at.x}") }  // 616
    })
  }
}
```

Build and run it with `stet build && tmp/main`. It fills the array a thousand times, and prints a report of how evenly the threads shared that work. Then it prints 616, which is the first index whose item is above 7,000.

There are two larger examples in this folder. demo/main.stet has a loop of two dimensions, and you can run it with `stet build demo/main.stet -o tmp/demo && tmp/demo`. bench/simulation/main.stet has a stencil, a sparse matrix and a search, written for speed.

## How a loop runs
You write a *kernel*, which is the body of the loop. The team calls it on one *span* at a time, which is some neighboring indexes of one row. A loop of one dimension is a single row. In two dimensions the indexes are in *row order*, by y and then by x, and that's what "lowest" means on this page.

The range is divided into one *region* for each thread. A thread works through its region a piece at a time, and each piece that it takes is a *chunk*. Once it has finished, it takes shrinking chunks from the end of the busiest region, and that work is said to *change hands*. Regions and chunks are made of whole *steps*. A step is one index, unless you set a larger `grain`, or the loop returns a result.

In some runs the loop notes how long each part of its range took. Those times are a *record*. The loop predicts its costs from its records, and only moves the boundaries between regions if that predicts a shorter time for the busiest thread.

## What you need to know
- Each index runs exactly once, unless a search stops the loop. Which thread runs it can vary, so for a sum that's the same every time, [return a result](#returning-a-result).
- Give each pattern of costs a `Loop` of its own, and keep it from run to run, since it holds what has been learned.
- A kernel is copied to each thread on every run, so keep large things in its `Data`. It can't fail, and a panic in it ends the program.
- Call `with_team` from `main`'s own task, and have one team at a time. The compiler checks both. Its body can't change the variables around it, so return what you need.
- If the kernel is vectorized, set a `grain`, such as the width of a row.
- Your tests need only the same `with` line as `main`. They run the team on simulated threads and time.

| Call | What it does |
|-|-|
| `new_desks<K>()` | Returns the provider of `loops.Desks`, through which a team passes kernels of type K to its threads. |
| `with_team(data, options, body)` | Starts a team for the length of `body`, and returns what that does. The calling thread is one of the team. It fails with `NoThread` if the system refuses a thread. |
| `Options { threads, spin }` | Sets the number of threads, from 1 to 256, and how long an idle one stays awake. The defaults are one for each core, and 500 µs. |
| `team.new_loop(from, to, grain)`, `team.new_loop_2d(x_from, x_to, y_from, y_to, grain)` | Makes a `Loop`. Ends are left out, as in a `for`, and a range whose end isn't after its start is empty. It's only cut at multiples of `grain`, which is 1 by default. |
| `team.run(edit job, kernel)` | Runs every index once, and returns when all are done. |
| `span.from`, `to`, `y`, `thread` | Say which indexes the kernel is to run, and which thread it's on. |
| `job.report()`, `job.clear_report()` | Return or clear the totals for the runs so far, which can be printed. Their `balance()` is the average thread's time over the busiest one's, and `changed_hands()` is the part of the time that went on another thread's region. |
| `job.boundaries()` | Returns where the next run's regions start and end, counted from the start of the range. |
| `job.move_end(to)` | [Moves the end](#moving-the-end) of the range between runs, and keeps what the loop has learned. |

## Writing to arrays
A kernel can only read its `Data`, so it writes its output to a `Floats`. For other output, it can call a locked port of yours. Data that no kernel writes is best kept in a plain List.

| Call | What it does |
|-|-|
| `Floats(size)` | Makes an array of zeros, which has `get`, `set` and `to_list`. |
| `floats.items(from, to)`, `read(start, edit into)`, `write(start, items)` | Copy a stretch to a new list, to your own, or back. |
| `floats.view(span, all => …)` | Lends a kernel the whole array as a slice. Each thread copies it once in a run, so it may not show what that same run writes. |

Each call on a `Floats` takes a lock, which costs 30 ns or more, so `get` and `set` only suit a dear kernel like the one above. A cheap one is ten times as fast if it fetches its stretch with `items`, computes in that list and stores it with `write`. A span can be half of a region, so go through a long one in parts.

To read an array in scattered order, as a sparse matrix reads its vector, use `view`. It costs a copy of the array for each thread, however many other arrays there are. Once the array is dropped, a thread frees that copy the next time that it needs a new one, so scratch arrays don't pile up.

## Searching
| Call | What it does |
|-|-|
| `span.stop_at_first(matches)` | Tests each x, and stops the loop at the first match. Lower indexes all still run, and higher ones may have. The test can't itself call `stop_at_first`, and the compiler refuses that. |
| `team.find(edit job, kernel)` | Runs the loop as `run` does, and returns the lowest `Point` at which the kernel stopped it, if it did. |

A repeated search draws all threads to the part before its match, even if its range ends at the largest Int. When each thread has a core, a search takes at most about a plain loop's time plus two of the range's dearest tests, with one exception that's under [Limits](#limits).

A search's report counts the indexes up to and including its match, each for the thread that ran it. Work past the match shows only in the times and the counts of chunks, and so in `balance()` and `changed_hands()`.

## Returning a result
A `Reduction` is a loop that returns a result, with the same bits in every run. Your kernel gives a *part* of the result for each span, and your *join* adds a later part to an earlier one. Its steps are *blocks* of indexes, which no run changes, so the parts are always grouped in the same way.

```stet
import local/loops { Largest, Span, Sum, Team }

data Vectors { a: List<F64>, b: List<F64> }

// A result can be any value that can be copied, and that holds no borrow.
data Gap { largest: Largest = Largest {}, squares: Sum = Sum {} }

fn Gap.join(edit self, later: Gap) {
  @largest.join(later.largest)
  @squares.join(later.squares)
}

type Job = dot | gap | sum_until(F64)

Job is loops.Kernel {
  Data = read Vectors

  fn run(self, vectors: read Vectors, span: Span) {
    match self {
      :dot => {
        var sum = Sum {}
        for x in span.from..span.to { sum.add(vectors.a[x] * vectors.b[x]) }
        span.give(sum)
      }
      :gap => {
        var gap = Gap {}
        for x in span.from..span.to {
          difference = vectors.a[x] - vectors.b[x]
          gap.largest.add(difference.abs(), x)
          gap.squares.add(difference * difference)
        }

        span.give(gap)
      }
      :sum_until(limit) => {
        var sum = Sum {}
        span.stop_at_first(x => {
          sum.add(vectors.a[x])
          vectors.a[x] > limit
        })

        span.give(sum)
      }
    }
  }
}

fn main() {
  size = 200_000
  vectors = Vectors {
    a: List.filled_by(size, i => F64(7919 * i % 10_007 - 5003) / 77.0),
    b: List.filled_by(size, i => 1.0 / F64(1 + i % 1013)),
  }

  with loops.Desks = loops.new_desks<Job>() {
    // Provide Parts once for each type of result.
    with loops.Parts = loops.new_parts<Sum>(), loops.Parts = loops.new_parts<Gap>() {
      loops.with_team(vectors, body: (edit team: Team<Job>) => {
        var all = team.new_reduction(0, size)
        dot = team.reduce(edit all, :dot, Sum {}, Sum.join)
        Console.print("{dot.total}")  // -71.18514542640844

        gap = team.reduce(edit all, :gap, Gap {}, Gap.join)
        if gap.largest.found is some(worst) {
          Console.print("{worst.value.to_fixed(3)} at {worst.at.x}")  // 65.974 at 0
        }

        var search = team.new_reduction(0, size)
        (found, sum) = team.find_and_reduce(edit search, :sum_until(64.0), Sum {}, Sum.join)
        if found is some(at) { Console.print("{at.x} {sum.total.to_fixed(3)}") }  // 139 -25.455
      })
    }
  }
}
```

| Call | What it does |
|-|-|
| `new_parts<R>()` | Returns a provider of `loops.Parts`, through which a team's threads hand in parts of type R. |
| `team.new_reduction(from, to, grain, block)`, `team.new_reduction_2d(x_from, x_to, y_from, y_to, grain, block)` | Makes a `Reduction`. It learns as a `Loop` does, and has the same `move_end`, `report`, `clear_report` and `boundaries`. You can leave out `grain` and `block`. |
| `team.reduce(edit job, kernel, start, join)` | Runs every index once, and returns `start` with the parts joined to it in row order. An empty range returns `start`. |
| `team.find_and_reduce(edit job, kernel, start, join)` | Returns the lowest match, if there's one, and the result. If the kernel adds each index as it tests it, that covers just those up to and including the match. |
| `span.give(part)` | Hands in a span's part. Call it exactly once for each span, with the type that `start` has, or the run panics. `team.run` and `team.find` drop it. |
| `Sum {}` | This is a sum of floats, with `add(value)`, `join` and `total`. |
| `Largest {}`, `Smallest {}` | These have `add(value, x, y)`, where y is 0 by default, and `join`. `found` has the `value` and the Point that it's `at`, or is none if nothing was added. A tie goes to the lowest index, and 0.0 ties with -0.0. A NaN wins either, the lowest one first. The order in which you add them makes no difference. |

- `join` is a named function, such as `fn add(edit total: Int, later: Int) { total += later }`, and not a closure. It can't use ports, and it needn't be commutative.
- The kernel can write and view arrays as in any other run. But a part that depends on what the same run writes may vary, as [Limits](#limits) explains.
- A search may work out parts past its match, and join those to each other, before it drops them. So neither the kernel nor the join should panic there, as by overflowing.

### How parts are grouped
The indexes are taken in row order, and cut into blocks of one size, of which the last may be short. To find that size, round each division down unless it says otherwise:
1. Start with `block` if you passed it. Otherwise take the number of indexes divided by 256, or 4,096 if that's less.
2. Round that down to a multiple of the grain. If that's 0, take one grain.
3. If there would be over 2^31 blocks, multiply the size by their number over 2^31, rounded up.

So 200,000 indexes have blocks of 781. Then:
1. The kernel gets one span for each row that a block has indexes in, so in one dimension a span is a block. A block's parts are joined from left to right, as in (a b) c.
2. Blocks are joined in pairs: the first with the second, the third with the fourth, and so on. An odd one at the end is left as it is. That's repeated until one is left, so seven are grouped as ((0 1) (2 3)) ((4 5) 6).
3. That one is joined to `start`, which is the earlier of the two.

A search has the same blocks, but leaves out the spans after the one that has its match. `plain_dot` in test/same_bits.stet gets the same bits from a plain loop.

Regions and chunks are whole blocks, so if most of the cost is in a few blocks, pass a smaller `block`. Each span costs about 70 ns, so a short loop with a cheap kernel is faster with a larger one. Either changes the rounding. A run holds only a few parts for each chunk, however many blocks there are, so its memory has a limit if your result has a fixed size.

## Moving the end
If your number of items changes, keep one loop and move its end. Its start and its settings stay as they were. In two dimensions it's the end of y that moves, even if there's one row or none.

```stet
import local/loops { Span, Sum, Team }

data AddUp {}

AddUp is loops.Kernel {
  Data = ()

  fn run(self, _data: (), span: Span) {
    var sum = Sum {}
    for x in span.from..span.to { sum.add(F64(x)) }
    span.give(sum)
  }
}

fn main() {
  with loops.Desks = loops.new_desks<AddUp>(), loops.Parts = loops.new_parts<Sum>() {
    loops.with_team((), body: (edit team: Team<AddUp>) => {
      var particles = team.new_reduction(0, 0), totals = List<F64>()
      for count in [2000, 1990, 2004] {
        particles.move_end(count)
        totals.push(team.reduce(edit particles, AddUp {}, Sum {}, Sum.join).total)
      }

      Console.print("{totals}")  // [1999000, 1979055, 2007006]
    })
  }
}
```

- The indexes that remain keep their recorded costs. New ones are predicted to cost what the last old one did, and their first record replaces that. Those that you drop are forgotten.
- Each boundary between two regions stays where it was, or goes to the nearest place where the loop can be cut, the lower on a tie. The new end is such a place, and a boundary that's past it comes down to it. So the last region gets all of the new indexes, until a recorded run moves the boundaries. Other threads still help with it: milliseconds of work, spread evenly over many new indexes, take at most 60% of one thread's time from their first run on. In a reduction they have to fill many blocks.
- An end that isn't after the start makes the range empty. A loop that has never run, or whose range was empty, is divided evenly and learns as a new one does.
- The report carries on, and counts neither a run nor a boundary move. Moving the end to where it is changes nothing.
- A reduction gets the blocks of a new one over that range, and so gives the same bits. The default block follows the size of the range, so the boundaries may shift to fit it. Pass `block` to keep them still.

## Limits
**The same bits**
- A result has the same bits only if no part depends on what another index writes in that run, or on a viewed item that the run writes at all. Viewing items that the run leaves alone is fine, as in a red-black sweep.

**Sharing out work**
- A rare dear run of a cheap loop is still shared out, if its work is spread over a region. But once the first quarter of a region has turned out to be cheap, one thread may take the rest at once.
- A narrow patch of work that moves by about its own width in each run is poorly shared.
- A reduction is never shared more finely than a block. In a range as long as the largest Int, its blocks have billions of indexes each, so give a search with a result a real end.

**Learning**
- A loop's first run is believed in full, so an unusually slow one takes a while to wear off. One of 3 ms cost a loop of 8 µs about 10 ms in all, over a few thousand runs.
- When milliseconds of work appear in a nearly free loop and stay in one place, the loop has them shared out well by the eighth such run. On four threads, a patch that's under a billionth of its range can take a few more. It takes two slow runs in a row to convince it, so one pause doesn't upset a steady loop.
- A reduction keeps its costs only as finely as its blocks. So one run over a far longer range can make the next few runs over the short one slower.

**A search's time**
- A search can take longer than promised where tests that average under 100 ns run into dear ones, since cheap tests are made in batches. Within 18,000 indexes after the cheap ones, in row order, a search may wait for a whole batch of dear tests. That's as many as would have taken 4 µs at the cheap pace, and at most 1,024. It's also at most one more than a 32nd of the tests that the thread has made in that run.

## Speed
These times are from a virtual machine with four cores, whose speed varies by half from one hour to the next.
- An empty loop starts and ends in 3.5 to 4.5 µs. That holds only when each thread has a core, and so does the limit of 2 µs on what sharing out unexpected work adds to it. Sixteen threads on four cores take 100 µs or more.
- After ten empty runs, a dear one whose work is all in one region takes about 30% of a plain loop's time.
- The simulation's 2,000 steps, of 23 loops each, take about 2.9 s and 24 MB. That's 3 to 4 times as fast as one thread. Written with `get` and `set` for its matrix and short loops, it takes 20 s.
- A search whose test is one comparison is vectorized, and its four threads get through 700,000 keys in 60 to 90 µs.
- A dot product of 200,000 items takes 50 to 60 µs, as do blocks that are cut by hand, against 140 or more for a plain loop. With the default blocks, one of 1,000 items still takes about 14 µs. bench/dot/main.stet times these.
- Moving a loop's end takes 0.2 to 0.4 µs, and trying any new indexes adds about as much to the next run. With about 2,000 uneven particles, a step whose end has moved takes up to 2 or 3 µs more than the 30 to 40 of a fixed loop, and about as little of its work changes hands. A reduction is as fast as a fixed one, though if its default block keeps changing, 8% changes hands in place of 2%. bench/particles/main.stet times these.
- The demo has a balance of 98%. About 3% of its work changes hands, against 30% in its first run.

bench/main.stet compares the package with std's parallel loops on your machine.

## What's proved, and what's only tested
The pieces of a run are proved one by one, for calls that return. **How the threads put them together is only tested.** So nothing here is proved from your call to its answer: not that every index runs once, nor a search's match, a result or a report.

Two more words are used below. A *cell* is a stretch of steps for which a loop records one cost, and a *share* is the recorded cost of a region.

**Every index runs once.** Proved:
- A loop has exactly the indexes of your range, in row order. Its steps cover them, and none is empty.
- The regions cover the range with no gap or overlap, and each thread is given its own.
- Whichever threads ask a region for work, in whatever order, each of its steps is handed out at most once. A thread is only refused when none is left, apart from those past a search's stop.
- A chunk is cut into spans of one row, which have each of its indexes once and in order. They only leave out those at or past a stop.

Only tested: that a thread runs each chunk that it takes and calls your kernel once on each span. Also that a run lasts until the work is done and no thread is in the kernel, and then ends, even if helpers are asleep or late.

**A search returns the lowest match.** Proved:
- `stop_at_first` tests a span's indexes once each and in order, for any test of yours. It stops the loop at the first match, and nowhere else. It only skips indexes past that match, or from another stop on.
- It looks for another thread's stop at least once in 1,024 tests.
- Of several stops, the lowest is kept.
- The answer is the index at that stop, or none if there's none. It's read only after every thread has left the run, and the stop is cleared for the next one.

Only tested: how long a search takes, with the size of its batches, and that a cancel doesn't slow it.

**Boundaries move only for a shorter longest share.** Proved:
- A run either leaves the boundaries as they were, or makes every share shorter than the longest one before, by the costs now recorded.
- When a fresh cut is tried, it's taken just if it shortens the longest share by more than a 32nd and 200 ns.
- A share is the sum of its steps' costs, and a cell's cost is spread evenly over its steps.
- A cell's time in a run is the sum of the times reported for it, or 0 if it's wholly past a stop. Its cost only moves toward that time, and never past it. Redrawing the cells, or ending one at a stop, loses no cost and adds none.

Only tested: that a loop learns at all, and how fast. That covers timing the chunks, which runs are recorded, which records are believed in full, passing their times on, and that a fresh cut is then tried and is well balanced.

**The report.** Proved:
- It counts every run and every boundary move, and adds each thread's work to that thread's line.
- A thread counts a chunk as taken just if it's from another thread's region.
- Of a stopped run it counts every chunk and all the time, but only the indexes up to and including the match.

Only tested: passing each thread's counts on to the report, and so that a run adds exactly a plain loop's number of indexes. Also `balance()`, `changed_hands()` and the printed report.

**A result.** Proved:
- A reduction has exactly the indexes of your range. Its blocks are whole grains, they depend on just the range, the grain and `block`, and no run changes them. Chunks are run one whole block at a time.
- Each part stands for just its span's indexes, and is only paired with the one right after it. Pairing loses no index and counts none twice.
- No part that starts past the match is joined to the result.
- `Largest` and `Smallest` keep the right one of two floats, with its index, for ties and NaNs too.

Only tested: that a result has the same bits in every run. That covers the size of a block, even if you pass `block`, the grouping that this page gives, and calling your join with the earlier part first. Also that nothing past the match gets in by way of an earlier part, that the starting value counts once, and `Sum`.

**Moving the end.** It's proved that a `Loop` or a `Reduction` then has exactly the indexes and the steps of a new one over that range, and that its regions cover them. The rest is proved for a `Loop`, and only tested for a `Reduction`, which calls the same code:
- The report is unchanged, and so is the whole loop if the range is.
- A loop with nothing recorded, or whose old or new range is empty, becomes a new loop with the old report.
- In any other loop, each boundary between two regions goes to the nearest place where the loop can be cut, the lower on a tie.
- In that loop, the indexes that have stayed since its last record also keep their costs, as finely as the new steps allow.

Only tested: that a loop which has run has something recorded, what's predicted for new indexes, and that their first record replaces that.

**Also only tested:**
- That chunks shrink and come from the busiest region, and that the caller of a cheap run doesn't wait before it helps.
- That unexpected work, spread over a region or over new indexes, takes at most 60% of one thread's time. It's only proved that a chunk of several steps has at most half of what's left, unless the pace measured so far says that it will take at most 20 µs, and that the same holds for just its new steps. Which steps count as new is only tested.
- All of `Floats`, including that a run sees what was written before it, through a view too.
- That a view's cost doesn't grow with the number of arrays.
- How much memory arrays, views and results take, and that it's given back.
- That a thread which the system refuses ends the team without running its body.
- That this page's examples print what they say, and that the simulation agrees with plain loops.

The tests beside each module and in tests/ use simulated orders of threads, and the scripts in test/ use real ones, in teams of up to 256. `stet prove` checks the proofs, and `stet test --scripts` runs both kinds of test. slow/timings.stet checks real times, and needs four idle cores.

**Checked as the program runs,** with a panic: that a range's size fits in an Int, that a `Loop` or a `Reduction` is run by a team of the size that made it, that a result's parts cover each index up to the match exactly once, and that an index into `Floats` is in range. Nothing is proved never to panic, so the other indexes and sums keep their guards.
