# Reviews

## 2027-01-07, at 5f5a8d4
One bug, in the speed of `view`. I saw no wrong answer. All of this ran on real threads and four cores, from a project that adds the package.

### Bug: viewing many small arrays takes minutes
**Input.** The kernel's data is a `List<Floats>` of 100,000 arrays with 16 items each, one for each element of a mesh. Four threads run a reduction over 0 to 100,000, in which index x views just its own array:

    for x in span.from..span.to { sum.add(rows[x].view(span, all => all[x % 16])) }

**Right answer.** A run takes milliseconds. README.md says that a view "costs a copy of the array for each thread", and sets no limit on the number of arrays. These copies come to 13 MB.

**What it did.** The sum is right, but the first run took 110 s, and each later one 15 s or more. Doubling the arrays makes the first run six times as slow.

| Arrays | With `items(0, 16)` | With `view`, first run | With `view`, next two runs |
|-|-|-|-|
| 1,000 | 0.2 ms | 2 ms | 0.3 to 0.4 ms |
| 10,000 | 0.5 ms | 220 ms | 18 to 38 ms |
| 50,000 | 1.1 ms | 17 s | 2.3 to 3.8 s |
| 100,000 | 2.4 ms | 110 s | 15 to 18 s |

### Gaps for the owner to decide
1. **Dear new indexes after a cheap range get no help.** Four threads run an empty kernel over 0 to 1,000, a thousand times. The end moves to 1,100, and each new index takes 400 µs. The next two runs take 40 ms each, on one thread, and only the third takes 10 ms. NOTES.md allows this, as work that misses a region's first quarter. But new indexes are always at a region's far end, and README.md says of them that "other threads still help".
2. **One run over a much longer range erases what was learned.** A reduction over 0 to 2,000, whose first 200 indexes are 20 times as dear, has learned the boundaries 77, 154 and 686, and takes 1.6 ms. Its end moves to 1,100,000 for one run, and then back. The boundaries are then 497, 1,001 and 1,498, and the next run takes 4.5 ms. It's back to speed within three runs. Rule 10 in NOTES.md doesn't say that costs are only kept as finely as the longer range's blocks.
3. **A view silently misses what its own thread has just written.** Each of 100 indexes sets its item to 1 and then adds that item through a view. The sum was 4, and it depends on how many threads took part. README.md warns of this. It's one way for a result to have other bits on another team.

### What else I tried
- About 280,000 random runs and searches against a plain model, on 1 to 256 threads, with `spin` from below 0 to 500 µs. They had loops and reductions of one and two dimensions, starts at both ends of Int, and grains and blocks up to the largest Int. Between runs the end moved by a little, to empty, or up to the largest Int. Each index ran once, and the match, the grouping of parts, the carried boundaries and the report's counts were all right.
- A range that grows from 1 to 4,000 and shrinks again, an end that swings across a change of block size, a dear last index before growth, repeated searches of vast ranges, and a slow first run. Balance stayed over 80% while the end moved, and the searches took no longer than a plain loop would.
- 20,000 teams in a row, and then a million runs with a moving end and no spinning. Memory stayed at 14 MB. A team with the longest `spin` also ends.
- Giving a part twice or not at all, and a search whose test panics past its match. Each panics, as README.md says.

## 2027-01-07, at 8874d08
One bug, in the speed of a repeated search. I saw no wrong answer. I looked where the review above didn't, on real threads and four cores.

### Bug: a search that has learned can take minutes, if tests cost more further on
**Input.** Four threads search 500 to 100,000,000 for the lowest perfect number, 25 times with one `Loop`. As in README.md's first example, later indexes cost more.

    fn is_perfect(x: Int) -> Bool {
      var sum = 0
      for d in 1..x { if x % d == 0 { sum += d } }
      sum == x
    }

    span.stop_at_first(x => is_perfect(x))

**Right answer.** 8,128, in under a second each time. A plain loop takes 0.1 s. A thread can't leave a test that it has begun, but the dearest in the range takes only 0.25 s, and a new `Loop` for each search takes 0.2 to 0.3 s. Remembering shouldn't make that a hundred times as slow.

**What it did.** The match is right, but runs 7 and 8 took over 30 s each, both times that I tried. Once the boundaries had settled, a run took either 0.02 s or else 12 to 31 s. In one try, all of runs 16 to 25 were slow, and in the other just run 21. So the loop doesn't learn its way out.

| End of the range | Plain loop | Dearest test | First search | Slowest later search |
|-|-|-|-|-|
| 10,000,000 | 0.1 s | 0.02 s | 0.09 s | 3.3 s, in run 5 |
| 100,000,000 | 0.1 s | 0.25 s | 0.2 to 0.3 s | 37 and 41 s, in run 7 |
| 1,000,000,000 | 0.1 s | 2.9 s | 2.2 s | 293 s, in run 10 |

A first search can do it too. Over 0 to 400,000, let a test take 200 ns below 360,000 and 10 ms from there on, with the match at 90,000. A plain loop takes 26 ms, and the first search took 3.5 s.

NOTES.md allows "a few more tests past the match", up to 1,024. I still count this as a bug, since the package is for uneven loops, and README.md says that a search "wastes at most a 32nd of its tests", with no warning about their time.

### Gaps for the owner to decide
1. **A search with no real end isn't sped up.** With a cheap test and the match at 100,000,000, a search that ends at 10^9 or 10^12 goes from 170 ms to 40 ms as it learns. One that ends at 2^60 or the largest Int still takes about 150 ms after 40 runs, and its first region always has the match. NOTES.md says that a repeated search draws all threads to the part before its match. README.md says that a step is several grains "in a very long range", but not that this is 2^32 indexes at the largest Int.
2. **A loop that starts idle is slow to learn a narrow patch.** A loop over 0 to 1,000,000 has 100 empty runs. Then the indexes from 400,000 to 401,000 take 100 µs each. The next 14 runs take one thread's 100 ms, and only the 26th takes 25 ms. A new loop gets there in its second run. NOTES.md says "ten to twenty records".
3. **A patch that moves fast is hardly shared.** A patch of 1,000 dear indexes, among 400,000 free ones, moves before each run. The balance is 84% if it moves by 100, 43% by 300 and 30% by 1,000, where one thread alone gives 25%.

### What else I tried
- Kernels that recurse 100,000 deep, print 200,000 lines, sleep, start tasks that view an array, call std's parallel loops, view one array twice at once, or panic in a view inside `tasks.isolated`. All gave the right answers, and no view was stale in 50,000 runs.
- Runs, reductions and searches on 4 and 16 threads, with a deadline that had passed before the team began or passed during it.
- Sums and extremes of floats with many NaNs of both signs, 20,000 times each on 1, 3 and 4 threads. The bits never changed.
- A process that has already had 2^30 to 2^40 runs, which I set up by advancing the count in a copy of the package.
- A reduction with 500 million blocks, and one with 100 million rows. Memory stayed at 14 MB.
- Four threads on one or two cores, and three such programs at once. A run of 15 µs took 47 to 81 µs. On 256 threads it took 35 ms.
- The demo and three benchmarks from before the last ticket. They build unchanged, and the benchmarks are no slower, within this machine's noise.
- `stet release` of README.md's three examples, and a user's own tests of searches whose end has moved to the largest Int.
