# Reviews

## 2027-01-07, at 5f5a8d4
One bug, in the speed of `view`. I saw no wrong answer. All of this ran on real threads and four cores, from a project that adds the package.

### Bug: viewing many small arrays takes minutes
**Input.** The kernel's data is a `List<Floats>` of 100,000 arrays with 16 items each, one for each element of a mesh. Four threads run a reduction over 0 to 100,000, in which index x views just its own array:

    for x in span.from..span.to { sum.add(rows[x].view(span, all => all[x % 16])) }

**Right answer.** A run takes milliseconds. README.md says that a view "costs a copy of the array for each thread", and sets no limit on the number of arrays. These copies come to 13 MB.

**What it did.** The sum is right, but the first run took 110 s, and each later one 15 s or more. Doubling the arrays makes the first run six times as slow.

| Arrays | With `items(0, 16)` | With `view`, first run | With `view`, next two runs |
|-|-|-|-|
| 1,000 | 0.2 ms | 2 ms | 0.3 to 0.4 ms |
| 10,000 | 0.5 ms | 220 ms | 18 to 38 ms |
| 50,000 | 1.1 ms | 17 s | 2.3 to 3.8 s |
| 100,000 | 2.4 ms | 110 s | 15 to 18 s |

### Gaps for the owner to decide
1. **Dear new indexes after a cheap range get no help.** Four threads run an empty kernel over 0 to 1,000, a thousand times. The end moves to 1,100, and each new index takes 400 µs. The next two runs take 40 ms each, on one thread, and only the third takes 10 ms. NOTES.md allows this, as work that misses a region's first quarter. But new indexes are always at a region's far end, and README.md says of them that "other threads still help".
2. **One run over a much longer range erases what was learned.** A reduction over 0 to 2,000, whose first 200 indexes are 20 times as dear, has learned the boundaries 77, 154 and 686, and takes 1.6 ms. Its end moves to 1,100,000 for one run, and then back. The boundaries are then 497, 1,001 and 1,498, and the next run takes 4.5 ms. It's back to speed within three runs. Rule 10 in NOTES.md doesn't say that costs are only kept as finely as the longer range's blocks.
3. **A view silently misses what its own thread has just written.** Each of 100 indexes sets its item to 1 and then adds that item through a view. The sum was 4, and it depends on how many threads took part. README.md warns of this. It's one way for a result to have other bits on another team.

### What else I tried
- About 280,000 random runs and searches against a plain model, on 1 to 256 threads, with `spin` from below 0 to 500 µs. They had loops and reductions of one and two dimensions, starts at both ends of Int, and grains and blocks up to the largest Int. Between runs the end moved by a little, to empty, or up to the largest Int. Each index ran once, and the match, the grouping of parts, the carried boundaries and the report's counts were all right.
- A range that grows from 1 to 4,000 and shrinks again, an end that swings across a change of block size, a dear last index before growth, repeated searches of vast ranges, and a slow first run. Balance stayed over 80% while the end moved, and the searches took no longer than a plain loop would.
- 20,000 teams in a row, and then a million runs with a moving end and no spinning. Memory stayed at 14 MB. A team with the longest `spin` also ends.
- Giving a part twice or not at all, and a search whose test panics past its match. Each panics, as README.md says.
