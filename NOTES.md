# Notes

## Open questions
None.

## Rules that must always hold
1. Every index of my range runs exactly once, and nothing outside it runs, unless I stop the loop early. That holds however wrong the loop's prediction was. Once the end has moved, a run covers just the new range.
2. A search gives me the lowest matching index, whatever the timing or the prediction. Every index below that one has run exactly once, and none has run twice.
3. A thread gets the same region as last time, unless the recorded costs predict that new regions make the longest share shorter, or I move the end of the range.
4. When a run returns, it's over: all that its kernel wrote is there, and no thread is still in that kernel.
5. A run always ends if its kernel does, even if a thread is asleep or never turns up.
6. The report accounts for all of the work, and says truly how much of it changed hands. A run adds to its indexes exactly as many as a plain loop would have run, whatever the timing.
7. A view shows all that was written to its array before the run began.
8. A result has the same bits in every run, whatever the timing, the number of threads or what the loop has learned.
9. Each index counts in a result exactly once, in row order, and none past the lowest match counts.
10. When the end moves, a loop keeps what it has learned about the indexes that remain.
11. With a core for each thread, a search takes little longer than a plain loop and two of its dearest tests, within README.md's limit. That holds with or without a result, whatever the loop has learned.
12. A view costs about a copy of its array, however many other arrays exist or have been viewed.

## Other rules
- In two dimensions, "lowest" is in row order: the lowest y, and then the lowest x.
- "The same region" means the same thread. Threads aren't pinned, so the system may move one.
- "Very cheap" is a few microseconds for a run, when each thread has a core.
- A search's test can't itself call `stop_at_first`.
- Boundaries move only if the predicted longest share falls by more than 1/32 of itself plus 200 ns. Timing noise can pass that, so a steady loop's boundaries may still shift a little.
- A loop's first run is divided evenly, and its times replace that guess in full, even if it was unusually slow. Each later record moves a cost a quarter of the way, and limits a sudden rise, so a modest change takes ten to twenty records to learn.
- A large rise is believed in full once two runs in a row show it in the same place. Large means at least 1 ms and half of the run's time, in places that take over four times their cost. The next record is believed too, unless the work has gone. One slow run alone doesn't upset a steady loop, but two in one place may, for up to about twenty records.
- When milliseconds of work appear in a nearly free loop and stay in one place, they're shared out well by the eighth such run. Each run narrows the place down by about 16 times the number of threads, so on four threads a patch that's under a billionth of its range may take a few more.
- A short loop isn't recorded on every run, but about once for each 300 µs of running time for each thread, and after a run that took 1 ms more than usual. The report counts every run.
- In a stopped run, the work past the match is recorded as free, so a repeated search draws all threads to the part before its usual match. A search of 100 µs or more for each thread does so by its twentieth run, however long the range. One with a result is still shared no more finely than its blocks.
- A stopped run's report has just the indexes up to and including the lowest match, each on the line of the thread that ran it, as own or taken. Its times and counts of chunks cover all that was done, so wasted work shows there, and in the balance and the part that changed hands.
- After a search is stopped, another thread ends the test that it's in, and may make one more. Only cheap tests go in larger batches, and a thread that jumps to another part of the range times its tests afresh.
- A helper that's late for a run has its region run by the others, and the report shows that as work that changed hands. They take it from the far end, so a late helper may delay a search until it comes.
- A fresh cut is made a region at a time, and needn't be the best one. With only a few steps for each thread, its longest share can be a third longer than it has to be.
- A run is shared out even if it was predicted to be cheap. When milliseconds of unexpected work are spread evenly over one region of many steps, and the other threads are on time, it takes at most 60% of what one thread would. That may cost an empty run up to 2 µs, when each thread has a core.
- If a loop is predicted to take at most 3 µs for each thread, helpers wait about 20 µs for the run to end before they take from other regions. The caller never waits before it does.
- A chunk has at most half of what's left of its region, unless it's one step, or the thread's last chunk there shows that it would take at most 20 µs. A region that's predicted to be nearly free is tried with a quarter of its steps, so unexpected work that misses that quarter may still be run by one thread.
- A cancel or a deadline doesn't cut a run short. The team keeps all its threads until its body ends.
- Arrays of one size that are viewed in different runs share a copy. Other arrays each have their own, so small views don't multiply a large one's memory.
- The memory that views hold doesn't grow with the number of arrays that have been dropped. A thread frees its copies of those before it takes memory for another, or when the team ends.
- A team uses one of the process's 4,096 counters for each thread, another for each that has searched, and two more.
- A range whose end isn't after its start is empty.
- A loop with a result learns, keeps its regions, shares out unexpected work and is reported like any other. Its steps are its blocks, which are whole grains.
- For a result of fixed size, the memory that a run takes has a limit, whatever the range, the blocks and the number of runs.
- With no setting, a dot product of 200,000 items is about as fast as one that's cut into blocks by hand.
- The largest and the smallest float don't depend on the order in which a kernel adds its indexes.
- Moving the end changes neither a loop's start nor its settings. In two dimensions it's the end of y, even if there's one row or none. Too many indexes panic, as in a new loop.
- When the end moves, each boundary between two regions stays, or goes to the nearest place where the loop can be cut, the lower on a tie. The new end is such a place, and a boundary that's past it comes down to it.
- New indexes are predicted to cost what the last old one did, even if they were in the range earlier. Their first record replaces that guess in full, except in a step that also has old ones.
- If that guess would take a loop's predicted cost past 2^60 ns, which is 36 years, the new indexes share what's left of that evenly.
- When milliseconds of work are spread evenly over many new steps, each run takes at most 60% of one thread's time, the first included, however cheap the old ones were. New steps are tried with a quarter of their own, which costs their first run one more chunk. They stop being new once they've had a recorded run, or one that took no more than usual.
- A loop that has never run, or whose range was empty, is divided evenly when its end moves, and its next run counts as a first.
- Moving the end leaves the report as it was, and moving it to where it is changes nothing.
- A reduction whose end has moved has the blocks of a new one over that range, and so the same bits. A default block's size follows the range.
- A loop of tens of microseconds whose end moves a little before each run is about as fast as one of a fixed size.
