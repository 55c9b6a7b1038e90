# Notes

## Open questions
None.

## Rules that must always hold
1. Every index of my range runs exactly once, and nothing outside it runs, unless I stop the loop early. That holds however wrong the loop's prediction was. Once the end has moved, a run covers just the new range.
2. A search gives me the lowest matching index, whatever the timing or the prediction. Every index below that one has run exactly once, and none has run twice.
3. A thread gets the same region as last time, unless the recorded costs predict that new regions make the longest share shorter, or I move the end of the range.
4. When a run returns, it's over: all that its kernel wrote is there, and no thread is still in that kernel.
5. A run always ends if its kernel does, even if a thread is asleep or never turns up.
6. The report accounts for all of the work, and says truly how much of it changed hands. A run adds to its indexes exactly as many as a plain loop would have run, whatever the timing.
7. A view shows all that was written to its array before the run began.
8. A result has the same bits in every run, whatever the timing, the number of threads or what the loop has learned.
9. Each index counts in a result exactly once, in row order, and none past the lowest match counts.
10. When the end moves, a loop keeps what it has learned about the indexes that remain.
11. With a core for each thread, a search takes little longer than a plain loop and two of its dearest tests, within README.md's limit. That holds with or without a result, whatever the loop has learned.
12. A view costs about a copy of its array, however many other arrays exist or have been viewed.

## Other rules
- "The same region" means the same thread. Threads aren't pinned, so the system may move one.
- A fresh cut is made a region at a time, and needn't be the best one. With only a few steps for each thread, its longest share can be a third longer than it has to be. Timing noise may also shift a steady loop's boundaries a little.
- A short loop is recorded about once for each 300 µs of running time for each thread, and after a run that took 1 ms more than usual.
- A record after the first moves each cost a quarter of the way, and limits a sudden rise, so a modest change takes ten to twenty records to learn. A large rise is believed in full once two runs in a row show it in the same place, and so is the next record, unless the work has gone. Large means at least 1 ms and half of the run's time, in places that take over four times their cost. Each such run narrows the place down by about 16 times the number of threads. So two pauses in one place may upset a steady loop, for up to about twenty records.
- Indexes that come back into the range are predicted as new ones are. In a step that also has old indexes, the first record doesn't replace the guess in full. If the guess would take a loop's predicted cost past 2^60 ns, which is 36 years, the new indexes share what's left of that evenly.
- Milliseconds of unexpected work, spread evenly over many steps of one region or over many new steps, take at most 60% of one thread's time if the other threads are on time. To that end, a region that's predicted to be nearly free is tried with a quarter of its steps, and new steps with a quarter of their own, which costs their first run one more chunk. Steps stop being new once they've had a recorded run, or one that took no more than usual.
- If a loop is predicted to take at most 3 µs for each thread, helpers wait about 20 µs for the run to end before they take from other regions. The caller never waits before it does.
- A helper that's late for a run has its region run by the others, and the report shows that as work that changed hands. They take it from the far end, so a late helper may delay a search until it comes.
- Work past a search's match is recorded as free. So a repeated search of 100 µs or more for each thread has drawn all threads to the part before its match by its twentieth run.
- After a search is stopped, another thread ends the test that it's in, and may make one more, unless its tests are cheap enough to go in batches. A thread that jumps to another part of the range times its tests afresh.
- A cancel or a deadline doesn't cut a run short. The team keeps all its threads until its body ends.
- Arrays of one size that are viewed in different runs share a copy. Other arrays each have their own, so small views don't multiply a large one's memory. All copies are freed when the team ends.
- A team uses one of the process's 4,096 counters for each thread, another for each that has searched, and two more.
