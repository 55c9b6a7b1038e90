# Notes

## Open questions
- **What is the "lowest" index in two dimensions?** Taken as row order: the lowest y, and then the lowest x.
- **Does "the same region" mean the same processor?** Taken as the same thread. Threads aren't pinned, so the system may move one.

## Rules that must always hold
1. Every index of my range runs exactly once, and nothing outside it runs, unless I stop the loop early.
2. A search gives me the lowest matching index, whatever the timing. Every index below that one has run exactly once, and none has run twice.
3. A thread gets the same region as last time, unless the recorded costs predict that new regions make the longest share shorter.
4. When a run returns, it's over: all that its kernel wrote is there, and no thread is still in that kernel.
5. A run always ends if its kernel does, even if a thread is asleep or never turns up.
6. The report accounts for all of the work, and says truly how much of it changed hands.
