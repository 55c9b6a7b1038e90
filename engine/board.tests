// A desk has seven words, and the first is for what's left of the thread's region.
expect size_of<Tally>() <= 6
