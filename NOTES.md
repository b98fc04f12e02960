# Notes

## Rules that must always hold
1. A key gives me the very value that I last stored under it or moved to it, and every search and
   walk finds it there, until I remove it or move it away. No call that's only about other keys
   changes that. A move never loses a value: one that it displaces is handed back, and is dropped
   only if I take the outcome and drop it, or say that I'm discarding it. Leaving the outcome unused
   is a compile error.
2. Every search and walk gives what a plain sorted list of my entries would: none is skipped, and
   none that I removed comes back. A range holds exactly the entries between its ends, both
   included, and a walk meets each once, in order.
3. If I insert a new key and then remove it, the map holds what it held before.
4. A key that's out of range is refused, even by a lookup or a search, and nothing changes. So is an
   end of a range, even if the range would be empty, and either key of a move, even if there's
   nothing to move. No key that's in range is refused.
5. The steps of a call about one entry, including a move, are bounded by the logarithm of the key's
   width. A walk or a removal of a range may take that many once, and again for each entry that it
   visits. No call gets slower with the rest of the map, the span of a range or the distance of a
   move. No call allocates, since all the memory that it needs was laid out when the map was made.
6. Taking or removing by range leaves the map as removing just those keys one by one would.
7. Moving an entry that I found does just what moving it by its key would, with no key copied and
   nothing allocated.
