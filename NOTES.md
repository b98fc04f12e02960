# Notes

## Open questions
- Should there be a way to remove an entry that a `KeyedMap`'s search found, as `move_from` moves
  one? `map.remove(entry.key)` copies the key, or doesn't compile if it can't be copied. It's left
  so, since removals were to stay as they are. The calls that take an entry out of a range copy
  nothing, unless a found key is one of the ends.

## Rules that must always hold
1. A key gives me the value that I last stored under it or moved to it, until I remove it or
   move it away. No call that's only about other keys changes that.
2. The minimum, maximum, successor and predecessor are those of a plain sorted list of my entries:
   none is skipped, and none that I removed comes back.
3. If I insert a new key and then remove it, the map holds what it held before.
4. A key that's out of range is refused, even by a lookup or a search, and nothing changes. So is an
   end of a range, even if the range would be empty, and either key of a move, even if there's
   nothing to move. No key that's in range is refused.
5. No call about one entry gets slower as the map fills. Its steps are bounded by the logarithm of
   the key's width. All the memory that any call needs was laid out when the map was made.
6. A range holds exactly the entries that a plain sorted list has between its ends, both included,
   and a walk meets each once, in order.
7. Taking or removing by range leaves the map as removing just those keys one by one would.
8. A range's cost depends on the entries that I visit, never on its span or on the rest of the map.
   A walk or a removal may take the steps of rule 5 once, and again for each entry that it visits.
9. After a move, the new key gives the very value that the old key gave, and every search and walk
   finds it there. A move never loses a value: one that it displaces is handed back, and is
   dropped only if I take the outcome and drop it, or say that I'm discarding it. Leaving the
   outcome unused is a compile error.
10. A move has the same bound on its steps as an insertion or a removal, however far apart the keys
    are, and doesn't allocate.
11. Moving an entry that I found does just what moving it by its key would, with no key copied and
    nothing allocated.
