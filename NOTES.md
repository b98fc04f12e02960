# Notes

## Open questions
None.

## Rules that must always hold
1. A key gives me the value that I last stored under it, until I remove it. Nothing that I do to
   another key changes that.
2. The minimum, maximum, successor and predecessor are those of a plain sorted list of my entries:
   none is skipped, and none that I removed comes back.
3. If I insert a new key and then remove it, the map holds what it held before.
4. A key that's out of range is refused, even by a lookup or a search, and nothing changes. So is an
   end of a range, even if the range would be empty. No key that's in range is refused.
5. No call about one entry gets slower as the map fills. Its steps are bounded by the logarithm of
   the key's width. All the memory that any call needs was laid out when the map was made.
6. A range holds exactly the entries that a plain sorted list has between its ends, both included,
   and a walk meets each once, in order.
7. Taking or removing by range leaves the map as removing just those keys one by one would.
8. A range's cost depends on the entries that I visit, never on its span or on the rest of the map.
   A walk or a removal may take the steps of rule 5 once, and again for each entry that it visits.
