# Notes

## Open questions
- SPEC.md says that an out-of-range key is refused, and also that every answer matches a sorted
  list's, which would have an answer for `get(-1)` or `successor(-1)`. Every call that takes a key
  refuses one that's out of range, since an answer would hide a wrong width or a wrong conversion.
- Should a `KeyedMap` refuse a key whose integer already belongs to a different key? SPEC.md leaves
  that to the user's conversion, so today the later key replaces the earlier one's entry. Refusing
  it would need keys that can be compared, and a second kind of failure.
- Should a refused `insert` hand its value back? The map is unchanged, but the value is dropped, which
  loses one that can't be copied. Until then, such a caller has to check the key first, as `has` does.

## Rules that must always hold
1. A key gives me the value that I last stored under it, until I remove it. Nothing that I do to
   another key changes that.
2. The minimum, maximum, successor and predecessor are those of a plain sorted list of my entries:
   none is skipped, and none that I removed comes back.
3. If I insert a new key and then remove it, the map holds what it held before.
4. A key that's out of range is refused, and nothing changes. No key that's in range is refused.
5. No call gets slower as the map fills. Its steps are bounded by the logarithm of the key's width,
   and all the memory that it needs was laid out when the map was made.
