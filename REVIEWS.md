# Reviews

## 2027-01-07, at 4e24a57
**No bug found.**

Tried, from callers that added the package with `stet add`:
- 40,000 random steps against a separate sorted list at each width from 0 to 28, and on a KeyedMap
  of Text keys up to 26. They mixed moves with the other calls, and favored the ends of words, blocks
  and the map, equal keys, and keys out of range.
- Odd values in both maps: `none`, an empty record, a MoveOutcome, a 5,000-byte array and a list of
  10 million. Also a map inside a map, and copies of maps. Keys and values with a cleanup were each
  released once, when README.md says.
- Moving an entry that a search had just found, and four tasks moving one entry, of which one won.
  Changing a map and then going on with its walk doesn't compile.
- Times for near and far moves and empty ranges, on maps of 6 to 28 bits with 1 to 134 million
  entries: 24 to 71 ms for a million rounds in every case. Memory matches README.md's table.
- README.md's four examples, which print what they say.

### Gaps for the owner to decide
None of these breaks the spec, and each was seen.
1. **A conversion that gives two keys one integer mixes up their entries, with no warning.** It's
   easy to write one by accident. With F64 prices and `(price * 100.0).to_int()`, both 0.28 and 0.29
   give 28. If only 0.28 is stored, `has(0.29)` is true, and `move(0.29, 0.50)` reports `:moved` and
   reprices the quote at 0.28. With a conversion that runs backward, `upward_in(1, 3)` meets none of
   the keys 1, 2 and 3. README.md says that nothing checks this. Should anything?
2. **A move's outcome can be ignored, and the displaced value goes with it.** With 1: "one" and
   2: "two", the statement `tasks.move(1, 2)` compiles with no warning, and "two" is gone. `insert`
   is the same. A value with a cleanup does need `_ =`. Should every move have to be checked?
3. **A KeyedMap can't borrow a key that its own search found in order to move that entry.** In
   `if map.maximum() is some(entry) { map.move(entry.key, "b") }` the compiler copies the old key,
   which allocated 100,001 bytes for a Text of 100,000. If keys can't be copied, that line doesn't
   compile, so the caller has to make a second key with the same integer, or take the entry and
   insert it. That's how a scheduler would promote its last task. Is it good enough?
4. **A refused call drops what it was given to keep:** an `insert`'s value, and the new key of a
   KeyedMap's `move`, which is also dropped if there's nothing to move. For a key or value with a
   cleanup, that runs it. README.md says so. Should they be handed back?
5. **A map that's too big ends the program, and isn't refused.** `VebMap<[u8; 4096]>.new(28)` stops
   with "ran out of memory". README.md's figures are for a VebMap of Ints, and a KeyedMap keeps a key
   in each slot too: at 24 bits, one of Texts to Texts takes 768 MiB, against the table's 146.
