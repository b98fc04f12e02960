# Reviews

## 2027-01-07, at 4e24a57
**No bug found.**

Tried, from callers that added the package with `stet add`:
- 40,000 random steps against a separate sorted list at each width from 0 to 28, and on a KeyedMap
  of Text keys up to 26. They mixed moves with the other calls, and favored the ends of words, blocks
  and the map, equal keys, and keys out of range.
- Odd values in both maps: `none`, an empty record, a MoveOutcome, a 5,000-byte array and a list of
  10 million. Also a map inside a map, and copies of maps. Keys and values with a cleanup were each
  released once, when README.md says.
- Moving an entry that a search had just found, and four tasks moving one entry, of which one won.
  Changing a map and then going on with its walk doesn't compile.
- Times for near and far moves and empty ranges, on maps of 6 to 28 bits with 1 to 134 million
  entries: 24 to 71 ms for a million rounds in every case. Memory matches README.md's table.
- README.md's four examples, which print what they say.

### Gaps for the owner to decide
None of these breaks the spec, and each was seen.
1. **A conversion that gives two keys one integer mixes up their entries, with no warning.** It's
   easy to write one by accident. With F64 prices and `(price * 100.0).to_int()`, both 0.28 and 0.29
   give 28. If only 0.28 is stored, `has(0.29)` is true, and `move(0.29, 0.50)` reports `:moved` and
   reprices the quote at 0.28. With a conversion that runs backward, `upward_in(1, 3)` meets none of
   the keys 1, 2 and 3. README.md says that nothing checks this. Should anything?
2. **A move's outcome can be ignored, and the displaced value goes with it.** With 1: "one" and
   2: "two", the statement `tasks.move(1, 2)` compiles with no warning, and "two" is gone. `insert`
   is the same. A value with a cleanup does need `_ =`. Should every move have to be checked?
3. **A KeyedMap can't borrow a key that its own search found in order to move that entry.** In
   `if map.maximum() is some(entry) { map.move(entry.key, "b") }` the compiler copies the old key,
   which allocated 100,001 bytes for a Text of 100,000. If keys can't be copied, that line doesn't
   compile, so the caller has to make a second key with the same integer, or take the entry and
   insert it. That's how a scheduler would promote its last task. Is it good enough?
4. **A refused call drops what it was given to keep:** an `insert`'s value, and the new key of a
   KeyedMap's `move`, which is also dropped if there's nothing to move. For a key or value with a
   cleanup, that runs it. README.md says so. Should they be handed back?
5. **A map that's too big ends the program, and isn't refused.** `VebMap<[u8; 4096]>.new(28)` stops
   with "ran out of memory". README.md's figures are for a VebMap of Ints, and a KeyedMap keeps a key
   in each slot too: at 24 bits, one of Texts to Texts takes 768 MiB, against the table's 146.

## 2027-01-07, at 8b93e61
**No bug found.** This review looked where the one above didn't. Its five gaps are still open.

Tried, from callers that added the package with `stet add`:
- Other builds. In JavaScript and Wasm, a VebMap matched a separate sorted list for 8,000 random steps
  at each of 11 widths from 0 to 26, and in Wasm at 27 too. A KeyedMap worked from Python.
- Other importers: a program that uses the map through a library, and one with Decimal keys and
  values that can't be copied. Both release under `must not panic`. A caller's own claim about a move
  is proved too.
- Changing a value through `get`, a search or a walk, in over a dozen spellings. Each changed the map or
  didn't compile, and none changed a copy. Nor does it compile to pass an optional key as a range's
  end without `some`, where `none` could have opened the range.
- Passing a KeyedMap's own keys and values back to its `insert`, `move` and `remove`. The answers were
  right, and valgrind found nothing.
- Values that might be mistaken for an empty slot, in 19 types, such as NaNs and the ends of each
  range. Also keys at the ends of Int, a trie made of maps, and a map as a constant.
- A panic in a conversion during a move, and in a cleanup during `clear`, each in an isolated task.
  Every value's cleanup still ran.
- Some 25 ways to call a 22-bit map, timed to catch a hidden copy, and both benchmarks, whose times are
  near README.md's.

### More gaps for the owner to decide
None of these breaks the spec, and each was seen.
1. **In a server's `shared_state`, each change costs as much as copying the whole map, with no
   warning.** Stet's guide recommends it for orders and jobs, and it copies the state for each change.
   One `insert` into a nearly empty VebMap of Ints took 0.03 ms at 16 bits, 1.1 ms at 20 and 46 ms at
   24. Behind a plain `locked port`, a hundred took 0.003 ms at 24 bits. Likewise,
   `books.get_or_insert(symbol, VebMap<Int>.new(22))` makes a map on every call, and took 8 ms each.
   Should README.md say what a copy costs, and where a server should keep a map?
2. **The widest maps can't be made in JavaScript, though `Width` allows them.** With `--lib js` on
   node, `new(27)` and `new(28)` throw "stopped: Memory", even for Bools. A process with a 24-bit map
   takes 514 MiB, against the table's 146. In Wasm, a 28-bit map works for Bools, but not for Ints.
   Should README.md give the limits for these builds?
3. **`stet publish` takes 15 minutes on four cores, and gives 363 `not-assumed` warnings.** It
   passes, and calls no claim false. But it can't prove the claims for every importer, so programs
   have to prove again those that they rely on. README.md only offers `stet add` of a folder. Is the
   package meant to be published?
