// This file is only here for its proofs, and users can't import it.

import ./veb { VebMap }

// `get` returns a place, so it can't have claims of its own.
pub fn look_up(map: VebMap<Text>, key: Int) -> read Text? {
  claim fails == not map.accepts(key)
  claim if succeeds { result == map.value_at(key) }
  claim terminates
  claim never allocates

  map.get(key)
}

// Inserting a new key and then removing it gives the value back, and restores the earlier contents.
pub fn insert_then_remove(edit map: VebMap<Text>, key: Int, value: Str) -> Text? {
  proved require map.accepts(key) and map.value_at(key) is none
  claim succeeds and result == value
  claim map.size == old map.size
  claim every other: Int { map.value_at(other) == (old map).value_at(other) }

  map.insert(key, value)
  map.remove(key)
}
