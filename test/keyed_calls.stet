// Proves that a KeyedMap's calls end and never allocate, with keys and values that own memory.
//
// These claims need a whole program. In a library, an importer could store any conversion.

import veb/keyed { KeyedMap }

fn name_length(name: Text) -> Int { name.size }

fn make_every_call(
  edit map: KeyedMap<Text, Text>,
  key: Text,
  take new_key: Text,
  take value: Text,
) {
  claim terminates
  claim never allocates

  map.insert(new_key, value)
  if edit map.get(key) is some(stored) { stored.clear() }
  _ = (map.has(key), map.size(), map.is_empty())
  _ = (map.minimum(), map.maximum(), map.successor(key), map.predecessor(key))
  map.remove(key)
}

fn main() {
  var map = KeyedMap<Text, Text>.new(4, name_length)
  make_every_call(edit map, "gull", "heron", "wader")
}
