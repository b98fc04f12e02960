// Proves that a KeyedMap's calls end and never allocate, with keys and values that own memory.
//
// These claims need a whole program. In a library, an importer could store any conversion.

import veb/keyed { KeyedMap, KeyedWalk }

fn name_length(name: Text) -> Int { name.size }

fn make_every_call(
  edit map: KeyedMap<Text, Text>,
  key: Text,
  take new_key: Text,
  take value: Text,
) {
  claim terminates
  claim never allocates

  map.insert(new_key, value)
  if edit map.get(key) is some(stored) { stored.clear() }
  _ = (map.has(key), map.size(), map.is_empty(), map.width(), map.max_int())
  _ = (map.minimum(), map.maximum(), map.successor(key), map.predecessor(key))
  map.remove(key)
}

fn make_a_move(edit map: KeyedMap<Text, Text>, old_key: Text, take new_key: Text) {
  claim terminates
  claim never allocates

  _ = map.move(old_key, new_key)
}

fn make_every_call_on_a_range(edit map: KeyedMap<Text, Text>, low: Text, high: Text) {
  claim terminates
  claim never allocates

  _ = (map.first_in(low, high), map.last_in(low, none), map.at_or_above(low), map.at_or_below(high))
  take_a_step(map.upward())
  take_a_step(map.downward())
  take_a_step(map.upward_in(low, high))
  take_a_step(map.downward_in(none, high))
  _ = (map.take_first_in(low, high), map.take_last_in(low, high))
  _ = (map.take_minimum(), map.take_maximum())
  map.remove_all_in(low, high)
  map.clear()
}

fn take_a_step(take walk: KeyedWalk<Text, Text>) { _ = walk.next() }

fn main() {
  var map = KeyedMap<Text, Text>.new(4, name_length)
  make_every_call(edit map, "gull", "heron", "wader")
  make_a_move(edit map, "heron", "tern")
  make_every_call_on_a_range(edit map, "gull", "plover")
}
