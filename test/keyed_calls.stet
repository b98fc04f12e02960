// Proves that a KeyedMap's calls end and never allocate, with keys and values that own memory.
//
// These claims need a whole program. In a library, an importer could store any conversion.

import veb/keyed { KeyedEntry, KeyedMap, KeyedWalk }

fn name_length(name: Text) -> Int { name.size }

// Each key or value that the map keeps is a separate argument, since using one twice would copy it.
fn make_every_call(
  edit map: KeyedMap<Text, Text>,
  low: Text,
  high: Text,
  take inserted_key: Text,
  take value: Text,
  take moved_key: Text,
  take moved_again_key: Text,
) {
  claim terminates
  claim never allocates

  map.insert(inserted_key, value)
  if edit map.get(low) is some(stored) { stored.clear() }
  _ = (map.has(low), map.size(), map.is_empty(), map.width(), map.max_int())
  _ = (map.minimum(), map.maximum(), map.successor(low), map.predecessor(low))

  _ = map.move(low, moved_key)
  _ = map.move_from(map.position_of(high), moved_again_key)

  _ = (map.first_in(low, high), map.last_in(low, none), map.at_or_above(low), map.at_or_below(high))
  _ = take_a_step(map.upward())
  _ = take_a_step(map.downward())
  _ = take_a_step(map.upward_in(low, high))
  _ = take_a_step(map.downward_in(none, high))

  map.remove(low)
  _ = (map.take_first_in(low, high), map.take_last_in(low, high))
  _ = (map.take_minimum(), map.take_maximum())
  map.remove_all_in(low, high)
  map.clear()
}

type Search =
  | minimum
  | maximum
  | successor
  | predecessor
  | at_or_above
  | at_or_below
  | first_in
  | last_in
  | walk

// This covers the caller's side too, where Stet would copy a key that's borrowed from the map.
fn find_and_move(edit map: KeyedMap<Text, Text>, search: Search, key: Text, take new_key: Text) {
  claim terminates
  claim never allocates

  found = match search {
    :minimum => map.minimum()
    :maximum => map.maximum()
    :successor => map.successor(key)
    :predecessor => map.predecessor(key)
    :at_or_above => map.at_or_above(key)
    :at_or_below => map.at_or_below(key)
    :first_in => map.first_in(key, none)
    :last_in => map.last_in(none, key)
    :walk => take_a_step(map.upward_in(key, none))
  }

  if found is some(entry) { _ = map.move_from(map.position_of(entry.key), new_key) }
}

fn take_a_step(take walk: KeyedWalk<Text, Text>) -> KeyedEntry<Text, Text>? { walk.next() }

fn main() {
  var map = KeyedMap<Text, Text>.new(4, name_length)
  map.insert("tern", "seabird")
  for search in Search.all { find_and_move(edit map, search, "gull", "crake") }
  make_every_call(edit map, "heron", "plover", "gull", "seabird", "avocet", "egret")
}
