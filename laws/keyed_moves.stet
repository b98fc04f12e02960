// What's proved of a KeyedMap's moves, beyond the claims of `move` itself.

import /keyed { KeyedMap }
import /veb { MoveOutcome, OutOfRange }

pub fn move_loses_no_value(edit map: KeyedMap<i16, Text>, old_key: i16, new_key: i16) -> Text? {
  claim succeeds and map.size() + Int(result is not none) == (old map).size()
  claim every key: i16 {
    if (old map).value_at(key) is some(value) {
      map.value_at(key) == value or map.value_at(new_key) == value or result == value
    }
  }

  outcome = map.move(old_key, new_key) catch _ { return none }
  if outcome is :replaced(value) { value } else { none }
}

// A search finds a moved entry under the user's new key, with the value that it had.
pub fn search_finds_a_moved_entry(edit map: KeyedMap<i16, Text>, old_key: i16, new_key: i16) {
  proved require map.is_valid() and map.is_used(old_key) and map.accepts(new_key)
  claim succeeds and map.is_valid()
  claim map.at_or_above(new_key) is some(entry)
    and entry.key == new_key
    and entry.value == (old map).value_at(old_key)

  _ = map.move(old_key, new_key)
}

type MoveEnding = finished(MoveOutcome<Text>) | refused(OutOfRange)

// Moving from a key's position does just what moving by that key does, even if it's refused.
pub fn move_from_matches_move(
  edit map: KeyedMap<i16, Text>,
  edit twin: KeyedMap<i16, Text>,
  old_key: i16,
  new_key: i16,
) -> Bool {
  proved require identical(map, twin)
  claim result and map.size() == twin.size()
  claim every key: i16, value: Text { map.has_entry(key, value) == twin.has_entry(key, value) }

  position = map.position_of(old_key)
  by_position = MoveEnding.finished(map.move_from(position, new_key)) catch e { :refused(e) }
  by_key = MoveEnding.finished(twin.move(old_key, new_key)) catch e { :refused(e) }
  by_position == by_key
}

// The entry that a search found is the one that moves, and any value that it displaces comes back.
pub fn move_from_moves_the_found_entry(
  edit map: KeyedMap<i16, Text>,
  key: i16,
  new_key: i16,
) -> Text? {
  proved require map.is_valid() and map.accepts(key) and map.accepts(new_key)
  claim succeeds and map.size() + Int(result is not none) == (old map).size()
  claim if succeeds and (old map).successor(key) is some(found) {
    map.has_entry(new_key, found.value)
      and (map.is_same(found.key, new_key)
        or (not map.is_used(found.key) and result == (old map).value_at(new_key)))
  }

  entry = try map.successor(key)
  outcome = map.move_from(map.position_of(entry.key), new_key)
  if outcome is :replaced(value) { value } else { none }
}
