// What's proved of a KeyedMap's calls on one key.

import /keyed { KeyedMap }

pub fn get_gives_the_stored_value(map: KeyedMap<i16, Text>, key: i16) -> read Text? {
  claim fails == not map.accepts(key)
  claim if succeeds { result == map.value_at(key) }

  map.get(key)
}

pub fn change_in_place_reaches_one_value(
  edit map: KeyedMap<i16, Text>,
  key: i16,
  take value: Text,
) {
  claim fails == not map.accepts(key)
  claim map.value_at(key) == if (old map).is_used(key) { some(value) } else { none }
  claim map.differs_only_at(key, old map) and map.size() == (old map).size()
  claim if (old map).is_valid() { map.is_valid() }

  if edit map.get(key) is some(place) { place = value }
}

pub fn removal_undoes_insertion(edit map: KeyedMap<i16, Text>, key: i16, value: Str) -> Text? {
  proved require map.accepts(key) and not map.is_used(key)
  claim succeeds and result == value
  claim map.size() == (old map).size()
  claim every other: i16 { map.value_at(other) == (old map).value_at(other) }

  map.insert(key, value)
  map.remove(key)
}

// If a conversion keeps its keys in order, then the searches go by the keys' own order.
pub proof fn searches_go_by_key(map: KeyedMap<i16, Text>, key: i16, used: i16) {
  require map.is_valid(), map.accepts(key), map.is_used(used)
  require every a: i16, b: i16 { (a < b) == map.is_before(a, b) }
  claim map.minimum() is some(entry) and entry.key <= used
  claim map.maximum() is some(entry) and used <= entry.key
  claim if key < used {
    map.successor(key) is some(entry) and key < entry.key <= used
  }

  claim if used < key {
    map.predecessor(key) is some(entry) and used <= entry.key < key
  }
}
