// This file is only here for its proofs, and users can't import it.

// This covers both maps. On their own modules it would stop the release of any library that imports
// them, since Stet doesn't use this package's claims to prove the guards of a library's instances.
must not panic

import ./keyed { KeyedMap }
import ./veb { OutOfRange, VebMap, Width }

// `get` returns a place, so it can't have claims of its own.
pub fn look_up(map: VebMap<Text>, key: Int) -> read Text? {
  claim fails == not map.accepts(key)
  claim if fails OutOfRange(refusal) { refusal == map.refusal_of(key) }
  claim if succeeds { result == map.value_at(key) }
  claim terminates
  claim never allocates

  map.get(key)
}

// A change made in place reaches that key's value, and nothing else. It never adds a key.
pub fn change_in_place(edit map: VebMap<Text>, key: Int, take value: Text) {
  claim fails == not map.accepts(key)
  claim map.value_at(key) == if (old map).is_used(key) { some(value) } else { none }
  claim map.differs_only_at(key, old map) and map.size == old map.size

  if edit map.get(key) is some(place) { place = value }
}

// Inserting a new key and then removing it gives the value back, and restores every answer.
pub fn insert_then_remove(edit map: VebMap<Text>, key: Int, value: Str) -> Text? {
  proved require map.accepts(key) and map.value_at(key) is none
  claim succeeds and result == value
  claim map.size == old map.size
  claim every other: Int { map.value_at(other) == (old map).value_at(other) }
  claim identical(map.minimum(), (old map).minimum())
    and identical(map.maximum(), (old map).maximum())
  claim every other in 0..1 << map.width {
    identical(map.successor(other), (old map).successor(other))
  }

  claim every other in 0..1 << map.width {
    identical(map.predecessor(other), (old map).predecessor(other))
  }

  map.insert(key, value)
  map.remove(key)
}

// The plain sorted list of a map's keys, which is found by trying each one in turn.
spec fn sorted_keys(map: VebMap<Text>) -> [Int] {
  opaque

  claim every key: Int { result.has(key) == map.is_used(key) }
  claim every j in 0..result.size {
    every i in 0..j { result[i] < result[j] }
  }

  range_list(0, 1 << map.width).filter(key => map.is_used(key))
}

// Each of the four searches finds what a scan of that list does.
pub proof fn searches_match_a_sorted_list(map: VebMap<Text>, key: Int) {
  require map.accepts(key)
  claim map.minimum()?.key == sorted_keys(map).first()
  claim map.maximum()?.key == sorted_keys(map).last()
  claim map.successor(key)?.key == sorted_keys(map).first_where(other => other > key)
  claim map.predecessor(key)?.key == sorted_keys(map).last_where(other => other < key)

  keys = sorted_keys(map)
  prove every other in keys { map.is_used(other) }
  prove if map.minimum() is some(entry) { keys.has(entry.key) }
  prove if map.successor(key) is some(entry) { keys.has(entry.key) }
}

// A caller that walks the map comes to its end, and meets every key once, in order, and no others.
pub fn walk(map: VebMap<Text>) -> List<Int> {
  claim succeeds and every key: Int { result.has(key) == map.is_used(key) }
  claim succeeds and every i in 1..result.size { result[i - 1] < result[i] }
  claim terminates

  spec end = 1 << map.width
  var keys = List<Int>(), next = map.minimum()?.key
  while next is some(key) {
    invariant if next is some(ahead) { map.is_used(ahead) }
    invariant every other: Int {
      keys.has(other) == (map.is_used(other) and other < (next else end))
    }

    decreases end - (next else end)

    keys.push(key)
    next = map.successor(key)?.key
  }

  keys
}

pub fn keyed_look_up(map: KeyedMap<i16, Text>, key: i16) -> read Text? {
  claim fails == not map.accepts(key)
  claim if succeeds { result == map.value_at(key) }

  map.get(key)
}

pub fn keyed_change_in_place(edit map: KeyedMap<i16, Text>, key: i16, take value: Text) {
  claim fails == not map.accepts(key)
  claim map.value_at(key) == if (old map).is_used(key) { some(value) } else { none }
  claim map.differs_only_at(key, old map) and map.size() == (old map).size()
  claim if (old map).is_valid() { map.is_valid() }

  if edit map.get(key) is some(place) { place = value }
}

pub fn keyed_insert_then_remove(edit map: KeyedMap<i16, Text>, key: i16, value: Str) -> Text? {
  proved require map.accepts(key) and not map.is_used(key)
  claim succeeds and result == value
  claim map.size() == (old map).size()
  claim every other: i16 { map.value_at(other) == (old map).value_at(other) }

  map.insert(key, value)
  map.remove(key)
}

// If a conversion keeps its keys in order, then the searches go by the keys' own order.
pub proof fn keyed_searches_go_by_key(map: KeyedMap<i16, Text>, key: i16, used: i16) {
  require map.is_valid(), map.accepts(key), map.is_used(used)
  require every a: i16, b: i16 { (a < b) == map.is_before(a, b) }
  claim map.minimum() is some(entry) and entry.key <= used
  claim map.maximum() is some(entry) and used <= entry.key
  claim if key < used {
    map.successor(key) is some(entry) and key < entry.key <= used
  }

  claim if used < key {
    map.predecessor(key) is some(entry) and used <= entry.key < key
  }
}

fn shifted(key: i16) -> Int { Int(key) + 32_768 }

// There are such maps, and this one accepts every key.
pub fn signed_map() -> KeyedMap<i16, Text> {
  claim result.is_valid() and every key: i16 { result.accepts(key) }
  claim every a: i16, b: i16 { (a < b) == result.is_before(a, b) }

  KeyedMap<i16, Text>.new(16, shifted)
}

// A proof about a stored function covers those that the program stores. A table can stand for any
// conversion at all, even one that's out of order, out of range or gives two keys one integer.
pub fn map_from_table(width: Width, take numbers: List<Int>) -> KeyedMap<i16, Text> {
  KeyedMap<i16, Text>.new(width, from_table(_, numbers))
}

fn from_table(key: i16, numbers: [Int]) -> Int { numbers.get(shifted(key)) else -1 }
