// What's proved of a VebMap's calls on one key.

import /veb { OutOfRange, VebMap }
import ./order { sorted_keys }

// `get` returns a place, so it can't have claims of its own.
pub fn get_gives_the_stored_value(map: VebMap<Text>, key: Int) -> read Text? {
  claim fails == not map.accepts(key)
  claim if fails OutOfRange(refusal) { refusal == map.refusal_of(key) }
  claim if succeeds { result == map.value_at(key) }
  claim terminates
  claim never allocates

  map.get(key)
}

// A change made in place reaches that key's value, and nothing else. It never adds a key.
pub fn change_in_place_reaches_one_value(edit map: VebMap<Text>, key: Int, take value: Text) {
  claim fails == not map.accepts(key)
  claim map.value_at(key) == if (old map).is_used(key) { some(value) } else { none }
  claim map.differs_only_at(key, old map) and map.size == old map.size

  if edit map.get(key) is some(place) { place = value }
}

// Inserting a new key and then removing it gives the value back, and restores every answer.
pub fn removal_undoes_insertion(edit map: VebMap<Text>, key: Int, value: Str) -> Text? {
  proved require map.accepts(key) and map.value_at(key) is none
  claim succeeds and result == value
  claim map.size == old map.size
  claim every other: Int { map.value_at(other) == (old map).value_at(other) }
  claim identical(map.minimum(), (old map).minimum())
    and identical(map.maximum(), (old map).maximum())
  claim every other in 0..1 << map.width {
    identical(map.successor(other), (old map).successor(other))
  }

  claim every other in 0..1 << map.width {
    identical(map.predecessor(other), (old map).predecessor(other))
  }

  map.insert(key, value)
  map.remove(key)
}

// Each of the four searches finds what a scan of the sorted list does.
pub proof fn searches_match_a_sorted_list(map: VebMap<Text>, key: Int) {
  require map.accepts(key)
  claim map.minimum()?.key == sorted_keys(map).first()
  claim map.maximum()?.key == sorted_keys(map).last()
  claim map.successor(key)?.key == sorted_keys(map).first_where(other => other > key)
  claim map.predecessor(key)?.key == sorted_keys(map).last_where(other => other < key)

  keys = sorted_keys(map)
  prove every other in keys { map.is_used(other) }
  prove if map.minimum() is some(entry) { keys.has(entry.key) }
  prove if map.successor(key) is some(entry) { keys.has(entry.key) }
}

// A caller that goes from the minimum to each successor comes to the end, and meets every key once,
// in order, and no others.
pub fn successors_meet_every_key(map: VebMap<Text>) -> List<Int> {
  claim succeeds and every key: Int { result.has(key) == map.is_used(key) }
  claim succeeds and every i in 1..result.size { result[i - 1] < result[i] }
  claim terminates

  spec end = 1 << map.width
  var keys = List<Int>(), next = map.minimum()?.key
  while next is some(key) {
    invariant if next is some(ahead) { map.is_used(ahead) }
    invariant every other: Int {
      keys.has(other) == (map.is_used(other) and other < (next else end))
    }

    decreases end - (next else end)

    keys.push(key)
    next = map.successor(key)?.key
  }

  keys
}
