// These aren't laws. They're the maps and the calls that make a KeyedMap's claims and laws cover
// any conversion of i16 keys.

import /keyed { KeyedMap }
import /veb { Width }

fn shifted(key: i16) -> Int { Int(key) + 32_768 }

// Some laws require a conversion that keeps its keys in order. This shows that there is one, and
// its map accepts every key.
pub fn signed_map() -> KeyedMap<i16, Text> {
  claim result.is_valid() and every key: i16 { result.accepts(key) }
  claim every a: i16, b: i16 { (a < b) == result.is_before(a, b) }

  KeyedMap<i16, Text>.new(16, shifted)
}

// A proof about a stored function covers those that the program stores. A table can stand for any
// conversion at all, even one that's out of order, out of range or gives two keys one integer.
pub fn map_from_table(width: Width, take numbers: List<Int>) -> KeyedMap<i16, Text> {
  KeyedMap<i16, Text>.new(width, from_table(_, numbers))
}

fn from_table(key: i16, numbers: [Int]) -> Int { numbers.get(shifted(key)) else -1 }

// A call's own claims are only proved for any conversion if code makes it, as these two do.
pub fn call_each_search(map: KeyedMap<i16, Text>, low: i16, high: i16) {
  claim fails == not map.accepts_range(low, high)

  _ = (map.has(low), map.is_empty(), map.max_int())
  _ = (map.minimum(), map.maximum(), map.successor(low), map.predecessor(high))
  _ = (map.first_in(low, high), map.last_in(low, high), map.at_or_above(low), map.at_or_below(high))
}

pub fn call_each_removal_by_range(edit map: KeyedMap<i16, Text>, low: i16?, high: i16?) {
  claim fails == not map.accepts_range(low, high)
  claim if succeeds { map.is_empty() }

  _ = map.take_first_in(low, high)
  _ = map.take_last_in(low, high)
  _ = map.take_minimum()
  _ = map.take_maximum()
  map.remove_all_in(low, high)
  map.clear()
}
