// This file is only here for its proofs, and users can't import it.

// This covers both maps. On their own modules it would stop the release of any library that imports
// them, since Stet doesn't use this package's claims to prove the guards of a library's instances.
must not panic

import ./keyed { KeyedMap }
import ./veb { MoveOutcome, OutOfRange, VebMap, Width, is_between }

// `get` returns a place, so it can't have claims of its own.
pub fn look_up(map: VebMap<Text>, key: Int) -> read Text? {
  claim fails == not map.accepts(key)
  claim if fails OutOfRange(refusal) { refusal == map.refusal_of(key) }
  claim if succeeds { result == map.value_at(key) }
  claim terminates
  claim never allocates

  map.get(key)
}

// A change made in place reaches that key's value, and nothing else. It never adds a key.
pub fn change_in_place(edit map: VebMap<Text>, key: Int, take value: Text) {
  claim fails == not map.accepts(key)
  claim map.value_at(key) == if (old map).is_used(key) { some(value) } else { none }
  claim map.differs_only_at(key, old map) and map.size == old map.size

  if edit map.get(key) is some(place) { place = value }
}

// Inserting a new key and then removing it gives the value back, and restores every answer.
pub fn insert_then_remove(edit map: VebMap<Text>, key: Int, value: Str) -> Text? {
  proved require map.accepts(key) and map.value_at(key) is none
  claim succeeds and result == value
  claim map.size == old map.size
  claim every other: Int { map.value_at(other) == (old map).value_at(other) }
  claim identical(map.minimum(), (old map).minimum())
    and identical(map.maximum(), (old map).maximum())
  claim every other in 0..1 << map.width {
    identical(map.successor(other), (old map).successor(other))
  }

  claim every other in 0..1 << map.width {
    identical(map.predecessor(other), (old map).predecessor(other))
  }

  map.insert(key, value)
  map.remove(key)
}

// Whatever keys a move is given, each value is still in the map afterward or is handed back.
pub fn move_or_give_up(edit map: VebMap<Text>, old_key: Int, new_key: Int) -> Text? {
  claim succeeds and map.size + Int(result is not none) == old map.size
  claim every key: Int {
    if (old map).value_at(key) is some(value) {
      map.value_at(key) == value or map.value_at(new_key) == value or result == value
    }
  }

  outcome = map.move(old_key, new_key) catch _ { return none }
  if outcome is :replaced(value) { value } else { none }
}

// Moving an entry to a free key and back restores every key's value.
pub fn move_and_move_back(edit map: VebMap<Text>, home: Int, away: Int) {
  proved require map.is_used(home) and map.accepts(away) and not map.is_used(away)
  claim succeeds and map.size == old map.size
  claim every key: Int { map.value_at(key) == (old map).value_at(key) }

  _ = map.move(home, away)
  _ = map.move(away, home)
}

// The plain sorted list of a map's keys, which is found by trying each one in turn.
spec fn sorted_keys(map: VebMap<Text>) -> [Int] {
  opaque

  claim every key: Int { result.has(key) == map.is_used(key) }
  claim every j in 0..result.size {
    every i in 0..j { result[i] < result[j] }
  }

  range_list(0, 1 << map.width).filter(key => map.is_used(key))
}

// Each of the four searches finds what a scan of that list does.
pub proof fn searches_match_a_sorted_list(map: VebMap<Text>, key: Int) {
  require map.accepts(key)
  claim map.minimum()?.key == sorted_keys(map).first()
  claim map.maximum()?.key == sorted_keys(map).last()
  claim map.successor(key)?.key == sorted_keys(map).first_where(other => other > key)
  claim map.predecessor(key)?.key == sorted_keys(map).last_where(other => other < key)

  keys = sorted_keys(map)
  prove every other in keys { map.is_used(other) }
  prove if map.minimum() is some(entry) { keys.has(entry.key) }
  prove if map.successor(key) is some(entry) { keys.has(entry.key) }
}

// A caller that walks the map comes to its end, and meets every key once, in order, and no others.
pub fn walk(map: VebMap<Text>) -> List<Int> {
  claim succeeds and every key: Int { result.has(key) == map.is_used(key) }
  claim succeeds and every i in 1..result.size { result[i - 1] < result[i] }
  claim terminates

  spec end = 1 << map.width
  var keys = List<Int>(), next = map.minimum()?.key
  while next is some(key) {
    invariant if next is some(ahead) { map.is_used(ahead) }
    invariant every other: Int {
      keys.has(other) == (map.is_used(other) and other < (next else end))
    }

    decreases end - (next else end)

    keys.push(key)
    next = map.successor(key)?.key
  }

  keys
}

// The first and last entries in a range are those that a scan of the sorted list finds.
pub proof fn ranges_match_a_sorted_list(map: VebMap<Text>, low: Int?, high: Int?) {
  require map.accepts_range(low, high)
  claim map.first_in(low, high)?.key
    == sorted_keys(map).first_where(key => is_between(key, low, high))
  claim map.last_in(low, high)?.key
    == sorted_keys(map).last_where(key => is_between(key, low, high))

  keys = sorted_keys(map)
  prove every other in keys { map.is_used(other) }
}

// A loop over a range comes to its end, and meets each of its keys once, in order, and no others.
pub fn walk_range(map: VebMap<Text>, low: Int?, high: Int?, is_upward: Bool) -> List<Int> {
  claim fails == not map.accepts_range(low, high)
  claim if succeeds {
    every key: Int {
      result.has(key) == (map.is_used(key) and is_between(key, low, high))
    }
  }

  claim if succeeds {
    every i in 1..result.size { is_in_order(result[i - 1], result[i], is_upward) }
  }

  claim terminates

  entries = if is_upward { map.upward_in(low, high) } else { map.downward_in(low, high) }
  var keys = List<Int>()
  for entry in entries {
    // Each of the range's keys has been met or is still ahead.
    invariant every key: Int {
      (keys.has(key) or _rest.ahead_at(key) is not none)
        == (map.is_used(key) and is_between(key, low, high))
    }

    invariant every key: Int {
      if _rest.ahead_at(key) is not none and keys.last() is some(last) {
        is_in_order(last, key, is_upward)
      }
    }

    // What's ahead comes after what's been met, so the list stays in order.
    invariant every i in 1..keys.size { is_in_order(keys[i - 1], keys[i], is_upward) }
    decreases _rest.span_ahead()

    keys.push(entry.key)
  }

  keys
}

spec fn is_in_order(earlier: Int, later: Int, is_upward: Bool) -> Bool {
  if is_upward { earlier < later } else { later < earlier }
}

// Removing a range leaves a map as removing its keys one by one does, and counts just those.
pub fn remove_both_ways(
  edit map: VebMap<Text>,
  edit twin: VebMap<Text>,
  low: Int?,
  high: Int?,
) -> (Int, Int) {
  proved require identical(map, twin) and map.accepts_range(low, high)
  claim succeeds and result.0 == result.1 and map.size == twin.size
  claim every key: Int { map.value_at(key) == twin.value_at(key) }
  claim twin.lost_range(low, high, old twin)

  var one_by_one = 0
  for key in 0..twin.max_key() + 1 {
    invariant twin.width == old twin.width and one_by_one == old twin.size - twin.size
    invariant every other: Int {
      twin.value_at(other)
        == if other < key and is_between(other, low, high) {
          none
        } else {
          (old twin).value_at(other)
        }
    }

    if (low else key) <= key <= (high else key) and twin.remove(key) is not none { one_by_one += 1 }
  }

  at_once = map.remove_all_in(low, high)
  proof map.same_keys_give_same_size(twin)
  (at_once, one_by_one)
}

pub fn empty_out(edit map: VebMap<Text>) -> Int {
  claim result == old map.size and map.is_empty()

  map.clear()
}

pub fn keyed_look_up(map: KeyedMap<i16, Text>, key: i16) -> read Text? {
  claim fails == not map.accepts(key)
  claim if succeeds { result == map.value_at(key) }

  map.get(key)
}

pub fn keyed_change_in_place(edit map: KeyedMap<i16, Text>, key: i16, take value: Text) {
  claim fails == not map.accepts(key)
  claim map.value_at(key) == if (old map).is_used(key) { some(value) } else { none }
  claim map.differs_only_at(key, old map) and map.size() == (old map).size()
  claim if (old map).is_valid() { map.is_valid() }

  if edit map.get(key) is some(place) { place = value }
}

pub fn keyed_insert_then_remove(edit map: KeyedMap<i16, Text>, key: i16, value: Str) -> Text? {
  proved require map.accepts(key) and not map.is_used(key)
  claim succeeds and result == value
  claim map.size() == (old map).size()
  claim every other: i16 { map.value_at(other) == (old map).value_at(other) }

  map.insert(key, value)
  map.remove(key)
}

pub fn keyed_move_or_give_up(edit map: KeyedMap<i16, Text>, old_key: i16, new_key: i16) -> Text? {
  claim succeeds and map.size() + Int(result is not none) == (old map).size()
  claim every key: i16 {
    if (old map).value_at(key) is some(value) {
      map.value_at(key) == value or map.value_at(new_key) == value or result == value
    }
  }

  outcome = map.move(old_key, new_key) catch _ { return none }
  if outcome is :replaced(value) { value } else { none }
}

// A search finds a moved entry under the user's new key, with the value that it had.
pub fn keyed_move_then_search(edit map: KeyedMap<i16, Text>, old_key: i16, new_key: i16) {
  proved require map.is_valid() and map.is_used(old_key) and map.accepts(new_key)
  claim succeeds and map.is_valid()
  claim map.at_or_above(new_key) is some(entry)
    and entry.key == new_key
    and entry.value == (old map).value_at(old_key)

  _ = map.move(old_key, new_key)
}

type MoveEnding = finished(MoveOutcome<Text>) | refused(OutOfRange)

// Moving from a key's position does just what moving by that key does, even if it's refused.
pub fn keyed_move_both_ways(
  edit map: KeyedMap<i16, Text>,
  edit twin: KeyedMap<i16, Text>,
  old_key: i16,
  new_key: i16,
) -> Bool {
  proved require identical(map, twin)
  claim result and map.size() == twin.size()
  claim every key: i16, value: Text { map.has_entry(key, value) == twin.has_entry(key, value) }

  position = map.position_of(old_key)
  by_position = MoveEnding.finished(map.move_from(position, new_key)) catch e { :refused(e) }
  by_key = MoveEnding.finished(twin.move(old_key, new_key)) catch e { :refused(e) }
  by_position == by_key
}

// The entry that a search found is the one that moves, and any value that it displaces comes back.
pub fn keyed_search_then_move(edit map: KeyedMap<i16, Text>, key: i16, new_key: i16) -> Text? {
  proved require map.is_valid() and map.accepts(key) and map.accepts(new_key)
  claim succeeds and map.size() + Int(result is not none) == (old map).size()
  claim if succeeds and (old map).successor(key) is some(found) {
    map.has_entry(new_key, found.value)
      and (map.is_same(found.key, new_key)
        or (not map.is_used(found.key) and result == (old map).value_at(new_key)))
  }

  entry = try map.successor(key)
  outcome = map.move_from(map.position_of(entry.key), new_key)
  if outcome is :replaced(value) { value } else { none }
}

// If a conversion keeps its keys in order, then the searches go by the keys' own order.
pub proof fn keyed_searches_go_by_key(map: KeyedMap<i16, Text>, key: i16, used: i16) {
  require map.is_valid(), map.accepts(key), map.is_used(used)
  require every a: i16, b: i16 { (a < b) == map.is_before(a, b) }
  claim map.minimum() is some(entry) and entry.key <= used
  claim map.maximum() is some(entry) and used <= entry.key
  claim if key < used {
    map.successor(key) is some(entry) and key < entry.key <= used
  }

  claim if used < key {
    map.predecessor(key) is some(entry) and used <= entry.key < key
  }
}

// So do the ranges.
pub proof fn keyed_ranges_go_by_key(map: KeyedMap<i16, Text>, low: i16, high: i16, used: i16) {
  require map.is_valid(), map.accepts_range(low, high), map.is_used(used), low <= used <= high
  require every a: i16, b: i16 { (a < b) == map.is_before(a, b) }
  claim every key: i16 { map.is_between(key, low, high) == (low <= key <= high) }
  claim map.first_in(low, high) is some(entry) and low <= entry.key <= used
  claim map.last_in(low, high) is some(entry) and used <= entry.key <= high
  claim map.at_or_above(low) is some(entry) and low <= entry.key <= used
  claim map.at_or_below(high) is some(entry) and used <= entry.key <= high
}

// A loop over a range comes to its end, and meets each of its entries once, in order, and no
// others.
pub fn keyed_walk_range(
  map: KeyedMap<i16, Text>,
  low: i16?,
  high: i16?,
  is_upward: Bool,
) -> List<(i16, Text)> {
  proved require map.is_valid()
  claim fails == not map.accepts_range(low, high)
  claim if succeeds {
    every pair in result {
      map.has_entry(pair.0, pair.1) and map.is_between(pair.0, low, high)
    }
  }

  claim every key: i16 {
    if succeeds and map.is_used(key) and map.is_between(key, low, high) {
      has_key(map, result, key)
    }
  }

  claim if succeeds { is_sorted(map, result, is_upward) }

  entries = if is_upward { map.upward_in(low, high) } else { map.downward_in(low, high) }
  var pairs = List<(i16, Text)>()
  for entry in entries {
    // What's ahead comes after what's been met, so the list stays in order.
    invariant _rest.is_upward() == is_upward and is_sorted(map, pairs, is_upward)
    invariant every pair in pairs {
      map.has_entry(pair.0, pair.1) and map.is_between(pair.0, low, high)
    }

    invariant every key: i16 {
      if map.is_used(key) and map.is_between(key, low, high) {
        has_key(map, pairs, key) or _rest.ahead_at(map.number_of(key)) is not none
      }
    }

    invariant every number: Int {
      if _rest.ahead_at(number) is some(pair) {
        map.number_of(pair.0) == number
          and map.has_entry(pair.0, pair.1)
          and map.is_between(pair.0, low, high)
          and if pairs.last() is some(last) {
            is_in_order(map.number_of(last.0), number, is_upward)
          }
      }
    }

    decreases _rest.span_ahead()

    pairs.push((copy entry.key, copy entry.value))
  }

  pairs
}

spec fn has_key(map: KeyedMap<i16, Text>, pairs: [(i16, Text)], key: i16) -> Bool {
  any pair in pairs { map.number_of(pair.0) == map.number_of(key) }
}

spec fn is_sorted(map: KeyedMap<i16, Text>, pairs: [(i16, Text)], is_upward: Bool) -> Bool {
  every i in 1..pairs.size {
    is_in_order(map.number_of(pairs[i - 1].0), map.number_of(pairs[i].0), is_upward)
  }
}

// A walk of the whole map is that of a range with two open ends.
pub proof fn keyed_whole_walks_are_ranges(map: KeyedMap<i16, Text>) {
  claim identical(map.upward(), map.upward_in(none, none))
  claim identical(map.downward(), map.downward_in(none, none))
}

// A call's own claims are only proved for any conversion if code makes it, as these two do.
pub fn keyed_search(map: KeyedMap<i16, Text>, low: i16, high: i16) {
  claim fails == not map.accepts_range(low, high)

  _ = (map.has(low), map.is_empty(), map.max_int())
  _ = (map.minimum(), map.maximum(), map.successor(low), map.predecessor(high))
  _ = (map.first_in(low, high), map.last_in(low, high), map.at_or_above(low), map.at_or_below(high))
}

pub fn keyed_empty_out(edit map: KeyedMap<i16, Text>, low: i16?, high: i16?) {
  claim fails == not map.accepts_range(low, high)
  claim if succeeds { map.is_empty() }

  _ = map.take_first_in(low, high)
  _ = map.take_last_in(low, high)
  _ = map.take_minimum()
  _ = map.take_maximum()
  map.remove_all_in(low, high)
  map.clear()
}

fn shifted(key: i16) -> Int { Int(key) + 32_768 }

// There are such maps, and this one accepts every key.
pub fn signed_map() -> KeyedMap<i16, Text> {
  claim result.is_valid() and every key: i16 { result.accepts(key) }
  claim every a: i16, b: i16 { (a < b) == result.is_before(a, b) }

  KeyedMap<i16, Text>.new(16, shifted)
}

// A proof about a stored function covers those that the program stores. A table can stand for any
// conversion at all, even one that's out of order, out of range or gives two keys one integer.
pub fn map_from_table(width: Width, take numbers: List<Int>) -> KeyedMap<i16, Text> {
  KeyedMap<i16, Text>.new(width, from_table(_, numbers))
}

fn from_table(key: i16, numbers: [Int]) -> Int { numbers.get(shifted(key)) else -1 }
