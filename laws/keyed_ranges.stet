// What's proved of a KeyedMap's calls on ranges.

import /keyed { KeyedMap }
import ./order { is_in_order }

// If a conversion keeps its keys in order, then the ranges go by the keys' own order.
pub proof fn ranges_go_by_key(map: KeyedMap<i16, Text>, low: i16, high: i16, used: i16) {
  require map.is_valid(), map.accepts_range(low, high), map.is_used(used), low <= used <= high
  require every a: i16, b: i16 { (a < b) == map.is_before(a, b) }
  claim every key: i16 { map.is_between(key, low, high) == (low <= key <= high) }
  claim map.first_in(low, high) is some(entry) and low <= entry.key <= used
  claim map.last_in(low, high) is some(entry) and used <= entry.key <= high
  claim map.at_or_above(low) is some(entry) and low <= entry.key <= used
  claim map.at_or_below(high) is some(entry) and used <= entry.key <= high
}

// A loop over a range comes to its end, and meets each of its entries once, in order, and no
// others.
pub fn walk_meets_its_range_in_order(
  map: KeyedMap<i16, Text>,
  low: i16?,
  high: i16?,
  is_upward: Bool,
) -> List<(i16, Text)> {
  proved require map.is_valid()
  claim fails == not map.accepts_range(low, high)
  claim if succeeds {
    every pair in result {
      map.has_entry(pair.0, pair.1) and map.is_between(pair.0, low, high)
    }
  }

  claim every key: i16 {
    if succeeds and map.is_used(key) and map.is_between(key, low, high) {
      has_key(map, result, key)
    }
  }

  claim if succeeds { is_sorted(map, result, is_upward) }

  entries = if is_upward { map.upward_in(low, high) } else { map.downward_in(low, high) }
  var pairs = List<(i16, Text)>()
  for entry in entries {
    // What's ahead comes after what's been met, so the list stays in order.
    invariant _rest.is_upward() == is_upward and is_sorted(map, pairs, is_upward)
    invariant every pair in pairs {
      map.has_entry(pair.0, pair.1) and map.is_between(pair.0, low, high)
    }

    invariant every key: i16 {
      if map.is_used(key) and map.is_between(key, low, high) {
        has_key(map, pairs, key) or _rest.ahead_at(map.number_of(key)) is not none
      }
    }

    invariant every number: Int {
      if _rest.ahead_at(number) is some(pair) {
        map.number_of(pair.0) == number
          and map.has_entry(pair.0, pair.1)
          and map.is_between(pair.0, low, high)
          and if pairs.last() is some(last) {
            is_in_order(map.number_of(last.0), number, is_upward)
          }
      }
    }

    decreases _rest.span_ahead()

    pairs.push((copy entry.key, copy entry.value))
  }

  pairs
}

spec fn has_key(map: KeyedMap<i16, Text>, pairs: [(i16, Text)], key: i16) -> Bool {
  any pair in pairs { map.number_of(pair.0) == map.number_of(key) }
}

spec fn is_sorted(map: KeyedMap<i16, Text>, pairs: [(i16, Text)], is_upward: Bool) -> Bool {
  every i in 1..pairs.size {
    is_in_order(map.number_of(pairs[i - 1].0), map.number_of(pairs[i].0), is_upward)
  }
}

// A walk of the whole map is that of a range with two open ends.
pub proof fn whole_walks_are_ranges(map: KeyedMap<i16, Text>) {
  claim identical(map.upward(), map.upward_in(none, none))
  claim identical(map.downward(), map.downward_in(none, none))
}
