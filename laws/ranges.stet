// What's proved of a VebMap's calls on ranges.

import /veb { VebMap, is_between }
import ./order { is_in_order, sorted_keys }

// The first and last entries in a range are those that a scan of the sorted list finds.
pub proof fn ranges_match_a_sorted_list(map: VebMap<Text>, low: Int?, high: Int?) {
  require map.accepts_range(low, high)
  claim map.first_in(low, high)?.key
    == sorted_keys(map).first_where(key => is_between(key, low, high))
  claim map.last_in(low, high)?.key
    == sorted_keys(map).last_where(key => is_between(key, low, high))

  keys = sorted_keys(map)
  prove every other in keys { map.is_used(other) }
}

// A loop over a range comes to its end, and meets each of its keys once, in order, and no others.
pub fn walk_meets_its_range_in_order(
  map: VebMap<Text>,
  low: Int?,
  high: Int?,
  is_upward: Bool,
) -> List<Int> {
  claim fails == not map.accepts_range(low, high)
  claim if succeeds {
    every key: Int {
      result.has(key) == (map.is_used(key) and is_between(key, low, high))
    }
  }

  claim if succeeds {
    every i in 1..result.size { is_in_order(result[i - 1], result[i], is_upward) }
  }

  claim terminates

  entries = if is_upward { map.upward_in(low, high) } else { map.downward_in(low, high) }
  var keys = List<Int>()
  for entry in entries {
    // Each of the range's keys has been met or is still ahead.
    invariant every key: Int {
      (keys.has(key) or _rest.ahead_at(key) is not none)
        == (map.is_used(key) and is_between(key, low, high))
    }

    invariant every key: Int {
      if _rest.ahead_at(key) is not none and keys.last() is some(last) {
        is_in_order(last, key, is_upward)
      }
    }

    // What's ahead comes after what's been met, so the list stays in order.
    invariant every i in 1..keys.size { is_in_order(keys[i - 1], keys[i], is_upward) }
    decreases _rest.span_ahead()

    keys.push(entry.key)
  }

  keys
}

// Removing a range leaves a map as removing its keys one by one does, and counts just those.
pub fn range_removal_matches_one_by_one(
  edit map: VebMap<Text>,
  edit twin: VebMap<Text>,
  low: Int?,
  high: Int?,
) -> (Int, Int) {
  proved require identical(map, twin) and map.accepts_range(low, high)
  claim succeeds and result.0 == result.1 and map.size == twin.size
  claim every key: Int { map.value_at(key) == twin.value_at(key) }
  claim twin.lost_range(low, high, old twin)

  var one_by_one = 0
  for key in 0..twin.max_key() + 1 {
    invariant twin.width == old twin.width and one_by_one == old twin.size - twin.size
    invariant every other: Int {
      twin.value_at(other)
        == if other < key and is_between(other, low, high) {
          none
        } else {
          (old twin).value_at(other)
        }
    }

    if (low else key) <= key <= (high else key) and twin.remove(key) is not none { one_by_one += 1 }
  }

  at_once = map.remove_all_in(low, high)
  proof map.same_keys_give_same_size(twin)
  (at_once, one_by_one)
}

// A generic call's claims are only proved for the types that code makes it with, so this also has
// `clear`'s own claims proved for Text values.
pub fn clear_leaves_the_map_empty(edit map: VebMap<Text>) -> Int {
  claim result == old map.size and map.is_empty()

  map.clear()
}
