// Fills the widest map with every key, and then empties it, checking the answers on the way.

import veb { VebMap }
import ./helpers/answers { check }

const key_count = 1 << veb.max_width

fn value_for(key: Int) -> u8 { u8(key % 251) }

fn main() {
  var map = VebMap<u8>.new(veb.max_width)

  // Going downward makes each key a new minimum. The second filling, below, goes upward.
  for key in reverse 0..key_count {
    check(map.insert(key, value_for(key)) is none, "insert", key)
  }

  check(map.size == key_count, "size", key_count)

  check_walks(map)

  for key in 1..key_count by 2 { check(map.remove(key) == value_for(key), "remove", key) }
  for key in 2..key_count by 2 {
    check(map.successor(key - 2)?.key == key, "successor", key - 2)
    check(map.predecessor(key)?.key == key - 2, "predecessor", key)
  }

  for key in 0..key_count by 2 {
    check(map.minimum()?.key == key, "minimum", key)
    check(map.maximum()?.key == key_count - 2, "maximum", key)
    check(map.remove(key) == value_for(key), "remove", key)
  }

  check(map.is_empty() and map.successor(0) is none, "is_empty", 0)

  for key in 0..key_count { map.insert(key, value_for(key)) }
  empty_by_ranges(edit map)
}

// The map has to be full for this and the next.
fn check_walks(map: VebMap<u8>) {
  var next = 0
  for entry in map.upward() {
    check(entry.key == next and entry.value == value_for(next), "upward", next)
    next += 1
  }

  check(next == key_count, "upward", next)

  for entry in map.downward() {
    next -= 1
    check(entry.key == next and entry.value == value_for(next), "downward", next)
  }

  check(next == 0, "downward", next)
}

fn empty_by_ranges(edit map: VebMap<u8>) {
  quarter = key_count / 4
  check(map.remove_all_in(quarter, 2 * quarter - 1) == quarter, "remove_all_in", quarter)
  for key in 2 * quarter..3 * quarter {
    check(map.take_first_in(quarter, none)?.key == key, "take_first_in", key)
  }

  check(map.clear() == 2 * quarter and map.take_maximum() is none, "clear", 0)
}
