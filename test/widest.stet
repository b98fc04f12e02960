// Fills the widest map with every key, and then empties it, checking the answers on the way.

import veb { VebMap }

const key_count = 1 << veb.max_width

data WrongAnswer { call: Text, key: Int }

fn check(is_right: Bool, call: Str, key: Int) {
  if not is_right { fail WrongAnswer { call, key } }
}

fn value_for(key: Int) -> u8 { u8(key % 251) }

fn main() {
  var map = VebMap<u8>.new(veb.max_width)

  // Each key is a new minimum, which pushes the last one down into the clusters.
  for key in reverse 0..key_count {
    check(map.insert(key, value_for(key)) is none, "insert", key)
  }

  check(map.size == key_count, "size", key_count)

  for key in 1..key_count by 2 { check(map.remove(key) == value_for(key), "remove", key) }
  for key in 2..key_count by 2 {
    check(map.successor(key - 2)?.key == key, "successor", key - 2)
    check(map.predecessor(key)?.key == key - 2, "predecessor", key)
  }

  for key in 0..key_count by 2 {
    check(map.minimum()?.key == key, "minimum", key)
    check(map.maximum()?.key == key_count - 2, "maximum", key)
    check(map.remove(key) == value_for(key), "remove", key)
  }

  check(map.is_empty() and map.successor(0) is none, "is_empty", 0)
}
