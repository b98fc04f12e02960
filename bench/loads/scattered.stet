// A 24-bit map of integers under scattered keys, which is too large for the nearer caches.

import random
import veb { VebMap }

const key_mask = (1 << 24) - 1

// Shuffles the 24-bit numbers, so that different indexes give different keys.
fn key_at(index: Int) -> Int {
  mixed = (index * 0x9e_3779) & key_mask
  ((mixed ^ (mixed >> 12)) * 0x85_ebcb) & key_mask
}

// Fills a map, gives it a mix of calls, walks it and empties it. Returns a checksum of the answers.
pub fn run(entries: Size, calls: Size) -> Int {
  var map = VebMap<Int>.new(24), rng = random.new(3), checksum = 0
  for index in 0..entries { map.insert(key_at(index), index) }

  // Half of these keys are in the map, so it stays about the same size.
  for call in 0..calls {
    key = key_at(rng.below(2 * entries))
    answer = match rng.below(5) {
      0 => map.get(key) else -1
      1 => map.insert(key, call) else -1
      2 => map.remove(key) else -1
      3 => if map.successor(key) is some(entry) { entry.key + entry.value } else { -1 }
      else => if map.predecessor(key) is some(entry) { entry.key + entry.value } else { -1 }
    }

    checksum = checksum *% 31 +% answer
  }

  var next = map.minimum()
  while next is some(entry) {
    checksum = checksum *% 31 +% entry.value
    next = map.successor(entry.key)
  }

  while map.minimum()?.key is some(key) { checksum = checksum *% 31 +% (map.remove(key) else -1) }

  checksum
}
