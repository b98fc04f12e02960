// What it means for keys to be in order, for the laws of searches and walks.

import /veb { VebMap }

// The plain sorted list of a map's keys, which is found by trying each one in turn.
pub spec fn sorted_keys(map: VebMap<Text>) -> [Int] {
  opaque

  claim every key: Int { result.has(key) == map.is_used(key) }
  claim every j in 0..result.size {
    every i in 0..j { result[i] < result[j] }
  }

  range_list(0, 1 << map.width).filter(key => map.is_used(key))
}

pub spec fn is_in_order(earlier: Int, later: Int, is_upward: Bool) -> Bool {
  if is_upward { earlier < later } else { later < earlier }
}
