// Times ranges in a built program, where a cost that grew with the span or the map would take
// hours.

import veb { VebMap }
import ./helpers/answers { check }
import ./helpers/timing { repeat_within }

const time_limit = 10s

fn walk_and_clear_two_far_keys() {
  var map = VebMap<u8>.new(28)
  repeat_within(time_limit, "walking and clearing two far keys", () => {
    map.insert(0, 1)
    map.insert(268_435_455, 2)

    var walk = map.upward()
    check(
      walk.next()?.key == 0 and walk.next()?.key == 268_435_455 and walk.next() is none,
      "upward",
    )
    check(map.clear() == 2, "clear")
  })
}

fn stop_early_in_a_full_map() {
  var map = VebMap<Int>.new(16)
  for key in 0..=map.max_key() { map.insert(key, key) }

  repeat_within(time_limit, "stopping early in a full map", () => {
    var met = 0
    for entry in map.upward() {
      check(entry.key == met and entry.value == met, "upward")
      met += 1
      if met == 3 { break }
    }

    check(met == 3, "upward")
  })
}

fn main() {
  walk_and_clear_two_far_keys()
  stop_early_in_a_full_map()
}
