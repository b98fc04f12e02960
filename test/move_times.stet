// Times moves in a built program, where a cost that grew with the distance would take hours.

import veb { VebMap }
import veb/keyed { KeyedMap }
import ./helpers/answers { check }
import ./helpers/timing { repeat_within }

const time_limit = 10s

fn same(key: i32) -> Int { key }

fn main() {
  move_by_key()
  move_what_was_found()
}

fn move_by_key() {
  var map = VebMap<Char>.new(28)
  map.insert(0, 'a')
  repeat_within(time_limit, "moving an entry across the widest map and back", () => {
    check(map.move(0, 268_435_455) == :moved, "move")
    check(map.move(268_435_455, 0) == :moved, "move")
  })

  check(map.size == 1 and map.get(0) == 'a' and map.successor(0) is none, "move")
}

fn move_what_was_found() {
  var map = KeyedMap<i32, Char>.new(28, same)
  map.insert(0, 'a')
  repeat_within(time_limit, "moving a found entry across the widest map and back", () => {
    for new_key in [i32(268_435_455), 0] {
      found = map.maximum() else panic("the map has an entry")
      check(map.move_from(map.position_of(found.key), new_key) == :moved, "move_from")
    }
  })

  check(map.size() == 1 and map.get(0) == 'a' and map.successor(0) is none, "move_from")
}
