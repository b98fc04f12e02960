// Times moves in a built program, where a cost that grew with the distance would take hours.

import veb { VebMap }
import ./work/timing { check, repeat_in_time }

fn main() {
  var map = VebMap<Char>.new(28)
  map.insert(0, 'a')
  repeat_in_time("moving an entry across the widest map and back", () => {
    check(map.move(0, 268_435_455) == :moved, "move")
    check(map.move(268_435_455, 0) == :moved, "move")
  })

  check(map.size == 1 and map.get(0) == 'a' and map.successor(0) is none, "move")
}
