// Holds a move to the same work as an insertion or a removal, however far apart its keys are.

import ./helpers/counting

fn main() {
  // Choosing a KEY and printing an outcome both count as work, and are no part of the move. So each
  // call has one KEY, as an insertion does, and gives a Bool.
  counting.check_on_every_map([
    :single("move(0, KEY) is :moved"),
    :single("move(TOP / 2, KEY) is :moved"),
    :single("move(TOP, KEY) is :moved"),
  ])

  counting.check_on_keyed_maps([
    :single("move_from(map.position_of(0), KEY) is :moved"),
    :single("move_from(map.position_of(TOP / 2), KEY) is :moved"),
    :single("move_from(map.position_of(TOP), KEY) is :moved"),
  ])
}
