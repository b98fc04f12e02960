// Holds the work of each call on one key to the logarithm of the map's width.

import ./helpers/counting

fn main() {
  counting.check_on_every_map([
    :single("has(KEY)"),
    :single("get(KEY)"),
    :single("insert(KEY, false)"),
    :single("remove(KEY)"),
    :single("minimum()"),
    :single("maximum()"),
    :single("successor(KEY)"),
    :single("predecessor(KEY)"),
  ])
}
