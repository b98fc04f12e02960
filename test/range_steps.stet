// Holds finding or taking an entry in a range to the same work as a call on one key. A walk or a
// removal is allowed that much once, and again for each entry that it visits.

import ./helpers/counting

fn main() {
  counting.check_on_every_map([
    :single("first_in(RANGE)"),
    :single("last_in(RANGE)"),
    :single("at_or_above(KEY)"),
    :single("at_or_below(KEY)"),
    :single("take_first_in(RANGE)"),
    :single("take_last_in(RANGE)"),
    :single("take_minimum()"),
    :single("take_maximum()"),
    // These two stop early, so they mustn't pay for the entries that they didn't see.
    :single("upward().first()"),
    :single("downward().first()"),
    :visiting("upward().count()"),
    :visiting("downward().count()"),
    :visiting("upward_in(RANGE).count()"),
    :visiting("downward_in(RANGE).count()"),
    :visiting("remove_all_in(RANGE)"),
    :visiting("clear()"),
  ])
}
