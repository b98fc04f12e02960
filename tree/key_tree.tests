import ./model

test "the tree agrees with a sorted list at every width" {
  set_time_limit(120s)
  width = each(0..=KeyTree.max_width)
  for seed in 0..2 { model.expect_random_run_matches<KeyTree>(width, seed) }
}

test "the tree agrees with a sorted list on each side of a new level" (seed: Int) {
  set_time_limit(120s)
  model.expect_random_run_matches<KeyTree>(each(12, 13, 18, 19, 24, 25), seed)
}
