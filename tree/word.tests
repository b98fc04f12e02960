import ./model

test "a word agrees with a sorted list" (seed: Int) {
  model.expect_random_run_matches<Word>(6, seed)
}

expect without_bit(0b110, 1) == 0b100 and without_bit(0b110, 1, only_if: false) == 0b110
