import ./model { Checked }

test "a block agrees with a sorted list" (seed: Int) {
  model.expect_random_run_matches<Block>(12, seed)
}

test "every key of a block finds the keys at the edges of its words" {
  var checked = Checked<Block>.new(12)
  for key in [0, 63, 64, 127, 2048, 4031, 4032, 4095] { checked.toggle(key) }
  for key in 0..4096 { checked.expect_neighbors(key) }
}

test "a full block is emptied in order" {
  var block = Block.empty(12)
  for key in 0..4096 { block.insert(key) }
  for key in 0..4096 {
    expect block.minimum() == key and block.maximum() == 4095
    block.remove(key)
  }

  expect block == Block.empty(12)
}
