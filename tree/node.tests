import ./block { Block }
import ./model { Checked }

// A cluster of just two keys, so that a tree with several levels is small enough to try in full.
type Pair { has_zero: Bool, has_one: Bool }

Pair is Cluster {
  max_width = 1

  fn empty(_width: Int) -> Pair { Pair { has_zero: false, has_one: false } }
  fn is_empty(self) -> Bool { not @has_zero and not @has_one }

  fn minimum(self) -> Int {
    if @has_zero { 0 } else { 1 }
  }

  fn maximum(self) -> Int {
    if @has_one { 1 } else { 0 }
  }

  fn insert(edit self, key: Int) {
    if key == 0 { @has_zero = true } else { @has_one = true }
  }

  fn remove(edit self, key: Int) {
    if key == 0 { @has_zero = false } else { @has_one = false }
  }

  fn successor(self, key: Int) -> Int? {
    if key == 0 and @has_one { 1 } else { none }
  }

  fn predecessor(self, key: Int) -> Int? {
    if key == 1 and @has_zero { 0 } else { none }
  }
}

test "two levels are right for every set of 4-bit keys" {
  set_time_limit(120s)

  // This order of changes, a Gray code, visits each of the 65,536 sets once.
  var checked = Checked<Node<Node<Pair>>>.new(4)
  for step in 1..1 << 16 {
    checked.toggle(u64(step).trailing_zeros())
    for key in 0..16 { checked.expect_neighbors(key) }
  }
}

test "any change to any set of 3-bit keys is undone exactly by its opposite" {
  for members in 0..256 {
    var checked = Checked<Node<Node<Pair>>>.new(3)
    for key in 0..8 {
      if (members >> key) & 1 == 1 { checked.toggle(key) }
    }

    before = copy checked.cluster
    for key in 0..8 {
      checked.toggle(key)
      checked.toggle(key)
      expect checked.cluster == before
    }
  }
}

test "three levels agree with a sorted list" (seed: Int) {
  model.expect_random_run_matches<Node<Node<Node<Pair>>>>(each(5, 8), seed)
}

test "a node of blocks agrees with a sorted list" (seed: Int) {
  model.expect_random_run_matches<Node<Block>>(each(13, 19), seed)
}
