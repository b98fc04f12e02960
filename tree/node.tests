import random
import ./block { Block }
import ./model { Checked }

// A cluster of just two keys, so that a tree with several levels is small enough to try in full.
type Pair { has_zero: Bool, has_one: Bool }

Pair is Cluster {
  max_width = 1

  spec fn holds(self, key: Int) -> Bool { key == 0 and @has_zero or key == 1 and @has_one }
  spec fn capacity(self) -> Int { 2 }
  spec fn is_valid(self) -> Bool { true }

  fn empty(_width: Int) -> Pair { Pair { has_zero: false, has_one: false } }
  fn is_empty(self) -> Bool { not @has_zero and not @has_one }

  fn minimum(self) -> Int {
    if @has_zero { 0 } else { 1 }
  }

  fn maximum(self) -> Int {
    if @has_one { 1 } else { 0 }
  }

  fn insert(edit self, key: Int) {
    if key == 0 { @has_zero = true } else { @has_one = true }
  }

  fn remove(edit self, key: Int) {
    if key == 0 { @has_zero = false } else { @has_one = false }
  }

  fn successor(self, key: Int) -> Int? {
    if key == 0 and @has_one { 1 } else { none }
  }

  fn predecessor(self, key: Int) -> Int? {
    if key == 1 and @has_zero { 0 } else { none }
  }
}

test "two levels are right for every set of 4-bit keys" {
  set_time_limit(120s)

  // This order of changes, a Gray code, visits each of the 65,536 sets once.
  var checked = Checked<Node<Node<Pair>>>.new(4)
  for step in 1..1 << 16 {
    checked.toggle(u64(step).trailing_zeros())
    for key in 0..16 { checked.expect_neighbors(key) }
  }
}

test "any change to any set of 3-bit keys is undone exactly by its opposite" {
  for members in 0..256 {
    var checked = Checked<Node<Node<Pair>>>.new(3)
    for key in 0..8 {
      if (members >> key) & 1 == 1 { checked.toggle(key) }
    }

    before = copy checked.cluster
    for key in 0..8 {
      checked.toggle(key)
      checked.toggle(key)
      expect checked.cluster == before
    }
  }
}

test "three levels agree with a sorted list" (seed: Int) {
  model.expect_random_run_matches<Node<Node<Node<Pair>>>>(each(5, 8), seed)
}

test "a node of blocks agrees with a sorted list" (seed: Int) {
  model.expect_random_run_matches<Node<Block>>(each(13, 19), seed)
}

port Meter {
  count_call()
}

type Tally { count: Int = 0 }

Tally is Meter {
  fn count_call(edit self) { @count += 1 }
}

with Meter = Tally {}

// Counts every call that a node makes on a cluster or its summary.
type Metered<C: Cluster> { inner: C }

Metered<C> is Cluster {
  max_width = C.max_width

  spec fn holds(self, key: Int) -> Bool { @inner.holds(key) }
  spec fn capacity(self) -> Int { @inner.capacity() }
  spec fn is_valid(self) -> Bool { @inner.is_valid() }

  fn empty(width: Int) -> Metered<C> { Metered { inner: C.empty(width) } }

  fn is_empty(self) -> Bool {
    Meter.count_call()
    @inner.is_empty()
  }

  fn minimum(self) -> Int {
    Meter.count_call()
    @inner.minimum()
  }

  fn maximum(self) -> Int {
    Meter.count_call()
    @inner.maximum()
  }

  fn insert(edit self, key: Int) {
    Meter.count_call()
    @inner.insert(key)
  }

  fn remove(edit self, key: Int) {
    Meter.count_call()
    @inner.remove(key)
  }

  fn successor(self, key: Int) -> Int? {
    Meter.count_call()
    @inner.successor(key)
  }

  fn predecessor(self, key: Int) -> Int? {
    Meter.count_call()
    @inner.predecessor(key)
  }
}

type Level<C: Cluster> = Node<Metered<C>>

// Fills the whole key range in a random order and empties it in another, so that the tree is seen
// at every density.
fn expect_calls_within<C: Cluster>(levels: Int) {
  var tree = C.empty(C.max_width), rng = random.new(levels)
  var keys = List.filled_by(1 << C.max_width, key => key)
  for is_filling in [true, false] {
    rng.shuffle(edit keys)
    for key in keys {
      if is_filling {
        expect calls_made(() => tree.insert(key)) <= 3 * levels
      } else {
        expect calls_made(() => tree.remove(key)) <= 6 * levels
      }

      probe = rng.below(keys.size)
      expect calls_made(() => { _ = tree.successor(probe) }) <= 3 * levels
      expect calls_made(() => { _ = tree.predecessor(probe) }) <= 3 * levels
      expect calls_made(() => { _ = (tree.minimum(), tree.maximum()) }) == 0
    }
  }
}

fn calls_made(operation: fn()) -> Int {
  before = Meter.count
  operation()
  Meter.count - before
}

test "doubling the width adds a fixed number of calls" {
  set_time_limit(120s)
  expect_calls_within<Level<Pair>>(1)
  expect_calls_within<Level<Level<Pair>>>(2)
  expect_calls_within<Level<Level<Level<Pair>>>>(3)
  expect_calls_within<Level<Level<Level<Level<Pair>>>>>(4)
}
