// Compares any kind of cluster with a plain sorted list of keys.

import random
import ./cluster { Cluster }

pub type Checked<C: Cluster> { pub cluster: C, keys: List<Int>, key_count: Int }

pub fn Checked.new(width: Int) -> Checked<C> {
  Checked { cluster: C.empty(width), keys: [], key_count: 1 << width }
}

// Inserts the key if it's absent, and otherwise removes it.
pub fn Checked.toggle(edit self, key: Int) {
  if @keys.find(key) is some(at) {
    @keys.remove(at)
    @cluster.remove(key)
  } else {
    @keys.insert(@keys.count(other => other < key), key)
    @cluster.insert(key)
  }

  expect @cluster.is_empty() == @keys.is_empty()
  if not @keys.is_empty() {
    expect @cluster.minimum() == @keys.first() and @cluster.maximum() == @keys.last()
  }
}

pub fn Checked.expect_neighbors(self, key: Int) {
  expect @cluster.successor(key) == @keys.first_where(other => other > key)
  expect @cluster.predecessor(key) == @keys.last_where(other => other < key)
}

// Fills a cluster with keys that are near each other at every scale, and then empties it.
pub fn expect_random_run_matches<C: Cluster>(width: Int, seed: Int) {
  var checked = Checked<C>.new(width), rng = random.new(seed)
  var key = if seed % 2 == 0 { 0 } else { checked.key_count - 1 }
  for _ in 0..60 {
    checked.toggle(key)
    checked.expect_neighbors(key)
    key = nearby_key(rng.choice(checked.keys) else key, width, edit rng)
    checked.expect_neighbors(key)
  }

  var remaining = copy checked.keys
  rng.shuffle(edit remaining)
  for removed in remaining {
    checked.toggle(removed)
    checked.expect_neighbors(removed)
    checked.expect_neighbors(nearby_key(removed, width, edit rng))
  }
}

// Changes some of a key's low bits. Uniform keys would hardly ever share a cluster.
fn nearby_key(key: Int, width: Int, edit rng: random.Rng) -> Int {
  key ^ rng.below(1 << rng.below(width + 1))
}
