// What every level of the tree can do. A level is built from clusters of the level below, and the
// compiler makes separate code for each, so the recursion costs no calls or tables at run time.
//
// Each kind of cluster proves the claims here, relying on the same claims of the level below.

// A Node keeps its first and last keys in i32s, so no cluster's keys are wider than this.
pub const max_key_width = 30

pub type KeyWidth = Int where 0 <= it <= max_key_width

// A set of the keys in 0..2^width, where the width is given to `empty`.
pub trait Cluster: Owned + Copy {
  // The widest keys that this kind of cluster can hold, in bits.
  const max_width: KeyWidth

  // Whether a key is in the set.
  spec holds(self, key: Int) -> Bool

  // There's room for the keys below this.
  spec capacity(self) -> Int

  // Whether the cluster's parts agree with each other.
  spec is_valid(self) -> Bool

  empty(width: Int) -> Self
    proved require 0 <= width <= Self.max_width
    claim result.is_valid() and 1 << width <= result.capacity() <= 1 << Self.max_width
    claim not result.has_keys()

  is_empty(self) -> Bool
    proved require @is_valid()
    claim result == not @has_keys()

  // These two take constant time at every level, as do inserting into an empty cluster and
  // removing a cluster's only key.
  minimum(self) -> Int
    proved require @is_valid() and @has_keys()
    claim @holds(result) and 0 <= result < @capacity()
    claim every other: Int {
      if @holds(other) { result <= other }
    }

  maximum(self) -> Int
    proved require @is_valid() and @has_keys()
    claim @holds(result) and 0 <= result < @capacity()
    claim every other: Int {
      if @holds(other) { other <= result }
    }

  insert(edit self, key: Int)
    proved require @is_valid() and 0 <= key < @capacity() and not @holds(key)
    claim @is_valid() and @capacity() == (old self).capacity()
    claim every other: Int { @holds(other) == ((old self).holds(other) or other == key) }

  remove(edit self, key: Int)
    proved require @is_valid() and 0 <= key < @capacity() and @holds(key)
    claim @is_valid() and @capacity() == (old self).capacity()
    claim every other: Int { @holds(other) == ((old self).holds(other) and other != key) }

  // The nearest key that's strictly above or below this one, which needn't be in the set.
  successor(self, key: Int) -> Int?
    proved require @is_valid() and 0 <= key < @capacity()
    claim if result is some(found) { @holds(found) and key < found < @capacity() }
    claim every other: Int {
      if @holds(other) and key < other { result is some(found) and found <= other }
    }

  predecessor(self, key: Int) -> Int?
    proved require @is_valid() and 0 <= key < @capacity()
    claim if result is some(found) { @holds(found) and 0 <= found < key }
    claim every other: Int {
      if @holds(other) and other < key { result is some(found) and other <= found }
    }
}

pub spec fn Cluster.has_keys(self) -> Bool {
  any key: Int { @holds(key) }
}
