// What every level of the tree can do. A level is built from clusters of the level below, and the
// compiler makes separate code for each, so the recursion costs no calls or tables at run time.

// A set of the keys in 0..2^width, where the width is given to `empty`. Callers keep to that range.
pub trait Cluster: Owned + Copy {
  // The widest keys that this kind of cluster can hold, in bits.
  const max_width: Int

  empty(width: Int) -> Self
  is_empty(self) -> Bool

  // These two are only for a cluster that isn't empty. They take constant time at every level, as
  // do inserting into an empty cluster and removing a cluster's only key.
  minimum(self) -> Int
  maximum(self) -> Int

  // The key mustn't be in the set yet.
  insert(edit self, key: Int)

  // The key has to be in the set.
  remove(edit self, key: Int)

  // The nearest key that's strictly above or below this one, which needn't be in the set.
  successor(self, key: Int) -> Int?
  predecessor(self, key: Int) -> Int?
}
