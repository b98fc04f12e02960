// One level of a van Emde Boas tree, which doubles the key width that its clusters can hold.
//
// A key's high bits choose a cluster, and its low bits are its key there. Each operation descends
// into just one of a cluster and the summary, and asks the other for something that takes constant
// time. So the steps grow with the number of levels, which is the logarithm of the width.

import ./cluster { Cluster, KeyWidth, max_key_width }

// An empty node's maximum is below every key and its minimum is above them all, so a search needs
// no separate test for it.
const no_minimum: i32 = i32.max_value()
const no_maximum: i32 = -1

pub type Node<C: Cluster> {
  // The first key is kept only here, and not in a cluster. That's why inserting into an empty node
  // and removing a node's only key don't descend.
  first: i32,
  last: i32,
  // The indexes of the clusters that aren't empty.
  summary: C,
  clusters: List<C>,
}

pub Node<C> is Cluster {
  max_width = min(2 * C.max_width, max_key_width)

  spec fn holds(self, key: Int) -> Bool {
    @last != no_maximum and key == @first or @is_in_cluster(key)
  }

  spec fn capacity(self) -> Int { key_at(C.max_width, @clusters.size, 0) }
  spec fn is_valid(self) -> Bool { @has_valid_parts() and @has_valid_ends() }

  fn empty(width: Int) -> Node<C> {
    index_width = max(width - C.max_width, 0)
    Node {
      first: no_minimum,
      last: no_maximum,
      summary: C.empty(index_width),
      clusters: List.filled(1 << index_width, C.empty(C.max_width)),
    }
  }

  fn is_empty(self) -> Bool { @last == no_maximum }

  fn minimum(self) -> Int { @first }

  fn maximum(self) -> Int { @last }

  fn insert(edit self, key: Int) {
    if @is_empty() {
      (@first, @last) = (i32(key), i32(key))
      return
    }

    // If the new key comes first, it's the old first key that goes into a cluster.
    (index, low) = split<C>(max(key, Int(@first)))
    @first = min(@first, i32(key))
    @last = max(@last, i32(key))

    edit cluster = @clusters[index]
    if cluster.is_empty() { @summary.insert(index) }
    cluster.insert(low)
    prove every other: Int {
      @is_in_cluster(other)
        == ((old self).is_in_cluster(other) or other == max(key, Int(old @first)))
    }
  }

  fn remove(edit self, key: Int) {
    if @first == @last {
      (@first, @last) = (no_minimum, no_maximum)
      return
    }

    // If the first key goes, the second takes its place, and so leaves its cluster.
    var leaving = key
    if key == @first {
      leaving = @first_key_in(@summary.minimum())
      @first = i32(leaving)
    }

    prove every other: Int {
      if (old self).is_in_cluster(other) and other != leaving { @first < other }
    }

    (index, low) = split<C>(leaving)
    edit cluster = @clusters[index]
    cluster.remove(low)
    if cluster.is_empty() { @summary.remove(index) }
    prove @has_valid_parts()
    prove every other: Int {
      @is_in_cluster(other) == ((old self).is_in_cluster(other) and other != leaving)
    }

    prove every other: Int {
      if @is_in_cluster(other) { @summary.holds(index_of(C.max_width, other)) }
    }

    if leaving == @last {
      @last = if @summary.is_empty() { @first } else { i32(@last_key_in(@summary.maximum())) }
    }
  }

  // A cluster that has no successor says so at this first test, without descending. So the search
  // can try the key's own cluster, and still descend only once.
  fn successor(self, key: Int) -> Int? {
    if key >= @last { return none }
    if key < @first { return Int(@first) }

    (index, low) = split<C>(key)
    if @clusters[index].successor(low) is some(found) { return join<C>(index, found) }

    // The greater keys, of which the last is one, are all in later clusters that are in use.
    prove every other: Int {
      if @is_in_cluster(other) and key < other {
        index < index_of(C.max_width, other) and @summary.holds(index_of(C.max_width, other))
      }
    }

    @first_key_in(@summary.successor(index) else panic("the last key is in a later cluster"))
  }

  fn predecessor(self, key: Int) -> Int? {
    if key <= @first { return none }
    if key > @last { return Int(@last) }

    (index, low) = split<C>(key)
    if @clusters[index].predecessor(low) is some(found) { return join<C>(index, found) }

    // The lesser keys, apart from the first, are all in earlier clusters that are in use.
    prove every other: Int {
      if @is_in_cluster(other) and other < key {
        index_of(C.max_width, other) < index and @summary.holds(index_of(C.max_width, other))
      }
    }

    if @summary.predecessor(index) is some(earlier) { @last_key_in(earlier) } else { Int(@first) }
  }
}

fn Node.first_key_in(self, index: Int) -> Int {
  proved require @has_valid_parts() and @summary.holds(index)
  claim @is_in_cluster(result) and index_of(C.max_width, result) == index
  claim every key: Int {
    if @is_in_cluster(key) and index_of(C.max_width, key) == index { result <= key }
  }

  join<C>(index, @clusters[index].minimum())
}

fn Node.last_key_in(self, index: Int) -> Int {
  proved require @has_valid_parts() and @summary.holds(index)
  claim @is_in_cluster(result) and index_of(C.max_width, result) == index
  claim every key: Int {
    if @is_in_cluster(key) and index_of(C.max_width, key) == index { key <= result }
  }

  join<C>(index, @clusters[index].maximum())
}

// The index of a key's cluster, and its key in that cluster.
fn split<C: Cluster>(key: Int) -> (Int, Int) {
  proved require 0 <= key
  claim result == (index_of(C.max_width, key), low_of(C.max_width, key))

  (key >> C.max_width, key & ((1 << C.max_width) - 1))
}

fn join<C: Cluster>(index: Int, low: Int) -> Int {
  proved require 0 <= index < 1 << C.max_width and 0 <= low < 1 << C.max_width
  claim result == key_at(C.max_width, index, low) by { unfold key_at(C.max_width, index, low) }

  (index << C.max_width) | low
}

// The claims are written in terms of these definitions, which are never compiled.

spec fn Node.is_in_cluster(self, key: Int) -> Bool {
  index = index_of(C.max_width, key)
  0 <= index < @clusters.size and @clusters[index].holds(low_of(C.max_width, key))
}

// The summary holds exactly the indexes of the clusters that have keys.
spec fn Node.has_valid_parts(self) -> Bool {
  @summary.is_valid()
    and @clusters.size <= @summary.capacity() <= 1 << C.max_width
    and @capacity() <= 1 << max_key_width
    and (every part in @clusters { part.is_valid() and part.capacity() == 1 << C.max_width })
    and every index: Int {
      @summary.holds(index) == (0 <= index < @clusters.size and @clusters[index].has_keys())
    }
}

// The first key is below all those in the clusters, and the last is the greatest of them, if any.
spec fn Node.has_valid_ends(self) -> Bool {
  (every key: Int {
    if @is_in_cluster(key) { @first < key <= @last }
  })
    and if @last == no_maximum {
      @first == no_minimum
    } else {
      0 <= @first <= @last < @capacity() and (@first == @last or @is_in_cluster(@last))
    }
}

// These three are opaque so that a node's proofs use their claims, and needn't multiply or divide.

spec fn index_of(width: KeyWidth, key: Int) -> Int {
  opaque

  claim (0 <= result) == (0 <= key) and (key < 0 or result <= key)

  key.floor_div(1 << width)
}

spec fn low_of(width: KeyWidth, key: Int) -> Int {
  opaque

  claim 0 <= result < 1 << width

  key.floor_mod(1 << width)
}

spec fn key_at(width: KeyWidth, index: Int, low: Int) -> Int {
  opaque

  claim if 0 <= low < 1 << width {
    index_of(width, result) == index and low_of(width, result) == low
  }

  index * (1 << width) + low
}

// Keys are ordered by their clusters, and then by their places in them.
proof fn keys_are_ordered(width: KeyWidth, a: Int, b: Int) {
  about index_of(width, a), index_of(width, b)
  claim (a < b)
    == (index_of(width, a) < index_of(width, b)
      or index_of(width, a) == index_of(width, b) and low_of(width, a) < low_of(width, b))
}
