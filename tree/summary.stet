// Says which of the tree's blocks are in use, with as few levels as their number needs.

import ./block { Block }
import ./cluster { Cluster }
import ./node { Node }
import ./word { Word }

pub type Summary = up_to_6(Word) | up_to_12(Block) | up_to_24(Node<Block>)

// These two are called whenever a block gains or loses a key. One word is quicker to write every
// time than to branch around. The larger summaries are only changed if they have to be.
pub inline fn Summary.record_insert(edit self, block: Int, was_empty: Bool) {
  proved require @is_valid() and 0 <= block < @capacity() and was_empty == not @holds(block)
  claim @is_valid() and @capacity() == (old self).capacity()
  claim every other: Int { @holds(other) == ((old self).holds(other) or other == block) }

  if edit self is :up_to_6(word) { word.include(block) } else if was_empty { @insert(block) }
}

pub inline fn Summary.record_remove(edit self, block: Int, is_empty: Bool) {
  proved require @is_valid() and 0 <= block < @capacity() and @holds(block)
  claim @is_valid() and @capacity() == (old self).capacity()
  claim every other: Int {
    @holds(other) == ((old self).holds(other) and not (is_empty and other == block))
  }

  if edit self is :up_to_6(word) {
    word.remove_if(block, is_empty)
  } else if is_empty {
    @remove(block)
  }
}

pub Summary is Cluster {
  max_width = 24

  spec fn holds(self, key: Int) -> Bool {
    match self {
      :up_to_6(set) => set.holds(key)
      :up_to_12(set) => set.holds(key)
      :up_to_24(set) => set.holds(key)
    }
  }

  spec fn capacity(self) -> Int {
    match self {
      :up_to_6(set) => set.capacity()
      :up_to_12(set) => set.capacity()
      :up_to_24(set) => set.capacity()
    }
  }

  spec fn is_valid(self) -> Bool {
    match self {
      :up_to_6(set) => set.is_valid()
      :up_to_12(set) => set.is_valid()
      :up_to_24(set) => set.is_valid()
    }
  }

  fn empty(width: Int) -> Summary {
    if width <= 6 { return :up_to_6(Word.empty(width)) }
    if width <= 12 { return :up_to_12(Block.empty(width)) }
    :up_to_24(Node<Block>.empty(width))
  }

  fn is_empty(self) -> Bool {
    match self {
      :up_to_6(set) => set.is_empty()
      :up_to_12(set) => set.is_empty()
      :up_to_24(set) => set.is_empty()
    }
  }

  inline fn minimum(self) -> Int {
    match self {
      :up_to_6(set) => set.minimum()
      :up_to_12(set) => set.minimum()
      :up_to_24(set) => set.minimum()
    }
  }

  inline fn maximum(self) -> Int {
    match self {
      :up_to_6(set) => set.maximum()
      :up_to_12(set) => set.maximum()
      :up_to_24(set) => set.maximum()
    }
  }

  fn insert(edit self, key: Int) {
    match edit self {
      :up_to_6(set) => set.insert(key)
      :up_to_12(set) => set.insert(key)
      :up_to_24(set) => set.insert(key)
    }
  }

  fn remove(edit self, key: Int) {
    match edit self {
      :up_to_6(set) => set.remove(key)
      :up_to_12(set) => set.remove(key)
      :up_to_24(set) => set.remove(key)
    }
  }

  fn successor(self, key: Int) -> Int? {
    match self {
      :up_to_6(set) => set.successor(key)
      :up_to_12(set) => set.successor(key)
      :up_to_24(set) => set.successor(key)
    }
  }

  fn predecessor(self, key: Int) -> Int? {
    match self {
      :up_to_6(set) => set.predecessor(key)
      :up_to_12(set) => set.predecessor(key)
      :up_to_24(set) => set.predecessor(key)
    }
  }
}
