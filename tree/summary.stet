// Says which of the tree's blocks are in use, with as few levels as their number needs.

import ./block { Block }
import ./cluster { Cluster }
import ./node { Node }
import ./word { Word }

// Its keys are the indexes of blocks, so they're narrower than the map's. A word serves a map of up
// to 18 bits, a block one of up to 24, and a node any that's wider.
pub type Summary = word(Word) | block(Block) | node(Node<Block>)

// These two are called whenever a block gains or loses a key. One word is quicker to write every
// time than to branch around. The larger summaries are only changed if they have to be.
pub inline fn Summary.record_insert(edit self, block: Int, was_empty: Bool) {
  proved require @is_valid() and 0 <= block < @capacity() and was_empty == not @holds(block)
  claim @is_valid() and @capacity() == (old self).capacity()
  claim every other: Int { @holds(other) == ((old self).holds(other) or other == block) }

  if edit self is :word(word) { word.include(block) } else if was_empty { @insert(block) }
}

pub inline fn Summary.record_remove(edit self, block: Int, is_empty: Bool) {
  proved require @is_valid() and 0 <= block < @capacity() and @holds(block)
  claim @is_valid() and @capacity() == (old self).capacity()
  claim every other: Int {
    @holds(other) == ((old self).holds(other) and not (is_empty and other == block))
  }

  if edit self is :word(word) {
    word.remove_if(block, is_empty)
  } else if is_empty {
    @remove(block)
  }
}

pub Summary is Cluster {
  max_width = Node<Block>.max_width

  spec fn holds(self, key: Int) -> Bool {
    match self {
      :word(set) => set.holds(key)
      :block(set) => set.holds(key)
      :node(set) => set.holds(key)
    }
  }

  spec fn capacity(self) -> Int {
    match self {
      :word(set) => set.capacity()
      :block(set) => set.capacity()
      :node(set) => set.capacity()
    }
  }

  spec fn is_valid(self) -> Bool {
    match self {
      :word(set) => set.is_valid()
      :block(set) => set.is_valid()
      :node(set) => set.is_valid()
    }
  }

  fn empty(width: Int) -> Summary {
    if width <= Word.max_width { return :word(Word.empty(width)) }
    if width <= Block.max_width { return :block(Block.empty(width)) }
    :node(Node<Block>.empty(width))
  }

  fn is_empty(self) -> Bool {
    match self {
      :word(set) => set.is_empty()
      :block(set) => set.is_empty()
      :node(set) => set.is_empty()
    }
  }

  inline fn minimum(self) -> Int {
    match self {
      :word(set) => set.minimum()
      :block(set) => set.minimum()
      :node(set) => set.minimum()
    }
  }

  inline fn maximum(self) -> Int {
    match self {
      :word(set) => set.maximum()
      :block(set) => set.maximum()
      :node(set) => set.maximum()
    }
  }

  fn insert(edit self, key: Int) {
    match edit self {
      :word(set) => set.insert(key)
      :block(set) => set.insert(key)
      :node(set) => set.insert(key)
    }
  }

  fn remove(edit self, key: Int) {
    match edit self {
      :word(set) => set.remove(key)
      :block(set) => set.remove(key)
      :node(set) => set.remove(key)
    }
  }

  fn successor(self, key: Int) -> Int? {
    match self {
      :word(set) => set.successor(key)
      :block(set) => set.successor(key)
      :node(set) => set.successor(key)
    }
  }

  fn predecessor(self, key: Int) -> Int? {
    match self {
      :word(set) => set.predecessor(key)
      :block(set) => set.predecessor(key)
      :node(set) => set.predecessor(key)
    }
  }
}
