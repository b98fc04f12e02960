// The whole tree, with as few levels as its key width needs.

import ./block { Block }
import ./cluster { Cluster }
import ./node { Node }

pub type KeyTree = up_to_12(Block) | up_to_24(Node<Block>) | up_to_48(Node<Node<Block>>)

pub KeyTree is Cluster {
  // Two levels of nodes have room for 48 bits, but a node keeps its first and last keys as i32s,
  // and its minimum when it's empty has to be above them all.
  max_width = 30

  fn empty(width: Int) -> KeyTree {
    if width <= 12 { return :up_to_12(Block.empty(width)) }
    if width <= 24 { return :up_to_24(Node<Block>.empty(width)) }
    :up_to_48(Node<Node<Block>>.empty(width))
  }

  fn is_empty(self) -> Bool {
    match self {
      :up_to_12(tree) => tree.is_empty()
      :up_to_24(tree) => tree.is_empty()
      :up_to_48(tree) => tree.is_empty()
    }
  }

  fn minimum(self) -> Int {
    match self {
      :up_to_12(tree) => tree.minimum()
      :up_to_24(tree) => tree.minimum()
      :up_to_48(tree) => tree.minimum()
    }
  }

  fn maximum(self) -> Int {
    match self {
      :up_to_12(tree) => tree.maximum()
      :up_to_24(tree) => tree.maximum()
      :up_to_48(tree) => tree.maximum()
    }
  }

  fn insert(edit self, key: Int) {
    match edit self {
      :up_to_12(tree) => tree.insert(key)
      :up_to_24(tree) => tree.insert(key)
      :up_to_48(tree) => tree.insert(key)
    }
  }

  fn remove(edit self, key: Int) {
    match edit self {
      :up_to_12(tree) => tree.remove(key)
      :up_to_24(tree) => tree.remove(key)
      :up_to_48(tree) => tree.remove(key)
    }
  }

  fn successor(self, key: Int) -> Int? {
    match self {
      :up_to_12(tree) => tree.successor(key)
      :up_to_24(tree) => tree.successor(key)
      :up_to_48(tree) => tree.successor(key)
    }
  }

  fn predecessor(self, key: Int) -> Int? {
    match self {
      :up_to_12(tree) => tree.predecessor(key)
      :up_to_24(tree) => tree.predecessor(key)
      :up_to_48(tree) => tree.predecessor(key)
    }
  }
}
