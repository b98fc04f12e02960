// 64 keys in one machine word, and the operations on bits that the larger clusters share.

import ./cluster { Cluster }

pub type Word { bits: u64 }

pub Word is Cluster {
  max_width = 6

  fn empty(_width: Int) -> Word { Word { bits: 0 } }

  fn is_empty(self) -> Bool { @bits == 0 }

  fn minimum(self) -> Int { lowest_bit(@bits) }

  fn maximum(self) -> Int { highest_bit(@bits) }

  // Unlike a node, a word doesn't mind if it has the key already.
  fn insert(edit self, key: Int) { @bits = with_bit(@bits, key) }

  fn remove(edit self, key: Int) { @remove_if(key, true) }

  fn successor(self, key: Int) -> Int? {
    later_keys = bits_above(@bits, key)
    if later_keys == 0 { none } else { lowest_bit(later_keys) }
  }

  fn predecessor(self, key: Int) -> Int? {
    earlier_keys = bits_below(@bits, key)
    if earlier_keys == 0 { none } else { highest_bit(earlier_keys) }
  }
}

pub fn Word.remove_if(edit self, key: Int, condition: Bool) {
  @bits = without_bit(@bits, key, only_if: condition)
}

pub fn with_bit(bits: u64, position: Int) -> u64 { bits | (u64(1) << position) }

// This takes no branch, so it suits a condition that's hard to predict.
pub fn without_bit(bits: u64, position: Int, only_if: Bool = true) -> u64 {
  bits & ~(u64(Int(only_if)) << position)
}

// These two are only for a word that isn't 0.
pub fn lowest_bit(bits: u64) -> Int { bits.trailing_zeros() }

// Here `^` does the same as `-`, and on x86-64 it cancels the one that `leading_zeros` ends with.
pub fn highest_bit(bits: u64) -> Int { 63 ^ bits.leading_zeros() }

// The mask's top bits are meant to fall off the end.
pub fn bits_above(bits: u64, position: Int) -> u64 { bits & (~u64(1) <<% position) }

pub fn bits_below(bits: u64, position: Int) -> u64 { bits & ((u64(1) << position) - 1) }
