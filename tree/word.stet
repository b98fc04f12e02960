// 64 keys in one machine word, and the operations on bits that the larger clusters share.

import ./cluster { Cluster }

// The number of a key's low bits that give its position in a word.
pub const word_width = 6
pub const keys_per_word = 1 << word_width
pub const position_mask = keys_per_word - 1

pub type Word { bits: u64 }

pub Word is Cluster {
  max_width = word_width

  spec fn holds(self, key: Int) -> Bool { has_bit(@bits, key) }
  spec fn capacity(self) -> Int { keys_per_word }
  spec fn is_valid(self) -> Bool { true }

  fn empty(_width: Int) -> Word { Word { bits: 0 } }

  fn is_empty(self) -> Bool { @bits == 0 }

  fn minimum(self) -> Int { lowest_bit(@bits) }

  fn maximum(self) -> Int { highest_bit(@bits) }

  fn insert(edit self, key: Int) { @include(key) }

  fn remove(edit self, key: Int) { @remove_if(key, true) }

  fn successor(self, key: Int) -> Int? {
    later_keys = bits_above(@bits, key)
    if later_keys == 0 { none } else { lowest_bit(later_keys) }
  }

  fn predecessor(self, key: Int) -> Int? {
    earlier_keys = bits_below(@bits, key)
    if earlier_keys == 0 { none } else { highest_bit(earlier_keys) }
  }
}

// Unlike `insert`, this doesn't mind if the word has the key already.
pub fn Word.include(edit self, key: Int) {
  proved require 0 <= key < keys_per_word

  @bits = with_bit(@bits, key)
}

pub fn Word.remove_if(edit self, key: Int, condition: Bool) {
  proved require 0 <= key < keys_per_word

  @bits = without_bit(@bits, key, only_if: condition)
}

pub fn with_bit(bits: u64, position: Int) -> u64 {
  proved require 0 <= position < 64
  claim result != 0
  claim every i: Int { has_bit(result, i) == (has_bit(bits, i) or i == position) }

  bits | (u64(1) << position)
}

// This takes no branch, so it suits a condition that's hard to predict.
pub fn without_bit(bits: u64, position: Int, only_if: Bool = true) -> u64 {
  proved require 0 <= position < 64
  claim every i: Int {
    has_bit(result, i) == (has_bit(bits, i) and not (only_if and i == position))
  }

  bits & ~(u64(Int(only_if)) << position)
}

pub fn lowest_bit(bits: u64) -> Int {
  proved require bits != 0
  claim has_bit(bits, result)
  claim every i: Int {
    if has_bit(bits, i) { result <= i }
  }

  bits.trailing_zeros()
}

pub fn highest_bit(bits: u64) -> Int {
  proved require bits != 0
  claim has_bit(bits, result)
  claim every i: Int {
    if has_bit(bits, i) { i <= result }
  }

  // Here `^` does the same as `-`, and on x86-64 it cancels the one that `leading_zeros` ends with.
  63 ^ bits.leading_zeros()
}

pub fn bits_above(bits: u64, position: Int) -> u64 {
  proved require 0 <= position < 64
  claim every i: Int { has_bit(result, i) == (has_bit(bits, i) and i > position) }

  // The mask's top bits are meant to fall off the end.
  bits & (~u64(1) <<% position)
}

pub fn bits_below(bits: u64, position: Int) -> u64 {
  proved require 0 <= position < 64
  claim every i: Int { has_bit(result, i) == (has_bit(bits, i) and i < position) }

  bits & ((u64(1) << position) - 1)
}
