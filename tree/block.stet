// A cluster of 4,096 keys, packed into 64 words with a bit for each key. It serves only in a
// Summary, since a KeyTree lays out its own blocks.
//
// One instruction finds a word's first or last bit, so a block needs no stored minimum or maximum.
// That makes updates about twice as fast as they are with a Node over single words.

import ./cluster { Cluster }
import ./word {
  bits_above, bits_below, highest_bit, keys_per_word, lowest_bit, position_mask, with_bit,
  without_bit, word_width,
}

// A block has as many words as a word has keys, so that one more word can say which are in use.
pub const words_per_block = keys_per_word
pub const keys_per_block = words_per_block * keys_per_word
pub const block_width = 2 * word_width

pub type Block { summary: u64, words: [u64; words_per_block] }

pub Block is Cluster {
  max_width = block_width

  spec fn holds(self, key: Int) -> Bool {
    0 <= key < keys_per_block and has_bit(@words[key / keys_per_word], key % keys_per_word)
  }

  spec fn capacity(self) -> Int { keys_per_block }

  spec fn is_valid(self) -> Bool {
    every word in 0..words_per_block { has_bit(@summary, word) == (@words[word] != 0) }
  }

  fn empty(_width: Int) -> Block { Block { summary: 0, words: [0; words_per_block] } }

  fn is_empty(self) -> Bool { @summary == 0 }

  fn minimum(self) -> Int { @first_key_in(lowest_bit(@summary)) }

  fn maximum(self) -> Int { @last_key_in(highest_bit(@summary)) }

  fn insert(edit self, key: Int) {
    (word, bit) = split(key)
    @words[word] = with_bit(@words[word], bit)
    @summary = with_bit(@summary, word)
  }

  fn remove(edit self, key: Int) {
    (word, bit) = split(key)
    @words[word] = without_bit(@words[word], bit)
    @summary = without_bit(@summary, word, only_if: @words[word] == 0)
  }

  fn successor(self, key: Int) -> Int? {
    (word, bit) = split(key)
    later_keys = bits_above(@words[word], bit)
    if later_keys != 0 { return join(word, lowest_bit(later_keys)) }

    later_words = bits_above(@summary, word)
    if later_words == 0 { none } else { @first_key_in(lowest_bit(later_words)) }
  }

  fn predecessor(self, key: Int) -> Int? {
    (word, bit) = split(key)
    earlier_keys = bits_below(@words[word], bit)
    if earlier_keys != 0 { return join(word, highest_bit(earlier_keys)) }

    earlier_words = bits_below(@summary, word)
    if earlier_words == 0 { none } else { @last_key_in(highest_bit(earlier_words)) }
  }
}

fn Block.first_key_in(self, word: Int) -> Int {
  proved require 0 <= word < words_per_block and @words[word] != 0

  join(word, lowest_bit(@words[word]))
}

fn Block.last_key_in(self, word: Int) -> Int {
  proved require 0 <= word < words_per_block and @words[word] != 0

  join(word, highest_bit(@words[word]))
}

// A key's word, and its bit in that word.
fn split(key: Int) -> (Int, Int) { (key >> word_width, key & position_mask) }

fn join(word: Int, bit: Int) -> Int {
  proved require 0 <= word < words_per_block and 0 <= bit < keys_per_word

  word * keys_per_word + bit
}
