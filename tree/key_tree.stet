// The top level of the van Emde Boas tree. A key's low 12 bits are its place in a block, and the
// rest are that block's key in the summary, which is the only part that may have more levels.
//
// It differs from a Node in two ways, both for speed. Its blocks lie end to end in one list of
// words, and its first key stays in its block. So any key's bit is found by a shift and one load.

import ./block { block_width, keys_per_block, words_per_block }
import ./cluster { Cluster, max_key_width }
import ./summary { Summary }
import ./word {
  bits_above, bits_below, highest_bit, keys_per_word, lowest_bit, position_mask, with_bit,
  without_bit, word_width,
}

const no_minimum = Int.max_value()
const no_maximum = -1

pub type KeyTree {
  first: Int,
  last: Int,
  // A bit for each key.
  pub readonly words: List<u64>,
  // For each block, a bit for each of its words that isn't 0.
  blocks: List<u64>,
  // The indexes of the blocks that aren't empty.
  summary: Summary,
} where words.size == blocks.size * words_per_block and blocks.size <= 1 << Summary.max_width

pub inline fn KeyTree.has(self, key: Int) -> Bool {
  proved require 0 <= key < @capacity()
  claim result == @holds(key)

  (@words[key >> word_width] >> (key & position_mask)) & 1 == 1
}

pub KeyTree is Cluster {
  // A little more than a map can ask for.
  max_width = max_key_width

  spec fn holds(self, key: Int) -> Bool {
    0 <= key < @words.size * keys_per_word
      and has_bit(@words[key / keys_per_word], key % keys_per_word)
  }

  spec fn capacity(self) -> Int { @words.size * keys_per_word }
  spec fn is_valid(self) -> Bool { @has_valid_parts() and @has_valid_ends() }

  fn empty(width: Int) -> KeyTree {
    index_width = max(width - block_width, 0)
    block_count = 1 << index_width
    KeyTree {
      first: no_minimum,
      last: no_maximum,
      words: List.filled(block_count * words_per_block, u64(0)),
      blocks: List.filled(block_count, u64(0)),
      summary: Summary.empty(index_width),
    }
  }

  fn is_empty(self) -> Bool { @last == no_maximum }

  fn minimum(self) -> Int { @first }

  fn maximum(self) -> Int { @last }

  // An inline member doesn't pass the trait's claims on to its callers, so these repeat them.
  inline fn insert(edit self, key: Int) {
    claim @is_valid() and @capacity() == (old self).capacity()
    claim every other: Int { @holds(other) == ((old self).holds(other) or other == key) }

    (@first, @last) = (min(@first, key), max(@last, key))

    (word, block) = (key >> word_width, key >> block_width)
    was_empty = @blocks[block] == 0
    @words[word] = with_bit(@words[word], key & position_mask)
    @blocks[block] = with_bit(@blocks[block], word & position_mask)
    @summary.record_insert(block, was_empty)
  }

  inline fn remove(edit self, key: Int) {
    claim @is_valid() and @capacity() == (old self).capacity()
    claim every other: Int { @holds(other) == ((old self).holds(other) and other != key) }

    (word, block) = (key >> word_width, key >> block_width)
    @words[word] = without_bit(@words[word], key & position_mask)
    @blocks[block] = without_bit(@blocks[block], word & position_mask, only_if: @words[word] == 0)
    @summary.record_remove(block, is_empty: @blocks[block] == 0)
    prove @has_valid_parts()
    prove every other: Int { @holds(other) == ((old self).holds(other) and other != key) }
    prove every other: Int {
      if @holds(other) { @summary.holds(other / keys_per_block) }
    }

    if @first == @last {
      (@first, @last) = (no_minimum, no_maximum)
    } else if key == @first {
      @first = @first_in_block(@summary.minimum())
    } else if key == @last {
      @last = @last_in_block(@summary.maximum())
    }
  }

  inline fn successor(self, key: Int) -> Int? {
    claim if result is some(found) { @holds(found) and key < found }
    claim every other: Int {
      if @holds(other) and key < other { result is some(found) and found <= other }
    }

    (word, block) = (key >> word_width, key >> block_width)
    later_keys = bits_above(@words[word], key & position_mask)
    if later_keys != 0 { return word * keys_per_word + lowest_bit(later_keys) }

    later_words = bits_above(@blocks[block], word & position_mask)
    if later_words != 0 {
      return @first_in_word(block * words_per_block + lowest_bit(later_words))
    }

    @first_after_block(block)
  }

  inline fn predecessor(self, key: Int) -> Int? {
    claim if result is some(found) { @holds(found) and found < key }
    claim every other: Int {
      if @holds(other) and other < key { result is some(found) and other <= found }
    }

    (word, block) = (key >> word_width, key >> block_width)
    earlier_keys = bits_below(@words[word], key & position_mask)
    if earlier_keys != 0 { return word * keys_per_word + highest_bit(earlier_keys) }

    earlier_words = bits_below(@blocks[block], word & position_mask)
    if earlier_words != 0 {
      return @last_in_word(block * words_per_block + highest_bit(earlier_words))
    }

    @last_before_block(block)
  }
}

// Few searches get this far, so these two aren't forced into the callers' loops.
fn KeyTree.first_after_block(self, block: Int) -> Int? {
  proved require @has_valid_parts() and 0 <= block < @blocks.size
  claim if result is some(found) { @holds(found) and block < found / keys_per_block }
  claim every key: Int {
    if @holds(key) and block < key / keys_per_block { result is some(found) and found <= key }
  }

  @first_in_block(try @summary.successor(block))
}

fn KeyTree.last_before_block(self, block: Int) -> Int? {
  proved require @has_valid_parts() and 0 <= block < @blocks.size
  claim if result is some(found) { @holds(found) and found / keys_per_block < block }
  claim every key: Int {
    if @holds(key) and key / keys_per_block < block { result is some(found) and key <= found }
  }

  @last_in_block(try @summary.predecessor(block))
}

// In each of these the index is checked first, which shows that the product can't overflow.
inline fn KeyTree.first_in_block(self, block: Int) -> Int {
  proved require @has_valid_parts() and @summary.holds(block)
  claim @holds(result) and result / keys_per_block == block
  claim every key: Int {
    if @holds(key) and key / keys_per_block == block { result <= key }
  }

  @first_in_word(lowest_bit(@blocks[block]) + block * words_per_block)
}

inline fn KeyTree.last_in_block(self, block: Int) -> Int {
  proved require @has_valid_parts() and @summary.holds(block)
  claim @holds(result) and result / keys_per_block == block
  claim every key: Int {
    if @holds(key) and key / keys_per_block == block { key <= result }
  }

  @last_in_word(highest_bit(@blocks[block]) + block * words_per_block)
}

inline fn KeyTree.first_in_word(self, word: Int) -> Int {
  proved require 0 <= word < @words.size and @words[word] != 0
  claim @holds(result) and result / keys_per_word == word
  claim every key: Int {
    if @holds(key) and key / keys_per_word == word { result <= key }
  }

  lowest_bit(@words[word]) + word * keys_per_word
}

inline fn KeyTree.last_in_word(self, word: Int) -> Int {
  proved require 0 <= word < @words.size and @words[word] != 0
  claim @holds(result) and result / keys_per_word == word
  claim every key: Int {
    if @holds(key) and key / keys_per_word == word { key <= result }
  }

  highest_bit(@words[word]) + word * keys_per_word
}

// The claims are written in terms of these definitions, which are never compiled.

// Each level says exactly which parts of the one below are in use.
spec fn KeyTree.has_valid_parts(self) -> Bool {
  @summary.is_valid()
    and @blocks.size <= @summary.capacity()
    and (every word in 0..@words.size {
      has_bit(@blocks[word / words_per_block], word % words_per_block) == (@words[word] != 0)
    })
    and every block: Int {
      @summary.holds(block) == (0 <= block < @blocks.size and @blocks[block] != 0)
    }
}

spec fn KeyTree.has_valid_ends(self) -> Bool {
  (every key: Int {
    if @holds(key) { @first <= key <= @last }
  }) and if @last == no_maximum { @first == no_minimum } else { @holds(@first) and @holds(@last) }
}
