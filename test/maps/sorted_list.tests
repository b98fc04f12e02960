// A plain sorted list of entries, which is the model for both maps. To model a new call, add it
// here.

import veb { Entry, MoveOutcome, TakenEntry, VebMap, Walk, Width }
import veb/keyed { KeyedEntry, KeyedMap, KeyedWalk }

// The list and both maps, which are given the same calls and have to give the same answers. The
// list goes by the keys' own order, and the VebMap gets each key's integer.
pub type Compared<K: Owned + Copy + Equal + Ordered> {
  pub readonly pairs: List<(K, u8)>,
  pub veb: VebMap<u8>,
  pub keyed: KeyedMap<K, u8>,
  to_int: fn(K) -> Int,
}

pub fn Compared.new(width: Width, take to_int: fn(K) -> Int) -> Compared<K> {
  Compared {
    pairs: [],
    veb: VebMap<u8>.new(width),
    keyed: KeyedMap<K, u8>.new(width, to_int),
    to_int,
  }
}

pub fn Compared.insert(edit self, key: K, value: u8) {
  expect @veb.insert(@to_int(key), value) == @listed_value(key)
  expect @keyed.insert(key, value) == @listed_value(key)
  @put_in_list(key, value)
}

pub fn Compared.remove(edit self, key: K) {
  expect @veb.remove(@to_int(key)) == @listed_value(key)
  expect @keyed.remove(key) == @listed_value(key)
  @pairs.retain(pair => pair.0 != key)
}

pub fn Compared.change_in_place(edit self, key: K, mask: u8) {
  if edit @veb.get(@to_int(key)) is some(value) { value ^= mask }
  if edit @keyed.get(key) is some(value) { value ^= mask }
  if edit @pairs.first_where(pair => pair.0 == key) is some(pair) { pair.1 ^= mask }
}

pub fn Compared.move(edit self, old_key: K, new_key: K) {
  outcome = @move_in_list(old_key, new_key)
  expect @veb.move(@to_int(old_key), @to_int(new_key)) == outcome
  expect @keyed.move(old_key, new_key) == outcome
}

// Each map finds the entry for itself, and the KeyedMap moves it by its position.
pub fn Compared.move_successor(edit self, key: K, new_key: K) {
  old_key = @pairs.first_where(pair => pair.0 > key)?.0 else return
  outcome = @move_in_list(old_key, new_key)

  in_veb = @veb.successor(@to_int(key)) else panic("the list has a successor")
  expect @veb.move(in_veb.key, @to_int(new_key)) == outcome

  in_keyed = @keyed.successor(key) else panic("the list has a successor")
  expect @keyed.move_from(@keyed.position_of(in_keyed.key), new_key) == outcome
}

pub fn Compared.take_first_in(edit self, low: K?, high: K?) {
  @expect_taken(
    @listed_in(low, high).first(),
    @veb.take_first_in(@int_end(low), @int_end(high)),
    @keyed.take_first_in(low, high),
  )
}

pub fn Compared.take_last_in(edit self, low: K?, high: K?) {
  @expect_taken(
    @listed_in(low, high).last(),
    @veb.take_last_in(@int_end(low), @int_end(high)),
    @keyed.take_last_in(low, high),
  )
}

pub fn Compared.take_minimum(edit self) {
  @expect_taken(@pairs.first(), @veb.take_minimum(), @keyed.take_minimum())
}

pub fn Compared.take_maximum(edit self) {
  @expect_taken(@pairs.last(), @veb.take_maximum(), @keyed.take_maximum())
}

pub fn Compared.remove_all_in(edit self, low: K?, high: K?) {
  count = @listed_in(low, high).size
  expect @veb.remove_all_in(@int_end(low), @int_end(high)) == count
  expect @keyed.remove_all_in(low, high) == count
  @pairs.retain(pair => not is_between(pair.0, low, high))
}

pub fn Compared.clear(edit self) {
  expect @veb.clear() == @pairs.size and @keyed.clear() == @pairs.size
  @pairs.clear()
}

pub fn Compared.expect_same_answers(self, key: K) {
  number = @to_int(key)
  value = @listed_value(key)
  expect @veb.size == @pairs.size and @keyed.size() == @pairs.size
  expect @veb.is_empty() == @pairs.is_empty() and @keyed.is_empty() == @pairs.is_empty()
  expect @veb.get(number) == value and @keyed.get(key) == value
  expect @veb.has(number) == (value is not none) and @keyed.has(key) == (value is not none)
  @expect_found(@pairs.first(), @veb.minimum(), @keyed.minimum())
  @expect_found(@pairs.last(), @veb.maximum(), @keyed.maximum())

  above = @pairs.first_where(pair => pair.0 > key)
  @expect_found(above, @veb.successor(number), @keyed.successor(key))
  below = @pairs.last_where(pair => pair.0 < key)
  @expect_found(below, @veb.predecessor(number), @keyed.predecessor(key))
  at_or_above = @pairs.first_where(pair => pair.0 >= key)
  @expect_found(at_or_above, @veb.at_or_above(number), @keyed.at_or_above(key))
  at_or_below = @pairs.last_where(pair => pair.0 <= key)
  @expect_found(at_or_below, @veb.at_or_below(number), @keyed.at_or_below(key))
}

pub fn Compared.expect_same_range(self, low: K?, high: K?) {
  inside = @listed_in(low, high)
  (int_low, int_high) = (@int_end(low), @int_end(high))
  @expect_found(inside.first(), @veb.first_in(int_low, int_high), @keyed.first_in(low, high))
  @expect_found(inside.last(), @veb.last_in(int_low, int_high), @keyed.last_in(low, high))
  @expect_met(inside, @veb.upward_in(int_low, int_high), @keyed.upward_in(low, high))
  @expect_met(inside.reversed(), @veb.downward_in(int_low, int_high), @keyed.downward_in(low, high))
}

pub fn Compared.expect_same_walks(self) {
  @expect_met(@pairs, @veb.upward(), @keyed.upward())
  @expect_met(@pairs.reversed(), @veb.downward(), @keyed.downward())

  // A caller can also walk by going from neighbor to neighbor.
  @expect_found(@pairs.first(), @veb.minimum(), @keyed.minimum())
  @expect_found(@pairs.last(), @veb.maximum(), @keyed.maximum())
  for at, (key, _) in @pairs {
    @expect_found(@pairs.get(at + 1), @veb.successor(@to_int(key)), @keyed.successor(key))
    @expect_found(@pairs.get(at - 1), @veb.predecessor(@to_int(key)), @keyed.predecessor(key))
  }
}

// These are the list's own rules, which use no code of the maps.

fn Compared.listed_value(self, key: K) -> u8? { @pairs.first_where(pair => pair.0 == key)?.1 }

fn Compared.listed_in(self, low: K?, high: K?) -> List<(K, u8)> {
  @pairs.filter(pair => is_between(pair.0, low, high))
}

pub fn is_between<K: Ordered>(key: K, low: K?, high: K?) -> Bool {
  not (low is some(end) and key < end) and not (high is some(end) and key > end)
}

fn Compared.put_in_list(edit self, key: K, value: u8) {
  @pairs.retain(pair => pair.0 != key)
  @pairs.insert(@pairs.count(pair => pair.0 < key), (key, value))
}

fn Compared.move_in_list(edit self, old_key: K, new_key: K) -> MoveOutcome<u8> {
  value = @listed_value(old_key) else return :nothing_to_move
  @pairs.retain(pair => pair.0 != old_key)
  displaced = @listed_value(new_key)
  @put_in_list(new_key, value)
  if displaced is some(held) { :replaced(held) } else { :moved }
}

// Each of these takes the list's answer, then the VebMap's, and then the KeyedMap's.

fn Compared.expect_found(self, listed: (K, u8)?, veb: Entry<Int, u8>?, keyed: KeyedEntry<K, u8>?) {
  expect veb.map(entry => (entry.key, copy entry.value)) == listed.map(pair => @int_pair(pair))
  expect keyed.map(entry => (copy entry.key, copy entry.value)) == listed
}

fn Compared.expect_met(self, listed: [(K, u8)], take veb: Walk<u8>, take keyed: KeyedWalk<K, u8>) {
  expect (take veb).map(entry => (entry.key, copy entry.value))
    == listed.map(pair => @int_pair(pair))
  expect (take keyed).map(entry => (copy entry.key, copy entry.value)) == listed
}

fn Compared.expect_taken(
  edit self,
  take listed: (K, u8)?,
  veb: TakenEntry<Int, u8>?,
  keyed: TakenEntry<K, u8>?,
) {
  expect veb.map(entry => (entry.key, entry.value)) == listed.map(pair => @int_pair(pair))
  expect keyed.map(entry => (entry.key, entry.value)) == listed
  @pairs.retain(pair => pair != listed)
}

fn Compared.int_pair(self, pair: (K, u8)) -> (Int, u8) { (@to_int(pair.0), pair.1) }

fn Compared.int_end(self, end: K?) -> Int? { @to_int(try end) }
