// The same ordered map for keys of any type, given a conversion from those keys to integers.

pub module

import ./veb { Entry, MoveOutcome, OutOfRange, TakenEntry, VebMap, Walk, Width }

// It keeps each entry in a VebMap under the key's integer, and passes its calls on to that, so they
// fail with OutOfRange if the integer doesn't fit the width. It adds `position_of` and `move_from`,
// and describes itself by `size()`, `width()` and `max_int()`.
pub type KeyedMap<K: Owned, V: Owned> { to_int: fn(K) -> Int, entries: VebMap<Stored<K, V>> }
  claim every pub method except [get] {
    if (old self).is_valid() { @is_valid() }
  }

// A key and its value, which are both borrowed from the map.
pub data KeyedEntry<K, V> { key: read K, value: read V }

// Where a key goes in a map. Unlike a key that a search found, it borrows nothing from the map, so
// it can be passed to a call that changes it. It isn't a plain Int, so that a key can't be mistaken
// for one.
pub type Position { number: Int }

// Keeping the key beside its value saves the user from supplying a conversion back.
type Stored<K: Owned, V: Owned> { key: K, value: V }

// Makes an empty map. `to_int` has to give smaller keys smaller integers. The map knows a key only
// by its integer, so it treats two keys that share one as the same key.
pub fn KeyedMap.new(width: Width, take to_int: fn(K) -> Int) -> KeyedMap<K, V> {
  claim result.width() == width
  claim every key: K { result.number_of(key) == to_int(key) }
  claim every key: K { result.accepts(key) == (0 <= to_int(key) < 1 << width) }
  claim result.is_valid() and result.size() == 0 and every key: K { not result.is_used(key) }

  KeyedMap { to_int, entries: VebMap<Stored<K, V>>.new(width) }
}

pub fn KeyedMap.width(self) -> Width { @entries.width }

// The largest integer that a key may have.
pub fn KeyedMap.max_int(self) -> Int {
  claim result == (1 << @width()) - 1
  claim every key: K { @accepts(key) == (0 <= @number_of(key) <= result) }

  @entries.max_key()
}

pub fn KeyedMap.size(self) -> Size { @entries.size }

pub fn KeyedMap.is_empty(self) -> Bool {
  claim result == (@size() == 0)
  claim if @is_valid() {
    result == every key: K { not @is_used(key) }
  } by {
    prove every number: Int {
      if @entries.value_at(number) is some(stored) { @is_used(stored.key) }
    }
  }

  @entries.is_empty()
}

pub inline fn KeyedMap.has(self, key: K) -> Bool fails OutOfRange {
  claim fails == not @accepts(key)
  claim if succeeds { result == @is_used(key) }

  @entries.has(@to_int(key))
}

pub fn KeyedMap.get(self, key: K) -> edit V? fails OutOfRange {
  edit stored = try @entries.get(@to_int(key))
  stored.value
}

pub inline fn KeyedMap.insert(edit self, take key: K, take value: V) -> ignorable V?
    fails OutOfRange {
  claim fails == not @accepts(key)
  claim if fails { identical(self, old self) }
  claim if succeeds { identical(result, (old self).value_at(key)) }
  claim if succeeds { @has_entry(key, value) }
  claim if succeeds { @size() == (old self).size() + Int(result is none) }
  claim @differs_only_at(key, old self)

  number = @to_int(key)
  replaced = try @entries.insert(number, Stored { key, value })
  replaced.value
}

pub inline fn KeyedMap.remove(edit self, key: K) -> ignorable V? fails OutOfRange {
  claim fails == not @accepts(key)
  claim if fails { identical(self, old self) }
  claim if succeeds { identical(result, (old self).value_at(key)) }
  claim not @is_used(key)
  claim if succeeds { @size() == (old self).size() - Int(result is not none) }
  claim @differs_only_at(key, old self)

  removed = try @entries.remove(@to_int(key))
  removed.value
}

// The moved entry keeps `new_key` in place of the key that it had, even if they share an integer.
pub inline fn KeyedMap.move(edit self, old_key: K, take new_key: K) -> MoveOutcome<V>
    fails OutOfRange {
  claim fails == not (@accepts(old_key) and @accepts(new_key))
  claim if fails or not (old self).is_used(old_key) { identical(self, old self) }
  claim if succeeds { (old self).is_outcome_of_move(result, old_key, new_key) }
  claim if succeeds and (old self).value_at(old_key) is some(value) {
    @has_entry(new_key, value) and (@is_same(old_key, new_key) or not @is_used(old_key))
  }

  claim if succeeds { @size() == (old self).size() - Int(result is :replaced(_)) }
  claim @differs_only_at_pair(old_key, new_key, old self)

  @move_from(@position_of(old_key), new_key)
}

// The key needn't be in the map, or even in its range.
pub inline fn KeyedMap.position_of(self, key: K) -> Position { Position { number: @to_int(key) } }

// Does what `move` does, given the old key's position. To move an entry that a search found without
// copying its key, write `map.move_from(map.position_of(entry.key), new_key)`.
//
// A move's claims are about the old key, which a position doesn't keep. So they're on `move`, and
// prove this code, since `move` only calls it. In laws/keyed_moves.stet, `move_from_matches_move`
// proves that a caller gets the same from both.
pub inline fn KeyedMap.move_from(edit self, position: Position, take new_key: K) -> MoveOutcome<V>
    fails OutOfRange {
  to = @to_int(new_key)
  outcome: MoveOutcome<V> = match take @entries.move(position.number, to) {
    :nothing_to_move => return :nothing_to_move
    :moved => :moved
    :replaced(stored) => :replaced(stored.value)
  }

  edit moved = @entries.get(to) else panic("a moved entry is under its new key")
  moved.key = new_key
  outcome
}

pub inline fn KeyedMap.minimum(self) -> KeyedEntry<K, V>? {
  claim if @is_valid() { @is_first_in(result?.key, none, none) }
  claim if @is_valid() and result is some(entry) { @has_entry(entry.key, entry.value) }

  with_own_key(try @entries.minimum())
}

pub inline fn KeyedMap.maximum(self) -> KeyedEntry<K, V>? {
  claim if @is_valid() { @is_last_in(result?.key, none, none) }
  claim if @is_valid() and result is some(entry) { @has_entry(entry.key, entry.value) }

  with_own_key(try @entries.maximum())
}

pub inline fn KeyedMap.successor(self, key: K) -> KeyedEntry<K, V>? fails OutOfRange {
  from self
  claim fails == not @accepts(key)
  claim if succeeds and @is_valid() { @is_first_in_numbers(result?.key, @number_of(key) + 1, none) }
  claim if succeeds and @is_valid() and result is some(entry) { @has_entry(entry.key, entry.value) }

  with_own_key(try @entries.successor(@to_int(key)))
}

pub inline fn KeyedMap.predecessor(self, key: K) -> KeyedEntry<K, V>? fails OutOfRange {
  from self
  claim fails == not @accepts(key)
  claim if succeeds and @is_valid() { @is_last_in_numbers(result?.key, none, @number_of(key) - 1) }
  claim if succeeds and @is_valid() and result is some(entry) { @has_entry(entry.key, entry.value) }

  with_own_key(try @entries.predecessor(@to_int(key)))
}

// A range's ends are borrowed, so they needn't be copyable, and passing one never allocates.

pub inline fn KeyedMap.first_in(self, low: read K?, high: read K?) -> KeyedEntry<K, V>?
    fails OutOfRange {
  from self
  claim fails == not @accepts_range(low, high)
  claim if succeeds and @is_valid() { @is_first_in(result?.key, low, high) }
  claim if succeeds and @is_valid() and result is some(entry) { @has_entry(entry.key, entry.value) }

  with_own_key(try @entries.first_in(@convert_end(low), @convert_end(high)))
}

pub inline fn KeyedMap.last_in(self, low: read K?, high: read K?) -> KeyedEntry<K, V>?
    fails OutOfRange {
  from self
  claim fails == not @accepts_range(low, high)
  claim if succeeds and @is_valid() { @is_last_in(result?.key, low, high) }
  claim if succeeds and @is_valid() and result is some(entry) { @has_entry(entry.key, entry.value) }

  with_own_key(try @entries.last_in(@convert_end(low), @convert_end(high)))
}

pub inline fn KeyedMap.at_or_above(self, key: K) -> KeyedEntry<K, V>? fails OutOfRange {
  from self
  claim fails == not @accepts(key)
  claim if succeeds and @is_valid() { @is_first_in(result?.key, key, none) }
  claim if succeeds and @is_valid() and result is some(entry) { @has_entry(entry.key, entry.value) }

  with_own_key(try @entries.at_or_above(@to_int(key)))
}

pub inline fn KeyedMap.at_or_below(self, key: K) -> KeyedEntry<K, V>? fails OutOfRange {
  from self
  claim fails == not @accepts(key)
  claim if succeeds and @is_valid() { @is_last_in(result?.key, none, key) }
  claim if succeeds and @is_valid() and result is some(entry) { @has_entry(entry.key, entry.value) }

  with_own_key(try @entries.at_or_below(@to_int(key)))
}

pub type KeyedWalk<K: Owned, V: Owned> { entries: Walk<Stored<K, V>> }

pub KeyedWalk<K, V> is Iterator {
  inline fn next(edit self) -> KeyedEntry<K, V>? { with_own_key(try @entries.next()) }
}

pub inline fn KeyedMap.upward(self) -> KeyedWalk<K, V> { KeyedWalk { entries: @entries.upward() } }

pub inline fn KeyedMap.downward(self) -> KeyedWalk<K, V> {
  KeyedWalk { entries: @entries.downward() }
}

pub inline fn KeyedMap.upward_in(self, low: read K?, high: read K?) -> KeyedWalk<K, V>
    fails OutOfRange {
  from self

  KeyedWalk { entries: @entries.upward_in(@convert_end(low), @convert_end(high)) }
}

pub inline fn KeyedMap.downward_in(self, low: read K?, high: read K?) -> KeyedWalk<K, V>
    fails OutOfRange {
  from self

  KeyedWalk { entries: @entries.downward_in(@convert_end(low), @convert_end(high)) }
}

pub inline fn KeyedMap.take_first_in(edit self, low: read K?, high: read K?) -> TakenEntry<K, V>?
    fails OutOfRange {
  claim fails == not @accepts_range(low, high)
  claim if fails { identical(self, old self) }
  claim if succeeds and (old self).is_valid() { (old self).is_first_in(result?.key, low, high) }
  claim if succeeds and (old self).is_valid() { @gave_up(result, old self) }

  taken_with_own_key(try @entries.take_first_in(@convert_end(low), @convert_end(high)))
}

pub inline fn KeyedMap.take_last_in(edit self, low: read K?, high: read K?) -> TakenEntry<K, V>?
    fails OutOfRange {
  claim fails == not @accepts_range(low, high)
  claim if fails { identical(self, old self) }
  claim if succeeds and (old self).is_valid() { (old self).is_last_in(result?.key, low, high) }
  claim if succeeds and (old self).is_valid() { @gave_up(result, old self) }

  taken_with_own_key(try @entries.take_last_in(@convert_end(low), @convert_end(high)))
}

pub inline fn KeyedMap.take_minimum(edit self) -> TakenEntry<K, V>? {
  claim if (old self).is_valid() { (old self).is_first_in(result?.key, none, none) }
  claim if (old self).is_valid() { @gave_up(result, old self) }

  taken_with_own_key(try @entries.take_minimum())
}

pub inline fn KeyedMap.take_maximum(edit self) -> TakenEntry<K, V>? {
  claim if (old self).is_valid() { (old self).is_last_in(result?.key, none, none) }
  claim if (old self).is_valid() { @gave_up(result, old self) }

  taken_with_own_key(try @entries.take_maximum())
}

pub fn KeyedMap.remove_all_in(edit self, low: read K?, high: read K?) -> ignorable Size
    fails OutOfRange {
  claim fails == not @accepts_range(low, high)
  claim if fails { identical(self, old self) }
  claim if succeeds { @lost_range(low, high, old self) }
  claim if succeeds { result == (old self).size() - @size() }

  @entries.remove_all_in(@convert_end(low), @convert_end(high))
}

pub fn KeyedMap.clear(edit self) -> ignorable Size {
  claim result == (old self).size() and @size() == 0
  claim @lost_range(none, none, old self)

  @entries.clear()
}

inline fn KeyedMap.convert_end(self, end: read K?) -> Int? { @to_int(try end) }

fn with_own_key<K: Owned, V: Owned>(entry: Entry<Int, Stored<K, V>>) -> KeyedEntry<K, V> {
  KeyedEntry { key: entry.value.key, value: entry.value.value }
}

fn taken_with_own_key<K: Owned, V: Owned>(
  take entry: TakenEntry<Int, Stored<K, V>>,
) -> TakenEntry<K, V> {
  Stored { key, value } = take entry.value
  TakenEntry { key, value }
}

// The claims above are written in terms of these definitions, which are never compiled.

// Each key is kept under its own integer. That's true of a new map, and every call keeps it so. It
// can't be a claim on the type, since it calls the user's function.
pub spec fn KeyedMap.is_valid(self) -> Bool {
  every number: Int {
    if @entries.value_at(number) is some(stored) { @number_of(stored.key) == number }
  }
}

pub spec fn KeyedMap.number_of(self, key: K) -> Int { @to_int(key) }

pub spec fn KeyedMap.is_before(self, key: K, other: K) -> Bool {
  @number_of(key) < @number_of(other)
}

pub spec fn KeyedMap.is_same(self, key: K, other: K) -> Bool {
  @number_of(key) == @number_of(other)
}

pub spec fn KeyedMap.accepts(self, key: K) -> Bool { @entries.accepts(@number_of(key)) }

pub spec fn KeyedMap.is_used(self, key: K) -> Bool { @entries.is_used(@number_of(key)) }

pub spec fn KeyedMap.value_at(self, key: K) -> V? {
  if @entries.value_at(@number_of(key)) is some(stored) { some(stored.value) } else { none }
}

pub spec fn KeyedMap.has_entry(self, key: K, value: V) -> Bool {
  @entries.value_at(@number_of(key)) is some(stored)
    and identical(stored.key, key)
    and identical(stored.value, value)
}

pub spec fn KeyedMap.differs_only_at(self, key: K, before: KeyedMap<K, V>) -> Bool {
  @differs_only_at_pair(key, key, before)
}

pub spec fn KeyedMap.differs_only_at_pair(self, one: K, two: K, before: KeyedMap<K, V>) -> Bool {
  identical(@to_int, before.to_int)
    and @entries.differs_only_at_pair(@number_of(one), @number_of(two), before.entries)
}

// Whether a move that starts from this map should report `outcome`.
pub spec fn KeyedMap.is_outcome_of_move(
  self,
  outcome: MoveOutcome<V>,
  old_key: K,
  new_key: K,
) -> Bool {
  match outcome {
    :moved => @is_used(old_key) and (@is_same(old_key, new_key) or not @is_used(new_key))
    :replaced(value) => @is_used(old_key)
      and not @is_same(old_key, new_key)
      and identical(@value_at(new_key), some(value))
    :nothing_to_move => not @is_used(old_key)
  }
}

pub spec fn KeyedMap.is_between(self, key: K, low: K?, high: K?) -> Bool {
  not (low is some(end) and @is_before(key, end))
    and not (high is some(end) and @is_before(end, key))
}

pub spec fn KeyedMap.accepts_range(self, low: K?, high: K?) -> Bool {
  (if low is some(key) { @accepts(key) }) and if high is some(key) { @accepts(key) }
}

// Whether `found` is the first key in a range, or is none and the range has no entries.
pub spec fn KeyedMap.is_first_in(self, found: K?, low: K?, high: K?) -> Bool {
  @is_first_in_numbers(found, @number_of_end(low), @number_of_end(high))
}

pub spec fn KeyedMap.is_last_in(self, found: K?, low: K?, high: K?) -> Bool {
  @is_last_in_numbers(found, @number_of_end(low), @number_of_end(high))
}

// The same, for a range whose ends are integers. A neighbor's range starts one integer away from
// its key, and there may be no key for that.
pub spec fn KeyedMap.is_first_in_numbers(self, found: K?, low: Int?, high: Int?) -> Bool {
  (if found is some(key) { @is_used_in(key, low, high) }) and every other: K {
    if @is_used_in(other, low, high) { found is some(key) and not @is_before(other, key) }
  }
}

pub spec fn KeyedMap.is_last_in_numbers(self, found: K?, low: Int?, high: Int?) -> Bool {
  (if found is some(key) { @is_used_in(key, low, high) }) and every other: K {
    if @is_used_in(other, low, high) { found is some(key) and not @is_before(key, other) }
  }
}

spec fn KeyedMap.is_used_in(self, key: K, low: Int?, high: Int?) -> Bool {
  @is_used(key) and veb.is_between(@number_of(key), low, high)
}

spec fn KeyedMap.number_of_end(self, end: K?) -> Int? {
  if end is some(key) { @number_of(key) } else { none }
}

// Whether the map is `before` with just this entry gone.
pub spec fn KeyedMap.gave_up(self, taken: TakenEntry<K, V>?, before: KeyedMap<K, V>) -> Bool {
  entry = taken else return identical(self, before)
  before.has_entry(entry.key, entry.value)
    and not @is_used(entry.key)
    and @differs_only_at(entry.key, before)
    and @size() == before.size() - 1
}

// Whether the map is `before` with just this range's entries gone.
pub spec fn KeyedMap.lost_range(self, low: K?, high: K?, before: KeyedMap<K, V>) -> Bool {
  identical(@to_int, before.to_int) and @width() == before.width() and every key: K {
    if @is_between(key, low, high) {
      not @is_used(key)
    } else {
      identical(@entries.value_at(@number_of(key)), before.entries.value_at(@number_of(key)))
    }
  }
}

// The key and the value that a walk has yet to meet under an integer, if any.
pub spec fn KeyedWalk.ahead_at(self, number: Int) -> (K, V)? {
  if @entries.ahead_at(number) is some(stored) { some((stored.key, stored.value)) } else { none }
}

pub spec fn KeyedWalk.is_upward(self) -> Bool { @entries.is_upward }

pub spec fn KeyedWalk.span_ahead(self) -> Int { @entries.span_ahead() }
