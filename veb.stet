// An ordered map for small integer keys, built as a van Emde Boas tree.
//
// The steps that a call takes for each entry that it visits are bounded by the logarithm of the key
// width, however many entries there are. In return, a map lays out room for every possible key when
// it's made.

pub module

import ./tree/cluster { Cluster }
import ./tree/key_tree { KeyTree }
import ./tree/word { keys_per_word }

// Each bit doubles a map's memory. At this width, a map of Ints takes 2.3 GiB even when empty.
pub const max_width = 28

// The number of bits in a key. A map's keys run from 0 to 2^width - 1.
pub type Width = Int where 0 <= it <= max_width

pub data OutOfRange { key: Int, max_key: Int }

OutOfRange is Shown {
  fn text(self) -> Text { "key {@key} is outside the map's range of 0 to {@max_key}" }
}

// A key and its value, which is borrowed from the map.
pub data Entry<K, V> { key: K, value: read V }

// A key and its value, which have left the map and are the caller's to keep.
pub data TakenEntry<K, V> { key: K, value: V }

// What came of moving an entry to another key. It may hold a value, so no call that returns one is
// `ignorable`.
pub type MoveOutcome<V> =
  | moved
  // The entry moved, and this is the value that the new key held, which is the caller's to keep.
  | replaced(V)
  | nothing_to_move

pub type VebMap<V: Owned> {
  pub readonly width: Width,
  pub readonly size: Size,
  // There's a slot for every key, so reaching a value takes only one trip to memory.
  slots: List<V?>,
  // The keys whose slots are filled, in order.
  keys: KeyTree,
} where slots.size == 1 << width and slots.size <= keys.words.size * keys_per_word
  claim @size == @slots.count(slot => slot is not none)
  claim @keys.is_valid()
  claim every key: Int {
    @keys.holds(key) == (0 <= key < @slots.size and @slots[key] is not none)
  }

// Makes an empty map. This takes time and memory in proportion to 2^width.
pub fn VebMap.new(width: Width) -> VebMap<V> {
  claim result.width == width and result.size == 0
  claim every key: Int { result.value_at(key) is none }

  slots = List<V?>.filled_by(1 << width, _ => none)
  VebMap { width, size: 0, slots, keys: KeyTree.empty(width) }
}

// The largest key that the map accepts.
pub fn VebMap.max_key(self) -> Int {
  claim result == (1 << @width) - 1

  @slots.size - 1
}

pub fn VebMap.is_empty(self) -> Bool {
  claim result == every key: Int { not @is_used(key) }

  @size == 0
}

pub inline fn VebMap.has(self, key: Int) -> Bool fails OutOfRange {
  claim fails == not @accepts(key)
  claim if fails OutOfRange(refusal) { refusal == @refusal_of(key) }
  claim if succeeds { result == @is_used(key) }
  claim terminates
  claim never allocates

  @check_range(key)
  @keys.has(key)
}

// Returns the value itself and not a copy, so `if edit map.get(key) is some(value)` can change it
// in place.
pub fn VebMap.get(self, key: Int) -> edit V? fails OutOfRange {
  @check_range(key)
  if not @is_filled(key) { return none }
  try @slots[key]
}

// Stores a value, and returns the one that it replaced, if there was one.
pub inline fn VebMap.insert(edit self, key: Int, take value: V) -> ignorable V? fails OutOfRange {
  claim fails == not @accepts(key)
  claim if fails OutOfRange(refusal) { refusal == @refusal_of(key) }
  claim if fails { identical(self, old self) }
  claim if succeeds { identical(result, (old self).value_at(key)) }
  claim if succeeds { identical(@value_at(key), some(old value)) }
  claim @differs_only_at(key, old self)
  claim terminates
  claim never allocates

  @check_range(key)
  if @is_filled(key) { return replace(edit @slots[key], some(value)) }

  @slots[key] = some(value)
  @keys.insert(key)
  @size += 1
  none
}

// Deletes a key, and returns its value if it had one.
pub inline fn VebMap.remove(edit self, key: Int) -> ignorable V? fails OutOfRange {
  claim fails == not @accepts(key)
  claim if fails OutOfRange(refusal) { refusal == @refusal_of(key) }
  claim if fails { identical(self, old self) }
  claim if succeeds { identical(result, (old self).value_at(key)) }
  claim @value_at(key) is none
  claim @differs_only_at(key, old self)
  claim terminates
  claim never allocates

  @check_range(key)
  if not @is_filled(key) { return none }

  @vacate(key)
}

// Takes the value out from under one key, and stores it under another. An entry that's moved to its
// own key stays there, and replaces nothing.
pub inline fn VebMap.move(edit self, old_key: Int, new_key: Int) -> MoveOutcome<V>
    fails OutOfRange {
  claim fails == not (@accepts(old_key) and @accepts(new_key))
  claim if fails OutOfRange(refusal) {
    refusal == @refusal_of(if @accepts(old_key) { new_key } else { old_key })
  }

  claim if fails or not (old self).is_used(old_key) { identical(self, old self) }
  claim if succeeds { (old self).is_outcome_of_move(result, old_key, new_key) }
  claim if succeeds and (old self).is_used(old_key) {
    identical(@value_at(new_key), (old self).value_at(old_key))
      and (old_key == new_key or not @is_used(old_key))
  }

  claim if succeeds { @size == old @size - Int(result is :replaced(_)) }
  claim @differs_only_at_pair(old_key, new_key, old self)
  claim terminates
  claim never allocates

  // Both keys are checked first, since a refusal after the value had left would lose it.
  @check_range(old_key)
  @check_range(new_key)

  value = @remove(old_key) else return :nothing_to_move
  replaced = @insert(new_key, value) else return :moved
  :replaced(replaced)
}

// The entry with the smallest key.
pub inline fn VebMap.minimum(self) -> Entry<Int, V>? {
  claim @is_first_in(result?.key, none, none)
  claim if result is some(entry) { @has_entry(entry) }
  claim terminates
  claim never allocates

  if @is_empty() { none } else { @entry_at(@keys.minimum()) }
}

// The entry with the largest key.
pub inline fn VebMap.maximum(self) -> Entry<Int, V>? {
  claim @is_last_in(result?.key, none, none)
  claim if result is some(entry) { @has_entry(entry) }
  claim terminates
  claim never allocates

  if @is_empty() { none } else { @entry_at(@keys.maximum()) }
}

// A neighbor is often close, so a search starts to load the slots this far away while it runs.
const prefetch_distance = 3

// The nearest entry that's strictly above a key, which needn't be in the map.
pub inline fn VebMap.successor(self, key: Int) -> Entry<Int, V>? fails OutOfRange {
  claim fails == not @accepts(key)
  claim if fails OutOfRange(refusal) { refusal == @refusal_of(key) }
  claim if succeeds { @is_first_in(result?.key, key + 1, none) }
  claim if succeeds and result is some(entry) { @has_entry(entry) }
  claim terminates
  claim never allocates

  @check_range(key)
  @slots.prefetch(key + prefetch_distance)
  @entry_at(try @keys.successor(key))
}

// The nearest entry that's strictly below a key, which needn't be in the map.
pub inline fn VebMap.predecessor(self, key: Int) -> Entry<Int, V>? fails OutOfRange {
  claim fails == not @accepts(key)
  claim if fails OutOfRange(refusal) { refusal == @refusal_of(key) }
  claim if succeeds { @is_last_in(result?.key, none, key - 1) }
  claim if succeeds and result is some(entry) { @has_entry(entry) }
  claim terminates
  claim never allocates

  @check_range(key)
  @slots.prefetch(key - prefetch_distance)
  @entry_at(try @keys.predecessor(key))
}

// A range includes both of its ends, and an end that's none is open. If the low end is above the
// high end, the range is empty.

// The entry with the smallest key in a range.
pub inline fn VebMap.first_in(self, low: Int?, high: Int?) -> Entry<Int, V>? fails OutOfRange {
  claim fails == not @accepts_range(low, high)
  claim if fails OutOfRange(refusal) { refusal == @refusal_of_range(low, high) }
  claim if succeeds { @is_first_in(result?.key, low, high) }
  claim if succeeds and result is some(entry) { @has_entry(entry) }
  claim terminates
  claim never allocates

  @entry_at(try @first_key_in(@span_of(low, high)))
}

// The entry with the largest key in a range.
pub inline fn VebMap.last_in(self, low: Int?, high: Int?) -> Entry<Int, V>? fails OutOfRange {
  claim fails == not @accepts_range(low, high)
  claim if fails OutOfRange(refusal) { refusal == @refusal_of_range(low, high) }
  claim if succeeds { @is_last_in(result?.key, low, high) }
  claim if succeeds and result is some(entry) { @has_entry(entry) }
  claim terminates
  claim never allocates

  @entry_at(try @last_key_in(@span_of(low, high)))
}

pub inline fn VebMap.at_or_above(self, key: Int) -> Entry<Int, V>? fails OutOfRange {
  claim fails == not @accepts(key)
  claim if fails OutOfRange(refusal) { refusal == @refusal_of(key) }
  claim if succeeds { @is_first_in(result?.key, key, none) }
  claim if succeeds and result is some(entry) { @has_entry(entry) }
  claim terminates
  claim never allocates

  @first_in(key, none)
}

pub inline fn VebMap.at_or_below(self, key: Int) -> Entry<Int, V>? fails OutOfRange {
  claim fails == not @accepts(key)
  claim if fails OutOfRange(refusal) { refusal == @refusal_of(key) }
  claim if succeeds { @is_last_in(result?.key, none, key) }
  claim if succeeds and result is some(entry) { @has_entry(entry) }
  claim terminates
  claim never allocates

  @last_in(none, key)
}

// The entries of a range, for a `for` loop. It borrows the map, and looks for each entry only when
// it's asked for.
pub type Walk<V: Owned> { map: read VebMap<V>, rest: Span, pub readonly is_upward: Bool }
  claim @map.covers(@rest)

pub Walk<V> is Iterator {
  inline fn next(edit self) -> Entry<Int, V>? {
    claim @is_step_from(old self, result?.key)
    claim if result is not none { @span_ahead() < (old self).span_ahead() }
    claim if result is some(entry) {
      (old self).ahead_at(entry.key) is some(value) and identical(value, entry.value)
    }

    claim terminates
    claim never allocates

    key = try if @is_upward { @map.first_key_in(@rest) } else { @map.last_key_in(@rest) }
    if @is_upward { @rest.low = key + 1 } else { @rest.high = key - 1 }
    @map.entry_at(key)
  }
}

// Walks the whole map, from its smallest key.
pub inline fn VebMap.upward(self) -> Walk<V> {
  claim result.is_upward and result.has_range_ahead(self, none, none)
  claim terminates
  claim never allocates

  Walk { map: self, rest: @whole_span(), is_upward: true }
}

// Walks the whole map, from its largest key.
pub inline fn VebMap.downward(self) -> Walk<V> {
  claim not result.is_upward and result.has_range_ahead(self, none, none)
  claim terminates
  claim never allocates

  Walk { map: self, rest: @whole_span(), is_upward: false }
}

pub inline fn VebMap.upward_in(self, low: Int?, high: Int?) -> Walk<V> fails OutOfRange {
  claim fails == not @accepts_range(low, high)
  claim if fails OutOfRange(refusal) { refusal == @refusal_of_range(low, high) }
  claim if succeeds { result.is_upward and result.has_range_ahead(self, low, high) }
  claim terminates
  claim never allocates

  Walk { map: self, rest: @span_of(low, high), is_upward: true }
}

// The low end comes first here too, though the walk starts from the high one.
pub inline fn VebMap.downward_in(self, low: Int?, high: Int?) -> Walk<V> fails OutOfRange {
  claim fails == not @accepts_range(low, high)
  claim if fails OutOfRange(refusal) { refusal == @refusal_of_range(low, high) }
  claim if succeeds {
    not result.is_upward and result.has_range_ahead(self, low, high)
  }

  claim terminates
  claim never allocates

  Walk { map: self, rest: @span_of(low, high), is_upward: false }
}

pub inline fn VebMap.take_first_in(edit self, low: Int?, high: Int?) -> TakenEntry<Int, V>?
    fails OutOfRange {
  claim fails == not @accepts_range(low, high)
  claim if fails OutOfRange(refusal) { refusal == @refusal_of_range(low, high) }
  claim if fails { identical(self, old self) }
  claim if succeeds { (old self).is_first_in(result?.key, low, high) }
  claim if succeeds { @gave_up(result, old self) }
  claim terminates
  claim never allocates

  @take_at(try @first_key_in(@span_of(low, high)))
}

pub inline fn VebMap.take_last_in(edit self, low: Int?, high: Int?) -> TakenEntry<Int, V>?
    fails OutOfRange {
  claim fails == not @accepts_range(low, high)
  claim if fails OutOfRange(refusal) { refusal == @refusal_of_range(low, high) }
  claim if fails { identical(self, old self) }
  claim if succeeds { (old self).is_last_in(result?.key, low, high) }
  claim if succeeds { @gave_up(result, old self) }
  claim terminates
  claim never allocates

  @take_at(try @last_key_in(@span_of(low, high)))
}

pub inline fn VebMap.take_minimum(edit self) -> TakenEntry<Int, V>? {
  claim (old self).is_first_in(result?.key, none, none)
  claim @gave_up(result, old self)
  claim terminates
  claim never allocates

  if @is_empty() { none } else { @take_at(@keys.minimum()) }
}

pub inline fn VebMap.take_maximum(edit self) -> TakenEntry<Int, V>? {
  claim (old self).is_last_in(result?.key, none, none)
  claim @gave_up(result, old self)
  claim terminates
  claim never allocates

  if @is_empty() { none } else { @take_at(@keys.maximum()) }
}

// Deletes every entry in a range, and returns how many there were.
pub fn VebMap.remove_all_in(edit self, low: Int?, high: Int?) -> ignorable Size fails OutOfRange {
  claim fails == not @accepts_range(low, high)
  claim if fails OutOfRange(refusal) { refusal == @refusal_of_range(low, high) }
  claim if fails { identical(self, old self) }
  claim if succeeds {
    @lost_range(low, high, old self) and result == old @size - @size
  }

  claim terminates
  claim never allocates

  @remove_span(@span_of(low, high))
}

// Deletes every entry, and returns how many there were. The map keeps its memory.
pub fn VebMap.clear(edit self) -> ignorable Size {
  claim result == old @size and @size == 0 and @width == old @width
  claim every key: Int { not @is_used(key) }
  claim terminates
  claim never allocates

  @remove_span(@whole_span())
}

// This goes from entry to entry, since wiping the slots between them would cost as much as the
// span.
fn VebMap.remove_span(edit self, span: Span) -> Size {
  proved require @covers(span)
  claim @lost_range(span.low, span.high, old self) and result == old @size - @size

  size_before = @size
  var low = span.low
  while @first_key_in(Span { low, high: span.high }) is some(key) {
    invariant span.low <= low <= max(span.low, span.high + 1) and @size <= size_before
    invariant @lost_range(span.low, low - 1, old self)
    decreases @size

    _ = @vacate(key)
    low = key + 1
  }

  size_before - @size
}

// A range whose ends have been checked, and whose open ends have been filled in.
type Span { low: Int, high: Int }

inline fn VebMap.whole_span(self) -> Span { Span { low: 0, high: @max_key() } }

inline fn VebMap.span_of(self, low: Int?, high: Int?) -> Span fails OutOfRange {
  span = Span { low: low else 0, high: high else @max_key() }
  @check_range(span.low)
  @check_range(span.high)
  span
}

inline fn VebMap.first_key_in(self, span: Span) -> Int? {
  proved require @covers(span)
  claim @is_first_in(result, span.low, span.high)

  if span.low > span.high { return none }

  key = if @keys.has(span.low) { span.low } else { try @keys.successor(span.low) }
  if key <= span.high { key } else { none }
}

inline fn VebMap.last_key_in(self, span: Span) -> Int? {
  proved require @covers(span)
  claim @is_last_in(result, span.low, span.high)

  if span.low > span.high { return none }

  key = if @keys.has(span.high) { span.high } else { try @keys.predecessor(span.high) }
  if span.low <= key { key } else { none }
}

// The tree's bits are far smaller than the slots, and so likelier to be in the cache. Branching on
// them lets the processor carry on while the slot is still being loaded.
inline fn VebMap.is_filled(self, key: Int) -> Bool {
  proved require @accepts(key)

  @slots.prefetch(key)
  @keys.has(key)
}

fn VebMap.entry_at(self, key: Int) -> Entry<Int, V> {
  proved require @is_used(key)

  value = @slots[key] else panic("every key in the tree has a value")
  Entry { key, value }
}

fn VebMap.take_at(edit self, key: Int) -> TakenEntry<Int, V> {
  proved require @is_used(key)

  value = @vacate(key) else panic("every key in the tree has a value")
  TakenEntry { key, value }
}

inline fn VebMap.vacate(edit self, key: Int) -> V? {
  proved require @is_used(key)

  @size -= 1
  @keys.remove(key)
  @slots[key].take()
}

inline fn VebMap.check_range(self, key: Int) fails OutOfRange {
  if not (0 <= key < @slots.size) { fail OutOfRange { key, max_key: @max_key() } }
}

// The claims above are written in terms of these definitions, which are never compiled.

pub spec fn VebMap.accepts(self, key: Int) -> Bool { 0 <= key < 1 << @width }

pub spec fn VebMap.refusal_of(self, key: Int) -> OutOfRange {
  OutOfRange { key, max_key: (1 << @width) - 1 }
}

pub spec fn VebMap.value_at(self, key: Int) -> V? {
  if @accepts(key) { @slots[key] } else { none }
}

pub spec fn VebMap.is_used(self, key: Int) -> Bool { @value_at(key) is not none }

pub spec fn VebMap.has_entry(self, entry: Entry<Int, V>) -> Bool {
  @value_at(entry.key) is some(value) and identical(value, entry.value)
}

pub spec fn VebMap.differs_only_at(self, key: Int, before: VebMap<V>) -> Bool {
  @differs_only_at_pair(key, key, before)
}

pub spec fn VebMap.differs_only_at_pair(self, one: Int, two: Int, before: VebMap<V>) -> Bool {
  @width == before.width and every other: Int {
    other == one or other == two or identical(@value_at(other), before.value_at(other))
  }
}

// Whether a move that starts from this map should report `outcome`.
pub spec fn VebMap.is_outcome_of_move(
  self,
  outcome: MoveOutcome<V>,
  old_key: Int,
  new_key: Int,
) -> Bool {
  match outcome {
    :moved => @is_used(old_key) and (old_key == new_key or not @is_used(new_key))
    :replaced(value) =>
      @is_used(old_key) and old_key != new_key and identical(@value_at(new_key), some(value))
    :nothing_to_move => not @is_used(old_key)
  }
}

pub spec fn is_between(key: Int, low: Int?, high: Int?) -> Bool {
  (low else key) <= key <= (high else key)
}

pub spec fn VebMap.accepts_range(self, low: Int?, high: Int?) -> Bool {
  (if low is some(key) { @accepts(key) }) and if high is some(key) { @accepts(key) }
}

// This only means something for a range that isn't accepted.
pub spec fn VebMap.refusal_of_range(self, low: Int?, high: Int?) -> OutOfRange {
  if low is some(key) and not @accepts(key) { @refusal_of(key) } else { @refusal_of(high else 0) }
}

// Whether `found` is the smallest key in a range, or is none and the range has no entries.
pub spec fn VebMap.is_first_in(self, found: Int?, low: Int?, high: Int?) -> Bool {
  (if found is some(key) { @is_used(key) and is_between(key, low, high) }) and every other: Int {
    if @is_used(other) and is_between(other, low, high) { found is some(key) and key <= other }
  }
}

pub spec fn VebMap.is_last_in(self, found: Int?, low: Int?, high: Int?) -> Bool {
  (if found is some(key) { @is_used(key) and is_between(key, low, high) }) and every other: Int {
    if @is_used(other) and is_between(other, low, high) { found is some(key) and other <= key }
  }
}

// Whether the map is `before` with just this entry gone.
pub spec fn VebMap.gave_up(self, taken: TakenEntry<Int, V>?, before: VebMap<V>) -> Bool {
  entry = taken else return identical(self, before)
  identical(before.value_at(entry.key), some(entry.value))
    and not @is_used(entry.key)
    and @differs_only_at(entry.key, before)
    and @size == before.size - 1
}

// Whether the map is `before` with just this range's entries gone.
pub spec fn VebMap.lost_range(self, low: Int?, high: Int?, before: VebMap<V>) -> Bool {
  @width == before.width and every key: Int {
    if is_between(key, low, high) {
      not @is_used(key)
    } else {
      identical(@value_at(key), before.value_at(key))
    }
  }
}

spec fn VebMap.covers(self, span: Span) -> Bool { 0 <= span.low and span.high < @slots.size }

// The value that a walk has yet to meet under a key, if any.
pub spec fn Walk.ahead_at(self, key: Int) -> V? {
  if @rest.low <= key <= @rest.high { @map.value_at(key) } else { none }
}

pub spec fn Walk.has_range_ahead(self, map: VebMap<V>, low: Int?, high: Int?) -> Bool {
  every key: Int {
    if is_between(key, low, high) {
      identical(@ahead_at(key), map.value_at(key))
    } else {
      @ahead_at(key) is none
    }
  }
}

// Whether `met` is the nearest key that `before` had ahead of it, and the walk has all of the
// others still ahead.
pub spec fn Walk.is_step_from(self, before: Walk<V>, met: Int?) -> Bool {
  @is_upward == before.is_upward
    and (every other: Int {
      if before.ahead_at(other) is not none {
        met is some(key) and if @is_upward { key <= other } else { other <= key }
      }
    })
    and every other: Int {
      if met == other {
        @ahead_at(other) is none
      } else {
        identical(@ahead_at(other), before.ahead_at(other))
      }
    }
}

// The number of keys, used or not, that a walk has yet to pass. Each step makes it smaller.
pub spec fn Walk.span_ahead(self) -> Int { max(0, @rest.high - @rest.low + 1) }

pub proof fn VebMap.same_keys_give_same_size(self, other: VebMap<V>) {
  require @width == other.width, every key: Int { @is_used(key) == other.is_used(key) }
  claim @size == other.size

  prove every key in 0..@slots.size {
    @is_used(key) == other.is_used(key) and (@slots[key] is none) == (other.slots[key] is none)
  }
}
