import random
import sim

fn shifted(key: i8) -> Int { Int(key) + 128 }

// The map and a plain sorted list, which are given the same calls.
type Both<K: Owned + Copy + Equal + Ordered> { map: KeyedMap<K, u8>, pairs: List<(K, u8)> = [] }

fn Both.insert(edit self, key: K, value: u8) {
  expect @map.insert(key, value) == @listed_value(key)
  @pairs.retain(pair => pair.0 != key)
  @pairs.insert(@pairs.count(pair => pair.0 < key), (key, value))
}

fn Both.remove(edit self, key: K) {
  expect @map.remove(key) == @listed_value(key)
  @pairs.retain(pair => pair.0 != key)
}

fn Both.move(edit self, old_key: K, new_key: K) {
  @expect_moved(@map.move(old_key, new_key), old_key, new_key)
}

fn Both.move_successor(edit self, key: K, new_key: K) {
  old_key = @pairs.first_where(pair => pair.0 > key)?.0 else return
  found = @map.successor(key) else panic("the list has a successor")
  @expect_moved(@map.move_from(@map.position_of(found.key), new_key), old_key, new_key)
}

fn Both.expect_moved(edit self, outcome: MoveOutcome<u8>, old_key: K, new_key: K) {
  value = @listed_value(old_key) else {
    expect outcome == :nothing_to_move
    return
  }

  if new_key != old_key and @listed_value(new_key) is some(held) {
    expect outcome == :replaced(held)
  } else {
    expect outcome == :moved
  }

  @pairs.retain(pair => pair.0 != old_key and pair.0 != new_key)
  @pairs.insert(@pairs.count(pair => pair.0 < new_key), (new_key, value))
}

fn Both.change_in_place(edit self, key: K, mask: u8) {
  if edit @map.get(key) is some(value) { value ^= mask }
  if edit @pairs.first_where(pair => pair.0 == key) is some(pair) { pair.1 ^= mask }
}

fn Both.take_first_in(edit self, low: K?, high: K?) {
  @expect_taken(@map.take_first_in(low, high), @listed_in(low, high).first())
}

fn Both.take_last_in(edit self, low: K?, high: K?) {
  @expect_taken(@map.take_last_in(low, high), @listed_in(low, high).last())
}

fn Both.take_minimum(edit self) { @expect_taken(@map.take_minimum(), @pairs.first()) }

fn Both.take_maximum(edit self) { @expect_taken(@map.take_maximum(), @pairs.last()) }

fn Both.remove_all_in(edit self, low: K?, high: K?) {
  expect @map.remove_all_in(low, high) == @listed_in(low, high).size
  @pairs.retain(pair => not is_between(pair.0, low, high))
}

fn Both.clear(edit self) {
  expect @map.clear() == @pairs.size
  @pairs.clear()
}

fn Both.expect_taken(edit self, taken: TakenEntry<K, u8>?, take listed: (K, u8)?) {
  expect taken.map(entry => (entry.key, entry.value)) == listed
  @pairs.retain(pair => pair != listed)
}

fn Both.listed_in(self, low: K?, high: K?) -> List<(K, u8)> {
  @pairs.filter(pair => is_between(pair.0, low, high))
}

fn Both.expect_same_answers(self, key: K) {
  expect @map.size() == @pairs.size and @map.is_empty() == @pairs.is_empty()
  expect @map.has(key) == @pairs.any(pair => pair.0 == key)
  expect @map.get(key) == @listed_value(key)
  expect as_pair(@map.minimum()) == @pairs.first() and as_pair(@map.maximum()) == @pairs.last()
  expect as_pair(@map.successor(key)) == @pairs.first_where(pair => pair.0 > key)
  expect as_pair(@map.predecessor(key)) == @pairs.last_where(pair => pair.0 < key)
  expect as_pair(@map.at_or_above(key)) == @pairs.first_where(pair => pair.0 >= key)
  expect as_pair(@map.at_or_below(key)) == @pairs.last_where(pair => pair.0 <= key)
}

fn Both.expect_same_range(self, low: K?, high: K?) {
  inside = @listed_in(low, high)
  expect as_pair(@map.first_in(low, high)) == inside.first()
  expect as_pair(@map.last_in(low, high)) == inside.last()
  expect @map.upward_in(low, high).map(pair_of) == inside
  expect @map.downward_in(low, high).map(pair_of) == inside.reversed()
}

fn Both.expect_same_walks(self) {
  expect @map.upward().map(pair_of) == @pairs and @map.downward().map(pair_of) == @pairs.reversed()
}

fn is_between<K: Ordered>(key: K, low: K?, high: K?) -> Bool {
  not (low is some(end) and key < end) and not (high is some(end) and key > end)
}

fn Both.listed_value(self, key: K) -> u8? { @pairs.first_where(pair => pair.0 == key)?.1 }

fn as_pair<K: Owned + Copy>(entry: KeyedEntry<K, u8>?) -> (K, u8)? { entry.map(pair_of) }

fn pair_of<K: Owned + Copy>(entry: KeyedEntry<K, u8>) -> (K, u8) {
  (copy entry.key, copy entry.value)
}

type Step =
  | insert(i8, u8)
  | remove(i8)
  | move(i8, i8)
  | move_successor(i8, i8)
  | change_in_place(i8, u8)
  | take_first_in(i8?, i8?)
  | take_last_in(i8?, i8?)
  | take_minimum
  | take_maximum
  | remove_all_in(i8?, i8?)
  | clear

test "signed keys give a sorted list's answers" (
  steps: List<Step>,
  probe: i8,
  low: i8?,
  high: i8?,
) {
  var both = Both { map: KeyedMap<i8, u8>.new(8, shifted) }
  for step in steps {
    match step {
      :insert(key, value) => both.insert(key, value)
      :remove(key) => both.remove(key)
      :move(from, to) => both.move(from, to)
      :move_successor(key, to) => both.move_successor(key, to)
      :change_in_place(key, mask) => both.change_in_place(key, mask)
      :take_first_in(from, to) => both.take_first_in(from, to)
      :take_last_in(from, to) => both.take_last_in(from, to)
      :take_minimum => both.take_minimum()
      :take_maximum => both.take_maximum()
      :remove_all_in(from, to) => both.remove_all_in(from, to)
      :clear => both.clear()
    }

    both.expect_same_answers(probe)
    both.expect_same_range(low, high)
  }

  both.expect_same_walks()
}

// Puts key 0 in the middle of the map's range.
fn centered(key: i32, width: Width) -> Int { Int(key) + (1 << (width - 1)) }

test "wide signed keys give a sorted list's answers, with each kind of summary" {
  set_time_limit(120s)
  width = each(12, 13, 18, 19, 24, 25)
  half = 1 << (width - 1)
  var both = Both { map: KeyedMap<i32, u8>.new(width, centered(_, width)) }, rng = random.new(width)
  for end in [-half, half - 1] { both.insert(i32(end), 0) }
  for beyond in [-half - 1, half] {
    expect both.map.insert(i32(beyond), 0) fails OutOfRange { .. }
  }

  for _ in 0..1000 {
    // A key differs from a stored one in some number of low bits, which is often none.
    stored = rng.choice(both.pairs)?.0 else 0
    key = i32(((stored + half) ^ rng.below(1 << rng.below(width + 1))) - half)
    match rng.below(4) {
      0 => both.remove(key)
      1 => both.change_in_place(stored, u8(rng.below(256)))
      else => both.insert(key, u8(rng.below(256)))
    }

    for probe in [key, stored, i32(rng.below(2 * half) - half)] { both.expect_same_answers(probe) }
  }

  while rng.choice(both.pairs)?.0 is some(stored) {
    both.remove(stored)
    both.expect_same_answers(stored)
  }
}

// The steps above seldom move a key that has an entry.
test "a long run of moves gives a sorted list's answers" {
  var both = Both { map: KeyedMap<i8, u8>.new(8, shifted) }, rng = random.new(1)
  for _ in 0..500 {
    both.insert(i8(rng.below(32) - 16), u8(rng.below(256)))
    (old_key, new_key) = (i8(rng.below(32) - 16), i8(rng.below(32) - 16))
    both.move(old_key, new_key)

    for key in [old_key, new_key] { both.expect_same_answers(key) }
    both.expect_same_walks()
  }
}

data Time { hour: Int, minute: Int }

fn minute_of_day(time: Time) -> Int { time.hour * 60 + time.minute }

test "a record can be a key, and its value can be changed in place" {
  var alarms = KeyedMap<Time, Text>.new(11, minute_of_day)
  alarms.insert(Time { hour: 13, minute: 5 }, "lunch")
  alarms.insert(Time { hour: 7, minute: 30 }, "wake")
  if edit alarms.get(Time { hour: 13, minute: 5 }) is some(label) { label.add(" with Ann") }

  next = try alarms.successor(Time { hour: 9, minute: 0 })
  expect next.key == Time { hour: 13, minute: 5 } and next.value == "lunch with Ann"
}

test "a key whose integer is out of range is refused, and nothing changes" {
  var map = KeyedMap<i8, u8>.new(7, shifted)
  map.insert(-1, 5)
  before = copy map.entries

  expect map.insert(0, 6) fails OutOfRange { key: 128, max_key: 127 }
  expect map.remove(0) fails OutOfRange { key: 128, max_key: 127 }
  expect map.get(0) fails OutOfRange { key: 128, max_key: 127 }
  expect map.has(0) fails OutOfRange { key: 128, max_key: 127 }
  expect map.successor(0) fails OutOfRange { key: 128, max_key: 127 }
  expect map.predecessor(0) fails OutOfRange { key: 128, max_key: 127 }
  expect map.entries == before
}

test "a map reports its width and its largest integer" {
  (width, max_int) = each((0, 0), (7, 127), (20, 1_048_575))
  map = KeyedMap<i8, u8>.new(width, shifted)
  expect map.width() == width and map.max_int() == max_int
}

fn hour_of_day(time: Time) -> Int { time.hour }

test "two keys that share an integer are the same key" {
  var alarms = KeyedMap<Time, Text>.new(5, hour_of_day)
  alarms.insert(Time { hour: 7, minute: 0 }, "wake")
  expect alarms.insert(Time { hour: 7, minute: 30 }, "leave") == "wake"
  expect alarms.size() == 1 and alarms.minimum()?.key == Time { hour: 7, minute: 30 }
}

test "a move between two keys that share an integer keeps the value, and shows the new key" {
  var alarms = KeyedMap<Time, Text>.new(5, hour_of_day)
  alarms.insert(Time { hour: 7, minute: 0 }, "wake")
  expect alarms.move(Time { hour: 7, minute: 15 }, Time { hour: 7, minute: 30 }) == :moved
  expect alarms.size() == 1 and alarms.minimum()?.value == "wake"
  expect alarms.minimum()?.key == Time { hour: 7, minute: 30 }
}

test "no call allocates, if the keys own no memory" {
  var map = KeyedMap<i8, u8>.new(8, shifted)
  allocated = sim.bytes_allocated(() => {
    for key in [i8(5), -7, 5] { map.insert(key, 1) }
    _ = (map.has(5), map.get(5), map.minimum(), map.maximum())
    _ = (map.successor(0), map.predecessor(0))
    _ = (map.move(5, 6), map.move(6, 5), map.move(6, 5))
    for key in [i8(5), -7, 5] { map.remove(key) }
  })

  expect allocated == 0
}

fn first_byte(name: Text) -> Int { Int(name.bytes[0]) }

test "finding the minimum doesn't copy its key" {
  var map = KeyedMap<Text, u8>.new(8, first_byte)
  map.insert("a".repeat(1000), 1)
  expect sim.bytes_allocated(() => { _ = map.minimum() }) == 0
}

test "moving the maximum doesn't copy its key" {
  var map = KeyedMap<Text, u8>.new(8, first_byte), new_key: Text? = "b"
  map.insert("z".repeat(100_000), 1)
  allocated = sim.bytes_allocated(() => {
    if map.maximum() is some(entry) and new_key.take() is some(key) {
      _ = map.move_from(map.position_of(entry.key), key)
    }
  })

  expect allocated == 0
  expect map.size() == 1 and map.maximum()?.key == "b"
}

port Desk {
  hand_in(name: Str)
}

unique type Pass { floor: Int, name: Text } cleanup Desk.hand_in(name)

type FakeDesk { handed_in: List<Text> = [] }

FakeDesk is Desk {
  fn hand_in(edit self, name: Str) { @handed_in.push(name) }
}

fn floor_of(pass: Pass) -> Int { pass.floor }

test "a move releases the keys that the map no longer needs, and no value" with Desk = FakeDesk {} {
  var map = KeyedMap<Pass, Pass>.new(4, floor_of)
  for floor in 1..=2 {
    _ = map.insert(Pass { floor, name: "key {floor}" }, Pass { floor, name: "value {floor}" })
  }

  (first, third) = (Pass { floor: 1, name: "lent" }, Pass { floor: 3, name: "lent" })
  expect map.move(first, Pass { floor: 16, name: "refused" }) fails OutOfRange { .. }
  expect map.move(third, Pass { floor: 2, name: "unused" }) is :nothing_to_move
  expect Desk.handed_in == ["refused", "unused"] and map.maximum()?.key.name == "key 2"

  expect map.move(first, Pass { floor: 3, name: "key 3" }) is :moved
  expect Desk.handed_in[2..] == ["key 1"]

  outcome = map.move(third, Pass { floor: 2, name: "new key 2" })
  expect Desk.handed_in[3..].sorted() == ["key 2", "key 3"]
  expect outcome is :replaced(value) and value.name == "value 2"
  expect map.upward().map(entry => "{entry.key.name}, {entry.value.name}") == ["new key 2, value 1"]
}
