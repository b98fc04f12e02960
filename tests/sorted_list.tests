// Compares the map, as its users see it, with a plain sorted list of entries.

import random
import veb { Entry, TakenEntry, VebMap, Width }

type Pair = (Int, u8)

// The map and the list, which are given the same calls.
type Both { map: VebMap<u8>, pairs: List<Pair> = [] }

fn Both.new(width: Width) -> Both { Both { map: VebMap<u8>.new(width) } }

fn Both.insert(edit self, key: Int, value: u8) {
  expect @map.insert(key, value) == value_in(@pairs, key)
  @pairs.retain(pair => pair.0 != key)
  @pairs.insert(@pairs.count(pair => pair.0 < key), (key, value))
}

fn Both.remove(edit self, key: Int) {
  expect @map.remove(key) == value_in(@pairs, key)
  @pairs.retain(pair => pair.0 != key)
}

fn Both.move(edit self, old_key: Int, new_key: Int) {
  outcome = @map.move(old_key, new_key)
  value = value_in(@pairs, old_key) else {
    expect outcome == :nothing_to_move
    return
  }

  if new_key != old_key and value_in(@pairs, new_key) is some(held) {
    expect outcome == :replaced(held)
  } else {
    expect outcome == :moved
  }

  @pairs.retain(pair => pair.0 != old_key and pair.0 != new_key)
  @pairs.insert(@pairs.count(pair => pair.0 < new_key), (new_key, value))
}

fn Both.change_in_place(edit self, key: Int, mask: u8) {
  if edit @map.get(key) is some(value) { value ^= mask }
  if edit @pairs.first_where(pair => pair.0 == key) is some(pair) { pair.1 ^= mask }
}

fn Both.take_first_in(edit self, low: Int?, high: Int?) {
  @expect_taken(@map.take_first_in(low, high), @listed_in(low, high).first())
}

fn Both.take_last_in(edit self, low: Int?, high: Int?) {
  @expect_taken(@map.take_last_in(low, high), @listed_in(low, high).last())
}

fn Both.take_minimum(edit self) { @expect_taken(@map.take_minimum(), @pairs.first()) }

fn Both.take_maximum(edit self) { @expect_taken(@map.take_maximum(), @pairs.last()) }

fn Both.remove_all_in(edit self, low: Int?, high: Int?) {
  expect @map.remove_all_in(low, high) == @listed_in(low, high).size
  @pairs.retain(pair => not is_between(pair.0, low, high))
}

fn Both.clear(edit self) {
  expect @map.clear() == @pairs.size
  @pairs.clear()
}

fn Both.expect_taken(edit self, taken: TakenEntry<Int, u8>?, take listed: Pair?) {
  expect taken.map(entry => (entry.key, entry.value)) == listed
  @pairs.retain(pair => pair != listed)
}

fn Both.listed_in(self, low: Int?, high: Int?) -> List<Pair> {
  @pairs.filter(pair => is_between(pair.0, low, high))
}

fn Both.expect_same_answers(self, key: Int) {
  expect @map.size == @pairs.size and @map.is_empty() == @pairs.is_empty()
  expect @map.get(key) == value_in(@pairs, key)
  expect @map.has(key) == @pairs.any(pair => pair.0 == key)
  expect as_pair(@map.minimum()) == @pairs.first()
  expect as_pair(@map.maximum()) == @pairs.last()
  expect as_pair(@map.successor(key)) == @pairs.first_where(pair => pair.0 > key)
  expect as_pair(@map.predecessor(key)) == @pairs.last_where(pair => pair.0 < key)
  expect as_pair(@map.at_or_above(key)) == @pairs.first_where(pair => pair.0 >= key)
  expect as_pair(@map.at_or_below(key)) == @pairs.last_where(pair => pair.0 <= key)
}

fn Both.expect_same_walks(self) {
  var upward = List<Pair>(), next = as_pair(@map.minimum())
  while next is some(pair) {
    upward.push(pair)
    next = as_pair(@map.successor(pair.0))
  }

  var downward = List<Pair>(), previous = as_pair(@map.maximum())
  while previous is some(pair) {
    downward.push(pair)
    previous = as_pair(@map.predecessor(pair.0))
  }

  expect upward == @pairs and downward == @pairs.reversed()
  expect @map.upward().map(pair_of) == @pairs and @map.downward().map(pair_of) == @pairs.reversed()
}

fn Both.expect_same_range(self, low: Int?, high: Int?) {
  inside = @listed_in(low, high)
  expect as_pair(@map.first_in(low, high)) == inside.first()
  expect as_pair(@map.last_in(low, high)) == inside.last()
  expect @map.upward_in(low, high).map(pair_of) == inside
  expect @map.downward_in(low, high).map(pair_of) == inside.reversed()
}

fn is_between(key: Int, low: Int?, high: Int?) -> Bool {
  not (low is some(end) and key < end) and not (high is some(end) and key > end)
}

fn value_in(pairs: [Pair], key: Int) -> u8? { pairs.first_where(pair => pair.0 == key)?.1 }

fn as_pair(entry: Entry<Int, u8>?) -> Pair? { entry.map(pair_of) }

fn pair_of(entry: Entry<Int, u8>) -> Pair { (entry.key, copy entry.value) }

// Keys on each side of the edges of words and blocks. There are few, so steps often share one.
const edge_keys = [0, 1, 63, 64, 4095, 4096, 4097, 8191, 8192, 16_383]

type Pick = Int where 0 <= it < 10

type Step =
  | insert(Pick, u8)
  | remove(Pick)
  | move(Pick, Pick)
  | change_in_place(Pick, u8)
  | insert_and_remove(Pick)

test "any steps give a sorted list's answers" (steps: List<Step>) {
  var both = Both.new(14)
  for step in steps {
    match step {
      :insert(pick, value) => both.insert(edge_keys[pick], value)
      :remove(pick) => both.remove(edge_keys[pick])
      :move(from, to) => both.move(edge_keys[from], edge_keys[to])
      :change_in_place(pick, mask) => both.change_in_place(edge_keys[pick], mask)

      // The list is left out of this one, so the map has to end up as it was.
      :insert_and_remove(pick) => if not both.map.has(edge_keys[pick]) {
        both.map.insert(edge_keys[pick], 1)
        expect both.map.remove(edge_keys[pick]) == 1
      }
    }

    for key in edge_keys { both.expect_same_answers(key) }
  }

  both.expect_same_walks()
}

test "a long run gives a sorted list's answers" {
  set_time_limit(120s)
  width = each(0, 1, 2, 5, 6, 7, 11, 12, 13, 16, 18, 19, 20, 24, 25)
  var both = Both.new(width), rng = random.new(width), key = 0
  for _ in 0..1500 {
    // The next key differs from a recent or a stored one in some number of low bits.
    if rng.below(2) == 0 { key = rng.choice(both.pairs)?.0 else key }
    key ^= rng.below(1 << rng.below(width + 1))

    if rng.below(2) == 0 { both.insert(key, u8(rng.below(256))) } else { both.remove(key) }
    both.expect_same_answers(key)
    both.expect_same_answers(rng.below(1 << width))

    for changed in [key, rng.choice(both.pairs)?.0 else key] {
      both.change_in_place(changed, u8(rng.below(256)))
      both.expect_same_answers(changed)
    }
  }

  both.expect_same_walks()
  while rng.choice(both.pairs)?.0 is some(stored) {
    both.remove(stored)
    both.expect_same_answers(stored)
  }
}

// This is what a scheduler or an order book does, and the runs above seldom remove an end.
test "a map that's drained from its ends as it fills gives a sorted list's answers" {
  set_time_limit(120s)
  width = each(12, 16, 20, 24, 25)
  var both = Both.new(width), rng = random.new(width)
  for step in 0..2000 {
    // Keys are dense near the middle of the range, and sparse far from it.
    key = (1 << (width - 1)) + ((rng.below(1 << width) - (1 << (width - 1))) >> rng.below(width))

    // The map grows for 500 steps, and then shrinks until it's often empty.
    insert_chance = if step % 1000 < 500 { 0.7 } else { 0.2 }
    if rng.chance(insert_chance) {
      both.insert(key, u8(step % 256))
    } else {
      end = if rng.chance(0.5) { both.pairs.first()?.0 } else { both.pairs.last()?.0 }
      both.remove(end else key)
    }

    both.expect_same_answers(key)
  }
}

test "every range of every 2-bit map holds what a sorted list does" {
  var both = Both.new(2)
  keys = each(0..16)
  for key in 0..4 {
    if (keys >> key) & 1 == 1 { both.insert(key, u8(key + 10)) }
  }

  ends: List<Int?> = [none, 0, 1, 2, 3]
  for low in ends {
    for high in ends { both.expect_same_range(low, high) }
  }
}

test "removing any range of any 2-bit map leaves it as removing those keys one by one does" {
  var full = VebMap<Int>.new(2)
  keys = each(0..16)
  for key in 0..4 {
    if (keys >> key) & 1 == 1 { full.insert(key, key + 10) }
  }

  ends: List<Int?> = [none, 0, 1, 2, 3]
  for low in ends {
    for high in ends {
      var at_once = copy full, one_by_one = copy full
      for key in 0..4 {
        if is_between(key, low, high) { one_by_one.remove(key) }
      }

      expect at_once.remove_all_in(low, high) == full.size - one_by_one.size
      expect at_once.upward().map(entry => (entry.key, entry.value))
        == one_by_one.upward().map(entry => (entry.key, entry.value))
    }
  }
}

// A key that differs from a stored one in some number of low bits, which is often none.
fn Both.nearby_key(self, edit rng: random.Rng) -> Int {
  (rng.choice(@pairs)?.0 else 0) ^ rng.below(1 << rng.below(@map.width + 1))
}

fn Both.random_end(self, edit rng: random.Rng) -> Int? {
  if rng.chance(0.1) { none } else { @nearby_key(edit rng) }
}

test "a long run of calls on ranges gives a sorted list's answers" {
  set_time_limit(120s)
  width = each(0, 1, 6, 7, 12, 13, 18, 19, 24, 25)
  var both = Both.new(width), rng = random.new(width)
  for step in 0..500 {
    for key in [both.nearby_key(edit rng), rng.below(1 << width)] {
      both.insert(key, u8(rng.below(256)))
    }

    (low, high) = (both.random_end(edit rng), both.random_end(edit rng))
    both.expect_same_range(low, high)
    match rng.below(4) {
      0 => both.take_first_in(low, high)
      1 => both.take_last_in(low, high)
      2 => both.take_minimum()
      else => both.take_maximum()
    }

    // These are rare, so that the map has time to fill.
    if step % 20 == 19 { both.remove_all_in(low, high) }
    if step % 200 == 199 { both.clear() }

    for key in [low else 0, high else 0] { both.expect_same_answers(key) }
    both.expect_same_walks()
  }
}

test "a long run of moves gives a sorted list's answers" {
  set_time_limit(120s)
  width = each(0, 1, 6, 7, 12, 13, 18, 19, 24, 25)
  var both = Both.new(width), rng = random.new(width)
  for step in 0..500 {
    // These are rare, so that a move often empties a block or is the first into one.
    if step % 5 == 0 { both.insert(rng.below(1 << width), u8(rng.below(256))) }

    stored = rng.choice(both.pairs)?.0 else 0
    old_key = if rng.chance(0.8) { stored } else { both.nearby_key(edit rng) }
    new_key = if rng.chance(0.8) { both.nearby_key(edit rng) } else { rng.below(1 << width) }
    both.move(old_key, new_key)

    for key in [old_key, new_key] { both.expect_same_answers(key) }
    both.expect_same_walks()
  }
}
