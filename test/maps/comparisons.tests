// Compares both maps with a plain sorted list, in generated steps, long runs and small maps.

import random
import veb { OutOfRange, VebMap, Width }
import ./fixtures { same, shifted }
import ./sorted_list { Compared, is_between }

// Keys on each side of the edges of words and blocks. There are few, so steps often share one.
const edge_keys = [0, 1, 63, 64, 4095, 4096, 4097, 8191, 8192, 16_383]

type Pick = Int where 0 <= it < 10

type EdgeStep =
  | insert(Pick, u8)
  | remove(Pick)
  | move(Pick, Pick)
  | change_in_place(Pick, u8)
  | insert_and_remove(Pick)

test "any steps give a sorted list's answers" (steps: List<EdgeStep>) {
  var maps = Compared<Int>.new(14, same)
  for step in steps {
    match step {
      :insert(pick, value) => maps.insert(edge_keys[pick], value)
      :remove(pick) => maps.remove(edge_keys[pick])
      :move(from, to) => maps.move(edge_keys[from], edge_keys[to])
      :change_in_place(pick, mask) => maps.change_in_place(edge_keys[pick], mask)

      // The list is left out of this one, so the maps have to end up as they were.
      :insert_and_remove(pick) => if not maps.veb.has(edge_keys[pick]) {
        maps.veb.insert(edge_keys[pick], 1)
        maps.keyed.insert(edge_keys[pick], 1)
        expect maps.veb.remove(edge_keys[pick]) == 1 and maps.keyed.remove(edge_keys[pick]) == 1
      }
    }

    for key in edge_keys { maps.expect_same_answers(key) }
  }

  maps.expect_same_walks()
}

test "a long run gives a sorted list's answers" {
  set_time_limit(120s)
  width = each(0, 1, 2, 5, 6, 7, 11, 12, 13, 16, 18, 19, 20, 24, 25)
  var maps = Compared<Int>.new(width, same), rng = random.new(width), key = 0
  for _ in 0..1500 {
    // The next key differs from a recent or a stored one in some number of low bits.
    if rng.below(2) == 0 { key = rng.choice(maps.pairs)?.0 else key }
    key ^= rng.below(1 << rng.below(width + 1))

    if rng.below(2) == 0 { maps.insert(key, u8(rng.below(256))) } else { maps.remove(key) }
    maps.expect_same_answers(key)
    maps.expect_same_answers(rng.below(1 << width))

    for changed in [key, rng.choice(maps.pairs)?.0 else key] {
      maps.change_in_place(changed, u8(rng.below(256)))
      maps.expect_same_answers(changed)
    }
  }

  maps.expect_same_walks()
  while rng.choice(maps.pairs)?.0 is some(stored) {
    maps.remove(stored)
    maps.expect_same_answers(stored)
  }
}

// This is what a scheduler or an order book does, and the runs above seldom remove an end.
test "a map that's drained from its ends as it fills gives a sorted list's answers" {
  set_time_limit(120s)
  width = each(12, 16, 20, 24, 25)
  var maps = Compared<Int>.new(width, same), rng = random.new(width)
  for step in 0..2000 {
    // Keys are dense near the middle of the range, and sparse far from it.
    key = (1 << (width - 1)) + ((rng.below(1 << width) - (1 << (width - 1))) >> rng.below(width))

    // The map grows for 500 steps, and then shrinks until it's often empty.
    insert_chance = if step % 1000 < 500 { 0.7 } else { 0.2 }
    if rng.chance(insert_chance) {
      maps.insert(key, u8(step % 256))
    } else {
      end = if rng.chance(0.5) { maps.pairs.first()?.0 } else { maps.pairs.last()?.0 }
      maps.remove(end else key)
    }

    maps.expect_same_answers(key)
  }
}

test "every range of every 2-bit map holds what a sorted list does" {
  var maps = Compared<Int>.new(2, same)
  keys = each(0..16)
  for key in 0..4 {
    if (keys >> key) & 1 == 1 { maps.insert(key, u8(key + 10)) }
  }

  ends: List<Int?> = [none, 0, 1, 2, 3]
  for low in ends {
    for high in ends { maps.expect_same_range(low, high) }
  }
}

test "removing any range of any 2-bit map leaves it as removing those keys one by one does" {
  var full = VebMap<Int>.new(2)
  keys = each(0..16)
  for key in 0..4 {
    if (keys >> key) & 1 == 1 { full.insert(key, key + 10) }
  }

  ends: List<Int?> = [none, 0, 1, 2, 3]
  for low in ends {
    for high in ends {
      var at_once = copy full, one_by_one = copy full
      for key in 0..4 {
        if is_between(key, low, high) { one_by_one.remove(key) }
      }

      expect at_once.remove_all_in(low, high) == full.size - one_by_one.size
      expect at_once.upward().map(entry => (entry.key, entry.value))
        == one_by_one.upward().map(entry => (entry.key, entry.value))
    }
  }
}

// A key that differs from a stored one in some number of low bits, which is often none.
fn nearby_key(maps: Compared<Int>, edit rng: random.Rng) -> Int {
  (rng.choice(maps.pairs)?.0 else 0) ^ rng.below(1 << rng.below(maps.veb.width + 1))
}

fn random_end(maps: Compared<Int>, edit rng: random.Rng) -> Int? {
  if rng.chance(0.1) { none } else { nearby_key(maps, edit rng) }
}

test "a long run of calls on ranges gives a sorted list's answers" {
  set_time_limit(120s)
  width = each(0, 1, 6, 7, 12, 13, 18, 19, 24, 25)
  var maps = Compared<Int>.new(width, same), rng = random.new(width)
  for step in 0..500 {
    for key in [nearby_key(maps, edit rng), rng.below(1 << width)] {
      maps.insert(key, u8(rng.below(256)))
    }

    (low, high) = (random_end(maps, edit rng), random_end(maps, edit rng))
    maps.expect_same_range(low, high)
    match rng.below(4) {
      0 => maps.take_first_in(low, high)
      1 => maps.take_last_in(low, high)
      2 => maps.take_minimum()
      else => maps.take_maximum()
    }

    // These are rare, so that the map has time to fill.
    if step % 20 == 19 { maps.remove_all_in(low, high) }
    if step % 200 == 199 { maps.clear() }

    for key in [low else 0, high else 0] { maps.expect_same_answers(key) }
    maps.expect_same_walks()
  }
}

test "a long run of moves gives a sorted list's answers" {
  set_time_limit(120s)
  width = each(0, 1, 6, 7, 12, 13, 18, 19, 24, 25)
  var maps = Compared<Int>.new(width, same), rng = random.new(width)
  for step in 0..500 {
    // These are rare, so that a move often empties a block or is the first into one.
    if step % 5 == 0 { maps.insert(rng.below(1 << width), u8(rng.below(256))) }

    stored = rng.choice(maps.pairs)?.0 else 0
    old_key = if rng.chance(0.8) { stored } else { nearby_key(maps, edit rng) }
    new_key = if rng.chance(0.8) { nearby_key(maps, edit rng) } else { rng.below(1 << width) }
    maps.move(old_key, new_key)

    for key in [old_key, new_key] { maps.expect_same_answers(key) }
    maps.expect_same_walks()
  }
}

type SignedStep =
  | insert(i8, u8)
  | remove(i8)
  | move(i8, i8)
  | move_successor(i8, i8)
  | change_in_place(i8, u8)
  | take_first_in(i8?, i8?)
  | take_last_in(i8?, i8?)
  | take_minimum
  | take_maximum
  | remove_all_in(i8?, i8?)
  | clear

test "signed keys give a sorted list's answers" (
  steps: List<SignedStep>,
  probe: i8,
  low: i8?,
  high: i8?,
) {
  var maps = Compared<i8>.new(8, shifted)
  for step in steps {
    match step {
      :insert(key, value) => maps.insert(key, value)
      :remove(key) => maps.remove(key)
      :move(from, to) => maps.move(from, to)
      :move_successor(key, to) => maps.move_successor(key, to)
      :change_in_place(key, mask) => maps.change_in_place(key, mask)
      :take_first_in(from, to) => maps.take_first_in(from, to)
      :take_last_in(from, to) => maps.take_last_in(from, to)
      :take_minimum => maps.take_minimum()
      :take_maximum => maps.take_maximum()
      :remove_all_in(from, to) => maps.remove_all_in(from, to)
      :clear => maps.clear()
    }

    maps.expect_same_answers(probe)
    maps.expect_same_range(low, high)
  }

  maps.expect_same_walks()
}

// Puts key 0 in the middle of the map's range.
fn centered(key: i32, width: Width) -> Int { Int(key) + (1 << (width - 1)) }

test "wide signed keys give a sorted list's answers, with each kind of summary" {
  set_time_limit(120s)
  width = each(12, 13, 18, 19, 24, 25)
  half = 1 << (width - 1)
  var maps = Compared<i32>.new(width, centered(_, width)), rng = random.new(width)
  for end in [-half, half - 1] { maps.insert(i32(end), 0) }
  for beyond in [-half - 1, half] {
    expect maps.keyed.insert(i32(beyond), 0) fails OutOfRange { .. }
  }

  for _ in 0..1000 {
    // A key differs from a stored one in some number of low bits, which is often none.
    stored = rng.choice(maps.pairs)?.0 else 0
    key = i32(((stored + half) ^ rng.below(1 << rng.below(width + 1))) - half)
    match rng.below(4) {
      0 => maps.remove(key)
      1 => maps.change_in_place(stored, u8(rng.below(256)))
      else => maps.insert(key, u8(rng.below(256)))
    }

    for probe in [key, stored, i32(rng.below(2 * half) - half)] { maps.expect_same_answers(probe) }
  }

  while rng.choice(maps.pairs)?.0 is some(stored) {
    maps.remove(stored)
    maps.expect_same_answers(stored)
  }
}

// Generated steps seldom move a key that has an entry.
test "a long run of moves of signed keys gives a sorted list's answers" {
  var maps = Compared<i8>.new(8, shifted), rng = random.new(1)
  for _ in 0..500 {
    maps.insert(i8(rng.below(32) - 16), u8(rng.below(256)))
    (old_key, new_key) = (i8(rng.below(32) - 16), i8(rng.below(32) - 16))
    maps.move(old_key, new_key)

    for key in [old_key, new_key] { maps.expect_same_answers(key) }
    maps.expect_same_walks()
  }
}
