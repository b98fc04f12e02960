// Searching, walking, taking and removing by range, in both maps.

import veb { OutOfRange, TakenEntry, VebMap, Walk }
import veb/keyed { KeyedMap }
import ./fixtures { Desk, FakeDesk, Ticket, Usd, cents, five_letters, rank_of, same, shown, ticket }

test "a search includes both ends of its range" {
  map = five_letters()
  expect shown(map.at_or_above(64)) == "64: c"
  expect shown(map.at_or_above(65)) == "200: d"
  expect shown(map.at_or_above(255)) == "255: e"
  expect shown(map.at_or_below(0)) == "0: a"
  expect shown(map.at_or_below(199)) == "64: c"
  expect shown(map.last_in(1, 200)) == "200: d"
  expect map.first_in(65, 199) is none and map.last_in(65, 199) is none
}

fn keys_of(take walk: Walk<Text>) -> List<Int> { (take walk).map(entry => entry.key) }

test "a walk meets each entry of its range once, in order" {
  map = five_letters()
  expect keys_of(map.upward_in(63, 200)) == [63, 64, 200]
  expect keys_of(map.downward_in(63, 200)) == [200, 64, 63]
  expect keys_of(map.downward_in(none, 63)) == [63, 0]
  expect keys_of(map.upward_in(200, none)) == [200, 255]
  expect keys_of(map.upward_in(64, 64)) == [64] and keys_of(map.downward_in(64, 64)) == [64]
}

test "a range whose low end is above its high end is empty" {
  var map = five_letters()
  expect keys_of(map.upward_in(200, 63)) == [] and keys_of(map.downward_in(200, 63)) == []
  expect map.remove_all_in(200, 63) == 0 and map.size == 5
}

test "a walk can stop at any point, and one that has ended stays ended" {
  map = five_letters()
  var letters = ""
  for entry in map.downward() {
    if entry.key < 64 { break }
    letters.add(entry.value)
  }

  expect letters == "edc"

  var walk = if each(true, false) { map.upward_in(255, none) } else { map.downward_in(none, 0) }
  expect walk.next() is not none
  expect walk.next() is none and walk.next() is none
}

test "two walks can take turns, and pass each other" {
  var map = VebMap<Text>.new(8)
  for key in [1, 2, 9] { map.insert(key, "a") }

  var up = map.upward(), down = map.downward()
  expect up.next()?.key == 1 and down.next()?.key == 9
  expect up.next()?.key == 2 and down.next()?.key == 2
  expect up.next()?.key == 9 and down.next()?.key == 1
  expect up.next() is none and down.next() is none
}

test "taking an entry removes just that one" {
  var map = five_letters()
  expect map.take_first_in(1, 100) == TakenEntry<Int, Text> { key: 63, value: "b" }
  expect map.take_first_in(1, 100) == TakenEntry<Int, Text> { key: 64, value: "c" }
  expect map.take_first_in(1, 100) is none
  expect map.size == 3 and shown(map.successor(0)) == "200: d"
  expect map.take_maximum() == TakenEntry<Int, Text> { key: 255, value: "e" }
  expect map.at_or_above(201) is none
}

test "a 0-bit map has a range of one key" {
  var map = VebMap<Text>.new(0)
  map.insert(0, "a")
  expect keys_of(map.upward()) == [0] and keys_of(map.downward()) == [0]
  expect map.remove_all_in(0, 1) fails OutOfRange { key: 1, max_key: 0 }
  expect map.remove_all_in(0, 0) == 1
}

test "a removal can cross blocks, and a cleared map can be used again" {
  var map = VebMap<Text>.new(24)
  for key in [5, 4095, 4096, 8191, 8192, 16_777_215] { map.insert(key, "old") }
  expect map.remove_all_in(4095, 8191) == 3
  expect map.remove_all_in(4095, 8191) == 0
  expect map.successor(5)?.key == 8192 and map.predecessor(8192)?.key == 5
  expect map.clear() == 3
  expect map.take_minimum() is none
  expect map.insert(4096, "new") is none
  expect shown(map.minimum()) == "4096: new" and shown(map.maximum()) == "4096: new"
}

test "an exchange takes offers up to a limit, and cancels those beyond one" {
  var offers = KeyedMap<Usd, Int>.new(20, cents)
  offers.insert(99.50, 120)
  offers.insert(101.25, 300)
  offers.insert(104.00, 75)
  expect offers.width() == 20 and offers.max_int() == 1_048_575

  expect offers.take_first_in(none, 101.25) == TakenEntry<Usd, Int> { key: 99.50, value: 120 }
  expect offers.take_first_in(none, 101.25) == TakenEntry<Usd, Int> { key: 101.25, value: 300 }
  expect offers.take_first_in(none, 101.25) is none

  expect offers.remove_all_in(100.00, 10_485.76) fails OutOfRange {
    key: 1_048_576,
    max_key: 1_048_575,
  }

  expect offers.get(104.00) == 75
  expect offers.remove_all_in(100.00, none) == 1
}

// These are a low end, a high end and the one that's named, for a map whose largest key is 255.
const refused_ranges: List<(Int?, Int?, Int)> = [
  (63, 256, 256),
  (-1, 300, -1),
  (300, 5, 300),
  (5, -1, -1),
  (300, -1, 300),
  (256, none, 256),
  (none, -1, -1),
  (Int.min_value(), Int.max_value(), Int.min_value()),
  (0, Int.max_value(), Int.max_value()),
]

test "an end that's outside the map is refused, the low one first, and nothing changes" {
  (low, high, key) = each(refused_ranges)
  var map = five_letters()
  expect map.first_in(low, high) fails OutOfRange { key, max_key: 255 }
  expect map.last_in(low, high) fails OutOfRange { key, max_key: 255 }
  expect map.upward_in(low, high) fails OutOfRange { key, max_key: 255 }
  expect map.downward_in(low, high) fails OutOfRange { key, max_key: 255 }
  expect map.take_first_in(low, high) fails OutOfRange { key, max_key: 255 }
  expect map.take_last_in(low, high) fails OutOfRange { key, max_key: 255 }
  expect map.remove_all_in(low, high) fails OutOfRange { key, max_key: 255 }
  expect map.at_or_above(key) fails OutOfRange { key, max_key: 255 }
  expect map.at_or_below(key) fails OutOfRange { key, max_key: 255 }
  expect map.size == 5 and keys_of(map.upward()) == [0, 63, 64, 200, 255]
}

test "a KeyedMap refuses the same ends" {
  (low, high, key) = each(refused_ranges)
  var map = KeyedMap<Int, Text>.new(8, same)
  map.insert(64, "c")
  expect map.first_in(low, high) fails OutOfRange { key, max_key: 255 }
  expect map.last_in(low, high) fails OutOfRange { key, max_key: 255 }
  expect map.upward_in(low, high) fails OutOfRange { key, max_key: 255 }
  expect map.downward_in(low, high) fails OutOfRange { key, max_key: 255 }
  expect map.take_first_in(low, high) fails OutOfRange { key, max_key: 255 }
  expect map.take_last_in(low, high) fails OutOfRange { key, max_key: 255 }
  expect map.remove_all_in(low, high) fails OutOfRange { key, max_key: 255 }
  expect map.at_or_above(key) fails OutOfRange { key, max_key: 255 }
  expect map.at_or_below(key) fails OutOfRange { key, max_key: 255 }
  expect map.size() == 1 and map.get(64) == "c"
}

// A key and a value that can't be copied, for each of the ranks 1 to 5.
fn five_tickets() -> KeyedMap<Ticket, Ticket> {
  var map = KeyedMap<Ticket, Ticket>.new(4, rank_of)
  for rank in 1..=5 {
    _ = map.insert(ticket(rank, "key {rank}"), ticket(rank, "value {rank}"))
  }

  map
}

test "ends are only borrowed and compared by their integers, and nothing has to be copyable" {
  var map = five_tickets()
  low = ticket(2, "low")
  high = ticket(4, "high")
  expect map.first_in(low, high)?.key.name == "key 2" and map.at_or_above(low)?.key.name == "key 2"
  expect map.last_in(low, high)?.key.name == "key 4" and map.at_or_below(high)?.key.name == "key 4"
  expect map.upward_in(low, high).map(entry => copy entry.value.name)
    == ["value 2", "value 3", "value 4"]
  expect map.downward().map(entry => entry.key.rank) == [5, 4, 3, 2, 1]
  expect map.remove_all_in(low, high) == 3
  expect map.clear() == 2
}

test "a taken entry has the key that was stored, and outlives the map" {
  var map = five_tickets()
  end = ticket(2, "end")
  taken = [
    try map.take_first_in(end, none),
    try map.take_last_in(none, end),
    try map.take_minimum(),
    try map.take_maximum(),
  ]
  _ = take map
  expect taken.map(entry => "{entry.key.name}, {entry.value.name}")
    == ["key 2, value 2", "key 1, value 1", "key 3, value 3", "key 5, value 5"]
}

test "a value that's none is still an entry of its range" {
  var map = VebMap<Int?>.new(4)
  nothing: Int? = none
  for key in 1..=3 { map.insert(key, nothing) }
  expect map.first_in(2, 9)?.key == 2 and map.upward().count() == 3
  expect map.take_minimum() is some(entry) and entry.key == 1 and entry.value is none
  expect map.clear() == 2
}

fn unranked_last(rank: u8?) -> Int { rank.map(number => Int(number)) else 256 }

test "a key that's none isn't mistaken for an open end" {
  var map = KeyedMap<u8?, Text>.new(9, unranked_last)
  unranked: u8? = none
  map.insert(3, "third")
  map.insert(unranked, "unranked")
  expect map.first_in(none, none)?.value == "third"
  expect map.first_in(some(unranked), none)?.value == "unranked"
  expect map.at_or_above(unranked)?.value == "unranked"
  expect map.remove_all_in(some(unranked), some(unranked)) == 1 and map.has(3)
}

test "removing a range releases its values at once, and taking one doesn't"
    with Desk = FakeDesk {} {
  var tickets = VebMap<Ticket>.new(4)
  for rank in 1..=5 { _ = tickets.insert(rank, ticket(rank)) }

  taken = try tickets.take_first_in(2, 4)
  expect Desk.ranks == []
  tickets.remove_all_in(2, 4)
  expect Desk.ranks == [3, 4]
  tickets.clear()
  expect Desk.ranks == [3, 4, 1, 5] and taken.value.rank == 2
}
