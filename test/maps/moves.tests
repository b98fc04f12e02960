// Moving an entry to another key, in both maps.

import sim
import veb { OutOfRange, VebMap }
import veb/keyed { KeyedMap }
import ./fixtures {
  Desk, FakeDesk, Ticket, Time, Usd, cents, contents, first_byte, four_letters, hour_of_day,
  rank_of, same, shown, ticket,
}

test "an entry moves to a free key, and leaves its old one empty" {
  var map = four_letters()
  expect map.move(63, 100) == :moved
  expect not map.has(63) and map.size == 4
  expect contents(map) == "0: a, 64: c, 100: b, 200: d"
}

test "a move hands back the value that the new key held" {
  var map = four_letters()
  expect map.move(64, 200) == :replaced("d")
  expect map.size == 3 and shown(map.successor(63)) == "200: c"
}

test "if there's nothing to move, the new key keeps whatever it had" {
  var map = four_letters()
  expect map.move(5, 200) == :nothing_to_move
  expect map.move(5, 6) == :nothing_to_move
  expect map.get(200) == "d" and not map.has(6) and map.size == 4
}

test "the minimum can become the maximum, and move back" {
  var map = four_letters()
  expect map.move(0, 255) == :moved
  expect shown(map.minimum()) == "63: b" and shown(map.maximum()) == "255: a"
  expect map.move(255, 0) == :moved
  expect contents(map) == "0: a, 63: b, 64: c, 200: d" and map.size == 4
}

test "a map's only entry can move between blocks" {
  var map = VebMap<Text>.new(24)
  map.insert(4095, "x")
  expect map.move(4095, 16_777_215) == :moved
  expect shown(map.minimum()) == "16777215: x" and shown(map.maximum()) == "16777215: x"
  expect map.first_in(0, 16_777_214) is none
  expect map.move(16_777_215, 4096) == :moved
  expect shown(map.predecessor(16_777_215)) == "4096: x" and map.size == 1
}

test "an exchange reprices its quotes, and a walk shows their new prices" {
  var quotes = KeyedMap<Usd, Int>.new(20, cents)
  quotes.insert(99.50, 120)
  quotes.insert(101.25, 300)
  quotes.insert(104.00, 75)
  expect quotes.move(104.00, 99.25) == :moved
  expect quotes.move(99.50, 101.25) == :replaced(300)
  expect quotes.downward().map(level => "{level.key}: {level.value}")
    == ["101.25: 120", "99.25: 75"]
}

test "moving a key to itself changes nothing" {
  var map = four_letters()
  expect map.move(64, 64) == :moved
  expect map.move(5, 5) == :nothing_to_move
  expect contents(map) == "0: a, 63: b, 64: c, 200: d" and map.size == 4
}

test "a 0-bit map's only key has no neighbors, and can only move to itself" {
  var map = VebMap<Text>.new(0)
  map.insert(0, "a")
  expect map.successor(0) is none and map.predecessor(0) is none
  expect map.move(0, 0) == :moved
  expect map.move(0, 1) fails OutOfRange { key: 1, max_key: 0 }
  expect contents(map) == "0: a"
}

// These are an old key, a new key and the one that's named, for a map whose largest key is 255. It
// has an entry at 64, and none at 5.
const refused_moves: List<(Int, Int, Int)> = [
  (64, 256, 256),
  (64, -1, -1),
  (5, 256, 256),
  (256, 64, 256),
  (-1, 5, -1),
  (300, -1, 300),
  (-1, 300, -1),
  (256, 256, 256),
  (Int.min_value(), Int.max_value(), Int.min_value()),
  (64, Int.max_value(), Int.max_value()),
]

test "a key that's outside the map is refused, the old one first, and nothing changes" {
  (old_key, new_key, key) = each(refused_moves)
  var map = four_letters()
  expect map.move(old_key, new_key) fails OutOfRange { key, max_key: 255 }
  expect contents(map) == "0: a, 63: b, 64: c, 200: d" and map.size == 4
}

test "a KeyedMap refuses the same keys" {
  (old_key, new_key, key) = each(refused_moves)
  var map = KeyedMap<Int, Text>.new(8, same)
  map.insert(64, "c")
  expect map.move(old_key, new_key) fails OutOfRange { key, max_key: 255 }
  expect map.move_from(map.position_of(old_key), new_key) fails OutOfRange { key, max_key: 255 }
  expect map.upward().map(entry => "{entry.key}: {entry.value}") == ["64: c"]
}

test "a value that's none is moved and handed back like any other" {
  var map = VebMap<Int?>.new(4)
  nothing: Int? = none
  for key in [1, 2] { map.insert(key, nothing) }
  expect map.move(1, 3) == :moved
  expect map.move(3, 2) == :replaced(nothing)
  expect map.has(2) and map.size == 1
}

test "a move between two keys that share an integer keeps the value, and shows the new key" {
  var alarms = KeyedMap<Time, Text>.new(5, hour_of_day)
  alarms.insert(Time { hour: 7, minute: 0 }, "wake")
  expect alarms.move(Time { hour: 7, minute: 15 }, Time { hour: 7, minute: 30 }) == :moved
  expect alarms.size() == 1 and alarms.minimum()?.value == "wake"
  expect alarms.minimum()?.key == Time { hour: 7, minute: 30 }
}

test "a move releases no value, even if it's refused" with Desk = FakeDesk {} {
  var tickets = VebMap<Ticket>.new(4)
  for rank in 1..=2 { _ = tickets.insert(rank, ticket(rank)) }

  expect tickets.move(1, 16) fails OutOfRange { .. }
  expect tickets.move(5, 1) is :nothing_to_move
  expect tickets.move(1, 1) is :moved
  expect tickets.move(1, 3) is :moved
  outcome = tickets.move(3, 2)
  expect Desk.ranks == []
  expect outcome is :replaced(held) and held.rank == 2 and tickets.get(2)?.rank == 1
}

test "a move releases the keys that the map no longer needs, and no value" with Desk = FakeDesk {} {
  var map = KeyedMap<Ticket, Ticket>.new(4, rank_of)
  for rank in 1..=2 {
    _ = map.insert(ticket(rank, "key {rank}"), ticket(rank, "value {rank}"))
  }

  (first, third) = (ticket(1, "lent"), ticket(3, "lent"))
  expect map.move(first, ticket(16, "refused")) fails OutOfRange { .. }
  expect map.move(third, ticket(2, "unused")) is :nothing_to_move
  expect Desk.names == ["refused", "unused"] and map.maximum()?.key.name == "key 2"

  expect map.move(first, ticket(3, "key 3")) is :moved
  expect Desk.names[2..] == ["key 1"]

  outcome = map.move(third, ticket(2, "new key 2"))
  expect Desk.names[3..].sorted() == ["key 2", "key 3"]
  expect outcome is :replaced(value) and value.name == "value 2"
  expect map.upward().map(entry => "{entry.key.name}, {entry.value.name}") == ["new key 2, value 1"]
}

// The rest move an entry that a KeyedMap's search found.

fn three_tickets() -> KeyedMap<Ticket, Text> {
  var map = KeyedMap<Ticket, Text>.new(8, rank_of)
  for (rank, letter) in [(3, "a"), (5, "b"), (9, "c")] { map.insert(ticket(rank, "old"), letter) }
  map
}

fn tickets_in(map: KeyedMap<Ticket, Text>) -> Text {
  map.upward().map(entry => "{entry.key.name} {entry.key.rank}: {entry.value}").join(", ")
}

test "the maximum can be moved, though its key can't be copied" {
  var map = three_tickets()
  last = try map.maximum()
  expect map.move_from(map.position_of(last.key), ticket(1, "new")) == :moved
  expect tickets_in(map) == "new 1: c, old 3: a, old 5: b"
}

test "moving a successor hands back the value that it displaces" {
  var map = three_tickets()
  next = try map.successor(ticket(3, "probe"))
  expect next.key.rank == 5 and next.value == "b"
  expect map.move_from(map.position_of(next.key), ticket(9, "new")) == :replaced("c")
  expect map.size() == 2 and tickets_in(map) == "old 3: a, new 9: b"
}

test "a found entry keeps its key if its move is refused, and can then move to its own rank" {
  var map = three_tickets()
  first = map.position_of((try map.minimum()).key)
  expect map.move_from(first, ticket(256, "new")) fails OutOfRange { key: 256, max_key: 255 }
  expect tickets_in(map) == "old 3: a, old 5: b, old 9: c"

  expect map.move_from(first, ticket(3, "new")) == :moved
  expect map.size() == 3 and tickets_in(map) == "new 3: a, old 5: b, old 9: c"
}

test "a walk can move the entry that it stops at, to a key that's made from the old one" {
  var map = three_tickets()
  for entry in map.downward() {
    if entry.value == "b" {
      expect map.move_from(map.position_of(entry.key), ticket(entry.key.rank - 1, "new")) == :moved
      break
    }
  }

  expect tickets_in(map) == "old 3: a, new 4: b, old 9: c"
}

test "a position stays with its key, and doesn't follow the entry" {
  var map = three_tickets()
  last = map.position_of((try map.maximum()).key)
  expect map.move_from(last, ticket(1, "new")) == :moved
  expect map.move_from(last, ticket(3, "new")) == :nothing_to_move

  map.insert(ticket(9, "new"), "d")
  expect map.move_from(last, ticket(7, "new")) == :moved
  expect tickets_in(map) == "new 1: c, old 3: a, old 5: b, new 7: d"
}

test "moving the maximum doesn't copy its key" {
  var map = KeyedMap<Text, u8>.new(8, first_byte), new_key: Text? = "b"
  map.insert("z".repeat(100_000), 1)
  allocated = sim.bytes_allocated(() => {
    if map.maximum() is some(entry) and new_key.take() is some(key) {
      _ = map.move_from(map.position_of(entry.key), key)
    }
  })

  expect allocated == 0
  expect map.size() == 1 and map.maximum()?.key == "b"
}
