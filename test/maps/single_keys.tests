// Storing, finding and removing one key of a VebMap.

import veb { OutOfRange, VebMap, Width }
import ./fixtures { Desk, FakeDesk, Ticket, ticket }

test "a key gives the value that was last stored under it" {
  var names = VebMap<Text>.new(8)
  expect names.is_empty() and names.get(7) is none
  expect names.insert(7, "gull") is none
  expect names.insert(7, "tern") == "gull"
  expect names.get(7) == "tern" and names.has(7) and names.size == 1
  expect names.remove(7) == "tern"
  expect names.remove(7) is none
  expect not names.has(7) and names.is_empty()
}

test "neighbors are strictly above or below, whether or not the key is in the map" {
  var map = VebMap<Text>.new(16)
  expect map.minimum() is none and map.maximum() is none
  expect map.successor(0) is none and map.predecessor(65_535) is none

  map.insert(40_000, "far")
  map.insert(5, "near")
  expect map.minimum()?.value == "near" and map.maximum()?.value == "far"
  expect map.successor(4)?.key == 5 and map.successor(5)?.key == 40_000
  expect map.predecessor(40_001)?.key == 40_000 and map.predecessor(40_000)?.key == 5
  expect map.successor(40_000) is none and map.predecessor(5) is none
}

test "a value can be changed in place" {
  var queues = VebMap<List<Int>>.new(4)
  queues.insert(3, [1])
  if edit queues.get(3) is some(queue) { queue.push(2) }
  expect queues.get(3) == [1, 2].list()
}

test "a value needn't be copyable" {
  var tickets = VebMap<Ticket>.new(4)
  expect tickets.insert(9, ticket(1)) is none
  expect tickets.remove(9)?.rank == 1
}

test "a value that's none isn't mistaken for a missing key" {
  var map = VebMap<Int?>.new(4)
  nothing: Int? = none
  map.insert(2, nothing)
  expect map.has(2) and map.size == 1
  expect map.remove(2) is some(value) and value is none
  expect map.is_empty()
}

test "a refused insertion drops its value" with Desk = FakeDesk {} {
  var tickets = VebMap<Ticket>.new(4)
  expect tickets.insert(16, ticket(16)) fails OutOfRange { .. }
  expect Desk.ranks == [16]
}

expect "{OutOfRange { key: 16, max_key: 15 }}" == "key 16 is outside the map's range of 0 to 15"
expect Width.of(-1) is none and Width.of(28) == 28 and Width.of(29) is none
