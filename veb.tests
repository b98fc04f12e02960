test "a key gives the value that was last stored under it" {
  var names = VebMap<Text>.new(8)
  expect names.is_empty() and names.get(7) is none
  expect names.insert(7, "gull") is none
  expect names.insert(7, "tern") == "gull"
  expect names.get(7) == "tern" and names.has(7) and names.size == 1
  expect names.remove(7) == "tern"
  expect names.remove(7) is none
  expect not names.has(7) and names.is_empty()
}

test "a value can be changed in place" {
  var queues = VebMap<List<Int>>.new(4)
  queues.insert(3, [1])
  if edit queues.get(3) is some(queue) { queue.push(2) }
  expect queues.get(3) == [1, 2].list()
}

unique type Ticket { number: Int }

test "a value needn't be copyable" {
  var tickets = VebMap<Ticket>.new(4)
  expect tickets.insert(9, Ticket { number: 1 }) is none
  expect tickets.remove(9)?.number == 1
}

test "a value that's none isn't mistaken for a missing key" {
  var map = VebMap<Int?>.new(4)
  nothing: Int? = none
  map.insert(2, nothing)
  expect map.has(2) and map.size == 1
  expect map.remove(2) is some(value) and value is none
  expect map.is_empty()
}

test "a key that's out of range is refused, and nothing changes" {
  width = each(0, 1, 6, 12, 13)
  max_key = (1 << width) - 1
  key = each(-1, max_key + 1, 1 << 32, Int.min_value(), Int.max_value())

  var map = VebMap<Int>.new(width)
  map.insert(0, 1)
  map.insert(max_key, 2)
  before = copy map

  expect map.insert(key, 3) fails OutOfRange { key, max_key }
  expect map.remove(key) fails OutOfRange { key, max_key }
  expect map.get(key) fails OutOfRange { key, max_key }
  expect map.has(key) fails OutOfRange { key, max_key }
  expect map.successor(key) fails OutOfRange { key, max_key }
  expect map.predecessor(key) fails OutOfRange { key, max_key }
  expect map == before
}

port Seats {
  release(number: Int)
}

unique type Hold { number: Int } cleanup Seats.release(number)

type FakeSeats { released: List<Int> = [] }

FakeSeats is Seats {
  fn release(edit self, number: Int) { @released.push(number) }
}

test "a refused insertion drops its value" with Seats = FakeSeats {} {
  var holds = VebMap<Hold>.new(4)
  expect holds.insert(16, Hold { number: 16 }) fails OutOfRange { .. }
  expect Seats.released == [16]
}

test "removing a range releases its values at once, and taking one doesn't"
    with Seats = FakeSeats {} {
  var holds = VebMap<Hold>.new(4)
  for number in 1..=5 { _ = holds.insert(number, Hold { number }) }

  taken = try holds.take_first_in(2, 4)
  expect Seats.released == []
  holds.remove_all_in(2, 4)
  expect Seats.released == [3, 4]
  holds.clear()
  expect Seats.released == [3, 4, 1, 5] and taken.value.number == 2
}

test "a move releases no value, even if it's refused" with Seats = FakeSeats {} {
  var holds = VebMap<Hold>.new(4)
  for number in 1..=2 { _ = holds.insert(number, Hold { number }) }

  expect holds.move(1, 16) fails OutOfRange { .. }
  expect holds.move(5, 1) is :nothing_to_move
  expect holds.move(1, 1) is :moved
  expect holds.move(1, 3) is :moved
  outcome = holds.move(3, 2)
  expect Seats.released == []
  expect outcome is :replaced(hold) and hold.number == 2 and holds.get(2)?.number == 1
}

expect "{OutOfRange { key: 16, max_key: 15 }}" == "key 16 is outside the map's range of 0 to 15"
expect Width.of(-1) is none and Width.of(28) == 28 and Width.of(29) is none
expect max_width <= KeyTree.max_width

test "neighbors are strictly above or below, whether or not the key is in the map" {
  var map = VebMap<Text>.new(16)
  expect map.minimum() is none and map.maximum() is none
  expect map.successor(0) is none and map.predecessor(65_535) is none

  map.insert(40_000, "far")
  map.insert(5, "near")
  expect map.minimum()?.value == "near" and map.maximum()?.value == "far"
  expect map.successor(4)?.key == 5 and map.successor(5)?.key == 40_000
  expect map.predecessor(40_001)?.key == 40_000 and map.predecessor(40_000)?.key == 5
  expect map.successor(40_000) is none and map.predecessor(5) is none
}
