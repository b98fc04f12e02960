import sim

fn shifted(key: i8) -> Int { Int(key) + 128 }

data Time { hour: Int, minute: Int }

fn minute_of_day(time: Time) -> Int { time.hour * 60 + time.minute }

test "a record can be a key, and its value can be changed in place" {
  var alarms = KeyedMap<Time, Text>.new(11, minute_of_day)
  alarms.insert(Time { hour: 13, minute: 5 }, "lunch")
  alarms.insert(Time { hour: 7, minute: 30 }, "wake")
  if edit alarms.get(Time { hour: 13, minute: 5 }) is some(label) { label.add(" with Ann") }

  next = try alarms.successor(Time { hour: 9, minute: 0 })
  expect next.key == Time { hour: 13, minute: 5 } and next.value == "lunch with Ann"
}

test "a key whose integer is out of range is refused, and nothing changes" {
  var map = KeyedMap<i8, u8>.new(7, shifted)
  map.insert(-1, 5)
  before = copy map.entries

  expect map.insert(0, 6) fails OutOfRange { key: 128, max_key: 127 }
  expect map.remove(0) fails OutOfRange { key: 128, max_key: 127 }
  expect map.get(0) fails OutOfRange { key: 128, max_key: 127 }
  expect map.has(0) fails OutOfRange { key: 128, max_key: 127 }
  expect map.successor(0) fails OutOfRange { key: 128, max_key: 127 }
  expect map.predecessor(0) fails OutOfRange { key: 128, max_key: 127 }
  expect map.entries == before
}

test "a map reports its width and its largest integer" {
  (width, max_int) = each((0, 0), (7, 127), (20, 1_048_575))
  map = KeyedMap<i8, u8>.new(width, shifted)
  expect map.width() == width and map.max_int() == max_int
}

fn hour_of_day(time: Time) -> Int { time.hour }

test "two keys that share an integer are the same key" {
  var alarms = KeyedMap<Time, Text>.new(5, hour_of_day)
  alarms.insert(Time { hour: 7, minute: 0 }, "wake")
  expect alarms.insert(Time { hour: 7, minute: 30 }, "leave") == "wake"
  expect alarms.size() == 1 and alarms.minimum()?.key == Time { hour: 7, minute: 30 }
}

test "a move between two keys that share an integer keeps the value, and shows the new key" {
  var alarms = KeyedMap<Time, Text>.new(5, hour_of_day)
  alarms.insert(Time { hour: 7, minute: 0 }, "wake")
  expect alarms.move(Time { hour: 7, minute: 15 }, Time { hour: 7, minute: 30 }) == :moved
  expect alarms.size() == 1 and alarms.minimum()?.value == "wake"
  expect alarms.minimum()?.key == Time { hour: 7, minute: 30 }
}

test "no call allocates, if the keys own no memory" {
  var map = KeyedMap<i8, u8>.new(8, shifted)
  allocated = sim.bytes_allocated(() => {
    for key in [i8(5), -7, 5] { map.insert(key, 1) }
    _ = (map.has(5), map.get(5), map.minimum(), map.maximum())
    _ = (map.successor(0), map.predecessor(0))
    _ = (map.move(5, 6), map.move(6, 5), map.move(6, 5))
    for key in [i8(5), -7, 5] { map.remove(key) }
  })

  expect allocated == 0
}

fn first_byte(name: Text) -> Int { Int(name.bytes[0]) }

test "finding the minimum doesn't copy its key" {
  var map = KeyedMap<Text, u8>.new(8, first_byte)
  map.insert("a".repeat(1000), 1)
  expect sim.bytes_allocated(() => { _ = map.minimum() }) == 0
}

test "moving the maximum doesn't copy its key" {
  var map = KeyedMap<Text, u8>.new(8, first_byte), new_key: Text? = "b"
  map.insert("z".repeat(100_000), 1)
  allocated = sim.bytes_allocated(() => {
    if map.maximum() is some(entry) and new_key.take() is some(key) {
      _ = map.move_from(map.position_of(entry.key), key)
    }
  })

  expect allocated == 0
  expect map.size() == 1 and map.maximum()?.key == "b"
}

port Desk {
  hand_in(name: Str)
}

unique type Pass { floor: Int, name: Text } cleanup Desk.hand_in(name)

type FakeDesk { handed_in: List<Text> = [] }

FakeDesk is Desk {
  fn hand_in(edit self, name: Str) { @handed_in.push(name) }
}

fn floor_of(pass: Pass) -> Int { pass.floor }

test "a move releases the keys that the map no longer needs, and no value" with Desk = FakeDesk {} {
  var map = KeyedMap<Pass, Pass>.new(4, floor_of)
  for floor in 1..=2 {
    _ = map.insert(Pass { floor, name: "key {floor}" }, Pass { floor, name: "value {floor}" })
  }

  (first, third) = (Pass { floor: 1, name: "lent" }, Pass { floor: 3, name: "lent" })
  expect map.move(first, Pass { floor: 16, name: "refused" }) fails OutOfRange { .. }
  expect map.move(third, Pass { floor: 2, name: "unused" }) is :nothing_to_move
  expect Desk.handed_in == ["refused", "unused"] and map.maximum()?.key.name == "key 2"

  expect map.move(first, Pass { floor: 3, name: "key 3" }) is :moved
  expect Desk.handed_in[2..] == ["key 1"]

  outcome = map.move(third, Pass { floor: 2, name: "new key 2" })
  expect Desk.handed_in[3..].sorted() == ["key 2", "key 3"]
  expect outcome is :replaced(value) and value.name == "value 2"
  expect map.upward().map(entry => "{entry.key.name}, {entry.value.name}") == ["new key 2, value 1"]
}
