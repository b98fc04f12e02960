// What a KeyedMap adds to a VebMap: keys of the user's own type, and their conversion.

import sim
import veb { OutOfRange }
import veb/keyed { KeyedMap }
import ./fixtures { Time, first_byte, hour_of_day, shifted }

fn minute_of_day(time: Time) -> Int { time.hour * 60 + time.minute }

test "a record can be a key, and its value can be changed in place" {
  var alarms = KeyedMap<Time, Text>.new(11, minute_of_day)
  alarms.insert(Time { hour: 13, minute: 5 }, "lunch")
  alarms.insert(Time { hour: 7, minute: 30 }, "wake")
  if edit alarms.get(Time { hour: 13, minute: 5 }) is some(label) { label.add(" with Ann") }

  next = try alarms.successor(Time { hour: 9, minute: 0 })
  expect next.key == Time { hour: 13, minute: 5 } and next.value == "lunch with Ann"
}

test "a map reports its width and its largest integer" {
  (width, max_int) = each((0, 0), (7, 127), (20, 1_048_575))
  map = KeyedMap<i8, u8>.new(width, shifted)
  expect map.width() == width and map.max_int() == max_int
}

test "two keys that share an integer are the same key" {
  var alarms = KeyedMap<Time, Text>.new(5, hour_of_day)
  alarms.insert(Time { hour: 7, minute: 0 }, "wake")
  expect alarms.insert(Time { hour: 7, minute: 30 }, "leave") == "wake"
  expect alarms.size() == 1 and alarms.minimum()?.key == Time { hour: 7, minute: 30 }
}

fn above_1000(key: Int) -> Int { key - 1000 }

test "a refusal names the key's integer, and not the key" {
  var map = KeyedMap<Int, Text>.new(8, above_1000)
  map.insert(1000, "a")
  map.insert(1255, "b")
  expect map.insert(999, "c") fails OutOfRange { key: -1, max_key: 255 }
  expect map.successor(1256) fails OutOfRange { key: 256, max_key: 255 }
  expect map.size() == 2 and map.successor(1000)?.key == 1255
}

test "a key that a search found can be passed to a removal" {
  var map = KeyedMap<Text, Int>.new(8, first_byte)
  for (name, number) in [("ant", 1), ("bee", 2), ("cat", 3)] { map.insert(name, number) }

  found = try map.successor("axe")
  expect map.remove(found.key) == 2
  expect map.upward().map(entry => "{entry.key}: {entry.value}") == ["ant: 1", "cat: 3"]
}

test "no call allocates, if the keys own no memory" {
  var map = KeyedMap<i8, u8>.new(8, shifted)
  allocated = sim.bytes_allocated(() => {
    for key in [i8(5), -7, 5] { map.insert(key, 1) }
    _ = (map.has(5), map.get(5), map.minimum(), map.maximum())
    _ = (map.successor(0), map.predecessor(0))
    _ = (map.size(), map.is_empty(), map.width(), map.max_int())
    _ = (map.move(5, 6), map.move(6, 5), map.move(6, 5))
    for key in [i8(5), -7, 5] { map.remove(key) }

    for key in -5..=5 { map.insert(i8(key), 1) }
    _ = map.move_from(map.position_of(4), 5)
    _ = (map.first_in(-1, 1), map.last_in(-1, 1), map.at_or_above(0), map.at_or_below(0))
    _ = (map.upward().count(), map.upward_in(-1, 1).count())
    _ = (map.downward().count(), map.downward_in(-1, 1).count())
    _ = (map.take_first_in(-1, 1), map.take_last_in(-1, 1), map.take_minimum(), map.take_maximum())
    map.remove_all_in(0, none)
    map.clear()
  })

  expect allocated == 0
}

test "finding the minimum doesn't copy its key" {
  var map = KeyedMap<Text, u8>.new(8, first_byte)
  map.insert("a".repeat(1000), 1)
  expect sim.bytes_allocated(() => { _ = map.minimum() }) == 0
}
