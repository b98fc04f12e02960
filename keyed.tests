fn shifted(key: i8) -> Int { Int(key) + 128 }

type Step = insert(i8, u8) | remove(i8)

test "signed keys give a sorted list's answers" (steps: List<Step>, probe: i8) {
  var map = KeyedMap<i8, u8>.new(8, shifted), pairs = List<(i8, u8)>()
  for step in steps {
    match step {
      :insert(key, value) => {
        expect map.insert(key, value) == pairs.first_where(pair => pair.0 == key)?.1
        pairs.retain(pair => pair.0 != key)
        pairs.insert(pairs.count(pair => pair.0 < key), (key, value))
      }
      :remove(key) => {
        expect map.remove(key) == pairs.first_where(pair => pair.0 == key)?.1
        pairs.retain(pair => pair.0 != key)
      }
    }

    expect map.size() == pairs.size and map.is_empty() == pairs.is_empty()
    expect map.has(probe) == pairs.any(pair => pair.0 == probe)
    expect map.get(probe) == pairs.first_where(pair => pair.0 == probe)?.1
    expect as_pair(map.minimum()) == pairs.first() and as_pair(map.maximum()) == pairs.last()
    expect as_pair(map.successor(probe)) == pairs.first_where(pair => pair.0 > probe)
    expect as_pair(map.predecessor(probe)) == pairs.last_where(pair => pair.0 < probe)
  }
}

fn as_pair(entry: Entry<i8, u8>?) -> (i8, u8)? { entry.map(found => (found.key, copy found.value)) }

data Time { hour: Int, minute: Int }

fn minute_of_day(time: Time) -> Int { time.hour * 60 + time.minute }

test "a record can be a key, and its value can be changed in place" {
  var alarms = KeyedMap<Time, Text>.new(11, minute_of_day)
  alarms.insert(Time { hour: 13, minute: 5 }, "lunch")
  alarms.insert(Time { hour: 7, minute: 30 }, "wake")
  if edit alarms.get(Time { hour: 13, minute: 5 }) is some(label) { label.add(" with Ann") }

  next = try alarms.successor(Time { hour: 9, minute: 0 })
  expect next.key == Time { hour: 13, minute: 5 } and next.value == "lunch with Ann"
}

test "a key whose integer is out of range is refused, and nothing changes" {
  var map = KeyedMap<i8, u8>.new(7, shifted)
  map.insert(-1, 5)
  before = copy map.entries

  expect map.insert(0, 6) fails OutOfRange { key: 128, max_key: 127 }
  expect map.remove(0) fails OutOfRange { key: 128, max_key: 127 }
  expect map.get(0) fails OutOfRange { key: 128, max_key: 127 }
  expect map.has(0) fails OutOfRange { key: 128, max_key: 127 }
  expect map.successor(0) fails OutOfRange { key: 128, max_key: 127 }
  expect map.predecessor(0) fails OutOfRange { key: 128, max_key: 127 }
  expect map.entries == before
}

fn hour_of_day(time: Time) -> Int { time.hour }

test "two keys that share an integer are the same key" {
  var alarms = KeyedMap<Time, Text>.new(5, hour_of_day)
  alarms.insert(Time { hour: 7, minute: 0 }, "wake")
  expect alarms.insert(Time { hour: 7, minute: 30 }, "leave") == "wake"
  expect alarms.size() == 1 and alarms.minimum()?.key == Time { hour: 7, minute: 30 }
}
