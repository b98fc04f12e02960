// This needs the map's private fields. The other tests are in test/maps/, by subject.

import ./test/maps/fixtures { shifted }

test "a key whose integer is out of range is refused, and nothing changes" {
  var map = KeyedMap<i8, u8>.new(7, shifted)
  map.insert(-1, 5)
  before = copy map.entries

  expect map.insert(0, 6) fails OutOfRange { key: 128, max_key: 127 }
  expect map.remove(0) fails OutOfRange { key: 128, max_key: 127 }
  expect map.get(0) fails OutOfRange { key: 128, max_key: 127 }
  expect map.has(0) fails OutOfRange { key: 128, max_key: 127 }
  expect map.successor(0) fails OutOfRange { key: 128, max_key: 127 }
  expect map.predecessor(0) fails OutOfRange { key: 128, max_key: 127 }
  expect map.entries == before
}
