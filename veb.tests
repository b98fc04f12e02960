// These need the module's private parts. The other tests are in test/maps/, by subject.

test "a key that's out of range is refused, and nothing changes" {
  width = each(0, 1, 6, 12, 13)
  max_key = (1 << width) - 1
  key = each(-1, max_key + 1, 1 << 32, Int.min_value(), Int.max_value())

  var map = VebMap<Int>.new(width)
  map.insert(0, 1)
  map.insert(max_key, 2)
  before = copy map

  expect map.insert(key, 3) fails OutOfRange { key, max_key }
  expect map.remove(key) fails OutOfRange { key, max_key }
  expect map.get(key) fails OutOfRange { key, max_key }
  expect map.has(key) fails OutOfRange { key, max_key }
  expect map.successor(key) fails OutOfRange { key, max_key }
  expect map.predecessor(key) fails OutOfRange { key, max_key }
  expect map == before
}

expect max_width <= KeyTree.max_width
