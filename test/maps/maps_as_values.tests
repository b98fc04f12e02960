// A map is a value like any other, so it can be copied, or stored in another map.

import veb { VebMap }
import ./fixtures { contents }

test "a map and its copy change separately" {
  var first = VebMap<Text>.new(13)
  for (key, letter) in [(5, "a"), (4096, "b"), (8191, "c")] { first.insert(key, letter) }

  var second = copy first
  second.remove(5)
  expect second.move(8191, 0) == :moved
  if edit second.get(4096) is some(letter) { letter = "z" }

  expect contents(first) == "5: a, 4096: b, 8191: c"
  expect first.clear() == 3
  expect contents(second) == "0: c, 4096: z" and second.size == 2
}

test "a map inside a map can be changed in place, moved and taken" {
  var inner = VebMap<Text>.new(8), outer = VebMap<VebMap<Text>>.new(4)
  inner.insert(7, "x")
  outer.insert(2, inner)

  if edit outer.get(2) is some(stored) { stored.insert(200, "y") }
  expect outer.move(2, 15) is :moved

  taken = try outer.take_maximum()
  expect taken.key == 15 and contents(taken.value) == "7: x, 200: y"
  expect outer.is_empty()
}
