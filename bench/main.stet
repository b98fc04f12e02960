// Times the map beside the standard SortedMap, on random keys. Both should print the same checksum.

import random
import sorted { SortedMap }
import veb { VebMap, Width }

// A small map is filled and emptied again with new keys, until it has had this many.
const total_keys = 2_000_000

type Totals {
  insert: Duration = 0s,
  successor: Duration = 0s,
  remove: Duration = 0s,
  checksum: Int = 0,
}

fn time_calls<E>(keys: [Int], operation: fn(Int) fails E) -> Duration fails E {
  start = Clock.monotonic()
  for key in keys { operation(key) }
  Clock.monotonic() - start
}

fn Totals.run_veb_map(edit self, edit map: VebMap<Int>, keys: [Int], probes: [Int]) {
  var checksum = 0
  @insert += time_calls(keys, key => { map.insert(key, key) })
  @successor += time_calls(probes, key => { checksum += map.successor(key)?.value else 0 })
  @remove += time_calls(keys, key => { map.remove(key) })
  @checksum += checksum
}

fn Totals.run_sorted_map(edit self, keys: [Int], probes: [Int]) {
  var map = SortedMap<Int, Int>.new(), checksum = 0
  @insert += time_calls(keys, key => { _ = map.put(key, key) })
  @successor += time_calls(probes, key => {
    var later = map.iter().greater_than(key)
    checksum += later.next()?.value else 0
  })

  @remove += time_calls(keys, key => { _ = map.remove(key) })
  @checksum += checksum
}

fn Totals.print(self, name: Str) {
  columns = [@insert, @successor, @remove].map(total => {
    (total.float_seconds() * 1e9 / F64(total_keys)).to_fixed(1).pad_start(10)
  })

  Console.print("{name.pad_end(28)}{columns.join("")}  checksum {@checksum}")
}

// Each count has to divide total_keys.
fn compare(width: Width, counts: [Size]) {
  start = Clock.monotonic()
  var map = VebMap<Int>.new(width), rng = random.new(width)
  Console.print("{width} bits, made in {Clock.monotonic() - start}")

  for count in counts {
    var veb_totals = Totals {}, sorted_totals = Totals {}
    for _ in 0..total_keys / count {
      keys = List.filled_by(count, _ => rng.below(1 << width))
      probes = List.filled_by(count, _ => rng.below(1 << width))
      veb_totals.run_veb_map(edit map, keys, probes)
      sorted_totals.run_sorted_map(keys, probes)
    }

    veb_totals.print("  VebMap, {count.with_commas()} keys")
    sorted_totals.print("  SortedMap")
  }
}

fn main() {
  Console.print("{"ns for each call".pad_end(28)}    insert successor    remove")
  compare(12, [1000])
  compare(16, [1000, 20_000])
  compare(24, [1000, 20_000, 2_000_000])
  compare(28, [1000, 20_000, 2_000_000])
}
