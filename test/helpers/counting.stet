// Counts the work of single calls on real maps, and holds each to the logarithm of the map's width.
//
// `stet eval --cost` does the counting. It charges for calls and for passes of loops, at every
// level of the tree, and doesn't depend on the machine's speed.

import exec
import json { Json }

// A pass of a loop is 8 units, so there's no room in this to scan the 64 words of a block.
const work_per_doubling = 70

// One word, one block, and a map for each kind of summary.
const widths = [6, 12, 18, 24, 25]

// These are the code that fills a map, whose largest key is TOP.

// The first key arrives, and the searches find nothing.
const no_keys = "0"

// The only key leaves.
const one_key = "map.insert(TOP / 2, true)"

// The searches have to cross the whole map.
const two_ends = "for key in [0, TOP] \{ map.insert(key, true) }"

// A key leaves from between two others.
const three_keys = "for key in [0, TOP / 2, TOP] \{ map.insert(key, true) }"

// A crowd of keys in the first quarter shows a call that slows down as the map fills.
const crowd = "{two_ends}; for i in 0..5000 \{ map.insert(i * 7919 % TOP / 4, true) }"

const fillings = [no_keys, one_key, two_ends, three_keys, crowd]

// The code of a call on `map`, which may use TOP too. KEY stands for 0, TOP / 2 and TOP. RANGE
// stands for two ranges that end just below TOP: one from 1, and a wide, empty one that has the
// crowd outside it.
pub type Call =
  | single(Text)
  // This returns the number of entries that it visited, and is allowed more work for each.
  | visiting(Text)

data Report is Json { lines: List<Line> }
data Line is Json { text: Text, is_complete: Bool, cases: List<Case> }
data Case is Json { choices: List<Text>, results: List<Text>, ending: Text, work: Int }

data NotCounted { line: Text }
data TooMuchWork { setup: Text, call: Text, choices: List<Text>, work: Int, limit: Int }

fn count(lines: [Text]) -> Report {
  options = exec.Start { input_permit: exec.any_input() }
  input = lines.join("\n")
  json.decode<Report>(
    exec.output("stet eval keyed.stet --cost --json --for 5m", options, input: input.bytes)
  )
}

// The number of times that one bit has to double to reach a width.
fn doublings(width: Int) -> Int { 64 - u64(width - 1).leading_zeros() }

fn line_for(call: Call, top: Int) -> Text {
  code = match call {
    :single(text) | :visiting(text) => text
  }

  "  map.{code}"
    .replace("TOP", "{top}")
    .replace("KEY", "each(0, {top / 2}, {top})")
    .replace("RANGE", "each(1, {top / 2 + 1}), {top - 1}")
}

fn entries_visited(call: Call, case: Case) -> Int {
  match call {
    :single(_) => 0
    :visiting(text) => case.results.first()?.to_int() else fail NotCounted { line: text }
  }
}

// `new_map` is the code that makes an empty map of Bools.
fn check_calls(calls: [Call], new_map: Str, width: Int, filling: Str) {
  top = (1 << width) - 1
  setup = "var map = {new_map}; {filling.replace("TOP", "{top}")}"

  // A line's work includes the setup's, and the first one, which calls nothing, shows how much.
  var lines: List<Text> = ["fn same(key: Int) -> Int \{ key }", setup, "  0"]
  for call in calls { lines.push(line_for(call, top)) }

  report = count(lines)
  baseline = report.lines[2].cases[0].work

  for at, call in calls {
    line = report.lines[3 + at]
    if not line.is_complete or line.cases.is_empty() { fail NotCounted { line: line.text } }

    for case in line.cases {
      work = case.work - baseline
      if case.ending != "finished" or work <= 0 { fail NotCounted { line: line.text } }

      limit = work_per_doubling * doublings(width) * (1 + entries_visited(call, case))
      if work > limit {
        fail TooMuchWork { setup, call: line.text, choices: case.choices, work, limit }
      }
    }
  }
}

// A KeyedMap passes each call on to a VebMap, so one width shows what it adds.
pub fn check_on_keyed_maps(calls: [Call]) {
  for filling in fillings {
    check_calls(calls, "KeyedMap<Int, Bool>.new(18, same)", 18, filling)
  }
}

pub fn check_on_every_map(calls: [Call]) {
  for filling in fillings {
    for width in widths {
      check_calls(calls, "VebMap<Bool>.new({width})", width, filling)
    }
  }

  check_on_keyed_maps(calls)

  // The widest map takes seconds to make, so it gets fewer fillings.
  for filling in [two_ends, crowd] { check_calls(calls, "VebMap<Bool>.new(28)", 28, filling) }
}
