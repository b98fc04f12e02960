// Counts the work of single calls on real maps, and holds each to the logarithm of the map's width.
//
// `stet eval --cost` does the counting. It charges for calls and for passes of loops, at every
// level of the tree, and doesn't depend on the machine's speed.

import exec
import json { Json }

// A pass of a loop is 8 units, so there's no room in this to scan the 64 words of a block.
const work_per_doubling = 70

// One word, one block, and the widest map for each kind of summary.
const widths = [6, 12, 18, 24, 28]

// With only its two ends filled, a map's searches have to cross all of it. A crowd of keys in its
// first quarter shows a call that slows down as the map fills.
const crowds = [0, 5000]

const filled = """
  fn filled(width: Width, crowd: Int) -> VebMap<Bool> \{
    var map = VebMap<Bool>.new(width)
    for key in [0, map.max_key()] \{ map.insert(key, true) }
    for i in 0..crowd \{ map.insert(i * 7919 % map.max_key() / 4, true) }
    map
  }
  """

const key = "each(0, map.max_key() / 2, map.max_key())"

const calls: List<Text> = [
  "minimum()",
  "maximum()",
  "has({key})",
  "get({key})",
  "insert({key}, false)",
  "remove({key})",
  "successor({key})",
  "predecessor({key})",
]

data Report is Json { lines: List<Line> }
data Line is Json { text: Text, is_complete: Bool, cases: List<Case> }
data Case is Json { choices: List<Text>, ending: Text, work: Int }

data NotCounted { line: Text }
data TooMuchWork { call: Text, choices: List<Text>, width: Int, crowd: Int, work: Int, limit: Int }

fn count(lines: [Text]) -> Report {
  options = exec.Start { input_permit: exec.any_input() }
  input = lines.join("\n")
  json.decode<Report>(
    exec.output("stet eval veb.stet --cost --json --for 5m", options, input: input.bytes)
  )
}

// The number of times that one bit has to double to reach a width.
fn doublings(width: Int) -> Int { 64 - u64(width - 1).leading_zeros() }

fn check_calls(width: Int, crowd: Int) {
  var lines: List<Text> = [filled, "var map = filled({width}, {crowd})", "  map.size"]
  for call in calls { lines.push("  map.{call}") }

  // A line's work includes making the map, and `map.size` shows how much that is.
  report = count(lines)
  baseline = report.lines[2].cases[0].work
  limit = work_per_doubling * doublings(width)

  for at, call in calls {
    line = report.lines[3 + at]
    if not line.is_complete or line.cases.is_empty() { fail NotCounted { line: line.text } }

    for case in line.cases {
      work = case.work - baseline
      if case.ending != "finished" or work <= 0 { fail NotCounted { line: line.text } }
      if work > limit {
        fail TooMuchWork { call, choices: case.choices, width, crowd, work, limit }
      }
    }
  }
}

fn main() {
  for width in widths {
    for crowd in crowds { check_calls(width, crowd) }
  }
}
