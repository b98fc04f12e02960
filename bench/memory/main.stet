// Makes one 24-bit map, of the kind that its argument names, and prints the most memory that the
// process has used, in bytes. test/memory.sh checks README.md's estimates with it.

import unix
import veb { VebMap }
import veb/keyed { KeyedMap }

data UnknownKind {}
data NotMeasured {}

fn same(key: Int) -> Int { key }

fn length(key: Text) -> Int { key.size }

fn main() {
  [kind] = Env.args() else fail UnknownKind {}
  _ = match "{kind}" {
    "VebMap<Int>" => VebMap<Int>.new(24).size
    "VebMap<Text>" => VebMap<Text>.new(24).size
    "KeyedMap<Int, Int>" => KeyedMap<Int, Int>.new(24, same).size()
    "KeyedMap<Text, Text>" => KeyedMap<Text, Text>.new(24, length).size()
    else => fail UnknownKind {}
  }

  :ok(_, _, peak) = Process.resource_usage() else fail NotMeasured {}
  Console.print("{peak}")
}
