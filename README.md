# veb
An ordered map for small integer keys, built as a van Emde Boas tree. It finds the next or previous
key without searching through its entries, as a packet scheduler or an order book needs to. The
steps that it takes to find, store, move or remove an entry are bounded by the logarithm of the
key's width, however many entries there are.

Add it to a project with `stet add PATH_TO_THIS_FOLDER local/veb`, and then:

```stet
import local/veb { VebMap }

fn main() {
  var tasks = VebMap<Text>.new(16)  // Its keys are 0 to 65,535.
  tasks.insert(500, "backup")
  tasks.insert(7, "alarm")

  for entry in tasks.upward() {
    Console.print("{entry.key}: {entry.value}")  // "7: alarm", and then "500: backup"
  }

  tasks.insert(70_000, "stray") catch e { Console.print("refused: {e}") }
}
```

| Call | What it does |
|-|-|
| `VebMap<V>.new(width)` | Makes an empty map for keys of 0 to 28 bits. Check a width that comes from input with `Width.of(n)`, since any other panics. JavaScript and Wasm builds have [lower limits](#javascript-and-wasm). |
| `insert(key, value)` | Stores a value, and returns the one that it replaced, if any. |
| `remove(key)` | Deletes a key, and returns its value, if any. |
| `move(old_key, new_key)` | Moves an entry to another key, and returns a `MoveOutcome`, as shown below. |
| `get(key)`, `has(key)` | Look a key up. You can change the value in place. |
| `minimum()`, `maximum()` | Return the first or last entry, as a `key` and a borrowed `value`, or none. |
| `successor(key)`, `predecessor(key)` | Return the nearest entry strictly above or below a key, or none. The key needn't be in the map. |
| `size`, `is_empty()`, `width`, `max_key()` | Describe the map. |

Every call that takes a key fails with `OutOfRange` if the key is below 0 or above `max_key()`.
A refused `insert` drops its value. If you can't afford to lose it, check the key first.

## Moving an entry
A move takes the value out from under the old key, which is left empty, and stores it under the new
one. The value is never copied.

```stet
import local/veb { VebMap }

fn main() {
  var tasks = VebMap<Text>.new(16)
  tasks.insert(500, "backup")
  tasks.insert(7, "alarm")

  match take tasks.move(500, 7) {
    :moved => Console.print("promoted")
    :replaced(task) => Console.print("promoted in place of {task}")  // "promoted in place of alarm"
    :nothing_to_move => Console.print("nothing was waiting")
  }
}
```

| Outcome | What happened |
|-|-|
| `:moved` | The entry moved, and the new key was free. The size is as it was. An entry that's moved to its own key stays there, and reports this too. |
| `:replaced(value)` | The entry moved, and this is the value that the new key held, for you to keep. The size is one less. |
| `:nothing_to_move` | The old key had no entry, and nothing changed. |

You have to use the outcome, or your program won't compile. To discard it, along with any value that
the move displaced, write `_ = tasks.move(500, 7)`. A test such as `is :moved` drops that value too.

If either key is out of range, the move fails with `OutOfRange` and the entry stays where it was.
That's so even if there's nothing to move. If both are, the failure names the old key.

## Ranges
A range is a low end and then a high end, and includes both. Neither has to be in the map, and `none`
leaves an end open. If the low end is above the high end, the range is empty.

```stet
import local/veb { VebMap }

fn main() {
  var offers = VebMap<Int>.new(16)  // The shares on offer at each price.
  for (price, shares) in [(95, 120), (100, 300), (104, 75), (250, 10)] {
    offers.insert(price, shares)
  }

  for level in offers.downward_in(100, 110) {
    Console.print("{level.value} at {level.key}")  // "75 at 104", and then "300 at 100"
  }

  if offers.take_first_in(none, 100) is some(best) {
    Console.print("bought {best.value} at {best.key}")  // "bought 120 at 95"
  }

  canceled = offers.remove_all_in(104, none)
  Console.print("canceled {canceled}")  // "canceled 2"
}
```

| Call | Short forms | What it does |
|-|-|-|
| `first_in(low, high)`, `last_in(low, high)` | `at_or_above(key)`, `at_or_below(key)` | Return the first or last entry, with a borrowed `value`, or none. |
| `upward_in(low, high)`, `downward_in(low, high)` | `upward()`, `downward()` | Lend each entry in turn to a `for` loop, which can stop at any point. The low end comes first in both. |
| `take_first_in(low, high)`, `take_last_in(low, high)` | `take_minimum()`, `take_maximum()` | Delete the first or last entry, and return its `key` and `value` as a `TakenEntry` that you can keep, or none. |
| `remove_all_in(low, high)` | `clear()` | Deletes the entries, releases their values at once, and returns how many there were. |

An end that's outside the map's keys fails with `OutOfRange` before anything is lent or changed, even
if the range would be empty. If both are, the failure names the low end. The calls that take no key
can't fail.

Finding or taking an entry has the same bound on its steps as a call on one key. A walk or a removal
may take that much once, and again for each entry that it visits. Neither the span of the range nor
the entries outside it add to that.

## Other types of key
A `KeyedMap` takes a conversion that gives smaller keys smaller integers, and different keys
different ones. It can't check that, and treats two keys that share an integer as the same key, so
the later replaces the earlier. It has the calls in the first table from `insert` to `predecessor`,
`size()`, `is_empty()` and all the calls on ranges, whose ends are your own keys. To check a key
first, see that its integer is from 0 to `max_int()`, the largest that the map's `width()` allows.

Its `move` borrows the old key and takes the new one, as `insert` takes its key. The entry then
shows the new key, even if the two share an integer. The keys that were stored for the moved entry
and for one that it replaced are dropped. So is the new key, if the move is refused or has nothing
to move.

Its searches and walks give a `KeyedEntry`, which borrows the key too. To keep a key such as a Text
after you change the map, write `key = copy entry.key` first.

```stet
import local/veb/keyed { KeyedMap }

fn shifted(degrees: i8) -> Int { Int(degrees) + 128 }

fn main() {
  var cities = KeyedMap<i8, Text>.new(8, shifted)
  cities.insert(-12, "Oslo")
  cities.insert(24, "Lima")
  if cities.predecessor(0) is some(entry) { Console.print("{entry.value} is at {entry.key}") }
}
```

### Moving an entry that you found
Given a key that's borrowed from the map, `move` makes Stet copy it, or doesn't compile if it can't
be copied. So get the key's `Position` with `position_of`, and pass that to `move_from`. That copies
no key and allocates nothing, and has a move's outcomes, refusal and bound on steps.

```stet
import local/veb/keyed { KeyedMap }

unique type Ticket { rank: Int }  // A ticket can't be copied.

fn rank_of(ticket: Ticket) -> Int { ticket.rank }

fn main() {
  var tasks = KeyedMap<Ticket, Text>.new(8, rank_of)
  tasks.insert(Ticket { rank: 3 }, "alarm")
  tasks.insert(Ticket { rank: 9 }, "backup")

  if tasks.maximum() is some(last) {
    match take tasks.move_from(tasks.position_of(last.key), Ticket { rank: 1 }) {
      :moved => Console.print("promoted")  // "promoted"
      :replaced(task) => Console.print("promoted in place of {task}")
      :nothing_to_move => Console.print("nothing was waiting")
    }
  }
}
```

A position stands for the key's integer, so use it with the map that gave it. It doesn't follow the
entry: if you change the map first, `move_from` moves whatever is under that key by then.

demo/main.stet has a packet scheduler and an order book.

## Memory and speed
Keys are kept in blocks of 4,096, as 64 words and one more to say which of those are in use. A
summary says which blocks are in use. It's one word for keys of up to 18 bits, one block for up to
24, and another van Emde Boas level above that. Values are kept in a table with a slot for every
possible key, so **an empty map takes as much memory as a full one**. Choose the narrowest width
that fits. In a native build, either kind of map takes about

> **2^width × (the size of a value + the size of a key + 1) bytes**

where only a `KeyedMap` counts the key. **A map that doesn't fit in memory ends the program,** as a
28-bit map of 4,096-byte values does, since it needs 1 TiB. There's no failure to catch.

An Int's size is 8 bytes, an i32's 4, a Bool's 1, and a Text's or a List's 24. A record's is the sum
of its fields'. If a key or a value has a Text or a List in it, round their total up to a multiple
of 8. The contents of a Text or a List are extra, but only for the entries that you store. To keep a
large value out of the slots, put it in a `Box`, whose size is 8.

| At 24 bits | Bytes for each key | Estimate | Measured |
|-|-|-|-|
| `VebMap<Int>` | 8 + 1 | 144 MiB | 146 MiB |
| `VebMap<Text>` | 24 + 1 | 400 MiB | 383 MiB |
| `KeyedMap<Int, Int>` | 8 + 8 + 1 | 272 MiB | 272 MiB |
| `KeyedMap<Text, Text>` | 24 + 24 + 1 | 784 MiB | 768 MiB |

That's for `stet build` and `stet release`. Under `stet run` and in tests, a map can take nearly
twice as much.

These are rough times for Int values and random keys, from bench/main.stet. In a wide map most of
the time is cache misses.

| Width | Memory | Time to make | Entries | A call | The same on a SortedMap |
|-|-|-|-|-|-|
| 12 | 37 KiB | 0.04 ms | 1,000 | 4 to 6 ns | 50 to 80 ns |
| 16 | 584 KiB | 0.3 ms | 20,000 | 3 to 6 ns | 100 to 140 ns |
| 24 | 146 MiB | 30 ms | 2,000,000 | 20 to 25 ns | 500 to 600 ns |
| 28 | 2.3 GiB | 0.5 s | 2,000,000 | 25 to 50 ns | 500 to 600 ns |

bench/loads has three whole callers. Their figures include their own work, and making their maps.
To time one, run `stet build bench/loads/main.stet -o tmp/loads && tmp/loads NAME`.

| Name | What it does | Time | Memory |
|-|-|-|-|
| `scheduler` | Passes 50 million packets through queues at about 5,000 16-bit priorities | 2.2 s | 6 MiB |
| `order_book` | Takes 50 million events on two 20-bit maps of about 10,000 price levels | 2.8 s | 51 MiB |
| `scattered` | Fills a 24-bit map with 2 million Ints, makes 50 million mixed calls, walks it and empties it | 2.7 s | 146 MiB |

### JavaScript and Wasm
The widest maps can't be made in these builds, though `Width` allows them. The call from JavaScript
then throws "stopped: Memory". These are the widest that worked on 64-bit Node 22. Other engines,
and devices with less memory, may allow less.

| Map | `--lib js` | `--lib wasm` |
|-|-|-|
| `VebMap<Bool>` | 26 bits | 28 bits |
| `VebMap<Int>` | 26 bits | 27 bits |
| `VebMap<Text>` | 26 bits | 26 bits |
| `KeyedMap<Int, Int>` | 26 bits | 26 bits |
| `KeyedMap<Text, Text>` | 26 bits | 25 bits |

In JavaScript, the rule for memory doesn't apply. Whatever its types, making a map takes about
110 MiB at 22 bits, 450 to 480 MiB at 24, 1.1 GiB at 25 and 1.2 GiB at 26. Giving Node a larger heap
doesn't allow a wider one. In Wasm the rule does apply, and each map has to be under 2 GiB.

## Copying and making maps
**Copying or making a map costs in proportion to its whole key range,** however few entries it has.
There are two easy ways to pay that on every call, and Stet warns of neither.

**A server's `shared_state` copies the map for each change,** since a change edits a draft. Twenty
insertions into a nearly empty 24-bit map took 1.6 s, and the copies can exceed a request's memory
limit. A row of its `Table` is copied too. Keep the map behind a plain `locked port` instead, whose
methods change it in place. That way, a hundred HTTP requests that each inserted a key took 0.02 s.

```stet
import local/veb { OutOfRange, VebMap }

type Book { offers: VebMap<Int> }

fn Book.offer(edit self, price: Int, shares: Int) fails OutOfRange { @offers.insert(price, shares) }

locked port Exchange = Book { offer }

fn main() {
  // In a server, this goes around `cores.each` or `http.serve`, and the handlers call the port.
  with Exchange = Book { offers: VebMap<Int>.new(24) } { Exchange.offer(10_125, 300) }
}
```

Without a draft, a method that fails keeps the changes that it has made, and one that panics ends
the server. So check first, and then change. Have the methods return answers, and never the map.

**`books.get_or_insert(symbol, VebMap<Int>.new(22))` makes a map every time,** even if the symbol
has one. A hundred calls for one symbol took 0.5 to 1.5 s. Use `get_or_insert_by`, which only makes
a map if it's missing. Then a hundred insertions into an existing book take under a millisecond.

```stet
import local/veb { VebMap }

fn main() {
  var books = Map<Text, VebMap<Int>>()
  for price in [10_125, 9950] {
    edit book = books.get_or_insert_by("ACME", () => VebMap<Int>.new(22))
    book.insert(price, 300)
  }
}
```

## What's proved
These hold for a `VebMap` of any width, whatever keys it has.

**Single keys**
- A new map is empty. `get` gives the value that was last stored under a key, until it's removed
  or moved. `insert` and `remove` return the earlier value, and leave every other key's value alone.
- A change made in place through `get` reaches that key's value, and nothing else.
- `minimum`, `maximum`, `successor` and `predecessor` give the entry that a plain sorted list would,
  and none only if there isn't one. A walk by `successor` meets each key once, in order.
- `size` is the number of keys that have a value, and `is_empty()` says whether there are none.
- Inserting a new key and then removing it restores every key's value, the size, and the answer of
  each search.

**Moves**
- After a move, the new key gives the very value that the old key gave, and every search and walk
  finds it there. The old key is empty, unless it's the new one too. Every other key is as it was.
- The outcome and the size are as the table of outcomes says.
- Each value stays in the map or is handed back.
- Moving an entry to a free key and back restores every key's value.

**Ranges**
- The first and last entries in a range are those that a plain sorted list has between its ends.
  The answer is none only if the range has no entries.
- A walk in either direction meets each of the range's entries once, in order, and no others.
- Taking an entry returns the first or last one, with its value, and removes nothing else.
- Removing a range leaves every key's value, and the size, as removing its keys one by one would,
  and returns how many there were. `clear` does that for the whole map.

**Every call**
- A call is refused exactly when a key or an end that you gave it is out of range, and then nothing
  changes.
- A refusal names that key and the largest one allowed. If two are out of range, it names a move's
  old key or a range's low end.
- No call panics, given a width of 0 to 28.
- Lookups, insertions, removals, moves, searches and calls on ranges always end, and never allocate.
  That includes each step of a walk.

The same rules are proved for a `KeyedMap`, whose order is that of its keys' integers. If your
conversion keeps keys in order, that's the keys' own order. A moved entry has the new key that you
gave. There are two exceptions:
- What a refusal names is only tested.
- Ending and never allocating are proved for just one program, test/keyed_calls.stet, whose keys and
  values are Texts.

`move_from`, given a key's position in that map, has the same outcome or refusal as `move` of that
key, and leaves the same entries. In test/keyed_calls.stet, finding an entry by any search and then
moving it that way is proved never to allocate, even in the caller's code.

## Where the proofs stop
- They're checked for the types that the package itself uses, such as Text values, and not for
  yours. For i16 keys, they cover any conversion.
- They don't cover your own code that a call runs: your conversion, and the cleanup of a key or
  value that's dropped. That code may panic, allocate or be slow.
- Nothing checks that your conversion keeps keys distinct and in order.
- Passing an argument can allocate, though the call doesn't. Stet copies a Text or a List that you
  give the map to keep, if you go on using it. It also copies a key that a `KeyedMap`'s search
  found, if you pass it to a call that changes that map, as in `map.remove(entry.key)`. For a move,
  `move_from` avoids that.
- Making a map can run out of memory, which ends the program.
- `stet add` warns that the package has guards and `panic` calls. The proofs show that they never
  fire. To prove that for your own types, write `must not panic` in your program and run
  `stet prove`, which takes some seconds the first time. In a library that imports the map, that
  fails, since Stet doesn't use this package's claims there. Write `must only panic explicitly`.

## What's only tested
- **That the steps are bounded by the logarithm of the width.** test/single_key_steps.stet counts the work of
  single calls on empty, sparse and crowded maps of 6 to 28 bits, and allows a fixed amount for each
  doubling of the width. Another test counts the calls between the levels that a summary is built
  from, as trees of one to four of them fill and empty, and allows at most six for each.
- **That a move has the same bound, however far apart its keys are.** test/move_steps.stet counts
  its work on the same maps, and allows it the same amount. test/move_times.stet times a million
  moves across a 28-bit map and back. Both cover `move_from` too.
- **That a range's cost depends only on the entries that it visits.** test/range_steps.stet counts
  work on the same maps. It allows a search or a take the same amount, and a walk or a removal that
  much more for each entry. test/range_times.stet times a million walks and clears of a 28-bit map
  with two far keys, and a million walks of a full 16-bit map that stop early.
- **That an unused outcome doesn't compile.** test/unused_outcomes.sh tries such programs, and
  test/ignorable_calls.sh checks that only insertions and removals may be ignored.
- **That the two ways around copying and making maps are quick.** test/costly_copies.stet allows
  each 0.1 s for a hundred insertions. Those into the shared map come from several cores at once.
- **The rule for estimating memory,** which test/memory.sh holds to within a tenth for the four maps
  in its table.
- **The limits in JavaScript and Wasm** were measured by hand, and no test repeats that.
- **When values are released:** at once by a removal of a range, and by a refused `insert`, but
  never by a move. Which keys a `KeyedMap`'s move drops is only tested too.
- **The key and the range that a `KeyedMap`'s `OutOfRange` reports,** and so which end of a range or
  key of a move it names. It passes on a `VebMap`'s.

Both kinds of map are also compared with a plain sorted list in random runs, at widths of up to 25
bits, and a script fills the widest map with all of its keys, walks it and empties it. Another adds
the package to new programs and libraries, and releases them.
