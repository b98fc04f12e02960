# veb
This package is an ordered map for small integer keys, built as a van Emde Boas tree. It finds the
next occupied priority for a scheduler, or the nearest price for an exchange, without searching
through its entries. The steps of a call on one entry are bounded by the logarithm of the key's
width, however full the map is. In return, a map lays out [memory](#memory-and-speed) for every
possible key.

Add it to a project with `stet add PATH_TO_THIS_FOLDER local/veb`, and put this in src/main.stet:

```stet
import local/veb { VebMap }

fn main() {
  var offers = VebMap<Int>.new(16)  // The shares on offer at each price, from 0 to 65,535.
  offers.insert(95, 120)
  offers.insert(104, 75)
  offers.insert(250, 10)

  if offers.successor(100) is some(above) {
    Console.print("next above 100: {above.value} at {above.key}")  // "next above 100: 75 at 104"
  }

  if offers.predecessor(100) is some(below) {
    Console.print("next below 100: {below.value} at {below.key}")  // "next below 100: 120 at 95"
  }
}
```

`stet run` prints the two quoted lines. demo/main.stet has a packet scheduler and an order book.

## The calls
A `VebMap` has Int keys, and a `KeyedMap` has [keys of your own type](#other-types-of-key). **Both
maps have all of these calls:**

| Call | What it does |
|-|-|
| `insert(key, value)` | Stores a value, and returns the one that it replaced, if any. |
| `remove(key)` | Deletes a key, and returns its value, if any. |
| `move(old_key, new_key)` | [Moves an entry](#moving-an-entry) to another key. |
| `get(key)`, `has(key)`, `is_empty()` | Look in the map. You can change the value from `get` in place. |
| `successor(key)`, `predecessor(key)` | Find the nearest entry strictly above or below a key. |
| `at_or_above(key)`, `at_or_below(key)` | Do the same, but include the key. |
| `minimum()`, `maximum()`, `first_in(low, high)`, `last_in(low, high)` | Find the first or last entry of the map or a range. |
| `upward()`, `downward()`, `upward_in(low, high)`, `downward_in(low, high)` | Lend each entry in turn to a `for` loop, which can stop at any point. |
| `take_minimum()`, `take_maximum()`, `take_first_in(low, high)`, `take_last_in(low, high)` | Delete the first or last entry, and return a `TakenEntry`, whose `key` and `value` you can keep, or none. |
| `clear()`, `remove_all_in(low, high)` | Delete the entries, release their values at once, and return how many there were. |

**These differ:**

| To | `VebMap<V>` | `KeyedMap<K, V>` |
|-|-|-|
| Make an empty map | `new(width)` | `new(width, to_int)` |
| Get a search's answer | `Entry` | `KeyedEntry` |
| Describe the map | `size`, `width`, `max_key()` | `size()`, `width()`, `max_int()` |
| Move an entry that you found | `move` | `position_of(key)`, `move_from(position, new_key)` |

A width is from 0 to 28 bits. Any other panics, so check one that comes from input with
`Width.of(n)`. A search returns a `key` and a borrowed `value`, or none, and the key that you start
from needn't be in the map.

A range includes both ends, and `none` leaves one open, as in `offers.take_first_in(none, 100)`. The
low end always comes first, and if it's above the high end, the range is empty. A walk or a removal
may take the steps of one call, and as many again for each entry that it visits, however wide the
range is.

A call fails with `OutOfRange`, and changes nothing, if a key or an end is below 0 or above
`max_key()`. That's so even if the range is empty or there's nothing to move. If two are out of
range, it names the low end or the old key. **A refused `insert` drops its value,** so check the key
first if you can't afford to lose it.

### Moving an entry
A move leaves the old key empty, and never copies the value. It returns a `MoveOutcome`:

| Outcome | What happened |
|-|-|
| `:moved` | The entry moved to a free key, or to its own. The size is as it was. |
| `:replaced(value)` | The entry moved, and the value that the new key held is yours to keep. The size is one less. |
| `:nothing_to_move` | The old key had no entry, and nothing changed. |

You have to use the outcome, or your program won't compile. To discard it, along with any displaced
value, write `_ = offers.move(250, 104)`. A test such as `is :moved` drops that value too.

## Other types of key
A `KeyedMap` takes a conversion, which has to give smaller keys smaller integers. **Nothing checks
that it keeps keys distinct and in order.** Two keys that share an integer are the same key, so the
later replaces the earlier. A key is refused unless its integer is from 0 to `max_int()`, and the
refusal names that integer.

```stet
import local/veb/keyed { KeyedMap }

unique type Ticket { rank: Int }  // A ticket can't be copied.

fn rank_of(ticket: Ticket) -> Int { ticket.rank }

fn main() {
  var tasks = KeyedMap<Ticket, Text>.new(8, rank_of)
  tasks.insert(Ticket { rank: 3 }, "alarm")
  tasks.insert(Ticket { rank: 9 }, "backup")

  if tasks.maximum() is some(last) {
    match take tasks.move_from(tasks.position_of(last.key), Ticket { rank: 3 }) {
      :replaced(task) => Console.print("displaced {task}")  // "displaced alarm"
      :moved | :nothing_to_move => {}
    }
  }
}
```

Its searches and walks borrow the key too, so write `copy entry.key` to keep one while you change
the map. **Passing a found key to `remove`, `move` or any call that changes the map copies it,** or
doesn't compile if it can't be copied. For a move, use `move_from` as above, which copies nothing. A
position stands for the key's integer, so use it with the map that gave it. It doesn't follow the
entry, and `move_from` moves whatever is under that key by then.

A move borrows the old key and takes the new one, which the entry then shows, even if the two share
an integer. It drops the stored keys of the moved entry and of one that it replaces. It drops the
new key instead if it's refused or has nothing to move.

## Memory and speed
There's a slot for every possible key, so **an empty map takes as much memory as a full one.**
Choose the narrowest width that fits. In a native build, a map takes about

> **2^width × (the size of a value + the size of a key + 1) bytes**

where only a `KeyedMap` counts the key. Under `stet run` and in tests, it can take nearly twice as
much. **A map that doesn't fit in memory ends the program,** with no failure to catch. For instance,
a 28-bit map of 4,096-byte values needs 1 TiB.

An Int's size is 8 bytes, an i32's 4, a Bool's 1, and a Text's or a List's 24. A record's is the sum
of its fields'. If a key or a value has a Text or a List in it, round their total up to a multiple
of 8, and add the contents for just the entries that you store. To keep a large value out of the
slots, put it in a `Box`, whose size is 8.

| Map | Estimate at 24 bits | Measured | Widest with `--lib js` | Widest with `--lib wasm` |
|-|-|-|-|-|
| `VebMap<Bool>` | | | 26 bits | 28 bits |
| `VebMap<Int>` | 144 MiB | 146 MiB | 26 bits | 27 bits |
| `VebMap<Text>` | 400 MiB | 383 MiB | 26 bits | 26 bits |
| `KeyedMap<Int, Int>` | 272 MiB | 272 MiB | 26 bits | 26 bits |
| `KeyedMap<Text, Text>` | 784 MiB | 768 MiB | 26 bits | 25 bits |

**In JavaScript and Wasm, making a wider map than those throws "stopped: Memory",** though `Width`
allows it. That's on 64-bit Node 22, and other engines or smaller devices may allow less. In Wasm,
the estimate applies, and each map has to be under 2 GiB. In JavaScript, making any map takes about
110 MiB at 22 bits, 450 to 480 MiB at 24, 1.1 GiB at 25 and 1.2 GiB at 26, and a larger heap doesn't
allow a wider one.

These are rough times for Int values and random keys, from bench/main.stet. In a wide map, most of
the time is cache misses.

| Width | Memory | Time to make | Entries | A call | The same on a SortedMap |
|-|-|-|-|-|-|
| 12 | 37 KiB | 0.04 ms | 1,000 | 4 to 6 ns | 50 to 80 ns |
| 16 | 584 KiB | 0.3 ms | 20,000 | 3 to 6 ns | 100 to 140 ns |
| 24 | 146 MiB | 30 ms | 2,000,000 | 20 to 25 ns | 500 to 600 ns |
| 28 | 2.3 GiB | 0.5 s | 2,000,000 | 25 to 50 ns | 500 to 600 ns |

bench/loads has three whole programs. `scheduler` passes 50 million packets in 2.2 s and 6 MiB,
`order_book` takes 50 million events in 2.8 s and 51 MiB, and `scattered` makes 50 million mixed
calls on a 24-bit map in 2.7 s and 146 MiB. To time one, run
`stet build bench/loads/main.stet -o tmp/loads && tmp/loads NAME`.

### Copying and making maps
**Copying or making a map costs in proportion to its whole key range.** There are two easy ways to
pay that on every call, and Stet warns of neither.

**A server's `shared_state` copies the map for each change,** and so does a row of its `Table`.
Twenty insertions into a nearly empty 24-bit map took 1.6 s, and the copies can exceed a request's
memory limit. Keep the map behind a plain `locked port` instead, where a hundred took 0.02 s.

```stet
import local/veb { OutOfRange, VebMap }

type Book { offers: VebMap<Int> }

fn Book.offer(edit self, price: Int, shares: Int) fails OutOfRange { @offers.insert(price, shares) }

locked port Exchange = Book { offer }

fn main() {
  // In a server, this goes around `cores.each` or `http.serve`, and the handlers call the port.
  with Exchange = Book { offers: VebMap<Int>.new(24) } { Exchange.offer(10_125, 300) }
}
```

There, a method that fails keeps the changes that it has made, and one that panics ends the server.
So check first, and then change. Have the methods return answers, and never the map.

**`books.get_or_insert(symbol, VebMap<Int>.new(22))` makes a map every time,** even if the symbol
has one, and a hundred calls took 0.5 to 1.5 s. Write
`books.get_or_insert_by(symbol, () => VebMap<Int>.new(22))`, and they take under a millisecond.

## What's proved
These hold for a `VebMap` of any width, whatever keys it has. A name in parentheses is the law that
proves the rule, in the file that's named above it. The other rules are claims on the calls
themselves, in veb.stet.

**Single keys** (laws/single_keys.stet)
- A new map is empty. `insert` and `remove` return the earlier value, and leave other keys alone.
- `get` gives the value that was last stored under a key, until it's removed or moved
  (`get_gives_the_stored_value`). Changing it in place changes nothing else
  (`change_in_place_reaches_one_value`).
- `minimum`, `maximum`, `successor` and `predecessor` give the entry that a plain sorted list would
  (`searches_match_a_sorted_list`). Going from successor to successor meets each key once, in order
  (`successors_meet_every_key`).
- `size` is the number of keys that have a value, and `is_empty()` says whether there are none.
- Inserting a new key and then removing it restores every value, the size and each search's answer
  (`removal_undoes_insertion`).

**Moves** (laws/moves.stet)
- After a move, the new key gives the very value that the old key gave, and the old key is empty
  unless it's the new one. Every other key is as it was, and the outcome and the size are as the
  table of outcomes says.
- Each value stays in the map or is handed back (`move_loses_no_value`).
- Moving an entry to a free key and back restores every value (`moving_back_undoes_a_move`).

**Ranges** (laws/ranges.stet)
- A range's first and last entries are a plain sorted list's (`ranges_match_a_sorted_list`). Taking
  one returns it and removes nothing else.
- A walk in either direction meets each of the range's entries once, in order, and no others
  (`walk_meets_its_range_in_order`).
- Removing a range does what removing its keys one by one would, and counts them
  (`range_removal_matches_one_by_one`). `clear` removes and counts them all
  (`clear_leaves_the_map_empty`).

**Every call**
- A call is refused exactly when a key or an end is out of range, and then nothing changes. The
  refusal names that key, or the first of two, and the largest one allowed.
- No call panics, given a width of 0 to 28. proved.stet requires that of both maps.
- Lookups, insertions, removals, moves, searches, calls on ranges and each step of a walk always
  end, and never allocate.

**A `KeyedMap`** has the same claims in keyed.stet, and its laws are in the files that begin with
laws/keyed_. There are these differences:
- Its order is that of its keys' integers. That's the keys' own order if your conversion keeps it
  (`searches_go_by_key`, `ranges_go_by_key`).
- A moved entry has the new key that you gave (`search_finds_a_moved_entry`). `move_from` does just
  what `move` does (`move_from_matches_move`, `move_from_moves_the_found_entry`).
- It has no laws for going by successors, moving back, removing one by one or searching after an
  insertion is undone. Each call that those make is proved by itself.
- Ending and never allocating are proved for just one program, test/keyed_calls.stet, whose keys and
  values are Texts. That covers finding an entry and moving it, even in the caller's code.
- What a refusal names is only tested.

### Where the proofs stop
- They're checked for the types that the package itself uses, such as Text values, and not for
  yours. For i16 keys, they cover any conversion.
- They don't cover your conversion, or the cleanup of a key or value that's dropped. That code may
  panic, allocate or be slow. Nor do they cover running out of memory as a map is made.
- Passing an argument can allocate, though the call doesn't. Stet copies a Text or a List that you
  give the map to keep, if you go on using it.
- `stet add` warns that the package has guards and `panic` calls. To prove that they never fire for
  your own types, write `must not panic` in your program and run `stet prove`, which takes some
  seconds the first time. In a library that imports the map, that fails, so write
  `must only panic explicitly`.

## What's only tested
| What | How it's tested, in test/ |
|-|-|
| The bound on steps, however full the map, far the move or wide the range | single_key_steps.stet, move_steps.stet and range_steps.stet count the work on maps of 6 to 28 bits. move_times.stet and range_times.stet time a million rounds. |
| That an unused outcome doesn't compile | unused_outcomes.sh and ignorable_calls.sh check it. |
| That the two ways around copying and making maps are quick | costly_copies.stet allows each 0.1 s for a hundred insertions. |
| The estimate of memory | memory.sh holds the table's four estimates to within a tenth. |
| When keys and values are dropped, and what a `KeyedMap`'s refusal names | The tests in maps/ have examples. |

Other tests compare both maps with a plain sorted list at widths of up to 25 bits, fill and empty
the widest map, run this page's examples, and release programs and libraries that import the
package. The limits in JavaScript and Wasm were measured by hand, and no test repeats that.

To work on the package, see AGENTS.md, which says what goes in each folder.
