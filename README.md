# veb
An ordered map for small integer keys, built as a van Emde Boas tree. It finds the next or previous
key without searching through its entries, as a packet scheduler or an order book needs to. The
steps that a call takes are bounded by the logarithm of the key's width, however many entries there
are.

Add it to a project with `stet add PATH_TO_THIS_FOLDER local/veb`, and then:

```stet
import local/veb { VebMap }

fn main() {
  var tasks = VebMap<Text>.new(16)  // Its keys are 0 to 65,535.
  tasks.insert(500, "backup")
  tasks.insert(7, "alarm")

  var next = tasks.minimum()
  while next is some(entry) {
    Console.print("{entry.key}: {entry.value}")  // "7: alarm", and then "500: backup"
    next = tasks.successor(entry.key)
  }

  tasks.insert(70_000, "stray") catch e { Console.print("refused: {e}") }
}
```

| Call | What it does |
|-|-|
| `VebMap<V>.new(width)` | Makes an empty map for keys of 0 to 28 bits. Check a width that comes from input with `Width.of(n)`, since any other panics. |
| `insert(key, value)` | Stores a value, and returns the one that it replaced, if any. |
| `remove(key)` | Deletes a key, and returns its value, if any. |
| `get(key)`, `has(key)` | Look a key up. You can change the value in place. |
| `minimum()`, `maximum()` | Return the first or last entry, as a `key` and a borrowed `value`, or none. |
| `successor(key)`, `predecessor(key)` | Return the nearest entry strictly above or below a key, or none. The key needn't be in the map. |
| `size`, `is_empty()`, `width`, `max_key()` | Describe the map. |

Every call that takes a key fails with `OutOfRange` if the key is below 0 or above `max_key()`.
A refused `insert` drops its value. If you can't afford to lose it, check the key first.

## Other types of key
A `KeyedMap` takes a conversion that gives smaller keys smaller integers, and different keys
different ones. It can't check that, and treats two keys that share an integer as the same key, so
the later replaces the earlier. It has the calls in the table from `insert` to `predecessor`, and
`size()` and `is_empty()`. To check a key first, compare its integer with `max_int()`, the largest
that the map's `width()` allows.

Its searches return a `KeyedEntry`, which borrows the key too. To keep a key such as a Text after
you change the map, write `key = copy entry.key` first.

```stet
import local/veb/keyed { KeyedMap }

fn shifted(degrees: i8) -> Int { Int(degrees) + 128 }

fn main() {
  var cities = KeyedMap<i8, Text>.new(8, shifted)
  cities.insert(-12, "Oslo")
  cities.insert(24, "Lima")
  if cities.predecessor(0) is some(entry) { Console.print("{entry.value} is at {entry.key}") }
}
```

demo/main.stet has a packet scheduler and an order book.

## Memory and speed
Keys are kept in blocks of 4,096, as 64 words and one more to say which of those are in use. A
summary says which blocks are in use. It's one word for keys of up to 18 bits, one block for up to
24, and another van Emde Boas level above that. Values are kept in a table with a slot for every
possible key, so **an empty map takes as much memory as a full one**. Choose the narrowest width
that fits.

These are rough times for Int values and random keys, from bench/main.stet. In a wide map most of
the time is cache misses.

| Width | Memory | Time to make | Entries | A call | The same on a SortedMap |
|-|-|-|-|-|-|
| 12 | 37 KiB | 0.04 ms | 1,000 | 4 to 6 ns | 50 to 80 ns |
| 16 | 584 KiB | 0.3 ms | 20,000 | 3 to 6 ns | 100 to 140 ns |
| 24 | 146 MiB | 30 ms | 2,000,000 | 20 to 25 ns | 500 to 600 ns |
| 28 | 2.3 GiB | 0.5 s | 2,000,000 | 25 to 50 ns | 500 to 600 ns |

bench/loads has three whole callers. Their figures include their own work, and making their maps.
To time one, run `stet build bench/loads/main.stet -o tmp/loads && tmp/loads NAME`.

| Name | What it does | Time | Memory |
|-|-|-|-|
| `scheduler` | Passes 50 million packets through queues at about 5,000 16-bit priorities | 2.2 s | 6 MiB |
| `order_book` | Takes 50 million events on two 20-bit maps of about 10,000 price levels | 2.8 s | 51 MiB |
| `scattered` | Fills a 24-bit map with 2 million Ints, makes 50 million mixed calls, walks it and empties it | 2.7 s | 146 MiB |

## What's proved
These hold at every width, for every set of keys.
- A new map is empty. `get` gives the value that was last stored under a key, until it's removed.
  `insert` and `remove` return the earlier value, and leave every other key's value alone.
- A change made in place through `get` reaches that key's value, and nothing else.
- `minimum`, `maximum`, `successor` and `predecessor` give the entry that a plain sorted list would,
  and none only if there isn't one. A walk by `successor` meets each key once, in order.
- `size` is the number of keys that have a value, and `is_empty()` says whether there are any.
- Inserting a new key and then removing it restores every key's value, the size, and the answer of
  each search.
- A call refuses a key exactly when it's out of range, and then changes nothing. A `VebMap`'s
  refusal names that key and the largest one allowed.
- No call panics, given a width of 0 to 28.
- A `VebMap`'s lookup, insertion, deletion and four searches always end, and never allocate.

A `KeyedMap` is proved to store, change, find, refuse and remove its entries in the same way, in the
order of their keys' integers. If the conversion keeps the keys in order, that's the keys' own order.
That its calls end and never allocate is proved for one program, test/keyed_calls.stet, whose keys
and values are Texts.

## Where the proofs stop
- They're checked for the types that the package itself uses, such as Int and Text values. For i16
  keys, they cover any conversion.
- `stet add` warns of guards and panics, which the claims rule out. If your program says
  `must not panic`, your own `stet prove` shows that again for your types, which takes some seconds
  the first time. A library that imports the map can say `must only panic explicitly`, but not
  `must not panic`, since Stet doesn't use this package's claims there.
- Nothing checks that your conversion keeps keys distinct and in order. It may panic or be slow, and
  the proofs only cover the calls in which it returns.
- Making a map can run out of memory.

## What's only tested
- **That the steps are bounded by the logarithm of the width.** test/steps.stet counts the work of
  single calls on empty, sparse and crowded maps of 6 to 28 bits, and allows a fixed amount for each
  doubling of the width. Another test counts the calls between the levels that a summary is built
  from, as trees of one to four of them fill and empty, and allows at most six for each.
- **The key and the range that a `KeyedMap`'s `OutOfRange` reports.** It passes on a `VebMap`'s.

Both kinds of map are also compared with a plain sorted list in random runs, at widths of up to 25
bits, and a script fills the widest map with all of its keys. Another adds the package to new
programs and libraries, and releases them.
