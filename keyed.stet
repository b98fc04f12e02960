// The same ordered map for keys of any type, given a conversion from those keys to integers.

pub module

import ./veb { Entry, OutOfRange, VebMap, Width }

// Its methods are VebMap's. They fail with OutOfRange if a key's integer doesn't fit the width.
pub type KeyedMap<K: Owned + Copy, V: Owned> { to_int: fn(K) -> Int, entries: VebMap<Stored<K, V>> }

// Keeping the key beside its value saves the user from supplying a conversion back.
type Stored<K: Owned + Copy, V: Owned> { key: K, value: V }

// Makes an empty map. `to_int` has to give smaller keys smaller integers. The map knows a key only
// by its integer, so it treats two keys that share one as the same key.
pub fn KeyedMap.new(width: Width, take to_int: fn(K) -> Int) -> KeyedMap<K, V> {
  KeyedMap { to_int, entries: VebMap<Stored<K, V>>.new(width) }
}

pub fn KeyedMap.size(self) -> Size { @entries.size }

pub fn KeyedMap.is_empty(self) -> Bool { @entries.is_empty() }

pub inline fn KeyedMap.has(self, key: K) -> Bool fails OutOfRange { @entries.has(@to_int(key)) }

pub fn KeyedMap.get(self, key: K) -> edit V? fails OutOfRange {
  edit stored = try @entries.get(@to_int(key))
  stored.value
}

pub inline fn KeyedMap.insert(edit self, take key: K, take value: V) -> ignorable V?
    fails OutOfRange {
  number = @to_int(key)
  replaced = try @entries.insert(number, Stored { key, value })
  replaced.value
}

pub inline fn KeyedMap.remove(edit self, key: K) -> ignorable V? fails OutOfRange {
  removed = try @entries.remove(@to_int(key))
  removed.value
}

pub inline fn KeyedMap.minimum(self) -> Entry<K, V>? { with_own_key(try @entries.minimum()) }

pub inline fn KeyedMap.maximum(self) -> Entry<K, V>? { with_own_key(try @entries.maximum()) }

pub inline fn KeyedMap.successor(self, key: K) -> Entry<K, V>? fails OutOfRange {
  from self

  with_own_key(try @entries.successor(@to_int(key)))
}

pub inline fn KeyedMap.predecessor(self, key: K) -> Entry<K, V>? fails OutOfRange {
  from self

  with_own_key(try @entries.predecessor(@to_int(key)))
}

fn with_own_key<K: Owned + Copy, V: Owned>(entry: Entry<Int, Stored<K, V>>) -> Entry<K, V> {
  Entry { key: entry.value.key, value: entry.value.value }
}
