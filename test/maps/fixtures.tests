// The maps, keys and fakes that the tests of several subjects share.

import veb { Entry, VebMap }

pub fn four_letters() -> VebMap<Text> {
  var map = VebMap<Text>.new(8)
  for (key, letter) in [(0, "a"), (63, "b"), (64, "c"), (200, "d")] { map.insert(key, letter) }
  map
}

// This one has the largest key too.
pub fn five_letters() -> VebMap<Text> {
  var map = four_letters()
  map.insert(255, "e")
  map
}

pub fn shown(entry: Entry<Int, Text>?) -> Text {
  entry.map(found => "{found.key}: {found.value}") else "none"
}

pub fn contents(map: VebMap<Text>) -> Text { map.upward().map(entry => shown(entry)).join(", ") }

pub fn same(key: Int) -> Int { key }

pub fn shifted(key: i8) -> Int { Int(key) + 128 }

pub fn first_byte(name: Text) -> Int { Int(name.bytes[0]) }

pub type Usd = Decimal(2)

pub fn cents(price: Usd) -> Int { price.units }

pub data Time { hour: Int, minute: Int }

// Times in the same hour share an integer.
pub fn hour_of_day(time: Time) -> Int { time.hour }

// A key or a value that can't be copied. It's handed in at the Desk when it's dropped.
pub unique type Ticket { pub readonly rank: Int, pub readonly name: Text }
  cleanup Desk.hand_in(rank, name)

pub fn ticket(rank: Int, name: Str = "") -> Ticket { Ticket { rank, name } }

pub fn rank_of(held: Ticket) -> Int { held.rank }

pub port Desk {
  hand_in(rank: Int, name: Str)
}

// The ranks and the names of the tickets that have been dropped, in order.
pub data FakeDesk { ranks: List<Int> = [], names: List<Text> = [] }

pub FakeDesk is Desk {
  fn hand_in(edit self, rank: Int, name: Str) {
    @ranks.push(rank)
    @names.push(name)
  }
}
