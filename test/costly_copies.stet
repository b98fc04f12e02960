// Times README.md's two ways to avoid copying or making a map by accident. Either mistake would
// take about a second or more here.

import cores
import veb { OutOfRange, VebMap }
import ./helpers/answers { check }
import ./helpers/timing { run_within }

const insertions = 100
const time_limit = 100ms

type Book { offers: VebMap<Int> }

fn Book.offer(edit self, price: Int, shares: Int) fails OutOfRange { @offers.insert(price, shares) }

fn Book.level_count(self) -> Int { @offers.size }

locked port Exchange = Book { offer, level_count }

fn insert_from_several_cores() {
  prices = List.filled_by(insertions, i => i * 100_000)
  with Exchange = Book { offers: VebMap<Int>.new(24) } {
    run_within(time_limit, "inserting into a shared map", () => {
      cores.map(prices, price => Exchange.offer(price, 1))
    })

    check(Exchange.level_count() == insertions, "offer")
  }
}

fn add_offer(edit books: Map<Text, VebMap<Int>>, symbol: Str, price: Int, shares: Int) {
  edit book = books.get_or_insert_by(symbol, () => VebMap<Int>.new(22))
  book.insert(price, shares)
}

fn insert_into_an_existing_book() {
  var books = Map<Text, VebMap<Int>>()
  add_offer(edit books, "ACME", 0, 1)
  run_within(time_limit, "inserting into an existing book", () => {
    for i in 1..=insertions { add_offer(edit books, "ACME", i * 40_000, 1) }
  })

  check(books.size == 1 and books.get("ACME")?.size == 1 + insertions, "add_offer")
}

fn main() {
  insert_from_several_cores()
  insert_into_an_existing_book()
}
