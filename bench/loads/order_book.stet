// An exchange's order book, with a 20-bit map of price levels for each side.

import random
import veb/keyed { KeyedMap }

type Usd = Decimal(2)
type Level { shares: Int, orders: Int }

// Cancels choose from the prices in `opened`, some of which have been traded away since.
type Side { is_bid: Bool, levels: KeyedMap<Usd, Level>, opened: List<Usd> = [] }

fn cents(price: Usd) -> Int { price.units }

fn Side.new(is_bid: Bool) -> Side { Side { is_bid, levels: KeyedMap<Usd, Level>.new(20, cents) } }

fn Side.add(edit self, price: Usd, shares: Int) {
  if edit @levels.get(price) is some(level) {
    level.shares += shares
    level.orders += 1
  } else {
    @levels.insert(price, Level { shares, orders: 1 })
    @opened.push(price)
  }
}

// Cancels part of a level, or with `closes`, all of it.
fn Side.cancel(edit self, closes: Bool, edit rng: random.Rng) {
  while not @opened.is_empty() {
    at = rng.below(@opened.size)
    price = @opened[at]
    if not closes and edit @levels.get(price) is some(level) {
      level.shares -= level.shares / 4
      level.orders = max(level.orders - 1, 1)
      return
    }

    @opened.swap_remove(at)
    if closes and @levels.remove(price) is not none { return }
  }
}

// Takes the best levels, and returns what they cost in cents.
fn Side.trade(edit self, level_count: Int) -> Int {
  var cost = 0
  for _ in 0..level_count {
    best = (if @is_bid { @levels.maximum() } else { @levels.minimum() }) else break
    price = best.key
    cost += best.value.shares * price.units
    @levels.remove(price)
  }

  cost
}

// The shares and orders at the ten best levels, added together.
fn Side.depth(self) -> Int {
  var total = 0, next = if @is_bid { @levels.maximum() } else { @levels.minimum() }
  for _ in 0..10 {
    level = next else break
    total += level.value.shares + level.value.orders
    next = if @is_bid { @levels.predecessor(level.key) } else { @levels.successor(level.key) }
  }

  total
}

// Each doubling of the distance from the middle gets about as many prices, so they thin out.
fn Side.any_price(self, middle: Int, edit rng: random.Rng) -> Usd {
  distance = 1 + (rng.below(1 << 18) >> rng.below(16))
  Usd.units(if @is_bid { middle - distance } else { middle + distance })
}

// Keeps each side at about `level_count` levels. Returns a checksum of what was traded and read.
pub fn run(events: Size, level_count: Size) -> Int {
  var bids = Side.new(true), asks = Side.new(false), rng = random.new(2)
  var middle = 1 << 19, checksum = 0
  while bids.levels.size() < level_count {
    bids.add(bids.any_price(middle, edit rng), 100)
    asks.add(asks.any_price(middle, edit rng), 100)
  }

  for event in 0..events {
    if event % 256 == 0 { middle += rng.below(9) - 4 }

    edit side = if rng.below(2) == 0 { bids } else { asks }
    match rng.below(100) {
      0..=44 => side.add(side.any_price(middle, edit rng), 1 + event % 512)
      45..=84 => side.cancel(side.levels.size() > level_count, edit rng)
      85..=94 => checksum = checksum *% 31 +% side.trade(1 + rng.below(5))
      else => checksum = checksum *% 31 +% side.depth()
    }
  }

  checksum
}
