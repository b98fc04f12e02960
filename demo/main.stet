// Two programs that use the package: a packet scheduler, and one side of an exchange's order book.

import veb { VebMap }
import veb/keyed { KeyedMap }

// A queue for each priority that has packets waiting. The lowest number is the most urgent.
type Scheduler { queues: VebMap<Deque<Text>> }

fn Scheduler.enqueue(edit self, priority: Int, take packet: Text) {
  if not @queues.has(priority) { @queues.insert(priority, Deque()) }
  if edit @queues.get(priority) is some(queue) { queue.push_back(packet) }
}

fn Scheduler.dequeue(edit self) -> Text? {
  priority = try @queues.minimum()?.key
  edit queue = try @queues.get(priority)
  packet = queue.pop_front()
  if queue.is_empty() { @queues.remove(priority) }
  packet
}

fn schedule_packets() {
  var scheduler = Scheduler { queues: VebMap<Deque<Text>>.new(8) }
  scheduler.enqueue(200, "backup")
  scheduler.enqueue(3, "voice 1")
  scheduler.enqueue(40, "video")
  scheduler.enqueue(3, "voice 2")
  scheduler.enqueue(256, "stray") catch e { Console.print("dropped a packet: {e}") }
  while scheduler.dequeue() is some(packet) { Console.print("sent {packet}") }
}

type Usd = Decimal(2)

// Every price is a whole number of cents, so this keeps prices distinct and in order.
fn cents(price: Usd) -> Int { price.units }

fn find_price_levels() {
  // The shares on offer at each price. 20 bits reach $10,485.75.
  var offers = KeyedMap<Usd, Int>.new(20, cents)
  offers.insert(101.25, 300)
  offers.insert(99.50, 120)
  offers.insert(104.00, 75)

  if offers.predecessor(101.00) is some(level) {
    Console.print("nearest below $101.00: {level.value} shares at ${level.key}")
  }

  for level in offers.upward() {
    Console.print("offered: {level.value} shares at ${level.key}")
  }

  match offers.move(104.00, 103.50) {
    :moved => Console.print("repriced: $104.00 to $103.50")
    :replaced(shares) => Console.print("repriced, in place of {shares} shares at $103.50")
    :nothing_to_move => Console.print("nothing is offered at $104.00")
  }

  // A buyer takes every offer up to a limit, the best first.
  while offers.take_first_in(none, 101.25) is some(level) {
    Console.print("bought: {level.value} shares at ${level.key}")
  }

  canceled = offers.remove_all_in(103.00, none)
  Console.print("levels canceled from $103.00 up: {canceled}")
}

fn main() {
  schedule_packets()
  find_price_levels()
}
