// Times three callers' work, with the making of their maps. Name the loads to run as arguments.

import ./order_book
import ./scattered
import ./scheduler

type Load = scheduler | order_book | scattered

fn run(load: Load) -> Text {
  match load {
    :scheduler => "{scheduler.run(packets: 50_000_000, occupied: 5000)}"
    :order_book => "{order_book.run(events: 50_000_000, level_count: 10_000)}"
    :scattered => "{scattered.run(entries: 2_000_000, calls: 50_000_000)}"
  }
}

fn main() -> u8 {
  for name in Env.args() {
    load = Load.from_name(name) else {
      Log.line("the loads are {Load.all}")
      return 2
    }

    // The time goes to the log, so that two builds' outputs can be compared.
    start = Clock.monotonic()
    Console.print("{load} gave {run(load)}")
    Log.line("{load} took {Clock.monotonic() - start}")
  }

  0
}
