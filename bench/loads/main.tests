// These checksums came from the map as it was before it was tuned.
test "short runs of the loads give the same answers as ever" {
  set_time_limit(120s)
  expect scheduler.run(packets: 20_000, occupied: 500) == -25_962_269_019_027_118
  expect order_book.run(events: 20_000, level_count: 1000) == -6_206_096_714_476_779_590
  expect scattered.run(entries: 2000, calls: 20_000) == -1_490_685_128_472_127_613
}
