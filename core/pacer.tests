test "a host with a 1 ms timer sends at the rate" {
  rate = each(10_000, 1_000_000, 123_456_789)
  start = Clock.monotonic()
  var pacer = Pacer.new(rate), sent = 0
  for tick in 0..=1000 {
    now = start + 1ms * tick
    while pacer.ready_at <= now {
      pacer.note_sent(1000, now)
      sent += 1000
    }
  }

  // The first tick may send a burst of 4 ms, and the last packet may end after the last tick.
  expect 0 <= sent - rate * 1004 / 1000 <= 1200
}
