test "two receipts show what was sent and what arrived between them, whatever the clocks say" {
  now = Clock.monotonic()
  far_now = now + each(-5h, 0s, 5h)
  var departures = Departures.new(now), arrivals = Arrivals.new(far_now - 7s, 100_000)
  for number in 1..=4 {
    departures.note(number, 1000, now + 10ms * number, airtime: 10ms)
  }

  arrivals.note(1, 1000, far_now + 320ms, packet_time: 0s)
  first = arrivals.take_receipt(far_now + 330ms) else panic("one is owed")

  // The second packet is lost, and the third is overtaken.
  arrivals.note(4, 1000, far_now + 380ms, packet_time: 0s)
  arrivals.note(3, 1000, far_now + 390ms, packet_time: 0s)
  second = arrivals.take_receipt(far_now + 400ms) else panic("one is owed")

  stretch = Stretch {
    from: departures.read(first) else panic("it's new"),
    to: departures.read(second) else panic("it's new"),
  }

  expect stretch.sent() == 3000 and stretch.sending_time() == 30ms
  expect stretch.arrived() == 2000 and stretch.arriving_time() == 60ms
  expect first.jitter == 0 and second.jitter == 10
  expect departures.read(each(first, second)) is none
}

test "a packet that waited for a frozen host isn't taken for one that was that late" {
  now = Clock.monotonic()
  (packet_time, jitter) = each((0s, 270), (1s, 1270))
  var arrivals = Arrivals.new(now, 100_000)
  arrivals.note(3, 1000, now, packet_time: 0s)
  arrivals.note(2, 1000, now + 20ms, packet_time: 0s)
  arrivals.note(1, 1000, now + 30s, packet_time)
  expect arrivals.take_receipt(now + 30s)?.jitter == jitter
}

test "receipts are far apart on a thin link, and none is repeated" {
  now = Clock.monotonic()
  var arrivals = Arrivals.new(now, 700)
  arrivals.note(1, 10, now, packet_time: 0s)
  expect arrivals.take_receipt(now) == Receipt { number: 1, milliseconds: 0, total: 10 }
  arrivals.note(2, 10, now + 5ms, packet_time: 0s)
  expect arrivals.take_receipt(now + 1999ms) is none
  expect arrivals.take_receipt(now + 2s) == Receipt { number: 2, milliseconds: 5, total: 20 }
  expect arrivals.take_receipt(now + 1m) is none
}

test "the log stops growing when no receipt comes" {
  now = Clock.monotonic()
  var departures = Departures.new(now)
  for number in 1..2 * max_entries { departures.note(number, 10, now + 1ms * number, 1ms) }
  expect departures.entries.size == max_entries
}

expect minus(plus(Size.largest() - 1, 5), Size.largest() - 1) == 5
