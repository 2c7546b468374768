// A sender that always has more, on a clear hop whose receipts can be changed on their way.
const bounds = Bounds { floor: 1000, ceiling: 64_000, packet_size: 1000 }

data Sender {
  gauge: Gauge,
  started: MonotonicTime,
  now: MonotonicTime,
  number: Size = 0,
  receipts: Deque<(MonotonicTime, Receipt)> = Deque(),
}

fn Sender.new() -> Sender {
  now = Clock.monotonic()
  Sender { gauge: Gauge.new(bounds, 600ms, now), started: now, now }
}

// Returns the bytes a second that were sent.
fn Sender.run_for(edit self, time: Duration, change: fn(Receipt) -> Receipt) -> Int {
  turn = 1s * bounds.packet_size / bounds.ceiling
  first = @number
  for _ in 0..time / turn {
    @now += turn
    if @receipts.first() is some((due, receipt)) and due <= @now {
      @gauge.take_receipt(change(receipt), @now)
      @receipts.pop_front()
    }

    if @now < max(@gauge.ready_at(), @gauge.flows_ready_at()) { continue }
    @number += 1
    @gauge.note_sent(@number, bounds.packet_size, is_for_flow: true, @now)
    milliseconds = (@now - @started + 10h).ms()
    total = @number * bounds.packet_size
    @receipts.push_back((@now + 600ms, Receipt { number: @number, milliseconds, total }))
  }

  (@number - first) * bounds.packet_size / time.seconds()
}

test "a far clock that jumps isn't a fade" {
  var sender = Sender.new()
  expect sender.run_for(10s, receipt => receipt) == bounds.ceiling
  jump = each(-1h, 1h).ms()
  speed =
    sender.run_for(1m, receipt => Receipt { ..receipt, milliseconds: receipt.milliseconds + jump })
  expect speed >= bounds.ceiling * 98 / 100 and not sender.gauge.is_faded()
}

test "nor is one that drifts" {
  var sender = Sender.new()
  pace = each(9995, 10_005)
  speed = sender.run_for(1h, receipt => Receipt {
    ..receipt,
    milliseconds: receipt.milliseconds * pace / 10_000,
  })

  expect speed >= bounds.ceiling * 99 / 100 and not sender.gauge.is_faded()
}

test "false receipts never stop a sender, and true ones bring its rate back" (lies: List<Receipt>) {
  var sender = Sender.new()
  for lie in lies {
    speed = sender.run_for(20s, receipt => {
      if receipt.number % (lie.number % 5 + 1) > 0 { return receipt }
      Receipt { ..lie, number: receipt.number }
    })

    expect speed > 0
  }

  _ = sender.run_for(3m, receipt => receipt)
  expect sender.run_for(10s, receipt => receipt) == bounds.ceiling
}
