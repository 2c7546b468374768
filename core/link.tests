fn cargo(offset: Size) -> Cargo { Cargo { slot: 0, generation: 1, offset, size: 1 } }
fn run(start: Size, end: Size) -> Span { Span { start, end } }

test "a packet that's overtaken is given an eighth of a round trip to turn up" {
  start = Clock.monotonic()
  var link = Link.new(start, 800ms)
  for offset in 1..=3 {
    link.note_sent(start, cargo(offset), packet_time: 0s, leeway: 0s)
  }

  expect link.note_acks([run(1, 2), run(3, 4)], start + 800ms)
  expect link.next_outcome(start + 800ms) == :arrived(cargo(1))
  expect link.next_outcome(start + 899ms) is none

  is_late = each(false, true)
  if is_late { expect not link.note_acks([run(1, 4)], start + 899ms) }
  expect link.next_outcome(start + 900ms)
    == if is_late { :arrived(cargo(2)) } else { :lost(cargo(2)) }
  expect link.next_outcome(start + 900ms) == :arrived(cargo(3))
}

test "silence doubles the timeout, up to a limit" {
  var now = Clock.monotonic()
  var link = Link.new(now, 800ms)
  for timeout in [1200ms, 2400ms, 4800ms, 4800ms] {
    link.note_sent(now, cargo(0), packet_time: 0s, leeway: 0s)
    expect link.next_loss_time() == now + timeout
    now += timeout
    expect link.next_outcome(now) == :lost(cargo(0))
  }
}

test "the round trip is learned from acknowledgments" {
  var now = Clock.monotonic()
  var link = Link.new(now, 800ms)
  for number in 1..100 {
    link.note_sent(now, none, packet_time: 0s, leeway: 0s)
    now += 500ms
    expect link.note_acks([run(1, number + 1)], now)
    expect link.next_outcome(now) is none
  }

  expect link.round_trip.ms() == 500
}

test "acknowledgments wait a little, unless many packets have come" {
  now = Clock.monotonic()
  var link = Link.new(now, 800ms)
  link.note_received(1, now)
  expect link.next_ack_time() == now + 50ms
  for number in 3..34 { link.note_received(number, now) }
  expect link.next_ack_time() == now
  expect link.acks() == [run(1, 2), run(3, 34)]
  link.note_acks_sent()
  expect link.acks().is_empty()
}

test "every packet is acknowledged, however they are reordered" (
  numbers: List<u8>,
  more: List<u8>,
) {
  now = Clock.monotonic()
  var link = Link.new(now, 800ms)
  for batch in [List.filled_by(100, i => u8(2 * i)) + numbers, more] {
    var acked = Spans.new()
    for number in batch { link.note_received(number, now) }
    while link.next_ack_time() <= now + 1s {
      expect link.acks().size <= max_ack_runs
      for span in link.acks() { acked.add(span) }
      link.note_acks_sent()
    }

    expect batch.all(number => acked.has(number))
  }
}

test "a timeout allows for long packets, but only while the far proxy is sending them" {
  start = Clock.monotonic()
  var link = Link.new(start, 800ms)
  link.note_far_packet(300ms, start)
  (later, timeout) = each((2s, 1850ms), (3s, 1260ms))
  link.note_far_packet(5ms, start + later)
  link.note_sent(start + later, cargo(0), packet_time: 50ms, leeway: 0s)
  expect link.next_loss_time() == start + later + timeout
}

test "a long packet that's overtaken is also given the time that it took to transmit" {
  start = Clock.monotonic()
  var link = Link.new(start, 800ms)
  link.note_sent(start, cargo(1), packet_time: 120ms, leeway: 0s)
  link.note_sent(start + 120ms, cargo(2), packet_time: 0s, leeway: 0s)
  expect link.note_acks([run(2, 3)], start + 920ms)
  expect link.next_loss_time() == start + 1020ms
}
