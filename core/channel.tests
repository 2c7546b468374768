test "packets take their turn to be transmitted, and then the delay" {
  now = Clock.monotonic()
  var channel = Channel.new(1000, 300ms, seed: 1)
  channel.send("first", now)
  channel.send("second", now)
  expect channel.receive(now + 304ms) is none
  expect channel.receive(now + 305ms) == copy "first".bytes
  expect channel.next_arrival() == now + 311ms
}

test "bad weather loses, repeats, damages and reorders packets" {
  now = Clock.monotonic()
  var channel = Channel.new(1_000_000, 300ms, seed: 1), numbers = List<u8>(), damaged = 0
  channel.weather = Weather { loss: 0.2, duplication: 0.2, damage: 0.2, jitter: 10ms }
  for n in 0..200 { channel.send([u8(n), u8(n)], now) }
  while channel.receive(now + 1s) is some(packet) {
    if packet[0] == packet[1] { numbers.push(packet[0]) } else { damaged += 1 }
  }

  expect damaged > 0 and not numbers.is_sorted()
  expect Set.of(numbers).size < min(numbers.size, 200 - damaged)
}

test "a new rate applies to the bytes in the modem, and not to those that have left it" {
  now = Clock.monotonic()
  var channel = Channel.new(1000, 300ms, seed: 1)
  for _ in 0..3 { channel.send("ten bytes.", now) }
  (rate, arrivals) = each((100, [310ms, 365ms, 465ms, 565ms]), (5000, [310ms, 316ms, 318ms, 320ms]))
  channel.set_rate(rate, now + 15ms)
  channel.send("ten bytes.", now + 15ms)
  for arrival in arrivals {
    expect channel.next_arrival() == now + arrival
    expect channel.receive(now + arrival) is not none
  }
}

test "a packet that doesn't fit in the queue is dropped whole, and counted" {
  now = Clock.monotonic()
  var channel = Channel.new(each(1000, 1003), 300ms, seed: 1), received = List<Text>()
  channel.queue_limit = 10
  for word in ["first", "second", "third", "x"] { channel.send(word, now) }
  channel.send("last", now + 4ms)
  while channel.receive(now + 1s) is some(packet) { received.push(packet.utf8_lossy()) }
  expect received == ["first", "third", "last"]
  expect channel.dropped_packets == 2 and channel.bytes_sent == 21
}
