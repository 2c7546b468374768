test "packets take their turn to be transmitted, and then the delay" {
  now = Clock.monotonic()
  var channel = Channel.new(1000, 300ms, seed: 1)
  channel.send("first", now)
  channel.send("second", now)
  expect channel.receive(now + 304ms) is none
  expect channel.receive(now + 305ms) == copy "first".bytes
  expect channel.next_arrival() == now + 311ms
}

test "bad weather loses, repeats, damages and reorders packets" {
  now = Clock.monotonic()
  var channel = Channel.new(1_000_000, 300ms, seed: 1), numbers = List<u8>(), damaged = 0
  channel.weather = Weather { loss: 0.2, duplication: 0.2, damage: 0.2, jitter: 10ms }
  for n in 0..200 { channel.send([u8(n), u8(n)], now) }
  while channel.receive(now + 1s) is some(packet) {
    if packet[0] == packet[1] { numbers.push(packet[0]) } else { damaged += 1 }
  }

  expect damaged > 0 and not numbers.is_sorted()
  expect Set.of(numbers).size < min(numbers.size, 200 - damaged)
}
