import ../simulation { Simulation, Weather }
import ../splitproxy { Settings }
import ./helpers { changes, connect, read_all, small, usual }

test "a write is acknowledged at once, and arrives half a round trip later" {
  var hop = Simulation.new(small)
  (near, far) = connect(edit hop)
  expect hop.station.write(near, "hello") == 5
  hop.run_for(299ms)
  expect changes(edit hop.gateway) == []
  hop.run_for(2ms)
  expect changes(edit hop.gateway) == [:readable]
  expect read_all(edit hop.gateway, far) == "hello"
}

test "a new flow's first bytes don't wait for a handshake" {
  var hop = Simulation.new(small)
  hop.run_for(2s)
  expect hop.gateway.write(hop.gateway.open("pager"), "call me") == 7
  hop.run_for(301ms)
  expect changes(edit hop.station) == [:opened(copy "pager".bytes), :readable]
}

test "bytes are kept until the receiver has them, and not just the far proxy" {
  var hop = Simulation.new(small)
  (near, far) = connect(edit hop)
  expect hop.station.write(near, "abcdef") == 6
  hop.run_for(10m)
  expect hop.station.held(near) == 6

  var out = [u8(0); 3]
  expect hop.gateway.peek(far, edit out, skip: 4) == 2 and out[..2] == "ef".bytes
  expect hop.gateway.mark_delivered(far, 7) fails :not_received
  hop.gateway.mark_delivered(far, 4)
  hop.run_for(1s)
  expect hop.station.held(near) == 2
}

test "a full window opens again when the receiver reads" {
  var hop = Simulation.new(small)
  (near, far) = connect(edit hop)
  window = hop.station.window(near)
  expect window >= small.min_window
  expect hop.station.write(near, "x".repeat(100_000)) == window
  hop.run_for(5s)
  expect hop.station.window(near) == 0 and changes(edit hop.station) == []
  expect read_all(edit hop.gateway, far).size == window
  hop.run_for(1s)
  expect changes(edit hop.station) == [:writable] and hop.station.window(near) > window
}

test "lost packets are sent again" {
  var hop = Simulation.new(small, seed: each(1, 2, 3))
  (near, far) = connect(edit hop)
  hop.set_weather(Weather { loss: 0.4 })
  text = "0123456789".repeat(400)
  expect hop.station.write(near, text) == text.size
  hop.run_for(1m)
  expect read_all(edit hop.gateway, far) == text
}

test "the longest destination crosses with a flow's first bytes, in the smallest packets" {
  var hop = Simulation.new(Settings { ..usual, packet_size: 700 })
  destination = List.filled_by(255, at => u8(at))
  text = "0123456789".repeat(500)
  expect hop.station.write(hop.station.open(destination), text) == 5000
  hop.run_for(3s)
  event = hop.gateway.next_event() else panic("the flow reaches the gateway")
  expect event.change == :opened(destination)
  expect read_all(edit hop.gateway, event.flow) == text
}

test "a write of no bytes succeeds, and neither host hears of it" {
  var hop = Simulation.new(usual)
  (near, _) = connect(edit hop)
  expect changes(edit hop.station) == [] and changes(edit hop.gateway) == []
  window = hop.station.window(near)
  expect hop.station.write(near, "") == 0 and hop.station.window(near) == window
  hop.run_for(3s)
  expect changes(edit hop.station) == [] and changes(edit hop.gateway) == []
}

test "a time that's an hour too early neither holds bytes up nor aborts their flow" {
  var hop = Simulation.new(usual), packet = List<u8>()
  hop.run_for(2h)
  near = hop.station.open("clinic")
  hop.run_for(1s)
  far = (hop.gateway.next_event() else panic("the flow reaches the gateway")).flow

  expect hop.station.write(near, "hello") == 5
  expect hop.station.next_packet(hop.now - 1h, edit packet)
  expect hop.gateway.receive_packet(packet, hop.now - 1h) succeeds
  expect read_all(edit hop.gateway, far) == "hello"

  hop.run_for(10m)
  expect changes(edit hop.station) == [] and changes(edit hop.gateway) == [:readable]
  expect hop.station.held(near) == 0
}

test "an open is refused past the limits" {
  var hop = Simulation.new(small)
  expect hop.station.open("x".repeat(256)) fails :destination_too_long
  for _ in 0..small.max_flows { _ = hop.station.open("x".repeat(255)) }
  expect hop.station.open("") fails :too_many_flows
  expect hop.gateway.open("") succeeds
}

test "a proxy with another pool, or at the same end, is rejected" {
  var hop = Simulation.new(small), packet = List<u8>()
  var other = Simulation.new(Settings { ..small, pool_size: 2 << 20 })
  expect hop.station.next_packet(hop.now, edit packet)
  expect other.gateway.receive_packet(packet, hop.now) fails :damaged
  expect hop.station.receive_packet(packet, hop.now) fails :damaged
  expect hop.gateway.receive_packet(packet, hop.now) succeeds
}
