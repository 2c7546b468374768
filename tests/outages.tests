// The hop loses every packet for a while, or many of them for hours.
import ../simulation { Simulation, Weather }
import ./helpers { changes, connect, read_all, small }

const outage = Weather { loss: 1.0 }

test "a flow rides out a short outage" {
  var hop = Simulation.new(small)
  (near, far) = connect(edit hop)
  hop.set_weather(outage)
  expect hop.station.write(near, "still here") == 10
  hop.run_for(100s)
  hop.set_weather(Weather {})
  hop.run_for(4s)
  expect read_all(edit hop.gateway, far) == "still here"
  hop.run_for(1h)
  expect hop.station.held(near) == 0 and hop.station.window(near) > 0
}

test "a long outage in either direction aborts flows at both ends, and then the hop recovers" {
  var hop = Simulation.new(small)
  (near, _) = connect(edit hop)
  if each(false, true) { hop.uplink.weather = outage } else { hop.downlink.weather = outage }
  expect hop.station.write(near, "lost") == 4
  hop.station.close(near)
  hop.run_for(small.give_up_after + 1s)
  expect changes(edit hop.station) == [:aborted(:hop_down)]
  expect changes(edit hop.gateway) == [:aborted(:hop_down)]
  expect hop.station.open("") fails :hop_down

  hop.set_weather(Weather {})
  hop.run_for(10s)
  expect not hop.station.is_hop_down() and not hop.gateway.is_hop_down()
  for _ in 0..small.max_flows { _ = connect(edit hop) }
}

test "an idle flow survives hours on a hop that loses half of its packets" {
  var hop = Simulation.new(small)
  _ = connect(edit hop)
  hop.set_weather(Weather { loss: 0.5 })
  hop.run_for(12h)
  expect changes(edit hop.station) == [] and changes(edit hop.gateway) == []
}
