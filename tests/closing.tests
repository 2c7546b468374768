import ../simulation { Simulation, Weather }
import ./helpers { changes, connect, read_all, small }

test "a close is confirmed only after the receiver has the last byte" {
  var hop = Simulation.new(small)
  (near, far) = connect(edit hop)
  expect hop.station.write(near, "x-ray") == 5
  hop.station.close(near)
  hop.run_for(1s)
  hop.gateway.mark_delivered(far, 4)
  hop.run_for(1h)
  expect changes(edit hop.gateway) == [:readable] and changes(edit hop.station) == []

  hop.gateway.mark_delivered(far, 1)
  expect changes(edit hop.gateway) == [:ended]
  hop.run_for(1s)
  expect changes(edit hop.station) == [:close_confirmed]
}

test "a close that overtakes lost bytes waits for them" {
  var hop = Simulation.new(small)
  (near, far) = connect(edit hop)
  hop.set_weather(Weather { loss: 1.0 })
  expect hop.station.write(near, "late") == 4
  hop.run_for(10ms)
  hop.set_weather(Weather {})
  hop.station.close(near)
  hop.run_for(400ms)
  expect changes(edit hop.gateway) == []
  hop.run_for(2s)
  expect read_all(edit hop.gateway, far) == "late"
  expect changes(edit hop.gateway) == [:readable, :ended]
}

test "the other direction stays open after a close" {
  var hop = Simulation.new(small)
  (near, far) = connect(edit hop)
  hop.station.close(near)
  hop.station.close(near)
  expect hop.station.window(near) == 0
  expect hop.station.write(near, "more") fails :closed
  hop.run_for(1s)
  expect changes(edit hop.gateway) == [:ended]

  expect hop.gateway.write(far, "reply") == 5
  hop.gateway.close(far)
  hop.run_for(1s)
  expect read_all(edit hop.station, near) == "reply"
  expect changes(edit hop.station) == [:close_confirmed, :readable, :ended, :finished]
  hop.run_for(1s)
  expect changes(edit hop.gateway) == [:close_confirmed, :finished]
  expect hop.station.used_space() == 0 and hop.gateway.used_space() == 0
}

test "a finished flow's slot is used again, but its id isn't" {
  var hop = Simulation.new(small)
  (first, far) = connect(edit hop)
  _ = connect(edit hop)
  hop.station.close(first)
  hop.gateway.close(far)
  for _ in 0..3 {
    expect hop.station.open("") fails :too_many_flows
    hop.run_for(400ms)
    _ = changes(edit hop.station)
    _ = changes(edit hop.gateway)
  }

  (next, _) = connect(edit hop)
  expect hop.station.write(first, "stale") fails :flow_is_over
  expect hop.station.window(first) == 0 and hop.station.window(next) > 0
}
