import ../simulation { Simulation, Weather }
import ../splitproxy { End, Failure }
import ./helpers { changes, connect, read_all, small }

test "either host's failure reaches the other, and frees the flow's space" {
  failure = each(Failure.all)
  end = each(End.all)
  var hop = Simulation.new(small)
  (near, far) = connect(edit hop)
  expect hop.station.write(near, "up") == 2 and hop.gateway.write(far, "down") == 4
  hop.run_for(1s)
  hop.proxy(end).abort(if end is :station { near } else { far }, failure)
  hop.run_for(1s)
  expect hop.station.used_space() == 0 and hop.gateway.used_space() == 0
  expect hop.station.promised() == 0 and hop.gateway.promised() == 0
  expect hop.station.write(near, "more") fails :flow_is_over
  expect changes(edit hop.station) == [:aborted(failure)]
  expect changes(edit hop.gateway) == [:aborted(failure)]
}

test "a receiver that dies before the last byte turns a close into a failure" {
  var hop = Simulation.new(small)
  (near, far) = connect(edit hop)
  expect hop.station.write(near, "chart") == 5
  hop.station.close(near)
  hop.run_for(1s)
  hop.gateway.mark_delivered(far, 4)
  hop.gateway.abort(far, :reset)
  hop.run_for(1s)
  expect changes(edit hop.station) == [:aborted(:reset)]
}

test "a close that was complete is still confirmed if the reply then fails" {
  var hop = Simulation.new(small)
  (near, far) = connect(edit hop)
  expect hop.station.write(near, "chart") == 5
  hop.station.close(near)
  hop.run_for(1s)
  expect read_all(edit hop.gateway, far) == "chart"
  expect changes(edit hop.gateway) == [:readable, :ended]
  hop.gateway.abort(far, :timed_out)
  hop.run_for(1s)
  expect changes(edit hop.station) == [:close_confirmed, :aborted(:timed_out)]
}

test "an abort that's lost is sent again" {
  var hop = Simulation.new(small)
  (near, _) = connect(edit hop)
  hop.set_weather(Weather { loss: 1.0 })
  hop.station.abort(near, :reset)
  hop.run_for(30s)
  hop.set_weather(Weather {})
  hop.run_for(5s)
  expect changes(edit hop.gateway) == [:aborted(:reset)]
}

test "when both hosts abort at once, each keeps its own reason and the slot is freed" {
  var hop = Simulation.new(small)
  for _ in 0..3 * small.max_flows {
    (near, far) = connect(edit hop)
    hop.station.abort(near, :timed_out)
    hop.gateway.abort(far, :refused)
    hop.run_for(1s)
    expect changes(edit hop.station) == [:aborted(:timed_out)]
    expect changes(edit hop.gateway) == [:aborted(:refused)]
    hop.run_for(1s)
  }
}
