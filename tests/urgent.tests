// A host marks a flow as urgent.
import ../simulation { Simulation }
import ../splitproxy { Settings }
import ./helpers { changes, connect, read_all }
import ./ward { usual }

test "each host has its own mark on a flow, and marking or unmarking twice does no harm" {
  var hop = Simulation.new(usual)
  (near, far) = connect(edit hop)
  expect not hop.station.is_urgent(near) and not hop.gateway.is_urgent(far)
  for is_urgent in [false, true, true, false, false, true] {
    hop.gateway.set_urgent(far, is_urgent)
    hop.run_for(1s)
    expect hop.gateway.is_urgent(far) == is_urgent and not hop.station.is_urgent(near)
  }
}

test "a closed flow can be marked, and is urgent until it finishes" {
  var hop = Simulation.new(usual)
  scan = "0123456789".repeat(1000)
  near = hop.station.open("scan")
  expect hop.station.write(near, scan) == 10_000
  hop.station.close(near)
  for _ in 0..2 { expect hop.station.set_urgent(near, true) succeeds }

  hop.run_for(3s)
  far = (hop.gateway.next_event() else panic("the flow reaches the gateway")).flow
  expect hop.station.is_urgent(near) and not hop.gateway.is_urgent(far)
  expect read_all(edit hop.gateway, far) == scan
  expect changes(edit hop.gateway) == [:readable, :ended]
  hop.run_for(1s)
  expect changes(edit hop.station) == [:close_confirmed] and hop.station.is_urgent(near)

  hop.gateway.close(far)
  hop.run_for(1s)
  expect changes(edit hop.station) == [:ended, :finished] and not hop.station.is_urgent(near)
  expect hop.station.set_urgent(near, each(true, false)) fails :flow_is_over
}

test "a mark ends with its flow, and doesn't pass to the next one in its slot" {
  var hop = Simulation.new(Settings { ..usual, max_flows: 1 })
  first = hop.station.open("scan")
  hop.station.set_urgent(first, true)
  hop.station.abort(first, :reset)
  expect not hop.station.is_urgent(first)
  expect hop.station.set_urgent(first, true) fails :flow_is_over
  expect hop.station.set_urgent(first, false) fails :flow_is_over

  expect changes(edit hop.station) == [:aborted(:reset)]
  hop.run_for(3s)
  expect changes(edit hop.gateway).has(:aborted(:reset))
  hop.run_for(1s)
  second = hop.station.open("update")
  expect not hop.station.is_urgent(second)
  expect hop.station.set_urgent(first, true) fails :flow_is_over
  expect not hop.station.is_urgent(second)

  hop.station.set_urgent(second, true)
  expect hop.station.set_urgent(first, false) fails :flow_is_over
  expect hop.station.is_urgent(second) and not hop.station.is_urgent(first)
}
