// A host marks a flow as urgent.
import ../simulation { Simulation, Weather }
import ../splitproxy { End, Settings }
import ./helpers { changes, connect, opposite, read_all, usual }
import ./ward { Figures, Ward }

test "each host has its own mark on a flow, and marking or unmarking twice does no harm" {
  var hop = Simulation.new(usual)
  (near, far) = connect(edit hop)
  expect not hop.station.is_urgent(near) and not hop.gateway.is_urgent(far)
  for is_urgent in [false, true, true, false, false, true] {
    hop.gateway.set_urgent(far, is_urgent)
    hop.run_for(1s)
    expect hop.gateway.is_urgent(far) == is_urgent and not hop.station.is_urgent(near)
  }
}

test "a closed flow can be marked, and is urgent until it finishes" {
  var hop = Simulation.new(usual)
  scan = "0123456789".repeat(1000)
  near = hop.station.open("scan")
  expect hop.station.write(near, scan) == 10_000
  hop.station.close(near)
  for _ in 0..2 { expect hop.station.set_urgent(near, true) succeeds }

  hop.run_for(3s)
  far = (hop.gateway.next_event() else panic("the flow reaches the gateway")).flow
  expect hop.station.is_urgent(near) and not hop.gateway.is_urgent(far)
  expect read_all(edit hop.gateway, far) == scan
  expect changes(edit hop.gateway) == [:readable, :ended]
  hop.run_for(1s)
  expect changes(edit hop.station) == [:close_confirmed] and hop.station.is_urgent(near)

  hop.gateway.close(far)
  hop.run_for(1s)
  expect changes(edit hop.station) == [:ended, :finished] and not hop.station.is_urgent(near)
  expect hop.station.set_urgent(near, each(true, false)) fails :flow_is_over
}

test "a mark ends with its flow, and doesn't pass to the next one in its slot" {
  var hop = Simulation.new(Settings { ..usual, max_flows: 1 })
  first = hop.station.open("scan")
  hop.station.set_urgent(first, true)
  hop.station.abort(first, :reset)
  expect not hop.station.is_urgent(first)
  expect hop.station.set_urgent(first, true) fails :flow_is_over
  expect hop.station.set_urgent(first, false) fails :flow_is_over

  expect changes(edit hop.station) == [:aborted(:reset)]
  hop.run_for(3s)
  expect changes(edit hop.gateway).has(:aborted(:reset))
  hop.run_for(1s)
  second = hop.station.open("update")
  expect not hop.station.is_urgent(second)
  expect hop.station.set_urgent(first, true) fails :flow_is_over
  expect not hop.station.is_urgent(second)

  hop.station.set_urgent(second, true)
  expect hop.station.set_urgent(first, false) fails :flow_is_over
  expect hop.station.is_urgent(second) and not hop.station.is_urgent(first)
}

// Marks the first transfer, once they've all run for 10 s.
fn Ward.mark_first(edit self) {
  @run_for(10s)
  @set_urgent(0, true)
}

// What happens from 5 s to 25 s after now.
fn Ward.settled(edit self) -> Figures {
  @run_for(5s)
  @measure(20s)
}

test "an urgent scan overtakes twenty downloads, which then get the hop back" {
  var ward = Ward.new(downloads: 20)
  ward.run_for(10s)
  ward.transfer(:gateway, size: 10_000_000)
  ward.set_urgent(20, true)
  deadline = ward.hop.now + 13s
  while ward.transfers[20].delivered < 10_000_000 {
    expect ward.hop.now <= deadline
    ward.run_for(10ms)
  }

  ward.run_for(5s)
  expect ward.measure(10s).downloads() >= 1_200_000
}

test "an urgent upload doesn't slow the downloads, and shares evenly again once it's unmarked" {
  var ward = Ward.new(downloads: 3, uploads: 6)
  ward.run_for(10s)
  ward.set_urgent(3, true)
  marked = ward.settled()
  expect marked.speeds[3] >= 108_000 and marked.downloads() >= 1_200_000

  ward.set_urgent(3, false)
  expect ward.settled().speeds[3..].all(speed => 18_000 <= speed <= 23_000)
}

test "two urgent downloads share evenly among sixty, on flows that the station opened" {
  var ward = Ward.new(downloads: 0)
  for _ in 0..60 { ward.transfer(:station, size: 0) }
  ward.run_for(3s)
  for request in 0..60 { ward.reply(to: request) }
  ward.run_for(10s)
  for transfer in [60, 61] { ward.set_urgent(transfer, true) }
  expect ward.settled().speeds[60..62].all(speed => speed >= 540_000)
}

test "a slow or stalled urgent download wastes none of the hop" {
  var ward = Ward.new(downloads: 21)
  ward.transfers[0].rate = 200_000
  ward.mark_first()
  slow = ward.settled()
  expect slow.speeds[0] >= 190_000 and slow.downloads() >= 1_200_000
  expect slow.speeds[1..].all(speed => speed >= 50_000)

  ward.transfers[0].rate = 0
  expect ward.settled().speeds[1..].sum() >= 1_200_000
}

test "an urgent download keeps its share in a fade with loss" {
  var ward = Ward.new(downloads: 21, seed: each(0, 1, 2))
  ward.mark_first()
  ward.set_rate(:gateway, 250_000)
  ward.hop.set_weather(Weather { loss: 0.02 })
  ward.run_for(30s)
  faded = ward.measure(1m)
  expect faded.speeds[0] >= max(190_000, faded.downloads() * 9 / 10)
}

test "urgent transfers both ways don't delay a key, or stop the other transfers" {
  var ward = Ward.new(downloads: 20, uploads: 20)
  ward.mark_first()
  ward.set_urgent(20, true)
  marked = ward.settled()
  expect marked.percent_echoed(within_time: 650ms) == 100
  expect marked.speeds.all(speed => speed > 0)
}

test "the other direction keeps its speed, on a flow whose own bytes are giving way" {
  from = each(End.all)
  var ward = Ward.new(downloads: 0)
  for _ in 0..40 { ward.transfer(from) }
  ward.run_for(3s)
  ward.reply(to: 1)
  ward.run_for(5s)
  before = ward.measure(10s)
  ward.set_urgent(0, true)
  marked = ward.settled()
  expect marked.speeds[40] >= before.speeds[40] * 99 / 100
  expect marked.speeds[0] >= marked.totals[Int(from)] * 9 / 10
}

test "a packet's worth after a pause doesn't wait behind an urgent transfer" {
  from = each(End.all)
  var ward = Ward.new(downloads: 0)
  for _ in 0..40 { ward.transfer(from) }
  ward.mark_first()
  ward.run_for(5s)
  ward.transfer(from, size: 0)
  for _ in 0..15 {
    ward.run_for(1s)
    ward.transfers[40].size += 1000
    ward.run_for(340ms)
    expect ward.transfers[40].delivered == ward.transfers[40].size
  }
}

test "transfers that pause after each packet don't get past an urgent one" {
  gap = each(50ms, 250ms)
  var ward = Ward.new(downloads: 1)
  for _ in 0..60 { ward.transfer(:gateway, size: 0) }
  var urgent = 0, total = 0
  for step in 0..25s / gap {
    if gap * step == 10s { ward.set_urgent(0, true) }
    for edit transfer in ward.transfers[1..] { transfer.size += 1000 }
    figures = ward.measure(gap)
    if gap * step < 15s { continue }
    urgent += figures.speeds[0]
    total += figures.downloads()
  }

  expect urgent >= total * 9 / 10
}

test "with few or many flows each way, a mark takes effect in 5 s and costs the hop nothing" {
  (from, urgent, ordinary, other_way) = (each(End.all), each(1, 3), each(1, 60), each(1, 60))
  var ward = Ward.new(downloads: 0)
  for _ in 0..urgent + ordinary { ward.transfer(from) }
  for _ in 0..other_way { ward.transfer(opposite(from)) }
  ward.run_for(10s)
  before = ward.measure(5s)

  for transfer in 0..urgent { ward.set_urgent(transfer, true) }
  ward.run_for(5s)
  marked = ward.measure(5s)
  expect marked.speeds[..urgent].all(speed => speed >= marked.totals[Int(from)] * 9 / 10 / urgent)
  for at in 0..2 { expect marked.totals[at] >= before.totals[at] * 98 / 100 }
  expect marked.percent_echoed(within_time: 650ms) == 100
}
