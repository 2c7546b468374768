// A host that takes one event at a time, and only reads or writes when it's told to.
import ../simulation { Simulation }
import ../splitproxy { Change, FlowId, Proxy }
import ./helpers { changes, connect, tick, unlimited, usual }

const zeros: List<u8> = List.filled(1 << 16, 0)

// A flow between the station's slow host and a prompt one at the gateway.
data Connection {
  near: FlowId,
  far: FlowId,
  to_download: Int,  // The gateway closes after this many more bytes.
  uploaded: Int = 0,
  downloaded: Int = 0,
}

unique data Desk { hop: Simulation, connections: List<Connection> = [] }

fn fill(edit proxy: Proxy, flow: FlowId) {
  while proxy.write(flow, zeros) == zeros.size {}
}

// Each flow has an endless upload, and a download of the given size.
fn Desk.new(downloads: [Int]) -> Desk {
  var desk = Desk { hop: Simulation.new(usual) }
  for size in downloads {
    (near, far) = connect(edit desk.hop)
    desk.connections.push(Connection { near, far, to_download: size })
  }

  for connection in desk.connections { fill(edit desk.hop.station, connection.near) }
  desk
}

// Runs the gateway's host and the hop.
fn Desk.pass_tick(edit self) {
  for edit connection in @connections {
    edit gateway = @hop.gateway
    size = gateway.undelivered(connection.far)
    gateway.mark_delivered(connection.far, size)
    connection.uploaded += size
    while connection.to_download > 0 and gateway.window(connection.far) > 0 {
      connection.to_download -= gateway.write(
        connection.far,
        zeros.first_items(connection.to_download),
      )
    }

    if connection.to_download == 0 { gateway.close(connection.far) }
  }

  @hop.run_for(tick)
}

// The station's host acts on one event, and returns it with its connection's position.
fn Desk.take_event(edit self) -> (Size, Change)? {
  event = try @hop.station.next_event()
  at = @connections.find_where(it => it.near == event.flow) else panic("the flow is known")
  if event.change is :writable { fill(edit @hop.station, event.flow) }
  if event.change is :readable {
    size = @hop.station.undelivered(event.flow)
    @hop.station.mark_delivered(event.flow, size)
    @connections[at].downloaded += size
  }

  (at, event.change)
}

fn Desk.run_for(edit self, time: Duration) {
  for _ in 0..time / tick {
    @pass_tick()
    _ = @take_event()
  }
}

test "a host that takes one event in each tick uploads while it downloads" {
  var desk = Desk.new([unlimited])
  desk.run_for(20s - desk.hop.elapsed())
  before = desk.connections[0]
  desk.run_for(100s)
  expect desk.connections[0].uploaded - before.uploaded >= 100 * 110_000
  expect desk.connections[0].downloaded - before.downloaded >= 100 * 1_150_000
}

// Makes both :readable and :writable due at the station, which reads nothing.
fn trade_bytes(edit hop: Simulation, near: FlowId, far: FlowId) {
  window = hop.station.window(near)
  expect hop.station.write(near, zeros[..window]) == window and hop.gateway.write(far, "k") == 1
  hop.run_for(1s)
  hop.gateway.mark_delivered(far, hop.gateway.undelivered(far))
  hop.run_for(1s)
}

test ":readable and :writable alternate while both stay due, and :ended follows them" {
  var hop = Simulation.new(usual)
  (near, far) = connect(edit hop)
  expect changes(edit hop.station) == [] and changes(edit hop.gateway) == []
  for expected in [Change.readable, :writable, :readable, :writable] {
    trade_bytes(edit hop, near, far)
    expect hop.station.next_event()?.change == expected
  }

  trade_bytes(edit hop, near, far)
  hop.gateway.close(far)
  hop.run_for(1s)
  hop.station.mark_delivered(near, 5)
  expect changes(edit hop.station) == [:readable, :writable, :ended]
}

type DownloadSize = Int where 1 <= it <= 100_000
type Downloads = List<DownloadSize?> where 1 <= it.size <= 4
type Ticks = Int where 1 <= it <= 100

// A download with no size is endless.
test "however slowly a host takes events, each one that's due comes within a round of them" (
  downloads: Downloads,
  gap: Ticks,
) {
  set_time_limit(120s)
  sizes = downloads.map(size => size else unlimited)
  var desk = Desk.new(sizes)

  // How many events have been taken while each flow was due :readable, :writable and :ended.
  var waits = List.filled(sizes.size, [0, 0, 0]), has_ended = List.filled(sizes.size, false)
  for _ in 0..max(1000 / gap, 30) {
    for _ in 0..gap { desk.pass_tick() }
    for at, connection in desk.connections {
      if desk.hop.station.undelivered(connection.near) > 0 { waits[at][0] += 1 }
      if desk.hop.station.window(connection.near) > 0 { waits[at][1] += 1 }
      if connection.downloaded == sizes[at] and not has_ended[at] { waits[at][2] += 1 }
      expect waits[at].all(wait => wait <= 3 * sizes.size)
    }

    (at, change) = desk.take_event() else continue
    kind = [Change.readable, :writable, :ended].find(change) else panic("nothing else happens")
    expect not (has_ended[at] and change is :readable | :ended)
    waits[at][kind] = 0
    if change is :ended { has_ended[at] = true }
  }
}
