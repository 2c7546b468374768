// The settings and small helpers that the tests share.
import ../simulation { Simulation }
import ../splitproxy { Change, End, FlowId, Proxy, Settings }

pub const usual = Settings { uplink_rate: 125_000, downlink_rate: 1_250_000 }

pub const small = Settings {
  uplink_rate: 100_000,
  downlink_rate: 100_000,
  pool_size: 1 << 20,
  max_flows: 2,
  min_window: 4096,
}

// How often the rigs' hosts act.
pub const tick = 10ms

// A size or a rate that no test reaches.
pub const unlimited = 1 << 50

pub table Orbit | round_trip: Duration {
  stationary    | 600ms
  low           | 40ms
  two_hops      | 1500ms
}

pub fn opposite(end: End) -> End { End.all[1 - Int(end)] }

// Everything that the proxy has to tell its host.
pub fn changes(edit proxy: Proxy) -> List<Change> {
  var all = List<Change>()
  while proxy.next_event() is some(event) { all.push(event.change) }
  all
}

// Opens a flow from the station, and returns its ids there and at the gateway.
pub fn connect(edit hop: Simulation) -> (FlowId, FlowId) {
  near = hop.station.open("clinic")
  hop.run_for(2s)
  event = hop.gateway.next_event() else panic("the flow reaches the gateway")
  expect event.change == :opened(copy "clinic".bytes)
  (near, event.flow)
}

// Delivers all that's ready, and returns it.
pub fn read_all(edit proxy: Proxy, flow: FlowId) -> Text {
  var bytes = List.filled(proxy.undelivered(flow), u8(0))
  proxy.mark_delivered(flow, proxy.peek(flow, edit bytes))
  bytes.into_text_lossy()
}
