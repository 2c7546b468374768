import ../simulation { Simulation }
import ../splitproxy { Change, FlowId, Proxy, Settings }

pub const small = Settings {
  uplink_rate: 100_000,
  downlink_rate: 100_000,
  pool_size: 1 << 20,
  max_flows: 2,
  min_window: 4096,
}

// Everything that the proxy has to tell its host.
pub fn changes(edit proxy: Proxy) -> List<Change> {
  var all = List<Change>()
  while proxy.next_event() is some(event) { all.push(event.change) }
  all
}

// Opens a flow from the station, and returns its ids there and at the gateway.
pub fn connect(edit hop: Simulation) -> (FlowId, FlowId) {
  near = hop.station.open("clinic")
  hop.run_for(2s)
  event = hop.gateway.next_event() else panic("the flow reaches the gateway")
  expect event.change == :opened(copy "clinic".bytes)
  (near, event.flow)
}

// Delivers all that's ready, and returns it.
pub fn read_all(edit proxy: Proxy, flow: FlowId) -> Text {
  var bytes = List.filled(proxy.undelivered(flow), u8(0))
  proxy.mark_delivered(flow, proxy.peek(flow, edit bytes))
  bytes.into_text_lossy()
}
