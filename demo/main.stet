// Half a minute at a nursing station, on a 10 Mbit/s hop that loses 1% of its packets. A scan and a
// tablet's update are downloading while a nurse types into a remote chart.
import splitproxy { FlowId, Proxy, Settings }
import splitproxy/simulation { Simulation, Weather }

const settings = Settings { uplink_rate: 125_000, downlink_rate: 1_250_000, round_trip: 600ms }
const tick = 5ms
const zeros = [u8(0); 16_384]

// What the station can ask for, and how many bytes its receiver takes in a tick.
table Service | size: Int  | per_tick: Int {
  scan        | 20_000_000 | 1_000_000
  update      | 700_000    | 125
  chart       | 0          | 1
}

// The gateway's host, which stands in for the servers in the south.
data Response { service: Service, unsent: Int }
data Servers { responses: Map<FlowId, Response> = Map() }

fn Servers.serve(edit self, edit proxy: Proxy) {
  while proxy.next_event() is some(event) {
    flow = event.flow
    match event.change {
      :opened(name) => if Service.from_name(name.utf8_lossy()) is some(service) {
        @responses[flow] = Response { service, unsent: service.size }
        @send(edit proxy, flow)
      } else {
        proxy.abort(flow, :refused)
      }
      :readable => {  // The chart echoes each key.
        var keys = [u8(0); 64]
        size = proxy.peek(flow, edit keys)
        proxy.mark_delivered(flow, proxy.write(flow, keys[..size]))
      }
      :writable => @send(edit proxy, flow)
      :ended | :close_confirmed => {}
      :finished | :aborted(_) => @responses.swap_remove(flow)
    }
  }
}

fn Servers.send(edit self, edit proxy: Proxy, flow: FlowId) {
  edit response = @responses[flow]
  if response.service is :chart { return }
  while response.unsent > 0 and proxy.window(flow) > 0 {
    response.unsent -= proxy.write(flow, zeros[..min(response.unsent, zeros.size)])
  }

  if response.unsent == 0 { proxy.close(flow) }
}

// How many bytes the gateway is keeping for a service.
fn Servers.held(self, proxy: Proxy, service: Service) -> Int {
  @responses
    .filter_map((flow, it) => if it.service == service { proxy.held(flow) } else { none })
    .sum()
}

// The station's host, which stands in for the devices on its network.
data Devices {
  flows: [FlowId; 3],
  received: [Int; 3] = [0; 3],
  typed_at: Deque<Duration> = Deque(),
  echo_times: List<Duration> = [],
}

fn Devices.serve(edit self, edit proxy: Proxy, time: Duration) {
  while proxy.next_event() is some(event) {
    name = @flows.find(event.flow).map(i => Service.all[i].name) else "printer"
    match event.change {
      :finished => Console.print("{clock(time)}  {name} finished cleanly")
      :aborted(failure) => Console.print("{clock(time)}  {name} failed: {failure}")
      else => {}
    }
  }

  for i, service in Service.all {
    size = min(proxy.undelivered(@flows[i]), service.per_tick)
    if size == 0 { continue }
    proxy.mark_delivered(@flows[i], size)
    @received[i] += size
    if service is :chart and @typed_at.pop_front() is some(typed) { @echo_times.push(time - typed) }
  }

  if time.ms() % 250 == 0 and proxy.write(@flows[Int(Service.chart)], "k") == 1 {
    @typed_at.push_back(time)
  }
}

fn clock(time: Duration) -> Text { "{time.float_seconds().to_fixed(1).pad_start(4)} s" }
fn kb(bytes: Int) -> Text { "{(bytes / 1000).with_commas().pad_start(6)} KB" }

fn main() {
  var hop = Simulation.new(settings, Weather { loss: 0.01, jitter: 10ms }, seed: 2)
  hop.run_for(1s)  // The proxies find each other.

  scan = hop.station.open("scan")
  update = hop.station.open("update")
  var servers = Servers {}, devices = Devices { flows: [scan, update, hop.station.open("chart")] }
  hop.station.close(scan)
  hop.station.close(update)
  _ = hop.station.open("printer")  // There's no such server.

  Console.print("  time  scan: got  buffered  update: got  buffered")
  for step in 1..=30s / tick {
    hop.run_for(tick)
    time = tick * step
    servers.serve(edit hop.gateway)
    devices.serve(edit hop.station, time)
    if time.ms() % 4000 == 0 {
      scan_part = "{kb(devices.received[0])} {kb(servers.held(hop.gateway, :scan))}"
      update_part = "{kb(devices.received[1])} {kb(servers.held(hop.gateway, :update))}"
      Console.print("{clock(time)}  {scan_part}    {update_part}")
    }
  }

  echoes = devices.echo_times.sorted()
  median = echoes[echoes.size / 2]
  Console.print(
    "{echoes.size} keys echoed in a median of {median.ms()} ms, and at worst {echoes[echoes.size - 1].ms()} ms."
  )

  direct = settings.round_trip * Service.scan.size.ceil_div(65_536)
  Console.print(
    "With a 64 KiB window and no proxy, the scan would take at least {direct.seconds()} s."
  )
}
