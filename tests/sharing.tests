// How downloads and interactive flows share the pool and the hop.
import ../simulation { Simulation, Weather }
import ../splitproxy { FlowId, Settings }

// A round trip holds 600 KB of downloads.
const usual = Settings { uplink_rate: 100_000, downlink_rate: 1_000_000, max_flows: 32 }
const tick = 10ms
const unlimited = 1 << 30

data Download { sender: FlowId, receiver: FlowId, rate: Int, delivered: Int = 0 }

unique data Site {
  hop: Simulation,
  downloads: List<Download> = [],
  zeros: List<u8> = List.filled(1 << 16, 0),
}

// Returns a new flow's ids at the gateway and at the station.
fn Site.connect(edit self) -> (FlowId, FlowId) {
  sender = @hop.gateway.open("")
  loop {
    @run_for(tick)
    while @hop.station.next_event() is some(event) {
      if event.change is :opened(_) { return (sender, event.flow) }
    }
  }
}

// The sender always has more, and the receiver takes `rate` bytes a second.
fn Site.download(edit self, rate: Int) {
  (sender, receiver) = @connect()
  @downloads.push(Download { sender, receiver, rate })
}

fn Site.run_for(edit self, time: Duration) {
  for _ in 0..time / tick {
    for edit download in @downloads {
      while @hop.gateway.write(download.sender, @zeros) == @zeros.size {}
      size = min(download.rate / (1s / tick), @hop.station.undelivered(download.receiver))
      @hop.station.mark_delivered(download.receiver, size)
      download.delivered += size
    }

    @hop.run_for(tick)
    expect @hop.gateway.promised() <= @hop.gateway.free_space()
  }
}

// Each download's bytes a second, over the next ten seconds.
fn Site.speeds(edit self) -> List<Int> {
  for edit download in @downloads { download.delivered = 0 }
  @run_for(10s)
  @downloads.map(download => download.delivered / 10)
}

fn Site.held(self) -> List<Int> {
  @downloads.map(download => @hop.gateway.held(download.sender))
}

test "one download fills the hop within four seconds" {
  var site = Site { hop: Simulation.new(usual) }
  site.download(unlimited)
  site.run_for(4s)
  expect site.speeds()[0] > 970_000
}

test "lost packets cost little more than their own bytes" {
  var site = Site {
    hop: Simulation.new(usual, Weather { loss: 0.02, jitter: 20ms }, each(1, 2, 3)),
  }

  site.download(unlimited)
  site.run_for(15s)
  expect site.speeds()[0] > 850_000
}

test "each flow's share of the pool follows its receiver's rate" {
  var site = Site { hop: Simulation.new(usual) }
  rates: List<Int> = [0, 10_000, 50_000, 250_000]
  for rate in rates { site.download(rate) }
  site.run_for(10s)
  expect site.speeds() == rates

  // That's the reserve of 18 KiB, and about four round trips of 0.6 s.
  for i, held in site.held() { expect 2 * rates[i] <= held - (18 << 10) <= 3 * rates[i] }
}

test "a share shrinks when its receiver slows down" {
  var site = Site { hop: Simulation.new(usual) }
  site.download(unlimited)
  site.run_for(10s)
  expect site.held()[0] > 2_000_000
  site.downloads[0].rate = 50_000
  site.run_for(1m)
  expect site.held()[0] < 170_000
}

test "in a pool too small for the hop, a slow receiver keeps its rate and a newcomer gets its share" {
  var site = Site { hop: Simulation.new(Settings { ..usual, max_flows: 4, pool_size: 800 << 10 }) }
  site.download(unlimited)
  site.run_for(10s)
  site.download(50_000)
  site.download(unlimited)
  site.run_for(10s)
  speeds = site.speeds()
  expect speeds[1] == 50_000
  expect (speeds[0] - speeds[2]).abs() < speeds[0] / 5
}

test "downloads and stalled receivers don't delay a keystroke or its window" {
  var site = Site { hop: Simulation.new(Settings { ..usual, pool_size: 5 << 20 }) }
  for _ in 0..10 { site.download(unlimited) }
  site.run_for(5s)
  for edit download in site.downloads { download.rate = 0 }
  for _ in 0..20 { site.download(unlimited) }
  site.run_for(5s)
  expect site.speeds().sum() > 900_000

  (sender, receiver) = site.connect()
  for count in 1..=20 {
    site.run_for(100ms)
    expect site.hop.gateway.window(sender) >= usual.min_window - count
    expect site.hop.gateway.write(sender, "k") == 1
    site.run_for(310ms)
    expect site.hop.station.undelivered(receiver) == count
  }
}

test "feedback for many downloads doesn't slow them on a thin uplink" {
  var site = Site { hop: Simulation.new(Settings { ..usual, uplink_rate: 4000 }) }
  for _ in 0..20 { site.download(unlimited) }
  site.run_for(10s)
  expect site.speeds().sum() > 950_000
}

test "a wrong guess at the round trip is soon corrected" {
  var site = Site { hop: Simulation.new(usual) }
  site.hop.downlink = simulation.Channel.new(usual.downlink_rate, each(5ms, 1500ms), seed: 0)
  site.download(unlimited)
  site.run_for(20s)
  expect site.speeds()[0] > 970_000
}
