// How downloads and interactive flows share the pool and the hop.
import ../simulation { Simulation, Weather }
import ../splitproxy { End, FlowId, Settings }
import ./helpers { opposite, read_all, tick, unlimited }

// A round trip holds 600 KB of downloads.
const megabyte = Settings { uplink_rate: 100_000, downlink_rate: 1_000_000, max_flows: 32 }

data Transfer { from: End, sender: FlowId, receiver: FlowId, rate: Int, delivered: Int = 0 }

unique data Site {
  hop: Simulation,
  transfers: List<Transfer> = [],
  zeros: List<u8> = List.filled(1 << 16, 0),
}

// Returns a new flow's ids at one end and at the other.
fn Site.connect(edit self, from: End = :gateway) -> (FlowId, FlowId) {
  sender = @hop.proxy(from).open("")
  loop {
    @run_for(tick)
    while @hop.proxy(opposite(from)).next_event() is some(event) {
      if event.change is :opened(_) { return (sender, event.flow) }
    }
  }
}

// The sender always has more, and the receiver takes `rate` bytes a second.
fn Site.transfer(edit self, from: End, rate: Int) {
  (sender, receiver) = @connect(from)
  @transfers.push(Transfer { from, sender, receiver, rate })
}

fn Site.download(edit self, rate: Int) { @transfer(:gateway, rate) }

fn Site.run_for(edit self, time: Duration) {
  for _ in 0..time / tick {
    for edit transfer in @transfers {
      while @hop.proxy(transfer.from).write(transfer.sender, @zeros) == @zeros.size {}
      edit far = @hop.proxy(opposite(transfer.from))
      size = min(transfer.rate / (1s / tick), far.undelivered(transfer.receiver))
      far.mark_delivered(transfer.receiver, size)
      transfer.delivered += size
    }

    @hop.run_for(tick)
    for end in End.all {
      expect @hop.proxy(end).promised() <= @hop.proxy(end).free_space()
    }
  }
}

// Each transfer's bytes a second, over the next ten seconds.
fn Site.speeds(edit self) -> List<Int> {
  for edit transfer in @transfers { transfer.delivered = 0 }
  @run_for(10s)
  @transfers.map(transfer => transfer.delivered / 10)
}

fn Site.held(self) -> List<Int> {
  @transfers.map(transfer => @hop.proxy(transfer.from).held(transfer.sender))
}

// How many bytes each end has put on the hop.
fn Site.sent(self) -> [Int; 2] { [@hop.uplink.bytes_sent, @hop.downlink.bytes_sent] }

fn Site.delivered_from(self, end: End) -> Int {
  @transfers.sum(transfer => if transfer.from == end { transfer.delivered } else { 0 })
}

// Changes the hop's real round trip, which loses the packets that are on it.
fn Site.reroute(edit self, settings: Settings, round_trip: Duration) {
  @hop.uplink = simulation.Channel.new(settings.uplink_rate, round_trip / 2, seed: 0)
  @hop.downlink = simulation.Channel.new(settings.downlink_rate, round_trip / 2, seed: 0)
}

// Has bulk transfers take most of both pools and then stall, while others fill the hop both ways.
fn Site.crowd(edit self) {
  for _ in 0..5 {
    for end in End.all { @transfer(end, unlimited) }
  }

  @run_for(5s)
  for edit transfer in @transfers { transfer.rate = 0 }
  for _ in 0..26 {
    for end in End.all { @transfer(end, unlimited) }
  }

  @run_for(5s)
}

// Types keys on a new flow, each after the last has arrived, and returns their delays.
fn Site.key_delays(edit self, from: End, count: Size) -> List<Duration> {
  (sender, receiver) = @connect(from)
  var delays = List<Duration>()
  for typed in 1..=count {
    @run_for(100ms)
    expect @hop.proxy(from).window(sender) >= megabyte.min_window - typed
    expect @hop.proxy(from).write(sender, "k") == 1
    typed_at = @hop.now
    while @hop.proxy(opposite(from)).undelivered(receiver) < typed {
      expect @hop.now - typed_at < 1m
      @run_for(tick)
    }

    delays.push(@hop.now - typed_at)
  }

  delays
}

// Types on a new flow at a steady pace, and returns the longest that a key took to arrive. The far
// host echoes each one, and the typist doesn't wait for that.
fn Site.worst_typing_delay(edit self, from: End, gap: Duration) -> Duration {
  (typist, server) = @connect(from)
  @run_for(5s)
  var typed_at = Deque<MonotonicTime>(), worst = 0s
  for step in 0..30s / tick {
    if step % (gap / tick) == 0 {
      expect @hop.proxy(from).write(typist, "k") == 1
      typed_at.push_back(@hop.now)
    }

    @run_for(tick)
    if typed_at.first() is some(oldest) { worst = max(worst, @hop.now - oldest) }
    keys = read_all(edit @hop.proxy(opposite(from)), server)
    for _ in keys.bytes { typed_at.pop_front() }
    expect @hop.proxy(opposite(from)).write(server, keys) == keys.size
    _ = read_all(edit @hop.proxy(from), typist)
  }

  worst
}

test "one download fills the hop within four seconds" {
  var site = Site { hop: Simulation.new(megabyte) }
  site.download(unlimited)
  site.run_for(4s)
  expect site.speeds()[0] > 970_000
}

test "lost packets cost little more than their own bytes" {
  var site = Site {
    hop: Simulation.new(megabyte, Weather { loss: 0.02, jitter: 20ms }, each(1, 2, 3)),
  }

  site.download(unlimited)
  site.run_for(15s)
  expect site.speeds()[0] > 850_000
}

test "each flow's share of the pool follows its receiver's rate" {
  var site = Site { hop: Simulation.new(megabyte) }
  rates: List<Int> = [0, 10_000, 50_000, 250_000]
  for rate in rates { site.download(rate) }
  site.run_for(10s)
  expect site.speeds() == rates

  // That's the reserve of 18 KiB, and about four round trips of 0.6 s.
  for i, held in site.held() { expect 2 * rates[i] <= held - (18 << 10) <= 3 * rates[i] }
}

test "a share shrinks when its receiver slows down" {
  var site = Site { hop: Simulation.new(megabyte) }
  site.download(unlimited)
  site.run_for(10s)
  expect site.held()[0] > 2_000_000
  site.transfers[0].rate = 50_000
  site.run_for(1m)
  expect site.held()[0] < 170_000
}

test "in a pool too small for the hop, a slow receiver keeps its rate and a newcomer gets its share" {
  var site = Site {
    hop: Simulation.new(Settings { ..megabyte, max_flows: 4, pool_size: 800 << 10 }),
  }

  site.download(unlimited)
  site.run_for(10s)
  site.download(50_000)
  site.download(unlimited)
  site.run_for(10s)
  speeds = site.speeds()
  expect speeds[1] == 50_000
  expect (speeds[0] - speeds[2]).abs() < speeds[0] / 5
}

test "downloads and stalled receivers don't delay a keystroke or its window" {
  var site = Site { hop: Simulation.new(Settings { ..megabyte, pool_size: 5 << 20 }) }
  for _ in 0..10 { site.download(unlimited) }
  site.run_for(5s)
  for edit download in site.transfers { download.rate = 0 }
  for _ in 0..20 { site.download(unlimited) }
  site.run_for(5s)
  expect site.speeds().sum() > 900_000

  (sender, receiver) = site.connect()
  for count in 1..=20 {
    site.run_for(100ms)
    expect site.hop.gateway.window(sender) >= megabyte.min_window - count
    expect site.hop.gateway.write(sender, "k") == 1
    site.run_for(310ms)
    expect site.hop.station.undelivered(receiver) == count
  }
}

test "on a full hop, a keystroke in either direction is only late if it's lost" {
  (loss, least_on_time, most_losses) = each((0.0, 100, 0), (0.02, 94, 2), (0.1, 80, 3))
  settings = Settings { ..megabyte, pool_size: 8 << 20 }
  var site = Site { hop: Simulation.new(settings, Weather { loss }, each(1, 2)) }
  site.crowd()

  (start, up, down) = (site.hop.now, site.hop.uplink.bytes_sent, site.hop.downlink.bytes_sent)
  delays = site.key_delays(each(End.all), count: 100)
  seconds = (site.hop.now - start).seconds()
  expect site.hop.uplink.bytes_sent - up > megabyte.uplink_rate * seconds * 98 / 100
  expect site.hop.downlink.bytes_sent - down > megabyte.downlink_rate * seconds * 98 / 100

  // That's the hop's 300 ms, and the packet that's already being sent. Each loss then costs a round
  // trip and an eighth, and the wait for an acknowledgment.
  on_time = 320ms
  expect delays.count(delay => delay <= on_time) >= least_on_time
  expect delays.all(delay => delay <= on_time + 720ms * most_losses)
}

test "steady typing doesn't wait for a round of uploads" {
  var site = Site { hop: Simulation.new(Settings { ..megabyte, uplink_rate: 16_000 }) }
  for _ in 0..30 { site.transfer(:station, unlimited) }
  expect site.worst_typing_delay(:station, gap: 250ms) <= 410ms
}

test "a key that's held down doesn't wait for a round, though it's more than the flow's share" {
  var site = Site { hop: Simulation.new(Settings { ..megabyte, downlink_rate: 2199 }) }
  for _ in 0..26 { site.download(unlimited) }
  expect site.worst_typing_delay(:gateway, gap: 30ms) <= 1040ms
}

test "feedback for many downloads doesn't slow them on a thin uplink" {
  var site = Site { hop: Simulation.new(Settings { ..megabyte, uplink_rate: 4000 }) }
  for _ in 0..20 { site.download(unlimited) }
  site.run_for(10s)
  expect site.speeds().sum() > 950_000
}

test "uploads on a thin uplink don't slow a download" {
  var site = Site { hop: Simulation.new(Settings { ..megabyte, uplink_rate: 4000 }) }
  site.download(unlimited)
  for _ in 0..10 { site.transfer(:station, unlimited) }
  site.run_for(30s)
  site.transfers[0].delivered = 0
  site.run_for(1m)
  expect site.transfers[0].delivered / 60 > 900_000
}

test "an upload on a thin uplink doesn't slow a download that loses packets" {
  settings = Settings {
    ..megabyte,
    uplink_rate: 4000,
    downlink_rate: 2_000_000,
    pool_size: 64 << 20,
  }

  var site = Site { hop: Simulation.new(settings, Weather { loss: 0.1 }) }
  site.download(unlimited)
  site.transfer(:station, unlimited)
  site.run_for(30s)
  site.transfers[0].delivered = 0
  site.run_for(1m)
  expect site.transfers[0].delivered / 60 > 1_400_000
}

test "a wrong guess at the round trip is soon corrected" {
  var site = Site { hop: Simulation.new(megabyte) }
  site.hop.downlink = simulation.Channel.new(megabyte.downlink_rate, each(5ms, 1500ms), seed: 0)
  site.download(unlimited)
  site.run_for(20s)
  expect site.speeds()[0] > 970_000
}

test "a download gets its speed back after a move from a low orbit to a stationary one" {
  var site = Site { hop: Simulation.new(megabyte) }
  site.reroute(megabyte, 40ms)
  site.download(unlimited)
  site.run_for(20s)
  site.reroute(megabyte, 600ms)
  site.run_for(20s)
  expect site.speeds()[0] > 970_000
}

test "a route that gets longer by about as much as jitter may add is learned too" {
  settings = Settings { uplink_rate: 1824, downlink_rate: 1824, round_trip: 1ms, max_flows: 1 }
  var site = Site { hop: Simulation.new(settings) }
  site.download(unlimited)
  site.reroute(settings, 1ms * each(100..140))
  site.run_for(2m)
  site.transfers[0].delivered = 0
  site.run_for(1m)
  expect site.transfers[0].delivered >= 60 * 1824 * 95 / 100 - settings.packet_size
}

type Milliseconds = Int where 1 <= it <= 5000
type ModestRate = Int where 200 <= it <= 100_000

test "whatever the round trip is or becomes, a download fills the hop, and a stalled one leaves it" (
  guess: Milliseconds,
  round_trips: [Milliseconds; 2],
  rate: ModestRate,
) {
  set_time_limit(120s)
  settings = Settings {
    uplink_rate: rate,
    downlink_rate: rate,
    round_trip: 1ms * guess,
    max_flows: 1,
  }

  var site = Site { hop: Simulation.new(settings) }
  site.download(unlimited)
  for round_trip in round_trips {
    site.reroute(settings, 1ms * round_trip)
    site.run_for(2m)
    site.transfers[0].delivered = 0
    site.run_for(1m)
    expect site.transfers[0].delivered >= 60 * rate * 95 / 100 - settings.packet_size
  }

  // Once all that the gateway holds has crossed, there's nothing to send but pings.
  site.transfers[0].rate = 0
  site.run_for(1m + 1s * site.held()[0] / rate)
  before = site.sent().sum()
  site.run_for(1m)
  expect site.sent().sum() - before < 60 * 200
}

type FewFlows = Int where 1 <= it <= 10

test "with bulk transfers both ways on a hop that loses nothing, hardly a byte crosses twice" (
  rates: [ModestRate; 2],
  flows: [FewFlows; 2],
) {
  set_time_limit(120s)
  var site = Site {
    hop: Simulation.new(Settings { ..megabyte, uplink_rate: rates[0], downlink_rate: rates[1] }),
  }

  for end in End.all {
    for _ in 0..flows[Int(end)] { site.transfer(end, unlimited) }
  }

  site.run_for(1m)
  for edit transfer in site.transfers { transfer.delivered = 0 }
  before = site.sent()
  site.run_for(2m)
  for end in End.all {
    // The rest is for headers, the other direction's feedback, and packets that are on their way.
    own = site.delivered_from(end)
    rest = own / 25 + site.delivered_from(opposite(end)) / 25 + 2 * megabyte.packet_size
    expect site.sent()[Int(end)] - before[Int(end)] <= own + rest
  }
}

type ThinRate = Int where 1500 <= it <= 4000
type Percent = Int where 0 <= it <= 10

test "with loss, a fast direction keeps most of its rate while a thin one is full" (
  fast_end: End,
  thin_rate: ThinRate,
  loss: Percent,
  seed: u32,
) {
  set_time_limit(120s)
  fast_rate = 700_000
  settings = Settings {
    uplink_rate: if fast_end is :station { fast_rate } else { thin_rate },
    downlink_rate: if fast_end is :station { thin_rate } else { fast_rate },
    pool_size: 32 << 20,
    max_flows: 1,
  }

  var site = Site { hop: Simulation.new(settings, Weather { loss: F64(loss) / 100.0 }, seed) }
  for end in End.all { site.transfer(end, unlimited) }
  site.run_for(20s)
  for edit transfer in site.transfers { transfer.delivered = 0 }
  site.run_for(1m)
  expect site.delivered_from(fast_end) / 60 > fast_rate * 2 / 3
  expect site.delivered_from(opposite(fast_end)) / 60 > thin_rate / 2
}

type TypingRate = Int where 2000 <= it <= 100_000
type BulkFlows = Int where 0 <= it <= 31
type KeyGap = Int where 30 <= it <= 2000

test "a key waits for just the packet that's being sent, at any pace and beside any bulk transfers" (
  from: End,
  rate: TypingRate,
  bulk: BulkFlows,
  gap: KeyGap,
) {
  set_time_limit(120s)
  var site = Site {
    hop: Simulation.new(Settings { ..megabyte, uplink_rate: rate, downlink_rate: rate }),
  }

  for _ in 0..bulk { site.transfer(from, unlimited) }

  // That's the hop's 300 ms, the pacer's burst, a full packet, and a few short ones.
  limit = 300ms + 4ms + tick + 1s * (megabyte.packet_size + 200) / rate
  expect site.worst_typing_delay(from, 1ms * gap) <= limit
}
