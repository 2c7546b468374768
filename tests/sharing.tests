// How downloads and interactive flows share the pool and the hop.
import ../simulation { Channel, Weather }
import ../splitproxy { End, FlowId, Settings }
import ./helpers { opposite, tick, unlimited }
import ./typing { Typing }
import ./ward { Ward }

// A round trip holds 600 KB of downloads.
const megabyte = Settings { uplink_rate: 100_000, downlink_rate: 1_000_000, max_flows: 32 }

// Each transfer's bytes a second, over the next ten seconds.
fn Ward.speeds(edit self) -> List<Int> { @measure(10s).speeds }

fn Ward.held(self) -> List<Int> {
  @transfers.map(transfer => @hop.proxy(transfer.from).held(transfer.sender))
}

// Changes the hop's real round trip, which loses the packets that are on it.
fn Ward.reroute(edit self, settings: Settings, round_trip: Duration) {
  @hop.uplink = Channel.new(settings.uplink_rate, round_trip / 2, seed: 0)
  @hop.downlink = Channel.new(settings.downlink_rate, round_trip / 2, seed: 0)
}

// Has bulk transfers take most of both pools and then stall, while others fill the hop both ways.
fn Ward.crowd(edit self) {
  for _ in 0..5 {
    for end in End.all { @connect_transfer(end) }
  }

  @run_for(5s)
  for edit transfer in @transfers { transfer.rate = 0 }
  for _ in 0..26 {
    for end in End.all { @connect_transfer(end) }
  }

  @run_for(5s)
}

// Types keys on a new flow, each after the last has arrived, and returns their delays.
fn Ward.key_delays(edit self, from: End, count: Size) -> List<Duration> {
  (sender, receiver) = @connect(from)
  var delays = List<Duration>()
  for typed in 1..=count {
    @run_for(100ms)
    expect @hop.proxy(from).window(sender) >= megabyte.min_window - typed
    expect @hop.proxy(from).write(sender, "k") == 1
    typed_at = @hop.now
    while @hop.proxy(opposite(from)).undelivered(receiver) < typed {
      expect @hop.now - typed_at < 1m
      @run_for(tick)
    }

    delays.push(@hop.now - typed_at)
  }

  delays
}

// Types on a new flow for 30 s, and returns the longest that a key took to arrive.
fn Ward.worst_typing_delay(edit self, from: End, gap: Duration) -> Duration {
  (typist, server) = @connect(from)
  @run_for(5s)
  @typing = Typing { from, started: @hop.now, gap: tick * (gap / tick), typist, server }
  @run_for(30s + tick)  // The far host sees the last tick's keys in the next.
  @typing?.longest_crossing else panic("the nurse is still typing")
}

test "one download fills the hop within four seconds" {
  var ward = Ward.empty(megabyte)
  ward.connect_transfer(:gateway)
  ward.run_for(4s)
  expect ward.speeds()[0] > 970_000
}

test "lost packets cost little more than their own bytes" {
  var ward = Ward.empty(megabyte, Weather { loss: 0.02, jitter: 20ms }, each(1, 2, 3))
  ward.connect_transfer(:gateway)
  ward.run_for(15s)
  expect ward.speeds()[0] > 850_000
}

test "each flow's share of the pool follows its receiver's rate" {
  var ward = Ward.empty(megabyte)
  rates: List<Int> = [0, 10_000, 50_000, 250_000]
  for rate in rates { ward.connect_transfer(:gateway, rate) }
  ward.run_for(10s)
  expect ward.speeds() == rates

  // That's the reserve of 18 KiB, and about four round trips of 0.6 s.
  for i, held in ward.held() { expect 2 * rates[i] <= held - (18 << 10) <= 3 * rates[i] }
}

test "a share shrinks when its receiver slows down" {
  var ward = Ward.empty(megabyte)
  ward.connect_transfer(:gateway)
  ward.run_for(10s)
  expect ward.held()[0] > 2_000_000
  ward.transfers[0].rate = 50_000
  ward.run_for(1m)
  expect ward.held()[0] < 170_000
}

test "in a pool too small for the hop, a slow receiver keeps its rate and a newcomer gets its share" {
  var ward = Ward.empty(Settings { ..megabyte, max_flows: 4, pool_size: 800 << 10 })
  ward.connect_transfer(:gateway)
  ward.run_for(10s)
  ward.connect_transfer(:gateway, rate: 50_000)
  ward.connect_transfer(:gateway)
  ward.run_for(10s)
  speeds = ward.speeds()
  expect speeds[1] == 50_000
  expect (speeds[0] - speeds[2]).abs() < speeds[0] / 5
}

test "downloads and stalled receivers don't delay a keystroke or its window" {
  var ward = Ward.empty(Settings { ..megabyte, pool_size: 5 << 20 })
  for _ in 0..10 { ward.connect_transfer(:gateway) }
  ward.run_for(5s)
  for edit download in ward.transfers { download.rate = 0 }
  for _ in 0..20 { ward.connect_transfer(:gateway) }
  ward.run_for(5s)
  expect ward.speeds().sum() > 900_000

  (sender, receiver) = ward.connect(:gateway)
  for count in 1..=20 {
    ward.run_for(100ms)
    expect ward.hop.gateway.window(sender) >= megabyte.min_window - count
    expect ward.hop.gateway.write(sender, "k") == 1
    ward.run_for(310ms)
    expect ward.hop.station.undelivered(receiver) == count
  }
}

test "on a full hop, a keystroke in either direction is only late if it's lost" {
  (loss, least_on_time, most_losses) = each((0.0, 100, 0), (0.02, 94, 2), (0.1, 80, 3))
  settings = Settings { ..megabyte, pool_size: 8 << 20 }
  var ward = Ward.empty(settings, Weather { loss }, each(1, 2))
  ward.crowd()

  (start, up, down) = (ward.hop.now, ward.hop.uplink.bytes_sent, ward.hop.downlink.bytes_sent)
  delays = ward.key_delays(each(End.all), count: 100)
  seconds = (ward.hop.now - start).seconds()
  expect ward.hop.uplink.bytes_sent - up > megabyte.uplink_rate * seconds * 98 / 100
  expect ward.hop.downlink.bytes_sent - down > megabyte.downlink_rate * seconds * 98 / 100

  // That's the hop's 300 ms, and the packet that's already being sent. Each loss then costs a round
  // trip and an eighth, and the wait for an acknowledgment.
  on_time = 320ms
  expect delays.count(delay => delay <= on_time) >= least_on_time
  expect delays.all(delay => delay <= on_time + 720ms * most_losses)
}

test "steady typing doesn't wait for a round of uploads" {
  var ward = Ward.empty(Settings { ..megabyte, uplink_rate: 16_000 })
  for _ in 0..30 { ward.connect_transfer(:station) }
  expect ward.worst_typing_delay(:station, gap: 250ms) <= 410ms
}

test "a key that's held down doesn't wait for a round, though it's more than the flow's share" {
  var ward = Ward.empty(Settings { ..megabyte, downlink_rate: 2199 })
  for _ in 0..26 { ward.connect_transfer(:gateway) }
  expect ward.worst_typing_delay(:gateway, gap: 30ms) <= 1040ms
}

test "feedback for many downloads doesn't slow them on a thin uplink" {
  var ward = Ward.empty(Settings { ..megabyte, uplink_rate: 4000 })
  for _ in 0..20 { ward.connect_transfer(:gateway) }
  ward.run_for(10s)
  expect ward.speeds().sum() > 950_000
}

test "uploads on a thin uplink don't slow a download" {
  var ward = Ward.empty(Settings { ..megabyte, uplink_rate: 4000 })
  ward.connect_transfer(:gateway)
  for _ in 0..10 { ward.connect_transfer(:station) }
  ward.run_for(30s)
  expect ward.measure(1m).downloads() > 900_000
}

test "an upload on a thin uplink doesn't slow a download that loses packets" {
  settings = Settings {
    ..megabyte,
    uplink_rate: 4000,
    downlink_rate: 2_000_000,
    pool_size: 64 << 20,
  }

  var ward = Ward.empty(settings, Weather { loss: 0.1 })
  ward.connect_transfer(:gateway)
  ward.connect_transfer(:station)
  ward.run_for(30s)
  expect ward.measure(1m).downloads() > 1_400_000
}

test "a wrong guess at the round trip is soon corrected" {
  var ward = Ward.empty(megabyte)
  ward.hop.downlink = Channel.new(megabyte.downlink_rate, each(5ms, 1500ms), seed: 0)
  ward.connect_transfer(:gateway)
  ward.run_for(20s)
  expect ward.speeds()[0] > 970_000
}

test "a download gets its speed back after a move from a low orbit to a stationary one" {
  var ward = Ward.empty(megabyte)
  ward.reroute(megabyte, 40ms)
  ward.connect_transfer(:gateway)
  ward.run_for(20s)
  ward.reroute(megabyte, 600ms)
  ward.run_for(20s)
  expect ward.speeds()[0] > 970_000
}

test "a route that gets longer by about as much as jitter may add is learned too" {
  settings = Settings { uplink_rate: 1824, downlink_rate: 1824, round_trip: 1ms, max_flows: 1 }
  var ward = Ward.empty(settings)
  ward.connect_transfer(:gateway)
  ward.reroute(settings, 1ms * each(100..140))
  ward.run_for(2m)
  expect ward.deliver_for(1m)[0] >= 60 * 1824 * 95 / 100 - settings.packet_size
}

type Milliseconds = Int where 1 <= it <= 5000
type ModestRate = Int where 200 <= it <= 100_000

test "whatever the round trip is or becomes, a download fills the hop, and a stalled one leaves it" (
  guess: Milliseconds,
  round_trips: [Milliseconds; 2],
  rate: ModestRate,
) {
  set_time_limit(120s)
  settings = Settings {
    uplink_rate: rate,
    downlink_rate: rate,
    round_trip: 1ms * guess,
    max_flows: 1,
  }

  var ward = Ward.empty(settings)
  ward.connect_transfer(:gateway)
  for round_trip in round_trips {
    ward.reroute(settings, 1ms * round_trip)
    ward.run_for(2m)
    expect ward.deliver_for(1m)[0] >= 60 * rate * 95 / 100 - settings.packet_size
  }

  // Once all that the gateway holds has crossed, there's nothing to send but pings.
  ward.transfers[0].rate = 0
  ward.run_for(1m + 1s * ward.held()[0] / rate)
  before = ward.sent().sum()
  ward.run_for(1m)
  expect ward.sent().sum() - before < 60 * 200
}

type FewFlows = Int where 1 <= it <= 10

test "with bulk transfers both ways on a hop that loses nothing, hardly a byte crosses twice" (
  rates: [ModestRate; 2],
  flows: [FewFlows; 2],
) {
  set_time_limit(120s)
  var ward = Ward.empty(Settings { ..megabyte, uplink_rate: rates[0], downlink_rate: rates[1] })
  for end in End.all {
    for _ in 0..flows[Int(end)] { ward.connect_transfer(end) }
  }

  ward.run_for(1m)
  before = ward.sent()
  got = ward.deliver_for(2m)
  totals = [got[..flows[0]].sum(), got[flows[0]..].sum()]
  for at, own in totals {
    // The rest is for headers, the other direction's feedback, and packets that are on their way.
    rest = own / 25 + totals[1 - at] / 25 + 2 * megabyte.packet_size
    expect ward.sent()[at] - before[at] <= own + rest
  }
}

type ThinRate = Int where 1500 <= it <= 4000
type Percent = Int where 0 <= it <= 10

test "with loss, a fast direction keeps most of its rate while a thin one is full" (
  fast_end: End,
  thin_rate: ThinRate,
  loss: Percent,
  seed: u32,
) {
  set_time_limit(120s)
  fast_rate = 700_000
  settings = Settings {
    uplink_rate: if fast_end is :station { fast_rate } else { thin_rate },
    downlink_rate: if fast_end is :station { thin_rate } else { fast_rate },
    pool_size: 32 << 20,
    max_flows: 1,
  }

  var ward = Ward.empty(settings, Weather { loss: F64(loss) / 100.0 }, seed)
  for end in End.all { ward.connect_transfer(end) }
  ward.run_for(20s)
  totals = ward.measure(1m).totals
  expect totals[Int(fast_end)] > fast_rate * 2 / 3
  expect totals[Int(opposite(fast_end))] > thin_rate / 2
}

type TypingRate = Int where 2000 <= it <= 100_000
type BulkFlows = Int where 0 <= it <= 31
type KeyGap = Int where 30 <= it <= 2000

test "a key waits for just the packet that's being sent, at any pace and beside any bulk transfers" (
  from: End,
  rate: TypingRate,
  bulk: BulkFlows,
  gap: KeyGap,
) {
  set_time_limit(120s)
  var ward = Ward.empty(Settings { ..megabyte, uplink_rate: rate, downlink_rate: rate })
  for _ in 0..bulk { ward.connect_transfer(from) }

  // That's the hop's 300 ms, the pacer's burst, a full packet, and a few short ones.
  limit = 300ms + 4ms + tick + 1s * (megabyte.packet_size + 200) / rate
  expect ward.worst_typing_delay(from, 1ms * gap) <= limit
}
