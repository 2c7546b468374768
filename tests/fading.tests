// The proxies follow the hop's real rate.
import ../simulation { Channel, Weather }
import ../splitproxy { End, Settings }
import ./helpers { changes, usual }
import ./ward { Ward }

// Lets the downlink fade after 10 s, and gives the proxies 30 s to follow.
fn Ward.follow_downlink_fade(edit self, rate: Int) {
  @run_for(10s)
  @set_rate(:gateway, rate)
  @run_for(30s)
}

test "the downlink halves, and recovers" {
  var ward = Ward.new()
  expect ward.hop.station.rate() == 125_000 and ward.hop.gateway.rate() == 1_250_000
  ward.follow_downlink_fade(625_000)
  faded = ward.measure(1m)
  expect faded.downloads() >= 492_000 and faded.percent_echoed() >= 95
  expect 500_000 <= faded.mean_rates[1] <= 720_000

  ward.set_rate(:gateway, usual.downlink_rate)
  ward.run_for(20s)
  expect ward.measure(20s).downloads() >= 1_110_000
}

test "the downlink stays at a tenth for half an hour" {
  set_time_limit(120s)
  var ward = Ward.new()
  ward.follow_downlink_fade(125_000)
  for _ in 0..30 {
    minute = ward.measure(1m)
    expect minute.downloads() >= 98_000 and minute.percent_echoed() >= 95
    expect minute.speeds.all(speed => speed >= minute.downloads() / 4)
  }
}

test "a fade on the uplink doesn't slow the downloads" {
  var ward = Ward.new(uploads: 1)
  ward.run_for(20s)
  ward.set_rate(:station, 25_000)
  ward.run_for(30s)
  faded = ward.measure(1m)
  expect faded.uploads() >= 18_000 and faded.downloads() >= 1_110_000
  expect faded.percent_echoed() >= 95
}

test "a slow receiver isn't a fade, and a new transfer beside it starts quickly" {
  var ward = Ward.new(downloads: 0)
  ward.transfer(:gateway, rate: 20_000)
  expect ward.measure(5m).mean_rates == [125_000, 1_250_000]
  ward.transfer(:gateway, size: 2_000_000)
  ward.run_for(3.6s)
  expect ward.transfers[1].delivered == 2_000_000
}

test "bytes keep arriving at a fiftieth, and the downlink recovers" {
  var ward = Ward.new()
  ward.run_for(10s)
  ward.set_rate(:gateway, 25_000)
  for _ in 0..10 { expect ward.measure(1m).downloads() > 0 }

  ward.set_rate(:gateway, usual.downlink_rate)
  ward.run_for(1m)
  lifted = ward.measure(20s)
  expect lifted.downloads() >= 1_110_000 and lifted.percent_echoed() >= 95
}

test "a gateway that restarts in a fade finds it again" {
  var ward = Ward.new()
  ward.follow_downlink_fade(250_000)
  ward.run_for(30s)
  ward.hop.restart(:gateway)
  expect ward.hop.gateway.rate() == 1_250_000
  ward.stop_work()
  ward.hop.run_for(1m)
  expect changes(edit ward.hop.station) == List.filled(4, :aborted(:proxy_restarted))

  ward.start_work(downloads: 3)
  ward.run_for(30s)
  faded = ward.measure(1m)
  expect faded.downloads() >= 196_000 and faded.percent_echoed() >= 95
}

test "both directions fade at once, while both are full" {
  var ward = Ward.new(uploads: 1)
  ward.run_for(20s)
  ward.set_rate(:station, 12_500)
  ward.set_rate(:gateway, 125_000)
  ward.run_for(30s)
  faded = ward.measure(1m)
  expect faded.uploads() >= 9300 and faded.downloads() >= 98_000 and faded.percent_echoed() >= 95
}

test "both directions fall to a fiftieth at once, and bytes keep arriving" {
  var ward = Ward.new(uploads: 1)
  ward.run_for(20s)
  ward.set_rate(:station, 2500)
  ward.set_rate(:gateway, 25_000)
  for _ in 0..10 { expect ward.measure(1m).speeds.all(speed => speed > 0) }
}

test "jitter in a fade doesn't walk the rate up, or have packets sent twice" {
  var ward = Ward.new(uploads: 1, seed: each(1, 2, 3))
  ward.hop.set_weather(Weather { jitter: 50ms })
  ward.set_rate(:station, 87_500)
  ward.follow_downlink_fade(250_000)
  for _ in 0..3 {
    minute = ward.measure(1m)
    expect minute.percent_echoed() >= 95 and minute.downloads() >= minute.sent[1] * 96 / 100
  }
}

test "a modem that drops what doesn't fit is followed, through random loss" {
  var ward = Ward.new(seed: each(1, 2, 3))
  queue_limit = each(16_000, 1_000_000)
  ward.hop.downlink.queue_limit = queue_limit
  ward.run_for(10s)
  ward.set_rate(:gateway, 250_000)
  ward.hop.set_weather(Weather { loss: 0.02 })
  ward.run_for(30s)
  if queue_limit == 16_000 { expect ward.hop.downlink.dropped_packets > 0 }

  faded = ward.measure(1m)
  expect faded.downloads() >= 192_000 and faded.percent_echoed() >= 50
  expect faded.sent[1] <= 287_500
}

test "loss, jitter and a longer round trip aren't fades" {
  (weather, delay, least) = each(
    (Weather { loss: 0.1 }, 300ms, 1_050_000),
    (Weather { jitter: 50ms }, 300ms, 1_160_000),
    (Weather {}, 600ms, 1_170_000),
  )

  var ward = Ward.new()
  ward.run_for(10s)
  if each(false, true) {  // The packets that are on the hop are lost, too.
    ward.hop.uplink = Channel.new(usual.uplink_rate, delay, seed: 0)
    ward.hop.downlink = Channel.new(usual.downlink_rate, delay, seed: 1)
  }

  ward.hop.set_weather(weather)
  ward.hop.uplink.delay = delay
  ward.hop.downlink.delay = delay
  expect ward.measure(30s).mean_rates == [125_000, 1_250_000]
  later = ward.measure(1m)
  expect later.downloads() >= least and later.mean_rates == [125_000, 1_250_000]
}

test "a fade is remembered while the senders are quiet, and its end is found" {
  var ward = Ward.new(downloads: 0)
  ward.transfer(:gateway, size: 11_000_000)
  ward.follow_downlink_fade(125_000)
  expect ward.transfers[0].delivered == 11_000_000
  quiet = ward.measure(5m)
  expect quiet.percent_echoed() == 100 and quiet.sent[1] < 125_000 / 4

  ward.transfer(:gateway, size: 2_000_000)
  expect ward.measure(22s).percent_echoed() == 100 and ward.transfers[1].delivered == 2_000_000

  ward.set_rate(:gateway, usual.downlink_rate)
  ward.run_for(20s)
  lifted = ward.measure(10s)
  expect lifted.mean_rates[1] == usual.downlink_rate and lifted.sent[1] < 500
  ward.transfer(:gateway, size: 2_000_000)
  ward.run_for(3.6s)
  expect ward.transfers[2].delivered == 2_000_000
}

test "the queue of a very slight fade isn't taken for a longer route" {
  var ward = Ward.new(uploads: 1)
  ward.set_rate(:station, 122_500)
  ward.follow_downlink_fade(1_225_000)
  expect ward.measure(2m).percent_echoed() >= 95
}

test "a slow uplink recovers in time, though the weather loses some of its few packets" {
  var ward = Ward.new(downloads: 0, uploads: 1, seed: u32(each(0..10)))
  ward.run_for(10s)
  ward.hop.set_weather(Weather { loss: 0.1, jitter: 50ms })
  (rate, recovery) = each((12_500, 20s), (2500, 1m))
  ward.set_rate(:station, rate)
  ward.run_for(2m)
  ward.set_rate(:station, usual.uplink_rate)
  ward.run_for(recovery)
  expect ward.hop.station.rate() == usual.uplink_rate
}

test "an outage isn't a fade, and transfers resume soon after it, even on a thin uplink" {
  settings = Settings { ..usual, uplink_rate: each(4000, 125_000) }
  var ward = Ward.new(downloads: 0, uploads: 1, settings: settings)
  ward.run_for(20s)
  ward.hop.set_weather(Weather { loss: 1.0 })
  ward.run_for(each(300ms, 5s, 90s))
  ward.hop.set_weather(Weather {})
  ward.run_for(2s)
  after = ward.measure(10s)
  expect after.mean_rates[0] == settings.uplink_rate
  expect after.uploads() >= settings.uplink_rate * 8 / 10
}

test "a fade that deepens while it's being followed is followed again" {
  var ward = Ward.new()
  if each(false, true) { ward.hop.downlink.queue_limit = 16_000 }
  ward.run_for(10s)
  ward.set_rate(:gateway, 625_000)
  ward.run_for(each(1500ms, 20s, 21s, 22s, 23s))
  ward.set_rate(:gateway, 125_000)
  ward.run_for(30s)
  faded = ward.measure(1m)
  expect faded.downloads() >= 98_000 and faded.percent_echoed() >= 95
  expect faded.sent[1] <= 125_000 * 115 / 100
}

test "the gateway remembers its fade when the station restarts" {
  var ward = Ward.new()
  ward.follow_downlink_fade(250_000)
  ward.hop.restart(:station)
  for _ in 0..60 {
    ward.hop.run_for(1s)
    expect 225_000 <= ward.hop.gateway.rate() <= 275_000
  }

  expect changes(edit ward.hop.gateway).count(change => change == :aborted(:proxy_restarted)) == 4
}

test "loss or jitter that's worse than usual doesn't send the rate to the floor" {
  var ward = Ward.new()
  ward.run_for(10s)
  ward.hop.set_weather(each(Weather { loss: 0.15 }, Weather { loss: 0.3 }, Weather { jitter: 1s }))
  ward.run_for(30s)
  expect ward.measure(2m).mean_rates[1] >= usual.downlink_rate * 9 / 10
}

test "other hops follow a fade too, and recover" {
  settings = each(
    Settings { ..usual, round_trip: 40ms },
    Settings { ..usual, round_trip: 3s },
    Settings { uplink_rate: 16_000, downlink_rate: 64_000 },
  )

  rates = [settings.uplink_rate, settings.downlink_rate]
  var ward = Ward.new(uploads: 1, settings: settings)
  for at, end in End.all { ward.set_rate(end, rates[at] / 5) }
  ward.run_for(1m)
  faded = ward.measure(2m)
  for at, end in End.all {
    expect faded.totals[at] >= rates[at] / 5 * 3 / 4 and faded.sent[at] <= rates[at] / 5
    ward.set_rate(end, rates[at])
  }

  ward.run_for(1m)
  expect ward.measure(1s).mean_rates == rates
}

type Depth = Int where 10 <= it <= 100
type Percent = Int where 0 <= it <= 10
type QueueLimit = Int where 4000 <= it <= 2_000_000
type Onset = Int where 1 <= it <= 1000

data Fade { percents: [Depth; 2], queue_limit: QueueLimit?, loss: Percent, onset: Onset, seed: u32 }

fn follow(fade: Fade) {
  Fade { percents, queue_limit, loss, onset, seed } = fade
  set_rates = [usual.uplink_rate, usual.downlink_rate]
  rates = [set_rates[0] * percents[0] / 100, set_rates[1] * percents[1] / 100]
  weather = Weather { loss: F64(loss) / 100.0 }

  var informed =
    Ward.new(uploads: 1, settings: Settings { uplink_rate: rates[0], downlink_rate: rates[1] })
  informed.hop.set_weather(weather)
  informed.run_for(30s)
  ideal = informed.measure(1m)

  var ward = Ward.new(uploads: 1, seed: seed)
  ward.run_for(10ms * onset)
  ward.hop.set_weather(weather)
  for at, end in End.all {
    ward.set_rate(end, rates[at])
    if queue_limit is some(limit) { ward.channel(end).queue_limit = limit }
  }

  ward.run_for(30s)
  faded = ward.measure(1m)
  if loss == 0 { expect faded.percent_echoed() >= 95 }
  for at, end in End.all {
    expect faded.totals[at] >= ideal.totals[at] * 80 / 100
    expect faded.sent[at] <= rates[at] * 115 / 100
    ward.set_rate(end, set_rates[at])
  }

  ward.run_for(20s)
  lifted = ward.measure(1s)
  for at in 0..2 { expect lifted.mean_rates[at] == set_rates[at] }
}

test "any fade down to a tenth is followed in each direction, and so is its end" (fade: Fade) {
  set_time_limit(120s)
  follow(fade)
}

test "a fade that the first bursts meet, in a modem that holds two packets" {
  follow(Fade { percents: [10, 12], queue_limit: 4000, loss: 9, onset: 1, seed: 11 })
}

test "a rate that was measured a tenth too high is corrected" {
  var ward = Ward.new(downloads: 1, uploads: 1, seed: 9596)
  for end in End.all { ward.channel(end).queue_limit = 16_000 }
  ward.run_for(20s)
  ward.set_rate(:station, 25_000)
  ward.set_rate(:gateway, 162_500)
  ward.run_for(30s)
  faded = ward.measure(1m)
  expect faded.percent_echoed() >= 95 and faded.sent[0] <= 25_000
}

test "the flows don't wait for a backlog that the modem has dropped" {
  var ward = Ward.new(uploads: 3, seed: 524)
  for end in End.all { ward.channel(end).queue_limit = 16_000 }
  ward.run_for(3s)
  ward.hop.set_weather(Weather { jitter: 50ms })
  ward.set_rate(:station, 2500)
  ward.set_rate(:gateway, 25_000)
  ward.run_for(6670ms)
  ward.set_rate(:station, usual.uplink_rate)
  ward.set_rate(:gateway, usual.downlink_rate)
  ward.run_for(1m)
  expect ward.measure(1s).mean_rates == [usual.uplink_rate, usual.downlink_rate]
}
