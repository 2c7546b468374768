// A host makes no calls for a while, and then carries on.
import ../simulation { Weather }
import ../splitproxy { End }
import ./helpers { usual }
import ./ward { Ward }

test "a fade after the station has frozen is followed" {
  (freeze, fade_at) = each((3s, 43s), (30s, 360s))
  var ward = Ward.new(seed: each(0, 1, 2))
  ward.hop.set_weather(Weather { jitter: 20ms })
  ward.run_for(30s)
  ward.freeze(:station, freeze)
  ward.run_for(fade_at - ward.hop.elapsed())
  ward.set_rate(:gateway, 125_000)
  ward.run_for(30s)
  faded = ward.measure(1m)
  expect faded.downloads() >= 98_000 and faded.percent_echoed() >= 95
}

type Ticks = Int where 1 <= it <= 3000
type Milliseconds = Int where 0 <= it <= 50
type Depth = Int where 10 <= it <= 50

data Freeze { end: End, after: Ticks, length: Ticks }

type Freezes = List<Freeze> where 1 <= it.size <= 2

test "10 s after any freezes of either host, a fade is followed as soon and as well as ever" (
  freezes: Freezes,
  jitter: Milliseconds,
  from: End,
  percent: Depth,
  seed: u32,
) {
  set_time_limit(120s)
  var ward = Ward.new(downloads: 1, uploads: 1, seed: seed)
  ward.hop.set_weather(Weather { jitter: 1ms * jitter })
  ward.run_for(3s)
  for freeze in freezes {
    ward.run_for(1ms * freeze.after.round_up(10))
    ward.freeze(freeze.end, 10ms * freeze.length)
  }

  ward.run_for(10s)
  expect ward.measure(10ms).mean_rates == [usual.uplink_rate, usual.downlink_rate]
  rate = ward.channel(from).rate * percent / 100
  ward.set_rate(from, rate)
  ward.run_for(3s)
  expect ward.hop.proxy(from).rate() <= rate * 13 / 10

  ward.run_for(27s)
  faded = ward.measure(20s)
  expect faded.totals[Int(from)] >= rate * 8 / 10 and faded.percent_echoed() >= 95
}
