// A deep fade isn't silence, but a dead hop is.
import ../simulation { Weather }
import ../splitproxy { End, Settings }
import ./helpers { Orbit, changes, opposite, usual }
import ./ward { Ward }

test "a fade to a fiftieth aborts no flow, though little silence is allowed" {
  (uplink_rate, downlink_rate, give_up_after, transfers) =
    each((16_000, 2_000_000, 30s, 3), (8000, 8000, 60s, 1), (125_000, 1_250_000, 6s, 3))

  settings = Settings { uplink_rate, downlink_rate, give_up_after }
  var ward = Ward.new(downloads: transfers, uploads: transfers, settings: settings)
  ward.run_for(30s)
  ward.set_rate(:station, uplink_rate / 50)
  ward.set_rate(:gateway, downlink_rate / 50)
  ward.run_for(510s)
  last_minute = ward.measure(1m)
  expect last_minute.uploads() > 0 and last_minute.downloads() > 0
}

const impatient = Settings { ..usual, give_up_after: 30s }

type Outage = uplink | downlink | both

fn Ward.cut(edit self, outage: Outage) {
  if outage is not :downlink { @hop.uplink.weather = Weather { loss: 1.0 } }
  if outage is not :uplink { @hop.downlink.weather = Weather { loss: 1.0 } }
}

fn Ward.expect_hop_down(edit self) {
  for end in End.all {
    failures = changes(edit @hop.proxy(end)).count(change => change == :aborted(:hop_down))
    expect failures == @transfers.size + 1 and @hop.proxy(end).is_hop_down()
  }
}

test "a hop that's dead in either direction fails every flow at both ends, on time" {
  var ward = Ward.new(uploads: 3, settings: impatient)
  ward.run_for(30s)
  ward.cut(each(Outage.all))
  ward.run_for(25s)
  ward.hop.run_for(10s)
  ward.expect_hop_down()
}

// Checks that by some time, a host had been told that every flow failed with :hop_down.
fn Ward.expect_told_by(self, end: End, elapsed: Duration) {
  deadline = @hop.now - @hop.elapsed() + elapsed
  times = @failed_at[Int(end)]
  expect times.size == @transfers.size + 1 and times.all(time => time <= deadline)
}

test "a direction that dies while the other is at a tenth is reported at both ends, on time" {
  dead_from = each(End.all)
  faded_from = opposite(dead_from)
  var ward = Ward.new(uploads: 3, settings: impatient)
  ward.run_for(30s)
  ward.set_rate(faded_from, ward.channel(faded_from).rate / 10)
  ward.run_for(1m)
  ward.channel(dead_from).weather.loss = 1.0
  ward.run_for(25s)

  ward.may_go_down = true
  ward.run_for(15s)
  for end in End.all { ward.expect_told_by(end, 125s) }
}

test "one that dies just as the other falls to a fiftieth is reported, though late at one end" {
  dead_from = each(End.all)
  faded_from = opposite(dead_from)
  var ward = Ward.new(uploads: 3, settings: impatient)
  ward.run_for(30s)
  ward.set_rate(faded_from, ward.channel(faded_from).rate / 50)
  ward.channel(dead_from).weather.loss = 1.0

  ward.may_go_down = true
  ward.run_for(80s)
  ward.expect_told_by(faded_from, 65s)
  ward.expect_told_by(dead_from, 105s)
}

test "a freeze that outlasts the allowed silence fails the flows at both ends, but not the next" {
  frozen = each(End.all)
  var ward = Ward.new(downloads: 1, uploads: 1, settings: impatient)
  ward.run_for(30s)
  ward.may_go_down = true
  ward.freeze(frozen, 1m, keeps_typing: true)
  ward.run_for(10s)
  ward.expect_told_by(opposite(frozen), 65s)
  ward.expect_told_by(frozen, 91s)

  var afresh = Ward { hop: take ward.hop }
  afresh.transfer(:station, size: 5000)
  afresh.run_for(3s)
  expect afresh.transfers[0].delivered == 5000
}

type SetRate = Int where 1000 <= it <= 200_000
type Divisor = Int where 1 <= it <= 50
type RoundTrips = Int where 10 <= it <= 100
type Transfers = Int where 0 <= it <= 3
type Onset = Int where 0 <= it <= 2000

// The pairs are indexed by the sending end.
data Hop {
  rates: [SetRate; 2],
  orbit: Orbit,
  allowed_silence: RoundTrips,
  transfers: [Transfers; 2],
  is_typing: Bool,
}

fn Hop.settings(self) -> Settings {
  Settings {
    uplink_rate: @rates[0],
    downlink_rate: @rates[1],
    round_trip: @orbit.round_trip,
    give_up_after: @orbit.round_trip * @allowed_silence,
  }
}

// README.md's floor for a fade, which is four packets in each give_up_after.
fn least_rate(settings: Settings) -> Int { 4s * settings.packet_size / settings.give_up_after + 1 }

// A hop that's set below that floor is raised to it.
fn Hop.start(self) -> (Ward, Settings) {
  var settings = @settings()
  settings.uplink_rate = max(settings.uplink_rate, least_rate(settings))
  settings.downlink_rate = max(settings.downlink_rate, least_rate(settings))
  var ward = Ward.new(downloads: @transfers[1], uploads: @transfers[0], settings: settings)
  if not @is_typing { ward.typing = none }
  (ward, settings)
}

// Divides each direction's real rate, but not to below the floor.
fn Ward.divide_rates(edit self, settings: Settings, divisors: [Divisor; 2]) {
  for at, end in End.all {
    @set_rate(end, max(@channel(end).rate.ceil_div(divisors[at]), least_rate(settings)))
  }
}

test "no fade above the floors aborts a flow, whatever silence is allowed" (
  hop: Hop,
  onset: Onset,
  divisors: [Divisor; 2],
) {
  set_time_limit(120s)
  var (ward, settings) = hop.start()
  ward.run_for(10ms * (onset + 1))
  ward.divide_rates(settings, divisors)
  ward.run_for(settings.round_trip * 300)
}

test "any hop that goes dead fails every flow at both ends, within 5 s of the allowed silence" (
  hop: Hop,
  onset: Onset,
  outage: Outage,
) {
  set_time_limit(120s)
  var (ward, settings) = hop.start()
  ward.run_for(20s + 10ms * onset)
  ward.cut(outage)
  ward.hop.run_for(settings.give_up_after + 5s)
  ward.expect_hop_down()
}

// Opens a flow on a hop that has already faded, and checks that it outlives the allowed silence.
fn start_in_fade(settings: Settings, divisors: [Divisor; 2]) {
  var ward = Ward.new(downloads: 0, settings: settings)
  ward.divide_rates(settings, divisors)
  ward.hop.run_for(settings.give_up_after * 2)
  expect changes(edit ward.hop.station) == []
  expect changes(edit ward.hop.gateway) == [:opened(copy "typing".bytes)]
}

test "proxies that start in a deep fade find each other in time, though the round trip is short" {
  settings = Settings { uplink_rate: 2000, downlink_rate: 2000, round_trip: 40ms, packet_size: 700 }
  start_in_fade(settings, [50, 50])
}

type Milliseconds = Int where 1 <= it <= 1000
type Seconds = Int where 10 <= it <= 120

test "no fade above the floors keeps proxies from finding each other, whatever the round trip" (
  rates: [SetRate; 2],
  round_trip: Milliseconds,
  allowed_silence: Seconds,
  divisors: [Divisor; 2],
) {
  set_time_limit(120s)
  settings = Settings {
    uplink_rate: rates[0],
    downlink_rate: rates[1],
    round_trip: 1ms * round_trip,
    give_up_after: 1s * allowed_silence,
  }

  start_in_fade(settings, divisors)
}
