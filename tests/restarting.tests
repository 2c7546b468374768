// Proxies that restart with nothing saved.
import ../simulation { Simulation, Weather }
import ../splitproxy { End, Proxy, Settings }
import ./clinic { Clinic, Side }
import ./helpers { changes, connect, opposite, small, usual }

test "a restart aborts the other proxy's flows, even idle ones" {
  var hop = Simulation.new(small)
  (near, _) = connect(edit hop)
  hop.restart(:gateway)
  hop.run_for(1s)
  expect hop.station.window(near) == 0
  expect changes(edit hop.station) == [:aborted(:proxy_restarted)]
  for _ in 0..small.max_flows { _ = connect(edit hop) }
}

test "a request isn't delivered again to a proxy that has restarted" {
  var hop = Simulation.new(small)
  expect hop.station.write(hop.station.open("pharmacy"), "one dose") == 8
  while hop.gateway.next_event() is none { hop.step() }
  hop.restart(:gateway)
  hop.downlink.weather = Weather { loss: 1.0 }
  hop.run_for(10s)
  hop.downlink.weather = Weather {}
  hop.run_for(10s)
  expect changes(edit hop.gateway) == []
  expect changes(edit hop.station) == [:aborted(:proxy_restarted)]
}

test "a restarted proxy's flow waits until the host has heard of the one before it" {
  var hop = Simulation.new(small)
  _ = connect(edit hop)
  hop.restart(:station)
  _ = hop.station.open("again")
  hop.run_for(10s)
  expect changes(edit hop.gateway) == [:aborted(:proxy_restarted)]
  hop.run_for(5s)
  expect changes(edit hop.gateway) == [:opened(copy "again".bytes)]
}

test "packets that wait for a slow host don't make a working hop look dead" {
  var hop = Simulation.new(small)
  for _ in 0..small.max_flows { _ = connect(edit hop) }
  hop.restart(:station)

  // The gateway can't take these flows yet, so none of their packets is acknowledged.
  flows = List.filled_by(small.max_flows, _ => hop.station.open("again"))
  for _ in 0..300 {
    for flow in flows { expect hop.station.write(flow, "k") == 1 }
    hop.run_for(1s)
  }

  expect changes(edit hop.station) == [] and not hop.station.is_hop_down()
  expect changes(edit hop.gateway) == [:aborted(:proxy_restarted), :aborted(:proxy_restarted)]
  hop.run_for(5s)
  expect changes(edit hop.gateway).count(change => change == :readable) == small.max_flows
}

test "after a restart, one patient's data doesn't land in another's chart" {
  end = each(End.all)
  var clinic = Clinic.new()
  clinic.send(end, "chart-ann", "Ann: ", will_close: false)
  clinic.run_for(5s)
  expect clinic.files["chart-ann"].received == "Ann: ".bytes

  clinic.restart(end)
  clinic.send(end, "chart-bob", "Bob: insulin 40 units")
  clinic.run_for(5s)
  (ann, bob) = (clinic.files["chart-ann"], clinic.files["chart-bob"])
  clinic.run_for(1m)  // No byte goes astray later, either.
  expect ann.received == "Ann: ".bytes
  expect ann.receiver?.failure == :proxy_restarted and ann.receiver?.has_ended == false
  expect bob.is_done()
}

test "a station connects after each of many restarts, and after an hour with no power" {
  var clinic = Clinic.new()
  for run in 1..=6 {
    clinic.restart(:station)
    clinic.send(:station, "run {run}", "{run}")
    clinic.run_for(10s)
    expect clinic.files["run {run}"].is_done()
  }

  clinic.hop.set_weather(Weather { loss: 1.0 })
  clinic.run_for(1h)
  clinic.hop.set_weather(Weather {})
  clinic.restart(:station)
  clinic.send(:station, "run 7", "7")
  clinic.run_for(5s)
  expect clinic.files.all((_, file) => file.is_done())
}

test "a test station that never hears an answer disturbs nothing, even after an hour" {
  var clinic = Clinic.new()
  clinic.send(:station, "chart-ann", "Ann: ", will_close: false)
  clinic.send(:gateway, "scan", clinic.rng.bytes(20_000_000))
  clinic.run_for(3s)
  clinic.add_stray(:station)
  for _ in 0..1h / 1s {
    clinic.run_for(1s)
    expect clinic.files.all((_, file) => not file.has_failed())
    expect not clinic.hop.station.is_hop_down() and not clinic.hop.gateway.is_hop_down()
  }

  expect clinic.files["scan"].is_done()
  clinic.restart(:station)
  clinic.send(:station, "chart-bob", "Bob: ")
  clinic.run_for(5s)
  expect clinic.files["chart-bob"].is_done()
}

test "the packets of earlier runs disturb nothing, in order or in reverse" {
  var clinic = Clinic.new()
  for run in 1..=2 {
    clinic.send(:station, "run {run}", clinic.rng.bytes(50_000))
    clinic.run_for(10s)
    clinic.restart(:station)
  }

  tape = copy clinic.tape
  clinic.send(:station, "run 3", clinic.rng.bytes(1_000_000))
  clinic.run_for(4s)
  expect 0 < clinic.files["run 3"].received.size < 1_000_000
  gap = each(0s, 5ms)
  for recording in tape + tape.reversed() {
    clinic.replay(recording)
    clinic.run_for(gap)
  }

  clinic.run_for(20s)
  expect clinic.files.all((_, file) => file.is_done() and not file.has_failed())
}

test "after two restarts at once on a bad hop, the last run's flow is never aborted" (seed: u32) {
  var clinic = Clinic.new(seed: seed)
  for end in End.all { clinic.send(end, "old from {end}", "old", will_close: false) }
  clinic.run_for(5s)
  clinic.hop.set_weather(Weather { loss: 0.25, duplication: 0.2, jitter: 2s })
  clinic.restart(:station)
  clinic.run_for(1ms * clinic.rng.between(1, 100))
  clinic.restart(:station)
  clinic.send(:station, "new", clinic.rng.bytes(100_000))
  clinic.run_for(5m)
  expect clinic.files["old from station"].receiver?.failure == :proxy_restarted
  expect clinic.files["old from gateway"].sender.failure == :proxy_restarted
  expect clinic.files["new"].is_done() and not clinic.files["new"].has_failed()
}

test "a flow survives when the gateway pairs with a dead run whose greeting came late" {
  var clinic = Clinic.new()
  clinic.run_for(5s)
  clinic.restart(:station)
  clinic.run_for(500ms)
  clinic.hop.uplink.weather.loss = 1.0
  clinic.run_for(200ms)
  late = clinic.tape.last_where(recording => recording.from is :station) else panic("it greeted")
  clinic.hop.uplink.weather.loss = 0.0

  // The next run takes the gateway's offer, but the dead one has it first.
  clinic.restart(:station)
  clinic.send(:station, "new", "hello")
  clinic.run_for(700ms)
  clinic.replay(late)
  clinic.run_for(5s)
  expect clinic.files["new"].is_done()
}

test "both proxies restart at the same moment" {
  var clinic = Clinic.new()
  for end in End.all {
    clinic.send(end, "old from {end}", clinic.rng.bytes(5_000_000))
  }

  clinic.run_for(3s)
  for end in End.all { clinic.restart(end) }
  old_bytes = clinic.files.map((_, file) => file.received.size)
  for end in End.all { clinic.send(end, "new from {end}", "hello") }
  clinic.run_for(5s)
  for end in End.all { expect clinic.files["new from {end}"].is_done() }
  expect clinic.files.map((_, file) => file.received.size)[..2] == old_bytes
}

test "a start's first bytes take two and a half round trips, or two if both proxies start" {
  end = each(End.all)
  var clinic = Clinic.new()
  clinic.send(end, "first", "hello")
  clinic.run_for(1201ms)
  expect clinic.files["first"].received == "hello".bytes

  clinic.run_for(5s)
  clinic.restart(end)
  clinic.send(end, "second", "hello")
  clinic.run_for(1501ms)
  expect clinic.files["second"].received == "hello".bytes
}

test "a restart during a transfer gets through a crowd of stray proxies" {
  end = each(End.all)
  var clinic = Clinic.new()
  clinic.send(opposite(end), "bulk", clinic.rng.bytes(10_000_000))
  for _ in 0..40 { clinic.add_stray(end) }
  clinic.run_for(6s)
  clinic.restart(end)
  clinic.send(end, "new", "hello")
  clinic.run_for(5s)
  expect clinic.files["new"].is_done()
}

test "answers to a stray don't slow an upload, though it greets faster than the uplink could answer" {
  settings = Settings { ..usual, uplink_rate: 500, round_trip: 10ms }
  received = [0, 1].map(strays => {
    var clinic = Clinic.new(settings: settings)
    clinic.send(:station, "upload", clinic.rng.bytes(1_000_000))
    clinic.run_for(10s)
    for _ in 0..strays { clinic.add_stray(:gateway) }
    clinic.run_for(10m)
    clinic.files["upload"].received.size
  })

  expect received[0] > 280_000 and received[1] >= received[0] * 98 / 100
}

test "the proxies find each other again after another station has had the hop for a while" {
  var hop = Simulation.new(usual)
  hop.run_for(5s)
  station = replace(edit hop.station, Proxy.new(usual, :station, List.filled(16, 0), hop.now))
  hop.run_for(5s)
  hop.station = station
  hop.run_for(usual.give_up_after + 5s)
  _ = connect(edit hop)
}

test "a simulation's seed fixes the packets of every run" {
  tapes = [7, 7, 8].map(seed => {
    var clinic = Clinic.new(seed: u32(seed))
    clinic.restart(:station)
    clinic.run_for(2s)
    clinic.tape
  })

  expect tapes[0] == tapes[1] and tapes[0] != tapes[2]
}

// Each of these can happen at any point of another, such as halfway through a start.
fn meddle(edit clinic: Clinic) {
  end = End.all[clinic.rng.below(2)]
  match clinic.rng.below(20) {
    0..=1 => clinic.restart(end)
    2 => clinic.add_stray(end)
    3..=7 => {
      bytes = clinic.rng.bytes(clinic.rng.below(1 << clinic.rng.below(15)))
      clinic.send(end, "{clinic.files.size}", bytes, will_close: clinic.rng.chance(0.5))
    }
    8..=10 => {
      chance = clinic.rng.float()
      var tape = clinic.tape.filter(_ => clinic.rng.chance(chance))
      clinic.rng.shuffle(edit tape)
      for recording in tape { clinic.replay(recording) }
    }
    11 => {  // These packets only arrive late, if they're replayed.
      weather = clinic.hop.uplink.weather
      clinic.hop.set_weather(Weather { loss: 1.0 })
      clinic.run_for(1ms * clinic.rng.below(2000))
      clinic.hop.set_weather(weather)
    }
    else => clinic.run_for(1ms * clinic.rng.below(1 << clinic.rng.below(13)))
  }
}

type Percent = Int where 0 <= it <= 25
type Milliseconds = Int where 0 <= it <= 3000

fn run_with_meddling(loss: Percent, jitter: Milliseconds, seed: u32) {
  weather = Weather { loss: F64(loss) / 100.0, duplication: 0.2, jitter: 1ms * jitter }
  var clinic = Clinic.new(weather, seed)
  for _ in 0..100 { meddle(edit clinic) }

  // The proxies find each other, and then nothing from the past parts them.
  clinic.run_for(90s)
  for end in End.all { clinic.send(end, "first from {end}", "hello") }
  clinic.run_for(1m)
  for end in End.all { clinic.send(end, "last from {end}", "hello") }
  for recording in copy clinic.tape { clinic.replay(recording) }
  clinic.run_for(5m)  // In the worst weather, each loss costs over ten seconds.

  for name, file in clinic.files {
    if name.contains("from") { expect not file.may_fail }
    if file.may_fail {  // No host is left waiting.
      for side in [file.sender, file.receiver else Side {}] {
        expect side.flow is none
          or side.failure is not none
          or (side.has_ended and side.is_confirmed)
      }
    } else {
      expect file.received == file.bytes and file.is_done() == file.will_close
    }
  }
}

test "whatever has restarted, strayed or come late, the running proxies carry each file rightly" (
  loss: Percent,
  jitter: Milliseconds,
  seed: u32,
) {
  set_time_limit(120s)
  run_with_meddling(loss, jitter, seed)
}

test "a run in which a last close takes over a minute of losses to confirm" {
  run_with_meddling(loss: 22, jitter: 3000, seed: 8108)
}
