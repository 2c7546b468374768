// Proxies that restart with nothing saved.
import ../simulation { Weather }
import ../splitproxy { End }
import ./clinic { Clinic, Side }

test "after a restart, one patient's data doesn't land in another's chart" {
  end = each(End.all)
  var clinic = Clinic.new()
  clinic.send(end, "chart-ann", "Ann: ", will_close: false)
  clinic.run_for(5s)
  expect clinic.files["chart-ann"].received == "Ann: ".bytes

  clinic.restart(end)
  clinic.send(end, "chart-bob", "Bob: insulin 40 units")
  clinic.run_for(5s)
  (ann, bob) = (clinic.files["chart-ann"], clinic.files["chart-bob"])
  clinic.run_for(1m)  // No byte goes astray later, either.
  expect ann.received == "Ann: ".bytes
  expect ann.receiver?.failure == :proxy_restarted and ann.receiver?.has_ended == false
  expect bob.is_done()
}

test "a station connects after each of many restarts, and after an hour with no power" {
  var clinic = Clinic.new()
  for run in 1..=6 {
    clinic.restart(:station)
    clinic.send(:station, "run {run}", "{run}")
    clinic.run_for(10s)
    expect clinic.files["run {run}"].is_done()
  }

  clinic.hop.set_weather(Weather { loss: 1.0 })
  clinic.run_for(1h)
  clinic.hop.set_weather(Weather {})
  clinic.restart(:station)
  clinic.send(:station, "run 7", "7")
  clinic.run_for(5s)
  expect clinic.files.all((_, file) => file.is_done())
}

test "a test station that never hears an answer disturbs nothing, even after an hour" {
  var clinic = Clinic.new()
  clinic.send(:station, "chart-ann", "Ann: ", will_close: false)
  clinic.send(:gateway, "scan", clinic.rng.bytes(20_000_000))
  clinic.run_for(3s)
  clinic.add_stray(:station)
  for _ in 0..1h / 1s {
    clinic.run_for(1s)
    expect clinic.files.all((_, file) => not file.has_failed())
    expect not clinic.hop.station.is_hop_down() and not clinic.hop.gateway.is_hop_down()
  }

  expect clinic.files["scan"].is_done()
  clinic.restart(:station)
  clinic.send(:station, "chart-bob", "Bob: ")
  clinic.run_for(5s)
  expect clinic.files["chart-bob"].is_done()
}

// Each of these can happen at any point of another, such as halfway through a start.
fn meddle(edit clinic: Clinic) {
  end = End.all[clinic.rng.below(2)]
  match clinic.rng.below(20) {
    0..=1 => clinic.restart(end)
    2 => clinic.add_stray(end)
    3..=7 => {
      bytes = clinic.rng.bytes(clinic.rng.below(1 << clinic.rng.below(15)))
      clinic.send(end, "{clinic.files.size}", bytes, will_close: clinic.rng.chance(0.5))
    }
    8..=10 => {
      chance = clinic.rng.float()
      var tape = clinic.tape.filter(_ => clinic.rng.chance(chance))
      clinic.rng.shuffle(edit tape)
      for recording in tape { clinic.replay(recording) }
    }
    11 => {  // These packets only arrive late, if they're replayed.
      weather = clinic.hop.uplink.weather
      clinic.hop.set_weather(Weather { loss: 1.0 })
      clinic.run_for(1ms * clinic.rng.below(2000))
      clinic.hop.set_weather(weather)
    }
    else => clinic.run_for(1ms * clinic.rng.below(1 << clinic.rng.below(13)))
  }
}

type Percent = Int where 0 <= it <= 25
type Milliseconds = Int where 0 <= it <= 3000

test "whatever has restarted, strayed or come late, the running proxies carry each file rightly" (
  loss: Percent,
  jitter: Milliseconds,
  seed: u32,
) {
  set_time_limit(120s)
  weather = Weather { loss: F64(loss) / 100.0, duplication: 0.2, jitter: 1ms * jitter }
  var clinic = Clinic.new(weather, seed)
  for _ in 0..100 { meddle(edit clinic) }

  // The proxies find each other, and then nothing from the past parts them.
  clinic.run_for(90s)
  for end in End.all { clinic.send(end, "first from {end}", "hello") }
  clinic.run_for(1m)
  for end in End.all { clinic.send(end, "last from {end}", "hello") }
  for recording in copy clinic.tape { clinic.replay(recording) }
  clinic.run_for(1m)

  for name, file in clinic.files {
    if name.contains("from") { expect not file.may_fail }
    if file.may_fail {  // No host is left waiting.
      for side in [file.sender, file.receiver else Side {}] {
        expect side.flow is none
          or side.failure is not none
          or (side.has_ended and side.is_confirmed)
      }
    } else {
      expect file.received == file.bytes and file.is_done() == file.will_close
    }
  }
}
