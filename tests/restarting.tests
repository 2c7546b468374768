// Proxies that restart with nothing saved.
import ../simulation { Weather }
import ../splitproxy { End }
import ./clinic { Clinic }

test "after a restart, one patient's data doesn't land in another's chart" {
  end = each(End.all)
  var clinic = Clinic.new()
  clinic.restart(end, session: 7)
  clinic.send(end, "chart-ann", "Ann: ", will_close: false)
  clinic.run_for(5s)
  expect clinic.files["chart-ann"].received == "Ann: ".bytes

  clinic.restart(end, session: 7)
  clinic.send(end, "chart-bob", "Bob: insulin 40 units")
  clinic.run_for(5s)
  (ann, bob) = (clinic.files["chart-ann"], clinic.files["chart-bob"])
  clinic.run_for(1m)  // No byte goes astray later, either.
  expect ann.received == "Ann: ".bytes
  expect ann.receiver?.failure == :proxy_restarted and ann.receiver?.has_ended == false
  expect bob.is_done()
}

test "a station connects after each of many restarts, and after an hour with no power" {
  var clinic = Clinic.new()
  for run in 1..=6 {
    clinic.restart(:station, session: 8 - run)
    clinic.send(:station, "run {run}", "{run}")
    clinic.run_for(10s)
    expect clinic.files["run {run}"].is_done()
  }

  clinic.hop.set_weather(Weather { loss: 1.0 })
  clinic.run_for(1h)
  clinic.hop.set_weather(Weather {})
  clinic.restart(:station, session: 1)
  clinic.send(:station, "run 7", "7")
  clinic.run_for(5s)
  expect clinic.files.all((_, file) => file.is_done())
}

test "a test station that never hears an answer disturbs nothing, even after an hour" {
  var clinic = Clinic.new()
  clinic.send(:station, "chart-ann", "Ann: ", will_close: false)
  clinic.send(:gateway, "scan", clinic.rng.bytes(20_000_000))
  clinic.run_for(3s)
  clinic.add_stray(:station, session: 9)
  for _ in 0..1h / 1s {
    clinic.run_for(1s)
    expect clinic.files.all((_, file) => not file.has_failed())
    expect not clinic.hop.station.is_hop_down() and not clinic.hop.gateway.is_hop_down()
  }

  expect clinic.files["scan"].is_done()
  clinic.restart(:station, session: 2)
  clinic.send(:station, "chart-bob", "Bob: ")
  clinic.run_for(5s)
  expect clinic.files["chart-bob"].is_done()
}
