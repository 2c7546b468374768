// A host makes no calls for a while, and then carries on.
import ../simulation { Weather }
import ../splitproxy { End }
import ./ward { Ward, usual }

test "a fade after the station has frozen is followed" {
  (freeze, fade_at) = each((3s, 43s), (30s, 360s))
  var ward = Ward.new(seed: each(0, 1, 2))
  ward.hop.set_weather(Weather { jitter: 20ms })
  ward.run_for(30s)
  ward.freeze(:station, freeze)
  ward.run_for(fade_at - ward.hop.elapsed())
  ward.set_rate(:gateway, 125_000)
  ward.run_for(30s)
  faded = ward.measure(1m)
  expect faded.downloads() >= 98_000 and faded.percent_echoed() >= 95
}
