// A deep fade isn't silence, but a dead hop is.
import ../simulation { Weather }
import ../splitproxy { End, Settings }
import ./helpers { changes }
import ./ward { Ward, usual }

test "a fade to a fiftieth aborts no flow, though little silence is allowed" {
  (uplink_rate, downlink_rate, give_up_after, transfers) =
    each((16_000, 2_000_000, 30s, 3), (8000, 8000, 60s, 1), (125_000, 1_250_000, 6s, 3))

  settings = Settings { uplink_rate, downlink_rate, give_up_after }
  var ward = Ward.new(downloads: transfers, uploads: transfers, settings: settings)
  ward.run_for(30s)
  ward.set_rate(:station, uplink_rate / 50)
  ward.set_rate(:gateway, downlink_rate / 50)
  ward.run_for(510s)
  last_minute = ward.measure(1m)
  expect last_minute.uploads() > 0 and last_minute.downloads() > 0
}

type Outage = uplink | downlink | both

fn Ward.cut(edit self, outage: Outage) {
  if outage is not :downlink { @hop.uplink.weather = Weather { loss: 1.0 } }
  if outage is not :uplink { @hop.downlink.weather = Weather { loss: 1.0 } }
}

fn Ward.expect_hop_down(edit self) {
  for end in End.all {
    failures = changes(edit @hop.proxy(end)).count(change => change == :aborted(:hop_down))
    expect failures == @transfers.size + 1 and @hop.proxy(end).is_hop_down()
  }
}

test "a hop that's dead in either direction fails every flow at both ends, on time" {
  var ward = Ward.new(uploads: 3, settings: Settings { ..usual, give_up_after: 30s })
  ward.run_for(30s)
  ward.cut(each(Outage.all))
  ward.run_for(25s)
  ward.hop.run_for(10s)
  ward.expect_hop_down()
}
