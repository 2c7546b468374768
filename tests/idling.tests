// Connections that are left open, with nothing to send.
import ../splitproxy { End }
import ./ward { Ward }

// Has each flow from the first to the last write its whole window at once, and checks that it
// arrives.
fn Ward.use_windows(edit self, count: Size) {
  for edit transfer in @transfers[..count] {
    window = @hop.proxy(transfer.from).window(transfer.sender)
    expect window >= 16 << 10
    transfer.size += window
  }

  @run_for(10ms)
  expect @transfers[..count].all(transfer => transfer.written == transfer.size)
  @run_for(1m)
  expect @transfers[..count].all(transfer => transfer.delivered == transfer.size)
}

test "idle connections don't slow an upload, and keep their windows" {
  idle = each(24, 60)
  var ward = Ward.new(downloads: 0)
  for _ in 0..idle {
    ward.transfer(:station, size: 100_000)
    ward.run_for(5s)
  }

  ward.run_for(1m)
  ward.transfer(:station)
  ward.run_for(10s)
  expect ward.measure(20s).speeds[idle] >= 110_000
  ward.use_windows(idle)
}
