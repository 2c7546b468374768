// Short messages beside urgent transfers.
import ../splitproxy { End }
import ./ward { Ward, usual }

// Adds bytes to a transfer, and returns how long it is until all of its bytes have arrived.
fn Ward.time_message(edit self, transfer: Size, size: Int) -> Duration {
  start = @hop.now
  @transfers[transfer].size += size
  while @transfers[transfer].delivered < @transfers[transfer].size { @run_for(10ms) }
  @hop.now - start
}

test "a short message that follows a key doesn't wait for an urgent upload" {
  (uploads, limit) = each((20, 800ms), (60, 1250ms))
  var ward = Ward.new(downloads: 0, uploads: uploads)
  ward.transfer(:station, size: 0)
  ward.run_for(10s)
  ward.set_urgent(0, true)
  ward.run_for(5s)
  for _ in 0..6 {
    ward.run_for(1s)
    ward.transfers[uploads].size += 1
    ward.run_for(50ms)
    expect ward.time_message(uploads, 300) <= limit
  }
}

test "a screen every 5 s keeps up beside an urgent download in a fade, and so do the downloads" {
  var ward = Ward.new(downloads: 21)
  ward.transfer(:gateway, size: 0)
  ward.run_for(10s)
  ward.set_urgent(0, true)
  ward.set_rate(:gateway, 125_000)
  ward.run_for(35s)

  before = ward.transfers.map(transfer => transfer.delivered)
  for _ in 0..12 {
    delay = ward.time_message(21, 4000)
    expect delay <= 1250ms
    ward.run_for(5s - delay)
  }

  got = List.filled_by(21, at => ward.transfers[at].delivered - before[at])
  expect got[0] >= got.sum() * 9 / 10 and got.all(bytes => bytes > 0)
}

test "regular reports don't stop the ordinary transfers beside an urgent one" {
  var ward = Ward.new(downloads: 0, uploads: 3)
  (reporters, size) = each((6, 1032), (10, 1024))
  for _ in 0..reporters { ward.transfer(:station, size: 0) }
  ward.typist = none
  var before = List<Int>()
  for second in 0..80 {
    if second == 10 { ward.set_urgent(0, true) }
    if second == 20 { before = ward.transfers.map(transfer => transfer.delivered) }
    for tenth in 0..10 {
      if tenth < reporters { ward.transfers[3 + tenth].size += size }
      ward.run_for(100ms)
    }
  }

  for at in 1..3 { expect ward.transfers[at].delivered - before[at] >= 60 * 200 }
}
