// Connections that are left open, with nothing to send.
import ../splitproxy { End }
import ./helpers { changes, connect, read_all, usual }
import ./ward { Ward }

// Has each flow from the first to the last write its whole window at once, and checks that it
// arrives.
fn Ward.use_windows(edit self, count: Size) {
  for edit transfer in @transfers[..count] {
    window = @hop.proxy(transfer.from).window(transfer.sender)
    expect window >= 16 << 10
    transfer.size += window
  }

  @run_for(10ms)
  expect @transfers[..count].all(transfer => transfer.written == transfer.size)
  @run_for(1m)
  expect @transfers[..count].all(transfer => transfer.delivered == transfer.size)
}

test "idle connections don't slow an upload, and keep their windows" {
  idle = each(24, 60)
  var ward = Ward.new(downloads: 0)
  for _ in 0..idle {
    ward.transfer(:station, size: 100_000)
    ward.run_for(5s)
  }

  ward.run_for(1m)
  ward.transfer(:station)
  ward.run_for(10s)
  expect ward.measure(20s).speeds[idle] >= 110_000
  ward.use_windows(idle)
}

test "what idle flows had borrowed for their windows is lent again once they're aborted" {
  var ward = Ward.empty()
  for _ in 0..25 {
    ward.transfer(:station, size: 100_000)
    ward.run_for(5s)
  }

  ward.run_for(5s)
  expect 16_384 <= ward.hop.station.window(ward.transfers[24].sender) < 20_000
  for transfer in ward.transfers { ward.hop.station.abort(transfer.sender, :reset) }
  ward.stop_work()
  expect changes(edit ward.hop.station) == List.filled(25, :aborted(:reset))
  ward.hop.run_for(5s)
  expect changes(edit ward.hop.gateway) == List.filled(25, :aborted(:reset))

  ward.transfer(:station, size: 100_000)
  ward.run_for(10s)
  expect ward.transfers[0].delivered == 100_000
  expect ward.hop.station.window(ward.transfers[0].sender) == 65_536
}

// Carries bytes both ways on a new flow, and then forgets it, but leaves it open.
fn Ward.add_idle_flow(edit self, opener: End, sizes: [Int; 2]) {
  @transfer(opener, size: sizes[Int(opener)])
  while @transfers[0].receiver is none { @run_for(100ms) }
  @reply(to: 0)
  @transfers[1].size = sizes[1 - Int(opener)]
  while @transfers.any(transfer => transfer.delivered < transfer.size) { @run_for(100ms) }
  @transfers.clear()
}

test "beside idle flows, a host that writes just the window at each :writable keeps being told" {
  var ward = Ward.new(downloads: 0)
  for _ in 0..each(0, 24) { ward.add_idle_flow(:station, [100_000, 0]) }
  edit hop = ward.hop
  hop.run_for(3s)
  for end in End.all { _ = changes(edit hop.proxy(end)) }
  (near, far) = connect(edit hop)
  var may_write = true, uploaded = 0
  for _ in 0..30s / 10ms {
    if may_write {
      _ = hop.station.write(near, List.filled(hop.station.window(near), u8(0)))
    }

    hop.run_for(10ms)
    may_write = changes(edit hop.station).has(:writable)
    uploaded += read_all(edit hop.gateway, far).size
  }

  expect uploaded >= 30 * 110_000
}

// With the typing and the transfers, each end then has up to max_flows.
type IdleFlows = Int where 0 <= it <= 62
type Kilobytes = Int where 0 <= it <= 150

// The pairs are indexed by the end that opens, or that sends.
test "however many flows are idle, and whoever opened them, transfers keep nine tenths of their speed" (
  idle: [IdleFlows; 2],
  sizes: [Kilobytes; 2],
) {
  set_time_limit(120s)
  var ward = Ward.new(downloads: 0)
  for at, opener in End.all {
    for _ in 0..idle[at] {
      ward.add_idle_flow(opener, [sizes[0] * 1000, sizes[1] * 1000])
    }
  }

  for from in End.all { ward.transfer(from) }
  ward.run_for(5s)
  figures = ward.measure(5s)
  expect figures.uploads() >= 110_000 and figures.downloads() >= 1_110_000
  for end in End.all {
    expect ward.hop.proxy(end).promised() <= ward.hop.proxy(end).free_space()
  }
}
