// Short messages beside urgent transfers.
import ../splitproxy { End }
import ./helpers { usual }
import ./ward { Ward }

// Adds bytes to a transfer, and returns how long it is until all of its bytes have arrived.
fn Ward.time_message(edit self, transfer: Size, size: Int) -> Duration {
  start = @hop.now
  @transfers[transfer].size += size
  while @transfers[transfer].delivered < @transfers[transfer].size { @run_for(10ms) }
  @hop.now - start
}

test "a short message that follows a key doesn't wait for an urgent upload" {
  (uploads, limit) = each((20, 800ms), (60, 1250ms))
  var ward = Ward.new(downloads: 0, uploads: uploads)
  ward.transfer(:station, size: 0)
  ward.run_for(10s)
  ward.set_urgent(0, true)
  ward.run_for(5s)
  for _ in 0..6 {
    ward.run_for(1s)
    ward.transfers[uploads].size += 1
    ward.run_for(50ms)
    expect ward.time_message(uploads, 300) <= limit
  }
}

test "a screen every 5 s keeps up beside an urgent download in a fade, and so do the downloads" {
  var ward = Ward.new(downloads: 21)
  ward.transfer(:gateway, size: 0)
  ward.run_for(10s)
  ward.set_urgent(0, true)
  ward.set_rate(:gateway, 125_000)
  ward.run_for(35s)

  before = ward.delivered()
  for _ in 0..12 {
    delay = ward.time_message(21, 4000)
    expect delay <= 1250ms
    ward.run_for(5s - delay)
  }

  got = ward.delivered_since(before)[..21]
  expect got[0] >= got.sum() * 9 / 10 and got.all(bytes => bytes > 0)
}

test "a paste and the keys after it aren't held up, even beside flows that send short files" {
  var ward = Ward.new(downloads: 0, uploads: 1)
  for _ in 0..21 { ward.transfer(:station, size: 0) }
  ward.run_for(5s)
  ward.set_urgent(0, true)
  for _ in 0..20 {
    for edit sender in ward.transfers[2..] {
      if sender.delivered == sender.size { sender.size += 5000 }
    }

    ward.run_for(5s)
    ward.transfers[1].size += 4000
    ward.run_for(10ms)
    expect ward.time_message(1, 1) <= 360ms
  }
}

test "regular reports don't stop the ordinary transfers beside an urgent one" {
  var ward = Ward.new(downloads: 0, uploads: 3)
  (reporters, size) = each((6, 1032), (10, 1024))
  for _ in 0..reporters { ward.transfer(:station, size: 0) }
  ward.typing = none
  var before = List<Int>()
  for second in 0..80 {
    if second == 10 { ward.set_urgent(0, true) }
    if second == 20 { before = ward.delivered() }
    for tenth in 0..10 {
      if tenth < reporters { ward.transfers[3 + tenth].size += size }
      ward.run_for(100ms)
    }
  }

  expect ward.delivered_since(before)[1..3].all(bytes => bytes >= 60 * 200)
}

test "six full messages at once arrive promptly, and an urgent upload keeps nine tenths" {
  var ward = Ward.empty()
  for _ in 0..20 { ward.transfer(:station) }
  for _ in 0..6 { ward.transfer(:station, size: 0) }
  ward.run_for(10s)
  ward.set_urgent(0, true)
  ward.run_for(5s)

  before = ward.delivered()
  for _ in 0..12 {
    for edit writer in ward.transfers[20..] { writer.size += 4000 }
    ward.run_for(600ms)
    expect ward.transfers[20..].all(writer => writer.delivered == writer.size)
    ward.run_for(4400ms)
  }

  got = ward.delivered_since(before)[..20]
  expect got[0] >= got.sum() * 9 / 10 and got.all(bytes => bytes > 0)
}

table Route      | from: End | rate: Int {
  uplink         | :station  | 125_000
  downlink       | :gateway  | 1_250_000
  faded_downlink | :gateway  | 125_000
}

const writers = 20

type Urgent = Int where 1 <= it <= 10
type Ordinary = Int where 0 <= it <= 20
type Writer = Int where 0 <= it < writers
type MessageSize = Int where 1 <= it <= 4000

data Load { route: Route, urgent: Urgent, ordinary: Ordinary }

// The writers come first among the transfers, then the ones to mark, and then the ordinary ones.
fn Load.start(self) -> Ward {
  var ward = Ward.new(downloads: 0)
  for _ in 0..writers { ward.transfer(@route.from, size: 0) }
  for _ in 0..@urgent + @ordinary { ward.transfer(@route.from) }
  ward.run_for(3s)
  if @route is :faded_downlink {
    ward.set_rate(:gateway, @route.rate)
    ward.run_for(25s)
  }

  ward
}

fn Load.mark(self, edit ward: Ward) {
  for transfer in writers..writers + @urgent { ward.set_urgent(transfer, true) }
}

data Write { writer: Writer, size: MessageSize, ticks_before: u8? }
data Message { writer: Writer, size: Int, tick: Int }

// Leaves out each write that would take its flow over 4,000 bytes, or all of them over a
// twenty-fifth, in 5 s.
fn within_limits(writes: [Write], rate: Int) -> List<Message> {
  var messages = List<Message>(), tick = 0
  for Write { writer, size, ticks_before } in writes {
    tick += Int(ticks_before else 0) / 4
    recent = messages.filter(message => message.tick > tick - 500)
    own = recent.filter(message => message.writer == writer)
    if size + own.sum(message => message.size) > 4000 { continue }
    if size + recent.sum(message => message.size) > 5 * rate / 25 { continue }
    messages.push(Message { writer, size, tick })
  }

  messages
}

// The delay of each message, in ticks.
fn Ward.time_messages(edit self, messages: [Message]) -> List<Int> {
  var ends = List<Int>(), delays = List<Int?>.filled(messages.size, none), tick = 0
  while delays.has(none) {
    while messages.get(ends.size) is some(message) and message.tick == tick {
      @transfers[message.writer].size += message.size
      ends.push(@transfers[message.writer].size)
    }

    @run_for(10ms)
    tick += 1
    for at, end in ends {
      if delays[at] is none and @transfers[messages[at].writer].delivered >= end {
        delays[at] = tick - messages[at].tick
      }
    }
  }

  delays.filter_map(delay => delay)
}

test "within a twenty-fifth, marks add at most 300 ms to any message" (
  load: Load,
  writes: [Write; 40],
  marked_writer: Writer?,
) {
  set_time_limit(120s)
  messages = within_limits(writes, load.route.rate)
  var plain = load.start(), marked = load.start()
  load.mark(edit marked)
  if marked_writer is some(writer) {
    plain.set_urgent(writer, true)
    marked.set_urgent(writer, true)
  }

  plain.run_for(3s)
  marked.run_for(3s)
  usual_delays = plain.time_messages(messages)
  for at, delay in marked.time_messages(messages) { expect delay <= usual_delays[at] + 30 }
}

type WriteSize = Int where 257 <= it <= 12_000
type Pause = Int where 1 <= it <= 30
type Writers = Int where 1 <= it <= writers

// Each writer waits until its last write has arrived, so that it never has more than that waiting.
fn Ward.keep_writing(edit self, count: Size, size: Int, pause: Duration, time: Duration) {
  for _ in 0..time / pause {
    for edit writer in @transfers[..count] {
      if writer.delivered == writer.size { writer.size += size }
    }

    @run_for(pause)
  }
}

test "whatever else is written, urgent transfers keep nine tenths and ordinary ones keep moving" (
  load: Load,
  count: Writers,
  size: WriteSize,
  pause: Pause,
) {
  set_time_limit(120s)
  var ward = load.start()
  load.mark(edit ward)
  ward.keep_writing(count, size, 10ms * pause, time: 5s)

  // That's the time for a packet of each transfer, at a fortieth of the rate.
  time = max(10s, 1s * (count + load.ordinary) * usual.packet_size * 40 / load.route.rate + 5s)
  before = ward.delivered()
  ward.keep_writing(count, size, 10ms * pause, time)
  got = ward.delivered_since(before)
  expect got[writers..][..load.urgent].sum() >= got.sum() * 9 / 10
  expect got[writers..].all(bytes => bytes > 0)
}
