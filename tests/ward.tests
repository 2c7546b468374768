// Two prompt hosts with transfers between them, and perhaps a nurse who types. At every tick, they
// check that the bytes are right, no flow is aborted, the windows fit and aren't taken back, and
// the hop isn't down.
import ../simulation { Channel, Rate, Simulation, Weather }
import ../splitproxy { End, FlowId, Proxy, Settings }
import ./helpers { opposite, small, tick, unlimited, usual }
import ./typing { Typing }

// Every stream repeats a pattern of this size, which is a prime so that no block lines up with it.
const period = 65_521
const pattern: List<u8> = List.filled_by(2 * period, at => u8.wrap(at % period * 7 / 3))

// The rate of a receiver that's several times faster than any hop here.
const fast = period * (1s / tick)

pub data Transfer {
  from: End,
  sender: FlowId,
  receiver: FlowId? = none,
  rate: Int,  // The most that the receiver takes.
  size: Int,
  written: Int = 0,
  window: Int = 0,
  delivered: Int = 0,
}

pub unique data Ward {
  hop: Simulation,
  transfers: List<Transfer> = [],
  typing: Typing? = none,
  connected: FlowId? = none,  // The far end of the flow that `connect` is waiting for.
  scratch: List<u8> = List.filled(period, 0),

  // A test may let the hop go down. Each host then notes when it's told that a flow has failed, and
  // stops work.
  may_go_down: Bool = false,
  failed_at: [List<MonotonicTime>; 2] = [[], []],
}

// What happened over some time, in bytes a second. The pairs are indexed by the sending end.
pub data Figures {
  speeds: List<Int> = [],
  totals: [Int; 2] = [0, 0],
  sent: [Int; 2] = [0, 0],
  mean_rates: [Int; 2] = [0, 0],
  echoes: List<Duration> = [],
}

pub fn Figures.uploads(self) -> Int { @totals[0] }
pub fn Figures.downloads(self) -> Int { @totals[1] }

pub fn Figures.percent_echoed(self, within_time: Duration = 900ms) -> Int {
  100 * @echoes.count(delay => delay <= within_time) / @echoes.size
}

// Has no flows yet.
pub fn Ward.empty(
  settings: Settings = usual,
  weather: Weather = Weather {},
  seed: u32 = 0,
) -> Ward {
  Ward { hop: Simulation.new(settings, weather, seed) }
}

// Has endless transfers, and a nurse at the station who types.
pub fn Ward.new(
  downloads: Size = 3,
  uploads: Size = 0,
  seed: u32 = 0,
  settings: Settings = usual,
) -> Ward {
  var ward = Ward.empty(settings, seed: seed)
  ward.start_work(downloads, uploads)
  ward
}

pub fn Ward.start_work(edit self, downloads: Size, uploads: Size = 0) {
  typist = @hop.station.open("typing")
  @typing = Typing { from: :station, started: @hop.now, gap: 250ms, typist }
  for _ in 0..downloads { @transfer(:gateway) }
  for _ in 0..uploads { @transfer(:station) }
}

// Forgets every flow, as after a restart.
pub fn Ward.stop_work(edit self) {
  @transfers.clear()
  @typing = none
}

pub fn Ward.transfer(edit self, from: End, rate: Int = fast, size: Int = unlimited) {
  sender = @hop.proxy(from).open("{@transfers.size}")
  @transfers.push(Transfer { from, sender, rate, size })
}

// Opens a flow that the hosts leave alone, waits until it has crossed, and returns its ids at the
// near end and the far one.
pub fn Ward.connect(edit self, from: End) -> (FlowId, FlowId) {
  near = @hop.proxy(from).open("")
  loop {
    @run_for(tick)
    @take_events(opposite(from), @hop.now)
    if @connected.take() is some(far) { return (near, far) }
  }
}

// Starts an endless transfer once its flow has crossed, so several of these start one by one.
pub fn Ward.connect_transfer(edit self, from: End, rate: Int = unlimited) {
  (sender, receiver) = @connect(from)
  @transfers.push(Transfer { from, sender, receiver, rate, size: unlimited })
}

// Starts a transfer the other way on the flow of an earlier one, which has to have crossed.
pub fn Ward.reply(edit self, to: Size) {
  Transfer { from, sender, receiver, .. } = @transfers[to]
  @transfers.push(Transfer {
    from: opposite(from),
    sender: receiver else panic("the flow has crossed"),
    receiver: sender,
    rate: fast,
    size: unlimited,
  })
}

pub fn Ward.set_urgent(edit self, transfer: Size, is_urgent: Bool) {
  Transfer { from, sender, .. } = @transfers[transfer]
  @hop.proxy(from).set_urgent(sender, is_urgent)
}

pub fn Ward.channel(self, from: End) -> edit Channel {
  if from is :station { @hop.uplink } else { @hop.downlink }
}

pub fn Ward.set_rate(edit self, from: End, rate: Rate) {
  now = @hop.now
  @channel(from).set_rate(rate, now)
}

// How many of each transfer's bytes have reached its receiver.
pub fn Ward.delivered(self) -> List<Int> { @transfers.map(transfer => transfer.delivered) }

// How many more have than `delivered` gave earlier.
pub fn Ward.delivered_since(self, before: [Int]) -> List<Int> {
  List.filled_by(before.size, at => @transfers[at].delivered - before[at])
}

// Runs for a time, and returns how many of each transfer's bytes arrived in it.
pub fn Ward.deliver_for(edit self, time: Duration) -> List<Int> {
  before = @delivered()
  @run_for(time)
  @delivered_since(before)
}

// How many bytes each end has put on the hop.
pub fn Ward.sent(self) -> [Int; 2] { [@hop.uplink.bytes_sent, @hop.downlink.bytes_sent] }

pub fn Ward.run_for(edit self, time: Duration) { _ = @measure(time) }

// One host makes no calls for a time. It then passes in the datagrams that have waited, in order
// and with the present time.
pub fn Ward.freeze(edit self, end: End, time: Duration, keeps_typing: Bool = false) {
  awake = opposite(end)
  var now = @hop.now, packet = List<u8>()
  for _ in 0..time / tick {
    @serve(awake, now, is_typing: keeps_typing)
    until = now + tick
    while now < until {
      while @hop.proxy(awake).next_packet(now, edit packet) { @channel(awake).send(packet, now) }
      now = max(now, min(min(@hop.proxy(awake).next_wake(), @channel(end).next_arrival()), until))
      @pass_datagrams(from: end, now)
    }
  }

  @pass_datagrams(from: awake, now)

  // A simulation only moves its clock by running both proxies, so it runs stand-ins.
  var stand_in = Simulation.new(small)
  @swap_parts(edit stand_in)
  @hop.run_for(now - @hop.now)
  @swap_parts(edit stand_in)
}

fn Ward.pass_datagrams(edit self, from: End, now: MonotonicTime) {
  while @channel(from).receive(now) is some(packet) {
    @hop.proxy(opposite(from)).receive_packet(packet, now)
  }
}

fn Ward.swap_parts(edit self, edit other: Simulation) {
  for end in End.all { swap(edit @hop.proxy(end), edit other.proxy(end)) }
  swap(edit @hop.uplink, edit other.uplink)
  swap(edit @hop.downlink, edit other.downlink)
}

pub fn Ward.measure(edit self, time: Duration) -> Figures {
  before = @delivered()
  sent = @sent()
  var figures = Figures {}
  for _ in 0..time / tick {
    for end in End.all { @serve(end, @hop.now, is_typing: true) }
    @hop.run_for(tick)
    for at, end in End.all {
      proxy = @hop.proxy(end)
      expect proxy.promised() <= proxy.free_space()
      figures.mean_rates[at] += proxy.rate()
    }
  }

  for at, bytes in @delivered_since(before) {
    figures.speeds.push(bytes * 1000 / time.ms())
    figures.totals[Int(@transfers[at].from)] += figures.speeds[at]
  }

  for at, end in End.all {
    figures.sent[at] = (@channel(end).bytes_sent - sent[at]) * 1000 / time.ms()
    figures.mean_rates[at] /= time / tick
  }

  // A key that hasn't come back counts too, once it's late.
  if edit @typing is some(nurse) {
    figures.echoes = nurse.echoes.take() + nurse.waits(@hop.now).filter(wait => wait > 900ms)
  }

  figures
}

// Does one host's work for a tick.
fn Ward.serve(edit self, end: End, now: MonotonicTime, is_typing: Bool) {
  @take_events(end, now)
  if not @failed_at[Int(end)].is_empty() { return }
  @move_transfers(end)
  if is_typing { @move_keys(end, now) }
}

fn Ward.take_events(edit self, end: End, now: MonotonicTime) {
  expect @may_go_down or not @hop.proxy(end).is_hop_down()
  while @hop.proxy(end).next_event() is some(event) {
    if event.change is :aborted(failure) {
      expect @may_go_down and failure == :hop_down
      @failed_at[Int(end)].push(now)
    }

    :opened(destination) = event.change else continue
    if destination.to_int() is some(at) {
      @transfers[at].receiver = event.flow
    } else if destination.is_empty() {
      @connected = event.flow
    } else if edit @typing is some(nurse) {
      nurse.server = event.flow
    }
  }
}

fn Ward.move_transfers(edit self, end: End) {
  edit proxy = @hop.proxy(end)
  for edit transfer in @transfers {
    if transfer.from == end {
      transfer.send(edit proxy)
    } else {
      transfer.receive(edit proxy, edit @scratch)
    }
  }
}

fn Ward.move_keys(edit self, end: End, now: MonotonicTime) {
  if edit @typing is some(nurse) { nurse.serve(end, edit @hop.proxy(end), now) }
}

fn Transfer.send(edit self, edit proxy: Proxy) {
  expect proxy.window(@sender) >= @window
  while @written < @size and proxy.window(@sender) > 0 {
    size = min(period, @size - @written)
    @written += proxy.write(@sender, pattern[@written % period..][..size])
  }

  @window = proxy.window(@sender)
}

fn Transfer.receive(edit self, edit proxy: Proxy, edit scratch: [u8]) {
  receiver = @receiver else return
  until = @delivered + min(proxy.undelivered(receiver), @rate / (1s / tick))
  while @delivered < until {
    size = proxy.peek(receiver, edit scratch[..min(period, until - @delivered)])
    expect scratch[..size] == pattern[@delivered % period..][..size]
    proxy.mark_delivered(receiver, size)
    @delivered += size
  }
}
