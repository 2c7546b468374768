// A station with endless transfers and a nurse who types, whose keys the gateway echoes. At every
// tick, it checks that no flow is aborted, no promise is taken back, and the hop isn't down.
import ../simulation { Channel, Rate, Simulation, Weather }
import ../splitproxy { End, FlowId, Settings }
import ./helpers { opposite, small, tick, unlimited, usual }

const key_gap = 250ms
const typing = "typing"

// Every stream repeats a pattern of this size, which is a prime so that no block lines up with it.
const period = 65_521
const pattern: List<u8> = List.filled_by(2 * period, at => u8.wrap(at % period * 7 / 3))

pub data Transfer {
  from: End,
  sender: FlowId,
  receiver: FlowId? = none,
  rate: Int,  // The most that the receiver takes.
  size: Int,
  written: Int = 0,
  window: Int = 0,
  delivered: Int = 0,
}

pub unique data Ward {
  hop: Simulation,
  transfers: List<Transfer> = [],
  typist: FlowId? = none,
  server: FlowId? = none,
  typed_at: Deque<MonotonicTime> = Deque(),
  scratch: List<u8> = List.filled(period, 0),
  frozen: End? = none,  // The end whose host is making no calls.
}

// What happened over some time, in bytes a second. The pairs are indexed by the sending end.
pub data Figures {
  speeds: List<Int> = [],
  totals: [Int; 2] = [0, 0],
  sent: [Int; 2] = [0, 0],
  mean_rates: [Int; 2] = [0, 0],
  echoes: List<Duration> = [],
}

pub fn Figures.uploads(self) -> Int { @totals[0] }
pub fn Figures.downloads(self) -> Int { @totals[1] }

pub fn Figures.percent_echoed(self, within_time: Duration = 900ms) -> Int {
  100 * @echoes.count(delay => delay <= within_time) / @echoes.size
}

pub fn Ward.new(
  downloads: Size = 3,
  uploads: Size = 0,
  seed: u32 = 0,
  settings: Settings = usual,
) -> Ward {
  var ward = Ward { hop: Simulation.new(settings, Weather {}, seed) }
  ward.start_work(downloads, uploads)
  ward
}

pub fn Ward.start_work(edit self, downloads: Size, uploads: Size = 0) {
  @typist = @hop.station.open(typing)
  for _ in 0..downloads { @transfer(:gateway) }
  for _ in 0..uploads { @transfer(:station) }
}

// Forgets every flow, as after a restart.
pub fn Ward.stop_work(edit self) {
  @transfers.clear()
  @typed_at.clear()
  @typist = none
  @server = none
}

pub fn Ward.transfer(edit self, from: End, rate: Int = unlimited, size: Int = unlimited) {
  sender = @hop.proxy(from).open("{@transfers.size}")
  @transfers.push(Transfer { from, sender, rate, size })
}

// Starts a transfer the other way on the flow of an earlier one, which has to have crossed.
pub fn Ward.reply(edit self, to: Size) {
  Transfer { from, sender, receiver, .. } = @transfers[to]
  @transfers.push(Transfer {
    from: opposite(from),
    sender: receiver else panic("the flow has crossed"),
    receiver: sender,
    rate: unlimited,
    size: unlimited,
  })
}

pub fn Ward.set_urgent(edit self, transfer: Size, is_urgent: Bool) {
  Transfer { from, sender, .. } = @transfers[transfer]
  @hop.proxy(from).set_urgent(sender, is_urgent)
}

pub fn Ward.channel(self, from: End) -> edit Channel {
  if from is :station { @hop.uplink } else { @hop.downlink }
}

pub fn Ward.set_rate(edit self, from: End, rate: Rate) {
  now = @hop.now
  @channel(from).set_rate(rate, now)
}

// How many of each transfer's bytes have reached its receiver.
pub fn Ward.delivered(self) -> List<Int> { @transfers.map(transfer => transfer.delivered) }

// How many more have than `delivered` gave earlier.
pub fn Ward.delivered_since(self, before: [Int]) -> List<Int> {
  List.filled_by(before.size, at => @transfers[at].delivered - before[at])
}

pub fn Ward.run_for(edit self, time: Duration) { _ = @measure(time) }

// One host makes no calls for a time. It then passes in the datagrams that have waited, in order
// and with the present time.
pub fn Ward.freeze(edit self, end: End, time: Duration) {
  awake = opposite(end)
  var now = @hop.now, packet = List<u8>()
  @frozen = end
  for _ in 0..time / tick {
    @take_events()
    @move_transfers()
    until = now + tick
    while now < until {
      while @hop.proxy(awake).next_packet(now, edit packet) { @channel(awake).send(packet, now) }
      now = max(now, min(min(@hop.proxy(awake).next_wake(), @channel(end).next_arrival()), until))
      @pass_datagrams(from: end, now)
    }
  }

  @frozen = none
  @pass_datagrams(from: awake, now)

  // A simulation only moves its clock by running both proxies, so it runs stand-ins.
  var stand_in = Simulation.new(small)
  @swap_parts(edit stand_in)
  @hop.run_for(now - @hop.now)
  @swap_parts(edit stand_in)
}

fn Ward.pass_datagrams(edit self, from: End, now: MonotonicTime) {
  while @channel(from).receive(now) is some(packet) {
    @hop.proxy(opposite(from)).receive_packet(packet, now)
  }
}

fn Ward.swap_parts(edit self, edit other: Simulation) {
  for end in End.all { swap(edit @hop.proxy(end), edit other.proxy(end)) }
  swap(edit @hop.uplink, edit other.uplink)
  swap(edit @hop.downlink, edit other.downlink)
}

pub fn Ward.measure(edit self, time: Duration) -> Figures {
  before = @delivered()
  sent = [@hop.uplink.bytes_sent, @hop.downlink.bytes_sent]
  var figures = Figures {}
  for _ in 0..time / tick {
    @take_events()
    @move_transfers()
    @type_keys(edit figures.echoes)
    @hop.run_for(tick)
    for end in End.all { figures.mean_rates[Int(end)] += @hop.proxy(end).rate() }
  }

  for at, bytes in @delivered_since(before) {
    figures.speeds.push(bytes * 1000 / time.ms())
    figures.totals[Int(@transfers[at].from)] += figures.speeds[at]
  }

  for at, end in End.all {
    figures.sent[at] = (@channel(end).bytes_sent - sent[at]) * 1000 / time.ms()
    figures.mean_rates[at] /= time / tick
  }

  // A key that hasn't come back counts too, once it's late.
  figures.echoes.extend(@typed_at.map(at => @hop.now - at).filter(wait => wait > 900ms))
  figures
}

fn Ward.take_events(edit self) {
  for end in End.all {
    if @frozen == some(end) { continue }
    expect not @hop.proxy(end).is_hop_down()
    while @hop.proxy(end).next_event() is some(event) {
      expect event.change is not :aborted(_)
      :opened(destination) = event.change else continue
      if destination.to_int() is some(at) {
        @transfers[at].receiver = event.flow
      } else {
        @server = event.flow
      }
    }
  }
}

fn Ward.move_transfers(edit self) {
  for edit transfer in @transfers {
    edit near = @hop.proxy(transfer.from)
    expect near.window(transfer.sender) >= transfer.window
    is_awake = @frozen != some(transfer.from)
    while is_awake and transfer.written < transfer.size and near.window(transfer.sender) > 0 {
      size = min(period, transfer.size - transfer.written)
      transfer.written += near.write(transfer.sender, pattern[transfer.written % period..][..size])
    }

    transfer.window = near.window(transfer.sender)

    receiver = transfer.receiver else continue
    if is_awake and @frozen is not none { continue }
    edit far = @hop.proxy(opposite(transfer.from))
    size = far.peek(receiver, edit @scratch[..min(period, transfer.rate / (1s / tick))])
    expect @scratch[..size] == pattern[transfer.delivered % period..][..size]
    if size > 0 { far.mark_delivered(receiver, size) }
    transfer.delivered += size
  }
}

fn Ward.type_keys(edit self, edit echoes: List<Duration>) {
  typist = @typist else return
  if @hop.elapsed().ms() % key_gap.ms() == 0 {
    expect @hop.station.write(typist, "k") == 1
    @typed_at.push_back(@hop.now)
  }

  if @server is some(server) {
    for _ in 0..@hop.gateway.undelivered(server) {
      @hop.gateway.mark_delivered(server, 1)
      expect @hop.gateway.write(server, "k") == 1
    }
  }

  for _ in 0..@hop.station.undelivered(typist) {
    @hop.station.mark_delivered(typist, 1)
    echoes.push(@hop.now - (@typed_at.pop_front() else panic("only keys are echoed")))
  }
}
