// Follows the real rate of a proxy's own direction, and paces its packets to that.
//
// When the hop shows that it's overloaded, the gauge takes the rate at which packets came out of
// it, and holds the flows back until the modem has emptied. It then cruises a little under that
// rate, and every few seconds probes a higher one for a moment. A probe that gets through is
// followed at once by a bolder one, until the set rate is reached.
import ./loss_watch { LossWatch }
import ./pacer { Pacer, Rate }
import ./queue_watch { Queue, QueueWatch, min_margin }
import ./receipts { Departures, Reading, Stretch }
import ./wire { Receipt }

// In a fade, this leaves room for a rate that was measured too high.
const cruise_percent = 93

// While a probe's receipts are awaited, this clears the queue that it may have left.
const easing_percent = 85

// A hop that passes this much of what it's given is keeping up, as near as can be measured.
const keeping_up = 0.97

// A probe is followed by another if the hop passes this much of it.
const promising = 0.92

// A probe's own queue comes out of the modem at about the present rate. One that comes out at under
// this much of that means that the fade has deepened.
const deepened_percent = 60

// A probe that too few receipts covered is tried again for longer, up to this many measuring times.
const longest_probe = 64

// A measuring time is at least this many of the queue's margins, and this many packets. Then
// neither jitter nor one packet more or less matters much.
const margins_to_measure = 10
const packets_to_measure = 6

// A cruise lasts this long, and two measuring times more, so most of a fade is spent with no queue.
const min_cruise = min_margin * 30

// Flows that are held back still send at the rate divided by this, so that receipts keep coming.
const trickle_divisor = 8

// While receipts are overdue, filler asks for one this many times in each usual wait.
const reminders_per_wait = 4

// A probe's filler goes in pieces of 10 ms, so that a key hardly waits behind one.
const fillers_per_second = 100

// How much of the rate a probe tries, after this many promising ones. The first two are gentle,
// since jitter can make one look promising, and keys wait behind what the hop can't carry.
table probe_percent(streak: u8) -> Int {
  0..=1 => 120
  2     => 150
  else  => 200
}

// `first` and `last` are the readings so far of the packets that it sent.
type Probe {
  pace: Rate,
  streak: u8,
  start: MonotonicTime,
  end: MonotonicTime,
  first: Reading? = none,
  last: Reading? = none,
}

// What an overload left in the modem. It stopped growing at `start`, and should be gone at `end`.
type Backlog {
  start: MonotonicTime,
  end: MonotonicTime = MonotonicTime.distant_future(),
  measured_to: Reading,
  may_be_route: Bool,
}

type Phase = cruising(MonotonicTime) | probing(Probe) | emptying(Backlog)

pub data Bounds { floor: Rate, ceiling: Rate, packet_size: u16 } where floor <= ceiling

spec fn Bounds.allow(self, rate: Rate) -> Bool { @floor <= rate <= @ceiling }

pub type Gauge {
  pub readonly bounds: Bounds,
  pub readonly rate: Rate,
  phase: Phase,
  departures: Departures,
  queue_watch: QueueWatch = QueueWatch.new(),
  loss_watch: LossWatch,
  deepest_queue: F64 = 0.0,  // The most bytes that the modem was seen to hold in this fade.
  receipt_wait: Duration,    // How long a packet usually waits for a receipt to cover it.
  pacer: Pacer,
  last_numbered_at: MonotonicTime = MonotonicTime.distant_past(),
  trickle_at: MonotonicTime = MonotonicTime.distant_past(),
}
  claim @bounds.allow(@rate) and if @phase is :probing(probe) { @bounds.allow(probe.pace) }
  claim every method { @bounds == old @bounds }

  // Only sending makes a proxy wait longer. No receipt does.
  claim every method except [note_sent] { @hold_end() <= (old self).hold_end() }

// The gauge holds nothing back after this.
pub spec fn Gauge.hold_end(self) -> MonotonicTime { max(@pacer.ready_at, @trickle_at) }

pub fn Gauge.new(bounds: Bounds, round_trip: Duration, now: MonotonicTime) -> Gauge {
  Gauge {
    bounds,
    rate: bounds.ceiling,
    phase: :cruising(now),
    departures: Departures.new(now),
    loss_watch: LossWatch.new(bounds.packet_size),
    receipt_wait: round_trip,
    pacer: Pacer.new(bounds.ceiling),
  }
}

// A new pairing has new numbers and a new far clock, but the same weather.
pub fn Gauge.start_over(edit self, now: MonotonicTime) {
  self = Gauge { ..Gauge.new(@bounds, @receipt_wait, now), rate: @rate }
}

pub fn Gauge.is_faded(self) -> Bool { @rate < @bounds.ceiling }

// How long the hop takes to transmit this many bytes.
pub fn Gauge.airtime(self, size: Size) -> Duration { 1s * size / @rate }

// How much later than usual a packet's acknowledgment may come. In a fade, that allows for a
// probe's queue in each direction.
pub fn Gauge.leeway(self) -> Duration {
  if @is_faded() { @measuring_time(@rate) / 2 } else { 0s }
}

// When the next packet may be sent.
pub fn Gauge.ready_at(self) -> MonotonicTime {
  claim result <= @hold_end()

  @pacer.ready_at
}

// When the next packet may be a flow's. Even while they're held back, a trickle goes.
pub fn Gauge.flows_ready_at(self) -> MonotonicTime {
  claim result <= @hold_end()

  if @are_receipts_overdue() { return @trickle_at }
  if @phase is :emptying(backlog) {
    min(backlog.end, @trickle_at)
  } else {
    MonotonicTime.distant_past()
  }
}

// When both directions fade, the news of each waits in the other's modem. So a proxy that hears
// nothing mustn't keep filling its own. It allows for twice the usual wait, and for two packets
// more, which on a thin hop take longer than that.
fn Gauge.are_receipts_overdue(self) -> Bool {
  outstanding = @departures.outstanding() - 2 * Int(@bounds.packet_size)
  1s * outstanding > (@receipt_wait * 2 + @queue_watch.margin) * @rate
}

// When to send filler, if no flow has anything. It makes up a probe, so that a fade's end is found
// however quiet the senders are. At other times, a little of it keeps the receipts coming.
pub fn Gauge.filler_time(self, now: MonotonicTime) -> MonotonicTime {
  if @are_receipts_overdue() {
    return @last_numbered_at + @receipt_wait / reminders_per_wait + min_margin
  }

  if not @is_faded() { return MonotonicTime.distant_future() }
  if @probe_pace(now) is not none { now } else { @last_numbered_at + @measuring_time(@rate) }
}

pub fn Gauge.filler_size(self, now: MonotonicTime) -> Size {
  if @probe_pace(now) is some(pace) { pace.ceil_div(fillers_per_second) } else { 1 }
}

pub fn Gauge.note_sent(edit self, number: Size, size: u16, is_for_flow: Bool, now: MonotonicTime) {
  proved require now >= @ready_at()
  claim never panics
  claim @hold_end() <= max((old self).hold_end(), now + 1s * size / @bounds.floor * 8 + 1us)

  @departures.note(number, size, now, @airtime(size))
  if number != 0 { @last_numbered_at = now }
  if is_for_flow {
    @trickle_at = now + max(@airtime(size) * trickle_divisor, 1s * size / @bounds.floor)
  }

  if @is_faded() {
    @pacer.set_rate(@probe_pace(now) else @steady_pace())
    @pacer.note_sent(size, now)
  }
}

fn Gauge.steady_pace(self) -> Rate {
  percent = if @phase is :probing(_) { easing_percent } else { cruise_percent }
  max(@rate * percent / 100, @bounds.floor)
}

fn Gauge.probe_pace(self, now: MonotonicTime) -> Rate? {
  if @phase is :probing(probe) and now < probe.end { probe.pace } else { none }
}

pub fn Gauge.take_receipt(edit self, receipt: Receipt, now: MonotonicTime) {
  claim never panics

  reading = @read(receipt, now) else return
  @queue_watch.set_jitter(Duration.from_ms(receipt.jitter))
  least_airtime = 1s * reading.size / @bounds.ceiling
  queue = @queue_watch.note(reading, least_airtime, @airtime(reading.size))
  is_calm = match @phase {
    :cruising(_) => true
    :probing(probe) => reading.sent_at < probe.start and probe.streak == 0
    :emptying(_) => false
  }

  lossy = @loss_watch.note(reading, F64(@rate), @queue_watch.margin, is_calm)
  match @phase {
    :cruising(start) => @watch_cruise(start, queue, lossy, now)
    :probing(probe) => @watch_probe(probe, reading, queue, now)
    :emptying(backlog) => @watch_backlog(backlog, reading, now)
  }
}

fn Gauge.read(edit self, receipt: Receipt, now: MonotonicTime) -> Reading? {
  wait = now - try @departures.oldest_time()
  outstanding = @departures.outstanding()
  reading = try @departures.read(receipt)

  // A longer wait is only believed as fast as bytes get through, which in a fade is slowly.
  progress = @airtime(outstanding) - @airtime(@departures.outstanding())
  change = wait - @receipt_wait
  @receipt_wait += if change > 0s { min(change, progress / 4) } else { change / 8 }
  reading
}

fn Gauge.cruise(edit self, now: MonotonicTime) {
  @phase = :cruising(now)
  if not @is_faded() { @deepest_queue = 0.0 }
  @queue_watch.start_over()
}

fn Gauge.watch_cruise(
  edit self,
  start: MonotonicTime,
  queue: Queue?,
  lossy: Stretch?,
  now: MonotonicTime,
) {
  match queue {
    some(:growing(stretch)) => @slow_down(stretch, now)
    some(:standing(stretch)) => @slow_down(stretch, now, may_be_route: true)
    none => if lossy is some(stretch) {
      @answer_losses(stretch, now)
    } else if @is_faded() and @queue_watch.is_empty() and now >= start + @cruising_time() {
      @probe(streak: 0, now)
    }
  }
}

fn Gauge.answer_losses(edit self, lossy: Stretch, now: MonotonicTime) {
  @deepest_queue = 0.0

  // If slowing down hasn't stopped the losses, they may be the weather's, and slowing further would
  // only lead to the floor. A probe tells: a full modem passes no more when it's given more.
  if @is_faded() {
    @loss_watch.excuse(lossy)
    return @probe(streak: 0, now)
  }

  // The modem may have been idle between bursts, so this goes by the share that got through.
  @rate = @bounded(F64(@rate) * @carried(lossy) / offered(lossy, @rate))
  @start_emptying(lossy, may_be_route: false, now)
}

fn Gauge.slow_down(edit self, overload: Stretch, now: MonotonicTime, may_be_route: Bool = false) {
  // A few packets on a longer route say nothing about the rate.
  @measure(overload, least_load: if may_be_route { @rate / 2 } else { @bounds.floor })
  @start_emptying(overload, may_be_route, now)
}

fn Gauge.start_emptying(edit self, overload: Stretch, may_be_route: Bool, now: MonotonicTime) {
  @loss_watch.note_overload()
  backlog = Backlog { start: now, measured_to: overload.to, may_be_route }
  @wait_for_backlog(backlog, overload.to, now)
}

// Holds the flows back until the modem will have transmitted all that has followed a reading's
// packet.
fn Gauge.wait_for_backlog(edit self, backlog: Backlog, reading: Reading, now: MonotonicTime) {
  unqueued_end = reading.sent_at + @airtime(@departures.outstanding())

  // Whatever the far clock says, the packet can't have waited for longer than it has been gone.
  var end = max(unqueued_end, backlog.start) + min(@queue_watch.queue, now - reading.sent_at)

  // Any of a real queue that's left would be taken for a longer route.
  if backlog.may_be_route { end += min_margin + @airtime(@bounds.packet_size) }

  // A packet of the trickle can only show that the modem dropped the rest, or has sped up.
  if reading.sent_at > backlog.start { end = min(end, backlog.end) }
  @phase = :emptying(Backlog { ..backlog, end })
}

fn Gauge.watch_backlog(edit self, backlog: Backlog, reading: Reading, now: MonotonicTime) {
  if reading.sent_at >= backlog.end {
    if backlog.may_be_route { @queue_watch.note_empty() }
    return @cruise(now)
  }

  if reading.sent_at > backlog.start { return @wait_for_backlog(backlog, reading, now) }
  if not backlog.may_be_route {
    @deepest_queue = max(@deepest_queue, @queue_watch.queue.float_seconds() * F64(@rate))
  }

  // The queued packets show the rate better than the first few did, and it may have changed again.
  @loss_watch.start_over()
  stretch = Stretch { from: backlog.measured_to, to: reading }
  if stretch.arriving_time() < @measuring_time(@rate) {
    return @wait_for_backlog(backlog, reading, now)
  }

  // If they went in at well under the rate, they may only show that the senders had slowed.
  @measure(stretch, least_load: @rate * 3 / 4)
  @wait_for_backlog(Backlog { ..backlog, measured_to: reading }, reading, now)
}

fn Gauge.probe(edit self, streak: u8, now: MonotonicTime, at_least: Duration = 0s) {
  pace = min((@rate * probe_percent(streak)).ceil_div(100), @bounds.ceiling)
  end = now + max(@measuring_time(pace), at_least)
  @phase = :probing(Probe { pace, streak, start: now, end })
}

fn Gauge.watch_probe(
  edit self,
  take probe: Probe,
  reading: Reading,
  queue: Queue?,
  now: MonotonicTime,
) {
  proved require @bounds.allow(probe.pace)

  if queue is some(:growing(stretch)) and @has_deepened(stretch) { return @slow_down(stretch, now) }
  if reading.sent_at < probe.start { return }
  if reading.sent_at < probe.end + 1s * @bounds.packet_size / probe.pace {
    probe.first = probe.first else reading
    probe.last = reading
    @phase = :probing(probe)
    return
  }

  stretch = Stretch { from: probe.first else reading, to: probe.last else reading }
  if stretch.sending_time() < @measuring_time(probe.pace) / 2 {
    // Receipts were lost, or are far apart.
    length = min((probe.end - probe.start) * 2, @measuring_time(probe.pace) * longest_probe)
    return @probe(probe.streak, now, at_least: length)
  }

  @judge_probe(probe, stretch, reading, now)
}

fn Gauge.has_deepened(self, queued: Stretch) -> Bool {
  @airtime(queued.sent()) * 100 < queued.arriving_time() * deepened_percent
}

fn Gauge.judge_probe(
  edit self,
  probe: Probe,
  stretch: Stretch,
  latest: Reading,
  now: MonotonicTime,
) {
  proved require @bounds.allow(probe.pace)

  share = @share_passed(stretch, probe.pace)
  if share >= promising {
    @rate = if share >= keeping_up {
      probe.pace
    } else {
      max(@rate, @bounded(F64(probe.pace) * share))
    }

    if not @is_faded() { return @cruise(now) }
    if probe.pace < @bounds.ceiling { return @probe(probe.streak.saturating_add(1), now) }
  } else if @loss_watch.is_excusing() {
    return @slow_down(stretch, now)
  } else {
    // One probe is too short to be trusted alone.
    @rate = (@rate + @bounded(@carried(stretch))) / 2
  }

  backlog = Backlog { start: probe.end, measured_to: latest, may_be_route: false }
  @wait_for_backlog(backlog, latest, now)
}

// How much of a probe's load the modem may have passed.
fn Gauge.share_passed(self, stretch: Stretch, pace: Rate) -> F64 {
  sent = F64(stretch.sent())
  bytes = if @had_room(stretch) { sent } else { @loss_watch.most_transmitted(stretch) }

  // With no queue, a long first packet may have crossed much faster than its turn.
  var load = offered(stretch, pace)
  if @queue_watch.is_empty() { load = min(load, per_second(sent, stretch.sending_time())) }

  // Heavy jitter gives a probe the benefit of the doubt, since it may have been taken for the fade.
  doubt = @queue_watch.margin - min_margin
  per_second(bytes, stretch.arriving_time() - doubt) / load
}

// What the hop carried is its rate if it was given more, and otherwise only the least that that is.
fn Gauge.measure(edit self, stretch: Stretch, least_load: Int) {
  (load, carried) = (offered(stretch, @rate), @carried(stretch))

  // In a fade, even the slightest overload means that the rate is too high by all of its headroom.
  is_overloaded = (@is_faded() or carried < load * keeping_up) and load > F64(least_load)
  if is_overloaded or carried > F64(@rate) { @rate = @bounded(carried) }
}

fn Gauge.measuring_time(self, rate: Rate) -> Duration {
  max(min_margin * margins_to_measure, 1s * packets_to_measure * @bounds.packet_size / rate)
}

fn Gauge.cruising_time(self) -> Duration { min_cruise + @measuring_time(@rate) * 2 }

// The bytes a second that went into the modem, if each packet took its turn at this pace.
fn offered(stretch: Stretch, pace: Rate) -> F64 {
  last_turn = 1s * (Int(stretch.to.size) - stretch.from.size) / pace
  per_second(F64(stretch.sent()), stretch.sending_time() + last_turn)
}

// The bytes a second that came out of it.
fn Gauge.carried(self, stretch: Stretch) -> F64 {
  bytes = if @had_room(stretch) {
    F64(stretch.sent())
  } else {
    @loss_watch.likely_transmitted(stretch)
  }

  per_second(bytes, stretch.arriving_time())
}

// The modem has held much more than it did at this stretch's end, so it can't have dropped any.
fn Gauge.had_room(self, stretch: Stretch) -> Bool {
  queue = @queue_watch.queue + @queue_watch.margin
  queue.float_seconds() * per_second(F64(stretch.sent()), stretch.arriving_time()) * 2.0
    < @deepest_queue
}

fn Gauge.bounded(self, rate: F64) -> Rate { rate.to_int_clamped(@bounds.floor, @bounds.ceiling) }

fn per_second(bytes: F64, time: Duration) -> F64 { bytes / max(time, 1us).float_seconds() }
