// Numbers a proxy's packets, acknowledges the far proxy's, and finds out which were lost.
//
// A number is never sent twice. What a lost packet carried goes out again in a new one, so each
// acknowledgment is a true sample of the round trip.
import ./ledger { Slot }
import ./spans { Span, Spans }
import ./wire { max_ack_runs }

// Few enough that several acknowledgments in a row cover each packet, even with heavy loss.
const packets_per_ack = 32

// Bounds the memory for acknowledgments that can't be sent fast enough. A packet that's forgotten
// is only sent again.
const max_received_runs = 1024

// The hop is ours alone, so backing off spares nobody. It only saves repeats while a round trip
// that was guessed too short is being learned, and more would delay the recovery from an outage.
const max_backoff = 4

type Backoff = Int where 1 <= it <= max_backoff

// What a packet carried for a flow. With a size of 0, that's just the flow's status.
pub data Cargo { slot: Slot, generation: Size, offset: Size, size: Size }
pub type Outcome = arrived(Cargo) | lost(Cargo)

type Sent { at: MonotonicTime, packet_time: Duration, deadline: MonotonicTime, cargo: Cargo? }

pub type Link {
  in_flight: Deque<Sent> = Deque(),
  first_in_flight: Size = 1,
  earlier_sent_by: MonotonicTime,  // No packet before first_in_flight was sent later than this.
  acked: Spans = Spans.new(),
  highest_acked: Size = 0,
  pub readonly last_acked_at: MonotonicTime,
  highest_heard: Size = 0,
  last_heard_at: MonotonicTime,    // When a packet last came that wasn't a repeat or a straggler.
  last_vouched_at: MonotonicTime,  // When the far proxy was last hearing this one, by its own word.
  pub readonly round_trip: Duration,
  latest_round_trip: Duration,
  variation: Duration,
  far_packet_time: Duration = 0s,  // The longest that a recent packet took to transmit.
  far_packet_expiry: MonotonicTime = MonotonicTime.distant_past(),
  backoff: Backoff = 1,
  first_since_backoff: Size = 1,
  ping_interval: Duration,
  ping_at: MonotonicTime,
  last_ping_at: MonotonicTime = MonotonicTime.distant_past(),
  received: Spans = Spans.new(),
  unacked_count: Size = 0,
  lowest_unacked: Size? = none,
  ack_at: MonotonicTime = MonotonicTime.distant_future(),
}
  claim @first_in_flight + @in_flight.size <= Size.largest()

// What each packet in flight carries.
pub spec fn Link.cargoes(self) -> [Cargo?] { @in_flight.items().map(sent => sent.cargo) }

// A new link pings at once, which tells the far proxy that their pairing is mutual.
pub fn Link.new(now: MonotonicTime, round_trip: Duration, ping_interval: Duration) -> Link {
  Link {
    earlier_sent_by: now,
    last_acked_at: now,
    last_heard_at: now,
    last_vouched_at: now,
    round_trip,
    latest_round_trip: round_trip,
    variation: round_trip / 8,
    ping_interval,
    ping_at: now,
  }
}

// How long feedback may wait, so that one packet can carry more of it.
pub fn Link.feedback_delay(self) -> Duration { @round_trip / 16 }

pub fn Link.next_number(self) -> Size { @first_in_flight + @in_flight.size }

// Records that the packet with the next number was sent, and how long it takes to transmit. A ping
// has no cargo. `leeway` is added to its timeout.
pub fn Link.note_sent(
  edit self,
  now: MonotonicTime,
  cargo: Cargo?,
  packet_time: Duration = 0s,
  leeway: Duration = 0s,
) {
  claim @cargoes() == (old self).cargoes() + [cargo]

  if @next_number() == Size.largest() { too_many_packets() }
  timeout = (@round_trip + max(@variation * 4, @round_trip / 4)) * @backoff

  // The round trip may have been measured on short packets. This one's acknowledgment can just miss
  // a long packet, and then cross in another.
  deadline = now + timeout + packet_time + @far_packet_time * 2 + leeway
  @in_flight.push_back(Sent { at: now, packet_time, deadline, cargo })
  if cargo is none { @last_ping_at = now }
}

pub fn too_many_packets() -> never { panic("a proxy can't send over 2^56 packets in one pairing") }

// Records how long a packet from the far proxy took to transmit. A long one is forgotten after
// eight times that, so that a key that's lost on a quiet hop is sent again promptly.
pub fn Link.note_far_packet(edit self, packet_time: Duration, now: MonotonicTime) {
  if packet_time < @far_packet_time and now < @far_packet_expiry { return }
  @far_packet_time = packet_time
  @far_packet_expiry = now + packet_time * 8
}

// When the hop was last known to work both ways. A deep fade can leave minutes of packets in each
// modem, with the acknowledgments behind them. But those packets keep coming, and each shows that
// the far proxy was hearing this one.
pub fn Link.last_worked_at(self) -> MonotonicTime { max(@last_acked_at, @last_vouched_at) }

// For how many milliseconds the far proxy hasn't been heard, if that's worth telling it.
pub fn Link.silence(self, now: MonotonicTime) -> Size? {
  silence = now - max(@last_heard_at, @last_acked_at)
  if silence > @ping_interval { silence.abs().ms() } else { none }
}

// Records that a packet came, and the milliseconds of silence that it told of.
pub fn Link.note_heard(edit self, number: Size, silence: Size?, now: MonotonicTime) {
  if number <= @highest_heard { return }
  @highest_heard = number
  @last_heard_at = now

  // A ping interval allows for a silence that was too short to tell. No fade explains one of six,
  // and then only acknowledgments count, or a growing queue would put off the news of a dead hop.
  far_silence = Duration.from_ms(silence else 0)
  @last_vouched_at = if far_silence > @ping_interval * 6 {
    @last_acked_at
  } else {
    max(@last_vouched_at, now - far_silence - @ping_interval)
  }
}

// Only recent packets are remembered.
pub fn Link.has_received(self, number: Size) -> Bool { @received.has(number) }

pub fn Link.note_received(edit self, number: Size, now: MonotonicTime) {
  require number < Size.largest()

  @received.add(Span { start: number, end: number + 1 })
  @received.keep_last_runs(max_received_runs)
  @lowest_unacked = min(number, @lowest_unacked else number)
  @unacked_count = min(@unacked_count + 1, packets_per_ack)
  @ack_at =
    min(@ack_at, if @unacked_count >= packets_per_ack { now } else { now + @feedback_delay() })
}

// The acknowledgments for the next packet, if any are owed. They start no later than the lowest one
// that's owed, and any room that's left repeats earlier ones, in case those were lost.
pub fn Link.acks(self) -> [Span] {
  claim result.size <= max_ack_runs and wire.is_rising(result)

  @received.runs[@first_run_to_ack()..].first_items(max_ack_runs)
}

pub fn Link.note_acks_sent(edit self) {
  if @lowest_unacked is none { return }

  first = @first_run_to_ack()
  @lowest_unacked = @received.runs.get(first + max_ack_runs)?.start
  @received.keep_last_runs(@received.runs.size - first)
  if @lowest_unacked is none {
    @unacked_count = 0
    @ack_at = MonotonicTime.distant_future()
  }
}

fn Link.first_run_to_ack(self) -> Size {
  lowest = @lowest_unacked else return @received.runs.size
  owed = @received.runs.partition_point(run => run.end <= lowest)
  min(owed, max(@received.runs.size - max_ack_runs, 0))
}

// acks have to be in rising order, and only of packets that were sent.
pub fn Link.note_acks(edit self, acks: [Span], now: MonotonicTime) {
  highest = (acks.last() else return).end - 1
  for run in acks {
    if run.end > @first_in_flight { @acked.add(run) }
  }

  if highest <= @highest_acked { return }

  @highest_acked = highest
  @last_acked_at = now
  @ping_at = now + @ping_interval

  // A packet that was given up for lost took at least this long. When the timeout is too short,
  // every packet is one of those, so they are all that there is to learn from.
  sent_at = @in_flight.get(highest - @first_in_flight)?.at else @earlier_sent_by
  @latest_round_trip = max(now - sent_at, 1us)
  @variation += ((@latest_round_trip - @round_trip).abs() - @variation) / 4
  @round_trip += (@latest_round_trip - @round_trip) / 8
  @backoff = 1
}

// What became of the oldest cargo, once that's known. Going strictly in order makes each packet
// cost the same however many are in flight.
pub fn Link.next_outcome(edit self, now: MonotonicTime) -> Outcome? {
  claim never panics
  claim every cargo in @cargoes() { (old self).cargoes().has(cargo) }
  claim if result is some(:arrived(cargo) | :lost(cargo)) { (old self).cargoes().has(cargo) }

  while @in_flight.first() is some(sent) {
    decreases @in_flight.size

    has_arrived = @acked.runs.first() is some(run) and run.start <= @first_in_flight
    if not has_arrived {
      if now < @loss_time(sent) { return none }
      if @first_in_flight > @highest_acked and @first_in_flight >= @first_since_backoff {
        @backoff = min(@backoff * 2, max_backoff)
        @first_since_backoff = @next_number()
      }
    }

    carried = sent.cargo
    @earlier_sent_by = sent.at
    @in_flight.pop_front()
    @first_in_flight += 1
    @acked.remove_before(@first_in_flight)
    if carried is some(cargo) {
      return if has_arrived { :arrived(cargo) } else { :lost(cargo) }
    }
  }

  none
}

// When the oldest packet in flight counts as lost. That's sooner if a later one has arrived.
fn Link.loss_time(self, oldest: Sent) -> MonotonicTime {
  if @first_in_flight > @highest_acked { return oldest.deadline }
  oldest.at + oldest.packet_time + max(@round_trip, @latest_round_trip) + @round_trip / 8
}

pub fn Link.next_loss_time(self) -> MonotonicTime {
  if @in_flight.first() is some(sent) { @loss_time(sent) } else { MonotonicTime.distant_future() }
}

// Pings tell a quiet hop from a dead one. Once one is due, they repeat without backing off, so that
// a hop that's only lossy gets dozens of chances to answer. A packet with cargo can't stand in for
// one, since the far proxy doesn't acknowledge what it can't take yet.
pub fn Link.next_ping_time(self) -> MonotonicTime {
  max(@ping_at, @last_ping_at + @repeat_interval())
}

pub fn Link.repeat_interval(self) -> Duration { min(@ping_interval / 8, @round_trip * 2) }

pub fn Link.next_ack_time(self) -> MonotonicTime { @ack_at }
