// Numbers a proxy's packets, acknowledges the far proxy's, and finds out which were lost.
//
// A number is never sent twice. What a lost packet carried goes out again in a new one, so each
// acknowledgment is a true sample of the round trip.
import ./ledger { Slot }
import ./spans { Span, Spans }
import ./wire { max_ack_runs }

// Few enough that several acknowledgments in a row cover each packet, even with heavy loss.
const packets_per_ack = 32

// Bounds the memory for acknowledgments that can't be sent fast enough. A packet that's forgotten
// is only sent again.
const max_received_runs = 1024

// The hop is ours alone, so backing off spares nobody. It only saves repeats while a round trip
// that was guessed too short is being learned, and more would delay the recovery from an outage.
const max_backoff = 4

type Backoff = Int where 1 <= it <= max_backoff

// What a packet carried for a flow. With a size of 0, that's just the flow's status.
pub data Cargo { slot: Slot, generation: Size, offset: Size, size: Size }
pub type Outcome = arrived(Cargo) | lost(Cargo)

type Sent { at: MonotonicTime, packet_time: Duration, deadline: MonotonicTime, cargo: Cargo? }

pub type Link {
  in_flight: Deque<Sent> = Deque(),
  first_in_flight: Size = 1,
  earlier_sent_by: MonotonicTime,  // No packet before first_in_flight was sent later than this.
  acked: Spans = Spans.new(),
  highest_acked: Size = 0,
  pub readonly round_trip: Duration,
  latest_round_trip: Duration,
  variation: Duration,
  far_packet_time: Duration = 0s,  // The longest that a recent packet took to transmit.
  far_packet_expiry: MonotonicTime = MonotonicTime.distant_past(),
  backoff: Backoff = 1,
  first_since_backoff: Size = 1,
  received: Spans = Spans.new(),
  unacked_count: Size = 0,
  lowest_unacked: Size? = none,
  ack_at: MonotonicTime = MonotonicTime.distant_future(),
}
  claim @first_in_flight + @in_flight.size <= Size.largest()

// What each packet in flight carries.
pub spec fn Link.cargoes(self) -> [Cargo?] { @in_flight.items().map(sent => sent.cargo) }

pub fn Link.new(now: MonotonicTime, round_trip: Duration) -> Link {
  Link {
    earlier_sent_by: now,
    round_trip,
    latest_round_trip: round_trip,
    variation: round_trip / 8,
  }
}

// How long feedback may wait, so that one packet can carry more of it.
pub fn Link.feedback_delay(self) -> Duration { @round_trip / 16 }

pub fn Link.next_number(self) -> Size { @first_in_flight + @in_flight.size }

// Records that the packet with the next number was sent, and how long it takes to transmit. A ping
// has no cargo. `leeway` is added to its timeout.
pub fn Link.note_sent(
  edit self,
  now: MonotonicTime,
  cargo: Cargo?,
  packet_time: Duration,
  leeway: Duration,
) {
  claim @cargoes() == (old self).cargoes() + [cargo]

  if @next_number() == Size.largest() { too_many_packets() }
  timeout = (@round_trip + max(@variation * 4, @round_trip / 4)) * @backoff

  // The round trip may have been measured on short packets. This one's acknowledgment can just miss
  // a long packet, and then cross in another.
  deadline = now + timeout + packet_time + @far_packet_time * 2 + leeway
  @in_flight.push_back(Sent { at: now, packet_time, deadline, cargo })
}

pub fn too_many_packets() -> never { panic("a proxy can't send over 2^56 packets in one pairing") }

// Records how long a packet from the far proxy took to transmit. A long one is forgotten after
// eight times that, so that a key that's lost on a quiet hop is sent again promptly.
pub fn Link.note_far_packet(edit self, packet_time: Duration, now: MonotonicTime) {
  if packet_time < @far_packet_time and now < @far_packet_expiry { return }
  @far_packet_time = packet_time
  @far_packet_expiry = now + packet_time * 8
}

// Only recent packets are remembered.
pub fn Link.has_received(self, number: Size) -> Bool { @received.has(number) }

pub fn Link.note_received(edit self, number: Size, now: MonotonicTime) {
  require number < Size.largest()

  @received.add(Span { start: number, end: number + 1 })
  @received.keep_last_runs(max_received_runs)
  @lowest_unacked = min(number, @lowest_unacked else number)
  @unacked_count = min(@unacked_count + 1, packets_per_ack)
  @ack_at =
    min(@ack_at, if @unacked_count >= packets_per_ack { now } else { now + @feedback_delay() })
}

// The acknowledgments for the next packet, if any are owed. They start no later than the lowest one
// that's owed, and any room that's left repeats earlier ones, in case those were lost.
pub fn Link.acks(self) -> [Span] {
  claim result.size <= max_ack_runs and wire.is_rising(result)

  @received.runs[@first_run_to_ack()..].first_items(max_ack_runs)
}

pub fn Link.note_acks_sent(edit self) {
  if @lowest_unacked is none { return }

  first = @first_run_to_ack()
  @lowest_unacked = @received.runs.get(first + max_ack_runs)?.start
  @received.keep_last_runs(@received.runs.size - first)
  if @lowest_unacked is none {
    @unacked_count = 0
    @ack_at = MonotonicTime.distant_future()
  }
}

fn Link.first_run_to_ack(self) -> Size {
  lowest = @lowest_unacked else return @received.runs.size
  owed = @received.runs.partition_point(run => run.end <= lowest)
  min(owed, max(@received.runs.size - max_ack_runs, 0))
}

// acks have to be in rising order, and only of packets that were sent. Returns whether they cover a
// later packet than any before.
pub fn Link.note_acks(edit self, acks: [Span], now: MonotonicTime) -> Bool {
  highest = (acks.last() else return false).end - 1
  for run in acks {
    if run.end > @first_in_flight { @acked.add(run) }
  }

  if highest <= @highest_acked { return false }

  @highest_acked = highest

  // A packet that was given up for lost took at least this long. When the timeout is too short,
  // every packet is one of those, so they are all that there is to learn from.
  sent_at = @in_flight.get(highest - @first_in_flight)?.at else @earlier_sent_by
  @latest_round_trip = max(now - sent_at, 1us)
  @variation += ((@latest_round_trip - @round_trip).abs() - @variation) / 4
  @round_trip += (@latest_round_trip - @round_trip) / 8
  @backoff = 1
  true
}

// What became of the oldest cargo, once that's known. Going strictly in order makes each packet
// cost the same however many are in flight.
pub fn Link.next_outcome(edit self, now: MonotonicTime) -> Outcome? {
  claim never panics
  claim every cargo in @cargoes() { (old self).cargoes().has(cargo) }
  claim if result is some(:arrived(cargo) | :lost(cargo)) { (old self).cargoes().has(cargo) }

  while @in_flight.first() is some(sent) {
    decreases @in_flight.size

    has_arrived = @acked.runs.first() is some(run) and run.start <= @first_in_flight
    if not has_arrived {
      if now < @loss_time(sent) { return none }
      if @first_in_flight > @highest_acked and @first_in_flight >= @first_since_backoff {
        @backoff = min(@backoff * 2, max_backoff)
        @first_since_backoff = @next_number()
      }
    }

    carried = sent.cargo
    @earlier_sent_by = sent.at
    @in_flight.pop_front()
    @first_in_flight += 1
    @acked.remove_before(@first_in_flight)
    if carried is some(cargo) {
      return if has_arrived { :arrived(cargo) } else { :lost(cargo) }
    }
  }

  none
}

// When the oldest packet in flight counts as lost. That's sooner if a later one has arrived.
fn Link.loss_time(self, oldest: Sent) -> MonotonicTime {
  if @first_in_flight > @highest_acked { return oldest.deadline }
  oldest.at + oldest.packet_time + max(@round_trip, @latest_round_trip) + @round_trip / 8
}

pub fn Link.next_loss_time(self) -> MonotonicTime {
  if @in_flight.first() is some(sent) { @loss_time(sent) } else { MonotonicTime.distant_future() }
}

pub fn Link.next_ack_time(self) -> MonotonicTime { @ack_at }
