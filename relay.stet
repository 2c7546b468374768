// The side of a proxy that faces the hop.
part of splitproxy

// The most payload in a packet that more acknowledgments are waiting behind. On a thin link, full
// packets are too few to carry all those of a lossy download.
const short_payload = 32

// What a packet is sent for, unless it's a greeting. Each also has any acknowledgments that are
// owed.
type Purpose = turn(Turn) | filler | ping | acks_only

// Takes in a packet from the far proxy. After a failure, just carry on with the next.
pub fn Proxy.receive_packet(edit self, bytes: [u8], now: MonotonicTime) fails BadPacket {
  claim never panics except [ledger.stream_is_too_long, too_many_flows_ever]

  // It only lets go of bytes that the packet says were delivered, and only confirms a close if the
  // packet does, and says that every byte was delivered.
  claim every flow: FlowId {
    if (old self).has(flow) and @has_confirmed_more(old self, flow) {
      wire.decode(bytes, @receive_seed) returns packet
        and (old self).status_in(packet, flow) is some(status)
        and @has_followed(old self, flow, status)
    }
  }

  // A packet that isn't refused has its effect.
  claim every flow: FlowId {
    if succeeds and (old self).is_live(flow) and wire.decode(bytes, @receive_seed) returns packet {
      if (old self).status_in(packet, flow) is some(status) {
        @has_followed(old self, flow, status)
      }
    }
  }

  // Flows only cross the hop in a mutual pairing, and none outlives one. Nothing else ends it.
  claim if (old self).is_moved_by(bytes) {
    @pairing.ticket == (old @pairing).spare() and if old @pairing.is_mutual { @has_cut_off_flows() }
  } else {
    @pairing.continues(old @pairing)
  }

  // A packet for any other pairing opens no flow, and changes none.
  claim if wire.decode(bytes, @receive_seed) returns packet
      and not (old @pairing).is_own(packet.head.to) {
    identical(self, Proxy { ..old self, now: @now })
  }

  // A receiver is only given what the packet has for its flow.
  claim every flow: FlowId {
    if @is_live(flow) and not @has_same_arrivals(old self, flow) {
      wire.decode(bytes, @receive_seed) returns packet
        and @pairing.is_own(packet.head.to)
        and @pairing.is_mutual
        and packet.segment is some(segment)
        and @has_arrivals_from(old self, flow, segment)
    }
  }

  // It only aborts a flow if the packet says that it failed, or that the far proxy has restarted.
  claim every flow: FlowId {
    if (old self).is_live(flow) and @failure(flow) is some(failure) {
      (failure is :proxy_restarted and (old self).is_moved_by(bytes) and old @pairing.is_mutual)
        or (wire.decode(bytes, @receive_seed) returns packet
          and (old self).status_in(packet, flow) is some(status)
          and status.failure == failure)
    }
  }

  @now = max(@now, now)
  if wire.is_greeting(bytes) {
    return @take_greeting(wire.decode_greeting(bytes, @receive_seed))
  }

  packet = wire.decode(bytes, @receive_seed)
  Head { to, number, silence, receipt, acks } = packet.head
  if Size.of(number + 1) is none { fail :malformed }

  // This was meant for an earlier pairing, or for another proxy.
  if not @pairing.accept(to) { return }

  if acks.last() is some(run) and run.end > @link.next_number() { fail :malformed }
  if receipt is some(given) and given.number >= @link.next_number() { fail :malformed }
  is_taken = if packet.segment is some(segment) { @take_segment(segment) } else { true }
  packet_time = @far_packet_time(bytes)
  @link.note_far_packet(packet_time, @now)
  @silence_watch.note_heard(number, silence, @now)
  if @link.note_acks(acks, @now) { @silence_watch.note_acked(@now) }
  if receipt is some(given) { @gauge.take_receipt(given, @now) }
  if not @link.has_received(number) { @arrivals.note(number, bytes.size, @now, packet_time) }
  if is_taken and number != 0 { @link.note_received(number, @now) }
}

// Runs the timers, and then replaces `packet` with the next one to send, if one is due. After any
// other calls, call this until it returns false.
pub fn Proxy.next_packet(edit self, now: MonotonicTime, edit packet: List<u8>) -> Bool {
  claim never panics except [link.too_many_packets]
  claim if result { packet.size <= @settings.packet_size }

  // The far proxy can decode the packet, and all that it says of a flow is true.
  claim if result {
    if wire.is_greeting(packet) {
      wire.decode_greeting(packet, @send_seed) returns sent and @pairing.stands_by(sent)
    } else {
      wire.decode(packet, @send_seed) returns sent and @tells_truth(sent)
    }
  }

  // Each packet waits until those before it have had their time at the set rate.
  claim if result {
    turn_end = max(old @pacer.ready_at, @now - 4ms) + 1s * packet.size / @set_rate()
    @now >= old @pacer.ready_at and turn_end <= @pacer.ready_at <= turn_end + 1us
  } else {
    identical(@pacer, old @pacer)
  }

  // It never stops. A packet holds the flows back for at most eight times its time at the floor.
  claim @gauge.hold_end() <= (old @gauge).hold_end()
    or (result and @gauge.hold_end() <= @now + 1s * packet.size / @gauge.bounds.floor * 8 + 1us)
  claim if not result and @has_flows_waiting() { @now < @hold_end() }

  // It only aborts a flow if for give_up_after nothing has been acknowledged, and no packet has
  // shown that the far proxy was hearing this one.
  claim every flow: FlowId {
    if (old self).is_live(flow) and @failure(flow) is some(failure) {
      failure is :hop_down
        and @now >= (old @silence_watch).last_worked_at() + @settings.give_up_after
    }
  }

  @now = max(@now, now)
  @run_timers()
  if @now < @ready_time() { return false }

  if @next_greeting() is some(greeting) {
    wire.write_greeting(edit packet, greeting, @send_seed)
  } else {
    purpose = @next_purpose() else return false
    number = if purpose is :acks_only { 0 } else { @link.next_number() }
    cargo = @write_packet(number, purpose, edit packet)
    if number != 0 {
      @link.note_sent(@now, cargo, @gauge.airtime(packet.size), @gauge.leeway())
    }

    if purpose is :ping | :filler { @silence_watch.note_ping(@now) }
    @gauge.note_sent(number, u16(packet.size), is_for_flow: purpose is :turn(_), @now)
  }

  @pacer.note_sent(u16(packet.size), @now)
  true
}

// When to call next_packet again, if nothing else happens first.
pub fn Proxy.next_wake(self) -> MonotonicTime {
  claim never panics
  claim if @has_flows_waiting() { result <= max(@now, @hold_end()) }

  send_at = if @pairing.owes_greeting() { @now } else { min(@send_time(), @next_greeting_time()) }
  timeout_at = min(@link.next_loss_time(), @silence_watch.give_up_time())
  var wake = min(max(send_at, @ready_time()), timeout_at)
  if not @unreported.is_empty() { wake = min(wake, @report_at) }
  max(wake, @now)
}

// How long a packet from the far proxy takes to transmit, unless its direction has faded.
fn Proxy.far_packet_time(self, packet: [u8]) -> Duration {
  1s * packet.size / @settings.rate_from(@end.other())
}

// When the hop has room for another packet.
fn Proxy.ready_time(self) -> MonotonicTime { max(@pacer.ready_at, @gauge.ready_at()) }

// When the next packet is due, other than a greeting. They all wait until the pairing is mutual, so
// that one which comes to nothing has cost no flow.
fn Proxy.send_time(self) -> MonotonicTime {
  if not @pairing.is_mutual { return MonotonicTime.distant_future() }
  segment_time = min(@turn_time(), @gauge.filler_time(@now))
  min(segment_time, min(@link.next_ack_time(), @ping_time()))
}

fn Proxy.ping_time(self) -> MonotonicTime { @silence_watch.next_ping_time(@link.round_trip) }

fn Proxy.turn_time(self) -> MonotonicTime {
  if @turns.is_empty() { MonotonicTime.distant_future() } else { @gauge.flows_ready_at() }
}

fn Proxy.next_greeting_time(self) -> MonotonicTime {
  if not @pairing.is_seeking(@is_hop_down()) { return MonotonicTime.distant_future() }

  // A fade can't be noticed yet, and each direction carries greetings and the answers to the
  // other's. If those outran it, the handshake would wait behind them.
  floor = min(@gauge.bounds.floor, @settings.bounds_from(@end.other()).floor)
  interval = @silence_watch.repeat_interval(@link.round_trip)
  @pairing.last_greeted_at + max(interval, 2s * wire.greeting_size / floor)
}

// If this ends a mutual pairing, the far proxy has lost its bytes and knows none of our flows.
fn Proxy.take_greeting(edit self, greeting: Greeting) {
  spec is_new = greeting.to == (old @pairing).spare()

  claim never panics
  claim if is_new { @pairing.ticket == greeting.to } else { @pairing.continues(old @pairing) }
  claim if is_new and old @pairing.is_mutual {
    @only_aborted(old self, :proxy_restarted) and @has_cut_off_flows()
  } else {
    identical(@flows, old @flows) and identical(@ledger, old @ledger)
  }

  (ticket, was_mutual) = (@pairing.ticket, @pairing.is_mutual)
  @pairing.hear(greeting)
  if @pairing.ticket == ticket { return }

  @link = Link.new(@now, @settings.round_trip)
  @silence_watch = SilenceWatch.new(@settings.give_up_after, @now)
  @gauge.start_over(@now)
  @arrivals = Arrivals.new(@now, @settings.rate_from(@end))
  if was_mutual {
    @fail_every_flow(:proxy_restarted)
    for slot in 0..@flows.size {
      @flows[slot].generation = 0
      @flows[slot].is_far_retired = true
      @vacate_if_free(Slot(slot))
    }
  }
}

fn Proxy.fail_every_flow(edit self, failure: Failure) {
  claim never panics
  claim @only_aborted(old self, failure)

  // A flow that's left has already closed cleanly in both directions.
  claim every flow in @flows { not flow.is_live() or flow.is_complete() }

  for slot in 0..@flows.size { @fail_flow(Slot(slot), failure) }
}

fn Proxy.run_timers(edit self) {
  claim never panics
  claim @only_aborted(
    old self,
    if @now >= (old @silence_watch).give_up_time() { Failure.hop_down } else { none },
  )

  if @now >= @silence_watch.give_up_time() {
    @silence_watch.give_up(@now)
    @fail_every_flow(:hop_down)
  }

  if @now >= @next_greeting_time() { @pairing.greet(@now) }

  while @link.next_outcome(@now) is some(outcome) {
    invariant every carried in @link.cargoes() {
      if carried is some(cargo) { was_sent(cargo, @flows) }
    }

    :arrived(cargo) | :lost(cargo) = outcome
    edit flow = @flows[cargo.slot]
    if flow.generation != cargo.generation { continue }
    match outcome {
      :arrived(_) => flow.is_known_far = true
      :lost(_) => {
        flow.outgoing.note_lost(cargo.offset, cargo.size)
        @send_status(cargo.slot)
      }
    }
  }

  // Deliveries are reported in batches, or a download's reports would fill a slow uplink.
  if @now >= @report_at and not @unreported.is_empty() {
    @report_at = @now + @link.feedback_delay()
    while @unreported.pop() is some(slot) {
      if @flows[slot].reported_delivered < @flows[slot].incoming.delivered { @send_status(slot) }
    }
  }
}

fn Proxy.next_greeting(edit self) -> Greeting? {
  if not @pairing.owes_greeting() { return none }
  are_others_waiting = @now >= @send_time()
  @pairing.next_greeting(@now, are_others_waiting, @gauge.airtime(wire.greeting_size))
}

// The most pressing thing that's due. A ping doesn't wait for the flows, but filler serves as one.
inline fn Proxy.next_purpose(edit self) -> Purpose? {
  if not @pairing.is_mutual { return none }
  if @now >= @ping_time() {
    return if @is_filler_due() { :filler } else { :ping }
  }

  if @next_turn() is some(turn) { return :turn(turn) }
  if @is_filler_due() { return :filler }
  if @now >= @link.next_ack_time() { :acks_only } else { none }
}

fn Proxy.next_turn(edit self) -> Turn? {
  if @now < @turn_time() { return none }
  @turns.next(
    @now,
    @gauge.rate,
    slot => @flows[slot].waiting(),
    slot => @flows[slot].has_new_status,
  )
}

fn Proxy.is_filler_due(self) -> Bool { @now >= @gauge.filler_time(@now) }

// Replaces `packet` with one for this purpose, and returns what it carries for a flow.
fn Proxy.write_packet(edit self, number: Size, purpose: Purpose, edit packet: List<u8>) -> Cargo? {
  proved require @pairing.is_mutual and if purpose is :turn(turn) { turn.slot < @flows.size }
  claim never panics
  claim packet.size <= @settings.packet_size
  claim if result is some(cargo) { was_sent(cargo, @flows) }
  claim wire.decode(packet, @send_seed) returns sent and @tells_truth(sent)
  claim @only_aborted(old self, none)

  packet.clear()
  head = Head {
    to: @pairing.far_tag(),
    number,
    silence: @silence_watch.report(@now),
    receipt: @arrivals.take_receipt(@now),
    acks: copy @link.acks(),
  }

  wire.put_head(edit packet, head)
  @link.note_acks_sent()
  var cargo: Cargo? = none
  match purpose {
    :turn(turn) => cargo = @put_segment(turn, edit packet)
    :filler => @put_filler(edit packet)
    :ping | :acks_only => {}
  }

  spec body = packet
  wire.seal(edit packet, @send_seed, head.to.folded)
  proof wire.reads_back(packet, body, @send_seed, head)
  cargo
}

fn Proxy.put_filler(self, edit packet: List<u8>) {
  proved require packet.size <= wire.max_head_size
  claim never panics
  claim packet.size + wire.checksum_size <= @settings.packet_size
  claim any segment: Segment {
    wire.is_sendable_segment(segment)
      and packet == old packet + wire.segment_bytes(segment)
      and segment.is_filler()
  }

  status = wire.filler_status
  wire.put_segment(edit packet, status, destination: none, offset: 0)
  spec payload_start = packet.size

  room = @settings.packet_size - wire.checksum_size - packet.size
  packet.grow_by(min(@gauge.filler_size(@now), room), 0)
  spec sent = Segment { status, destination: none, offset: 0, payload: packet[payload_start..] }
  prove wire.is_sendable_segment(sent)
    and packet == old packet + wire.segment_bytes(sent)
    and sent.is_filler()
}

// Adds a flow's status to a packet, and as many of its bytes as fit, if the turn is for those too.
fn Proxy.put_segment(edit self, turn: Turn, edit packet: List<u8>) -> Cargo {
  proved require turn.slot < @flows.size and packet.size <= wire.max_head_size
  claim never panics
  claim packet.size + wire.checksum_size <= @settings.packet_size
  claim was_sent(result, @flows)
  claim any segment: Segment {
    wire.is_sendable_segment(segment)
      and packet == old packet + wire.segment_bytes(segment)
      and @is_true(segment)
  }

  slot = turn.slot
  edit flow = @flows[slot]
  account = @ledger.accounts[slot]
  status = Status {
    slot,
    generation: flow.generation,
    delivered: flow.incoming.delivered,
    end: if account.state is :closing { account.acknowledged } else { none },
    confirms_end: flow.incoming.has_ended,
    failure: flow.failure,
    is_retired: flow.is_retired,
  }

  flow.has_new_status = false
  flow.reported_delivered = status.delivered

  // Any packet may be the first to arrive, so each can open the flow until one is known to have.
  destination: [u8]? = if flow.is_known_far { none } else { flow.destination[..] }
  span = flow.outgoing.next_span()
  offset = span?.start else 0
  wire.put_segment(edit packet, status, destination, offset)
  spec payload_start = packet.size

  var room = @settings.packet_size - wire.checksum_size - packet.size
  if @now >= @link.next_ack_time() { room = min(room, short_payload) }
  size = if turn.is_status_only { 0 } else { min(span?.size() else 0, room) }
  if size > 0 { flow.outgoing.send(@pool, size, edit packet) }
  spec sent = Segment { status, destination, offset, payload: packet[payload_start..] }
  prove wire.is_sendable_segment(sent)
    and packet == old packet + wire.segment_bytes(sent)
    and @is_true(sent)
  Cargo { slot, generation: status.generation, offset, size }
}

// Returns false if the segment can't be taken yet. Its packet then isn't acknowledged, so it will
// come again.
fn Proxy.take_segment(edit self, segment: Segment) -> Bool fails BadPacket {
  proved require wire.is_sendable_segment(segment)
  claim never panics except [ledger.stream_is_too_long, too_many_flows_ever]
  claim every flow: FlowId {
    if succeeds and (old self).is_live(flow) and (old self).is_about(segment.status, flow) {
      @has_followed(old self, flow, segment.status)
    } else {
      not ((old self).has(flow) and @has_moved(old self, flow))
    }
  }

  claim every flow: FlowId {
    if @is_live(flow) {
      @has_same_arrivals(old self, flow) or @has_arrivals_from(old self, flow, segment)
    }
  }

  if segment.is_filler() { return true }

  Status { slot, generation, .. } = segment.status
  if slot >= @flows.size or generation == 0 { fail :malformed }
  if generation > @flows[slot].generation {
    destination = segment.destination else fail :malformed
    if @opens_in(slot) { fail :malformed }

    // The host hasn't yet heard that a restart aborted the slot's last flow.
    if not @flows[slot].is_retired { return false }

    @start_flow(slot, generation, destination)
    @changed.add(slot)
  }

  generation < @flows[slot].generation or @update_flow(segment)
}

// Takes a segment for the flow that's now in its slot.
fn Proxy.update_flow(edit self, segment: Segment) -> Bool fails BadPacket {
  proved require @flows.get(segment.status.slot) is some(found)
    and found.generation == segment.status.generation
    and found.generation != 0
  proved require wire.is_sendable_segment(segment)
  claim never panics except [ledger.stream_is_too_long]
  claim @only_changed_slot(old self, segment.status.slot)
  claim every flow: FlowId {
    if succeeds and (old self).is_live(flow) and flow.slot == segment.status.slot {
      @has_followed(old self, flow, segment.status)
    } else {
      not ((old self).has(flow) and @has_moved(old self, flow))
    }
  }

  claim every flow: FlowId {
    if @is_live(flow) {
      @has_same_arrivals(old self, flow) or @has_arrivals_from(old self, flow, segment)
    }
  }

  Status { slot, end, is_retired, .. } = segment.status
  if not @flows[slot].incoming.agrees_with(segment.offset + segment.payload.size, end) {
    fail :malformed
  }

  if @flows[slot].is_live() { @take_status(segment.status) }
  @flows[slot].is_known_far = true
  if is_retired {
    @flows[slot].is_far_retired = true
    @vacate_if_free(slot)
  }

  not @flows[slot].is_live() or @take_payload(segment)
}

fn Proxy.take_status(edit self, status: Status) fails BadPacket {
  proved require status.slot < @flows.size and @flows[status.slot].is_live()
  proved require @flows[status.slot].incoming.agrees_with(0, status.end)
  spec known_end = (old @flows)[status.slot].incoming.end

  claim never panics except [ledger.stream_is_too_long]
  claim @only_changed_slot(old self, status.slot)
  claim @flows[status.slot].incoming.end
    == if succeeds { known_end else status.end } else { known_end }
  claim @flows[status.slot].generation == (old @flows)[status.slot].generation

  claim every flow: FlowId {
    if succeeds and (old self).is_live(flow) and flow.slot == status.slot {
      @has_followed(old self, flow, status)
    } else {
      not ((old self).has(flow) and @has_moved(old self, flow))
    }
  }

  claim every flow: FlowId {
    every offset: Size {
      if @is_live(flow) { @arrived(flow, offset) == (old self).arrived(flow, offset) }
    }
  }

  slot = status.slot
  edit flow = @flows[slot]
  before = @ledger.accounts[slot]
  if status.delivered > flow.outgoing.sent { fail :malformed }
  if status.confirms_end and (before.state is :open or status.delivered != before.acknowledged) {
    fail :malformed
  }

  if status.delivered > before.confirmed {
    flow.drain.record(status.delivered - before.confirmed, @now, @link.round_trip)
    flow.outgoing.confirm(edit @pool, status.delivered)
    @ledger.confirm(slot, status.delivered, flow.drain.per_round(@now, @link.round_trip))
    after = @ledger.accounts[slot]
    if after.promised > before.promised or (flow.may_await_writable and after.window() > 0) {
      flow.may_await_writable = false
      flow.became_writable = true
      @changed.add(slot)
    }
  }

  if status.confirms_end { @ledger.confirm_close(slot) }
  if @ledger.accounts[slot].state is :closed and not flow.is_close_confirmed {
    flow.is_close_confirmed = true
    flow.became_confirmed = true
    @changed.add(slot)
  }

  if status.end is some(end) and flow.incoming.end is none {
    flow.incoming.set_end(end)
    @changed.add(slot)
  }

  if status.failure is some(failure) { @fail_flow(slot, failure) }
}

fn Proxy.take_payload(edit self, segment: Segment) -> Bool {
  proved require @flows.get(segment.status.slot) is some(found)
    and found.is_live()
    and found.generation == segment.status.generation
    and found.generation != 0
    and segment.offset + segment.payload.size <= (found.incoming.end else Size.largest())
  claim never panics
  claim @only_changed_slot(old self, segment.status.slot) and @only_aborted(old self, none)

  claim every flow: FlowId {
    if @is_live(flow) {
      @has_same_arrivals(old self, flow) or @has_arrivals_from(old self, flow, segment)
    }
  }

  edit flow = @flows[segment.status.slot]
  received = flow.incoming.received
  if not flow.incoming.store(edit @pool, segment.offset, segment.payload) { return false }
  if flow.incoming.received > received {
    flow.became_readable = true
    @changed.add(segment.status.slot)
  }

  true
}
