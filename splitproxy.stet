// A pair of proxies that answer senders locally, and carry their bytes over one long satellite hop.
//
// A Proxy does no input or output, and reads no clock. Its host passes it the bytes of local
// connections by the calls in this file, and packets from the hop by those in relay.stet.

pub module

part relay, rules

import ./core/flow as flows { Flow }
import ./core/gauge { Gauge }
import ./core/incoming { Incoming }
import ./core/ledger { Account, Ledger, Slot }
import ./core/link { Cargo, Link }
import ./core/outgoing { Outgoing }
import ./core/pacer { Pacer }
import ./core/pairing { Pairing }
import ./core/pool { Pool, block_size }
import ./core/receipts { Arrivals }
import ./core/silence_watch { SilenceWatch }
import ./core/slot_queue { SlotQueue }
import ./core/turns { Turn, Turns }
import ./core/wire { Greeting, Head, Packet, Segment, Status }
import ./settings as configuration

pub type Settings = configuration.Settings
pub type Rate = pacer.Rate
pub type PoolSize = configuration.PoolSize
pub type FlowCount = configuration.FlowCount
pub type WindowSize = configuration.WindowSize
pub type PacketSize = configuration.PacketSize
pub type BadSettings = configuration.BadSettings
pub type End = configuration.End
pub type BadPacket = wire.BadPacket
pub type Failure = wire.Failure
pub type Change = flows.Change

// Tells one run of a proxy from all others. `Random.bytes(16)` will do.
pub type RandomBytes = List<u8> where it.size >= 16

// Names a flow in the proxy that returned it. It never names a later one.
pub type FlowId { slot: Slot, serial: Size }

FlowId is Equal

pub data Event { flow: FlowId, change: Change }

pub type Refusal =
  | too_many_flows
  | hop_down
  | destination_too_long
  | flow_is_over
  | closed
  | not_received

Refusal is Shown {
  fn text(self) -> Text {
    match self {
      :too_many_flows => "this end already has max_flows flows"
      :hop_down => "the far proxy hasn't answered for give_up_after"
      :destination_too_long => "a destination can't be over {wire.max_destination_size} bytes"
      :flow_is_over => "the flow has finished or been aborted"
      :closed => "the flow was written to after it was closed"
      :not_received => "more bytes were marked as delivered than have been received"
    }
  }
}

// A proxy is unique because a copy would repeat the original's packet numbers.
pub unique type Proxy {
  settings: Settings,
  end: End,
  pairing: Pairing,
  send_seed: u32,
  receive_seed: u32,
  now: MonotonicTime,
  pool: Pool,
  ledger: Ledger,

  // The station opens flows in the first half of the slots, and the gateway in the second.
  flows: List<Flow>,
  last_serial: Size = 0,
  vacant: SlotQueue,
  changed: SlotQueue,     // Flows that may have an event for the host.
  unreported: SlotQueue,  // Flows that may have deliveries to report to the far proxy.
  report_at: MonotonicTime,
  turns: Turns,
  link: Link,
  silence_watch: SilenceWatch,
  pacer: Pacer,  // Keeps to the set rate, whatever the gauge believes.
  gauge: Gauge,
  arrivals: Arrivals,
}
  // These claims are written in the words of rules.stet. First, the ledger agrees with the flows.
  claim @flows.size == @ledger.accounts.size and @flows.size == 2 * @settings.max_flows
  claim @ledger.limits.min_window == @settings.min_window
  claim every slot in 0..@flows.size { matches(@flows[slot], @ledger.accounts[slot]) }

  // The pool really has the blocks that the ledger counts as free, and its memory has each live
  // flow's unconfirmed bytes. No block is lost, and none is added.
  claim @pool.room_for(:outgoing) == @ledger.free_blocks()
  claim every slot, flow in @flows { flow.is_in(@pool, slot) }
  claim @pool.used_blocks() == @flows.sum(flow => flow.blocks())
  claim every method { @pool.size() == (old @pool).size() }

  // What's reported lost can be sent again, because a slot's generation only rises.
  claim every carried in @link.cargoes() {
    if carried is some(cargo) { was_sent(cargo, @flows) }
  }
  claim every slot, flow in @flows {
    if (slot < @settings.max_flows) == (@end is :station) { flow.generation <= @last_serial }
  }

  // `open` only takes a slot of this end's, whose host has had the last flow's last event.
  claim @vacant.slots() == @flows.size
  claim every slot, is_vacant in @vacant.is_queued {
    if is_vacant {
      @flows[slot].is_retired and (slot < @settings.max_flows) == (@end is :station)
    }
  }

  claim @changed.slots() == @flows.size and @unreported.slots() == @flows.size
  claim @turns.slots() == @flows.size

  // Only `set_urgent` makes a flow urgent. The mark then stays until that takes it off or the flow
  // is over, and is never left for the slot's next flow.
  claim every slot in @turns.share.marked { slot < @flows.size and @flows[slot].is_live() }
  claim every method except [set_urgent] {
    every flow: FlowId {
      @is_urgent(flow) == ((old self).is_urgent(flow) and @is_live(flow))
    }
  }

  // The silence that's allowed is the one that was set.
  claim @silence_watch.give_up_after == @settings.give_up_after

  // Only sending moves the pacer, which always has the set rate.
  claim @pacer.rate == @set_rate() and @gauge.bounds.ceiling == @set_rate()
  claim every method except [next_packet] { identical(@pacer, old @pacer) }

  // Nor can any packet from the hop make the gauge hold the flows back for longer.
  claim @gauge.bounds.floor * 64 >= @set_rate()
  claim every method except [next_packet] { @gauge.hold_end() <= (old @gauge).hold_end() }

  // A flow isn't forgotten until its host has taken its last event, and its first failure stands.
  claim every method except [next_event] {
    every flow: FlowId {
      if (old self).has(flow) {
        @has(flow) and if (old self).is_aborted(flow) { @failure(flow) == (old self).failure(flow) }
      }
    }
  }

  // A promised window is never taken back, unless its flow is aborted. `write` and `close` say what
  // they do to their own flow's.
  claim every method except [write, close] {
    every flow: FlowId {
      @window(flow) >= (old self).window(flow) or @is_aborted(flow)
    }
  }

  // Only `write` adds to a flow's bytes, and nothing changes them.
  claim every method except [write] {
    every flow: FlowId {
      if @has(flow) {
        @written(flow) == if (old self).has(flow) { (old self).written(flow) } else { [] }
      }
    }
  }

  // Only `close` ends a sender's stream, and nothing opens it again.
  claim every method except [close] {
    every flow: FlowId {
      if @is_live(flow) { @is_closed(flow) == (old self).is_closed(flow) }
    }
  }

  // Only a packet confirms a sender's bytes or its close.
  claim every method except [receive_packet, take_segment, update_flow, take_status] {
    every flow: FlowId {
      if (old self).has(flow) {
        @is_close_confirmed(flow) == (old self).is_close_confirmed(flow)
          and if @is_live(flow) { @confirmed(flow) == (old self).confirmed(flow) }
      }
    }
  }

  claim every method {
    every flow: FlowId {
      if @has(flow) and not (old self).has(flow) { not @is_close_confirmed(flow) }
    }
  }

  // A byte only counts as delivered when the host says so, and a stream only as ended when the host
  // is told so.
  claim every method except [mark_delivered] {
    every flow: FlowId {
      if @has(flow) {
        @delivered(flow) == if (old self).has(flow) { (old self).delivered(flow) } else { 0 }
      }
    }
  }

  claim every method except [next_event] {
    every flow: FlowId {
      if @has(flow) {
        @has_ended(flow) == ((old self).has(flow) and (old self).has_ended(flow))
      }
    }
  }

  // Only a packet gives a receiver bytes or an end, and nothing else changes them.
  claim every method except [receive_packet, take_segment, update_flow, take_status, take_payload] {
    every flow: FlowId {
      if @is_live(flow) { @has_same_arrivals(old self, flow) }
    }
  }

  // Only a greeting ends a pairing.
  claim every method except [receive_packet, take_greeting] { @pairing.continues(old @pairing) }

  // Only three calls can abort a flow, and each says when it does.
  claim every pub method except [abort, receive_packet, next_packet] {
    every flow: FlowId { (old self).is_aborted(flow) or not @is_aborted(flow) }
  }

// Allocates the whole pool. `random` has to be fresh at each start, and nothing needs to be saved.
// If this proxy replaces another, drop the other's FlowIds, which could name this one's flows.
pub fn Proxy.new(settings: Settings, end: End, random: RandomBytes, now: MonotonicTime) -> Proxy
    fails BadSettings {
  claim never panics
  claim if succeeds { result.rate() == result.set_rate() }
  claim if succeeds { result.pool.size() <= settings.pool_size }
  claim if succeeds {
    every flow: FlowId { not result.is_urgent(flow) }
  }

  settings.check()
  slots = settings.slots()
  var proxy = Proxy {
    settings,
    end,
    pairing: Pairing.new(random),
    send_seed: settings.seed_from(end),
    receive_seed: settings.seed_from(end.other()),
    now,
    pool: Pool.new(settings.blocks_from(end), settings.blocks_from(end.other())),
    ledger: Ledger.new(slots, settings.limits_from(end)),
    flows: List.filled_by(slots, slot => Flow.unused(slot)),
    vacant: SlotQueue.new(slots),
    changed: SlotQueue.new(slots),
    unreported: SlotQueue.new(slots),
    report_at: now,
    turns: Turns.new(slots, u16(settings.packet_size)),
    link: Link.new(now, settings.round_trip),
    silence_watch: SilenceWatch.new(settings.give_up_after, now),
    pacer: Pacer.new(settings.rate_from(end)),
    gauge: Gauge.new(settings.bounds_from(end), settings.round_trip, now),
    arrivals: Arrivals.new(now, settings.rate_from(end)),
  }

  for slot in 0..slots {
    if proxy.opens_in(Slot(slot)) { proxy.vacant.add(Slot(slot)) }
  }

  proxy
}

// Opens a flow, which can be written to at once. The far host is given `destination` as it is.
pub fn Proxy.open(edit self, destination: [u8]) -> FlowId fails Refusal {
  claim never panics except [ledger.stream_is_too_long, too_many_flows_ever]

  claim if succeeds {
    not (old self).has(result) and @window(result) >= @settings.min_window
  }

  if destination.size > wire.max_destination_size { fail :destination_too_long }
  if @is_hop_down() { fail :hop_down }
  slot = @vacant.pop() else fail :too_many_flows
  @start_flow(slot, generation: @next_serial(), destination)
  @send_status(slot)
  FlowId { slot, serial: @last_serial }
}

// How many bytes the flow's sender is promised that `write` will accept.
pub fn Proxy.window(self, flow: FlowId) -> Size {
  claim never panics
  claim result
    == if @is_live(flow) { @ledger.accounts[flow.slot].promised - @written(flow).size } else { 0 }

  if @is_live(flow) { @ledger.accounts[flow.slot].window() } else { 0 }
}

// Takes responsibility for as many of the bytes as it can, and returns how many, which the host may
// acknowledge to the sender. If that isn't all of them, wait for :writable.
pub fn Proxy.write(edit self, flow: FlowId, bytes: [u8]) -> Size fails Refusal {
  claim never panics except [ledger.stream_is_too_long]
  claim succeeds == ((old self).is_live(flow) and not (old self).is_closed(flow))
  claim if (old self).window(flow) > 0 { succeeds }
  claim if succeeds {
    min(bytes.size, (old self).window(flow)) <= result <= bytes.size
  }

  claim if succeeds { @window(flow) >= (old self).window(flow) - result }
  claim if succeeds { @held(flow) == (old self).held(flow) + result }
  claim if succeeds { @written(flow) == (old self).written(flow) + bytes[..result] }
  claim if fails { identical(self, old self) }
  claim @only_changed(old self, flow)

  slot = @live_slot(flow)
  if @ledger.accounts[slot].state is not :open { fail :closed }

  // A window can reopen as it's written. The host can't see that, so whether it may now wait for
  // :writable goes by the window that it saw before the write.
  if bytes.size >= @ledger.accounts[slot].window() { @flows[slot].may_await_writable = true }

  drained = @flows[slot].drain.per_round(@now, @link.round_trip)
  var accepted: Size = 0
  while accepted < bytes.size and @ledger.accounts[slot].window() > 0 {
    invariant @ledger.accounts[slot].acknowledged
      == old @ledger.accounts[flow.slot].acknowledged + accepted
    invariant @ledger.accounts[slot].promised >= old @ledger.accounts[flow.slot].promised
    invariant @ledger.only_changed(old @ledger, slot)
    decreases bytes.size - accepted

    size = min(bytes.size - accepted, @ledger.accounts[slot].window())
    @ledger.acknowledge(slot, size, drained)
    accepted += size
  }

  if accepted > 0 {
    @flows[slot].outgoing.store(edit @pool, bytes[..accepted])

    // Whether the write is a message goes by the window after it, since only a sender whose window
    // stays shut is being held back.
    is_window_full = @ledger.accounts[slot].window() == 0
    @turns.note_write(slot, accepted, @flows[slot].outgoing.unsent(), is_window_full)
  }

  accepted
}

// Says that the sender has no more bytes. Don't tell it that the close is clean until
// :close_confirmed. The other direction stays open, and closing twice does no harm.
pub fn Proxy.close(edit self, flow: FlowId) fails Refusal {
  claim never panics except [ledger.stream_is_too_long]

  claim succeeds == (old self).is_live(flow)
  claim if succeeds { @is_closed(flow) and @held(flow) == (old self).held(flow) }
  claim @only_changed(old self, flow)

  slot = @live_slot(flow)
  if @ledger.accounts[slot].state is not :open { return }
  @ledger.close(slot)
  @flows[slot].became_writable = false
  @send_status(slot)
}

// Marks a flow as urgent, or takes the mark off. The bytes that this host writes to an urgent flow,
// even those that are already waiting, go ahead of ordinary transfers. The flow may be closed.
pub fn Proxy.set_urgent(edit self, flow: FlowId, is_urgent: Bool) fails Refusal {
  claim never panics

  claim if (old self).is_live(flow) {
    succeeds and @is_urgent(flow) == is_urgent
  } else {
    fails :flow_is_over and identical(self, old self)
  }

  claim every other: FlowId {
    other == flow or @is_urgent(other) == (old self).is_urgent(other)
  }

  // It touches no flow's bytes, window or state.
  claim identical(self, Proxy { ..old self, turns: @turns })

  slot = @live_slot(flow)
  if is_urgent { @turns.mark(slot) } else { @turns.unmark(slot) }
}

// Whether this host's mark is on the flow. One that's over isn't urgent.
pub fn Proxy.is_urgent(self, flow: FlowId) -> Bool {
  claim never panics
  claim if result { @has(flow) and not @is_aborted(flow) }

  @is_live(flow) and @turns.is_marked(flow.slot)
}

// Drops the flow's bytes in both directions, and tells both hosts why with :aborted. It does
// nothing if the flow is already over.
pub fn Proxy.abort(edit self, flow: FlowId, failure: Failure) {
  claim never panics

  claim if (old self).is_live(flow) and not (old @flows)[flow.slot].is_complete() {
    @failure(flow) == failure
  }

  claim @only_changed(old self, flow)

  if @is_live(flow) { @fail_flow(flow.slot, failure) }
}

// How many bytes are ready for the flow's receiver, and not yet marked as delivered.
pub fn Proxy.undelivered(self, flow: FlowId) -> Size {
  claim never panics

  if @is_live(flow) { @flows[flow.slot].incoming.unread() } else { 0 }
}

// Copies the undelivered bytes to `out`, and returns how many it copied. They stay in the proxy, so
// use `skip` to pass over any that are already on their way to the receiver.
pub fn Proxy.peek(self, flow: FlowId, edit out: [u8], skip: Size = 0) -> Size {
  claim never panics
  claim result == min(out.size, max(@undelivered(flow) - skip, 0))
  claim every at in 0..result {
    @arrived(flow, @delivered(flow) + skip + at) == some(out[at])
  }

  if @is_live(flow) { @flows[flow.slot].incoming.peek(@pool, skip, edit out) } else { 0 }
}

// Says that the real receiver has the next `size` bytes. Both proxies then let go of them, and the
// pace of these calls sets the sender's window.
pub fn Proxy.mark_delivered(edit self, flow: FlowId, size: Size) fails Refusal {
  claim never panics

  claim succeeds == ((old self).is_live(flow) and size <= (old self).undelivered(flow))
  claim if succeeds { @delivered(flow) == (old self).delivered(flow) + size }
  claim if fails { identical(self, old self) }
  claim @only_changed(old self, flow)

  slot = @live_slot(flow)
  if size > @flows[slot].incoming.unread() { fail :not_received }
  @flows[slot].incoming.deliver(edit @pool, size)
  @unreported.add(slot)
  if @flows[slot].incoming.end is not none { @changed.add(slot) }
}

// The next thing that has happened to a flow, if there is one.
pub fn Proxy.next_event(edit self) -> Event? {
  claim never panics

  // A close is only confirmed once a packet has confirmed it. The ledger then has it as closed,
  // with no byte held, unless the flow has failed since.
  claim if result is some(Event { flow, change: :close_confirmed | :finished }) {
    (old self).is_close_confirmed(flow)
      and (@is_aborted(flow) or (old @ledger).accounts[flow.slot].state is :closed)
      and (old self).held(flow) == 0
  }

  // A stream ends just when the host is told so, and the receiver then has all of it.
  claim every flow: FlowId {
    if (old self).has(flow) {
      is_told = result is some(event) and event.flow == flow and event.change is :ended
      @has_ended(flow) == ((old self).has_ended(flow) or is_told)
        and if is_told { @flows[flow.slot].incoming.end == some(@delivered(flow)) }
    }
  }

  // A flow's last event says how it really ended.
  claim every flow: FlowId {
    if (old self).has(flow) and not @has(flow) {
      result is some(event)
        and event.flow == flow
        and event.change == last_change((old self).failure(flow))
    }
  }

  // An aborted flow never looks cleanly ended.
  claim if result is some(event) {
    (old self).has(event.flow)
      and if (old self).is_aborted(event.flow) { event.change is not :ended | :finished }
  }

  while @changed.pop() is some(slot) {
    invariant @only_aborted(old self, none)

    change = @flows[slot].take_change() else continue
    @changed.add(slot)
    if @flows[slot].is_retired {
      release_space(slot, edit @flows[slot], edit @pool, edit @ledger)
      @turns.unmark(slot)
      @vacate_if_free(slot)
    }

    if change is :ended | :finished | :aborted(_) { @send_status(slot) }
    return Event { flow: FlowId { slot, serial: @flows[slot].serial }, change }
  }

  none
}

// How many of the sender's bytes the proxy has acknowledged and is still keeping.
pub fn Proxy.held(self, flow: FlowId) -> Size {
  claim never panics
  claim if @is_live(flow) { result == @written(flow).size - @confirmed(flow) }

  if @is_live(flow) { @ledger.accounts[flow.slot].held() } else { 0 }
}

// The total of the local senders' windows.
pub fn Proxy.promised(self) -> Int {
  claim never panics
  claim result == @ledger.accounts.sum(account => account.promised - account.acknowledged)

  @ledger.promised()
}

// How many more bytes the pool has room for, from local senders.
pub fn Proxy.free_space(self) -> Int {
  claim never panics
  claim result >= @promised()
  claim result
    == @pool.room_for(:outgoing) * block_size + @ledger.accounts.sum(account => account.spare())

  @ledger.free_space()
}

// How much of the pool holds bytes, for either direction, in whole blocks.
pub fn Proxy.used_space(self) -> Int {
  claim never panics
  claim result == @flows.sum(flow => flow.blocks()) * block_size

  @pool.used_space()
}

// Whether the far proxy has stopped answering. The proxy keeps trying, and recovers by itself.
pub fn Proxy.is_hop_down(self) -> Bool { @silence_watch.is_hop_down() }

// The bytes a second that the proxy takes its own direction of the hop to carry now. That's the set
// rate, unless it has found a fade.
pub fn Proxy.rate(self) -> Rate {
  claim 1 <= result <= @set_rate()

  @gauge.rate
}

fn Proxy.is_live(self, flow: FlowId) -> Bool {
  claim result == (@has(flow) and not @is_aborted(flow))

  @flows.get(flow.slot) is some(found) and found.serial == flow.serial and found.is_live()
}

fn Proxy.live_slot(self, flow: FlowId) -> Slot fails Refusal {
  if not @is_live(flow) { fail :flow_is_over }
  flow.slot
}

fn Proxy.opens_in(self, slot: Slot) -> Bool { (slot < @settings.max_flows) == (@end is :station) }

fn Proxy.start_flow(edit self, slot: Slot, generation: Size, destination: [u8]) {
  proved require slot < @flows.size and generation > @flows[slot].generation
  proved require if @opens_in(slot) { generation == @last_serial + 1 }
  proved require destination.size <= wire.max_destination_size
  proved require slot < @flows.size and @flows[slot].is_retired and not @vacant.is_queued[slot]
  claim never panics except [ledger.stream_is_too_long, too_many_flows_ever]
  claim @only_changed_slot(old self, slot)

  @last_serial = @next_serial()
  is_from_far = not @opens_in(slot)
  @flows[slot] = Flow {
    serial: @last_serial,
    generation,
    destination: copy destination,
    outgoing: Outgoing.new(slot),
    incoming: Incoming.new(slot),
    is_known_far: is_from_far,
    is_new: is_from_far,
  }

  @ledger.open(slot)
}

fn Proxy.next_serial(self) -> Size { Size.of(@last_serial + 1) else too_many_flows_ever() }

fn too_many_flows_ever() -> never { panic("a proxy can't carry over 2^56 flows in one run") }

// The first failure stands, and one that comes after both clean closes has nothing left to spoil.
fn Proxy.fail_flow(edit self, slot: Slot, failure: Failure) {
  proved require slot < @flows.size
  claim never panics
  claim @only_changed_slot(old self, slot) and @only_aborted(old self, failure)
  claim not @flows[slot].is_live() or @flows[slot].is_complete()

  if not @flows[slot].is_live() or @flows[slot].is_complete() { return }
  @flows[slot].failure = failure
  release_space(slot, edit @flows[slot], edit @pool, edit @ledger)
  @turns.unmark(slot)
  @send_status(slot)
  @changed.add(slot)
}

// This isn't a method, since the proxy's claims don't hold until it has returned.
fn release_space(slot: Slot, edit flow: Flow, edit pool: Pool, edit ledger: Ledger) {
  proved require pool.lends(flow.outgoing.buffer) and pool.lends(flow.incoming.buffer)
  proved require flow.outgoing.buffer.is_apart_from(flow.incoming.buffer)
  proved require slot < ledger.accounts.size
  claim never panics

  flow.outgoing.discard(edit pool)
  flow.incoming.discard(edit pool)
  ledger.release(slot)
}

fn Proxy.vacate_if_free(edit self, slot: Slot) {
  proved require slot < @flows.size
  claim never panics

  if @opens_in(slot) and @flows[slot].is_retired and @flows[slot].is_far_retired {
    @vacant.add(slot)
  }
}

fn Proxy.send_status(edit self, slot: Slot) {
  proved require slot < @flows.size
  claim never panics

  @flows[slot].has_new_status = true
  @turns.wake(slot)
}
