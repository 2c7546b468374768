// The words that a Proxy's claims are written in.
part of splitproxy

// ## What always holds

// The ledger and the outgoing stream keep their own offsets, which have to be the same. A close is
// confirmed just when the ledger has it as closed, and :close_confirmed waits for that.
spec fn matches(flow: Flow, account: Account) -> Bool {
  (flow.is_close_confirmed or not flow.became_confirmed)
    and flow.drain.this_round <= flow.outgoing.confirmed
    and if flow.is_live() {
      account.state is not :unused
        and account.confirmed == flow.outgoing.confirmed
        and account.acknowledged == flow.outgoing.stored
        and flow.is_close_confirmed == (account.state is :closed)
    } else {
      account == Account {} and flow.outgoing.confirmed == flow.outgoing.stored
    }
}

// Cargo for the flow that's now in its slot is bytes that the flow has sent.
spec fn was_sent(cargo: Cargo, flows: [Flow]) -> Bool {
  flows.get(cargo.slot) is some(flow)
    and (cargo.generation < flow.generation
      or (cargo.generation == flow.generation and cargo.offset + cargo.size <= flow.outgoing.sent))
}

// ## Its pace

spec fn Proxy.set_rate(self) -> Rate {
  if @end is :station { @settings.uplink_rate } else { @settings.downlink_rate }
}

// From then on, neither the set rate nor a fade keeps a flow waiting.
spec fn Proxy.hold_end(self) -> MonotonicTime { max(@pacer.ready_at, @gauge.hold_end()) }

spec fn Proxy.has_flows_waiting(self) -> Bool { @pairing.is_mutual and not @turns.is_empty() }

// ## How a flow stands

// The host hasn't yet taken the flow's last event.
spec fn Proxy.has(self, flow: FlowId) -> Bool {
  @flows.get(flow.slot) is some(found) and found.serial == flow.serial and not found.is_retired
}

spec fn Proxy.failure(self, flow: FlowId) -> Failure? {
  if @flows.get(flow.slot) is some(found) and found.serial == flow.serial {
    found.failure
  } else {
    none
  }
}

spec fn Proxy.is_aborted(self, flow: FlowId) -> Bool { @failure(flow) is not none }

spec fn Proxy.is_complete(self, flow: FlowId) -> Bool {
  @has_ended(flow) and @is_close_confirmed(flow)
}

spec fn last_change(failure: Failure?) -> Change {
  if failure is some(reason) { :aborted(reason) } else { :finished }
}

// No flow has anything more to carry, and no packet can be about one.
spec fn Proxy.has_cut_off_flows(self) -> Bool {
  every flow in @flows {
    flow.generation == 0 and (not flow.is_live() or flow.is_complete())
  }
}

// ## Its sender

// All the bytes that `write` has accepted for a flow. While it's live, the pool's memory has those
// that aren't confirmed.
spec fn Proxy.written(self, flow: FlowId) -> [u8] {
  if @flows.get(flow.slot) is some(found) { found.outgoing.written } else { [] }
}

// How many of the sender's bytes the far proxy has confirmed, while the flow is live.
spec fn Proxy.confirmed(self, flow: FlowId) -> Int {
  @ledger.accounts.get(flow.slot)?.confirmed else 0
}

// The host has called `close`, and the flow is still live.
spec fn Proxy.is_closed(self, flow: FlowId) -> Bool {
  @is_live(flow) and @ledger.accounts[flow.slot].state is not :open
}

spec fn Proxy.is_close_confirmed(self, flow: FlowId) -> Bool {
  @flows.get(flow.slot) is some(found) and found.is_close_confirmed
}

// ## Its receiver

// How many bytes the host has marked as delivered.
spec fn Proxy.delivered(self, flow: FlowId) -> Int {
  @flows.get(flow.slot)?.incoming.delivered else 0
}

// The byte that the pool's memory has for the receiver at an offset, if it has crossed the hop.
spec fn Proxy.arrived(self, flow: FlowId, offset: Size) -> u8? {
  if @is_live(flow) { @flows[flow.slot].incoming.byte(@pool, offset) } else { none }
}

// The size that the far proxy has given for its stream.
spec fn Proxy.far_end(self, flow: FlowId) -> Size? {
  if @has(flow) { @flows[flow.slot].incoming.end } else { none }
}

// The host has been given :ended.
spec fn Proxy.has_ended(self, flow: FlowId) -> Bool {
  @flows.get(flow.slot) is some(found) and found.incoming.has_ended
}

// ## What a packet says

spec fn Proxy.tells_truth(self, packet: Packet) -> Bool {
  @pairing.is_mutual
    and packet.head.to == @pairing.far_tag()
    and if packet.segment is some(segment) { segment.is_filler() or @is_true(segment) }
}

// The greeting is from a proxy that has heard this one since it last paired, and wants a new
// pairing.
spec fn Proxy.is_moved_by(self, bytes: [u8]) -> Bool {
  wire.is_greeting(bytes)
    and wire.decode_greeting(bytes, @receive_seed) returns greeting
    and greeting.to == @pairing.spare()
}

// A segment says how its flow really stands in this proxy.
spec fn Proxy.is_true(self, segment: Segment) -> Bool {
  status = segment.status
  @flows.get(status.slot) is some(flow)
    and @ledger.accounts.get(status.slot) is some(account)
    and status.generation == flow.generation
    and status.delivered == flow.incoming.delivered
    and status.confirms_end == flow.incoming.has_ended
    and status.failure == flow.failure
    and (segment.payload.size == 0
      or appears_at(flow.outgoing.written, segment.payload, segment.offset))
    and status.is_retired == flow.is_retired
    and (status.end is not none) == (account.state is :closing)
    and if status.end is some(end) { end == account.acknowledged }
}

// What a packet says about a flow, if it's for this proxy's present pairing.
spec fn Proxy.status_in(self, packet: Packet, flow: FlowId) -> Status? {
  if @pairing.is_own(packet.head.to)
      and packet.segment is some(Segment { status, .. })
      and @is_about(status, flow) {
    status
  } else {
    none
  }
}

spec fn Proxy.is_about(self, status: Status, flow: FlowId) -> Bool {
  status.slot == flow.slot
    and status.generation != 0
    and @flows.get(flow.slot) is some(found)
    and status.generation == found.generation
}

// ## What a call has changed

// No other flow has changed, and nor has this one if it's over.
spec fn Proxy.only_changed(self, before: Proxy, flow: FlowId) -> Bool {
  @only_changed_slot(before, if before.is_live(flow) { flow.slot } else { none })
}

spec fn Proxy.only_changed_slot(self, before: Proxy, changed: Slot?) -> Bool {
  @flows.size == before.flows.size and every slot in 0..@flows.size {
    (changed is some(it) and it == slot)
      or (identical(@flows[slot], before.flows[slot])
        and @ledger.accounts[slot] == before.ledger.accounts[slot])
  }
}

// Each flow stands as it did, unless it has been aborted with this failure.
spec fn Proxy.only_aborted(self, before: Proxy, failure: Failure?) -> Bool {
  @flows.size == before.flows.size and every slot in 0..@flows.size {
    now = @flows[slot]
    was = before.flows[slot]
    now.serial == was.serial
      and now.outgoing.written == was.outgoing.written
      and now.is_close_confirmed == was.is_close_confirmed
      and now.incoming.delivered == was.incoming.delivered
      and now.incoming.has_ended == was.incoming.has_ended
      and now.is_retired == was.is_retired
      and if now.failure == was.failure {
        @ledger.accounts[slot] == before.ledger.accounts[slot]
      } else {
        was.is_live() and now.failure == failure
      }
  }
}

// More of the flow is confirmed than before, or it has failed since.
spec fn Proxy.has_moved(self, before: Proxy, flow: FlowId) -> Bool {
  @has_confirmed_more(before, flow) or @failure(flow) != before.failure(flow)
}

spec fn Proxy.has_confirmed_more(self, before: Proxy, flow: FlowId) -> Bool {
  @is_close_confirmed(flow) != before.is_close_confirmed(flow)
    or (@is_live(flow) and @confirmed(flow) != before.confirmed(flow))
}

// The flow has moved just as this status says. Only one that's complete ignores a failure.
spec fn Proxy.has_followed(self, before: Proxy, flow: FlowId, status: Status) -> Bool {
  before.is_live(flow)
    and @is_close_confirmed(flow) == (before.is_close_confirmed(flow) or status.confirms_end)
    and (if status.confirms_end {
      before.is_closed(flow) and status.delivered == before.written(flow).size
    })
    and if @is_live(flow) {
      @confirmed(flow) == max(before.confirmed(flow), status.delivered)
        and (status.failure is none or @is_complete(flow))
    } else {
      @failure(flow) == status.failure
    }
}

// The receiver has the same bytes to come, and the same end.
spec fn Proxy.has_same_arrivals(self, before: Proxy, flow: FlowId) -> Bool {
  @far_end(flow) == before.far_end(flow) and every offset: Size {
    offset < @delivered(flow) or @arrived(flow, offset) == before.arrived(flow, offset)
  }
}

// All that's new for the receiver is from this segment, and at the offset that it gives.
spec fn Proxy.has_arrivals_from(self, before: Proxy, flow: FlowId, segment: Segment) -> Bool {
  @is_about(segment.status, flow)
    and (@far_end(flow) == before.far_end(flow) or @far_end(flow) == segment.status.end)
    and every offset: Size {
      offset < @delivered(flow)
        or @arrived(flow, offset) == before.arrived(flow, offset)
        or (segment.offset <= offset
          and @arrived(flow, offset) is some(byte)
          and segment.payload.get(offset - segment.offset) == some(byte))
    }
}
