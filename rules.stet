// The words that a Proxy's claims are written in.
part of splitproxy

// The ledger and the outgoing stream keep their own offsets, which have to be the same.
spec fn matches(flow: Flow, account: Account) -> Bool {
  if flow.is_live() {
    account.state is not :unused
      and account.confirmed == flow.outgoing.confirmed
      and account.acknowledged == flow.outgoing.stored
      and flow.is_close_confirmed == (account.state is :closed)
  } else {
    account == Account {} and flow.outgoing.confirmed == flow.outgoing.stored
  }
}

// The host hasn't yet taken the flow's last event.
spec fn Proxy.has(self, flow: FlowId) -> Bool {
  @flows.get(flow.slot) is some(found) and found.serial == flow.serial and not found.is_retired
}

spec fn Proxy.failure(self, flow: FlowId) -> Failure? {
  if @flows.get(flow.slot) is some(found) and found.serial == flow.serial {
    found.failure
  } else {
    none
  }
}

spec fn Proxy.is_aborted(self, flow: FlowId) -> Bool { @failure(flow) is not none }

spec fn last_change(failure: Failure?) -> Change {
  if failure is some(reason) { :aborted(reason) } else { :finished }
}

// What a packet says about a flow, if it's from the far proxy's current run, and for this one's.
spec fn Proxy.status_in(self, packet: Packet, flow: FlowId) -> Status? {
  if packet.header.to == @session
      and (packet.header.from == @far_session or @far_session == 0)
      and packet.segment is some(Segment { status, .. })
      and @is_about(status, flow) {
    status
  } else {
    none
  }
}

spec fn Proxy.only_changed(self, before: Proxy, flow: FlowId) -> Bool {
  @flows.size == before.flows.size and every slot in 0..@flows.size {
    (slot == flow.slot and before.is_live(flow))
      or (identical(@flows[slot], before.flows[slot])
        and @ledger.accounts[slot] == before.ledger.accounts[slot])
  }
}

spec fn Proxy.is_about(self, status: Status, flow: FlowId) -> Bool {
  status.slot == flow.slot
    and status.generation != 0
    and @flows.get(flow.slot) is some(found)
    and status.generation == found.generation
}

// Each flow stands as it did, unless it has been aborted with this failure.
spec fn Proxy.only_aborted(self, before: Proxy, failure: Failure?) -> Bool {
  @flows.size == before.flows.size and every slot in 0..@flows.size {
    now = @flows[slot]
    was = before.flows[slot]
    now.serial == was.serial
      and now.is_retired == was.is_retired
      and if now.failure == was.failure {
        @ledger.accounts[slot] == before.ledger.accounts[slot]
      } else {
        was.is_live() and now.failure == failure
      }
  }
}
