// One connection's state in one proxy, apart from its window, which is in the ledger.
import ./drain { DrainMeter }
import ./incoming { Incoming }
import ./outgoing { Outgoing }

pub type Change =
  | opened(List<u8>)  // The far end has opened a flow to this destination.
  | readable          // More bytes are ready for the receiver.
  | writable          // The sender's window has grown.

pub data Flow {
  serial: Size = 0,      // Names the flow for the host.
  generation: Size = 0,  // Names it on the hop. It's 0 if the far proxy mustn't hear of it.
  destination: List<u8> = [],
  outgoing: Outgoing = Outgoing.new(),
  incoming: Incoming = Incoming.new(),
  drain: DrainMeter = DrainMeter.new(),

  // What the far proxy has been told.
  is_known_far: Bool = false,
  has_new_status: Bool = false,
  reported_delivered: Size = 0,

  // What the host has yet to be told.
  is_new: Bool = false,
  became_readable: Bool = false,
  became_writable: Bool = false,
}

pub fn Flow.wants_turn(self) -> Bool {
  @generation != 0 and (@has_new_status or @outgoing.next_span() is not none)
}

// The next thing to tell the host. Each is told once.
pub fn Flow.take_change(edit self) -> Change? {
  if replace(edit @is_new, false) { return :opened(@destination.take()) }
  if replace(edit @became_readable, false) { return :readable }
  if replace(edit @became_writable, false) { return :writable }
  none
}
