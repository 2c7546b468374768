// One connection's state in one proxy, apart from its window, which is in the ledger.
import ./drain { DrainMeter }
import ./incoming { Incoming }
import ./outgoing { Outgoing }
import ./pool { Pool }
import ./wire { Failure, max_destination_size }

pub type Destination = List<u8> where it.size <= max_destination_size

pub type Change =
  | opened(List<u8>)  // The far end has opened a flow to this destination.
  | readable  // More bytes are ready for the receiver.
  | writable  // The window has grown, or is open again after the host wrote all of it.
  | ended  // The far sender has closed, and the receiver has all of its bytes. Close the receiver.
  | close_confirmed  // The far receiver has every byte that was written, and the close.
  | finished  // Both directions have closed cleanly. This is the flow's last event.
  | aborted(Failure)  // Bytes may have been lost. Reset the local connection. This is last too.

// The events that take turns when several are due.
pub type Notice = readable | writable | ended

// By the time that a slow host asks again, what it was just told may be due again, so the first of
// these that's due is told next. :ended can wait for :readable, which doesn't come again once the
// receiver has every byte.
table order_after(just_told: Notice?) -> [Notice; 3] {
  some(:readable) => [:writable, :readable, :ended]
  some(:writable) => [:readable, :ended, :writable]
  else            => [:readable, :writable, :ended]
}

pub data Flow {
  serial: Size = 0,      // Names the flow for the host.
  generation: Size = 0,  // Names it on the hop. It's 0 if the far proxy mustn't hear of it.
  destination: Destination = [],
  outgoing: Outgoing,
  incoming: Incoming,
  drain: DrainMeter = DrainMeter.new(),

  is_close_confirmed: Bool = false,
  failure: Failure? = none,

  // A flow retires when the host has had its last event. Its slot is free once it has at both ends.
  is_retired: Bool = false,
  is_far_retired: Bool = false,

  // What the far proxy has been told.
  is_known_far: Bool = false,
  has_new_status: Bool = false,
  reported_delivered: Size = 0,

  // What the host has yet to be told.
  is_new: Bool = false,
  became_readable: Bool = false,
  became_writable: Bool = false,
  became_confirmed: Bool = false,
  just_told: Notice? = none,

  // The host has written all of a window, so it may be waiting even if that reopened at once.
  may_await_writable: Bool = false,
}

// What's in a slot that has never been used.
pub fn Flow.unused(slot: Size) -> Flow {
  Flow {
    outgoing: Outgoing.new(slot),
    incoming: Incoming.new(slot),
    is_retired: true,
    is_far_retired: true,
  }
}

// A live flow has its bytes in the pool, and one that's over has no blocks.
pub spec fn Flow.is_in(self, pool: Pool, slot: Int) -> Bool {
  @outgoing.buffer.is_for(:outgoing, slot)
    and @incoming.buffer.is_for(:incoming, slot)
    and pool.lends(@outgoing.buffer)
    and pool.lends(@incoming.buffer)
    and if @is_live() {
      @outgoing.is_kept_in(pool) and @incoming.is_intact()
    } else {
      @blocks() == 0
    }
}

pub spec fn Flow.blocks(self) -> Int { @outgoing.buffer.count() + @incoming.buffer.count() }

pub fn Flow.is_complete(self) -> Bool { @incoming.has_ended and @is_close_confirmed }

pub fn Flow.is_live(self) -> Bool { not @is_retired and @failure is none }

// How many bytes are next to go on the hop. That's 0 for just a status, and none for nothing.
pub fn Flow.waiting(self) -> Size? {
  if @generation == 0 { return none }
  if @outgoing.next_span() is some(span) { return span.size() }
  if @has_new_status { 0 } else { none }
}

// The next thing to tell the host. Each is told once.
pub fn Flow.take_change(edit self) -> Change? {
  // The receiver is told of a close exactly when the far sender can be, and never before it has
  // every byte.
  claim (result is some(:ended)) == (@incoming.has_ended and not old @incoming.has_ended)
  claim if result is some(:ended) { @incoming.end == some(@incoming.delivered) }
  claim if result is some(:finished) { @is_complete() }

  // An aborted flow never looks cleanly ended.
  claim if old @failure is not none { result is not some(:ended | :finished) }

  // After the last event, there are no more.
  claim @is_retired == (old @is_retired or result is some(:finished | :aborted(_)))
  claim if old @is_retired { result is none }

  if @is_retired { return none }
  if replace(edit @is_new, false) { return :opened(@destination.take()) }
  if replace(edit @became_confirmed, false) { return :close_confirmed }
  if @failure is some(failure) {
    @is_retired = true
    return :aborted(failure)
  }

  [first, second, third] = order_after(@just_told.take())
  @take_notice(first) else @take_notice(second) else @take_notice(third) else @take_finish()
}

// The notice's event, if it's due. It then isn't any more.
fn Flow.take_notice(edit self, notice: Notice) -> Change? {
  (is_due, change) = match notice {
    :readable => (replace(edit @became_readable, false), Change.readable)
    :writable => (replace(edit @became_writable, false), Change.writable)
    :ended => (@incoming.try_end(), Change.ended)
  }

  if not is_due { return none }
  @just_told = notice
  change
}

fn Flow.take_finish(edit self) -> Change? {
  if not @is_complete() { return none }
  @is_retired = true
  :finished
}
