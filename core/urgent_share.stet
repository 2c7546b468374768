// Keeps the marks, and divides the transfers' turns between the urgent ones and the ordinary ones.
//
// Each ordinary packet that keeps an urgent transfer waiting runs up a debt, which the ordinary
// transfers repay by giving their turns to the urgent ones.
import ./ledger { Slot }
import ./round { Owner }
import ./slot_queue { SlotQueue }

// Urgent transfers send this many bytes for each one that the ordinary ones do. They need nine, and
// the rest allows for small writes and lost packets.
const urgent_weight = 19

// They send this many while messages are taking a share too, so as to keep their nine tenths.
const weight_beside_messages = 32

// How many packets that follow a pause may go ahead of the ordinary transfer that's next in line.
const max_advance = 8

// The largest debt, in full packets. It's for one ordinary turn and all that may go ahead of the
// next.
const max_debt = (1 + max_advance) * urgent_weight

type Advance = Int where 0 <= it <= max_advance

pub type UrgentShare {
  packet_size: u16,
  pub readonly marked: Set<Slot> = Set(),
  urgent: SlotQueue,      // Marked flows that may have bytes.
  ordinary: SlotQueue,    // Transfers in line for what those leave.
  debt: Size = 0,         // The bytes that urgent flows may send before the next of those.
  advanced: Advance = 0,  // The packets that have gone ahead of that one after a pause.
}
  claim @urgent.slots() == @ordinary.slots()

  // Ordinary transfers never run up a debt that would stop them for long.
  claim @debt <= (max_advance + 1) * urgent_weight * @packet_size

pub spec fn UrgentShare.slots(self) -> Int { @ordinary.slots() }

pub fn UrgentShare.new(slots: Size, packet_size: u16) -> UrgentShare {
  empty = SlotQueue.new(slots)
  UrgentShare { packet_size, urgent: empty, ordinary: empty }
}

pub fn UrgentShare.mark(edit self, slot: Slot) {
  proved require slot < @slots()

  @marked.add(slot)
  @wake_urgent(slot)
}

pub fn UrgentShare.unmark(edit self, slot: Slot) { @marked.swap_remove(slot) }

pub fn UrgentShare.wake_urgent(edit self, slot: Slot) {
  proved require slot < @slots()

  @urgent.add(slot)
}

// Counts the next packet of a marked flow that has this many bytes waiting.
pub fn UrgentShare.repay(edit self, size: Size) { @debt = max(@debt - @packet_of(size), 0) }

// The urgent transfer that's next in line, and how many bytes it has waiting.
pub fn UrgentShare.find_urgent(edit self, waiting: fn(Slot) -> Size?) -> (Slot, Size)? {
  @urgent.find_sender(slot => if @marked.has(slot) { waiting(slot) } else { none })
}

// Who sends in an ordinary transfer's turn that no urgent one wants.
pub fn UrgentShare.give_spare_turn(edit self, owner: Owner, waiting: fn(Slot) -> Size?) -> Slot {
  proved require owner.slot < @slots()
  claim @slots() == (old self).slots() and result < @slots()

  @debt = 0
  has_paused = @join_line(owner)
  if has_paused { return owner.slot }
  (sender, _) = @next_ordinary(owner, waiting)
  sender
}

// Who sends in an ordinary transfer's turn that `rival`, from find_urgent, wants too.
pub fn UrgentShare.give_contested_turn(
  edit self,
  owner: Owner,
  rival: (Slot, Size),
  is_owner_messaging: Bool,
  is_beside_messages: Bool,
  waiting: fn(Slot) -> Size?,
) -> Slot {
  proved require owner.slot < @slots() and rival.0 < @slots()
  claim @slots() == (old self).slots() and result < @slots()

  // A message that's over its allowance may not go ahead, or enough of those would all but stop the
  // line.
  has_paused = @join_line(owner)
  if has_paused and not is_owner_messaging and @may_advance() {
    @advanced += 1
    @debt += urgent_weight * @packet_of(owner.size)
    return owner.slot
  }

  if @debt > 0 {
    (sender, size) = rival
    @urgent.rotate()
    @repay(size)
    return sender
  }

  (sender, size) = @next_ordinary(owner, waiting)
  weight = if is_beside_messages { weight_beside_messages } else { urgent_weight }
  @debt = weight * @packet_of(size)
  sender
}

// Whether one more packet may go ahead of the ordinary transfers' line. That line only moves once
// the debt is repaid, and each limit stops a different way of putting that off.
fn UrgentShare.may_advance(self) -> Bool {
  // Packets that come as fast as they're repaid keep the debt small, but never let it reach 0.
  are_few = @advanced < max_advance

  // Beside messages the debt starts out larger, so fewer packets can take it to its limit.
  is_affordable = @debt + urgent_weight * Int(@packet_size) <= max_debt * Int(@packet_size)
  are_few and is_affordable
}

// Puts a flow in the ordinary transfers' line, and returns whether it has paused. One that has only
// sent statuses and small writes lately counts as having paused too.
fn UrgentShare.join_line(edit self, owner: Owner) -> Bool {
  has_paused = owner.was_quiet or not @ordinary.is_queued[owner.slot]
  @ordinary.add(owner.slot)
  has_paused
}

// Ordinary transfers have their own line, or the same one's turn could be the lucky one each round.
fn UrgentShare.next_ordinary(edit self, owner: Owner, waiting: fn(Slot) -> Size?) -> (Slot, Size) {
  found = @ordinary.find_sender(slot => if @marked.has(slot) { none } else { waiting(slot) })
  @ordinary.rotate()
  @advanced = 0
  found else (owner.slot, owner.size)
}

// About how many bytes go in the next packet of a flow with this many waiting.
fn UrgentShare.packet_of(self, size: Size) -> Size { min(size, @packet_size) }
