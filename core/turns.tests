import ./round { small_write }

const start = MonotonicTime.distant_past() + 24h
const rate = 125_000

// Each flow has as many bytes waiting as `sizes` says, and always has as many again.
fn Turns.next_few(edit self, count: Size, sizes: [Size?]) -> List<Slot?> {
  List.filled_by(count, _ => @next(start, rate, slot => sizes[slot], _ => false)?.slot)
}

test "busy flows alternate, and a quiet one goes ahead of them once" {
  sizes: [Size?; 3] = [5000, 5000, each(small_write + 1, 0)]
  var turns = Turns.new(3, packet_size: 1400)
  turns.wake(0)
  turns.wake(1)
  expect turns.next_few(3, sizes) == [0, 1, 0]
  turns.wake(2)
  expect turns.next_few(1, sizes) == [2]
  turns.wake(2)
  expect turns.next_few(4, sizes) == [1, 0, 2, 1]
}

test "a flow with nothing to send drops out" {
  var turns = Turns.new(2, packet_size: 1400)
  turns.wake(0)
  turns.wake(1)
  expect turns.next_few(1, [none, 5000]) == [1]
  expect turns.next(start, rate, _ => none, _ => false) is none and turns.is_empty()
}

test "small writes go ahead once after each large packet, and so can't starve a bulk transfer" {
  sizes: [Size?; 3] = [each(1, small_write), 5000, 5000]
  var turns = Turns.new(3, packet_size: 1400)
  for slot in 0..3 { turns.wake(Slot(slot)) }
  expect turns.next_few(2, sizes) == [0, 1]
  turns.wake(0)
  expect turns.next_few(9, sizes) == [0, 2, 0, 0, 1, 0, 2, 0, 0]
}

test "a flow that gives up its turn still sends its status, unless it has been cut off since" {
  var turns = Turns.new(2, packet_size: 1400)
  for slot in 0..2 { turns.wake(Slot(slot)) }
  turns.mark(1)
  expect turns.next_few(3, [5000, 5000]) == [0, 1, 1]
  if each(false, true) {
    expect turns.next(start, rate, _ => none, _ => true) is none
  } else {
    expect turns.next(start, rate, _ => 5000, _ => true) == Turn { slot: 0, is_status_only: true }
    expect turns.next(start, rate, _ => 5000, _ => true) == Turn { slot: 1 }
  }
}

type FewFlows = Int where 1 <= it <= 45

test "any number of urgent transfers get nine tenths, and each kind shares evenly" (
  urgent: FewFlows,
  ordinary: FewFlows,
) {
  flows = urgent + ordinary
  var turns = Turns.new(flows, packet_size: 1400)
  for slot in 0..flows { turns.wake(Slot(slot)) }
  for slot in 0..urgent { turns.mark(Slot(slot)) }
  sizes = List<Size?>.filled(flows, 5000)
  _ = turns.next_few(flows, sizes)  // The ordinary flows get in line during the first round.
  order = turns.next_few(2000, sizes)
  counts = List.filled_by(flows, slot => order.count(sender => sender == some(Slot(slot))))

  expect counts[..urgent].sum() >= 1800 and counts.all(count => count > 0)
  expect counts[..urgent].all(count => (count - counts[0]).abs() <= 2)
  expect counts[urgent..].all(count => (count - counts[urgent]).abs() <= 1 and count <= counts[0])
}

// Slot 0 is an urgent transfer and slot 1 an ordinary one, which has just had a packet.
fn turns_with_mark() -> Turns {
  var turns = Turns.new(4, packet_size: 1400)
  for slot in 0..2 { turns.wake(Slot(slot)) }
  turns.mark(0)
  expect turns.next_few(4, [5000, 5000]) == [0, 1, 0, 0]
  turns
}

test "a write is a message if it's short, leaves little waiting and doesn't fill the window" {
  (size, unsent, is_window_full, packets) = each(
    (4000, 4000, false, 3),
    (4000, 4000 + small_write, false, 3),
    (4001, 4001, false, 1),
    (1400, 4001 + small_write, false, 1),
    (2048, 2048, true, 1),
  )

  var turns = turns_with_mark()
  turns.note_write(2, size, unsent, is_window_full)
  expect turns.next_few(3, [5000, 5000, size]).count(slot => slot == some(2)) == packets
}

test "messages give way once their allowance is used, and marked ones have their own" {
  var turns = turns_with_mark()
  turns.mark(3)
  turns.note_write(3, 1400, 1400, is_window_full: false)
  expect turns.next_few(20, [5000, 5000, none, 1400]) == List<Slot?>.filled(20, 3)
  expect turns.next_few(10, [5000, 5000, none, 1400]).has(0)

  turns.note_write(2, 1400, 1400, is_window_full: false)
  order = turns.next_few(40, [5000, 5000, 1400, 1400])
  expect order[..20] == List<Slot?>.filled(20, 2)
    and order[20..].count(slot => slot == some(2)) <= 1
}

test "first packets after pauses don't stop an ordinary transfer, however many there are" {
  var turns = turns_with_mark()
  var waiting: [Size?; 3] = [5000, 5000, none], ordinary_packets = 0
  gap = each(5, 19, 20)
  for step in 0..2000 {
    if step % gap == 0 {
      waiting[2] = 1400
      turns.note_write(2, 1400, 1400, is_window_full: true)
    }

    sender = turns.next_few(1, waiting)[0]
    if sender == some(2) { waiting[2] = none }
    if sender == some(1) { ordinary_packets += 1 }
  }

  expect ordinary_packets >= 10
}
