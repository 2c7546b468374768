// Each flow has as many bytes waiting as `sizes` says, and always has as many again.
fn Turns.next_few(edit self, count: Size, sizes: [Size?]) -> List<Slot?> {
  List.filled_by(count, _ => @next(slot => sizes[slot], _ => false)?.slot)
}

test "busy flows alternate, and a quiet one goes ahead of them once" {
  sizes: [Size?; 3] = [5000, 5000, each(small_write + 1, 0)]
  var turns = Turns.new(3, packet_size: 1400)
  turns.wake(0)
  turns.wake(1)
  expect turns.next_few(3, sizes) == [0, 1, 0]
  turns.wake(2)
  expect turns.next_few(1, sizes) == [2]
  turns.wake(2)
  expect turns.next_few(4, sizes) == [1, 0, 2, 1]
}

test "a flow with nothing to send drops out" {
  var turns = Turns.new(2, packet_size: 1400)
  turns.wake(0)
  turns.wake(1)
  expect turns.next_few(1, [none, 5000]) == [1]
  expect turns.next(_ => none, _ => false) is none and turns.is_empty()
}

test "small writes go ahead once after each large packet, and so can't starve a bulk transfer" {
  sizes: [Size?; 3] = [each(1, small_write), 5000, 5000]
  var turns = Turns.new(3, packet_size: 1400)
  for slot in 0..3 { turns.wake(Slot(slot)) }
  expect turns.next_few(2, sizes) == [0, 1]
  turns.wake(0)
  expect turns.next_few(9, sizes) == [0, 2, 0, 0, 1, 0, 2, 0, 0]
}

test "a flow that gives up its turn still sends its status, unless it has been cut off since" {
  var turns = Turns.new(2, packet_size: 1400)
  for slot in 0..2 { turns.wake(Slot(slot)) }
  turns.mark(1)
  expect turns.next_few(3, [5000, 5000]) == [0, 1, 1]
  if each(false, true) {
    expect turns.next(_ => none, _ => true) is none
  } else {
    expect turns.next(_ => 5000, _ => true) == Turn { slot: 0, is_status_only: true }
    expect turns.next(_ => 5000, _ => true) == Turn { slot: 1 }
  }
}

type FewFlows = Int where 1 <= it <= 45

test "any number of urgent transfers get nine tenths, and each kind shares evenly" (
  urgent: FewFlows,
  ordinary: FewFlows,
) {
  flows = urgent + ordinary
  var turns = Turns.new(flows, packet_size: 1400)
  for slot in 0..flows { turns.wake(Slot(slot)) }
  for slot in 0..urgent { turns.mark(Slot(slot)) }
  sizes = List<Size?>.filled(flows, 5000)
  _ = turns.next_few(flows, sizes)  // The ordinary flows get in line during the first round.
  order = turns.next_few(2000, sizes)
  counts = List.filled_by(flows, slot => order.count(sender => sender == some(Slot(slot))))

  expect counts[..urgent].sum() >= 1800 and counts.all(count => count > 0)
  expect counts[..urgent].all(count => (count - counts[0]).abs() <= 2)
  expect counts[urgent..].all(count => (count - counts[urgent]).abs() <= 1 and count <= counts[0])
}
