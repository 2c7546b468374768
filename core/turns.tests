// Each flow has as many bytes waiting as `sizes` says, and always has as many again.
fn Turns.next_few(edit self, count: Size, sizes: [Size?]) -> List<Slot?> {
  List.filled_by(count, _ => @next(slot => sizes[slot]))
}

test "busy flows alternate, and a quiet one goes ahead of them once" {
  sizes: [Size?; 3] = [5000, 5000, each(small_write + 1, 0)]
  var turns = Turns.new(3)
  turns.wake(0)
  turns.wake(1)
  expect turns.next_few(3, sizes) == [0, 1, 0]
  turns.wake(2)
  expect turns.next_few(1, sizes) == [2]
  turns.wake(2)
  expect turns.next_few(4, sizes) == [1, 0, 2, 1]
}

test "a flow with nothing to send drops out" {
  var turns = Turns.new(2)
  turns.wake(0)
  turns.wake(1)
  expect turns.next_few(1, [none, 5000]) == [1]
  expect turns.next(_ => none) is none and turns.is_empty()
}

test "small writes go ahead once after each large packet, and so can't starve a bulk transfer" {
  sizes: [Size?; 3] = [each(1, small_write), 5000, 5000]
  var turns = Turns.new(3)
  for slot in 0..3 { turns.wake(Slot(slot)) }
  expect turns.next_few(2, sizes) == [0, 1]
  turns.wake(0)
  expect turns.next_few(9, sizes) == [0, 2, 0, 0, 1, 0, 2, 0, 0]
}
