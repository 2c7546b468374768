fn Turns.next_few(edit self, count: Size) -> List<Slot?> {
  List.filled_by(count, _ => @next(_ => true))
}

test "busy flows alternate, and a quiet one goes ahead of them once" {
  var turns = Turns.new(3)
  turns.wake(0)
  turns.wake(1)
  expect turns.next_few(3) == [0, 1, 0]
  turns.wake(2)
  expect turns.next_few(1) == [2]
  turns.wake(2)
  expect turns.next_few(4) == [1, 0, 2, 1]
}

test "a flow with nothing to send drops out" {
  var turns = Turns.new(2)
  turns.wake(0)
  turns.wake(1)
  expect turns.next(slot => slot == 1) == 1
  expect turns.next(_ => false) is none and turns.is_empty()
}
