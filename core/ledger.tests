const kib = 1024

fn ledger_with(shared: Blocks, for_idling: Blocks = 100) -> Ledger {
  limits = Limits { min_window: 4 * kib, max_window: 64 * kib, reserve: 3, shared, for_idling }
  var ledger = Ledger.new(3, limits)
  for slot in 0..3 { ledger.open(Slot(slot)) }
  ledger
}

// Sends until the window is shut, and returns how much the flow then holds.
fn fill(edit ledger: Ledger, slot: Slot, drained: Size) -> Int {
  ledger.acknowledge(slot, 0, drained)
  while ledger.accounts[slot].window() > 0 {
    ledger.acknowledge(slot, ledger.accounts[slot].window(), drained)
  }

  ledger.accounts[slot].held()
}

test "with space to spare, a flow gets its reserve and four round trips of what it drains" {
  var ledger = ledger_with(shared: 10_000)
  expect fill(edit ledger, 0, drained: 0) == 6 * kib
  expect fill(edit ledger, 1, drained: 10 * kib) == 46 * kib
  expect fill(edit ledger, 2, drained: 100 * kib) == 406 * kib
}

test "the fastest flow leaves a third of the shared space for the next" {
  var ledger = ledger_with(shared: 900)
  expect fill(edit ledger, 0, drained: 1 << 40) == (3 + 600) * block_size
  expect fill(edit ledger, 1, drained: 1 << 40) == (3 + 200) * block_size
}

test "in a scarce pool, a newcomer soon has its share" {
  var ledger = ledger_with(shared: 500)
  var drained = [fill(edit ledger, 0, drained: 1 << 40), 0]
  for _ in 0..10 {
    for i in 0..2 {
      slot = Slot(i)
      ledger.confirm(slot, ledger.accounts[slot].acknowledged, drained[i])
      drained[i] = fill(edit ledger, slot, drained[i])
    }
  }

  expect drained[1] * 100 > drained[0] * 95
}

test "a sender that sends nothing ties up only max_window" {
  var ledger = ledger_with(shared: 10_000)
  ledger.acknowledge(0, 0, drained: 1 << 40)
  expect ledger.accounts[0].window() == 64 * kib
}

test "once idle senders have all that they may, another gets a small window but can hold as much" {
  var ledger = ledger_with(shared: 10_000, for_idling: 40)
  for slot in 0..3 { ledger.acknowledge(Slot(slot), 0, drained: 100 * kib) }
  expect ledger.accounts.map(account => account.window()) == [64 * kib, 28 * kib, 6 * kib]
  expect fill(edit ledger, 2, drained: 100 * kib) == 406 * kib

  ledger.close(0)
  ledger.acknowledge(1, 0, drained: 100 * kib)
  expect ledger.accounts[1].window() == 64 * kib
}

test "a close waits for the last byte" {
  var ledger = ledger_with(shared: 0)
  ledger.acknowledge(0, 10, drained: 0)
  ledger.close(0)
  ledger.confirm(0, 9, drained: 0)
  ledger.confirm_close(0)
  expect ledger.accounts[0].state == :closing
  ledger.confirm(0, 10, drained: 0)
  ledger.confirm_close(0)
  expect ledger.accounts[0].state == :closed
}

test "a released flow's blocks can be lent again" {
  var ledger = ledger_with(shared: 900)
  first = fill(edit ledger, 0, drained: 1 << 40)
  ledger.release(0)
  expect fill(edit ledger, 1, drained: 1 << 40) == first
}
