// Decides each sender's window, and keeps the promises within the space for outgoing bytes.
//
// Every slot has a reserve of blocks that no other can use, so a flow always has a small window.
// Beyond that, it borrows from the shared blocks according to its drain rate. A sender may go idle
// at any time and keep its window, so only some of those blocks may be lent for unused windows.
import ./pool { block_size }

pub type Slot = u16
pub type Blocks = Int where 0 <= it <= 1 << 30

// A flow that drains as fast as it's fed needs one round trip's bytes to be in flight, and holds
// them for another round trip or two when packets are lost. The rest lets it speed up.
const rounds_of_buffer = 4

// A closing account still holds bytes. A closed one's have all reached the receiver.
pub type State = unused | open | closing | closed

// Three offsets in a sender's stream. The proxy holds the bytes from confirmed to acknowledged, and
// has promised to accept those from there to promised.
pub data Account {
  state: State = :unused,
  confirmed: Size = 0,
  acknowledged: Size = 0,
  promised: Size = 0,
  borrowed: Blocks = 0,
} where confirmed <= acknowledged <= promised

pub fn Account.window(self) -> Int { @promised - @acknowledged }
pub fn Account.held(self) -> Int { @acknowledged - @confirmed }

// The blocks that the held bytes lie in, and what's left of the last one.
pub spec fn Account.blocks(self) -> Int {
  @acknowledged.ceil_div(block_size) - @confirmed / block_size
}

pub spec fn Account.spare(self) -> Int {
  @acknowledged.ceil_div(block_size) * block_size - @acknowledged
}

// The blocks that it would go on borrowing if its sender never wrote again.
fn Account.idle_blocks(self, reserve: Blocks) -> Int {
  max(@promised.ceil_div(block_size) - @acknowledged / block_size - reserve, 0)
}

pub data Limits {
  min_window: Size,
  max_window: Size,
  reserve: Blocks,
  shared: Blocks,
  for_idling: Blocks,  // How many of the shared blocks idle flows may keep.
} where 1 <= min_window <= max_window and min_window <= (reserve - 1) * block_size

// The reserve has an extra block, since a stream's oldest block may be almost used up.
pub fn reserve_for(min_window: Size) -> Int { min_window.ceil_div(block_size) + 1 }

pub type Ledger {
  pub readonly limits: Limits,
  pub readonly accounts: List<Account>,
  lent: Blocks = 0,
  lent_for_idling: Blocks = 0,
}
  claim @lent == @accounts.sum(account => account.borrowed) and @lent <= @limits.shared
  claim every account in @accounts { is_covered(account, @limits) }

  // However many flows have gone idle, they leave the rest of the shared blocks to the others.
  claim @lent_for_idling == @accounts.sum(account => account.idle_blocks(@limits.reserve))
  claim @lent_for_idling <= @limits.for_idling
  claim every account in @accounts {
    if account.held() == 0 { account.borrowed <= account.idle_blocks(@limits.reserve) }
  }

  // However much the others hold, an open flow may have min_window bytes on their way.
  claim every account in @accounts {
    if account.state is :open {
      account.held() + account.window() >= @limits.min_window
    } else {
      account.window() == 0
    }
  }

  claim every account in @accounts {
    if account.state is :closed { account.held() == 0 }
  }

pub fn Ledger.new(slots: Size, limits: Limits) -> Ledger {
  claim result.accounts.size == slots and result.limits == limits
  claim every account in result.accounts { account == Account {} }
  claim result.free_blocks() == slots * limits.reserve + limits.shared

  Ledger { limits, accounts: List.filled(slots, Account {}) }
}

pub fn Ledger.promised(self) -> Int {
  claim result == @accounts.sum(account => account.promised - account.acknowledged)

  @accounts.sum(account => account.window())
}

// The blocks that hold no bytes. The ledger never accepts more than it has blocks for.
pub spec fn Ledger.free_blocks(self) -> Int {
  claim result >= 0

  @accounts.size * @limits.reserve + @limits.shared - @accounts.sum(account => account.blocks())
}

// Space goes by whole blocks, so a byte that's confirmed isn't free until the rest of its block is.
pub fn Ledger.free_space(self) -> Int {
  spec capacity = (@accounts.size * @limits.reserve + @limits.shared) * block_size

  claim result <= capacity - @accounts.sum(account => account.acknowledged - account.confirmed)
  claim result >= @accounts.sum(account => account.promised - account.acknowledged)
  claim result == @free_blocks() * block_size + @accounts.sum(account => account.spare())

  (@accounts.size * @limits.reserve + @limits.shared) * block_size
    - @accounts.sum(account => account.held() + account.confirmed % block_size)
}

pub fn Ledger.open(edit self, slot: Slot) {
  require slot < @accounts.size, @accounts[slot].state is :unused
  claim @accounts[slot].state is :open and @accounts[slot].acknowledged == 0
  claim borrowed_by_rate(old @accounts[slot], @accounts[slot], drained: 0)
  claim @only_changed(old self, slot)

  @settle(slot, Account { state: :open, borrowed: @accounts[slot].borrowed }, drained: 0)
}

// Takes responsibility for bytes in the sender's window, and promises more if the flow has earned
// it. `drained` is how many of its bytes the far side takes in a round trip.
pub fn Ledger.acknowledge(edit self, slot: Slot, size: Size, drained: Size) {
  require slot < @accounts.size, @accounts[slot].state is :open, size <= @accounts[slot].window()
  spec before = old @accounts[slot]

  claim @accounts[slot].state is :open and @accounts[slot].confirmed == before.confirmed
  claim @accounts[slot].acknowledged == before.acknowledged + size
  claim @accounts[slot].promised >= before.promised
  claim borrowed_by_rate(before, @accounts[slot], drained)
  claim @only_changed(old self, slot)

  account = @accounts[slot]
  @settle(slot, Account { ..account, acknowledged: account.acknowledged + size }, drained)
}

// Lets go of the bytes before an offset, which the far proxy has confirmed.
pub fn Ledger.confirm(edit self, slot: Slot, offset: Size, drained: Size) {
  require slot < @accounts.size, @accounts[slot].state is :open | :closing
  require @accounts[slot].confirmed <= offset <= @accounts[slot].acknowledged
  spec before = old @accounts[slot]

  claim @accounts[slot].state == before.state and @accounts[slot].confirmed == offset
  claim @accounts[slot].acknowledged == before.acknowledged
  claim @accounts[slot].promised >= before.promised
  claim borrowed_by_rate(before, @accounts[slot], drained)
  claim @only_changed(old self, slot)

  @settle(slot, Account { ..@accounts[slot], confirmed: offset }, drained)
}

// The sender has no more to send, so its window is withdrawn. Its bytes are still held.
pub fn Ledger.close(edit self, slot: Slot) {
  require slot < @accounts.size, @accounts[slot].state is :open
  spec before = old @accounts[slot]

  claim @accounts[slot].state is :closing and @accounts[slot].confirmed == before.confirmed
  claim @accounts[slot].acknowledged == before.acknowledged
  claim borrowed_by_rate(before, @accounts[slot], drained: 0)
  claim @only_changed(old self, slot)

  account = @accounts[slot]
  @settle(slot, Account { ..account, state: :closing, promised: account.acknowledged }, drained: 0)
}

// Records that the close is confirmed, unless a byte is still unconfirmed.
pub fn Ledger.confirm_close(edit self, slot: Slot) {
  require slot < @accounts.size
  spec before = old @accounts[slot]

  claim @accounts[slot]
    == if before.state is :closing and before.held() == 0 {
      Account { ..before, state: :closed }
    } else {
      before
    }

  claim @only_changed(old self, slot)

  edit account = @accounts[slot]
  if account.state is :closing and account.held() == 0 { account.state = :closed }
}

// Drops all that a flow holds and was promised, when it's finished or aborted.
pub fn Ledger.release(edit self, slot: Slot) {
  require slot < @accounts.size
  claim @accounts[slot] == Account {}
  claim @only_changed(old self, slot)

  @lent -= @accounts[slot].borrowed
  @lent_for_idling -= @accounts[slot].idle_blocks(@limits.reserve)
  @accounts[slot] = Account {}
}

// Stores a slot's changed account, returns the blocks that it no longer needs, and widens its
// window as far as it may.
fn Ledger.settle(edit self, slot: Slot, take account: Account, drained: Size) {
  proved require slot < @accounts.size and is_covered(account, @limits)
  proved require account.borrowed == @accounts[slot].borrowed
  proved require account.idle_blocks(@limits.reserve)
    <= @accounts[slot].idle_blocks(@limits.reserve)
  proved require account.state is :open or (account.state is :closing and account.window() == 0)

  reserve_end = account.confirmed / block_size + @limits.reserve
  lent_to_others = @lent - account.borrowed
  idling_in_others = @lent_for_idling - @accounts[slot].idle_blocks(@limits.reserve)
  account.borrowed = max(account.promised.ceil_div(block_size) - reserve_end, 0)
  if account.state is :open {
    idle_end =
      account.acknowledged / block_size + @limits.reserve + @limits.for_idling - idling_in_others
    wanted_edge = min(account.acknowledged + @limits.max_window, idle_end * block_size)
    wanted = wanted_edge.ceil_div(block_size) - reserve_end
    account.borrowed = borrow(account.borrowed, wanted, @limits.shared - lent_to_others, drained)
    edge = min((reserve_end + account.borrowed) * block_size, wanted_edge)
    account.promised = max(account.promised, Size.of(edge) else stream_is_too_long())
  }

  @lent = lent_to_others + account.borrowed
  @lent_for_idling = idling_in_others + account.idle_blocks(@limits.reserve)
  @accounts[slot] = account
}

// At a gigabit a second, this takes 18 years.
pub fn stream_is_too_long() -> never { panic("a stream can't have over 2^56 bytes") }

// How many of the available shared blocks a flow gets, if it already has some of them.
fn borrow(had: Blocks, wanted: Int, available: Blocks, drained: Size) -> Blocks {
  claim had <= result <= max(had, available)
  claim result == had or has_earned(result, available - result, drained)

  var blocks = had
  while blocks < min(wanted, available)
      and has_earned(blocks + 1, available - blocks - 1, drained) {
    blocks += 1
  }

  blocks
}

// Whether a flow may borrow this many blocks, which would leave `left` for the others.
//
// While there's plenty, it gets a few round trips' worth of what it drains. As the pool fills, the
// second test takes over, and shares go by the square root of the drain rate. In direct proportion,
// whoever came first would drain most because it had most, and so would keep it. That test also
// leaves a third of the blocks free, in case the flow's receiver stalls.
fn has_earned(blocks: Blocks, left: Blocks, drained: Size) -> Bool {
  per_round = drained / block_size
  blocks <= rounds_of_buffer * per_round and blocks * blocks <= 2 * min(per_round, blocks) * left
}

// Every byte that's held or promised lies in a block that is set aside for this account.
spec fn is_covered(account: Account, limits: Limits) -> Bool {
  account.promised
    <= (account.confirmed / block_size + limits.reserve + account.borrowed) * block_size
}

// A flow borrows no more once it has four round trips' worth of what it drains.
spec fn borrowed_by_rate(before: Account, after: Account, drained: Int) -> Bool {
  after.borrowed <= before.borrowed or after.borrowed * block_size <= 4 * drained
}

pub spec fn Ledger.only_changed(self, before: Ledger, slot: Slot) -> Bool {
  @limits == before.limits
    and @accounts.size == before.accounts.size
    and slot < @accounts.size
    and @free_blocks() + @accounts[slot].blocks()
      == before.free_blocks() + before.accounts[slot].blocks()
    and every other in 0..@accounts.size {
      other == slot or @accounts[other] == before.accounts[other]
    }
}
