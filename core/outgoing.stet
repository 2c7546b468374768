// The bytes that a local sender has handed over, and which of them to put on the hop next.
import ./pool { Buffer, Pool, block_size }
import ./spans { Span, Spans }

pub type Outgoing {
  pub readonly buffer: Buffer,
  pub readonly confirmed: Size = 0,
  pub readonly sent: Size = 0,  // Every byte before this has been sent at least once.
  pub readonly stored: Size = 0,
  lost: Spans = Spans.new(),
  pub readonly written: ProofOnly<List<u8>> = proof_only([]),  // All that was ever stored.
} where confirmed <= sent <= stored
  claim @lost.is_within(@confirmed, @sent)

// The pool has its unconfirmed bytes, in just the blocks that they need. That holds until it's
// discarded.
pub spec fn Outgoing.is_kept_in(self, pool: Pool) -> Bool {
  pool.lends(@buffer)
    and @buffer.first() == @confirmed / block_size
    and @buffer.end() == @stored.ceil_div(block_size)
    and @written.size == @stored
    and every offset in @confirmed..@stored {
      pool.byte_at(@buffer, offset) == some(@written[offset])
    }
}

pub fn Outgoing.new(slot: Size) -> Outgoing { Outgoing { buffer: Buffer.new(:outgoing, slot) } }

// The ledger has to have promised room for the bytes.
pub fn Outgoing.store(edit self, edit pool: Pool, bytes: [u8]) {
  proved require @is_kept_in(pool) and @buffer.direction is :outgoing
  proved require @stored + bytes.size <= Size.largest()
  proved require (@stored + bytes.size).ceil_div(block_size) - @buffer.end()
    <= pool.room_for(:outgoing)
  claim never panics
  claim pool.traded(old pool, @buffer, old @buffer) and @is_kept_in(pool)
  claim @written == old @written + bytes

  if not pool.write(edit @buffer, @stored, bytes) {
    panic("a promised window has room in the pool")
  }

  @stored += bytes.size
  @written = proof_only(@written + bytes)
}

pub fn Outgoing.unsent(self) -> Size { @stored - @sent }

// The bytes to send next. Lost ones go first, since the receiver is waiting for them.
pub fn Outgoing.next_span(self) -> Span? {
  if @lost.runs.first() is some(run) { return run }
  if @sent < @stored { Span { start: @sent, end: @stored } } else { none }
}

// Appends the first `size` bytes of next_span to a packet.
pub fn Outgoing.send(edit self, pool: Pool, size: Size, edit packet: List<u8>) {
  proved require @is_kept_in(pool)
  proved require @next_span() is some(next) and size <= next.size()
  claim never panics
  claim @sent >= old @sent
  claim (old self).next_span() is some(span)
    and span.start + size <= @sent
    and packet == old packet + @written[span.start..span.start + size]

  span = @next_span() else panic("there are bytes to send")
  at = packet.size
  packet.grow_by(size, 0)
  pool.read(@buffer, span.start, edit packet[at..])
  @lost.remove_before(span.start + size)
  @sent = max(@sent, span.start + size)
}

pub fn Outgoing.note_lost(edit self, offset: Size, size: Size) {
  proved require offset + size <= @sent

  start = max(offset, @confirmed)
  if start < offset + size { @lost.add(Span { start, end: offset + size }) }
}

// Frees the bytes before an offset, which the receiver has.
pub fn Outgoing.confirm(edit self, edit pool: Pool, offset: Size) {
  require @confirmed <= offset <= @sent
  proved require @is_kept_in(pool)
  claim never panics
  claim pool.traded(old pool, @buffer, old @buffer) and @is_kept_in(pool)
  claim @confirmed == offset

  @confirmed = offset
  @lost.remove_before(offset)
  pool.release_before(edit @buffer, offset)
}

// Drops every byte. Nothing may be stored afterward.
pub fn Outgoing.discard(edit self, edit pool: Pool) {
  proved require pool.lends(@buffer)
  claim never panics
  claim pool.traded(old pool, @buffer, old @buffer) and @buffer.count() == 0
  claim @confirmed == @sent and @stored == @sent

  pool.release_all(edit @buffer)
  @lost = Spans.new()
  @stored = @sent
  @confirmed = @sent
}
