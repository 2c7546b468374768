// The bytes that a local sender has handed over, and which of them to put on the hop next.
import ./pool { Buffer, Pool }
import ./spans { Span, Spans }

pub type Outgoing {
  buffer: Buffer = Buffer.new(:outgoing),
  pub readonly confirmed: Size = 0,
  pub readonly sent: Size = 0,  // Every byte before this has been sent at least once.
  pub readonly stored: Size = 0,
  lost: Spans = Spans.new(),
} where confirmed <= sent <= stored

pub fn Outgoing.new() -> Outgoing { Outgoing {} }

// The ledger has to have promised room for the bytes.
pub fn Outgoing.store(edit self, edit pool: Pool, bytes: [u8]) {
  if not pool.write(edit @buffer, @stored, bytes) {
    panic("a promised window has room in the pool")
  }

  @stored += bytes.size
}

// The bytes to send next. Lost ones go first, since the receiver is waiting for them.
pub fn Outgoing.next_span(self) -> Span? {
  if @lost.runs.first() is some(run) { return run }
  if @sent < @stored { Span { start: @sent, end: @stored } } else { none }
}

// Appends the first `size` bytes of next_span to a packet.
pub fn Outgoing.send(edit self, pool: Pool, size: Size, edit packet: List<u8>) {
  claim packet.size == old packet.size + size and packet[..old packet.size] == old packet
  claim (old self).next_span() is some(span) and span.start + size <= @sent

  span = @next_span() else panic("there are bytes to send")
  at = packet.size
  packet.grow_by(size, 0)
  pool.read(@buffer, span.start, edit packet[at..])
  @lost.remove_before(span.start + size)
  @sent = max(@sent, span.start + size)
}

pub fn Outgoing.note_lost(edit self, offset: Size, size: Size) {
  start = max(offset, @confirmed)
  if start < offset + size { @lost.add(Span { start, end: offset + size }) }
}

// Frees the bytes before an offset, which the receiver has.
pub fn Outgoing.confirm(edit self, edit pool: Pool, offset: Size) {
  require @confirmed <= offset <= @sent

  @confirmed = offset
  @lost.remove_before(offset)
  pool.release_before(edit @buffer, offset)
}

// Drops every byte. Nothing may be stored afterward.
pub fn Outgoing.discard(edit self, edit pool: Pool) {
  pool.release_all(edit @buffer)
  @lost = Spans.new()
  @stored = @sent
  @confirmed = @sent
}
