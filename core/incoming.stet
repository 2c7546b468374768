// Puts the bytes from the far proxy in order, and holds them until the local receiver has them.
import ./pool { Buffer, Pool }
import ./spans { Span, Spans }

pub type Incoming {
  buffer: Buffer = Buffer.new(:incoming),
  pub readonly delivered: Size = 0,  // The receiver has every byte before this.
  pub readonly received: Size = 0,   // Every byte before this has crossed the hop.
  ahead: Spans = Spans.new(),        // The bytes that have arrived beyond a gap.
  pub readonly end: Size? = none,
  pub readonly has_ended: Bool = false,  // The receiver has been told of a clean close.
}
  claim @delivered <= @received
  claim if @has_ended { @end == some(@delivered) }

pub fn Incoming.new() -> Incoming { Incoming {} }

pub fn Incoming.unread(self) -> Int { @received - @delivered }

// Whether a segment that reaches this offset, and may give the stream's end, fits the earlier ones.
pub fn Incoming.agrees_with(self, reach: Size, end: Size?) -> Bool {
  if @end is some(known) { return reach <= known and (end else known) == known }
  highest = @ahead.runs.last()?.end else @received
  end is none or (end is some(size) and max(reach, highest) <= size)
}

pub fn Incoming.set_end(edit self, end: Size) {
  require @agrees_with(0, end)

  @end = end
}

// Returns false if the pool has no room.
pub fn Incoming.store(edit self, edit pool: Pool, offset: Size, bytes: [u8]) -> Bool {
  claim @delivered == old @delivered

  start = max(offset, @received)
  end = offset + bytes.size
  if end <= start { return true }
  if not pool.write(edit @buffer, start, bytes[start - offset..]) { return false }
  if start > @received {
    @ahead.add(Span { start, end })
    return true
  }

  @received = end
  @ahead.remove_before(end)
  if @ahead.runs.first() is some(run) and run.start == end {
    @received = run.end
    @ahead.remove_before(@received)
  }

  true
}

// Copies the bytes that are ready, after the first `skip`, and returns how many it copied.
pub fn Incoming.peek(self, pool: Pool, skip: Size, edit out: [u8]) -> Size {
  if skip >= @unread() { return 0 }
  size = min(out.size, @unread() - skip)
  pool.read(@buffer, @delivered + skip, edit out[..size])
  size
}

pub fn Incoming.deliver(edit self, edit pool: Pool, size: Size) {
  require size <= @unread(), size == 0 or not @has_ended
  claim @delivered == old @delivered + size

  @delivered += size
  pool.release_before(edit @buffer, @delivered)
}

// Ends the stream if its sender has closed and the receiver has every byte. Returns true just once.
pub fn Incoming.try_end(edit self) -> Bool {
  claim result == (not old @has_ended and @end == some(@delivered))
  claim @has_ended == (result or old @has_ended)
  claim @delivered == old @delivered and @end == old @end

  if @has_ended or @end != some(@delivered) { return false }
  @has_ended = true
  true
}

// Drops every byte. Nothing may be stored afterward.
pub fn Incoming.discard(edit self, edit pool: Pool) {
  claim @delivered == old @delivered and @has_ended == old @has_ended

  pool.release_all(edit @buffer)
  @ahead = Spans.new()
  @received = @delivered
}
