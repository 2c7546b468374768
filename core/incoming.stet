// Puts the bytes from the far proxy in order, and holds them until the local receiver has them.
import ./pool { Buffer, Pool, block_size }
import ./spans { Span, Spans }

pub type Incoming {
  pub readonly buffer: Buffer,
  pub readonly delivered: Size = 0,  // The receiver has every byte before this.
  pub readonly received: Size = 0,   // Every byte before this has crossed the hop.
  ahead: Spans = Spans.new(),        // The bytes that have arrived beyond a gap.
  pub readonly end: Size? = none,
  pub readonly has_ended: Bool = false,  // The receiver has been told of a clean close.
}
  claim @delivered <= @received
  claim if @has_ended { @end == some(@delivered) }
  claim @received <= (@end else Size.largest())
    and @ahead.is_within(@received + 1, @end else Size.largest())

// It has the blocks for all that has arrived and isn't delivered, as it does until it's discarded.
pub spec fn Incoming.is_intact(self) -> Bool {
  @buffer.first() == @delivered / block_size
    and @received <= @buffer.end() * block_size
    and @ahead.is_within(0, @buffer.end() * block_size)
}

// The byte at an offset, if it has arrived and isn't yet delivered.
pub spec fn Incoming.byte(self, pool: Pool, offset: Size) -> u8? {
  if @delivered <= offset < @received or @ahead.covers(offset) {
    pool.byte_at(@buffer, offset)
  } else {
    none
  }
}

pub fn Incoming.new(slot: Size) -> Incoming { Incoming { buffer: Buffer.new(:incoming, slot) } }

pub fn Incoming.unread(self) -> Int { @received - @delivered }

// Whether a segment that reaches this offset, and may give the stream's end, fits the earlier ones.
pub fn Incoming.agrees_with(self, reach: Size, end: Size?) -> Bool {
  if @end is some(known) { return reach <= known and (end else known) == known }
  highest = @ahead.runs.last()?.end else @received
  end is none or (end is some(size) and max(reach, highest) <= size)
}

pub fn Incoming.set_end(edit self, end: Size) {
  require @agrees_with(0, end)

  @end = end
}

// Returns false if the pool has no room.
pub fn Incoming.store(edit self, edit pool: Pool, offset: Size, bytes: [u8]) -> Bool {
  proved require pool.lends(@buffer) and @is_intact()
  proved require offset + bytes.size <= (@end else Size.largest())
  claim never panics
  claim pool.traded(old pool, @buffer, old @buffer) and @is_intact()
  claim @delivered == old @delivered
  claim every at: Size {
    @byte(pool, at)
      == if result and max(offset, old @received) <= at < offset + bytes.size {
        some(bytes[at - offset])
      } else {
        (old self).byte(old pool, at)
      }
  }

  start = max(offset, @received)
  end = offset + bytes.size
  if end <= start { return true }
  if not pool.write(edit @buffer, start, bytes[start - offset..]) { return false }
  if start > @received {
    @ahead.add(Span { start, end })
    return true
  }

  @received = end
  @ahead.remove_before(end)
  if @ahead.runs.first() is some(run) and run.start == end {
    @received = run.end
    @ahead.remove_before(@received)
  }

  true
}

// Copies the bytes that are ready, after the first `skip`, and returns how many it copied.
pub fn Incoming.peek(self, pool: Pool, skip: Size, edit out: [u8]) -> Size {
  proved require pool.lends(@buffer) and @is_intact()
  claim never panics
  claim result == min(out.size, max(@unread() - skip, 0))
  claim every at in 0..result { @byte(pool, @delivered + skip + at) == some(out[at]) }

  if skip >= @unread() { return 0 }
  size = min(out.size, @unread() - skip)
  pool.read(@buffer, @delivered + skip, edit out[..size])
  size
}

pub fn Incoming.deliver(edit self, edit pool: Pool, size: Size) {
  require size <= @unread(), size == 0 or not @has_ended
  proved require pool.lends(@buffer) and @is_intact()
  claim never panics
  claim pool.traded(old pool, @buffer, old @buffer) and @is_intact()
  claim @delivered == old @delivered + size
  claim every at: Size {
    at < @delivered or @byte(pool, at) == (old self).byte(old pool, at)
  }

  @delivered += size
  pool.release_before(edit @buffer, @delivered)
}

// Ends the stream if its sender has closed and the receiver has every byte. Returns true just once.
pub fn Incoming.try_end(edit self) -> Bool {
  claim result == (not old @has_ended and @end == some(@delivered))
  claim @has_ended == (result or old @has_ended)
  claim @delivered == old @delivered and @end == old @end

  if @has_ended or @end != some(@delivered) { return false }
  @has_ended = true
  true
}

// Drops every byte. Nothing may be stored afterward.
pub fn Incoming.discard(edit self, edit pool: Pool) {
  proved require pool.lends(@buffer)
  claim never panics
  claim pool.traded(old pool, @buffer, old @buffer) and @buffer.count() == 0
  claim @delivered == old @delivered and @has_ended == old @has_ended

  pool.release_all(edit @buffer)
  @ahead = Spans.new()
  @received = @delivered
}
