// The fixed memory that all of a proxy's flows share. It is cut into blocks, and a stream holds
// just the blocks that cover its bytes.

pub const block_size = 2048

// Outgoing bytes come from local senders, and incoming ones from the far proxy.
pub type Direction = outgoing | incoming

pub type Pool {
  bytes: List<u8>,
  free_blocks: List<u32>,
  room: [Size; 2],                 // How many more blocks each Direction may take.
  places: ProofOnly<List<Place>>,  // Where each block is.
}
  claim @bytes.size == @places.size * block_size
  claim @room[0] + @room[1] == @free_blocks.size
  claim every at, block in @free_blocks { block < @places.size and @places[block] == :free(at) }

// A block is at one position in the free list, or is lent to one direction of one slot, as one
// block of its stream. Since it has only one place, no two streams can share it.
type Place = free(Int) | lent(Direction, Int, Int)

// One stream's bytes, addressed by their offsets in the stream. Blocks start at multiples of
// block_size, so both proxies need the same number of blocks for the same bytes.
pub type Buffer {
  pub readonly direction: Direction,
  slot: ProofOnly<Int>,
  first_block: Size = 0,
  blocks: Deque<u32> = Deque(),
}

// A pool has at most one buffer in use for each direction of each slot.
pub fn Buffer.new(direction: Direction, slot: Size) -> Buffer {
  Buffer { direction, slot: proof_only(slot) }
}

pub spec fn Buffer.is_for(self, direction: Direction, slot: Int) -> Bool {
  @direction == direction and @slot == slot
}

pub spec fn Buffer.is_apart_from(self, other: Buffer) -> Bool {
  not other.is_for(@direction, @slot)
}

// The buffer has the stream's blocks from `first` up to `end`.
pub spec fn Buffer.first(self) -> Int { @first_block }
pub spec fn Buffer.end(self) -> Int { @first_block + @blocks.size }
pub spec fn Buffer.count(self) -> Int { @blocks.size }

pub spec fn Buffer.covers(self, start: Int, end: Int) -> Bool {
  @first() * block_size <= start and end <= @end() * block_size
}

pub spec fn Pool.size(self) -> Int { @bytes.size }
pub spec fn Pool.used_blocks(self) -> Int { @places.size - @free_blocks.size }

// How many more blocks a direction may take.
pub spec fn Pool.room_for(self, direction: Direction) -> Int { @room[Int(direction)] }

// Each of the buffer's blocks is its own.
pub spec fn Pool.lends(self, buffer: Buffer) -> Bool {
  opaque
  buffer.end() * block_size <= Size.largest() and every at, block in buffer.blocks.items() {
    block < @places.size
      and @places[block] == :lent(buffer.direction, buffer.slot, buffer.first_block + at)
  }
}

// Every other stream has what it had before.
pub spec fn Pool.spares_all_but(self, before: Pool, buffer: Buffer) -> Bool {
  every other: Buffer {
    if other.is_apart_from(buffer) and before.lends(other) {
      @lends(other) and @has_same_bytes(before, other, other)
    }
  }
}

// The byte that the pool's memory has for an offset of a stream.
pub spec fn Pool.byte_at(self, buffer: Buffer, offset: Int) -> u8? {
  opaque
  if buffer.blocks.items().get(offset / block_size - buffer.first_block) is some(block)
      and offset >= 0 {
    @bytes.get(Int(block) * block_size + offset % block_size)
  } else {
    none
  }
}

// Wherever a buffer has a block both now and before, its bytes are the same.
pub spec fn Pool.has_same_bytes(self, before: Pool, buffer: Buffer, was: Buffer) -> Bool {
  every offset in max(buffer.first(), was.first()) * block_size
      ..min(buffer.end(), was.end()) * block_size {
    @byte_at(buffer, offset) == before.byte_at(was, offset)
  }
}

// The buffer has these bytes, from this offset on.
pub spec fn Pool.holds(self, buffer: Buffer, start: Int, bytes: [u8]) -> Bool {
  every offset in start..start + bytes.size {
    @byte_at(buffer, offset) == some(bytes[offset - start])
  }
}

// The buffer has only traded blocks with its direction's room.
pub spec fn Pool.traded(self, before: Pool, buffer: Buffer, was: Buffer) -> Bool {
  buffer.is_for(was.direction, was.slot)
    and @lends(buffer)
    and @size() == before.size()
    and @used_blocks() == before.used_blocks() + buffer.count() - was.count()
    and @spares_all_but(before, was)
    and every direction: Direction {
      @room_for(direction)
        == before.room_for(direction)
          + if direction == was.direction { was.blocks.size - buffer.blocks.size } else { 0 }
    }
}

pub fn Pool.new(outgoing_blocks: Size, incoming_blocks: Size) -> Pool {
  claim result.room_for(:outgoing) == outgoing_blocks and result.used_blocks() == 0
  claim result.size() == (outgoing_blocks + incoming_blocks) * block_size

  count = outgoing_blocks + incoming_blocks
  Pool {
    bytes: List.filled(count * block_size, u8(0)),
    free_blocks: List.filled_by(count, i => u32(i)),
    room: [outgoing_blocks, incoming_blocks],
    places: proof_only(range_list(0, count).map(at => Place.free(at))),
  }
}

// How many more bytes the unused blocks could hold for one direction.
pub fn Pool.free_space(self, direction: Direction) -> Int { @room[Int(direction)] * block_size }

pub fn Pool.used_space(self) -> Int { @bytes.size - @free_blocks.size * block_size }

// Stores bytes at an offset, and takes blocks for any gap before them too. If there isn't room, it
// changes nothing and returns false.
pub fn Pool.write(edit self, edit buffer: Buffer, offset: Size, bytes: [u8]) -> Bool {
  proved require @lends(buffer) and buffer.first() * block_size <= offset
  proved require offset + bytes.size <= Size.largest()
  spec was = old buffer
  spec needed = if bytes.size == 0 { 0 } else { (offset + bytes.size).ceil_div(block_size) }

  claim never panics
  claim result == (needed - was.end() <= (old self).room_for(was.direction))
  claim @traded(old self, buffer, was) and buffer.first() == was.first()
  claim buffer.end() == if result { max(was.end(), needed) } else { was.end() }
  claim if result { @holds(buffer, offset, bytes) }
  claim every other in was.first() * block_size..was.end() * block_size {
    (result and offset <= other < offset + bytes.size)
      or @byte_at(buffer, other) == (old self).byte_at(was, other)
  }

  if bytes.is_empty() { return true }

  missing = (offset + bytes.size).ceil_div(block_size) - buffer.first_block - buffer.blocks.size
  if missing > @room[Int(buffer.direction)] { return false }
  for taken in 0..missing {
    invariant @traded(old self, buffer, was)
    invariant buffer.first() == was.first() and buffer.end() == was.end() + taken

    @lend_block(edit buffer)
  }

  var done = 0
  while done < bytes.size {
    // The bytes that are done are in place.
    invariant 0 <= done <= bytes.size and @holds(buffer, offset, bytes[..done])

    // No other byte that the stream had has changed.
    invariant every other in was.first() * block_size..was.end() * block_size {
      offset <= other < offset + done or @byte_at(buffer, other) == (old self).byte_at(was, other)
    }

    decreases bytes.size - done

    done += @write_in_block(buffer, offset + done, bytes[done..])
  }

  true
}

// Writes as many of the bytes as fit in the offset's block, and returns how many.
fn Pool.write_in_block(edit self, buffer: Buffer, offset: Size, bytes: [u8]) -> Int {
  proved require @lends(buffer) and buffer.covers(offset, offset + 1)
  claim never panics
  claim result == min(bytes.size, block_size - offset % block_size)
  claim @traded(old self, buffer, buffer) and @holds(buffer, offset, bytes[..result])
  claim every other in buffer.first() * block_size..buffer.end() * block_size {
    offset <= other < offset + result
      or @byte_at(buffer, other) == (old self).byte_at(buffer, other)
  }

  (at, size) = buffer.locate(offset, bytes.size)
  @bytes[at..at + size].copy_from(bytes[..size])
  size
}

fn Pool.lend_block(edit self, edit buffer: Buffer) {
  proved require @lends(buffer) and @room_for(buffer.direction) > 0
  proved require (buffer.end() + 1) * block_size <= Size.largest()
  claim never panics
  claim @traded(old self, buffer, old buffer) and @has_same_bytes(old self, buffer, old buffer)
  claim buffer.first() == (old buffer).first() and buffer.end() == (old buffer).end() + 1

  block = @free_blocks.pop() else panic("room counts the free blocks")
  @places =
    proof_only(@places.with_item_at(block, :lent(buffer.direction, buffer.slot, buffer.end())))
  buffer.blocks.push_back(block)
  @room[Int(buffer.direction)] -= 1
}

// Fills out with the bytes from an offset on, which have to be in the buffer.
pub fn Pool.read(self, buffer: Buffer, offset: Size, edit out: [u8]) {
  proved require @lends(buffer) and buffer.covers(offset, offset + out.size)
  claim never panics
  claim @holds(buffer, offset, out)

  var done = 0
  while done < out.size {
    decreases out.size - done

    (at, size) = buffer.locate(offset + done, out.size - done)
    out[done..done + size].copy_from(@bytes[at..at + size])
    done += size
  }
}

// Gives back each block that lies wholly before an offset.
pub fn Pool.release_before(edit self, edit buffer: Buffer, offset: Size) {
  proved require @lends(buffer) and buffer.first() <= offset / block_size <= buffer.end()
  claim never panics
  claim @traded(old self, buffer, old buffer) and @has_same_bytes(old self, buffer, old buffer)
  claim buffer.first() == offset / block_size and buffer.end() == (old buffer).end()

  @release(edit buffer, offset / block_size - buffer.first_block)
}

pub fn Pool.release_all(edit self, edit buffer: Buffer) {
  proved require @lends(buffer)
  claim never panics
  claim @traded(old self, buffer, old buffer) and @has_same_bytes(old self, buffer, old buffer)
  claim buffer.first() == buffer.end()

  @release(edit buffer, buffer.blocks.size)
  buffer.blocks.shrink_to_fit()
}

fn Pool.release(edit self, edit buffer: Buffer, count: Int) {
  proved require @lends(buffer) and 0 <= count <= buffer.blocks.size
  claim never panics
  claim @traded(old self, buffer, old buffer) and @has_same_bytes(old self, buffer, old buffer)
  claim buffer.first() == (old buffer).first() + count and buffer.end() == (old buffer).end()

  for released in 0..count {
    invariant buffer.first() == (old buffer).first() + released
      and buffer.end() == (old buffer).end()

    @release_block(edit buffer)
  }
}

fn Pool.release_block(edit self, edit buffer: Buffer) {
  proved require @lends(buffer) and buffer.blocks.size > 0
  claim never panics
  claim @traded(old self, buffer, old buffer) and @has_same_bytes(old self, buffer, old buffer)
  claim buffer.first() == (old buffer).first() + 1 and buffer.end() == (old buffer).end()

  block = buffer.blocks.pop_front() else panic("only stored bytes are released")
  @places = proof_only(@places.with_item_at(block, :free(@free_blocks.size)))
  @free_blocks.push(block)
  @room[Int(buffer.direction)] += 1
  buffer.first_block += 1
}

// Where an offset is in the pool's memory, and how many of the wanted bytes are in the same block.
fn Buffer.locate(self, offset: Size, wanted: Size) -> (Int, Int) {
  within = offset % block_size
  block = @blocks[offset / block_size - @first_block]
  (Int(block) * block_size + within, min(wanted, block_size - within))
}
