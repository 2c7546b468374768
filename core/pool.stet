// The fixed memory that all of a proxy's flows share. It is cut into blocks, and a stream holds
// just the blocks that cover its bytes.

pub const block_size = 2048

// Outgoing bytes come from local senders, and incoming ones from the far proxy.
pub type Direction = outgoing | incoming

pub type Pool {
  bytes: List<u8>,
  free_blocks: List<u32>,
  room: [Size; 2],  // How many more blocks each Direction may take.
}

// One stream's bytes, addressed by their offsets in the stream. Blocks start at multiples of
// block_size, so both proxies need the same number of blocks for the same bytes.
pub type Buffer { direction: Direction, first_block: Size = 0, blocks: Deque<u32> = Deque() }

pub fn Buffer.new(direction: Direction) -> Buffer { Buffer { direction } }

pub fn Pool.new(outgoing_blocks: Size, incoming_blocks: Size) -> Pool {
  count = outgoing_blocks + incoming_blocks
  Pool {
    bytes: List.filled(count * block_size, u8(0)),
    free_blocks: List.filled_by(count, i => u32(i)),
    room: [outgoing_blocks, incoming_blocks],
  }
}

// How many more bytes the unused blocks could hold for one direction.
pub fn Pool.free_space(self, direction: Direction) -> Int { @room[Int(direction)] * block_size }

pub fn Pool.used_space(self) -> Int { @bytes.size - @free_blocks.size * block_size }

// Stores bytes at an offset, and takes blocks for any gap before them too. If there isn't room, it
// changes nothing and returns false.
pub fn Pool.write(edit self, edit buffer: Buffer, offset: Size, bytes: [u8]) -> Bool {
  if bytes.is_empty() { return true }

  missing = (offset + bytes.size).ceil_div(block_size) - buffer.first_block - buffer.blocks.size
  if missing > @room[Int(buffer.direction)] { return false }
  for _ in 0..missing {
    buffer.blocks.push_back(@free_blocks.pop() else panic("room counts the free blocks"))
    @room[Int(buffer.direction)] -= 1
  }

  var done = 0
  while done < bytes.size {
    decreases bytes.size - done

    (at, size) = buffer.locate(offset + done, bytes.size - done)
    @bytes[at..at + size].copy_from(bytes[done..done + size])
    done += size
  }

  true
}

// Fills out with the bytes from an offset on, which have to be in the buffer.
pub fn Pool.read(self, buffer: Buffer, offset: Size, edit out: [u8]) {
  var done = 0
  while done < out.size {
    decreases out.size - done

    (at, size) = buffer.locate(offset + done, out.size - done)
    out[done..done + size].copy_from(@bytes[at..at + size])
    done += size
  }
}

// Gives back each block that lies wholly before an offset.
pub fn Pool.release_before(edit self, edit buffer: Buffer, offset: Size) {
  @release(edit buffer, offset / block_size - buffer.first_block)
}

pub fn Pool.release_all(edit self, edit buffer: Buffer) {
  @release(edit buffer, buffer.blocks.size)
  buffer.blocks.shrink_to_fit()
}

fn Pool.release(edit self, edit buffer: Buffer, count: Int) {
  for _ in 0..count {
    @free_blocks.push(buffer.blocks.pop_front() else panic("only stored bytes are released"))
    @room[Int(buffer.direction)] += 1
    buffer.first_block += 1
  }
}

// Where an offset is in the pool's memory, and how many of the wanted bytes are in the same block.
fn Buffer.locate(self, offset: Size, wanted: Size) -> (Int, Int) {
  within = offset % block_size
  block = @blocks[offset / block_size - @first_block]
  (Int(block) * block_size + within, min(wanted, block_size - within))
}
