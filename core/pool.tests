import random

fn contents(pool: Pool, buffer: Buffer, from: Size, to: Size) -> List<u8> {
  var out = List.filled(to - from, u8(0))
  pool.read(buffer, from, edit out)
  out
}

test "a write that doesn't fit changes nothing" {
  var pool = Pool.new(2, 1), buffer = Buffer.new(:outgoing, slot: 0)
  expect pool.write(edit buffer, 0, "kept")
  expect not pool.write(edit buffer, 0, List.filled(2 * block_size + 1, u8(7)))
  expect contents(pool, buffer, 0, 4) == "kept".bytes
  expect pool.free_space(:outgoing) == block_size
}

test "one direction can't take the other's room" {
  var pool = Pool.new(1, 1)
  var outgoing = Buffer.new(:outgoing, slot: 0)
  var incoming = Buffer.new(:incoming, slot: 0)
  expect not pool.write(edit incoming, block_size, "x")
  expect pool.write(edit incoming, block_size - 1, "x")
  expect pool.write(edit outgoing, 0, "y")
}

type Stream = Int where 0 <= it < 3
type Amount = Int where 0 <= it <= 3 * block_size
type Step = append(Stream, Amount) | release(Stream, Amount) | restart(Stream)
data Model { bytes: List<u8> = [], start: Size = 0 }

test "streams that share the pool keep their own bytes" (steps: List<Step>) {
  var pool = Pool.new(8, 0), rng = random.new(1)
  var buffers = List.filled_by(3, i => Buffer.new(:outgoing, i)), models = List.filled(3, Model {})
  for step in steps {
    match step {
      :append(i, size) => {
        bytes = rng.bytes(size)
        if pool.write(edit buffers[i], models[i].bytes.size, bytes) {
          models[i].bytes.extend(bytes)
        }
      }
      :release(i, size) => {
        models[i].start = min(models[i].start + size, models[i].bytes.size)
        pool.release_before(edit buffers[i], models[i].start)
      }
      :restart(i) => {
        pool.release_all(edit buffers[i])
        buffers[i] = Buffer.new(:outgoing, i)
        models[i] = Model {}
      }
    }

    for i, model in models {
      expect contents(pool, buffers[i], model.start, model.bytes.size) == model.bytes[model.start..]
    }

    used = models.sum(model => model.bytes.size.ceil_div(block_size) - model.start / block_size)
    expect pool.free_space(:outgoing) == (8 - used) * block_size
  }
}
