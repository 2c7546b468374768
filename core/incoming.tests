const letters = "abcdefghijklmnopqrstuvwxyz"

type Offset = Int where 0 <= it <= 20
type Length = Int where 0 <= it <= 6
type Step = arrive(Offset, Length) | deliver(Length)

test "pieces in any order come out as the stream, up to the first gap" (steps: List<Step>) {
  var pool = Pool.new(0, 1)
  var stream = Incoming.new(slot: 0)
  var has_arrived = [false; 27]
  var delivered = 0
  for step in steps {
    match step {
      :arrive(offset, size) => {
        expect stream.store(edit pool, offset, letters.bytes[offset..offset + size])
        has_arrived[offset..offset + size].fill(true)
      }
      :deliver(size) => if size <= stream.unread() {
        stream.deliver(edit pool, size)
        delivered += size
      }
    }

    gap = has_arrived.find(false) else panic("the last flag is never set")
    var out = [u8(0); 26]
    size = stream.peek(pool, 0, edit out)
    expect out[..size] == letters.bytes[delivered..gap]
  }
}

test "a stream ends only when its last byte is delivered" {
  var pool = Pool.new(0, 1), stream = Incoming.new(slot: 0)
  stream.set_end(2)
  expect not stream.try_end()
  expect stream.store(edit pool, 0, "ab") and not stream.try_end()
  stream.deliver(edit pool, 1)
  expect not stream.try_end()
  stream.deliver(edit pool, 1)
  expect stream.try_end() and not stream.try_end()
}

test "an end can't move, or cut off bytes" {
  var pool = Pool.new(0, 1), stream = Incoming.new(slot: 0)
  expect stream.store(edit pool, 3, "de")
  expect not stream.agrees_with(0, 4) and not stream.agrees_with(7, 6)
  stream.set_end(5)
  expect stream.agrees_with(5, 5) and stream.agrees_with(5, none)
  expect not stream.agrees_with(0, 6) and not stream.agrees_with(6, none)
}
