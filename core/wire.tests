type Destination = List<u8> where it.size <= max_destination_size

fn sample() -> List<u8> {
  var out = List<u8>()
  head = Head {
    to: Tag { shown: 2, folded: 77 },
    number: 300,
    silence: none,
    receipt: none,
    acks: [Span { start: 1, end: 4 }],
  }

  put_head(edit out, head)
  put_segment(edit out, Status { slot: 5, generation: 6, end: 2 }, "db".bytes, 0)
  out.extend("hi")
  seal(edit out, 9, folded: 77)
  out
}

test "a packet's layout" {
  bytes = sample()
  expect bytes[..bytes.size - checksum_size]
    == [2, 0, 0xac, 2, 1, 1, 3, 5, 6, 5, 0, 2, 2, 'd', 'b', 0, 'h', 'i']
}

test "a packet reads back" (
  tag: Tag,
  number: Size,
  silence: Silence?,
  receipt: Receipt?,
  status: Status,
  to: Destination?,
  at: u32,
  data: [u8],
) {
  acks: List<Span> = [Span { start: 1, end: 9 }, Span { start: 200, end: 1 << 40 }]
  destination: [u8]? = if to is some(bytes) { bytes[..] } else { none }
  var out = List<u8>()
  head = Head { to: tag, number, silence, receipt, acks }
  put_head(edit out, head)
  put_segment(edit out, status, destination, at)
  out.extend(data)
  seal(edit out, 9, tag.folded)
  segment = Segment { status, destination, offset: at, payload: data }
  expect decode(out, 9) == Packet { head, segment }
}

test "a flipped bit, a cut or another seed is noticed" {
  bytes = sample()
  expect decode(bytes, 8) fails :damaged
  for at in 0..bytes.size {
    expect decode(bytes[..at], 9) fails :damaged
    for bit in 0..8 {
      var changed = sample()
      changed[at] ^= u8(1 << bit)
      expect decode(changed, 9) fails :damaged
    }
  }
}

test "nonsense with a good checksum is malformed" {
  var out: List<u8> = each(
    [1, 0],                                    // The head is cut short.
    [0, 0, 3, 0],                              // No ticket has this tag.
    [1, 0, 3, silence_mark],                   // The silence is cut short.
    [1, 0, 3, receipt_mark, 1, 2],             // The receipt is cut short.
    [1, 0, 3, 17],                             // There are too many runs.
    [1, 0, 3, 1, 5, 0],                        // A run is empty.
    [1, 0, 3, 0, 0, 1, failure_bit, 0, 6, 0],  // No failure has this code.
  )

  seal(edit out, 9, folded: 0)
  expect decode(out, 9) fails :malformed
}

test "the longest header leaves room for a payload" {
  big = 1 << 56
  step = big / (2 * max_ack_runs)
  acks =
    List.filled_by(max_ack_runs, i => Span { start: (2 * i + 1) * step, end: (2 * i + 2) * step })
  status = Status { slot: 65535, generation: big, delivered: big, end: big, failure: :reset }
  var out = List<u8>()
  head = Head {
    to: Tag { shown: 0xffff, folded: 0 },
    number: big,
    silence: Silence { milliseconds: big },
    receipt: Receipt { number: big, milliseconds: big, total: big, jitter: big },
    acks,
  }

  put_head(edit out, head)
  put_segment(edit out, status, List.filled(max_destination_size, u8(0))[..], big)
  seal(edit out, 0, folded: 0)
  expect out.size + 64 <= min_packet_size
}

test "a greeting's layout" {
  var out: List<u8> = [7]
  write_greeting(edit out, Greeting { from: 300, to: 5, is_offer: true }, 9)
  expect out[..out.size - checksum_size] == [0, 0, 0xac, 2, 5, 1]
  expect is_greeting(out) and not is_greeting(sample())
}

test "a greeting reads back, unless it's damaged" (greeting: Greeting, at: u8, bit: u8) {
  var out = List<u8>()
  write_greeting(edit out, greeting, 9)
  expect decode_greeting(out, 9) == greeting
  expect decode_greeting(out, 8) fails :damaged
  out[at % out.size] ^= u8(1 << (bit % 8))
  expect decode_greeting(out, 9) fails :damaged
}

test "a greeting that's cut short, or has no ticket, is malformed" {
  var out: List<u8> = each([0, 0, 1, 2], [0, 0, 0, 2, 0])
  seal(edit out, 9, folded: 0)
  expect decode_greeting(out, 9) fails :malformed
}
