// The bytes of each part of a packet, for the claims that decoding gives back what was encoded.
part of wire

// `bytes` is what put_head, perhaps put_segment and a payload, and then seal wrote.
pub proof fn reads_back(bytes: [u8], body: [u8], seed: u32, head: Head) {
  require is_sealed(bytes, body, seed, head.to.folded),
    are_sendable(head.acks),
    bytes.size <= Size.max_items()

  claim if body == head_bytes(head) { decode(bytes, seed) == Packet { head, segment: none } }
  claim every segment: Segment {
    if is_sendable_segment(segment) and body == head_bytes(head) + segment_bytes(segment) {
      decode(bytes, seed) returns packet and packet == Packet { head, segment }
    }
  }
}

// What the decoder's limits ask of a packet.
pub spec fn is_sendable(packet: Packet) -> Bool {
  are_sendable(packet.head.acks)
    and if packet.segment is some(segment) { is_sendable_segment(segment) }
}

spec fn are_sendable(acks: [Span]) -> Bool { acks.size <= max_ack_runs and is_rising(acks) }

pub spec fn is_rising(acks: [Span]) -> Bool {
  every i in 1..acks.size { acks[i - 1].end <= acks[i].start }
}

pub spec fn is_sendable_segment(segment: Segment) -> Bool {
  segment.offset + segment.payload.size <= Size.largest()
    and if segment.destination is some(bytes) { bytes.size <= max_destination_size }
}

pub spec fn is_sealed(bytes: [u8], body: [u8], seed: u32, folded: u16) -> Bool {
  bytes.size == body.size + checksum_size
    and bytes[..body.size] == body
    and (crc.crc32c_of(seed, body) ^ bytes.load_le32(body.size)) == u32(folded) * both_halves
}

pub spec fn packet_bytes(packet: Packet) -> [u8] {
  head_bytes(packet.head)
    + if packet.segment is some(segment) { segment_bytes(segment) } else { [] }
}

spec fn greeting_bytes(greeting: Greeting) -> [u8] {
  greeting_mark
    + number_bytes(greeting.from)
    + number_bytes(greeting.to)
    + [flag(1, greeting.is_offer)]
}

spec fn number_bytes(number: Int) -> [u8] {
  require number >= 0
  claim if number <= Size.largest() { result.size <= 9 } by { unfold leb128.encoding(number) 9 }

  leb128.encoding(number)
}

pub spec fn head_bytes(head: Head) -> [u8] {
  [u8.wrap(head.to.shown), u8.wrap(head.to.shown >> 8)]
    + number_bytes(head.number)
    + silence_bytes(head.silence)
    + receipt_bytes(head.receipt)
    + acks_bytes(head.acks)
}

spec fn silence_bytes(silence: Silence?) -> [u8] {
  Silence { milliseconds } = silence else return []
  [silence_mark] + number_bytes(milliseconds)
}

spec fn receipt_bytes(receipt: Receipt?) -> [u8] {
  Receipt { number, milliseconds, total, jitter } = receipt else return []
  [receipt_mark]
    + number_bytes(number)
    + number_bytes(milliseconds)
    + number_bytes(total)
    + number_bytes(jitter)
}

spec fn acks_bytes(acks: [Span]) -> [u8] { number_bytes(acks.size) + runs_bytes(acks, 0) }

spec fn runs_bytes(runs: [Span], after: Size) -> [u8] {
  claim result.size <= 18 * runs.size

  first = runs.first() else return []
  run_bytes(first, after) + runs_bytes(runs[1..], first.end)
}

spec fn run_bytes(run: Span, after: Size) -> [u8] {
  number_bytes(max(run.start - after, 0)) + number_bytes(run.end - run.start)
}

pub spec fn segment_bytes(segment: Segment) -> [u8] {
  segment_head_bytes(segment.status, segment.destination, segment.offset) + segment.payload
}

pub spec fn segment_head_bytes(status: Status, destination: [u8]?, offset: Size) -> [u8] {
  number_bytes(status.slot)
    + number_bytes(status.generation)
    + [flags_for(status, destination is not none)]
    + number_bytes(status.delivered)
    + end_bytes(status.end)
    + failure_bytes(status.failure)
    + destination_bytes(destination)
    + number_bytes(offset)
}

spec fn end_bytes(end: Size?) -> [u8] {
  if end is some(size) { number_bytes(size) } else { [] }
}

spec fn failure_bytes(failure: Failure?) -> [u8] {
  if failure is some(reason) { [u8(Int(reason))] } else { [] }
}

spec fn destination_bytes(destination: [u8]?) -> [u8] {
  if destination is some(bytes) { number_bytes(bytes.size) + bytes } else { [] }
}
