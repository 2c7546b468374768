// The packets that cross the hop. Numbers are LEB128 varints unless a size is given.
//
//   head      the tag's shown half (2 bytes, never 0), number, and then:
//     silence   254 (1 byte), the milliseconds since the sender last heard the far proxy
//     receipt   255 (1 byte), number, milliseconds, total, jitter
//     acks      count, and for each run of received packets: the gap before it, its size
//   segment   slot, generation, flags (1 byte), delivered, [end], [failure (1 byte)],
//             [destination's size, destination], offset, payload
//   checksum  CRC-32C, with the tag's folded half XORed into both of its halves (4 bytes)
//
// The silence, the receipt and the segment are optional, and the segment's flags say which of the
// bracketed fields it has. A greeting is:
//
//   0 (2 bytes), from, to, is_offer (1 byte), checksum
part layout

import crc
import cursor { Cursor }
import leb128

import ./ledger { Slot }
import ./spans { Span }

must only panic explicitly

pub const checksum_size = 4
pub const greeting_size = 23  // At most, when a proxy writes it.
pub const max_ack_runs = 16
pub const max_destination_size = 255

// Even with the longest head and status, a packet of this size has room for some payload.
pub const min_packet_size = 700

// The most that put_head and put_segment can write, rounded up.
pub const max_head_size = 371
pub const max_segment_head_size = 320

const greeting_mark: [u8] = [0, 0]
const silence_mark: u8 = 254  // No count of acks starts with either of these.
const receipt_mark: u8 = 255
const both_halves: u32 = 0x1_0001

const end_bit: u8 = 1
const failure_bit: u8 = 2
const destination_bit: u8 = 4
const confirms_end_bit: u8 = 8
const retired_bit: u8 = 16

// Why a flow was aborted. A host reports the first four, and the proxies find the last two. Their
// positions are their codes on the hop.
pub type Failure = reset | refused | unreachable | timed_out | hop_down | proxy_restarted

pub type BadPacket = damaged | malformed

BadPacket is Shown {
  fn text(self) -> Text {
    match self {
      :damaged => "the packet is damaged, or isn't from a far proxy with the same settings"
      :malformed => "the packet breaks the proxies' protocol"
    }
  }
}

// Names one proxy's side of one pairing. core/pairing.stet says how they are chosen.
pub type Ticket = Int where 1 <= it < 1 << 56

// A proxy says which ticket it's using, and which one that is paired with, or 0 if none. In an
// offer, it only says that it would use `from`, if the ticket `to` were paired with it.
pub data Greeting { from: Ticket, to: Size, is_offer: Bool = false }

// Stands for the receiver's ticket in the packets of a pairing. Half of it is folded into the
// checksum, since just two more bytes in each status slow an upload beside many downloads by 3%.
// So a packet is only known to be intact once its tag has been found to be the right one.
pub data Tag { shown: u16, folded: u16 } where shown != 0

// Says how long the packet's sender has gone without hearing the far proxy.
pub data Silence { milliseconds: Size }

pub fn Silence.new(length: Duration) -> Silence { Silence { milliseconds: length.abs().ms() } }
pub fn Silence.length(self) -> Duration { Duration.from_ms(@milliseconds) }

// Says when the packet with this number arrived, and the total of the bytes that have arrived so
// far. Those only mean anything beside another receipt's. `jitter` is the most milliseconds that
// a packet has lately been overtaken by.
pub data Receipt { number: Size, milliseconds: Size, total: Size, jitter: Size = 0 }

// All that one proxy has to tell the other about a flow. Each field only ever moves forward, so
// statuses may be lost, repeated or reordered, as long as the newest gets through.
pub data Status {
  slot: Slot,
  generation: Size,            // Tells apart the flows that have used the slot.
  delivered: Size = 0,         // How many bytes this side's receiver has.
  end: Size? = none,           // The size of this side's stream, once its sender has closed.
  confirms_end: Bool = false,  // This side's receiver has the whole stream, and its close.
  failure: Failure? = none,
  is_retired: Bool = false,  // This side is done with the flow, and its slot can be used again.
}

pub data Segment { status: Status, destination: [u8]?, offset: Size, payload: [u8] }

// The part of a packet that's about the hop, and not about any flow.
pub data Head {
  to: Tag,
  number: Size,  // This is 0 in a packet that needs no acknowledgment.
  silence: Silence?,
  receipt: Receipt?,
  acks: List<Span>,  // In rising order.
}

pub data Packet { head: Head, segment: Segment? }

// No flow has this generation, so bytes that follow it only make a packet longer.
pub const filler_status = Status { slot: 0, generation: 0 }

pub fn Segment.is_filler(self) -> Bool { @status == filler_status and @payload.size > 0 }

pub fn put_head(edit out: List<u8>, head: Head) {
  proved require is_rising(head.acks)
  claim never panics
  claim out == old out + head_bytes(head)
  claim if head.acks.size <= max_ack_runs { out.size <= old out.size + max_head_size }

  out.put_le16(head.to.shown)
  put(edit out, head.number)
  if head.silence is some(silence) { put_silence(edit out, silence) }
  if head.receipt is some(receipt) { put_receipt(edit out, receipt) }
  put_acks(edit out, head.acks)
}

fn put_silence(edit out: List<u8>, silence: Silence) {
  claim out == old out + silence_bytes(silence)

  out.push(silence_mark)
  put(edit out, silence.milliseconds)
}

fn put_receipt(edit out: List<u8>, receipt: Receipt) {
  claim out == old out + receipt_bytes(receipt)

  out.push(receipt_mark)
  put(edit out, receipt.number)
  put(edit out, receipt.milliseconds)
  put(edit out, receipt.total)
  put(edit out, receipt.jitter)
}

fn put_acks(edit out: List<u8>, acks: [Span]) {
  proved require is_rising(acks)
  claim never panics
  claim out == old out + acks_bytes(acks)

  put(edit out, acks.size)
  var end: Size = 0
  for i, run in acks {
    invariant end == if i == 0 { 0 } else { acks[i - 1].end }
    invariant out + runs_bytes(acks[i..], end) == old out + acks_bytes(acks)

    put(edit out, Size.of(run.start - end) else panic("acks are in rising order"))
    put(edit out, run.size())
    end = run.end
  }
}

// Writes a segment up to its payload, which the caller appends.
pub fn put_segment(edit out: List<u8>, status: Status, destination: [u8]?, offset: Size) {
  claim out == old out + segment_head_bytes(status, destination, offset)
  claim if (destination?.size else 0) <= max_destination_size {
    out.size <= old out.size + max_segment_head_size
  }

  put(edit out, status.slot)
  put(edit out, status.generation)
  out.push(flags_for(status, has_destination: destination is not none))
  put(edit out, status.delivered)
  if status.end is some(end) { put(edit out, end) }
  if status.failure is some(failure) { out.push(u8(Int(failure))) }
  if destination is some(bytes) { cursor.put_length_prefixed(edit out, bytes) }
  put(edit out, offset)
}

fn flags_for(status: Status, has_destination: Bool) -> u8 {
  claim ((result & end_bit) != 0) == (status.end is not none)
  claim ((result & failure_bit) != 0) == (status.failure is not none)
  claim ((result & destination_bit) != 0) == has_destination
  claim ((result & confirms_end_bit) != 0) == status.confirms_end
  claim ((result & retired_bit) != 0) == status.is_retired

  flag(end_bit, status.end is not none)
    | flag(failure_bit, status.failure is not none)
    | flag(destination_bit, has_destination)
    | flag(confirms_end_bit, status.confirms_end)
    | flag(retired_bit, status.is_retired)
}

// Ends a packet. It only decodes with the same seed.
pub fn seal(edit out: List<u8>, seed: u32, folded: u16) {
  claim is_sealed(out, old out, seed, folded)

  out.put_le32(crc.crc32c(seed, out) ^ (u32(folded) * both_halves))
}

pub fn decode(bytes: [u8], seed: u32) -> Packet fails BadPacket {
  claim never panics
  claim if succeeds { is_sendable(result) and not is_greeting(bytes) }
  claim every packet: Packet {
    if is_sendable(packet) and is_sealed(bytes, packet_bytes(packet), seed, packet.head.to.folded) {
      succeeds and result == packet
    }
  }

  (body, folded) = unseal(bytes, seed)
  var input = cursor.new(body)
  read_packet(edit input, folded) catch _ { fail :malformed }
}

// Returns a packet's body, and what was folded into its checksum.
fn unseal(bytes: [u8], seed: u32) -> ([u8], u16) fails BadPacket {
  if bytes.size < checksum_size { fail :damaged }
  body = bytes[..bytes.size - checksum_size]
  difference = crc.crc32c(seed, body) ^ bytes.load_le32(body.size)
  if difference % both_halves != 0 { fail :damaged }
  (body, u16(difference / both_halves))
}

// Replaces `out` with a whole packet.
pub fn write_greeting(edit out: List<u8>, greeting: Greeting, seed: u32) {
  claim never panics
  claim out.size <= min_packet_size and is_greeting(out)
  claim decode_greeting(out, seed) == greeting

  out.clear()
  out.extend(greeting_mark)
  put(edit out, greeting.from)
  put(edit out, greeting.to)
  out.push(flag(1, greeting.is_offer))
  seal(edit out, seed, folded: 0)
}

pub fn is_greeting(bytes: [u8]) -> Bool { bytes.starts_with(greeting_mark) }

pub fn decode_greeting(bytes: [u8], seed: u32) -> Greeting fails BadPacket {
  claim never panics
  claim every greeting: Greeting {
    if is_sealed(bytes, greeting_bytes(greeting), seed, 0) { succeeds and result == greeting }
  }

  (body, folded) = unseal(bytes, seed)
  if folded != 0 { fail :damaged }
  var input = cursor.new(body)
  read_greeting(edit input) catch _ { fail :malformed }
}

fn read_greeting(edit input: Cursor) -> Greeting {
  claim every greeting: Greeting {
    if old input.rest == greeting_bytes(greeting) { succeeds and result == greeting }
  }

  _ = input.bytes(greeting_mark.size)
  Greeting {
    from: Ticket.of(read_number(edit input)) else fail BadPacket.malformed,
    to: read_number(edit input),
    is_offer: input.u8() != 0,
  }
}

fn read_packet(edit input: Cursor, folded: u16) -> Packet {
  claim every packet: Packet {
    if is_sendable(packet)
        and packet.head.to.folded == folded
        and old input.rest == packet_bytes(packet) {
      succeeds and result == packet
    }
  }

  head = read_head(edit input, folded)
  segment: Segment? = if input.is_at_end() { none } else { read_segment(edit input) }
  Packet { head, segment }
}

fn read_head(edit input: Cursor, folded: u16) -> Head {
  claim every head: Head {
    if head.to.folded == folded
        and are_sendable(head.acks)
        and (old input.rest).starts_with(head_bytes(head)) {
      succeeds and result == head and old input.rest == head_bytes(head) + input.rest
    }
  }

  shown = input.le16()
  if shown == 0 { fail BadPacket.malformed }
  Head {
    to: Tag { shown, folded },
    number: read_number(edit input),
    silence: read_silence(edit input),
    receipt: read_receipt(edit input),
    acks: read_acks(edit input),
  }
}

fn read_silence(edit input: Cursor) -> Silence? {
  claim every silence: Silence {
    if (old input.rest).starts_with(silence_bytes(silence)) {
      succeeds and result == silence and old input.rest == silence_bytes(silence) + input.rest
    }
  }

  claim if not (old input.rest).starts_with([silence_mark]) {
    succeeds and result is none and input.rest == old input.rest
  }

  if not input.rest.starts_with([silence_mark]) { return none }
  _ = input.u8()
  Silence { milliseconds: read_number(edit input) }
}

fn read_receipt(edit input: Cursor) -> Receipt? {
  claim every receipt: Receipt {
    if (old input.rest).starts_with(receipt_bytes(receipt)) {
      succeeds and result == receipt and old input.rest == receipt_bytes(receipt) + input.rest
    }
  }

  claim if not (old input.rest).starts_with([receipt_mark]) {
    succeeds and result is none and input.rest == old input.rest
  }

  if not input.rest.starts_with([receipt_mark]) { return none }
  _ = input.u8()
  Receipt {
    number: read_number(edit input),
    milliseconds: read_number(edit input),
    total: read_number(edit input),
    jitter: read_number(edit input),
  }
}

fn read_acks(edit input: Cursor) -> List<Span> {
  claim if succeeds { are_sendable(result) }
  claim every sent: List<Span> {
    if are_sendable(sent) and (old input.rest).starts_with(acks_bytes(sent)) {
      succeeds and result == sent and old input.rest == acks_bytes(sent) + input.rest
    }
  }

  count = read_number(edit input)
  if count > max_ack_runs { fail BadPacket.malformed }

  var acks = List<Span>(), end: Size = 0
  for i in 0..count {
    invariant acks.size == i and is_rising(acks) and end == (acks.last()?.end else 0)
    invariant every sent: List<Span> {
      if are_sendable(sent) and (old input.rest).starts_with(acks_bytes(sent)) {
        count == sent.size
          and acks == sent[..i]
          and end == (if i == 0 { 0 } else { sent[i - 1].end })
          and input.rest == runs_bytes(sent[i..], end) + (old input.rest)[acks_bytes(sent).size..]
      }
    }

    run = read_run(edit input, end)
    acks.push(run)
    end = run.end
  }

  acks
}

fn read_run(edit input: Cursor, after: Size) -> Span {
  claim if succeeds { after <= result.start }
  claim every run: Span {
    if after <= run.start and (old input.rest).starts_with(run_bytes(run, after)) {
      succeeds and result == run and old input.rest == run_bytes(run, after) + input.rest
    }
  }

  start = after + read_number(edit input)
  end = Size.of(start + read_number(edit input)) else fail BadPacket.malformed
  if end <= start { fail BadPacket.malformed }
  Span { start, end }
}

fn read_segment(edit input: Cursor) -> Segment {
  claim every segment: Segment {
    if is_sendable_segment(segment) and old input.rest == segment_bytes(segment) {
      succeeds and result == segment
    }
  }

  slot = Slot.of(read_number(edit input)) else fail BadPacket.malformed
  generation = read_number(edit input)
  flags = input.u8()
  status = Status {
    slot,
    generation,
    delivered: read_number(edit input),
    end: if (flags & end_bit) != 0 { read_number(edit input) } else { none },
    confirms_end: (flags & confirms_end_bit) != 0,
    failure: if (flags & failure_bit) != 0 { read_failure(edit input) } else { none },
    is_retired: (flags & retired_bit) != 0,
  }

  destination: [u8]? = if (flags & destination_bit) != 0 { input.length_prefixed() } else { none }
  if destination is some(bytes) and bytes.size > max_destination_size { fail BadPacket.malformed }

  offset = read_number(edit input)
  if Size.of(offset + input.remaining()) is none { fail BadPacket.malformed }
  Segment { status, destination, offset, payload: input.rest }
}

fn read_failure(edit input: Cursor) -> Failure {
  Failure.all.get(input.u8()) else fail BadPacket.malformed
}

fn put(edit out: List<u8>, number: Size) {
  claim out == old out + number_bytes(number)

  leb128.put(edit out, u64(number))
}

fn read_number(edit input: Cursor) -> Size {
  claim every number: Size {
    if (old input.rest).starts_with(number_bytes(number)) {
      succeeds and result == number and old input.rest == number_bytes(number) + input.rest
    }
  }

  input.varint_size()
}

fn flag(bit: u8, is_set: Bool) -> u8 {
  if is_set { bit } else { 0 }
}
