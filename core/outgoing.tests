fn Outgoing.next_text(edit self, pool: Pool, limit: Size) -> Text {
  var packet = List<u8>()
  if @next_span() is some(span) { @send(pool, min(span.size(), limit), edit packet) }
  packet.into_text_lossy()
}

test "lost bytes go before new ones, unless they have been confirmed" {
  var pool = Pool.new(1, 0), stream = Outgoing.new(slot: 0)
  stream.store(edit pool, "abcdefgh")
  expect stream.next_text(pool, 6) == "abcdef"
  stream.note_lost(1, 4)
  stream.confirm(edit pool, 2)
  stream.note_lost(0, 1)
  expect List.filled_by(4, _ => stream.next_text(pool, 2)) == ["cd", "e", "gh", ""]
}

test "a discarded stream sends nothing, and frees its block" {
  var pool = Pool.new(1, 0), stream = Outgoing.new(slot: 0)
  stream.store(edit pool, "abcd")
  expect stream.next_text(pool, 2) == "ab"
  stream.discard(edit pool)
  stream.note_lost(0, 2)
  expect stream.next_span() is none and pool.free_space(:outgoing) == 2048
}
