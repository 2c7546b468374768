test "only a new packet shows that the hop works, and only up to when its sender last heard" {
  start = Clock.monotonic()
  var watch = SilenceWatch.new(80s, start)
  expect watch.report(start + 10s) is none and watch.report(start + 11s)?.milliseconds == 11_000
  watch.note_heard(5, silence: none, start + 30s)
  expect watch.last_worked_at() == start + 20s and watch.report(start + 40s) is none

  watch.note_heard(each(0, 4, 5), silence: none, start + 50s)
  expect watch.last_worked_at() == start + 20s and watch.report(start + 50s)?.milliseconds == 20_000
  watch.note_heard(6, Silence { milliseconds: 25_000 }, start + 60s)
  expect watch.last_worked_at() == start + 25s
  watch.note_heard(7, Silence { milliseconds: 61_000 }, start + 100s)
  expect watch.last_worked_at() == start
}

test "pings repeat until one is acknowledged, and then wait for an eighth of give_up_after" {
  start = Clock.monotonic()
  var watch = SilenceWatch.new(80s, start)
  expect watch.next_ping_time(round_trip: 500ms) == start
  watch.note_ping(start)
  expect watch.next_ping_time(round_trip: 500ms) == start + 1s
  watch.note_acked(start + 500ms)
  expect watch.next_ping_time(round_trip: 500ms) == start + 500ms + 10s
}

test "a hop that was given up on is down until something is acknowledged" {
  start = Clock.monotonic()
  var watch = SilenceWatch.new(80s, start)
  expect watch.give_up_time() == start + 80s and not watch.is_hop_down()
  watch.give_up(start + 80s)
  expect watch.give_up_time() == start + 160s

  watch.note_heard(1, silence: none, start + 100s)
  expect watch.is_hop_down()
  watch.note_acked(start + 101s)
  expect not watch.is_hop_down()
}
