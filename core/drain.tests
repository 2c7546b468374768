test "a steady receiver is measured exactly" {
  var meter = DrainMeter.new()
  start = Clock.monotonic()
  for tick in 0..30 { meter.record(1000, start + 100ms * tick, 600ms) }
  expect meter.per_round(start + 3s, 600ms) == 6000
}

test "the estimate rises at once, and fades while nothing drains" {
  var meter = DrainMeter.new()
  start = Clock.monotonic()
  meter.record(1600, start, 1s)
  expect meter.per_round(start, 1s) == 1600
  expect meter.per_round(start + 2s, 1s) == 1200
  expect meter.per_round(start + 3s, 1s) == 900
  expect meter.per_round(start + 100_000h, 1s) == 0
}
