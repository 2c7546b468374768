const usual = Settings { uplink_rate: 1000, downlink_rate: 3000 }

test "each direction gets its reserves, and the rest by its rate" {
  expect usual.check() succeeds
  expect usual.blocks_from(:station) == 1152 + 1472
  expect usual.blocks_from(:gateway) == 1152 + 3 * 1472
}

test "settings that can't work are refused" {
  expect Settings { ..usual, pool_size: 4_718_592 }.check() succeeds
  expect Settings { ..usual, pool_size: 4_718_591 }.check() fails :pool_too_small(4_718_592)
  expect Settings { ..usual, max_window: 100 }.check() fails :windows_reversed
  expect Settings { ..usual, round_trip: 0s }.check() fails :bad_times
  expect Settings { ..usual, give_up_after: 5s }.check() fails :bad_times
}

test "the directions add up to the pool, and the ledger gets just its own" (
  rates: (Rate, Rate),
  pool_size: PoolSize,
  max_flows: FlowCount,
  min_window: WindowSize,
) {
  (uplink_rate, downlink_rate) = rates
  settings = Settings {
    uplink_rate,
    downlink_rate,
    pool_size,
    max_flows,
    min_window,
    max_window: 1 << 30,
  }

  settings.check() catch _ { return }
  expect settings.blocks_from(:station) + settings.blocks_from(:gateway) == pool_size / block_size
  for end in End.all {
    limits = settings.limits_from(end)
    expect settings.slots() * limits.reserve + limits.shared == settings.blocks_from(end)
  }
}
