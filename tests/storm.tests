import random

import ../simulation { Simulation, Weather }
import ../splitproxy { End, Failure, Settings, WindowSize }
import ./helpers { Orbit }
import ./hosts { Hosts }

type Trouble = weather_only | aborts | restarts | outages_and_restarts

// Windows from the least possible to several blocks, on each side of a block's edge.
table Windows  | min_window: WindowSize | max_window: WindowSize {
  usual        | 3000                   | 9000
  one_byte     | 1                      | 1
  one_block    | 2048                   | 2048
  past_a_block | 2049                   | 64 << 10
  wide         | 16 << 10               | 1 << 30
}

data Storm {
  trouble: Trouble,
  seed: u32,
  windows: Windows = :usual,
  orbit: Orbit = :stationary,
  is_slow: [Bool; 2] = [false, false],
  has_marks: Bool = false,
}

const max_flows = 4

// The first pool is just the reserves, and the others have little or plenty to share.
const shared_sizes = [0, 64 << 10, 928 << 10]

fn stormy_hosts(storm: Storm) -> Hosts {
  Storm { seed, windows, orbit, is_slow, .. } = storm
  var rng = random.new(seed)
  reserves = 4 * max_flows * (windows.min_window.round_up(2048) + 2048)
  settings = Settings {
    uplink_rate: 30_000,
    downlink_rate: 200_000,
    round_trip: orbit.round_trip,
    pool_size: reserves + shared_sizes[rng.below(3)],
    max_flows,
    min_window: windows.min_window,
    max_window: windows.max_window,
    packet_size: 700 + rng.below(3000),
  }

  weather = Weather {
    loss: 0.2 * rng.float(),
    duplication: 0.1,
    damage: if rng.chance(0.3) { 0.05 } else { 0.0 },
    jitter: [0s, 50ms, 3s][rng.below(3)],
  }

  Hosts { settings, hop: Simulation.new(settings, weather, seed), rng, is_slow }
}

fn act(edit hosts: Hosts, storm: Storm) {
  Storm { trouble, has_marks, .. } = storm
  end = End.all[hosts.rng.below(2)]
  live = List
    .filled_by(hosts.connections.size, i => i)
    .filter(i => hosts.connections[i][Int(end)].flow is not none)
  roll = hosts.rng.below(200)
  if roll < 10 or live.is_empty() {
    _ = hosts.open(end)
    return hosts.run_for(100ms)
  }

  number = live[hosts.rng.below(live.size)]
  size = hosts.rng.below(1 << hosts.rng.below(17))
  match roll {
    10..=69 => hosts.write(number, end, size)
    70..=129 => hosts.read(number, end, 8 * size)
    130..=139 => hosts.close(number, end)
    140..=145 if trouble is not :weather_only => hosts.abort(number, end, Failure.all[size % 4])
    146 if trouble is :restarts | :outages_and_restarts => hosts.restart(end)
    147 if trouble is :outages_and_restarts => {
      weather = hosts.hop.uplink.weather
      hosts.causes.push_unique(:hop_down)
      hosts.hop.uplink.weather.loss = 1.0
      if size % 2 == 0 { hosts.hop.downlink.weather.loss = 1.0 }
      hosts.run_for(1s * hosts.rng.below(200))
      hosts.hop.set_weather(weather)
    }
    148..=151 if hosts.is_slow[Int(end)] =>
      hosts.wakes_at[Int(end)] = hosts.hop.elapsed() + 1s * hosts.rng.below(20)
    152 if hosts.is_slow[Int(end)] => {
      hosts.wakes_at[Int(end)] = hosts.hop.elapsed() + 3m
      hosts.run_for(3m)
    }
    153..=162 if has_marks => hosts.set_urgent(number, end, hosts.rng.chance(0.6))
    else => hosts.run_for(1ms * hosts.rng.below(1000))
  }
}

// Closes and reads everything, for long enough that the last packets get through.
fn wind_down(edit hosts: Hosts) {
  hosts.is_slow = [false, false]
  hosts.wakes_at = [0s, 0s]
  for _ in 0..40 {
    for number in 0..hosts.connections.size {
      for end in End.all {
        hosts.close(number, end)
        hosts.read(number, end, 1 << 30)
      }
    }

    hosts.run_for(4s)
  }
}

fn run_storm(storm: Storm) {
  trouble = storm.trouble
  var hosts = stormy_hosts(storm)
  for _ in 0..500 { act(edit hosts, storm) }
  wind_down(edit hosts)

  for sides in hosts.connections {
    expect sides.all(side => side.flow is none)
    if trouble is :weather_only { expect sides.all(side => side.last_event == :finished) }
    if trouble is :aborts { expect sides.all(side => side.last_event is not none) }
  }

  if hosts.hop.uplink.weather.damage == 0.0 { expect hosts.hop.rejected_packets == 0 }
  for end in End.all {
    expect hosts.hop.proxy(end).used_space() == 0 and hosts.hop.proxy(end).promised() == 0
    for _ in 0..hosts.settings.max_flows { expect hosts.open(end) }
  }
}

test "many flows keep every rule in a storm, and leave nothing behind" (
  trouble: Trouble,
  seed: u32,
) {
  set_time_limit(120s)
  run_storm(Storm { trouble, seed })
}

test "the rules hold with slow hosts, and other windows and round trips" (storm: Storm) {
  set_time_limit(120s)
  run_storm(storm)
}

test "storms in which pings that backed off would make a working hop look dead" {
  run_storm(Storm { trouble: :outages_and_restarts, seed: 1041165843 })
  run_storm(Storm {
    trouble: :outages_and_restarts,
    seed: 1,
    windows: :wide,
    orbit: :two_hops,
    is_slow: [true, true],
  })
}

test "a storm in which packets that waited for a slow host once held back the pings" {
  run_storm(Storm {
    trouble: :outages_and_restarts,
    seed: 7,
    windows: :wide,
    orbit: :low,
    is_slow: [true, false],
  })
}

test "storms whose jitter was once taken for a lasting fade" {
  run_storm(Storm { trouble: :weather_only, seed: 93, windows: :wide, orbit: :low })
  run_storm(Storm { trouble: :weather_only, seed: 29, windows: :wide, is_slow: [false, true] })
}
