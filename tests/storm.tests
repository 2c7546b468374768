import random

import ../simulation { Simulation, Weather }
import ../splitproxy { End, Failure, Settings }
import ./hosts { Hosts }

type Trouble = weather_only | aborts | outages_and_restarts

// The first pool is just the reserves, and the others have little or plenty to share.
const pool_sizes = [96 << 10, 160 << 10, 1 << 20]

fn stormy_hosts(seed: u32) -> Hosts {
  var rng = random.new(seed)
  settings = Settings {
    uplink_rate: 30_000,
    downlink_rate: 200_000,
    pool_size: pool_sizes[rng.below(3)],
    max_flows: 4,
    min_window: 3000,
    max_window: 9000,
    packet_size: 700 + rng.below(3000),
  }

  weather = Weather {
    loss: 0.2 * rng.float(),
    duplication: 0.1,
    damage: if rng.chance(0.3) { 0.05 } else { 0.0 },
    jitter: [0s, 50ms, 3s][rng.below(3)],
  }

  Hosts { settings, hop: Simulation.new(settings, weather, seed), rng }
}

fn act(edit hosts: Hosts, trouble: Trouble) {
  end = End.all[hosts.rng.below(2)]
  live = List
    .filled_by(hosts.connections.size, i => i)
    .filter(i => hosts.connections[i][Int(end)].flow is not none)
  roll = hosts.rng.below(200)
  if roll < 10 or live.is_empty() {
    _ = hosts.open(end)
    return hosts.run_for(100ms)
  }

  number = live[hosts.rng.below(live.size)]
  size = hosts.rng.below(1 << hosts.rng.below(17))
  match roll {
    10..=69 => hosts.write(number, end, size)
    70..=129 => hosts.read(number, end, 8 * size)
    130..=139 => hosts.close(number, end)
    140..=145 if trouble is not :weather_only => hosts.abort(number, end, Failure.all[size % 4])
    146 if trouble is :outages_and_restarts => hosts.restart(end)
    147 if trouble is :outages_and_restarts => {
      weather = hosts.hop.uplink.weather
      hosts.causes.push_unique(:hop_down)
      hosts.hop.uplink.weather.loss = 1.0
      if size % 2 == 0 { hosts.hop.downlink.weather.loss = 1.0 }
      hosts.run_for(1s * hosts.rng.below(200))
      hosts.hop.set_weather(weather)
    }
    else => hosts.run_for(1ms * hosts.rng.below(1000))
  }
}

// Closes and reads everything, for long enough that the last packets get through.
fn wind_down(edit hosts: Hosts) {
  for _ in 0..40 {
    for number in 0..hosts.connections.size {
      for end in End.all {
        hosts.close(number, end)
        hosts.read(number, end, 1 << 30)
      }
    }

    hosts.run_for(4s)
  }
}

fn run_storm(trouble: Trouble, seed: u32) {
  var hosts = stormy_hosts(seed)
  for _ in 0..500 { act(edit hosts, trouble) }
  wind_down(edit hosts)

  for sides in hosts.connections {
    expect sides.all(side => side.flow is none)
    if trouble is :weather_only { expect sides.all(side => side.last_event == :finished) }
    if trouble is :aborts { expect sides.all(side => side.last_event is not none) }
  }

  if hosts.hop.uplink.weather.damage == 0.0 { expect hosts.hop.rejected_packets == 0 }
  for end in End.all {
    expect hosts.hop.proxy(end).used_space() == 0 and hosts.hop.proxy(end).promised() == 0
    for _ in 0..hosts.settings.max_flows { expect hosts.open(end) }
  }
}

test "many flows keep every rule in a storm, and leave nothing behind" (
  trouble: Trouble,
  seed: u32,
) {
  set_time_limit(120s)
  run_storm(trouble, seed)
}

test "a storm in which backed-off pings once made a working hop look dead" {
  run_storm(:outages_and_restarts, 1041165843)
}
