// Two proxies with a simulated satellite hop between them, on a simulated clock.
pub module

import random { Rng }

import ./core/channel
import ./core/pacer
import ./splitproxy { BadSettings, End, Proxy, Settings }

pub type Channel = channel.Channel
pub type Weather = channel.Weather
pub type Chance = channel.Chance
pub type Rate = pacer.Rate

pub unique type Simulation {
  pub station: Proxy,
  pub gateway: Proxy,
  pub uplink: Channel,
  pub downlink: Channel,
  pub readonly now: MonotonicTime,
  pub readonly rejected_packets: Size = 0,
  settings: Settings,
  rng: Rng,  // For each start's random bytes.
  started: MonotonicTime,
  packet: List<u8> = [],
}

// The hop starts with the rates and the round trip that the settings give. The same seed gives the
// same run.
pub fn Simulation.new(
  settings: Settings,
  weather: Weather = Weather {},
  seed: u32 = 0,
) -> Simulation fails BadSettings {
  now = MonotonicTime.distant_past() + 24h
  delay = settings.round_trip / 2
  var rng = random.stream(seed, 1)
  var simulation = Simulation {
    station: Proxy.new(settings, :station, rng.bytes(16), now),
    gateway: Proxy.new(settings, :gateway, rng.bytes(16), now),
    uplink: Channel.new(settings.uplink_rate, delay, 2 * Int(seed)),
    downlink: Channel.new(settings.downlink_rate, delay, 2 * Int(seed) + 1),
    now,
    settings,
    rng,
    started: now,
  }

  simulation.set_weather(weather)
  simulation
}

pub fn Simulation.proxy(self, end: End) -> edit Proxy {
  if end is :station { @station } else { @gateway }
}

pub fn Simulation.elapsed(self) -> Duration { @now - @started }

// Sets the weather in both directions.
pub fn Simulation.set_weather(edit self, weather: Weather) {
  @uplink.weather = weather
  @downlink.weather = weather
}

// Replaces a proxy with a new one that has nothing saved, as after a power cut. Its old packets may
// still be on the hop.
pub fn Simulation.restart(edit self, end: End) {
  proxy = Proxy.new(@settings, end, @rng.bytes(16), @now) catch _ {
    panic("the settings worked before")
  }

  if end is :station { @station = proxy } else { @gateway = proxy }
}

// Sends what's due, and then moves the clock on to the next arrival or timer, but by no more than
// `longest`. A host that acts between steps answers without delay.
pub fn Simulation.step(edit self, longest: Duration = 1s) {
  while @station.next_packet(@now, edit @packet) { @uplink.send(@packet, @now) }
  while @gateway.next_packet(@now, edit @packet) { @downlink.send(@packet, @now) }

  wake = min(@station.next_wake(), @gateway.next_wake())
  arrival = min(@uplink.next_arrival(), @downlink.next_arrival())
  @now = max(@now, min(min(wake, arrival), @now + longest))

  while @uplink.receive(@now) is some(packet) {
    @gateway.receive_packet(packet, @now) catch _ { @rejected_packets += 1 }
  }

  while @downlink.receive(@now) is some(packet) {
    @station.receive_packet(packet, @now) catch _ { @rejected_packets += 1 }
  }
}

pub fn Simulation.run_for(edit self, time: Duration) {
  until = @now + time
  while @now < until { @step(until - @now) }
}
