// Runs the largest loads through two proxies, checks every byte, and prints the processor time.
import random
import splitproxy { FlowId, Settings }
import splitproxy/simulation { Simulation, Weather }

// Every stream repeats a pattern of this size, which is a prime so that no block lines up with it.
const period = 65_521

// Sends `size` bytes on each of `flows` flows, from the gateway to the station. The first `urgent`
// of them are marked.
fn transfer(
  name: Str,
  settings: Settings,
  weather: Weather,
  flows: Int,
  size: Int,
  urgent: Int = 0,
) {
  var rng = random.new(1), pattern = rng.bytes(period), scratch = List.filled(period, u8(0))
  pattern.extend(copy pattern)

  started = Clock.monotonic()
  var hop = Simulation.new(settings, weather)
  var sent = Map<FlowId, Int>(), received = Map<FlowId, Int>(), finished = 0
  for _ in 0..flows { hop.station.close(hop.station.open("")) }
  while finished < 2 * flows {
    if hop.elapsed() > 10m { panic("the transfer is stuck") }
    hop.run_for(1ms)
    while hop.gateway.next_event() is some(event) {
      flow = event.flow
      match event.change {
        :opened(_) | :writable => {
          if event.change is :opened(_) and sent.size < urgent {
            hop.gateway.set_urgent(flow, true)
          }

          edit done = sent.get_or_insert(flow, 0)
          while done < size and hop.gateway.window(flow) > 0 {
            done += hop.gateway.write(flow, pattern[done % period..][..min(period, size - done)])
          }

          if done == size { hop.gateway.close(flow) }
        }
        :finished => finished += 1
        :aborted(_) => panic("a flow was aborted")
        else => {}
      }
    }

    while hop.station.next_event() is some(event) {
      flow = event.flow
      match event.change {
        :readable => while hop.station.undelivered(flow) > 0 {
          edit done = received.get_or_insert(flow, 0)
          count = hop.station.peek(flow, edit scratch)
          if scratch[..count] != pattern[done % period..][..count] { panic("a byte is wrong") }
          hop.station.mark_delivered(flow, count)
          done += count
        }
        :finished => {
          if received[flow] != size { panic("a stream is short") }
          finished += 1
        }
        :aborted(_) => panic("a flow was aborted")
        else => {}
      }
    }
  }

  if hop.station.used_space() + hop.gateway.used_space() > 0 { panic("blocks have leaked") }
  took = Clock.monotonic() - started
  megabytes = flows * size / 1_000_000
  Console.print(
    "{name}: {megabytes} MB in {hop.elapsed().ms()} simulated ms and {took.ms()} real ms"
  )
}

fn main() {
  gigabit = Settings {
    uplink_rate: 12_500_000,
    downlink_rate: 125_000_000,
    pool_size: 512 << 20,
    max_window: 1 << 20,
  }

  lossy = Weather { loss: 0.01, jitter: 5ms }
  transfer("one flow past 4 GiB", gigabit, Weather {}, flows: 1, size: 4_400_000_000)
  transfer("one flow with loss", gigabit, lossy, flows: 1, size: 1_000_000_000)

  crowded = Settings { ..gigabit, pool_size: 640 << 20, max_flows: 32_768, min_window: 2048 }
  transfer("the most flows", crowded, lossy, flows: 32_768, size: 20_000)
  transfer("half of them urgent", crowded, lossy, flows: 32_768, size: 20_000, urgent: 16_384)
}
