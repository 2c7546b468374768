// A nurse who types at a steady pace without waiting, and a far host that echoes each key.
import ../splitproxy { End, FlowId, Proxy }

pub data Typing {
  from: End,
  started: MonotonicTime,
  gap: Duration,  // A whole number of ticks.
  typist: FlowId,
  server: FlowId? = none,

  // When the keys that are on their way were typed, and those whose echoes are.
  crossing: Deque<MonotonicTime> = Deque(),
  returning: Deque<MonotonicTime> = Deque(),

  longest_crossing: Duration = 0s,  // This counts a key that's still on its way too.
  echoes: List<Duration> = [],
}

// Does one host's part of a tick.
pub fn Typing.serve(edit self, end: End, edit proxy: Proxy, now: MonotonicTime) {
  if end == @from { @type_and_read(edit proxy, now) } else { @echo(edit proxy, now) }
}

// How long each key has waited that hasn't come back.
pub fn Typing.waits(self, now: MonotonicTime) -> List<Duration> {
  @returning.map(at => now - at) + @crossing.map(at => now - at)
}

fn Typing.type_and_read(edit self, edit proxy: Proxy, now: MonotonicTime) {
  if (now - @started).ms() % @gap.ms() == 0 {
    expect proxy.write(@typist, "k") == 1
    @crossing.push_back(now)
  }

  for _ in 0..proxy.undelivered(@typist) {
    proxy.mark_delivered(@typist, 1)
    @echoes.push(now - (@returning.pop_front() else panic("only keys are echoed")))
  }
}

fn Typing.echo(edit self, edit proxy: Proxy, now: MonotonicTime) {
  if @crossing.first() is some(oldest) { @longest_crossing = max(@longest_crossing, now - oldest) }
  server = @server else return
  for _ in 0..proxy.undelivered(server) {
    proxy.mark_delivered(server, 1)
    expect proxy.write(server, "k") == 1
    @returning.push_back(@crossing.pop_front() else panic("only keys are typed"))
  }
}
