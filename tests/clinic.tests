// Two prompt hosts that send each other files, with proxies that restart. Every event and every
// byte is checked against the file that it belongs to.
import random { Rng }

import ../simulation { Simulation, Weather }
import ../splitproxy { Change, End, Failure, FlowId, Proxy, Settings }
import ./helpers { opposite, usual }

// What one host has seen of a file's flow.
pub data Side {
  flow: FlowId? = none,  // This is none before the flow arrives, and after a restart.
  has_ended: Bool = false,
  is_confirmed: Bool = false,
  failure: Failure? = none,
}

// A file's name is its flow's destination.
pub data File {
  from: End,
  bytes: List<u8>,
  will_close: Bool,
  sender: Side,
  written: Size = 0,
  receiver: Side? = none,
  received: List<u8> = [],
  may_fail: Bool,  // It isn't known to be between the two proxies that are running.
}

pub fn File.is_done(self) -> Bool {
  @received == @bytes and @receiver?.has_ended == true and @sender.is_confirmed
}

pub fn File.has_failed(self) -> Bool { (@sender.failure else @receiver?.failure) is not none }

// A second proxy for one end. The other end gets all of its packets, but it never hears an answer.
unique data Stray { end: End, proxy: Proxy }

pub data Recording { from: End, packet: List<u8> }

pub unique data Clinic {
  settings: Settings,
  hop: Simulation,
  rng: Rng,
  files: Map<Text, File> = Map(),
  strays: List<Stray> = [],
  tape: List<Recording> = [],  // Every packet that was sent, even if the hop lost it.

  // The end that may still take the other's last run for its present one.
  outdated: End? = none,
}

pub fn Clinic.new(
  weather: Weather = Weather {},
  seed: u32 = 0,
  settings: Settings = usual,
) -> Clinic {
  Clinic { settings, hop: Simulation.new(settings, weather, seed), rng: random.new(seed) }
}

pub fn Clinic.send(edit self, from: End, name: Str, bytes: [u8], will_close: Bool = true) {
  sender = Side { flow: @hop.proxy(from).open(name) }
  may_fail = @outdated == some(from)
  @files[name] = File { from, bytes: copy bytes, will_close, sender, may_fail }
  @serve()
}

pub fn Clinic.restart(edit self, end: End) {
  @hop.restart(end)
  @outdated = opposite(end)
  for _, edit file in @files {
    file.may_fail = true
    if file.from == end {
      file.sender.flow = none
    } else if edit file.receiver is some(side) {
      side.flow = none
    }
  }
}

pub fn Clinic.add_stray(edit self, end: End) {
  var proxy = Proxy.new(@settings, end, @rng.bytes(16), @hop.now)
  expect proxy.write(proxy.open("stray"), "test pattern") == 12
  @strays.push(Stray { end, proxy })
}

pub fn Clinic.replay(edit self, recording: Recording) {
  @hop.proxy(opposite(recording.from)).receive_packet(recording.packet, @hop.now)
  @serve()
}

pub fn Clinic.run_for(edit self, time: Duration) {
  until = @hop.now + time
  var packet = List<u8>()
  while @hop.now < until {
    var wake = until
    for edit stray in @strays {
      while stray.proxy.next_packet(@hop.now, edit packet) {
        @hop.proxy(opposite(stray.end)).receive_packet(packet, @hop.now)
      }

      wake = min(wake, stray.proxy.next_wake())
    }

    for from in End.all {
      edit channel = if from is :station { @hop.uplink } else { @hop.downlink }
      edit proxy = if from is :station { @hop.station } else { @hop.gateway }
      while proxy.next_packet(@hop.now, edit packet) {
        channel.send(packet, @hop.now)
        @tape.push(Recording { from, packet })
      }
    }

    @hop.step(wake - @hop.now)
    @serve()
  }
}

fn Clinic.serve(edit self) {
  for end in End.all {
    for _, edit file in @files { file.move_bytes(end, edit @hop.proxy(end)) }
    while @hop.proxy(end).next_event() is some(event) {
      if event.change is :opened(destination) {
        edit file = @files[destination.utf8_lossy()]
        expect file.from != end and file.receiver is none
        file.receiver = Side { flow: event.flow }
        if file.sender.flow is not none {
          file.may_fail = false
          @outdated = none
        }
      }

      for _, edit file in @files {
        if file.flow_at(end) == some(event.flow) {
          file.note(end, event.change)
          file.move_bytes(end, edit @hop.proxy(end))
        }
      }
    }
  }
}

fn File.flow_at(self, end: End) -> FlowId? {
  if end == @from { @sender.flow } else { (try @receiver).flow }
}

// A receiver sends nothing back, and closes once the file has ended.
fn File.move_bytes(edit self, end: End, edit proxy: Proxy) {
  flow = @flow_at(end) else return
  if end == @from {
    expect proxy.undelivered(flow) == 0
    if proxy.window(flow) == 0 { return }
    @written += proxy.write(flow, @bytes[@written..])
    if @will_close and @written == @bytes.size { proxy.close(flow) }
  } else if proxy.undelivered(flow) > 0 {
    var bytes = List.filled(proxy.undelivered(flow), u8(0))
    proxy.mark_delivered(flow, proxy.peek(flow, edit bytes))
    expect @bytes[@received.size..@written].starts_with(bytes)
    @received.extend(bytes)
  } else if @receiver?.has_ended == true and proxy.window(flow) > 0 {
    proxy.close(flow)
  }
}

fn File.note(edit self, end: End, change: Change) {
  if change is :aborted(failure) { expect @may_fail and failure == :proxy_restarted }
  if end == @from {
    if change is :close_confirmed { expect @receiver?.has_ended == true }
    @sender.note(change)
  } else if edit @receiver is some(side) {
    if change is :ended { expect @will_close and @received == @bytes }
    side.note(change)
  }
}

fn Side.note(edit self, change: Change) {
  match change {
    :ended => @has_ended = true
    :close_confirmed => @is_confirmed = true
    :aborted(failure) => @failure = failure
    :opened(_) | :readable | :writable | :finished => {}
  }
}
