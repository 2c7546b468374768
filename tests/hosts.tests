// Two hosts that do random things with their proxies, and a plain record of what each has sent and
// received. Every event and every byte is checked against that record.
import random { Rng }

import ../simulation { Simulation }
import ../splitproxy { Change, End, Failure, FlowId, Settings }

// This is more than a block, so a peek that fills it crosses from one to another.
const peek_size = 2500

// One host's side of a connection.
pub data Side {
  flow: FlowId? = none,  // This is none before the flow arrives, and after its last event.
  was_opened: Bool = false,
  written: List<u8> = [],
  edge: Int = 0,  // The furthest that a window has reached.
  has_closed: Bool = false,
  is_urgent: Bool = false,
  delivered: Size = 0,
  is_readable: Bool = false,
  is_blocked: Bool = false,  // A write fell short, and :writable hasn't come since.
  has_ended: Bool = false,
  is_confirmed: Bool = false,
  gave_failure: Failure? = none,
  is_dropped: Bool = false,  // The proxy has refused the flow, so :aborted has to follow.
  last_event: Change? = none,
}

pub unique data Hosts {
  settings: Settings,
  hop: Simulation,
  rng: Rng,
  connections: List<[Side; 2]> = [],  // Each has the station's side, and then the gateway's.
  causes: List<Failure> = [],  // The failures that the proxies have reason to report by themselves.

  // A slow host takes a few events at a time, and none while it's asleep, but goes on using the
  // flows that it knows of.
  is_slow: [Bool; 2] = [false, false],
  wakes_at: [Duration; 2] = [0s, 0s],
  is_behind: [Bool; 2] = [false, false],  // The proxy may have events that weren't taken.
}

// The destination is the connection's number.
pub fn Hosts.open(edit self, end: End) -> Bool {
  flow = @hop.proxy(end).open("{@connections.size}") catch _ { return false }
  @connections.push([Side {}, Side {}])
  @connections[@connections.size - 1][Int(end)] = Side { flow, was_opened: true }
  true
}

// A side's flow, if the proxy still carries it. Only a host that's behind can find that it doesn't.
fn Hosts.live_flow(edit self, number: Size, end: End) -> FlowId? {
  edit side = @connections[number][Int(end)]
  flow = try side.flow
  if not @is_behind[Int(end)] { return flow }

  edit proxy = @hop.proxy(end)
  _ = proxy.write(flow, "") catch refusal {
    if refusal is :flow_is_over {
      expect proxy.window(flow) == 0 and proxy.held(flow) == 0 and proxy.undelivered(flow) == 0
      expect proxy.close(flow) fails :flow_is_over
      expect proxy.mark_delivered(flow, 0) fails :flow_is_over
      expect proxy.set_urgent(flow, true) fails :flow_is_over
      expect not proxy.is_urgent(flow)
      side.is_dropped = true
      return none
    }

    expect refusal == :closed and side.has_closed
    0
  }

  expect not side.is_dropped
  flow
}

pub fn Hosts.write(edit self, number: Size, end: End, size: Size) {
  flow = @live_flow(number, end) else return
  edit side = @connections[number][Int(end)]
  if side.has_closed or side.is_blocked { return }

  bytes = @rng.bytes(size)
  window = @hop.proxy(end).window(flow)
  accepted = @hop.proxy(end).write(flow, bytes)
  expect accepted >= min(window, size)
  side.written.extend(bytes[..accepted])
  side.is_blocked = accepted < size
}

// A host only reads when it has been told to, so a missing event leaves a flow stuck.
pub fn Hosts.read(edit self, number: Size, end: End, limit: Size) {
  flow = @live_flow(number, end) else return
  Side { is_readable: true, delivered, .. } = @connections[number][Int(end)] else return
  var bytes = List.filled(min(limit, @hop.proxy(end).undelivered(flow)), u8(0))
  expect @hop.proxy(end).peek(flow, edit bytes) == bytes.size
  expect @connections[number][1 - Int(end)].written[delivered..].starts_with(bytes)
  @check_peek(number, end, flow, skip: bytes.size)
  @check_peek(number, end, flow, skip: limit * 7 / 11 + 1)
  @hop.proxy(end).mark_delivered(flow, bytes.size)
  @connections[number][Int(end)].delivered += bytes.size
  @connections[number][Int(end)].is_readable = @hop.proxy(end).undelivered(flow) > 0
}

// Looks past the first byte waiting, into a buffer that may be larger than what's left.
fn Hosts.check_peek(self, number: Size, end: End, flow: FlowId, skip: Size) {
  proxy = @hop.proxy(end)
  sides = @connections[number]
  waiting = sides[1 - Int(end)].written[sides[Int(end)].delivered..][..proxy.undelivered(flow)]
  expected = waiting[min(skip, waiting.size)..].first_items(peek_size)

  var out = List.filled(peek_size, u8(0))
  expect proxy.peek(flow, edit out, skip) == expected.size
  expect out == concat([expected, List.filled(peek_size - expected.size, u8(0))])
}

pub fn Hosts.close(edit self, number: Size, end: End) {
  flow = @live_flow(number, end) else return
  @hop.proxy(end).close(flow)
  @connections[number][Int(end)].has_closed = true
}

pub fn Hosts.set_urgent(edit self, number: Size, end: End, is_urgent: Bool) {
  flow = @live_flow(number, end) else return
  @hop.proxy(end).set_urgent(flow, is_urgent)
  @connections[number][Int(end)].is_urgent = is_urgent
}

pub fn Hosts.abort(edit self, number: Size, end: End, failure: Failure) {
  edit side = @connections[number][Int(end)]
  @hop.proxy(end).abort(side.flow else return, failure)

  // If it aborts again, the first reason stands.
  side.gave_failure = side.gave_failure else failure
  @take_events(end)
}

pub fn Hosts.restart(edit self, end: End) {
  @hop.restart(end)
  @causes.push_unique(:proxy_restarted)
  for edit sides in @connections { sides[Int(end)].flow = none }
}

pub fn Hosts.run_for(edit self, time: Duration) {
  @hop.run_for(time)
  for end in End.all {
    @take_events(end)
    @check_space(end)
  }
}

fn Hosts.take_events(edit self, end: End) {
  here = Int(end)
  @is_behind[here] = true
  if @hop.elapsed() < @wakes_at[here] { return }

  for _ in 0..if @is_slow[here] { @rng.below(3) } else { 1 << 30 } {
    event = @hop.proxy(end).next_event() else {
      @is_behind[here] = false
      return
    }

    number = if event.change is :opened(destination) {
      destination.to_int()
    } else {
      @connections.find_where(sides => sides[here].flow == some(event.flow))
    }

    edit sides = @connections[number else panic("an event is for a flow that's open")]
    if sides[here].is_dropped { expect event.change is :close_confirmed | :aborted(_) }
    match event.change {
      :opened(_) => {
        expect not sides[here].was_opened
        sides[here] = Side { flow: event.flow, was_opened: true }
      }
      :readable => sides[here].is_readable = true
      :writable => sides[here].is_blocked = false
      :ended => {
        expect not sides[here].has_ended and sides[1 - here].has_closed
        expect sides[here].delivered == sides[1 - here].written.size
        sides[here].has_ended = true
      }
      :close_confirmed => {
        expect not sides[here].is_confirmed and sides[1 - here].has_ended
        expect sides[1 - here].delivered == sides[here].written.size
        sides[here].is_confirmed = true
      }
      :finished => expect sides[here].has_ended and sides[here].is_confirmed
      :aborted(failure) => if not @causes.has(failure) {
        expect sides.filter_map(side => side.gave_failure).has(failure)
      }
    }

    if event.change is :finished | :aborted(_) {
      sides[here].flow = none
      sides[here].last_event = event.change
    }
  }
}

fn Hosts.check_space(edit self, end: End) {
  var windows = 0, stored = 0
  for number in 0..@connections.size {
    flow = @live_flow(number, end) else continue
    proxy = @hop.proxy(end)
    far_delivered = @connections[number][1 - Int(end)].delivered
    edit side = @connections[number][Int(end)]
    windows += proxy.window(flow)
    stored += proxy.held(flow) + proxy.undelivered(flow)
    expect proxy.held(flow) >= side.written.size - far_delivered
    expect proxy.is_urgent(flow) == side.is_urgent
    if not side.has_closed {
      expect side.written.size + proxy.window(flow) >= side.edge
      expect proxy.held(flow) + proxy.window(flow) >= @settings.min_window
      side.edge = side.written.size + proxy.window(flow)
    }
  }

  // The flows that a host hasn't heard of yet have windows too.
  proxy = @hop.proxy(end)
  expect windows == proxy.promised() or (@is_behind[Int(end)] and windows < proxy.promised())
  expect proxy.promised() <= proxy.free_space()
  expect stored <= proxy.used_space() <= @settings.pool_size
  expect proxy.promised() + stored <= @settings.pool_size
}
