import random

fn Pairing.sent(edit self) -> List<Greeting> {
  var all = List<Greeting>()
  while @next_greeting(Clock.monotonic(), false, 0s) is some(greeting) { all.push(greeting) }
  all
}

fn Pairing.tell(edit self, edit other: Pairing) {
  for greeting in @sent() { other.hear(greeting) }
}

fn Pairing.greet_if_due(edit self, is_hop_down: Bool) {
  if @is_seeking(is_hop_down) { @greet(Clock.monotonic()) }
}

fn are_paired(a: Pairing, b: Pairing) -> Bool {
  a.far_ticket == b.ticket and b.far_ticket == a.ticket
}

test "three greetings pair two proxies, and only the last moves the one that was running" {
  var new = Pairing.new("new"), running = Pairing.new("running")
  ticket = running.ticket
  new.greet_if_due(false)
  new.tell(edit running)
  expect running.ticket == ticket

  running.tell(edit new)
  expect new.far_ticket == running.spare() and not new.is_mutual

  new.greet_if_due(false)
  new.tell(edit running)
  expect are_paired(new, running) and running.is_mutual
}

test "the tickets come round without reaching 0" {
  expect Pairing { ticket: last_ticket }.spare() == 1
}

test "each stranger gets one offer, however often it greets, and the offers are bounded" {
  var pairing = Pairing.new("")
  strangers = each(3, 2 * max_owed)
  for _ in 0..3 {
    for from in 1..=strangers { pairing.hear(Greeting { from, to: nobody }) }
  }

  pairing.greet_if_due(false)
  sent = pairing.sent()
  expect sent.count(greeting => greeting.is_offer) == min(strangers, max_owed)
  expect sent.has(Greeting { from: pairing.ticket, to: nobody })
}

test "greetings go ahead of other packets for a hundredth of the time" {
  now = Clock.monotonic()
  var pairing = Pairing.new("")
  for from in 1..=3 { pairing.hear(Greeting { from, to: nobody }) }
  expect pairing.next_greeting(now, true, 1ms) is not none
  expect pairing.next_greeting(now + 100ms, true, 1ms) is none
  expect pairing.next_greeting(now + 100ms, false, 1ms) is not none
  expect pairing.next_greeting(now + 101ms, true, 1ms) is not none
}

// Any greeting that was ever sent may arrive at any time, any number of times.
test "a mutual pairing of two running proxies never ends, and they always reach one" (seed: u32) {
  var rng = random.new(seed)
  var ends = [Pairing.new(rng.bytes(16)), Pairing.new(rng.bytes(16))]
  var sent_by = [List<Greeting>(), List<Greeting>()]
  for _ in 0..2000 {
    here = rng.below(2)
    tickets = (ends[0].ticket, ends[1].ticket)
    was_settled = are_paired(ends[0], ends[1]) and ends.any(end => end.is_mutual)
    match rng.below(60) {
      0 => {
        ends[here] = Pairing.new(rng.bytes(16))
        continue
      }
      1..=10 => ends[here].greet_if_due(is_hop_down: rng.chance(0.3))
      11..=25 => sent_by[here].append(ends[here].sent())
      else => {
        recent = sent_by[1 - here].last_items(1 << rng.below(8))
        if rng.choice(recent) is some(greeting) { ends[here].hear(greeting) }
      }
    }

    if was_settled { expect (ends[0].ticket, ends[1].ticket) == tickets }
  }

  var a = copy ends[0], b = copy ends[1]
  for _ in 0..3 {
    a.greet_if_due(false)
    a.tell(edit b)
    b.greet_if_due(false)
    b.tell(edit a)
  }

  expect are_paired(a, b) and (a.is_mutual or b.is_mutual)
}
