// Finds the far proxy that's running now, with nothing saved and no date.
//
// Two proxies are paired by a ticket of each. A proxy's first ticket is random, and it moves on to
// the next for each pairing, so no ticket serves twice. The next one is its spare.
//
//   restarted proxy                          other proxy
//   "I'm s0, paired with nobody"       ->    changes nothing
//   pairs s1 with g1                   <-    offers g1 to s1
//   "I'm s1, paired with g1"           ->    pairs g1 with s1, and drops its old flows
//   knows that the pairing is mutual   <-    any packet for s1
//
// Only a greeting for its spare moves a proxy, and that can only come from one that has heard it
// since it last moved. Packets from earlier runs, and proxies that hear nothing, can't do that.
import sha256 { sha256 }

import ./wire { Greeting, Tag, Ticket }

const last_ticket = (1 << 56) - 1
const nobody = 0

// Bounds the memory for strangers that greet faster than they can be answered. They greet again.
const max_owed = 1024

// A greeting that goes ahead of other packets leaves them this many times as long.
const others_share = 100

pub type Pairing {
  pub readonly ticket: Ticket,
  pub readonly far_ticket: Size = nobody,

  // The far proxy has made the same pairing. Until then, it may have given its ticket to another.
  pub readonly is_mutual: Bool = false,

  owed: Deque<Greeting> = Deque(),
  pub readonly last_greeted_at: MonotonicTime = MonotonicTime.distant_past(),
  may_go_ahead_at: MonotonicTime = MonotonicTime.distant_past(),
}
  claim if @is_mutual { @far_ticket != nobody }
  claim every greeting in @owed.items() { @stands_by(greeting) }

  // Only a greeting changes who it's paired with.
  claim every method except [hear] { @continues(old self) }

pub spec fn Pairing.continues(self, before: Pairing) -> Bool {
  @ticket == before.ticket
    and @far_ticket == before.far_ticket
    and (@is_mutual or not before.is_mutual)
}

// The greeting gives this pairing, or offers the spare to a ticket that it isn't paired with.
pub spec fn Pairing.stands_by(self, greeting: Greeting) -> Bool {
  if greeting.is_offer {
    greeting.from == @spare() and greeting.to != @far_ticket
  } else {
    greeting.from == @ticket and greeting.to == @far_ticket
  }
}

// The bytes are hashed so that all of them count, and similar ones don't give neighboring tickets.
pub fn Pairing.new(random: [u8]) -> Pairing {
  Pairing { ticket: Int(sha256(random).load_le64(0) % u64(last_ticket)) + 1 }
}

fn after(ticket: Ticket) -> Ticket {
  if ticket == last_ticket { 1 } else { ticket + 1 }
}

pub fn Pairing.spare(self) -> Ticket { after(@ticket) }

pub fn tag_of(ticket: Size) -> Tag {
  Tag { shown: u16(ticket % 0xffff + 1), folded: u16.wrap(ticket / 0xffff) }
}

// A run would need over four billion pairings to use a tag again.
pub proof fn near_tickets_have_different_tags(a: Ticket, b: Ticket) {
  require 0 < b - a < 0xffff << 16

  claim tag_of(a) != tag_of(b)
}

// What the far proxy's packets have to be addressed to, and what to address this one's to.
pub fn Pairing.is_own(self, tag: Tag) -> Bool { @far_ticket != nobody and tag == tag_of(@ticket) }
pub fn Pairing.far_tag(self) -> Tag { tag_of(@far_ticket) }

// Returns whether a packet belongs to this pairing. Only a far proxy that has made it sends those.
pub fn Pairing.accept(edit self, to: Tag) -> Bool {
  if not @is_own(to) { return false }
  @is_mutual = true
  true
}

pub fn Pairing.hear(edit self, greeting: Greeting) {
  claim never panics
  claim if greeting.to == (old self).spare() {
    @ticket == greeting.to and @far_ticket == greeting.from and @is_mutual != greeting.is_offer
  } else {
    @continues(old self)
  }

  // It never tempts its own partner away, unless that says that it has some other partner.
  claim every offer in @owed.items() {
    if offer.is_offer and not (old @owed).items().has(offer) {
      offer.to == after(greeting.from)
        and not greeting.is_offer
        and (greeting.from != @far_ticket or greeting.to != @ticket)
    }
  }

  Greeting { from, to, is_offer } = greeting
  if to == @spare() {
    self = Pairing { ticket: @spare(), far_ticket: from, is_mutual: not is_offer }
  } else if is_offer {
    return
  } else if from == @far_ticket and to == @ticket {
    @is_mutual = true
  } else if after(from) != @far_ticket and @owed.size < max_owed {
    @owe(Greeting { from: @spare(), to: after(from), is_offer: true })
  }
}

// A proxy keeps greeting until it's in a mutual pairing, and starts again if that goes dead.
pub fn Pairing.is_seeking(self, is_hop_down: Bool) -> Bool { not @is_mutual or is_hop_down }

pub fn Pairing.greet(edit self, now: MonotonicTime) {
  @last_greeted_at = now
  @owe(Greeting { from: @ticket, to: @far_ticket })
}

fn Pairing.owe(edit self, greeting: Greeting) {
  proved require @stands_by(greeting)

  if not @owed.has(greeting) { @owed.push_back(greeting) }
}

pub fn Pairing.owes_greeting(self) -> Bool { not @owed.is_empty() }

// The next greeting to send. While other packets are waiting, greetings only get a small share of
// the hop, so that answering strangers doesn't slow the flows.
pub fn Pairing.next_greeting(
  edit self,
  now: MonotonicTime,
  are_others_waiting: Bool,
  airtime: Duration,
) -> Greeting? {
  claim if result is some(greeting) { @stands_by(greeting) }

  if are_others_waiting and now < @may_go_ahead_at { return none }
  greeting = try @owed.pop_front()
  if are_others_waiting { @may_go_ahead_at = now + airtime * (others_share + 1) }
  greeting
}
