// Looks for a queue in the modem, by how much longer packets take than the quickest did.
import ./receipts { Reading, Stretch }

// This much jitter can start at any moment, and isn't a fade.
const usual_jitter = 50ms
const slack = 10ms  // For the pacer's bursts, and for rounding.
pub const min_margin = usual_jitter + slack

// A few readings far apart may be of separate bursts, with an idle modem between them. They're
// taken for one queue if there are this many, or if it has grown by over a quarter of the time that
// they span.
const readings_for_one_queue = 5
const steep_growth_divisor = 4

// A growing queue is watched for this many margins, so that jitter can't much distort the rate that
// it shows.
const margins_to_grow = 3

// One that hasn't grown in this many is standing. A slight fade needs that long to show its growth.
const margins_to_stand = 40

// A longer route makes the delay jump once and stand, where a fade keeps it growing. But it also
// stands when the modem's queue is full.
pub type Queue = growing(Stretch) | standing(Stretch)

// A run of readings that all show a queue.
type Suspicion { first: Reading, queue: Duration, count: u8 = 1 }

pub type QueueWatch {
  empty_delay: Duration? = none,
  pub readonly queue: Duration = 0s,           // How long the latest packet seems to have waited.
  pub readonly margin: Duration = min_margin,  // A smaller change in the delay means nothing.
  suspicion: Suspicion? = none,
}

pub fn QueueWatch.new() -> QueueWatch { QueueWatch {} }

// Overtaking only shows part of the jitter, so any beyond the usual counts double.
pub fn QueueWatch.set_jitter(edit self, jitter: Duration) {
  @margin = min_margin + max(jitter - usual_jitter, 0s) * 2
}

pub fn QueueWatch.is_empty(self) -> Bool { @queue <= @margin }

// The latest packet found the modem empty, so any queue that it seems to show is a longer route.
// One that's just under the margin counts too, or it would pass for a standing queue again as soon
// as packets followed each other closely.
pub fn QueueWatch.note_empty(edit self) {
  if @queue + slack > @margin { @empty_delay = @empty_delay.map(delay => delay + @queue) }
}

pub fn QueueWatch.start_over(edit self) { @suspicion = none }

// The packet's own transmission took between `least_airtime` and `airtime`.
pub fn QueueWatch.note(
  edit self,
  reading: Reading,
  least_airtime: Duration,
  airtime: Duration,
) -> Queue? {
  longest = reading.delay() - least_airtime
  empty_delay = min(@empty_delay else longest, longest)
  @empty_delay = empty_delay
  @queue = max(reading.delay() - airtime - empty_delay, 0s)
  if @is_empty() {
    @suspicion = none
    return none
  }

  var suspicion = @suspicion.take() else {
    @suspicion = Suspicion { first: reading, queue: @queue }
    return none
  }

  suspicion.count = suspicion.count.saturating_add(1)
  stretch = Stretch { from: suspicion.first, to: reading }
  growth = @queue - suspicion.queue
  is_steep = growth * steep_growth_divisor > stretch.sending_time()
  is_one_queue = suspicion.count >= readings_for_one_queue or is_steep
  if growth > @margin and is_one_queue and stretch.arriving_time() > @margin * margins_to_grow {
    return :growing(stretch)
  }

  if stretch.sending_time() > @margin * margins_to_stand { return :standing(stretch) }
  @suspicion = suspicion
  none
}
