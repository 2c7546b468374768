// Looks for a queue in the modem, by how much longer packets take than the quickest did.
import ./receipts { Reading, Stretch }

// Jitter of 50 ms can start at any moment, and isn't a fade.
const min_margin = 60ms

// A longer route makes the delay jump once and stand, where a fade keeps it growing. But it also
// stands when the modem's queue is full.
pub type Queue = growing(Stretch) | standing(Stretch)

// A run of readings that all show a queue.
type Suspicion { first: Reading, queue: Duration, count: u8 = 1 }

pub type QueueWatch {
  empty_delay: Duration? = none,
  pub readonly queue: Duration = 0s,  // How long the latest packet seems to have waited.
  last_change: Duration = 0s,
  zigzag: Duration = 0s,
  suspicion: Suspicion? = none,
}

pub fn QueueWatch.new() -> QueueWatch { QueueWatch {} }

// A change in the delay has to be over this to mean anything.
pub fn QueueWatch.margin(self) -> Duration { max(min_margin, @zigzag * 5) }

// Takes the next packet's delay for that of an empty modem.
pub fn QueueWatch.relearn(edit self) { @empty_delay = none }

pub fn QueueWatch.start_over(edit self) { @suspicion = none }

// The packet's own transmission took between `least_airtime` and `airtime`.
pub fn QueueWatch.note(
  edit self,
  reading: Reading,
  least_airtime: Duration,
  airtime: Duration,
) -> Queue? {
  longest = reading.delay() - least_airtime
  empty_delay = min(@empty_delay else longest, longest)
  @empty_delay = empty_delay
  @note_queue(max(reading.delay() - airtime - empty_delay, 0s))
  if @queue <= @margin() {
    @suspicion = none
    return none
  }

  var suspicion = @suspicion.take() else {
    @suspicion = Suspicion { first: reading, queue: @queue }
    return none
  }

  suspicion.count = suspicion.count.saturating_add(1)
  stretch = Stretch { from: suspicion.first, to: reading }
  growth = @queue - suspicion.queue

  // A few readings far apart may be of separate bursts, with an idle modem between them.
  is_one_queue = suspicion.count >= 5 or growth * 4 > stretch.sending_time()
  if growth > @margin() and is_one_queue and stretch.arriving_time() > @margin() * 3 {
    return :growing(stretch)
  }

  if stretch.arriving_time() > @margin() * 40 { return :standing(stretch) }
  @suspicion = suspicion
  none
}

// A queue fills or empties over many readings, so a change that's undone at once is jitter.
fn QueueWatch.note_queue(edit self, queue: Duration) {
  change = queue - @queue
  has_turned = (change > 0s) != (@last_change > 0s)
  undone = if has_turned { min(change.abs(), @last_change.abs()) } else { 0s }
  @zigzag += (min(undone, @margin()) - @zigzag) / 32
  @last_change = change
  @queue = queue
}
