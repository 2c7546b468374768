// Measures one direction of the hop. The receiving proxy issues receipts, and the sending one
// matches them with what it sent.
//
// Acknowledgments can't do this job, since a queue in either direction delays them alike.
import ./pacer { Rate }
import ./wire { Receipt }

// Receipts are spaced to take about 1% of the set rate at most, and less of a fast one.
const bytes_per_receipt = 1400
const min_receipt_gap = 25ms

// Jitter of up to this much is measured in full from the start.
const landmark_life = 250ms

// If the hop seems idle for longer than this, the host may have been frozen for the rest.
const max_awake_gap = 250ms

// Packets that follow each other this closely share an entry, so the log holds at least a minute's
// worth at any rate.
const resolution = 1ms
const max_entries = 1 << 16

// Totals wrap round, since only their differences are used.
fn plus(total: Size, size: Size) -> Size { (total + size) % Size.largest() }
fn minus(total: Size, earlier: Size) -> Size { (total - earlier).floor_mod(Size.largest()) }

// `listened` is the time since the start, apart from any for which the host may have been frozen.
type Arrival { number: Size, at: MonotonicTime, listened: Duration = 0s }

pub type Arrivals {
  started: MonotonicTime,
  gap: Duration,
  total: Size = 0,
  latest: Arrival,
  highest: Arrival,
  landmark: Arrival,  // What `highest` was a while ago, for timing packets that come very late.
  jitter: Duration = 0s,
  is_owed: Bool = false,
  ready_at: MonotonicTime,
}

// `rate` is that of the direction which carries the receipts.
pub fn Arrivals.new(now: MonotonicTime, rate: Rate) -> Arrivals {
  gap = max(1s * bytes_per_receipt / rate, min_receipt_gap)
  start = Arrival { number: 0, at: now }
  Arrivals { started: now, gap, latest: start, highest: start, landmark: start, ready_at: now }
}

// `packet_time` is how long the packet took to transmit.
pub fn Arrivals.note(
  edit self,
  number: Size,
  size: Size,
  now: MonotonicTime,
  packet_time: Duration,
) {
  @total = plus(@total, size)

  // After a long gap, a packet may have been waiting for the host. If that passed for jitter, the
  // far proxy would overlook a queue as long as the freeze, for many times as long.
  listened = @latest.listened + min(now - @latest.at, max_awake_gap + packet_time)
  @latest = Arrival { number, at: now, listened }
  if number > @highest.number {
    if now - @landmark.at > @jitter * 4 + landmark_life {
      @landmark = @latest
      @jitter -= @jitter / 4
    }

    @highest = @latest
    @is_owed = true
  } else if 0 < number < @highest.number {
    // A queue never reorders packets, so this can't be a fade's doing.
    overtaker = if number < @landmark.number { @landmark } else { @highest }
    @jitter = max(@jitter, listened - overtaker.listened)
  }
}

// The receipt for the next packet to carry, if one is due.
pub fn Arrivals.take_receipt(edit self, now: MonotonicTime) -> Receipt? {
  if now < @ready_at or not replace(edit @is_owed, false) { return none }
  @ready_at = now + @gap
  Receipt {
    number: @highest.number,
    milliseconds: (@highest.at - @started).abs().ms(),
    total: @total,
    jitter: @jitter.abs().ms(),
  }
}

// One packet's crossing, and the totals at each end once it had passed.
pub data Reading {
  size: u16,
  sent_at: MonotonicTime,
  sent: Size,
  arrived_at: MonotonicTime,  // By the far proxy's clock, which is off by an unknown amount.
  arrived: Size,
}

pub fn Reading.delay(self) -> Duration { @arrived_at - @sent_at }

// The packets after one reading, up to a later one.
pub data Stretch { from: Reading, to: Reading }

pub fn Stretch.sent(self) -> Size { minus(@to.sent, @from.sent) }
pub fn Stretch.arrived(self) -> Size { minus(@to.arrived, @from.arrived) }
pub fn Stretch.sending_time(self) -> Duration { @to.sent_at - @from.sent_at }
pub fn Stretch.arriving_time(self) -> Duration { @to.arrived_at - @from.arrived_at }

type Entry { number: Size, size: u16, at: MonotonicTime, total: Size }

// The packets that no receipt has covered yet.
pub type Departures {
  started: MonotonicTime,
  total: Size = 0,
  covered: Size = 0,  // The total at the latest reading.
  entries: Deque<Entry> = Deque(),
}

pub fn Departures.new(now: MonotonicTime) -> Departures { Departures { started: now } }

pub fn Departures.note(edit self, number: Size, size: u16, now: MonotonicTime, airtime: Duration) {
  @total = plus(@total, size)
  if number == 0 { return }
  if @entries.last() is some(last) and now + airtime < last.at + resolution { return }
  if @entries.size >= max_entries { @entries.pop_front() }
  @entries.push_back(Entry { number, size, at: now, total: @total })
}

pub fn Departures.outstanding(self) -> Size { minus(@total, @covered) }
pub fn Departures.oldest_time(self) -> MonotonicTime? { @entries.first()?.at }

// Returns none for a receipt that's no newer than one before it.
pub fn Departures.read(edit self, receipt: Receipt) -> Reading? {
  var newest: Entry? = none
  while @entries.first() is some(oldest) and oldest.number <= receipt.number {
    decreases @entries.size

    newest = @entries.pop_front()
  }

  Entry { size, at, total, .. } = try newest
  @covered = total
  arrived_at = @started + Duration.from_ms(receipt.milliseconds)
  Reading { size, sent_at: at, sent: total, arrived_at, arrived: receipt.total }
}
