// Tells a dead hop from one that's only quiet or deeply faded, and says when to give up on it.
//
// The hop is given up on once it hasn't been known to work both ways for give_up_after. An
// acknowledgment shows that it does, and pings draw those on a quiet hop.
//
// A deep fade can leave minutes of packets in each modem, with the acknowledgments behind them. But
// those packets keep coming, and each vouches that the far proxy was hearing this one. A proxy that
// isn't says for how long in its packets, so both ends give up on a hop that's dead just one way.
import ./wire { Silence }

// give_up_after is divided into this many ping intervals.
const intervals_to_give_up = 8

// No fade explains a silence of more than this many of them.
const intervals_in_worst_fade = intervals_to_give_up * 3 / 4

// A ping that isn't answered is repeated at least this often in each of them.
const repeats_per_interval = 8

pub type SilenceWatch {
  pub readonly give_up_after: Duration,
  last_acked_at: MonotonicTime,
  highest_heard: Size = 0,
  last_heard_at: MonotonicTime,    // When a packet last came that wasn't a repeat or a straggler.
  last_vouched_at: MonotonicTime,  // When the far proxy was last hearing this one, by its own word.
  gave_up_at: MonotonicTime = MonotonicTime.distant_past(),
  ping_interval: Duration,
  ping_at: MonotonicTime,
  last_ping_at: MonotonicTime = MonotonicTime.distant_past(),
}

// The first ping is due at once, and tells the far proxy that their pairing is mutual.
pub fn SilenceWatch.new(give_up_after: Duration, now: MonotonicTime) -> SilenceWatch {
  SilenceWatch {
    give_up_after,
    last_acked_at: now,
    last_heard_at: now,
    last_vouched_at: now,
    ping_interval: give_up_after / intervals_to_give_up,
    ping_at: now,
  }
}

// When the hop was last known to work both ways.
pub fn SilenceWatch.last_worked_at(self) -> MonotonicTime {
  // Nothing that the far proxy says can cancel an acknowledgment.
  claim result >= @last_acked_at

  max(@last_acked_at, @last_vouched_at)
}

// This comes round again during an outage, since a hop that works one way can still open flows.
pub fn SilenceWatch.give_up_time(self) -> MonotonicTime {
  max(@last_worked_at(), @gave_up_at) + @give_up_after
}

pub fn SilenceWatch.give_up(edit self, now: MonotonicTime) { @gave_up_at = now }

// Once the hop has been given up on, only an acknowledgment brings it back.
pub fn SilenceWatch.is_hop_down(self) -> Bool { @gave_up_at > @last_acked_at }

// Records an acknowledgment of a later packet than any before.
pub fn SilenceWatch.note_acked(edit self, now: MonotonicTime) {
  @last_acked_at = now
  @ping_at = now + @ping_interval
}

// Records that a packet came, and any silence that it told of.
pub fn SilenceWatch.note_heard(edit self, number: Size, silence: Silence?, now: MonotonicTime) {
  if number <= @highest_heard { return }
  @highest_heard = number
  @last_heard_at = now

  far_silence = silence?.length() else 0s
  if far_silence > @ping_interval * intervals_in_worst_fade {
    // Only acknowledgments count now, or a growing queue would put off the news of a dead hop.
    @last_vouched_at = @last_acked_at
  } else {
    // A ping interval allows for a silence that was too short to report.
    @last_vouched_at = max(@last_vouched_at, now - far_silence - @ping_interval)
  }
}

// How long the far proxy hasn't been heard, if that's worth telling it.
pub fn SilenceWatch.report(self, now: MonotonicTime) -> Silence? {
  length = now - max(@last_heard_at, @last_acked_at)
  if length > @ping_interval { Silence.new(length) } else { none }
}

// Once a ping is due, they repeat without backing off, so that a hop that's only lossy gets dozens
// of chances to answer.
pub fn SilenceWatch.next_ping_time(self, round_trip: Duration) -> MonotonicTime {
  max(@ping_at, @last_ping_at + @repeat_interval(round_trip))
}

pub fn SilenceWatch.repeat_interval(self, round_trip: Duration) -> Duration {
  min(@ping_interval / repeats_per_interval, round_trip * 2)
}

// Filler counts as a ping. A flow's packet doesn't, since the far proxy doesn't acknowledge what it
// can't take yet.
pub fn SilenceWatch.note_ping(edit self, now: MonotonicTime) { @last_ping_at = now }
