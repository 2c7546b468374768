// Measures how many of a flow's bytes the far side takes in one round trip.
//
// The estimate rises at once and falls by a quarter each round, because a lost packet makes a fast
// receiver look stalled until it has been sent again.

pub type DrainMeter {
  round_start: MonotonicTime = MonotonicTime.distant_past(),
  pub readonly this_round: Size = 0,
  earlier: Size = 0,
}

pub fn DrainMeter.new() -> DrainMeter { DrainMeter {} }

pub fn DrainMeter.record(edit self, size: Size, now: MonotonicTime, round_trip: Duration) {
  proved require @this_round + size <= Size.largest()
  claim @this_round <= old @this_round + size

  @advance(now, round_trip)
  @this_round += size
}

pub fn DrainMeter.per_round(edit self, now: MonotonicTime, round_trip: Duration) -> Size {
  claim @this_round <= old @this_round

  @advance(now, round_trip)
  max(@earlier, @this_round)
}

fn DrainMeter.advance(edit self, now: MonotonicTime, round_trip: Duration) {
  while @earlier + @this_round > 0 and now - @round_start >= round_trip {
    decreases @earlier + 2 * @this_round

    @earlier = max(@this_round, @earlier * 3 / 4)
    @this_round = 0
    @round_start += round_trip
  }

  // After a silence, a round starts with the next bytes, so that it doesn't cut their burst in two.
  if @earlier + @this_round == 0 { @round_start = now }
}
