// Looks for a modem that drops what it can't queue, by losses that the weather doesn't explain.
import ./receipts { Reading, Stretch }

// Random loss of this much can start at any moment, and isn't a fade.
const usual_loss = 0.1

// Sending 15% more than the hop can carry loses 13%, which has to be noticed.
const tolerance = 0.02

// Bad luck costs this many packets over the tolerance about once in three million.
const unlucky_packets = 24.0

// A heavy loss that was excused is doubted again after a minute or so.
const headroom = 0.05
const doubt_per_second = 0.001

// The mean loss is over at least this many packets, and this many seconds' worth of bytes.
const packets_remembered = 200.0
const seconds_remembered = 4.0

// An outage shows as one step that lost a great deal, so it takes this many to reach the limit.
const steps_to_limit = 4.0

// With more loss than this, the few bytes that arrive would each stand for too many.
const max_credited_loss = 0.9

pub type LossWatch {
  packet_size: F64,
  mean_loss: F64 = 0.0,
  excused: F64 = usual_loss,  // The most loss that's put down to the weather.
  excess: F64 = 0.0,          // The bytes lost beyond that lately.
  latest: Reading? = none,
  suspect_since: Reading? = none,
}

pub fn LossWatch.new(packet_size: u16) -> LossWatch { LossWatch { packet_size: F64(packet_size) } }

pub fn LossWatch.start_over(edit self) {
  @excess = 0.0
  @suspect_since = none
}

// Supposes that all of a stretch's losses were the weather's.
pub fn LossWatch.excuse(edit self, stretch: Stretch) {
  @mean_loss = lost(stretch) / F64(max(stretch.sent(), 1))
  @excused = max(@mean_loss, usual_loss) + headroom
  @start_over()
}

pub fn LossWatch.is_excusing(self) -> Bool { @excused > usual_loss }

// The hop was overloaded, so some of what passed for the weather's losses may be the modem's.
pub fn LossWatch.note_overload(edit self) {
  @mean_loss = @sure_loss()
  @excused = usual_loss
  @start_over()
}

// How many of a stretch's bytes the modem may have transmitted, if the weather was unlucky.
pub fn LossWatch.most_transmitted(self, stretch: Stretch) -> F64 {
  @transmitted(
    stretch,
    loss: min(@mean_loss.clamp(0.0, max_credited_loss), @excused),
    deviations: 1.5,
  )
}

// How many it did if it was full. Crediting all of the usual loss would let the modem's own drops
// raise the rate, and so cause more.
pub fn LossWatch.likely_transmitted(self, stretch: Stretch) -> F64 {
  @transmitted(stretch, @sure_loss(), deviations: 1.0)
}

fn LossWatch.sure_loss(self) -> F64 { @mean_loss.clamp(0.0, usual_loss) / 2.0 }

fn LossWatch.transmitted(self, stretch: Stretch, loss: F64, deviations: F64) -> F64 {
  sent = F64(stretch.sent())
  if sent < 4.0 * @packet_size { return sent }  // The weather could lose all of so few.

  bad_luck = deviations * (loss * (1.0 - loss) * sent * @packet_size).sqrt()
  min(sent, (F64(stretch.arrived()) + bad_luck) / (1.0 - loss))
}

// Returns a stretch that has lost too much. A packet may be `margin` late without being lost.
pub fn LossWatch.note(
  edit self,
  reading: Reading,
  rate: F64,
  margin: Duration,
  is_calm: Bool,
) -> Stretch? {
  step = Stretch { from: try replace(edit @latest, reading), to: reading }
  sent = F64(step.sent())
  limit = unlucky_packets * @packet_size + rate * margin.float_seconds()

  allowed = sent * (@excused + tolerance)
  counted = lost(step).clamp(-limit, allowed + limit / steps_to_limit)
  @excess = (@excess + counted - allowed).clamp(0.0, limit)
  @excused = max(@excused - doubt_per_second * step.sending_time().float_seconds(), usual_loss)
  if @excess < limit / 2.0 {
    @suspect_since = none
    memory = max(packets_remembered * @packet_size, seconds_remembered * rate)
    if is_calm {
      @mean_loss += (counted - sent * @mean_loss) / max(memory, sent)
    }

    return none
  }

  from = @suspect_since else reading
  @suspect_since = from
  if @excess < limit { none } else { Stretch { from, to: reading } }
}

// This is negative when overtaken packets from before the stretch have turned up.
fn lost(stretch: Stretch) -> F64 { F64(stretch.sent() - stretch.arrived()) }
