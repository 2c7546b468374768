// Looks for a modem that drops what it can't queue, by losses that the weather doesn't explain.
import ./receipts { Reading, Stretch }

// Random loss of this much can start at any moment, and isn't a fade.
const usual_loss = 0.1

// Sending 15% more than the hop can carry loses 13%, which has to be noticed.
const tolerance = 0.02

// Bad luck costs this many packets over the tolerance about once in three million.
const unlucky_packets = 24

// A heavy loss that was excused is doubted again after a minute or so.
const headroom = 0.05
const doubt_per_second = 0.001

pub type LossWatch {
  mean_loss: F64 = 0.0,
  excused: F64 = usual_loss,  // The most loss that's put down to the weather.
  excess: F64 = 0.0,          // The bytes lost beyond that lately.
  latest: Reading? = none,
  suspect_since: Reading? = none,
}

pub fn LossWatch.new() -> LossWatch { LossWatch {} }

pub fn LossWatch.start_over(edit self) {
  @excess = 0.0
  @suspect_since = none
}

// Supposes that all of a stretch's losses were the weather's.
pub fn LossWatch.excuse(edit self, stretch: Stretch) {
  @mean_loss = lost(stretch) / F64(max(stretch.sent(), 1))
  @excused = max(@mean_loss, usual_loss) + headroom
  @start_over()
}

pub fn LossWatch.is_excusing(self) -> Bool { @excused > usual_loss }

pub fn LossWatch.stop_excusing(edit self) {
  if @is_excusing() { @mean_loss = usual_loss / 2.0 }
  @excused = usual_loss
}

// How many of a stretch's bytes the modem transmitted, counting those that the weather then lost.
// It allows for a little bad luck, which matters when the packets are few.
pub fn LossWatch.transmitted(self, stretch: Stretch, packet_size: u16) -> F64 {
  loss = @mean_loss.clamp(0.0, 0.9)
  weather = min(loss, @excused)
  bad_luck = (weather * (1.0 - weather) * F64(stretch.sent()) * F64(packet_size)).sqrt()
  min(F64(stretch.sent()), (F64(stretch.arrived()) + bad_luck) / (1.0 - weather))
}

// Returns a stretch that has lost too much. A packet may be `margin` late without being lost.
pub fn LossWatch.note(
  edit self,
  reading: Reading,
  rate: F64,
  margin: Duration,
  packet_size: u16,
  is_calm: Bool,
) -> Stretch? {
  step = Stretch { from: try replace(edit @latest, reading), to: reading }
  sent = F64(step.sent())
  limit = F64(unlucky_packets * Int(packet_size)) + rate * margin.float_seconds()

  // An outage shows as one step that lost a great deal, so it takes several to reach the limit.
  allowed = sent * (@excused + tolerance)
  counted = lost(step).clamp(-limit, allowed + limit / 4.0)
  @excess = (@excess + counted - allowed).clamp(0.0, limit)
  @excused = max(@excused - doubt_per_second * step.sending_time().float_seconds(), usual_loss)
  if @excess < limit / 2.0 {
    @suspect_since = none
    memory = max(200.0 * F64(packet_size), 4.0 * rate)
    if is_calm {
      @mean_loss += (counted - sent * @mean_loss) / max(memory, sent)
    }

    return none
  }

  from = @suspect_since else reading
  @suspect_since = from
  if @excess < limit { none } else { Stretch { from, to: reading } }
}

// This is negative when overtaken packets from before the stretch have turned up.
fn lost(stretch: Stretch) -> F64 { F64(stretch.sent() - stretch.arrived()) }
