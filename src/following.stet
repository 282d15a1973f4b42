// Chooses the drop that --follow is about, and says what became of it.
import ./drop { Drop }
import ./world { World, ticks_per_second }

// A drop that was collected in this tick, where it crossed the bottom edge.
pub data Catch { drop: Drop, tick: Size }

// The largest wins, then the earliest, and then the leftmost.
fn Catch.beats(self, other: Catch) -> Bool {
  (-@drop.water, @tick, @drop.x) < (-other.drop.water, other.tick, other.drop.x)
}

// Returns the best of `so_far` and the drops that were collected in the latest tick, unless that
// tick is one of those that are skipped.
pub fn best_catch(so_far: Catch?, state: World, skipped_ticks: Int) -> Catch? {
  if state.ticks <= skipped_ticks { return so_far }
  var best = so_far
  for each in state.departures {
    if not each.is_collected { continue }
    new = Catch { drop: each.to, tick: state.ticks }
    if best is some(leader) and not new.beats(leader) { continue }
    best = new
  }

  best
}

pub fn describe(caught: Catch?) -> Text {
  best = caught else return "no drop collected"
  hundredths = (100 * best.tick + ticks_per_second / 2) / ticks_per_second
  time = "{hundredths / 100}.{(hundredths % 100).zero_pad(2)}"
  "drop of {best.drop.water.with_commas()} nl collected at {time} s"
}
