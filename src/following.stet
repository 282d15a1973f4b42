// Chooses the drop that --follow is about, and says what became of it.
import ./drop { Drop }
import ./world { World, ticks_per_second }

// A drop that was collected in this tick, where it crossed the bottom edge.
pub data Arrival { drop: Drop, tick: Size }

// The largest wins, then the earliest, and then the leftmost.
fn Arrival.beats(self, other: Arrival) -> Bool {
  (-@drop.water, @tick, @drop.x) < (-other.drop.water, other.tick, other.drop.x)
}

spec fn is_no_worse(chosen: Arrival?, rival: Drop, tick: Int) -> Bool {
  best = chosen else return false
  if best.drop.water != rival.water { return best.drop.water > rival.water }
  if best.tick != tick { best.tick < tick } else { best.drop.x <= rival.x }
}

// Returns the best of `so_far` and the drops that were collected in the latest tick, unless that
// tick is one of those that are skipped.
pub fn best_arrival(so_far: Arrival?, state: World, skipped_ticks: Int) -> Arrival? {
  claim if state.ticks <= skipped_ticks { result == so_far }

  // It's one of them, and none of them should have been chosen over it.
  claim result == so_far
    or (result is some(best)
      and best.tick == state.ticks
      and any each in state.departures { each.is_collected and each.to == best.drop })

  claim if so_far is some(earlier) { is_no_worse(result, earlier.drop, earlier.tick) }
  claim every each in state.departures {
    if each.is_collected and state.ticks > skipped_ticks {
      is_no_worse(result, each.to, state.ticks)
    }
  }

  if state.ticks <= skipped_ticks { return so_far }
  var best = so_far
  for each in state.departures {
    if not each.is_collected { continue }
    new = Arrival { drop: each.to, tick: state.ticks }
    if best is some(leader) and not new.beats(leader) { continue }
    best = new
  }

  best
}

pub fn describe(followed: Arrival?) -> Text {
  best = followed else return "no drop collected"
  hundredths = (100 * best.tick + ticks_per_second / 2) / ticks_per_second
  time = "{hundredths / 100}.{(hundredths % 100).zero_pad(2)}"
  "drop of {best.drop.water.with_commas()} nl collected at {time} s"
}
