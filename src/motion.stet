// What's seen between two ticks, in slow motion. Lengths are in micrometers.
import shading { mix }
import ./lens { Lens }
import ./merging { Merger }
import ./scene { Figure, Scene }

// A figure as it is at the end of a tick, and its lens at the start.
data Change { from: Lens, to: Figure }

pub type Motion { before: Scene, after: Scene, changes: List<Change> }

// `mergers` are those of the tick between the two scenes.
pub fn Motion.new(take before: Scene, take after: Scene, mergers: [Merger]) -> Motion {
  earlier = Map.of(before.figures, each => (each.id, each))
  later = Map.of(after.figures, each => (each.id, each.lens))
  swallowers = Map.of(mergers, each => (each.smaller_id(), each.made.id))
  var changes = List<Change>()
  for each in before.figures {
    if later.has(each.id) { continue }
    var id = each.id
    while swallowers.get(id) is some(next) { id = next }
    lens = if later.get(id) is some(merged) { each.lens.sunk_into(merged) } else { gone(each.lens) }
    changes.push(Change { from: each.lens, to: Figure { ..each, lens } })
  }

  for each in after.figures {
    start = earlier.get(each.id) else Figure { ..each, lens: gone(each.lens) }
    to = Figure { ..each, is_running: each.is_running or start.is_running }
    changes.push(Change { from: start.lens, to })
  }

  Motion { before, after, changes }
}

// A drop swells from nothing where it appears, and shrinks to nothing if it dries up or falls
// through a mesh.
fn gone(lens: Lens) -> Lens { Lens { ..lens, radius: 0.0 } }

// Returns the scene when this much of the tick has passed, which is more than 0, and 1 at its end.
pub fn Motion.at(self, passed: F32) -> Scene {
  if passed == 1.0 { return @after }
  Scene {
    figures: @changes.map(each => Figure { ..each.to, lens: each.from.mix(each.to.lens, passed) }),
    strokes: @after.strokes.map(each => each.earlier_by(1.0 - passed)),
    haze: mix(@before.haze, @after.haze, passed),
    collected: mix(@before.collected, @after.collected, passed),
  }
}
