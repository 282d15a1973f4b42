// What's seen between two ticks, in slow motion. Lengths are in micrometers.
import shading { mix }
import ./lens { Lens }
import ./merging { Merger }
import ./scene { Figure, Part, Scene }

// A figure as it is at the end of a tick, its lens at the start, and those that it swallowed.
data Change { from: Lens, to: Figure, swallowed: List<Lens> = [] }

fn Change.at(self, passed: F32) -> Figure {
  parts = @swallowed.map(each => Part {
    lens: each.mix(each.sunk_into(@to.lens), passed),
    neck: 4.0 * passed * (1.0 - passed) * each.radius,
  })

  Figure { ..@to, lens: @from.mix(@to.lens, passed), parts }
}

pub type Motion { before: Scene, after: Scene, changes: List<Change> }

// `mergers` are those of the tick between the two scenes.
pub fn Motion.new(take before: Scene, take after: Scene, mergers: [Merger]) -> Motion {
  earlier = positions_of(before)
  var changes = after.figures.map(each => {
    at = earlier.get(each.id) else return Change { from: gone(each.lens), to: each }
    start = before.figures[at]
    Change {
      from: start.lens,
      to: Figure { ..each, is_running: each.is_running or start.is_running },
    }
  })

  later = positions_of(after)
  swallowers = Map.of(mergers, each => (each.smaller_id(), each.made.id))
  for each in before.figures {
    if later.has(each.id) { continue }
    var id = each.id
    while swallowers.get(id) is some(next) { id = next }
    if later.get(id) is some(at) {
      changes[at].swallowed.push(each.lens)
    } else {
      changes.push(Change { from: each.lens, to: Figure { ..each, lens: gone(each.lens) } })
    }
  }

  for edit change in changes {
    // A large part's neck, if it came later, would show where a small one's bounds end.
    change.swallowed.sort_by(each => -each.radius)

    // A new drop that has already swallowed an old one is seen to grow out of that.
    if change.from.radius == 0.0 and not change.swallowed.is_empty() {
      change.from = change.swallowed.remove(0)
    }
  }

  Motion { before, after, changes }
}

fn positions_of(scene: Scene) -> Map<Int, Int> {
  var positions = Map<Int, Int>()
  for at, each in scene.figures { positions[each.id] = at }
  positions
}

// A drop swells from nothing where it appears, and shrinks to nothing if it dries up or falls
// through a mesh.
fn gone(lens: Lens) -> Lens { Lens { ..lens, radius: 0.0 } }

// Returns the scene when this much of the tick has passed, which is more than 0, and 1 at its end.
pub fn Motion.at(self, passed: F32) -> Scene {
  if passed == 1.0 { return @after }
  Scene {
    figures: @changes.map(each => each.at(passed)),
    strokes: @after.strokes.map(each => each.earlier_by(1.0 - passed)),
    haze: mix(@before.haze, @after.haze, passed),
    collected: mix(@before.collected, @after.collected, passed),
  }
}
