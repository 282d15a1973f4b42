// Keeps what the pictures need to remember of earlier ticks. It only ever reads the world.
import shading { saturate }
import ./lens { Lens }
import ./scene { Figure, Scene }
import ./stroke { Circle, Stroke }
import ./world { World }

pub type Stage {
  strokes: List<Stroke> = [],         // The newest is last.
  runners: Map<Int, Circle> = Map(),  // Where each running drop is, by its id.
}

pub fn Stage.new() -> Stage { Stage {} }

// This has to be called after every tick.
pub fn Stage.watch(edit self, state: World) { @extend_trails(state) }

fn Stage.extend_trails(edit self, state: World) {
  for edit stroke in @strokes { stroke.age += 1.0 }
  @strokes.retain(stroke => stroke.wetness() > 0.0)

  var runners = Map<Int, Circle>()
  for each in state.drops {
    if each.speed == 0 { continue }
    to = Circle.of(each)
    @strokes.push(Stroke { from: @runners.get(each.id) else Circle { ..to, radius: 0.0 }, to })
    runners[each.id] = to
  }

  @runners = runners
}

pub fn Stage.scene(self, state: World) -> Scene {
  pull = state.surface.pull()

  // The glass clouds over with the first 30 or so nanoliters on each square millimeter.
  area = F32(state.surface.width()) * F32(state.surface.height()) / 1_000_000.0
  Scene {
    figures: state.drops.map(each => Figure {
      id: each.id,
      lens: Lens.of(each, pull),
      is_running: each.speed > 0,
    }),
    strokes: @strokes.reversed(),
    haze: saturate(F32(state.caught - state.evaporated) / area / 30.0),
    collected: F32(state.collected),
  }
}
