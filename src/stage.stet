// Keeps what the pictures need to remember of earlier ticks. It only ever reads the world.
import shading { saturate }
import ./drop { Drop }
import ./leaving { Leaver }
import ./scene { Figure, Scene }
import ./stroke { Circle, Stroke }
import ./world { World }

pub type Stage {
  strokes: List<Stroke> = [],               // The newest is last.
  runners: Map<Int, Circle> = Map(),        // Where each running drop is, by its id.
  pub readonly leavers: List<Leaver> = [],  // The latest to leave is first.

  // Mist that lands beneath a leaver isn't shown until it has passed. These are the ids of such
  // drops.
  covered: Set<Int> = Set(),
  last_id: Int = 0,  // Any drop with a higher id is new.
}

pub fn Stage.new() -> Stage { Stage {} }

// This has to be called after every tick.
pub fn Stage.watch(edit self, state: World) {
  @extend_trails(state)
  @move_leavers(state)
  @last_id = state.last_id
}

fn Stage.extend_trails(edit self, state: World) {
  for edit stroke in @strokes { stroke.age += 1.0 }
  @strokes.retain(stroke => stroke.wetness() > 0.0)

  var runners = Map<Int, Circle>()
  for each in state.drops {
    if each.speed == 0 { continue }
    to = Circle.of(each)
    @strokes.push(Stroke { from: @runners.get(each.id) else Circle { ..to, radius: 0.0 }, to })
    runners[each.id] = to
  }

  @runners = runners
}

fn Stage.move_leavers(edit self, state: World) {
  surface = state.surface
  earlier = @leavers.filter(each => each.is_in_sight(surface))
  radii = earlier.map(each => each.drop.radius) + state.departures.map(each => each.to.radius)
  near: List<Drop> = if radii.max() is some(largest) {
    state.drops.filter(each => leaving.is_near_an_edge(surface, each, largest))
  } else {
    []
  }

  // A drop that has been seen is never hidden again, so leavers give way to it.
  unseen = near.filter(each => @is_unseen(each))
  var others = near.filter(each => not @is_unseen(each)), leavers = List<Leaver>()
  for departure in state.departures {
    leaver = Leaver.of(surface, departure, others)
    others.push(leaver.drop)
    leavers.push(leaver)
  }

  for each in earlier {
    leaver = each.moved_on(surface, others)
    others.push(leaver.drop)
    leavers.push(leaver)
  }

  beneath = unseen.filter(each => leavers.any(leaver => leaver.drop.touches(each)))
  @covered = Set.of(beneath.map(each => each.id))
  @leavers = leavers
}

fn Stage.is_unseen(self, drop: Drop) -> Bool { drop.id > @last_id or @covered.has(drop.id) }

pub fn Stage.scene(self, state: World) -> Scene {
  pull = state.surface.pull()
  var figures = state.drops.map(each => Figure.of(each, pull))
  figures.retain(each => not @covered.has(each.id))
  for each in @leavers { figures.push(Figure.of(each.drop, pull, each.course)) }

  // The glass clouds over with the first 30 or so nanoliters on each square millimeter.
  area = F32(state.surface.width()) * F32(state.surface.height()) / 1_000_000.0
  Scene {
    figures,
    strokes: @strokes.reversed(),
    haze: saturate(F32(state.caught - state.evaporated) / area / 30.0),
    collected: F32(state.collected),
  }
}
