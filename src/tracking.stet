// Where the camera points as it follows a drop. Lengths are in nanometers.
import ./drop { Drop }
import ./following { Arrival }
import ./framing { Extent, Framing, Spot }
import ./scene { Scene }
import ./stage { Stage }
import ./world { World }

// The camera takes this long to settle, after it starts and after the drop is collected.
pub const settling_ticks = 15

pub type Track {
  pub readonly arrival: Arrival,
  first_tick: Int,
  aims: List<Spot>,  // One for each tick from the first. The camera is still before and after them.
}

// Runs copies of the world ahead: once to choose the drop, and once to see where it goes. Returns
// none if no drop is collected after `skipped_ticks`.
pub fn Track.scout(
  state: World,
  stage: Stage,
  framing: Framing,
  skipped_ticks: Int,
  last_tick: Int,
) -> Track? {
  arrival = try choose(state, skipped_ticks, last_tick)
  var path = path_of(arrival, state, stage)
  first_tick = arrival.tick + 1 - path.size
  path.grow_by(settling_ticks, place_of(arrival.drop))
  xs = smoothed(path.map(each => each.x), framing.across)
  ys = smoothed(path.map(each => each.y), framing.down)
  aims = List.filled_by(path.size, at => Spot { x: xs[at], y: ys[at] })
  Track { arrival, first_tick, aims }
}

fn choose(take state: World, skipped_ticks: Int, last_tick: Int) -> Arrival? {
  var best: Arrival? = none
  while state.ticks < last_tick {
    state.tick()
    best = following.best_arrival(best, state, skipped_ticks)
  }

  best
}

// Returns where the drop is pictured in each tick, from now or from when it appears, until it's at
// the gutter.
fn path_of(arrival: Arrival, take state: World, take stage: Stage) -> List<Spot> {
  var path = List<Spot>()
  while state.ticks < arrival.tick {
    if state.drops.first_where(each => each.id == arrival.drop.id) is some(drop) {
      path.push(place_of(drop))
    }

    state.tick()
    stage.watch(state)
  }

  leaver = stage.leavers.first_where(each => each.drop.id == arrival.drop.id)
    else panic("it has just been collected")
  path.push(Spot { ..place_of(arrival.drop), x: 1000 * leaver.drop.x })
  path
}

fn place_of(drop: Drop) -> Spot { Spot { x: 1000 * drop.x, y: 1000 * drop.y } }

// Returns a path that starts and ends on the drop's, and never strays far from it. It's like a
// springy rod, which is drawn toward the drop's path but resists being stretched or bent, and so
// spreads a jump over about a third of a second.
fn smoothed(path: [Int], extent: Extent) -> List<Int> {
  // This is a little under a quarter, which leaves room for what happens between ticks.
  slack = extent.frame * 9 / 40
  targets = path.map(each => extent.slid_inside(each))
  last = path.size - 1
  var aims = copy targets
  for _ in 0..300 {
    for at in 1..last {
      stretch = aims[at - 1] - 2 * aims[at] + aims[at + 1]
      wide = aims[max(at - 2, 0)] - 2 * aims[at] + aims[min(at + 2, last)]
      force = (targets[at] - aims[at]) + 18 * stretch - 81 * (wide - 4 * stretch)

      // A move of force / 523 would balance this point. Going 80% further settles the rod sooner.
      moved = aims[at] + force * 9 / (5 * 523)
      aims[at] = extent.slid_inside(moved.clamp(path[at] - slack, path[at] + slack))
    }
  }

  aims
}

// Returns the view's center when `passed` of a tick's `parts` have gone by. `scene` is that
// moment's.
pub fn Track.aim(self, framing: Framing, scene: Scene, tick: Int, passed: Int, parts: Int) -> Spot {
  (from, to) = (@aim_after(tick - 1), @aim_after(tick))
  x = from.x + (to.x - from.x) * passed / parts
  y = from.y + (to.y - from.y) * passed / parts
  if tick > @arrival.tick { return Spot { x, y } }
  figure = scene.figures.first_where(each => each.id == @arrival.drop.id) else return Spot { x, y }
  drop_y = min(nanometers(figure.lens.center.y), place_of(@arrival.drop).y)
  Spot {
    x: framing.across.keeping_in_middle(x, nanometers(figure.lens.center.x)),
    y: framing.down.keeping_in_middle(y, drop_y),
  }
}

fn Track.aim_after(self, tick: Int) -> Spot { @aims[(tick - @first_tick).clamp(0, @aims.size - 1)] }

fn nanometers(micrometers: F32) -> Int {
  (1000.0 * F64(micrometers)).round().to_int() else panic("a position is finite")
}
