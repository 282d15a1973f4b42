// Surfaces, worlds and takes, for the tests of any module. A design is always given whole, as the
// text of its file.
import shading { vec2 }
import ./design_file
import ./drop { Drop }
import ./motion { Motion }
import ./scene { Scene }
import ./stage { Stage }
import ./stroke { Circle, Stroke }
import ./surface { Surface }
import ./world { Drying, Mist, Weather, World }

pub fn surface_of(design: Str, seed: Int = 1) -> Surface {
  Surface(design_file.parse(design), seed)
}

pub fn world_of(design: Str, mist: Mist = 0, drying: Drying = 0, seed: Int = 1) -> World {
  World(surface_of(design, seed), Weather { mist, drying, seed })
}

// Small designs, for tests that try any weather.
pub table Sample | design: Str {
  glass          | "size 6 6"
  gentle         | "size 6 6\nslope 30\nrepel all"
  beetle         | "size 6 6\nrepel all\nattract dots 3 0.8\ngutter 1 3"
  net            | "size 6 6\nmesh 2.5 0.3"
  sliver         | "size 1 9\nrepel all"
}

// A world, and the stage that has watched it.
pub data Take { state: World, stage: Stage }

// The surface starts dry, and stays so unless there's mist.
pub fn Take.new(design: Str, mist: Mist = 0, drying: Drying = 0, seed: Int = 1) -> Take {
  Take { state: world_of(design, mist, drying, seed), stage: Stage() }
}

pub fn misted_for(ticks: Int, design: Str, mist: Mist = 1000, seed: Int = 1) -> Take {
  var shot = Take(design, mist, seed: seed)
  shot.run(ticks)
  shot
}

pub fn Take.run(edit self, ticks: Int) {
  for _ in 0..ticks {
    @state.tick()
    @stage.watch(@state)
  }
}

pub fn Take.scene(self) -> Scene { @stage.scene(@state) }

// Runs one tick, and returns what slow motion would show of it.
pub fn Take.next_motion(edit self) -> Motion {
  before = @scene()
  @run(1)
  Motion(before, @scene(), @state.mergers)
}

pub fn Take.put(edit self, new: Drop) { world.add_numbered_drop(edit @state, new) }

// Leaves a fresh trail 4 mm wide, straight down the surface, and no water.
pub fn Take.sweep(edit self, x: Int) {
  world.add_trail(edit @state, x)
  from = Circle { center: vec2(F32(x), 0.0), radius: 2000.0 }
  to = Circle { ..from, center: vec2(F32(x), F32(@state.surface.height())) }
  stage.add_stroke(edit @stage, Stroke { from, to })
}
