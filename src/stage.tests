import shading { vec2 }
import ./design_file
import ./stroke
import ./surface { Surface }
import ./world { Mist, Weather }

// A world, and the stage that has watched it.
pub data Take { state: World, stage: Stage }

pub fn Take.of(take surface: Surface, mist: Mist = 0, drying: Int = 0) -> Take {
  seed = surface.seed
  Take { state: World(surface, Weather { mist, drying, seed }), stage: Stage() }
}

pub fn Take.run(edit self, ticks: Int) {
  for _ in 0..ticks {
    @state.tick()
    @stage.watch(@state)
  }
}

pub fn Take.scene(self) -> Scene { @stage.scene(@state) }

// Leaves a fresh trail 4 mm wide, straight down the surface, and no water.
pub fn Take.sweep(edit self, x: Int) {
  world.sweep(edit @state, x)
  from = Circle { center: vec2(F32(x), 0.0), radius: 2000.0 }
  to = Circle { ..from, center: vec2(F32(x), F32(@state.surface.height())) }
  @stage.strokes.push(Stroke { from, to })
}

pub fn misted_for(ticks: Int, design: Str, mist: Mist = 1000, seed: Int = 1) -> Take {
  var shot = Take.of(Surface(design_file.parse(design), seed), mist)
  shot.run(ticks)
  shot
}

test "every cell that the water feels as wet is at least that wet in the picture" (seed: Int) {
  shot = misted_for(500, "size 8 10\nrepel all", mist: 200, seed: seed)
  strokes = shot.scene().strokes
  var felt = 0, only_pictured = 0
  for row in 0..100 {
    for column in 0..80 {
      pictured = stroke.wetness_at(strokes, vec2(F32(column) + 0.5, F32(row) + 0.5) * 100.0, 0.01)
      wetness = F32(shot.state.trails.wetness(column, row)) / 100.0

      // A center that's just on a drop's rim is pictured as half wet.
      expect pictured >= wetness - 1e-6 or is_on_a_rim(strokes, column, row)
      if wetness > 0.0 { felt += 1 } else if pictured > 0.01 { only_pictured += 1 }
    }
  }

  // The picture fills in the notches between one tick's circle and the next.
  expect felt > 1000 and only_pictured < felt / 20
}

fn is_on_a_rim(strokes: [Stroke], column: Int, row: Int) -> Bool {
  center = vec2(F32(column) + 0.5, F32(row) + 0.5) * 100.0
  strokes.any(each => ((center - each.to.center).length() - each.to.radius).abs() < 0.01)
}
