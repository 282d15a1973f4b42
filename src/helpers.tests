// Surfaces, shapes, worlds and takes, for the tests of any module. A design is always given whole,
// as the text of its file.
import shading { vec2 }
import ./design_file
import ./drop { Drop }
import ./motion { Motion }
import ./scene { Scene }
import ./shape { Coordinate, Length, Point, Shape }
import ./stage { Stage }
import ./stroke { Circle, Stroke }
import ./surface { Surface }
import ./world { Drying, Mist, Weather, World }

pub fn surface_of(design: Str, seed: Int = 1) -> Surface {
  Surface(design_file.parse(design), seed)
}

pub fn world_of(design: Str, mist: Mist = 0, drying: Drying = 0, seed: Int = 1) -> World {
  World(surface_of(design, seed), Weather { mist, drying, seed })
}

// Small designs, for tests that try any weather.
pub table Sample | design: Str {
  glass          | "size 6 6"
  gentle         | "size 6 6\nslope 30\nrepel all"
  beetle         | "size 6 6\nrepel all\nattract dots 3 0.8\ngutter 1 3"
  net            | "size 6 6\nmesh 2.5 0.3"
  sliver         | "size 1 9\nrepel all"
}

pub fn point(x: Coordinate, y: Coordinate) -> Point { Point { x, y } }

// A shape for a test to generate, on or just beyond a surface that's about 60 cells each way.
pub data Sketch { kind: Kind, x: [Place; 4], y: [Place; 4], a: Span, b: Span }

pub type Place = Int where -10 <= it <= 70
pub type Span = Int where 1 <= it <= 25

// A band is a line whose ends are beyond the surface.
pub type Kind =
  | rect
  | disc
  | line
  | upright_line
  | upright_band
  | level_band
  | triangle
  | quadrilateral
  | wedge
  | dots
  | stripes

// Only dots and stripes use the pitch.
pub fn Sketch.shape(self, pitch: Length) -> Shape {
  points = [0, 1, 2, 3].map(at => point(@x[at], @y[at]))
  (x, y) = (@x[0], @y[0])
  match @kind {
    :rect => :rect(points[0], @a, @b)
    :disc => :disc(points[0], @a)
    :line => :line(points[0], points[1], @a)
    :upright_line => :line(points[0], point(x, @y[1]), @a)
    :upright_band => :line(point(x, -50), point(x, 120), @a)
    :level_band => :line(point(-50, y), point(120, y), @a)
    :triangle => :polygon([points[0], points[1], points[2]])
    :quadrilateral => :polygon(points)
    :wedge => :polygon([point(x - @a, y), point(x + @a, y), point(x, y + @a)])
    :dots => :dots(pitch, @a)
    :stripes => :stripes(pitch, @a)
  }
}

// A world, and the stage that has watched it.
pub data Take { state: World, stage: Stage }

// The surface starts dry, and stays so unless there's mist.
pub fn Take.new(design: Str, mist: Mist = 0, drying: Drying = 0, seed: Int = 1) -> Take {
  Take { state: world_of(design, mist, drying, seed), stage: Stage() }
}

pub fn misted_for(ticks: Int, design: Str, mist: Mist = 1000, seed: Int = 1) -> Take {
  var shot = Take(design, mist, seed: seed)
  shot.run(ticks)
  shot
}

pub fn Take.run(edit self, ticks: Int) {
  for _ in 0..ticks {
    @state.tick()
    @stage.watch(@state)
  }
}

pub fn Take.scene(self) -> Scene { @stage.scene(@state) }

// Runs one tick, and returns what slow motion would show of it.
pub fn Take.next_motion(edit self) -> Motion {
  before = @scene()
  @run(1)
  Motion(before, @scene(), @state.mergers)
}

pub fn Take.put(edit self, new: Drop) { world.add_numbered_drop(edit @state, new) }

// Leaves a fresh trail 4 mm wide, straight down the surface, and no water.
pub fn Take.sweep(edit self, x: Int) {
  world.add_trail(edit @state, x)
  from = Circle { center: vec2(F32(x), 0.0), radius: 2000.0 }
  to = Circle { ..from, center: vec2(F32(x), F32(@state.surface.height())) }
  stage.add_stroke(edit @stage, Stroke { from, to })
}
