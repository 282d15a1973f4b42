import ./shape { Point }

const blank = Design { width: 10, height: 10, slope: 90, gutter: Gutter { from: 0, to: 10 } }

// Gives the first letter of each material in a row.
fn letters(surface: Surface, row: Int) -> Text {
  List.filled_by(10, column => surface.material(column, row).name[..1]).join("")
}

test "later patches cover earlier ones" {
  patches: List<Patch> = [
    Patch { coating: :attract, shape: :rect(Point { x: 1, y: 0 }, 6, 1) },
    Patch { coating: :repel, shape: :rect(Point { x: 5, y: 0 }, 4, 2) },
  ]
  surface = Surface(Design { ..blank, patches })
  expect letters(surface, 0) == "paaaarrrrp"
  expect letters(surface, 1) == "ppppprrrrp"
}

test "a patch on a mesh coats the threads and leaves the holes open" {
  patches: List<Patch> = [Patch { coating: :attract, shape: :all }]
  surface = Surface(Design { ..blank, patches, mesh: Mesh { pitch: 5, thread: 2 } })
  expect letters(surface, 0) == "aaaaaaaaaa"
  expect letters(surface, 1) == "ahhhaahhha"
}

type Place = Int where -10 <= it <= 70
type Span = Int where 1 <= it <= 25
type Kind = rect | disc | line | upright | polygon | wedge | dots | stripes

// These all divide the surface's width, so a pattern with this pitch is its own mirror image.
const pitches = [2, 3, 4, 5, 6, 10, 12, 15, 20, 30, 60]
type PitchIndex = Int where 0 <= it <= 10

data Sketch { kind: Kind, x: [Place; 3], y: [Place; 3], a: Span, b: Span, pitch: PitchIndex }

// Draws it on a surface that's 60 cells wide.
fn Sketch.shape(self, is_mirrored: Bool) -> Shape {
  points =
    [0, 1, 2].map(at => Point { x: if is_mirrored { 60 - @x[at] } else { @x[at] }, y: @y[at] })
  (x, y) = (points[0].x, points[0].y)
  match @kind {
    :rect => :rect(Point { x: if is_mirrored { x - @a } else { x }, y }, @a, @b)
    :disc => :disc(points[0], @a)
    :line => :line(points[0], points[1], @a)
    :upright => :line(points[0], Point { x, y: @y[1] }, @a)
    :polygon => :polygon(points)
    :wedge => :polygon([Point { x: x - @a, y }, Point { x: x + @a, y }, Point { x, y: y + @a }])
    :dots => :dots(pitches[@pitch], @a)
    :stripes => :stripes(pitches[@pitch], @a)
  }
}

test "over a few seeds, the mirror image of any design has the mirror image of its cells" (
  sketch: Sketch,
  weave: (PitchIndex, Span)?,
) {
  mesh =
    weave.map(((at, thread)) => Mesh { pitch: pitches[at], thread: min(thread, pitches[at] - 1) })
  [direct, reflected] = [false, true].map(is_mirrored => {
    patches: List<Patch> = [Patch { coating: :attract, shape: sketch.shape(is_mirrored) }]
    design = Design { ..blank, width: 60, height: 40, mesh, patches }
    [1, 2, 3, 4]
      .map(seed => {
        surface = Surface(design, seed)
        List.filled_by(60 * 40, at => {
          Int(surface.material(if is_mirrored { 59 - at % 60 } else { at % 60 }, at / 60))
        })
      })
      .sorted()
  }) else panic("there are two")

  expect direct == reflected
}

test "every seed gives a mesh as many holes" (thread: Span, gap: Span) {
  design = Design { ..blank, width: each(10, 24, 60), mesh: Mesh { pitch: thread + gap, thread } }
  expect Surface(design, 2).holes == Surface(design, 1).holes
}
