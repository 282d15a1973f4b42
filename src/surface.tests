import ./helpers { Sketch, Span, point }
import ./shape { Point }

const blank = Design { width: 10, height: 10, slope: 90, gutter: Gutter { from: 0, to: 10 } }

// Gives the first letter of each material in a row.
fn letters(surface: Surface, row: Int) -> Text {
  List.filled_by(10, column => surface.material(column, row).name[..1]).join("")
}

test "later patches cover earlier ones" {
  patches: List<Patch> = [
    Patch { coating: :attract, shape: :rect(point(1, 0), 6, 1) },
    Patch { coating: :repel, shape: :rect(point(5, 0), 4, 2) },
  ]
  surface = Surface(Design { ..blank, patches })
  expect letters(surface, 0) == "paaaarrrrp"
  expect letters(surface, 1) == "ppppprrrrp"
}

test "a patch on a mesh coats the threads and leaves the holes open" {
  patches: List<Patch> = [Patch { coating: :attract, shape: :all }]
  surface = Surface(Design { ..blank, patches, mesh: Mesh { pitch: 5, thread: 2 } })
  expect letters(surface, 0) == "aaaaaaaaaa"
  expect letters(surface, 1) == "ahhhaahhha"
}

// These all divide the surface's width, so a pattern with this pitch is its own mirror image.
const pitches = [2, 3, 4, 5, 6, 10, 12, 15, 20, 30, 60]
type PitchIndex = Int where 0 <= it <= 10

// Returns a shape's mirror image, on a surface that's 60 cells wide.
fn mirror_image(shape: Shape) -> Shape {
  match shape {
    :rect(corner, width, height) => :rect(point(60 - corner.x - width, corner.y), width, height)
    :disc(center, radius) => :disc(opposite(center), radius)
    :line(from, to, width) => :line(opposite(from), opposite(to), width)
    :polygon(corners) => :polygon(corners.map(corner => opposite(corner)))
    :all | :dots(_, _) | :stripes(_, _) => shape
  }
}

fn opposite(place: Point) -> Point { point(60 - place.x, place.y) }

test "over a few seeds, the mirror image of any design has the mirror image of its cells" (
  sketch: Sketch,
  pitch: PitchIndex,
  weave: (PitchIndex, Span)?,
) {
  mesh =
    weave.map(((at, thread)) => Mesh { pitch: pitches[at], thread: min(thread, pitches[at] - 1) })
  drawn = sketch.shape(pitches[pitch])
  [direct, reflected] = [false, true].map(is_mirrored => {
    shape = if is_mirrored { mirror_image(drawn) } else { drawn }
    patches: List<Patch> = [Patch { coating: :attract, shape }]
    design = Design { ..blank, width: 60, height: 40, mesh, patches }
    [1, 2, 3, 4]
      .map(seed => {
        surface = Surface(design, seed)
        List.filled_by(60 * 40, at => {
          Int(surface.material(if is_mirrored { 59 - at % 60 } else { at % 60 }, at / 60))
        })
      })
      .sorted()
  }) else panic("there are two")

  expect direct == reflected
}

test "every seed gives a mesh as many holes" (thread: Span, gap: Span) {
  design = Design { ..blank, width: each(10, 24, 60), mesh: Mesh { pitch: thread + gap, thread } }
  expect Surface(design, 2).holes == Surface(design, 1).holes
}
