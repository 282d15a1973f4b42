import ./design_file
import ./helpers { Sketch }
import ./surface { Patch, Surface }

test "the picture has each cell's own coating, unless an edge passes by its center" (
  sketches: [Sketch; 3],
  attracts: [Bool; 3],
) {
  patches = [0, 1, 2].map(at => Patch {
    coating: if attracts[at] { :attract } else { :repel },
    shape: sketches[at].shape(pitch: sketches[at].b),
  })

  design = Design { ..design_file.parse("size 6.3 5.7"), patches }
  surface = Surface(design, seed: each(1, 2))
  coatings = Coatings(design, surface.hand)
  for row in 0..57 {
    for column in 0..63 {
      (x, y) = (F64(column) + 0.5, F64(row) + 0.5)

      // The round ends of an upright or level line may be half a cell from its cells.
      is_near = [0, 1, 2].any(at => {
        patches[at].shape.distance(x, y, surface.hand).abs()
          < if sketches[at].kind is :line | :upright_line { 0.51 } else { 0.02 }
      })

      if is_near { continue }
      seen = coatings.at(design, F32(100.0 * x), F32(100.0 * y), 1.0)
      expect seen == match surface.material(column, row) {
        :attract => Cover { attract: 1.0 }
        :repel => Cover { repel: 1.0 }
        :plain | :hole => Cover {}
      }
    }
  }
}

// Adds up one row of pixels that are 5 micrometers wide, to find how much of it attracts.
fn attracting_width(design: Design, y: F32) -> F32 {
  coatings = Coatings(design, :left)
  5.0 * List.filled_by(1200, at => coatings.at(design, 5.0 * F32(at) + 2.5, y, 5.0).attract).sum()
}

test "slanting and curved edges are within 2 micrometers of where they were drawn" {
  y = F32(each(0..20) * 37 + 1500)
  wedge = design_file.parse("size 6 6\nattract polygon 0 0 1 0 1.6 6 0 6")
  expect (attracting_width(wedge, y) - (1000.0 + y / 10.0)).abs() < 2.0
  disc = design_file.parse("size 6 6\nattract disc 3 3 2")
  chord = 2.0 * (2000.0 * 2000.0 - (3000.0 - y) * (3000.0 - y)).sqrt()
  expect (attracting_width(disc, y) - chord).abs() < 4.0
}

test "a pixel that an edge crosses is a blend, but patches that meet leave no seam" {
  design = design_file.parse("size 3 1\nattract rect 0 0 1 1\nattract rect 1 0 1 1")
  coatings = Coatings(design, :left)
  expect coatings.at(design, each(-500.0, 0.0, 1000.0), 500.0, 10.0) == Cover { attract: 1.0 }
  expect coatings.at(design, 2000.0, 500.0, 10.0) == Cover { attract: 0.5 }
}
