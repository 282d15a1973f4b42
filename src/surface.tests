import ./shape { Point }

const blank = Design { width: 10, height: 10, slope: 90, gutter: Gutter { from: 0, to: 10 } }

// Gives the first letter of each material in a row.
fn letters(surface: Surface, row: Int) -> Text {
  List.filled_by(10, column => surface.material(column, row).name[..1]).join("")
}

test "later patches cover earlier ones" {
  patches: List<Patch> = [
    Patch { coating: :attract, shape: :rect(Point { x: 1, y: 0 }, 6, 1) },
    Patch { coating: :repel, shape: :rect(Point { x: 5, y: 0 }, 4, 2) },
  ]
  surface = Surface(Design { ..blank, patches })
  expect letters(surface, 0) == "paaaarrrrp"
  expect letters(surface, 1) == "ppppprrrrp"
}

test "a patch on a mesh coats the threads and leaves the holes open" {
  patches: List<Patch> = [Patch { coating: :attract, shape: :all }]
  surface = Surface(Design { ..blank, patches, mesh: Mesh { pitch: 5, thread: 2 } })
  expect letters(surface, 0) == "aaaaaaaaaa"
  expect letters(surface, 1) == "ahhhaahhha"
}
