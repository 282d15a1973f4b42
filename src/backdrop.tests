import shading { gray }
import ./design_file
import ./surface { Design }

test "threads are drawn just where they catch water" {
  weave = "mesh {each("1", "1.1")} {each("0.1", "0.4", "0.5")}"
  surface = Surface(design_file.parse("size 3 3\n{weave}"), seed: each(1, 2))
  coatings = Coatings(surface.design, surface.hand)
  for row in 0..30 {
    for column in 0..30 {
      color = through_surface(
        surface,
        coatings,
        gray(1.0),
        F32(column * 100 + 50),
        F32(row * 100 + 50),
        10.0,
      )
      expect (color == gray(1.0)) == (surface.material(column, row) == :hole)
    }
  }
}

test "a patch that attracts is blue, and one that repels is brown" {
  surface = Surface(design_file.parse("size 3 1\nattract rect 0 0 1 1\nrepel rect 2 0 1 1"))
  coatings = Coatings(surface.design, surface.hand)
  colors =
    [500, 1500, 2500].map(x => through_surface(surface, coatings, gray(0.5), F32(x), 500.0, 10.0))
  expect colors[0].b > colors[0].r and colors[1] == gray(0.5) and colors[2].r > colors[2].b
}

test "no plain line shows between a patch that attracts and one that repels" {
  surface = Surface(design_file.parse("size 2 1\nrepel all\nattract rect 0 0 1 1"))
  coatings = Coatings(surface.design, surface.hand)
  reds =
    [990, 1000, 1010].map(x => through_surface(surface, coatings, gray(1.0), F32(x), 500.0, 10.0).r)
  expect reds[0] < reds[1] < reds[2]
}

// Returns how green a thread's axis is every 10 micrometers, from one crossing to the next.
fn along_thread(mesh: Mesh, is_upright: Bool, index: Int, is_wet: Bool) -> List<F32> {
  surface = Surface(Design { ..design_file.parse("size 8 8"), mesh })
  coatings = Coatings(surface.design, surface.hand)
  first_axis = mesh.thread % 2 * 50
  List.filled_by(10 * mesh.pitch + 1, at => {
    (across, along) = (F32(first_axis + 100 * index * mesh.pitch), F32(first_axis + 10 * at))
    (x, y) = if is_upright { (across, along) } else { (along, across) }
    through_surface(surface, coatings, gray(1.0), x, y, 5.0, is_wet).g
  })
}

test "a thread is shaded smoothly from over to under, with no seam halfway between crossings" {
  mesh = each(Mesh { pitch: 20, thread: 5 }, Mesh { pitch: 30, thread: 2 })
  (is_upright, index) = (each(true, false), each(1, 2))
  levels = along_thread(mesh, is_upright, index, is_wet: each(true, false))

  // This is the stretch between two crossings, which no other thread covers.
  clear = levels[5 * mesh.thread + 1..10 * mesh.pitch - 5 * mesh.thread]
  starts_over = is_upright == (index == 1)
  fading = if starts_over { copy clear } else { clear.reversed() }
  for at in 1..fading.size { expect 0.0 < fading[at - 1] - fading[at] < 0.001 }
  expect fading[0] - fading[fading.size - 1] > 0.05
}
