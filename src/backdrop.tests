import shading { gray }
import ./design_file

test "threads are drawn just where they catch water" {
  surface = Surface(design_file.parse("size 3 3\nmesh 1.1 {each("0.1", "0.4", "0.5")}"))
  coatings = Coatings(surface.design)
  for row in 0..30 {
    for column in 0..30 {
      color = through_surface(
        surface,
        coatings,
        gray(1.0),
        F32(column * 100 + 50),
        F32(row * 100 + 50),
        10.0,
      )
      expect (color == gray(1.0)) == (surface.material(column, row) == :hole)
    }
  }
}

test "a patch that attracts is blue, and one that repels is brown" {
  surface = Surface(design_file.parse("size 3 1\nattract rect 0 0 1 1\nrepel rect 2 0 1 1"))
  coatings = Coatings(surface.design)
  colors =
    [500, 1500, 2500].map(x => through_surface(surface, coatings, gray(0.5), F32(x), 500.0, 10.0))
  expect colors[0].b > colors[0].r and colors[1] == gray(0.5) and colors[2].r > colors[2].b
}

test "no plain line shows between a patch that attracts and one that repels" {
  surface = Surface(design_file.parse("size 2 1\nrepel all\nattract rect 0 0 1 1"))
  coatings = Coatings(surface.design)
  reds =
    [990, 1000, 1010].map(x => through_surface(surface, coatings, gray(1.0), F32(x), 500.0, 10.0).r)
  expect reds[0] < reds[1] < reds[2]
}
