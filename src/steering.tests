import ./design_file

fn surface_of(design: Str) -> Surface { Surface(design_file.parse("size 20 20\n{design}")) }

test "a drop turns toward a wet trail, on either side" {
  surface = surface_of("")
  (y, side) = (1000 * each(3..15), each(-1, 1))
  var trails = Trails(surface), earlier = Drop(10_000 + side * 2500, y + 1500, 7000)
  earlier.speed = 1
  trails.wet_beneath(surface, [earlier])
  expect next_heading(surface, trails, Drop(10_000, y, 7000)).sign() == side
}

test "a drop turns toward a patch that attracts, and away from one that repels" {
  drop = Drop(10_000, 1000 * each(3..15), 7000)
  attracting = surface_of("attract rect 11 0 9 20")
  repelling = surface_of("repel rect 9.5 0 11 20")
  expect next_heading(attracting, Trails(attracting), drop) > 0
  expect next_heading(repelling, Trails(repelling), drop) < 0
}

test "a drop keeps to the thread of a mesh" {
  surface = surface_of("mesh 10 1")
  expect next_heading(surface, Trails(surface), Drop(10_000, 4000, 2000)) == 0
}
