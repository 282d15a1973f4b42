import ./design_file
import ./world { Weather }

fn surface_of(design: Str) -> Surface { Surface(design_file.parse(design)) }

fn size_of(design: Str, longer_side: Pixels) -> (Int, Int) {
  surface = surface_of(design)
  picture =
    Camera(surface, longer_side, 0).shoot(World(surface, Weather { mist: 0, drying: 0, seed: 1 }))
  (picture.width, picture.height)
}

test "a picture has the shape of the surface and its gutter, with even sides" {
  expect size_of("size 48 32", 80) == (80, 60)
  expect size_of("size 9 16", 35) == (16, 34)
  expect size_of("size 500 1", 16) == (16, 2)
  expect size_of("size 1 500", 16) == (2, 16)
}

test "the gutter fills as it collects" {
  var state = World(surface_of("size 8 8"), Weather { mist: 1000, drying: 0, seed: 1 })
  camera = Camera(state.surface, 180, state.mist_after(180))
  expect camera.shoot(state).sample(0.5, 0.98).b < 0.3
  for _ in 0..180 { state.tick() }
  expect camera.shoot(state).sample(0.5, 0.98).b > 0.4
}

test "drops are drawn where they are, and nowhere else" {
  var state = World(surface_of("size 16 16\nrepel all"), Weather { mist: 2, drying: 0, seed: 1 })
  for _ in 0..6 { state.tick() }
  camera = Camera(state.surface, 360, 1)  // A pixel is 50 micrometers.
  (picture, empty) = (camera.shoot(state), camera.without_drops(state))
  expect state.drops.size > 5
  for at, color in picture.pixels {
    (x, y) = (at % 320 * 50 + 25, at / 320 * 50 + 25)
    gap = state.drops
        .map(each => ((each.x - x).pow(2) + (each.y - y).pow(2)).isqrt() - each.radius)
        .min()
      else panic("there are drops")
    if gap < 0 { expect color != empty.pixels[at] }
    if gap > 50 { expect color == empty.pixels[at] }
  }
}
