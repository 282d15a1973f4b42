import ./design_file
import ./world { Weather }

fn surface_of(design: Str) -> Surface { Surface(design_file.parse(design)) }

fn size_of(design: Str, longer_side: Pixels) -> (Int, Int) {
  surface = surface_of(design)
  picture =
    Camera(surface, longer_side, 0).shoot(World(surface, Weather { mist: 0, drying: 0, seed: 1 }))
  (picture.width, picture.height)
}

test "a picture has the shape of the surface and its gutter, with even sides" {
  expect size_of("size 48 32", 80) == (80, 60)
  expect size_of("size 9 16", 35) == (16, 34)
  expect size_of("size 500 1", 16) == (16, 2)
  expect size_of("size 1 500", 16) == (2, 16)
}

test "the gutter fills as it collects" {
  var state = World(surface_of("size 8 8"), Weather { mist: 1000, drying: 0, seed: 1 })
  camera = Camera(state.surface, 180, state.mist_after(180))
  expect camera.shoot(state).sample(0.5, 0.98).b < 0.3
  for _ in 0..180 { state.tick() }
  expect camera.shoot(state).sample(0.5, 0.98).b > 0.4
}
