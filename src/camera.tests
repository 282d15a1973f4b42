import ./design_file
import ./surface { Design, Gutter, Mesh, Side }
import ./world { Weather }

fn surface_of(design: Str) -> Surface { Surface(design_file.parse(design)) }

fn size_of(design: Str, longer_side: Pixels) -> (Int, Int) {
  surface = surface_of(design)
  picture =
    Camera(surface, longer_side, 0).shoot(World(surface, Weather { mist: 0, drying: 0, seed: 1 }))
  (picture.width, picture.height)
}

test "a picture has the shape of the surface and its gutter, with even sides" {
  expect size_of("size 48 32", 80) == (80, 60)
  expect size_of("size 9 16", 35) == (16, 34)
  expect size_of("size 500 1", 16) == (16, 2)
  expect size_of("size 1 500", 16) == (2, 16)
}

test "the gutter fills as it collects" {
  var state = World(surface_of("size 8 8"), Weather { mist: 1000, drying: 0, seed: 1 })
  camera = Camera(state.surface, 180, state.mist_after(180))
  expect camera.shoot(state).sample(0.5, 0.98).b < 0.3
  for _ in 0..180 { state.tick() }
  expect camera.shoot(state).sample(0.5, 0.98).b > 0.4
}

test "drops are drawn where they are, and nowhere else" {
  var state = World(surface_of("size 16 16\nrepel all"), Weather { mist: 2, drying: 0, seed: 1 })
  for _ in 0..6 { state.tick() }
  camera = Camera(state.surface, 360, 1)  // A pixel is 50 micrometers.
  (picture, empty) = (camera.shoot(state), camera.without_drops(state))
  expect state.drops.size > 5
  for at, color in picture.pixels {
    (x, y) = (at % 320 * 50 + 25, at / 320 * 50 + 25)
    gap = state.drops
        .map(each => ((each.x - x).pow(2) + (each.y - y).pow(2)).isqrt() - each.radius)
        .min()
      else panic("there are drops")
    if gap < 0 { expect color != empty.pixels[at] }
    if gap > 50 { expect color == empty.pixels[at] }
  }
}

fn misted_for(ticks: Int, design: Str) -> World {
  var state = World(surface_of(design), Weather { mist: 1000, drying: 0, seed: 1 })
  for _ in 0..ticks { state.tick() }
  state
}

// Returns the pixel at a point in micrometers, in a picture whose pixels are 100 of them.
fn Image.at(self, x: Int, y: Int) -> Rgb { @pixels[y / 100 * @width + x / 100] }

test "in a frame, a drop shows the landscape upside down" {
  state = misted_for(90, "size 16 16\nslope 0")
  picture = Camera(state.surface, 180, 1).shoot(state)
  large = state.drops.filter(
    each => each.radius > 1000
      and state.surface.contains(each.x, each.y - each.radius)
      and state.surface.contains(each.x, each.y + each.radius)
  )
  expect large.size >= 3
  for each in large {
    top = picture.at(each.x, each.y - each.radius * 7 / 10)
    bottom = picture.at(each.x, each.y + each.radius * 4 / 10)
    expect bottom.b > top.b + 0.15
  }
}

test "a fresh trail is clear in the picture, and the rest of the glass is misted" {
  state = misted_for(100, "size 16 16\nrepel rect 0 0 4 16")
  camera = Camera(state.surface, 180, 1)
  glass = camera.without_drops(state)
  var wiped = 0, misted = 0
  for row in 0..160 {
    for column in 0..160 {
      at = row * 160 + column
      (seen, wetness) = (glass.pixels[at], state.trails.wetness(column, row))
      if wetness == 100 {
        expect is_close(seen, camera.clear.pixels[at])
        wiped += 1
      } else if wetness == 0 {
        expect is_close(seen, camera.damp.pixels[at])
        if not is_close(seen, camera.clear.pixels[at]) { misted += 1 }
      }
    }
  }

  expect wiped > 100 and misted > 1000
}

fn is_close(a: Rgb, b: Rgb) -> Bool {
  (a.r - b.r).abs() + (a.g - b.g).abs() + (a.b - b.b).abs() < 0.01
}

test "the holes of a mesh don't mist over" {
  state = misted_for(10, "size 16 16\nmesh 4 0.4")
  camera = Camera(state.surface, 180, 1)
  (x, y) = (each(2000, 14_000), each(2000, 6000, 14_000))
  expect is_close(camera.without_drops(state).at(x, y), camera.clear.at(x, y))
}

fn level(color: Rgb) -> F32 { (color.r + color.g + color.b) / 3.0 }

test "threads that a drop has just run down are plainly brighter than when they were dry" {
  var state = World(surface_of("size 24 16\nmesh 2 1.4"), Weather { mist: 80, drying: 6, seed: 1 })
  camera = Camera(state.surface, 240, 1)
  dry = camera.without_drops(state)
  for _ in 0..24 * 60 { state.tick() }
  seen = camera.without_drops(state)
  var fresh = 0
  for row in 0..160 {
    for column in 0..240 {
      if state.surface.material(column, row) == :hole { continue }
      if state.trails.wetness(column, row) < 75 { continue }
      expect level(seen.at(column * 100, row * 100)) > level(dry.at(column * 100, row * 100)) + 0.15
      fresh += 1
    }
  }

  expect fresh > 1000
}

// As displayed, this is above 0 for the blue that attracts, and below for the brown that repels.
fn blueness(color: Rgb) -> F32 { saturate(color.b) - saturate(color.r) }

// The thickest of these threads leave no holes on the surface.
type ThreadWidth = Int where 1 <= it <= 200
type HoleWidth = Int where 1 <= it <= 20

test "on any weave, a trail brightens just its threads, in their own color, until it has dried" (
  thread: ThreadWidth,
  hole: HoleWidth,
) {
  patched = design_file.parse("size 8 8\nrepel rect 0 0 8 2\nattract rect 0 6 8 2")
  design = Design { ..patched, mesh: Mesh { pitch: thread + hole, thread } }
  var state = World(Surface(design), Weather { mist: 0, drying: 0, seed: 1 })
  camera = Camera(state.surface, 180, 1)  // A cell is two pixels wide.
  dry = camera.without_drops(state)
  world.sweep(edit state, 4000)
  var before = camera.without_drops(state)
  for wetness in [100, 75, 50, 25, 0] {
    expect state.trails.wetness(40, 40) == wetness
    seen = camera.without_drops(state)
    for at in 0..160 * 160 {
      (column, row) = (at % 160 / 2, at / 160 / 2)
      (color, material) = (seen.pixels[at], state.surface.material(column, row))
      from_middle = (column * 100 + 50 - 4000).abs()
      if material == :hole or from_middle > 2200 or wetness == 0 {
        expect color == dry.pixels[at]
      } else if from_middle < 1800 {
        expect level(color) > level(dry.pixels[at]) + 0.002 * F32(wetness)
        if wetness < 100 { expect level(color) < level(before.pixels[at]) - 0.03 }
        (hue, dry_hue) = (blueness(color), blueness(dry.pixels[at]))
        expect hue.abs() < 1.3 * dry_hue.abs() + 0.01
        if dry_hue.abs() > 0.05 { expect hue / dry_hue > 1.0 / 3.0 }
      }
    }

    before = seen
    for _ in 0..100 { state.tick() }
  }
}

test "the gutter is drawn where the design has it, and is as full as what it collected" {
  state = misted_for(180, "size 16 16\ngutter 4 10")
  expect 0 < 2 * state.collected < state.caught
  picture = Camera(state.surface, 180, gutter_capacity: 2 * state.collected).shoot(state)

  // It's 2 mm deep, so half full is about a millimeter below the surface.
  (inside, beside) = (each(4300, 9700), each(3900, 10_100))
  expect picture.at(inside, 16_700).b < 0.3 and picture.at(inside, 17_100).b > 0.4
  expect picture.at(beside, 17_100).b < 0.1
}

test "a narrow gutter below a tall surface shows its water" {
  state = misted_for(60, "size 4 64\nrepel all\ngutter 1.4 2.6")
  expect state.collected > 0
  picture = Camera(state.surface, 720, gutter_capacity: 2 * state.collected).shoot(state)

  // It's 8 mm deep, so half full is about 4 mm below the surface.
  expect picture.at(2000, 67_000).b < 0.3 and picture.at(2000, 68_500).b > 0.4
}

type GutterWidth = Int where 1 <= it <= 30

// This camera can only draw a gutter, and is much quicker to make than a real one.
fn bare_camera() -> Camera {
  (blank, design) = (Image.empty(), design_file.parse("size 1 1"))
  Camera {
    framing: Framing(design, 1126, none),
    scenery: Scenery { sharp: blank, soft: blank, misted: blank },
    coatings: Coatings(design),
    gutter_capacity: 1,
  }
}

test "every gutter has a wall at each end, and is open for at least its middle half" (
  height: Side,
  width: GutterWidth,
) {
  design = Design { width: 40, height, slope: 90, gutter: Gutter { from: 5, to: 5 + width } }
  state = World(Surface(design), Weather { mist: 0, drying: 0, seed: 1 })
  halfway_down = F32(height * 100) * (1.0 + 1.0 / 16.0)
  (micrometers_in, is_steel) = each(
    (1, true),
    (26 * width, false),
    (50 * width, false),
    (74 * width, false),
    (100 * width - 1, true),
  )
  color = bare_camera().gutter_color(state, F32(500 + micrometers_in), halfway_down)
  expect (color.r > 0.3) == is_steel
}

type Column = Int where 0 <= it <= 120
type Row = Int where 0 <= it <= 150

test "a close-up is just its part of the whole picture, with the drops that its edges cut" (
  left: Column,
  top: Row,
  is_mesh: Bool,
) {
  weave = if is_mesh { "mesh 2 0.8" } else { "" }
  state = misted_for(100, "size 16 16\ngutter 3 11\nrepel disc 5 9 4\n{weave}")
  whole = Camera(state.surface, 180, 200_000).shoot(state)
  at = Spot { x: (left + 20) * 100_000, y: (top + 15) * 100_000 }
  close = Camera(state.surface, 40, 200_000, View { width: 40, height: 30 }, at).shoot(state)
  expect (close.width, close.height) == (40, 30)
  for index, color in close.pixels {
    expect color == whole.pixels[(top + index / 40) * 160 + left + index % 40]
  }
}

test "however close the camera is, a drop has its true size and place" {
  var state = World(surface_of("size 500 1"), Weather { mist: 1, drying: 0, seed: 1 })
  state.tick()
  speck = state.drops.filter(each => 100 < each.y < 900).max_by(each => each.x)
    else panic("some mist was caught")
  at = Spot { x: 1000 * speck.x, y: 0 }
  camera = Camera(state.surface, 500, 1, View { width: 10, height: 10 }, at)
  (picture, empty) = (camera.shoot(state), camera.without_drops(state))
  for index, color in picture.pixels {
    gap = vec2(F32(index % 500 * 2 + 1 - 500), F32(index / 500 * 2 + 1 - speck.y)).length() - 78.0
    if gap.abs() > 1.5 { expect (color != empty.pixels[index]) == (gap < 0.0) }
  }
}
