import ./helpers { Take, misted_for, surface_of }
import ./lens { Lens }

fn Camera.picture(self, shot: Take) -> Image { @shoot(shot.scene()) }
fn Camera.glass(self, shot: Take) -> Image { @without_drops(shot.scene()) }

fn Camera.misted_glass(self) -> read Image {
  :misted_glass(image) = @moisture else panic("it's a pane")
  image
}

fn size_of(design: Str, longer_side: Pixels) -> (Int, Int) {
  shot = Take(design)
  picture = Camera(shot.state.surface, longer_side, 0).picture(shot)
  (picture.width, picture.height)
}

test "a picture has the shape of the surface and its gutter, with even sides" {
  expect size_of("size 48 32", 80) == (80, 60)
  expect size_of("size 9 16", 35) == (16, 34)
  expect size_of("size 500 1", 16) == (16, 2)
  expect size_of("size 1 500", 16) == (2, 16)
}

test "the gutter fills as it collects" {
  var shot = Take("size 8 8", mist: 1000)
  camera = Camera(shot.state.surface, 180, shot.state.mist_after(180))
  expect camera.picture(shot).sample(0.5, 0.98).b < 0.3
  shot.run(180)
  expect camera.picture(shot).sample(0.5, 0.98).b > 0.4
}

test "drops are drawn where they are, and nowhere else" {
  var shot = Take("size 16 16\nrepel all", mist: 2)
  shot.run(6)
  camera = Camera(shot.state.surface, 360, 1)  // A pixel is 50 micrometers.
  (picture, empty) = (camera.picture(shot), camera.glass(shot))
  expect shot.state.drops.size > 5
  for at, color in picture.pixels {
    (x, y) = (at % 320 * 50 + 25, at / 320 * 50 + 25)
    gap = shot.state.drops
        .map(each => ((each.x - x).pow(2) + (each.y - y).pow(2)).isqrt() - each.radius)
        .min()
      else panic("there are drops")
    if gap < 0 { expect color != empty.pixels[at] }
    if gap > 50 { expect color == empty.pixels[at] }
  }
}

// Returns the pixel at a point in micrometers, in a picture whose pixels are 100 of them.
fn Image.at(self, x: Int, y: Int) -> Rgb { @pixels[y / 100 * @width + x / 100] }

test "in a frame, a drop shows the landscape upside down" {
  shot = misted_for(90, "size 16 16\nslope 0")
  picture = Camera(shot.state.surface, 180, 1).picture(shot)
  large = shot.state.drops.filter(
    each => each.radius > 1000
      and shot.state.surface.contains(each.x, each.y - each.radius)
      and shot.state.surface.contains(each.x, each.y + each.radius)
  )
  expect large.size >= 3
  for each in large {
    top = picture.at(each.x, each.y - each.radius * 7 / 10)
    bottom = picture.at(each.x, each.y + each.radius * 4 / 10)
    expect bottom.b > top.b + 0.15
  }
}

test "a fresh trail is clear in the picture, and the rest of the glass is misted" {
  shot = misted_for(100, "size 16 16\nrepel rect 0 0 4 16")
  camera = Camera(shot.state.surface, 180, 1)
  glass = camera.glass(shot)
  var wiped = 0, misted = 0
  for row in 0..160 {
    for column in 0..160 {
      at = row * 160 + column
      (seen, wetness) = (glass.pixels[at], shot.state.trails.wetness(column, row))
      if wetness == 0 or wetness == 100 {
        expected = if wetness == 0 {
          camera.misted_glass().pixels[at]
        } else {
          camera.dry.pixels[at]
        }

        if not is_close(seen, expected) {
          expect is_at_a_trails_edge(shot, column, row)
          continue
        }
      }

      if wetness == 100 {
        wiped += 1
      } else if wetness == 0 {
        if not is_close(seen, camera.dry.pixels[at]) { misted += 1 }
      }
    }
  }

  expect wiped > 100 and misted > 1000
}

// The picture's trails have smooth edges, which don't keep to whole cells. They also fill the notch
// between two ticks' circles, which is about two cells deep after a large merger.
fn is_at_a_trails_edge(shot: Take, column: Int, row: Int) -> Bool {
  (design, trails) = (shot.state.surface.design, shot.state.trails)
  [-2, 0, 2].any(across => [-2, 0, 2].any(down => {
    (x, y) =
      ((column + across).clamp(0, design.width - 1), (row + down).clamp(0, design.height - 1))
    (trails.wetness(x, y) - trails.wetness(column, row)).abs() > 1
  }))
}

fn is_close(a: Rgb, b: Rgb) -> Bool {
  (a.r - b.r).abs() + (a.g - b.g).abs() + (a.b - b.b).abs() < 0.01
}

test "the holes of a mesh don't mist over" {
  shot = misted_for(10, "size 16 16\nmesh 4 0.4")
  camera = Camera(shot.state.surface, 180, 1)
  (x, y) = (each(2000, 14_000), each(2000, 6000, 14_000))
  expect is_close(camera.glass(shot).at(x, y), camera.dry.at(x, y))
}

fn level(color: Rgb) -> F32 { (color.r + color.g + color.b) / 3.0 }

test "threads that a drop has just run down are plainly brighter than when they were dry" {
  var shot = Take("size 24 16\nmesh 2 1.4", mist: 80, drying: 6)
  camera = Camera(shot.state.surface, 240, 1)
  dry = camera.glass(shot)
  shot.run(24 * 60)
  seen = camera.glass(shot)
  var fresh = 0
  for row in 0..160 {
    for column in 0..240 {
      if shot.state.surface.material(column, row) == :hole { continue }
      if shot.state.trails.wetness(column, row) < 75 { continue }
      if is_at_a_trails_edge(shot, column, row) { continue }
      expect level(seen.at(column * 100, row * 100)) > level(dry.at(column * 100, row * 100)) + 0.15
      fresh += 1
    }
  }

  expect fresh > 1000
}

// As displayed, this is above 0 for the blue that attracts, and below for the brown that repels.
fn blueness(color: Rgb) -> F32 { saturate(color.b) - saturate(color.r) }

// The thickest of these threads leave no holes on the surface.
type ThreadWidth = Int where 1 <= it <= 200
type HoleWidth = Int where 1 <= it <= 20

test "on any weave, a trail brightens just its threads, in their own color, until it has dried" (
  thread: ThreadWidth,
  hole: HoleWidth,
) {
  weave = "mesh {F64(thread + hole) / 10.0} {F64(thread) / 10.0}"
  var shot = Take("size 8 8\n{weave}\nrepel rect 0 0 8 2\nattract rect 0 6 8 2")
  camera = Camera(shot.state.surface, 180, 1)  // A cell is two pixels wide.
  dry = camera.glass(shot)
  shot.sweep(4000)
  var before = camera.glass(shot)
  for wetness in [100, 75, 50, 25, 0] {
    expect shot.state.trails.wetness(40, 40) == wetness
    seen = camera.glass(shot)
    for at in 0..160 * 160 {
      (column, row) = (at % 160 / 2, at / 160 / 2)
      (color, material) = (seen.pixels[at], shot.state.surface.material(column, row))
      from_middle = (column * 100 + 50 - 4000).abs()
      if material == :hole or from_middle > 2200 or wetness == 0 {
        expect color == dry.pixels[at]
      } else if from_middle < 1800 {
        expect level(color) > level(dry.pixels[at]) + 0.002 * F32(wetness)
        if wetness < 100 { expect level(color) < level(before.pixels[at]) - 0.03 }
        (hue, dry_hue) = (blueness(color), blueness(dry.pixels[at]))
        expect hue.abs() < 1.3 * dry_hue.abs() + 0.01
        if dry_hue.abs() > 0.05 { expect hue / dry_hue > 1.0 / 3.0 }
      }
    }

    before = seen
    shot.run(100)
  }
}

test "the gutter is drawn where the design has it, and is as full as what it collected" {
  shot = misted_for(180, "size 16 16\ngutter 4 10")
  expect 0 < 2 * shot.state.collected < shot.state.caught
  picture = Camera(shot.state.surface, 180, gutter_capacity: 2 * shot.state.collected).picture(shot)

  // It's 2 mm deep, so half full is about a millimeter below the surface.
  (inside, beside) = (each(4300, 9700), each(3900, 10_100))
  expect picture.at(inside, 16_700).b < 0.3 and picture.at(inside, 17_100).b > 0.4
  expect picture.at(beside, 17_100).b < 0.1
}

test "a narrow gutter below a tall surface shows its water" {
  shot = misted_for(60, "size 4 64\nrepel all\ngutter 1.4 2.6")
  expect shot.state.collected > 0
  picture = Camera(shot.state.surface, 720, gutter_capacity: 2 * shot.state.collected).picture(shot)

  // It's 8 mm deep, so half full is about 4 mm below the surface.
  expect picture.at(2000, 67_000).b < 0.3 and picture.at(2000, 68_500).b > 0.4
}

test "a close-up is just its part of the whole picture, with the drops that its edges cut" {
  shot = misted_for(100, "size 16 16\ngutter 3 11\nrepel disc 5 9 4\n{each("", "mesh 2 0.8")}")
  whole = Camera(shot.state.surface, 180, 200_000).picture(shot)
  var camera = Camera(shot.state.surface, 40, 200_000, View { width: 40, height: 30 })
  for top in 0..=150 by 5 {
    for left in 0..=120 by 3 {
      camera.aim(Spot { x: (left + 20) * 100_000, y: (top + 15) * 100_000 })
      close = camera.picture(shot)
      expect (close.width, close.height) == (40, 30)
      for index, color in close.pixels {
        expect color == whole.pixels[(top + index / 40) * 160 + left + index % 40]
      }
    }
  }
}

test "however close the camera is, a drop has its true size and place" {
  var shot = Take("size 500 1", mist: 1)
  shot.run(1)
  speck = shot.state.drops.filter(each => 100 < each.y < 900).max_by(each => each.x)
    else panic("some mist was caught")
  at = Spot { x: 1000 * speck.x, y: 0 }
  camera = Camera(shot.state.surface, 500, 1, View { width: 10, height: 10 }, at)
  (picture, empty) = (camera.picture(shot), camera.glass(shot))
  for index, color in picture.pixels {
    gap = vec2(F32(index % 500 * 2 + 1 - 500), F32(index / 500 * 2 + 1 - speck.y)).length() - 78.0
    if gap.abs() > 1.5 { expect (color != empty.pixels[index]) == (gap < 0.0) }
  }
}

test "in a close-up, a slanting trail's edge is straight to within a tenth of a pixel" {
  from = Circle { center: vec2(4000.0, 2000.0), radius: 1500.0 }
  to = Circle { ..from, center: vec2(5000.0, 12_000.0) }
  scene = Scene { figures: [], strokes: [Stroke { from, to }], haze: 1.0, collected: 0.0 }
  surface = surface_of("size 16 16")
  at = Spot { x: 6_000_000, y: 7_000_000 }
  camera = Camera(surface, 160, 1, View { width: 10, height: 10 }, at)
  picture = camera.without_drops(scene)
  wiped = List.filled_by(
    160,
    row => List
      .filled_by(160, column => {
        index = row * 160 + column
        (clear, misted) = (camera.dry.pixels[index].b, camera.misted_glass().pixels[index].b)
        ((picture.pixels[index].b - misted) / (clear - misted)).abs().sqrt()
      })
      .sum(),
  )
  for row, width in wiped { expect (width - wiped[0] - 0.1 * F32(row)).abs() < 0.1 }
}

test "a collected drop shows only above the gutter's water, and a lost one only outside the gutter" {
  (surface, course) = (surface_of("size 16 32\ngutter 8 16"), each(Course.all))
  camera = Camera(surface, 360, gutter_capacity: 2)
  lens = Lens { center: vec2(8000.0, 34_000.0), radius: 1900.0, tail: 0.0, lean: 0.0 }
  figure = Figure { id: 1, lens, is_running: true, course }
  scene = Scene { figures: [figure], strokes: [], haze: 0.0, collected: 1.0 }
  (picture, empty) = (camera.shoot(scene), camera.without_drops(scene))
  shows = [(7000, 33_500), (7000, 34_500), (9000, 33_500), (9000, 34_500)].map(
    ((x, y)) => picture.at(x, y) != empty.at(x, y)
  )
  expect shows
    == if course == :into_gutter { [false, false, true, false] } else { [true, true, false, false] }
}

test "a mesh that's too fine to see still shows its patches and its trails" {
  var shot = Take("size 48 32\nmesh 0.5 0.1\nattract rect 0 0 8 32\nrepel rect 40 0 8 32")
  camera = Camera(shot.state.surface, 96, 1)  // A pixel is as wide as the pitch.
  dry = camera.glass(shot)
  bare = Take("size 48 32\nmesh 0.5 0.1")
  plain = Camera(bare.state.surface, 96, 1).glass(bare)
  shot.sweep(24_000)
  start = 96 * each(5, 32, 60)
  expect blueness(dry.pixels[start + 8]) > blueness(plain.pixels[start + 8]) + 0.05
  expect blueness(dry.pixels[start + 88]) < blueness(plain.pixels[start + 88]) - 0.05
  expect level(camera.glass(shot).pixels[start + 48]) > level(dry.pixels[start + 48]) + 0.08
}
