import shading { Vec2, vec2 }
import ./camera { Camera }
import ./drop { Drop }
import ./framing { Spot, View }
import ./helpers { Sample, Take, misted_for }
import ./image { Image }
import ./stroke
import ./world { Mist }

fn lens_of(scene: Scene, id: Int) -> Lens {
  scene.figures.first_where(each => each.id == id)?.lens else panic("it's in the scene")
}

test "a running drop glides, with its trail behind it, and a resting one stays put" {
  var shot = Take("size 20 40\nrepel all")
  shot.put(Drop(5000, 4000, 9000))
  shot.put(Drop(15_000, 4000, 900))
  shot.run(20)
  motion = shot.next_motion()
  (start, end) = (lens_of(motion.before, 1).center, lens_of(motion.after, 1).center)
  expect end.y > start.y + 300.0

  passed = F32(each(1, 2, 3)) / 4.0
  scene = motion.at(passed)
  runner = lens_of(scene, 1)
  expect (runner.center - start.mix(end, passed)).length() < 0.1
  expect lens_of(scene, 2) == lens_of(motion.before, 2)
  expect stroke.wetness_at(scene.strokes, runner.center + vec2(0.0, runner.radius - 9.0), 1.0)
    == 1.0
  expect stroke.wetness_at(scene.strokes, runner.center + vec2(0.0, runner.radius + 9.0), 1.0)
    == 0.0
}

test "in any weather, each drop shows once between two ticks, and one that only rests stays put" (
  sample: Sample,
  mist: Mist,
  seed: Int,
) {
  var shot = misted_for(40, sample.design, mist, seed)
  for _ in 0..40 {
    motion = shot.next_motion()
    figures = motion.at(0.4).figures
    ids = figures.map(each => each.id)
    expect Set.of(ids).size == ids.size
    either = Set.of((motion.before.figures + motion.after.figures).map(each => each.id))
    expect either.has_all(Set.of(ids))
    earlier = Set.of(motion.before.figures.map(each => each.id))
    grown_from_another =
      motion.changes.count(each => each.from.radius > 0.0 and not earlier.has(each.to.id))
    expect figures.size + figures.sum(each => each.parts.size) + grown_from_another == either.size

    merged = Set.of(shot.state.mergers.map(each => each.made.id))
    for resting in shot.state.drops {
      if resting.speed > 0 or merged.has(resting.id) { continue }
      lens = figures.first_where(each => each.id == resting.id)?.lens else continue
      expect lens.center == vec2(F32(resting.x), F32(resting.y))
    }
  }
}

// Returns the center of each pixel that's plainly different, in a picture whose pixels are 100
// micrometers wide.
fn changes_between(a: Image, b: Image) -> List<Vec2> {
  var changed = List<Vec2>()
  for at, color in a.pixels {
    change = color - b.pixels[at]
    if change.r.abs() + change.g.abs() + change.b.abs() < 0.05 { continue }
    changed.push(vec2(F32(at % a.width) + 0.5, F32(at / a.width) + 0.5) * 100.0)
  }

  changed
}

test "the picture doesn't jump just after a tick, or just before the next" {
  seed = each(0, 1, 2, 3, Int.max_value())
  rest = each("", "repel all\ngutter 1 3", "mesh 2.5 0.3")
  var shot = misted_for(40, "size 6 6\n{rest}", seed: seed)
  camera =
    Camera(shot.state.surface, 66, 100_000, View { width: 60, height: 66 }, Spot { x: 0, y: 0 })
  for _ in 0..10 {
    motion = shot.next_motion()
    for (whole, passed) in [(motion.before, F32(0.0001)), (motion.after, F32(0.9999))] {
      near = camera.shoot(motion.at(passed))
      for point in changes_between(camera.shoot(whole), near) {
        // Where a sag or a tail was drawn over another drop, the two may now be one.
        expect whole.figures.count(each => scene.Hit.of(each.lens, point).depth > -50.0) >= 2
      }
    }
  }
}

test "merging drops are joined by a neck, and become one" {
  var shot = Take("size 10 10\nslope 0")
  shot.put(Drop(4000, 5000, 2094))
  shot.put(Drop(6000, 5000, 2094))
  motion = shot.next_motion()
  [figure] = motion.at(0.25).figures else panic("they're drawn as one")

  // This point is in the crook of their two circles.
  point = vec2(5050.0, 5770.0)
  alone = scene.Hit.of(figure.lens, point)
  expect alone.depth < 0.0 and scene.Hit.of(figure.parts[0].lens, point).depth < 0.0
  expect alone.joined(figure.parts[0], point).depth > 0.0
  expect motion.at(1.0).figures.map(each => (each.lens.radius, each.parts.size)) == [(1260.0, 0)]
}
