import shading { vec2 }
import ./drop { Drop }
import ./stage { Take, misted_for }
import ./stroke
import ./world { Mist, Sample }

pub fn next_motion(edit shot: Take) -> Motion {
  before = shot.scene()
  shot.run(1)
  Motion(before, shot.scene(), shot.state.mergers)
}

fn lens_of(scene: Scene, id: Int) -> Lens {
  scene.figures.first_where(each => each.id == id)?.lens else panic("it's in the scene")
}

test "a running drop glides, with its trail behind it, and a resting one stays put" {
  var shot = misted_for(0, "size 20 40\nrepel all", mist: 0)
  shot.put(Drop(5000, 4000, 9000))
  shot.put(Drop(15_000, 4000, 900))
  shot.run(20)
  motion = next_motion(edit shot)
  (start, end) = (lens_of(motion.before, 1).center, lens_of(motion.after, 1).center)
  expect end.y > start.y + 300.0

  passed = F32(each(1, 2, 3)) / 4.0
  scene = motion.at(passed)
  runner = lens_of(scene, 1)
  expect (runner.center - start.mix(end, passed)).length() < 0.1
  expect lens_of(scene, 2) == lens_of(motion.before, 2)
  expect stroke.wetness_at(scene.strokes, runner.center + vec2(0.0, runner.radius - 9.0), 1.0)
    == 1.0
  expect stroke.wetness_at(scene.strokes, runner.center + vec2(0.0, runner.radius + 9.0), 1.0)
    == 0.0
}

test "in any weather, each drop shows once between two ticks, and one that only rests stays put" (
  sample: Sample,
  mist: Mist,
  seed: Int,
) {
  var shot = misted_for(40, sample.design, mist, seed)
  for _ in 0..40 {
    motion = next_motion(edit shot)
    figures = motion.at(0.4).figures
    ids = figures.map(each => each.id)
    expect Set.of(ids).size == ids.size
    expect Set.of(ids)
      == Set.of((motion.before.figures + motion.after.figures).map(each => each.id))

    merged = Set.of(shot.state.mergers.map(each => each.made.id))
    for resting in shot.state.drops {
      if resting.speed > 0 or merged.has(resting.id) { continue }
      lens = figures.first_where(each => each.id == resting.id)?.lens else continue
      expect lens.center == vec2(F32(resting.x), F32(resting.y))
    }
  }
}
