import ./framing { View }
import ./helpers { Take }

const roomy = Extent { picture: 100_000_000, view: 16_000_000, frame: 16_000_000 }

fn changes(values: [Int]) -> List<Int> {
  List.filled_by(values.size - 1, at => values[at + 1] - values[at])
}

test "the camera glides through a merger's jump, and doesn't overshoot" {
  aims = smoothed(List.filled(60, 50_000_000) + List.filled(60, 52_000_000), roomy)
  expect changes(aims).all(speed => -100 <= speed < 200_000)
  expect changes(changes(aims)).all(jerk => jerk.abs() < 30_000)
}

test "the camera keeps up with a drop at 80 mm a second, and slows gently when it stops dead" {
  path = List.filled_by(100, at => 10_000_000 + 1_333_000 * (at - 30).clamp(0, 54))
  aims = smoothed(path, roomy)
  expect (aims[57] - path[57]).abs() < 20_000 and aims[99] == path[99]
  expect changes(changes(aims)).all(jerk => jerk.abs() < 140_000)
}

fn framing_of(shot: Take, view: Str) -> Framing {
  Framing(shot.state.surface.design, 200, View.read(view))
}

fn track_of(shot: Take, framing: Framing, last_tick: Int) -> Track? {
  Track.scout(shot.state, shot.stage, framing, shot.state.ticks, last_tick)
}

test "the camera follows the larger part of a merger, and not the one that was running" {
  var shot = Take("size 40 40\nrepel all\nattract disc 20 20 3")
  shot.put(Drop(19_000, 8000, 4000))
  shot.put(Drop(20_000, 20_000, 9000))
  framing = framing_of(shot, "8x8")
  track = track_of(shot, framing, 600) else panic("they reach the gutter together")
  expect track.arrival.drop.water > 12_000
  expect track.aim(framing, shot.scene(), 0, 1, 1) == Spot { x: 20_000_000, y: 20_000_000 }
}

// Whether a place is in the middle half of the frame, or the view can't move any further toward it.
fn is_in_middle(extent: Extent, corner: Int, place: Int) -> Bool {
  (4 * (place - corner) >= extent.frame - 4 or corner <= (extent.view - extent.frame) / 2 + 1)
    and (4 * (place - corner) <= 3 * extent.frame + 4
      or corner + (extent.view + extent.frame) / 2 >= extent.picture - 1)
}

test "the camera waits for the drop, keeps it in the middle, and rests where it's collected" (
  seed: Int,
) {
  set_time_limit(120s)
  var shot = Take("size 10 12\nrepel all", mist: 600, seed: seed)
  framing = framing_of(shot, ["1x1", "4x3", "9x2.5", "3x11"][seed.floor_mod(4)])
  track = track_of(shot, framing, 120) else panic("some drop is collected")
  (id, gutter) = (track.arrival.drop.id, place_of(track.arrival.drop))
  var waiting = List<Spot>(), has_appeared = false
  for tick in 1..=120 + settling_ticks {
    collected = shot.state.collected
    moving = shot.next_motion()
    if tick == track.arrival.tick {
      expect shot.state.collected - collected >= track.arrival.drop.water
    }

    for passed in 1..=3 {
      scene = moving.at(F32(passed) / 3.0)
      corner = framing.corner(track.aim(framing, scene, tick, passed, 3))
      if tick > track.arrival.tick + settling_ticks { expect corner == framing.corner(gutter) }
      if not has_appeared { waiting.push(corner) }
      if tick > track.arrival.tick { continue }

      center = scene.figures.first_where(each => each.id == id)?.lens.center else continue
      expect is_in_middle(framing.across, corner.x, nanometers(center.x))
      expect is_in_middle(framing.down, corner.y, min(nanometers(center.y), gutter.y))
    }

    if not has_appeared and shot.state.drops.first_where(each => each.id == id) is some(drop) {
      expect waiting.all(corner => corner == framing.corner(place_of(drop)))
      has_appeared = true
    }
  }

  expect has_appeared
}
