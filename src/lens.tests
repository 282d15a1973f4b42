import ./drop { Heading }

test "a drop shows the sky at its bottom and the land at its top" {
  scenery = Scenery()
  (behind, pixels) = (vec2(0.5, each(0.1, 0.9)), F32(each(3, 30)))
  top = refract(scenery, vec2(0.0, -0.7), behind, pixels)
  bottom = refract(scenery, vec2(0.0, 0.4), behind, pixels)
  expect bottom.b > top.b + 0.15
}

test "a running drop has a tail, and a resting one hasn't" {
  var drop = Drop(0, 0, 2094)
  expect Lens.of(drop, 1000).locate(vec2(0.0, -1600.0)).length() > 1.0
  drop.speed = 300
  expect Lens.of(drop, 1000).locate(vec2(0.0, -1600.0)).length() < 1.0
}

test "a drop is never cut off by its bounds" (water: u16, speed: u8, heading: Heading, along: u8) {
  var drop = Drop(5000, 5000, Int(water) + 1)
  drop.speed = 4 * Int(speed)
  drop.heading = heading
  lens = Lens.of(drop, 1000)
  (low, high) = lens.bounds()
  on = low.mix(high, F32(along) / 255.0)
  for point in [vec2(on.x, low.y), vec2(on.x, high.y), vec2(low.x, on.y), vec2(high.x, on.y)] {
    expect lens.locate(point).length() >= 1.0
  }
}

test "the skyline stays sharp in a drop that fills the frame" {
  (landscape, pixels) = (Scenery(), F32(each(400, 1600)))

  // Down this column of pixels, the far ridge gives way to the sky.
  reds = List.filled_by(
    pixels.to_int_clamped(0, 1600) / 2,
    row => refract(landscape, vec2(0.3, F32(row) / pixels), vec2(0.5, 0.5), pixels).r,
  )
  expect List.filled_by(reds.size - 1, row => reds[row + 1] - reds[row]).any(rise => rise > 0.15)
}

test "a point that's said to be clear of a drop is" (water: u16, speed: u8, x: i8, y: i8) {
  var drop = Drop(5000, 5000, Int(water) + 1)
  drop.speed = 4 * Int(speed)
  lens = Lens.of(drop, 1000)
  point = lens.center + vec2(F32(x), F32(y)) * (lens.radius / 90.0)
  if lens.is_clear_of(point, 20.0) {
    expect (lens.locate(point).length() - 1.0) * lens.radius > 20.0
  }
}
