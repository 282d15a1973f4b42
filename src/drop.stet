// A drop of water. Lengths are in micrometers, with y running down the slope, and water is in whole
// nanoliters.

pub type Water = Int where it >= 1

// How far a drop moves to the right, for each thousand that it moves down.
pub type Heading = Int where -1200 <= it <= 1200

pub type Drop {
  pub id: Int = 0,  // It tells which drop this is from step to step, and never affects the water.
  pub x: Int,
  pub y: Int,
  pub readonly water: Water,
  pub readonly radius: Size,  // This follows from `water`, and is kept to save a cube root.
  pub speed: Size = 0,        // In micrometers a tick. It's 0 for a resting drop.
  pub heading: Heading = 0,
}
  claim is_hemisphere(@radius, @water)

  // So it always covers the center of the cell that it's on.
  claim @radius >= 78

// Whether the radius is 78.159 times the cube root of the water, to the nearest micrometer.
pub spec fn is_hemisphere(radius: Int, water: Int) -> Bool {
  opaque
  cube(1000 * radius - 500) <= cube(78_159) * water < cube(1000 * radius + 500)
}

spec fn cube(n: Int) -> Int { n * n * n }

// A drop is a hemisphere, so one nanoliter has this radius, in nanometers.
const unit_radius = 78_159

fn radius_of(water: Water) -> Size {
  claim is_hemisphere(result, water) and result >= 78

  // Nothing is proved of a float's cube root, so it's only a guess, which whole numbers then
  // settle.
  guess = F64(unit_radius) / 1000.0 * F64(water).cbrt()
  var radius: Int = guess.round().to_int() else panic("a radius is finite")
  cubed = i128(unit_radius * unit_radius * unit_radius) * water
  while cubed < cube_of(1000 * radius - 500) { radius -= 1 }
  while cubed >= cube_of(1000 * radius + 500) { radius += 1 }
  radius
}

fn cube_of(length: i128) -> i128 { length * length * length }

pub fn Drop.new(x: Int, y: Int, water: Water) -> Drop {
  Drop { x, y, water, radius: radius_of(water) }
}

// Returns the same drop in the same place, with a different amount of water.
pub fn Drop.holding(self, water: Water) -> Drop { Drop { ..self, water, radius: radius_of(water) } }

pub fn Drop.numbered(self, id: Int) -> Drop { Drop { ..self, id } }

pub spec fn Drop.is_within(self, width: Int, height: Int) -> Bool {
  0 <= @x < width and 0 <= @y < height
}

pub spec fn Drop.at_rest(self) -> Drop { Drop { ..self, speed: 0, heading: 0 } }

// The fastest drying takes a sixtieth of the radius in a tick, so it can't dry up 3 nanoliters.
pub proof fn radius_is_limited(drop: Drop) {
  claim if drop.water >= 3 { drop.radius <= 60 * (drop.water - 1) }
}

pub spec fn are_apart(a: Drop, b: Drop) -> Bool {
  (a.x - b.x) * (a.x - b.x) + (a.y - b.y) * (a.y - b.y)
    > (a.radius + b.radius) * (a.radius + b.radius)
}

pub fn Drop.touches(self, other: Drop) -> Bool {
  claim result == not are_apart(self, other)

  across = @x - other.x
  down = @y - other.y
  reach = @radius + other.radius
  across * across + down * down <= reach * reach
}

spec fn moves_alike(a: Drop, b: Drop) -> Bool { a.speed == b.speed and a.heading == b.heading }

// A merged drop holds exactly the sum of its parts. Its center is between theirs, and within a
// micrometer of the center of their water.
pub spec fn is_made_of(merged: Drop, a: Drop, b: Drop) -> Bool {
  merged.water == a.water + b.water
    and min(a.x, b.x) <= merged.x <= max(a.x, b.x)
    and min(a.y, b.y) <= merged.y <= max(a.y, b.y)
    and is_centered(merged, a, b)
}

spec fn is_centered(merged: Drop, a: Drop, b: Drop) -> Bool {
  opaque
  (merged.x * merged.water - a.x * a.water - b.x * b.water).abs() < merged.water
    and (merged.y * merged.water - a.y * a.water - b.y * b.water).abs() < merged.water
}

// Returns the drop that two drops make, which is centered on their water. It carries on the larger
// one's id, and moves on, or rests, as that one did.
pub fn merge(a: Drop, b: Drop) -> Drop {
  claim is_made_of(result, a, b)
  claim if a.water >= b.water { moves_alike(result, a) } else { moves_alike(result, b) }
  claim result.id == if a.water >= b.water { a.id } else { b.id }

  (large, small) = if a.water >= b.water { (a, b) } else { (b, a) }
  water = a.water + b.water

  // The shift rounds toward the larger drop, so that specks can't make it creep.
  var merged = large.holding(water)
  merged.x += (small.x - large.x) * small.water / water
  merged.y += (small.y - large.y) * small.water / water
  merged
}

pub spec fn water_in(drops: [Drop]) -> Int { drops.sum(each => each.water) }

pub spec fn none_touch(drops: [Drop]) -> Bool {
  every later in 0..drops.size {
    every earlier in 0..later { are_apart(drops[earlier], drops[later]) }
  }
}
