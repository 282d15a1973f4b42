// A drop of water. Lengths are in micrometers, with y running down the slope, and water is in whole
// nanoliters.

pub type Water = Int where it >= 1

// How far a drop moves to the right, for each thousand that it moves down.
pub type Heading = Int where -1200 <= it <= 1200

pub type Drop {
  pub x: Int,
  pub y: Int,
  pub readonly water: Water,
  pub readonly radius: Size,  // This follows from `water`, and is kept to save a cube root.
  pub speed: Size = 0,        // In micrometers a tick. It's 0 for a resting drop.
  pub heading: Heading = 0,
}

// A drop is a hemisphere, so one nanoliter has this radius.
const unit_radius = 78.159

fn radius_of(water: Water) -> Size {
  (unit_radius * F64(water).cbrt()).round().to_int() else panic("a radius is finite")
}

pub fn Drop.new(x: Int, y: Int, water: Water) -> Drop {
  Drop { x, y, water, radius: radius_of(water) }
}

// Returns the same drop in the same place, with a different amount of water.
pub fn Drop.holding(self, water: Water) -> Drop { Drop { ..self, water, radius: radius_of(water) } }

pub spec fn are_apart(a: Drop, b: Drop) -> Bool {
  (a.x - b.x) * (a.x - b.x) + (a.y - b.y) * (a.y - b.y)
    > (a.radius + b.radius) * (a.radius + b.radius)
}

pub fn Drop.touches(self, other: Drop) -> Bool {
  claim result == not are_apart(self, other)

  across = @x - other.x
  down = @y - other.y
  reach = @radius + other.radius
  across * across + down * down <= reach * reach
}

// Returns the drop that two drops make, which is centered on their water. It moves on, or rests, as
// the larger one did.
pub fn merge(a: Drop, b: Drop) -> Drop {
  claim result.water == a.water + b.water

  // Merging can't throw a drop beyond where its parts were.
  claim min(a.x, b.x) <= result.x <= max(a.x, b.x)
  claim min(a.y, b.y) <= result.y <= max(a.y, b.y)

  (large, small) = if a.water >= b.water { (a, b) } else { (b, a) }
  water = a.water + b.water

  // The shift rounds toward the larger drop, so that specks can't make it creep.
  var merged = large.holding(water)
  merged.x += (small.x - large.x) * small.water / water
  merged.y += (small.y - large.y) * small.water / water
  merged
}

pub spec fn water_in(drops: [Drop]) -> Int { drops.sum(each => each.water) }

pub spec fn none_touch(drops: [Drop]) -> Bool {
  every later in 0..drops.size {
    every earlier in 0..later { are_apart(drops[earlier], drops[later]) }
  }
}
