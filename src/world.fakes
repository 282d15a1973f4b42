// Changes to a world that no weather could make, for tests. These need world.stet's own rights, and
// the other shared helpers are in helpers.tests.

// Adds a drop as if it had been caught, and leaves its id as it is.
pub fn add_drop(edit world: World, new: Drop) {
  world.drops.push(new)
  world.caught += new.water
}

// Adds a drop with the next id, by which the pictures can tell it from the others.
pub fn add_numbered_drop(edit world: World, new: Drop) {
  world.last_id += 1
  add_drop(edit world, new.numbered(world.last_id))
}

// Leaves a fresh trail 4 mm wide, straight down the surface, and no water.
pub fn add_trail(edit world: World, x: Int) {
  for y in 0..=world.surface.height() by 100 {
    var runner = Drop(x, y, 16_755)
    runner.speed = 1
    world.trails.wet_beneath(world.surface, [runner])
  }
}
