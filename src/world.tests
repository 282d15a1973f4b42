import ./design_file

fn world_of(design: Str, mist: Mist = 0, drying: Drying = 0, seed: Int = 1) -> World {
  World(Surface(design_file.parse(design)), Weather { mist, drying, seed })
}

fn World.add(edit self, new: Drop) {
  @drops.push(new)
  @caught += new.water
}

fn World.run(edit self, ticks: Int) {
  for _ in 0..ticks { @tick() }
}

fn World.on_surface(self) -> Int { @drops.sum(each => each.water) }

fn caught_in_a_tick(design: Str) -> Int {
  var world = world_of("size 50 40\n{design}", mist: 300)
  world.tick()
  expect world.mist_after(1) == 10_000
  world.caught
}

test "each material catches its share of the mist" {
  expect 5850 <= caught_in_a_tick("attract all") <= 6150
  expect 4050 <= caught_in_a_tick("") <= 4350
  expect 2250 <= caught_in_a_tick("repel all") <= 2550

  // Threads cover 36% of this mesh, and none of the mist goes around it.
  expect 3450 <= caught_in_a_tick("mesh 1 0.2\nattract all") <= 3750
}

test "mist too thin for a speck each tick still arrives" {
  expect world_of("size 1 1", mist: 1).mist_after(600) == 10
}

test "mist grows a drop where it is" {
  var world = world_of("size 2 2\nslope 0", mist: 100)
  world.add(Drop(1000, 1000, 7000))
  world.run(60)
  expect world.drops == [Drop(1000, 1000, world.caught)]
  expect 7200 <= world.caught <= 7280
}

test "a drop dries at a rate set by its radius, until it's gone" {
  var world = world_of("size 4 4", drying: 100)
  world.add(Drop(2000, 2000, 2094))
  world.run(60)
  expect 90 <= world.evaporated <= 108
  world.run(40 * 60)
  expect world.drops.is_empty() and world.evaporated == 2094
}

test "a running drop swallows those in its way, and takes them to the gutter" {
  var world = world_of("size 20 30")
  world.add(Drop(10_000, 3000, 9000))
  for y in 8..28 by 2 { world.add(Drop(10_000, y * 1000, 100)) }
  world.add(Drop(1000, 15_000, 100))
  world.run(300)
  expect world.drops.has(Drop(1000, 15_000, 100))

  // The rest is the beads of its trail.
  expect world.drops.all(each => each.x != 10_000 or each.water != 100)
  expect world.collected == 10_100 - world.on_surface()
  expect world.collected > 9000
}

test "water that misses the gutter is lost" {
  var world = world_of("size 20 10\ngutter 0 4")
  world.add(Drop(12_000, 3000, 9000))
  world.run(300)
  expect world.collected == 0 and world.lost == 9000 - world.on_surface() and world.lost > 8500
}

test "a level surface keeps all that it catches" {
  var world = world_of("size 4 4\nslope 0", mist: 1000)
  world.run(300)
  expect world.on_surface() == world.caught > 40_000
}

test "a patch that attracts draws in mist from around it, but not from far off" {
  var world = world_of("size 20 40\nattract rect 0 0 2 40", mist: 60)
  world.run(30)
  strips = List.filled_by(10, strip => world.drops.sum(each => if each.x / 2000 == strip {
    each.water
  } else {
    0
  }))

  expect strips[0] > 2 * strips[1]
  expect 4 * strips[1] < 3 * strips[5]
  expect 9 * strips[5] < 10 * strips[2] and 9 * strips[2] < 10 * strips[5]
}

table Sample | design: Str {
  glass      | "size 6 6"
  gentle     | "size 6 6\nslope 30\nrepel all"
  beetle     | "size 6 6\nrepel all\nattract dots 3 0.8\ngutter 1 3"
  net        | "size 6 6\nmesh 2.5 0.3"
  sliver     | "size 1 9\nrepel all"
}

test "in any weather, drops stay apart and on the surface, and the water adds up" (
  sample: Sample,
  mist: Mist,
  drying: Drying,
  seed: Int,
) {
  var world = world_of(sample.design, mist, drying, seed)
  for _ in 0..8 {
    world.run(10)
    expect world.caught == world.on_surface() + world.evaporated + world.collected + world.lost
    expect world.caught <= world.mist_after(world.ticks)
    for at, each in world.drops {
      expect world.surface.contains(each.x, each.y)
      expect not world.drops[..at].any(other => other.touches(each))
    }
  }
}
