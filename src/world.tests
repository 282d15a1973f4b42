import ./design_file
import ./hand { Hand }
import ./helpers { Sample, surface_of, world_of }
import ./surface { Design, Gutter, Material, Mesh, Patch, Slope }
import ./yields { Tally }

fn World.add(edit self, new: Drop) { add_drop(edit self, new) }

fn World.run(edit self, ticks: Int) {
  for _ in 0..ticks { @tick() }
}

fn World.on_surface(self) -> Int { @drops.sum(each => each.water) }

fn caught_in_a_tick(design: Str) -> Int {
  var world = world_of("size 50 40\n{design}", mist: 300)
  world.tick()
  expect world.mist_after(1) == 10_000
  world.caught
}

test "each material catches its share of the mist" {
  expect 5850 <= caught_in_a_tick("attract all") <= 6150
  expect 4050 <= caught_in_a_tick("") <= 4350
  expect 2250 <= caught_in_a_tick("repel all") <= 2550

  // Threads cover 36% of this mesh, and none of the mist goes around it.
  expect 3450 <= caught_in_a_tick("mesh 1 0.2\nattract all") <= 3750
}

fn around(design: Str) -> Int { percent_blown_around(surface_of(design)) }

test "the less hole a surface has, the more of the mist blows around it" {
  expect around("size 12 12\nmesh 2 0.5") == 0
  expect around("size 12 12\nmesh 2 0.8") == 11
  expect around("size 12 12\nmesh 2 1.4") == 33
  expect around("size 12 12\nmesh 2 1.9") == 40
  expect around("size 12 12") == 40
}

// 9 of these 480 cells are holes, which gives 38.5%, and a half goes up.
expect around("size 2.4 2\nmesh 2 1.7") == 39

// Only the holes within the edges count: 81% of the first surface, and a quarter of the second.
expect around("size 10 10\nmesh 10 1") == 0 and around("size 1 1\nmesh 10 1") == 20

expect around("size 12 12\nmesh 2 0.8\nrepel all\nattract dots 3 0.8") == 11

type ShortSide = Int where 10 <= it <= 150
type Span = Int where 1 <= it <= 60

fn pane_of(width: Int, height: Int) -> Design {
  Design { width, height, slope: 90, gutter: Gutter { from: 0, to: width } }
}

// The rule for how much blows around, worked out slowly from what the surface's cells are.
fn model_percent_around(surface: Surface) -> Int {
  var holes = 0, cells = 0
  for row in 0..surface.design.height {
    for column in 0..surface.design.width {
      cells += 1
      if surface.material(column, row) == :hole { holes += 1 }
    }
  }

  // The halves are exact in a float, and nothing else comes near one.
  max(40.0 - F64(80 * holes) / F64(cells), 0.0).round().to_int() else panic("it's finite")
}

test "any weave catches just its share of the mist, whether it's bare or under a drop" (
  width: ShortSide,
  height: ShortSide,
  thread: Span,
  gap: Span,
  seed: Int,
) {
  coating = each(Material.repel, Material.plain, Material.attract)
  is_under_a_drop = each(false, true)
  design = Design {
    ..pane_of(width, height),
    mesh: Mesh { pitch: thread + gap, thread },
    patches: [Patch { coating, shape: :all }],
  }

  var world = World(Surface(design, seed), Weather { mist: 1000, drying: 0, seed })
  if is_under_a_drop { world.add(Drop(width * 50, height * 50, 10_000_000)) }

  // This follows the same specks that the world is about to meet.
  reach = 100 - model_percent_around(world.surface)
  var specks = copy world.mist_rng, expected = world.caught
  for _ in 0..world.mist_after(1) {
    material = world.surface.material_under(specks.below(width * 100), specks.below(height * 100))
    sticks = if is_under_a_drop { 100 } else { material.catch_percent }
    if specks.below(100 * 100) < reach * sticks { expected += 1 }
  }

  world.catch_mist()
  expect world.caught == expected
}

test "mist too thin for a speck each tick still arrives" {
  expect world_of("size 1 1", mist: 1).mist_after(600) == 10
}

test "mist grows a drop where it is" {
  var world = world_of("size 2 2\nslope 0", mist: 100)
  world.add(Drop(1000, 1000, 7000))
  world.run(60)
  expect world.drops == [Drop(1000, 1000, world.caught)]
  expect 7200 <= world.caught <= 7280
}

test "a drop dries at a rate set by its radius, until it's gone" {
  var world = world_of("size 4 4", drying: 100)
  world.add(Drop(2000, 2000, 2094))
  world.run(60)
  expect 90 <= world.evaporated <= 108
  world.run(40 * 60)
  expect world.drops.is_empty() and world.evaporated == 2094
}

// The claims allow a tick's loss to be rounded either way, so this looks at how often it goes up.
test "drops that lose less than a unit in a tick still dry at their rate" {
  (drying, expected) = each((0, 0), (1, 400), (6, 2400), (59, 23_600), (61, 24_400))
  var world = world_of("size 60 60", drying: drying)
  for at in 0..400 {
    world.add(Drop(1500 + at % 20 * 3000, 1500 + at / 20 * 3000, 2094))
  }

  for _ in 0..ticks_per_second { world.evaporate() }

  // Each radius starts at a millimeter, and shrinks by 1% at most.
  expect (world.evaporated - expected).abs() <= 3 * expected.isqrt()
}

test "a running drop swallows those in its way, and takes them to the gutter" {
  var world = world_of("size 20 30")
  world.add(Drop(10_000, 3000, 9000))
  for y in 8..28 by 2 { world.add(Drop(10_000, y * 1000, 100)) }
  world.add(Drop(1000, 15_000, 100))
  world.run(300)
  expect world.drops.has(Drop(1000, 15_000, 100))

  // The rest is the beads of its trail.
  expect world.drops.all(each => each.x != 10_000 or each.water != 100)
  expect world.collected == 10_100 - world.on_surface()
  expect world.collected > 9000
}

test "a held drop stays in its place while others dry, run and merge" (drying: Drying, seed: Int) {
  var world = world_of("size 30 20\nattract rect 24 0 6 20", drying: drying, seed: seed)
  world.add(Drop(27_000, 4000, 10_000))  // It's held only because this patch attracts it.
  world.add(Drop(5000, 4000, 10_000))
  world.add(Drop(5000, 8000, 500))
  world.add(Drop(18_000, 2000, 900))
  world.add(Drop(19_000, 2000, 900))
  for _ in 0..ticks_per_second {
    world.tick()
    held = world.drops.filter(each => each.x >= 24_000)
    expect held.map(each => (each.x, each.y, each.speed)) == [(27_000, 4000, 0)]
  }

  expect not world.drops.any(each => (each.x, each.y) == (5000, 4000) or each.x == 18_000)
}

test "water that misses the gutter is lost" {
  var world = world_of("size 20 10\ngutter 0 4")
  world.add(Drop(12_000, 3000, 9000))
  world.run(300)
  expect world.collected == 0 and world.lost == 9000 - world.on_surface() and world.lost > 8500
}

test "drops that leave in the same tick each go to their own total" {
  var world = world_of("size 20 10\ngutter 0 8\nmesh 10 1")
  world.add(Drop(2000, 9999, 9000))    // Above the gutter.
  world.add(Drop(15_000, 9999, 8000))  // Beside it.
  world.add(Drop(5000, 5000, 30))      // In a hole.
  world.add(Drop(10_000, 3000, 4))     // On a thread.
  world.tick()
  expect world.collected == 9000 and world.lost == 8030 and world.drops == [Drop(10_000, 3000, 4)]
}

test "a level surface keeps all that it catches" {
  var world = world_of("size 4 4\nslope 0", mist: 1000)
  world.run(300)
  expect world.on_surface() == world.caught > 40_000
}

test "a patch that attracts draws in mist from around it, but not from far off" {
  var world = world_of("size 20 40\nattract rect 0 0 2 40", mist: 60)
  world.run(30)
  strips = List.filled_by(10, strip => world.drops.sum(each => if each.x / 2000 == strip {
    each.water
  } else {
    0
  }))

  expect strips[0] > 2 * strips[1]
  expect 4 * strips[1] < 3 * strips[5]
  expect 9 * strips[5] < 10 * strips[2] and 9 * strips[2] < 10 * strips[5]
}

test "in any weather, drops stay apart and on the surface, and the water adds up" (
  sample: Sample,
  mist: Mist,
  drying: Drying,
  seed: Int,
) {
  var world = world_of(sample.design, mist, drying, seed)
  for _ in 0..8 {
    world.run(10)
    expect world.caught == world.on_surface() + world.evaporated + world.collected + world.lost
    expect world.caught <= world.mist_after(world.ticks)
    for at, each in world.drops {
      expect world.surface.contains(each.x, each.y)
      expect not world.drops[..at].any(other => other.touches(each))
    }
  }
}

test "in any weather, a mesh with no holes on the surface acts just as the same pane does" (
  sample: Sample,
  slope: Slope,
  spare: Span,
  gap: Span,
  weather: Weather,
) {
  as_pane = Design { ..design_file.parse(sample.design), slope, mesh: none }

  // The first thread is centered on an edge, so half of it has to cover the surface.
  thread = 2 * max(as_pane.width, as_pane.height) + spare
  as_mesh = Design { ..as_pane, mesh: Mesh { pitch: thread + gap, thread } }
  var pane = World(Surface(as_pane, weather.seed), weather)
  var mesh = World(Surface(as_mesh, weather.seed), weather)
  for _ in 0..2 {
    pane.run(ticks_per_second)
    mesh.run(ticks_per_second)
    expect Tally.of(mesh) == Tally.of(pane) and mesh.drops == pane.drops
  }
}

// Returns where a surface would catch specks in its next tick, if it were wiped dry first.
fn World.next_catch(self) -> List<(Int, Int)> {
  var wiped = World { ..self, drops: [], caught: 0, evaporated: 0, collected: 0, lost: 0 }
  wiped.catch_mist()
  wiped.drops.map(each => (each.x, each.y))
}

fn next_draw(take rng: random.Rng) -> u64 { rng.next() }

table Rival | lines: Str {
  waxed     | "repel all\ngutter 1 2"
  level     | "slope 0"
  open_net  | "mesh 2 0.5\nattract all"
  tight_net | "mesh 2 1.4\nslope 50"
  spotted   | "repel all\nattract dots 2 0.5"
}

test "surfaces of one size meet the same specks, tick after tick" {
  (rival, seed) = (each(Rival.all), each(1, -7))
  var world = world_of("size 6 4\n{rival.lines}", mist: 901, drying: 6, seed: seed)
  reach = 100 - model_percent_around(world.surface)

  // These specks come from the seed and the size alone.
  var specks = random.stream(seed, 0)
  for tick in 0..120 {
    var expected = List<(Int, Int)>()
    for _ in 901 * 24 * tick / 60..901 * 24 * (tick + 1) / 60 {
      (x, y, luck) = (specks.below(6000), specks.below(4000), specks.below(100 * 100))
      if luck < reach * world.surface.material_under(x, y).catch_percent { expected.push((x, y)) }
    }

    // Where patches draw in the mist, a speck doesn't land just where it was bound.
    if rival != :spotted { expect world.next_catch() == expected }
    world.tick()
    expect next_draw(world.mist_rng) == next_draw(specks)
  }

  // Drops have run and shed beads on the way, unless the surface is level.
  expect (world.collected > 0) == (rival != :level)
}

// Returns what the gutter gets over 200 seeds, from a drop that starts above the middle each time.
fn collected_from_middle(design: Str) -> Int {
  var total = 0
  for seed in 1..=200 {
    var world = world_of("size 24 24\nmesh 2 0.4\n{design}", seed: seed)
    world.add(Drop(12_000, 2000, 9000))
    world.run(180)
    total += world.collected
  }

  total
}

test "over many seeds, a gutter on the left gets about as much as its mirror image" {
  (left, right) = (collected_from_middle("gutter 0 12"), collected_from_middle("gutter 12 24"))
  expect left + right > 1_000_000
  expect 2 * left < 3 * right and 2 * right < 3 * left
}

type Spot = Int where 3000 <= it <= 7000

// Returns the way that a drop first turns on a plain surface, which only the flaws decide.
fn first_turn(size: Str, x: Int, y: Int, seed: Int) -> Int {
  var world = world_of("size {size}", seed: seed)
  world.add(Drop(x, y, 7000))
  world.tick()
  world.drops.first_where(each => each.speed > 0)?.heading else panic("it's running")
}

test "at any place, some seeds turn a drop, and as often to the left as to the right" (
  x: Spot,
  y: Spot,
  first_seed: i32,
) {
  turns = List.filled_by(400, at => first_turn("10 10", x, y, Int(first_seed) + at))
  (left, right) = (turns.count(turn => turn < 0), turns.count(turn => turn > 0))
  expect left + right >= 10
  expect (left - right).abs() <= 5 * (left + right).isqrt()
}

fn turns_all_over(size: Str, seed: Int, left: Int = 3000) -> List<Int> {
  List.filled_by(81, at => first_turn(size, left + at % 9 * 1500, 2000 + at / 9 * 1500, seed))
}

test "each seed has flaws of its own, which are the same on surfaces of any size" (
  seed: Int,
  other: Int,
) {
  turns = turns_all_over("18 18", seed)
  expect turns_all_over("23 19.3", seed) == turns

  // The right hand slides them left, until their last column ends at the edge.
  slid = if Hand.of(seed) == :right { 300 } else { 0 }
  expect turns_all_over("23.7 19", seed, left: 3000 - slid) == turns
  expect (turns_all_over("18 18", other) == turns) == (other == seed)
}

test "in any weather, a tick's record says what became of each drop" (
  sample: Sample,
  mist: Mist,
  seed: Int,
) {
  var world = world_of(sample.design, mist, seed: seed)
  for _ in 0..90 {
    (before, last_id, collected) = (world.drops, world.last_id, world.collected)
    world.tick()

    // No id is used twice, and none comes back.
    swallowed = world.mergers.map(each => each.a.id + each.b.id - each.made.id)
    ids = world.drops.map(each => each.id) + swallowed + world.departures.map(each => each.to.id)
    (now, earlier) = (Set.of(ids), Set.of(before.map(each => each.id)))
    expect now.size == ids.size and ids.all(id => id > last_id or earlier.has(id))

    // Nothing is drying, so only a mesh can lose a drop in any other way.
    if sample != :net { expect now.has_all(earlier) }
    expect world.collected - collected
      == world.departures.filter(each => each.is_collected).sum(each => each.to.water)
  }
}

type Width = Int where 10 <= it <= 90
type Thousandths = Int where 0 <= it < 1000
type Droplet = Int where 1 <= it <= 600

// Returns the drops that these make on a level pane, in order from the top left.
fn merged_on(width: Width, drops: [Drop], seed: Int) -> List<(Int, Int, Int)> {
  surface = Surface(Design { ..pane_of(width, 30), slope: 0 }, seed)
  var world = World(surface, Weather { mist: 0, drying: 0, seed })
  for each in drops { world.add(each) }
  world.tick()
  world.drops.map(each => (each.y, each.x, Int(each.water))).sorted()
}

test "over a few seeds, the mirror image of any drops merges into the mirror image of theirs" (
  width: Width,
  spots: [(Thousandths, Thousandths, Droplet); 12],
) {
  last = 100 * width - 1
  drops = spots.map(((x, y, water)) => Drop(x * width / 10, 3 * y, water))
  mirrored = drops.map(each => Drop(last - each.x, each.y, each.water))
  direct = [1, 2, 3, 4].map(seed => merged_on(width, drops, seed))
  reflected = [1, 2, 3, 4].map(
    seed => merged_on(width, mirrored, seed).map(((y, x, water)) => (y, last - x, water)).sorted()
  )
  expect direct.sorted() == reflected.sorted()
}

// Whether these add up to within four standard errors of 0, and aren't all 0.
fn is_chance(amounts: [Int]) -> Bool {
  amounts.sum().pow(2) < 16 * amounts.sum(each => each * each)
}

test "over many seeds, mist gathers no further to one side than to the other" {
  set_time_limit(120s)
  design = each("size 3 1", "size 2.1 2", "size 4.4 1\nattract all", "size 3 1\nmesh 1 0.6")
  moments = List.filled_by(600, at => {
    var world = world_of("{design}\nslope 0", mist: 1000, drying: 6, seed: at + 1)
    world.run(90)
    world.drops.sum(each => each.water * (2 * each.x + 1 - world.surface.width()))
  })

  expect is_chance(moments)
}

test "over many seeds, a drop goes around what's straight ahead as often one way as the other" {
  set_time_limit(120s)
  (water, obstacle) = each(
    (9000, "size 6 6\nrepel rect 2.5 3 1 3"),
    (60_000, "size 6 8\nrepel rect 2 4 2 4"),
    (60_000, "size 6 8\nattract all\nplain rect 2 4 2 4"),
    (400_000, "size 6 4\nrepel rect 1 0 4 4"),
  )
  turns = List.filled_by(2000, at => {
    var world = world_of(obstacle, seed: at + 1)
    world.add(Drop(3000, 1500, water))
    world.tick()
    world.drops.first_where(each => each.speed > 0)?.heading.sign() else panic("it's running")
  })

  expect is_chance(turns)
}

test "over many seeds, flaws turn drops to each side alike, on a surface of any width" {
  set_time_limit(120s)
  (width, from_middle) = (each(21..=30), each(0, 400))
  size = "{F64(width) / 10.0} 4"
  turns = List.filled_by(2000, at => {
    (left, right) = (50 * width - 1 - from_middle, 50 * width + from_middle)
    first_turn(size, left, 500, at + 1).sign() + first_turn(size, right, 500, at + 1).sign()
  })

  expect is_chance(turns)
}
