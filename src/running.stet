// When a drop breaks loose, and where it goes. A weight or a grip is in thousandths of the weight
// of a nanoliter.
import random
import ./drop { Drop, Water }
import ./holding
import ./steering
import ./surface { Surface, cell_size, cells_near, has_center_in }
import ./trails { Trails }

// A cell that has just been wetted has this much less grip. That includes the cells beneath a
// running drop, so it takes less weight to keep going than to break loose.
const wet_relief_percent = 45

// Returns the part of a drop's weight that pulls it down the slope.
fn weight(surface: Surface, drop: Drop) -> Int {
  claim result == holding.weight(surface, drop)

  drop.water * surface.pull()
}

// Returns the drop's width times the mean grip of the solid cells beneath it, or none if there are
// no such cells, as in the hole of a mesh.
fn grip_beneath(surface: Surface, trails: Trails, drop: Drop) -> Size? {
  claim (result is none) == holding.falls_through(surface, drop)
  claim if result is some(grip) { grip == holding.grip(surface, trails, drop) }

  (top, bottom) = cells_near(drop.y, drop.radius, surface.design.height)
  var total = 0, cells = 0
  prove every row in 0..surface.design.height {
    if not (top <= row < bottom) {
      holding.cells_in_row(surface, drop, row) == 0
        and holding.grip_in_row(surface, trails, drop, row) == 0
    }
  }

  for row in top..bottom {
    invariant cells == range_list(0, row).sum(done => holding.cells_in_row(surface, drop, done))
    invariant total
      == range_list(0, row).sum(done => holding.grip_in_row(surface, trails, drop, done))

    (row_total, row_cells) = grip_in_row(surface, trails, drop, row)
    total += row_total
    cells += row_cells
  }

  prove every row in bottom..=surface.design.height {
    cells == range_list(0, row).sum(done => holding.cells_in_row(surface, drop, done))
  }

  prove every row in bottom..=surface.design.height {
    total == range_list(0, row).sum(done => holding.grip_in_row(surface, trails, drop, done))
  }

  prove cells == holding.cells_beneath(surface, drop)
  prove total == holding.total_grip(surface, trails, drop)

  if cells == 0 { none } else { 2 * drop.radius * total / cells }
}

// Returns the total grip of one row's solid cells beneath the drop, and how many there are.
fn grip_in_row(surface: Surface, trails: Trails, drop: Drop, row: Int) -> (Int, Int) {
  claim result.0 == holding.grip_in_row(surface, trails, drop, row)
  claim result.1 == holding.cells_in_row(surface, drop, row)

  (left, right) = cells_near(drop.x, drop.radius, surface.design.width)
  var total = 0, cells = 0
  for column in left..right {
    invariant cells
      == range_list(0, column).count(done => holding.rests_on(surface, drop, done, row))
    invariant total
      == range_list(0, column).sum(done => holding.grip_at(surface, trails, drop, done, row))

    if not has_center_in(column, row, drop.x, drop.y, drop.radius) { continue }
    material = surface.material(column, row)
    if material == :hole { continue }
    total += material.grip * (10_000 - wet_relief_percent * trails.wetness(column, row)) / 10_000
    cells += 1
  }

  (total, cells)
}

// A drop that leaves is given where its center crossed the bottom edge, or else just past a side.
pub type Fate = stays(Drop) | collected(Drop) | spilled(Drop) | fell_through

// Returns what becomes of a drop in one tick.
pub fn advance(surface: Surface, trails: Trails, drop: Drop) -> Fate {
  // A drop that doesn't outweigh its grip rests just where it is.
  claim if holding.is_held(surface, trails, drop) {
    result is :stays(same) and same == drop.at_rest()
  }

  // One that does outweigh it runs downhill, unless it leaves the surface.
  claim if not holding.is_held(surface, trails, drop) and result is :stays(moved) {
    runs_down_to(surface, trails, drop, moved)
  }

  claim if result is :stays(moved) | :collected(moved) | :spilled(moved) {
    moved.water == drop.water and moved.id == drop.id
  }

  claim if result is :stays(moved) and drop.is_within(surface.width(), surface.height()) {
    moved.is_within(surface.width(), surface.height())
  }

  // Nothing runs to the gutter of a level surface.
  claim if surface.design.slope == 0 { result is not :collected(_) }

  claim (result is :collected(_)) == runs_into_gutter(surface, trails, drop)
  claim (result is :spilled(_) | :fell_through) == is_spilled(surface, trails, drop)

  moved = next_place(surface, trails, drop) else return :fell_through
  if moved.speed == 0 { return :stays(moved) }
  fate_at(surface, stop_at_bottom(surface, drop, moved))
}

// The drop breaks loose, and its center passes the bottom edge above the gutter.
pub spec fn runs_into_gutter(surface: Surface, trails: Trails, drop: Drop) -> Bool {
  not holding.is_held(surface, trails, drop)
    and next_place(surface, trails, drop) is some(moved)
    and crosses_into_gutter(surface, drop, moved)
}

// The drop falls through a mesh, or it breaks loose and passes an edge anywhere else.
pub spec fn is_spilled(surface: Surface, trails: Trails, drop: Drop) -> Bool {
  holding.falls_through(surface, drop)
    or (not holding.is_held(surface, trails, drop)
      and next_place(surface, trails, drop) is some(moved)
      and is_past_an_edge(surface, moved)
      and not crosses_into_gutter(surface, drop, moved))
}

pub spec fn runs_down_to(surface: Surface, trails: Trails, before: Drop, after: Drop) -> Bool {
  after.y > before.y
    and next_place(surface, trails, before) is some(moved)
    and after.x == moved.x
    and after.y == moved.y
}

spec fn is_past_an_edge(surface: Surface, drop: Drop) -> Bool {
  drop.x < 0 or drop.x >= 100 * surface.design.width or drop.y >= 100 * surface.design.height
}

// The straight path from one place down to the next reaches the bottom edge, and passes between the
// gutter's two ends.
spec fn crosses_into_gutter(surface: Surface, before: Drop, after: Drop) -> Bool {
  design = surface.design
  bottom = 100 * design.height
  after.y >= bottom
    and not passes_left_of(100 * max(design.gutter.from, 0), bottom, before, after)
    and passes_left_of(100 * min(design.gutter.to, design.width), bottom, before, after)
}

spec fn passes_left_of(x: Int, y: Int, before: Drop, after: Drop) -> Bool {
  (after.x - before.x) * (y - before.y) < (x - before.x) * (after.y - before.y)
}

// Returns the drop as it would be after a tick if there were no edges, or none if it falls through.
fn next_place(surface: Surface, trails: Trails, drop: Drop) -> Drop? {
  claim (result is none) == holding.falls_through(surface, drop)
  claim if result is some(moved) { (moved.speed == 0) == holding.is_held(surface, trails, drop) }

  // No drop leaps to the gutter from far off, whether from above or from the side.
  claim if result is some(moved) {
    moved.y - drop.y == moved.speed
      and moved.speed <= max(drop.speed, drop.radius / 2) + 1
      and 10 * (moved.x - drop.x).abs() <= 12 * moved.speed
  }

  grip = try grip_beneath(surface, trails, drop)
  var moved = drop
  pulling = weight(surface, drop)
  if pulling <= grip {
    moved.speed = 0
    moved.heading = 0
    return moved
  }

  moved.speed = next_speed(surface, drop, (pulling - grip) * 1000 / pulling)
  moved.heading = steering.next_heading(surface, trails, drop)
  moved.x += moved.speed * moved.heading / 1000
  moved.y += moved.speed
  moved
}

// A drop eases toward a speed that's set by `surplus`, the thousandths of its weight that the grip
// doesn't hold. That's less than its radius in a tick, so it doesn't jump over other drops.
fn next_speed(surface: Surface, drop: Drop, surplus: Size) -> Size {
  claim result >= 1
  claim if surplus <= 1000 { result <= max(drop.speed, drop.radius / 2) + 1 }

  cruising = drop.radius * surplus * (1000 + surface.pull()) / 4_000_000
  1 + (7 * drop.speed + cruising) / 8
}

// Cuts a move short where it crosses the bottom edge, since a drop falls straight from there.
fn stop_at_bottom(surface: Surface, before: Drop, after: Drop) -> Drop {
  require before.y < after.y
  spec bottom = 100 * surface.design.height
  claim if after.y < bottom { result == after } else { result.y == bottom }
  claim if after.y >= bottom {
    every x: Int { (result.x < x) == passes_left_of(x, bottom, before, after) }
  }

  if after.y < surface.height() { return after }
  to_edge = surface.height() - before.y
  var stopped = after
  stopped.x = before.x + ((after.x - before.x) * to_edge).floor_div(after.y - before.y)
  stopped.y = surface.height()
  stopped
}

// A drop leaves the surface when its center does.
fn fate_at(surface: Surface, drop: Drop) -> Fate {
  spec bottom = surface.design.height * 100
  spec is_over_gutter = surface.design.gutter.from * 100 <= drop.x < surface.design.gutter.to * 100
  claim if 0 <= drop.x < surface.design.width * 100 {
    (result is :collected(_)) == (drop.y >= bottom and is_over_gutter)
  } else {
    result is :spilled(_)
  }

  if drop.x < 0 or drop.x >= surface.width() { return :spilled(drop) }
  if drop.y < surface.height() { return :stays(drop) }
  gutter = surface.design.gutter
  if gutter.from <= drop.x / cell_size < gutter.to { :collected(drop) } else { :spilled(drop) }
}

// Now and then a running drop pinches off a bead, which rests just clear of its back. Returns the
// bead, whose water is taken from the drop.
pub fn shed_bead(surface: Surface, edit drop: Drop, edit rng: random.Rng) -> Drop? {
  claim drop.water + (result?.water else 0) == old drop.water
  claim drop.x == old drop.x and drop.y == old drop.y and drop.id == old drop.id
  claim if result is some(bead) { bead.is_within(surface.width(), surface.height()) }
  claim if old drop.speed == 0 { result is none and drop == old drop }

  if drop.speed == 0 { return none }
  water = try Water.of(drop.water * rng.between(2, 20) / 1000)
  var bead = Drop(drop.x, drop.y, water)
  gap = drop.radius + 2 * bead.radius
  bead.x += rng.between(-200, 200) * drop.radius / 1000 - gap * drop.heading / 2000
  bead.y -= gap
  if not surface.contains(bead.x, bead.y) { return none }

  chance = surface.material_under(bead.x, bead.y).bead_percent
  if rng.below(100 * 1000) >= chance * drop.speed { return none }
  drop = drop.holding(drop.water - water)
  bead
}
