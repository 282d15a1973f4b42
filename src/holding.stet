// When the surface holds a drop, as README.md words it. Only claims use this module. It looks at
// every cell and has its own numbers, so that a slip in the code that runs can't change it too.
import ./drop { Drop }
import ./surface { Surface, is_in_circle, sines }
import ./trails { Trails }

pub spec fn is_held(surface: Surface, trails: Trails, drop: Drop) -> Bool {
  not falls_through(surface, drop) and weight(surface, drop) <= grip(surface, trails, drop)
}

pub spec fn falls_through(surface: Surface, drop: Drop) -> Bool {
  cells_beneath(surface, drop) == 0
}

// A drop's weight is its water times the sine of the slope.
pub spec fn weight(surface: Surface, drop: Drop) -> Int { drop.water * sines[surface.design.slope] }

// Its grip is its width times the mean grip of the solid surface beneath it.
pub spec fn grip(surface: Surface, trails: Trails, drop: Drop) -> Int {
  if falls_through(surface, drop) { return 0 }
  2 * drop.radius * total_grip(surface, trails, drop) / cells_beneath(surface, drop)
}

pub spec fn cells_beneath(surface: Surface, drop: Drop) -> Int {
  range_list(0, surface.design.height).sum(row => cells_in_row(surface, drop, row))
}

pub spec fn cells_in_row(surface: Surface, drop: Drop, row: Int) -> Int {
  range_list(0, surface.design.width).count(column => rests_on(surface, drop, column, row))
}

pub spec fn total_grip(surface: Surface, trails: Trails, drop: Drop) -> Int {
  range_list(0, surface.design.height).sum(row => grip_in_row(surface, trails, drop, row))
}

pub spec fn grip_in_row(surface: Surface, trails: Trails, drop: Drop, row: Int) -> Int {
  range_list(0, surface.design.width).sum(column => grip_at(surface, trails, drop, column, row))
}

pub spec fn rests_on(surface: Surface, drop: Drop, column: Int, row: Int) -> Bool {
  is_in_circle(column, row, drop.x, drop.y, drop.radius) and surface.cell(column, row) != :hole
}

// A fresh trail grips 45% less.
pub spec fn grip_at(surface: Surface, trails: Trails, drop: Drop, column: Int, row: Int) -> Int {
  if not rests_on(surface, drop, column, row) { return 0 }
  dry = match surface.cell(column, row) {
    :hole => 0
    :repel => 900
    :plain => 2000
    :attract => 3000
  }

  percent_wet = trails.wet_ticks_left(column, row) / 4
  dry * (100 * 100 - 45 * percent_wet) / (100 * 100)
}

// However small a drop is, it doesn't fall through a pane, or a thread that its center is on.
pub proof fn solid_ground_holds(surface: Surface, drop: Drop) {
  require drop.is_within(surface.width(), surface.height())
  claim if not surface.design.is_open(drop.x / 100, drop.y / 100, surface.hand) {
    not falls_through(surface, drop)
  }

  // The center of its own cell is at most 71 micrometers away, and its radius is at least 78.
  (column, row) = (drop.x / 100, drop.y / 100)
  (across, down) = (100 * column + 50 - drop.x, 100 * row + 50 - drop.y)
  prove across * across <= 2500 and down * down <= 2500
  prove is_in_circle(column, row, drop.x, drop.y, drop.radius)  // So it covers that center.
  if rests_on(surface, drop, column, row) { is_counted(surface, drop, column, row) }
}

proof fn is_counted(surface: Surface, drop: Drop, column: Int, row: Int) {
  require 0 <= column < surface.design.width, 0 <= row < surface.design.height
  require rests_on(surface, drop, column, row)
  claim cells_beneath(surface, drop) >= 1

  prove range_list(0, surface.design.width)[column] == column
  prove range_list(0, surface.design.height)[row] == row
}
