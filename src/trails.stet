// Where drops have run lately. A trail changes how the surface grips, but it holds no water.
import ./drop { Drop }
import ./surface { Surface }

pub const ticks_to_dry = 400

pub type Wetness = Int where 0 <= it <= 100  // In percent.

pub type Trails {
  columns: Int,
  now: u32 = 0,
  dry_at: List<u32>,  // For each cell, the tick when it's dry again.
}

pub fn Trails.new(surface: Surface) -> Trails {
  design = surface.design
  Trails { columns: design.width, dry_at: List.filled(design.width * design.height, u32(0)) }
}

// A fresh trail has 400 ticks left, which is under 7 seconds.
pub spec fn Trails.wet_ticks_left(self, column: Int, row: Int) -> Int {
  max((@dry_at.get(row * @columns + column) else 0) - @now, 0)
}

pub fn Trails.wetness(self, column: Int, row: Int) -> Wetness {
  claim result == @wet_ticks_left(column, row) / 4

  max(Int(@dry_at[row * @columns + column]) - Int(@now), 0) * 100 / ticks_to_dry
}

// Wets the cells beneath each drop that's running.
pub fn Trails.wet_beneath(edit self, surface: Surface, drops: [Drop]) {
  for each in drops {
    if each.speed == 0 { continue }
    surface.each_cell_in(each.x, each.y, each.radius, (column, row) => {
      @dry_at[row * @columns + column] = @now + ticks_to_dry
    })
  }
}

pub fn Trails.dry_for_a_tick(edit self) { @now += 1 }
