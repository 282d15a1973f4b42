// The surface that a designer draws, as a grid of square cells. Lengths here are in cells.
import ./shape { Shape }

pub const cell_size = 100  // In micrometers.

// `catch_percent` is how much of the mist that meets a bare cell sticks to it.
// `grip` is the nanoliters that each millimeter of a drop's width holds up on an upright surface.
// `appeal` is how much a running drop prefers this cell to a plain one.
// `bead_percent` is the chance that a running drop leaves a bead in each millimeter.
pub table Material | catch_percent: Int | grip: Size | appeal: Int | bead_percent: Int {
  hole             | 0                  | 0          | -160        | 0
  repel            | 40                 | 900        | -60         | 4
  plain            | 70                 | 2000       | 0           | 22
  attract          | 100                | 3000       | 60          | 40
}

pub type Side = Int where 10 <= it <= 5000
pub type Slope = Int where 0 <= it <= 90  // In degrees, where 90 is upright.

// A square weave, with a thread every `pitch`.
pub data Mesh { pitch: Int, thread: Int } where 1 <= thread < pitch

// The stretch of the bottom edge that has a gutter below it.
pub data Gutter { from: Int, to: Int }

pub data Patch { coating: Material, shape: Shape }

pub data Design {
  width: Side,
  height: Side,
  slope: Slope,
  gutter: Gutter,
  mesh: Mesh? = none,         // Without this, it's a solid pane.
  patches: List<Patch> = [],  // Later ones cover earlier ones.
}

pub type Surface {
  pub readonly design: Design,
  cells: List<Material>,
  pub readonly holes: Size,  // How many cells are open. It's kept to save a count in every tick.
}
  claim @holes == @cells.count(cell => cell == :hole)

// Each hole is framed by half a thread on every side, so that the mesh has no loose ends.
pub fn Mesh.has_thread_at(self, position: Int) -> Bool {
  (position + @thread / 2) % @pitch < @thread
}

fn Design.material_at(self, column: Int, row: Int) -> Material {
  if @mesh is some(mesh) and not mesh.has_thread_at(column) and not mesh.has_thread_at(row) {
    return :hole
  }

  @patches.last_where(patch => patch.shape.covers(column, row))?.coating else :plain
}

pub fn Surface.new(take design: Design) -> Surface {
  cells = List.filled_by(
    design.width * design.height,
    at => design.material_at(at % design.width, at / design.width),
  )
  holes = cells.count(cell => cell == :hole)
  Surface { design, cells, holes }
}

pub fn Surface.material(self, column: Int, row: Int) -> Material {
  require 0 <= column < @design.width, 0 <= row < @design.height

  @cells[row * @design.width + column]
}

// These four are in micrometers, as drops are.
pub fn Surface.width(self) -> Size { @design.width * cell_size }
pub fn Surface.height(self) -> Size { @design.height * cell_size }

pub fn Surface.contains(self, x: Int, y: Int) -> Bool { 0 <= x < @width() and 0 <= y < @height() }

pub fn Surface.material_under(self, x: Int, y: Int) -> Material {
  @material(x / cell_size, y / cell_size)
}

// Returns the thousandths of a drop's weight that pull it down the slope.
pub fn Surface.pull(self) -> Size { pulls[@design.slope] }

const pulls: List<Size> = List.filled_by(91, degrees => sine_in_thousandths(degrees))

fn sine_in_thousandths(degrees: Int) -> Size {
  (1000.0 * F64(degrees).to_radians().sin()).round().to_int() else panic("a sine is finite")
}

// Calls `visit` with the column and row of each cell whose center is in a circle, which is given in
// micrometers.
pub fn Surface.each_cell_in(self, x: Int, y: Int, radius: Size, visit: fn(Int, Int)) {
  for row in max((y - radius) / cell_size, 0)..min((y + radius) / cell_size + 1, @design.height) {
    down = row * cell_size + cell_size / 2 - y
    left = max((x - radius) / cell_size, 0)
    for column in left..min((x + radius) / cell_size + 1, @design.width) {
      across = column * cell_size + cell_size / 2 - x
      if across * across + down * down <= radius * radius { visit(column, row) }
    }
  }
}
