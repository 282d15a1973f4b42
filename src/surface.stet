// The surface that a designer draws, as a grid of square cells. Lengths here are in cells.
import ./hand { Hand, level_band_shift }
import ./shape { Shape }

pub const cell_size = 100  // In micrometers.

// `catch_percent` is how much of the mist that meets a bare cell sticks to it.
// `grip` is the nanoliters that each millimeter of a drop's width holds up on an upright surface.
// `appeal` is how much a running drop prefers this cell to a plain one.
// `bead_percent` is the chance that a running drop leaves a bead in each millimeter.
pub table Material | catch_percent: Int | grip: Size | appeal: Int | bead_percent: Int {
  hole             | 0                  | 0          | -160        | 0
  repel            | 40                 | 900        | -60         | 4
  plain            | 70                 | 2000       | 0           | 22
  attract          | 100                | 3000       | 60          | 40
}

pub type Side = Int where 10 <= it <= 5000
pub type Slope = Int where 0 <= it <= 90  // In degrees, where 90 is upright.

// A square weave, with a thread every `pitch`.
pub data Mesh { pitch: Int, thread: Int } where 1 <= thread < pitch

// The stretch of the bottom edge that has a gutter below it.
pub data Gutter { from: Int, to: Int }

pub data Patch { coating: Material, shape: Shape } where coating != :hole

pub data Design {
  width: Side,
  height: Side,
  slope: Slope,
  gutter: Gutter,
  mesh: Mesh? = none,         // Without this, it's a solid pane.
  patches: List<Patch> = [],  // Later ones cover earlier ones.
}

pub type Surface {
  pub readonly design: Design,
  pub readonly seed: Int,  // It chooses the flaws that make drops meander.
  pub readonly hand: Hand,
  cells: List<Material>,
  pub readonly holes: Size,  // How many cells are open. It's kept to save a count in every tick.
}
  claim @holes == @cells.count(cell => cell == :hole)

  // The holes are just where the weave has them, whatever patches are drawn.
  claim @cells.size == @design.width * @design.height
  claim every at, cell in @cells {
    (cell == :hole) == @design.is_open(at % @design.width, at / @design.width, @hand)
  }

// A pane has no holes. A mesh's threads are centered on each multiple of its pitch, both ways.
// If a whole number of pitches fit across, the right hand counts them from the right edge.
pub spec fn Design.is_open(self, column: Int, row: Int, hand: Hand) -> Bool {
  @mesh is some(mesh)
    and mesh.is_between_threads(row)
    and mesh.is_between_threads(
      if hand == :right and @width % mesh.pitch == 0 { @width - 1 - column } else { column }
    )
}

spec fn Mesh.is_between_threads(self, position: Int) -> Bool {
  (@thread + 1) / 2 <= position % @pitch < @pitch - @thread / 2
}

// Threads are bands. These return how many half cells the upright ones are moved to the right, and
// the level ones down.
pub fn Design.upright_shift(self, hand: Hand) -> Int {
  mesh = @mesh else return 0
  hand.for_pattern(mesh.pitch, @width).band_shift(mesh.thread)
}

pub fn Mesh.level_shift(self) -> Int { level_band_shift(@thread) }

// Each hole is framed by half a thread on every side, so that the mesh has no loose ends.
fn Mesh.has_thread_at(self, position: Int, shift: Int) -> Bool {
  claim if position >= 0 and shift == @thread % 2 { result == not @is_between_threads(position) }

  // Moving the threads the other way is the same as counting from the other side of a pitch.
  claim if position >= 0 and shift == -(@thread % 2) {
    result == not @is_between_threads(@pitch - 1 - position % @pitch)
  }

  (position + (@thread - shift) / 2) % @pitch < @thread
}

// Where a pitch divides the width, counting from the right edge mirrors each pitch by itself.
proof fn pitches_are_mirrored(column: Int, width: Int, pitch: Int) {
  claim if 0 <= column < width and pitch >= 1 and width % pitch == 0 {
    (width - 1 - column) % pitch == pitch - 1 - column % pitch
  }
}

// `shift` is the upright threads'. It's passed in, to save working it out for every cell.
fn Design.material_at(self, column: Int, row: Int, hand: Hand, shift: Int) -> Material {
  claim if 0 <= column < @width and row >= 0 and shift == @upright_shift(hand) {
    (result == :hole) == @is_open(column, row, hand)
  }

  proof if @mesh is some(mesh) { pitches_are_mirrored(column, @width, mesh.pitch) }
  if @mesh is some(mesh)
      and not mesh.has_thread_at(column, shift)
      and not mesh.has_thread_at(row, mesh.level_shift()) {
    return :hole
  }

  @patches.last_where(patch => patch.shape.covers(column, row, hand, @width))?.coating else :plain
}

pub fn Surface.new(take design: Design, seed: Int = 1) -> Surface {
  claim result.design == design and result.seed == seed

  hand = Hand.of(seed)
  shift = design.upright_shift(hand)
  cells = List.filled_by(
    design.width * design.height,
    at => design.material_at(at % design.width, at / design.width, hand, shift),
  )
  holes = cells.count(cell => cell == :hole)
  Surface { design, seed, hand, cells, holes }
}

pub fn Surface.material(self, column: Int, row: Int) -> Material {
  require 0 <= column < @design.width, 0 <= row < @design.height
  claim result == @cell(column, row)

  @cells[row * @design.width + column]
}

pub spec fn Surface.cell(self, column: Int, row: Int) -> Material {
  @cells.get(row * @design.width + column) else :hole
}

pub proof fn holes_are_as_drawn(surface: Surface, column: Int, row: Int) {
  require 0 <= column < surface.design.width, 0 <= row < surface.design.height
  claim (surface.cell(column, row) == :hole) == surface.design.is_open(column, row, surface.hand)
}

// These four are in micrometers, as drops are.
pub fn Surface.width(self) -> Size { @design.width * cell_size }
pub fn Surface.height(self) -> Size { @design.height * cell_size }

pub fn Surface.contains(self, x: Int, y: Int) -> Bool { 0 <= x < @width() and 0 <= y < @height() }

pub fn Surface.material_under(self, x: Int, y: Int) -> Material {
  @material(x / cell_size, y / cell_size)
}

// Returns the thousandths of a drop's weight that pull it down the slope.
pub fn Surface.pull(self) -> Size {
  claim result == sines[@design.slope]

  pulls[@design.slope]
}

// A table of sines in thousandths, for claims to check the code against. Each row is ten degrees.
pub const sines: [Int; 91] = [
  0, 17, 35, 52, 70, 87, 105, 122, 139, 156,
  174, 191, 208, 225, 242, 259, 276, 292, 309, 326,
  342, 358, 375, 391, 407, 423, 438, 454, 469, 485,
  500, 515, 530, 545, 559, 574, 588, 602, 616, 629,
  643, 656, 669, 682, 695, 707, 719, 731, 743, 755,
  766, 777, 788, 799, 809, 819, 829, 839, 848, 857,
  866, 875, 883, 891, 899, 906, 914, 921, 927, 934,
  940, 946, 951, 956, 961, 966, 970, 974, 978, 982,
  985, 988, 990, 993, 995, 996, 998, 999, 999, 1000,
  1000,
]

const pulls: List<Size> = List.filled_by(91, degrees => sine_in_thousandths(degrees))

fn sine_in_thousandths(degrees: Int) -> Size {
  (1000.0 * F64(degrees).to_radians().sin()).round().to_int() else panic("a sine is finite")
}

// Whether a cell's center is in a circle, which is given in micrometers.
pub spec fn is_in_circle(column: Int, row: Int, x: Int, y: Int, radius: Int) -> Bool {
  (100 * column + 50 - x) * (100 * column + 50 - x) + (100 * row + 50 - y) * (100 * row + 50 - y)
    <= radius * radius
}

// A circle is within its bounding box.
proof fn near_when_in_circle(column: Int, row: Int, x: Int, y: Int, radius: Size) {
  about is_in_circle(column, row, x, y, radius)
  claim if is_in_circle(column, row, x, y, radius) {
    (100 * column + 50 - x).abs() <= radius and (100 * row + 50 - y).abs() <= radius
  }

  legs_are_short(100 * column + 50 - x, 100 * row + 50 - y, radius)
}

proof fn legs_are_short(across: Int, down: Int, radius: Size) {
  claim if across * across + down * down <= radius * radius {
    across.abs() <= radius and down.abs() <= radius
  }
}

pub fn has_center_in(column: Int, row: Int, x: Int, y: Int, radius: Size) -> Bool {
  claim result == is_in_circle(column, row, x, y, radius)

  across = column * cell_size + cell_size / 2 - x
  down = row * cell_size + cell_size / 2 - y
  across * across + down * down <= radius * radius
}

// Returns the first of `count` columns or rows that a circle may reach, and the one after the last.
pub fn cells_near(center: Int, radius: Size, count: Side) -> (Int, Int) {
  claim 0 <= result.0 <= result.1 <= count
  claim every at in 0..count {
    result.0 <= at < result.1 or (100 * at + 50 - center).abs() > radius
  }

  first = ((center - radius) / cell_size).clamp(0, count)
  (first, ((center + radius) / cell_size + 1).clamp(first, count))
}

// Calls `visit` with the column and row of each cell whose center is in a circle.
pub fn Surface.each_cell_in(self, x: Int, y: Int, radius: Size, visit: fn(Int, Int)) {
  (top, bottom) = cells_near(y, radius, @design.height)
  (left, right) = cells_near(x, radius, @design.width)
  for row in top..bottom {
    for column in left..right {
      if has_center_in(column, row, x, y, radius) { visit(column, row) }
    }
  }
}
