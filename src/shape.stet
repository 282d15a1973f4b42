// The shapes that patches are drawn with. Lengths are in cells, from the surface's top left corner.

pub type Coordinate = Int where -10_000 <= it <= 10_000
pub type Length = Int where 1 <= it <= 10_000
pub data Point { x: Coordinate, y: Coordinate }
pub type Corners = List<Point> where it.size >= 3

pub type Shape =
  | all
  | rect(corner: Point, width: Length, height: Length)
  | disc(center: Point, radius: Length)
  | line(from: Point, to: Point, width: Length)  // It has round ends.
  | polygon(corners: Corners)
  | dots(pitch: Length, radius: Length)    // Every other row is shifted by half of the pitch.
  | stripes(pitch: Length, width: Length)  // They run down the slope.

// Both sides of a line can pass just through cells' centers. This shifts the line right and down by
// a hair, so that only one side counts, and it's no wider than it was drawn.
const nudge = 1e-9

// A shape covers a cell if it covers the cell's center.
pub fn Shape.covers(self, column: Int, row: Int) -> Bool {
  x = F64(column) + 0.5
  y = F64(row) + 0.5
  match self {
    :all => true
    :rect(corner, width, height) =>
      corner.x <= column < corner.x + width and corner.y <= row < corner.y + height
    :disc(center, radius) => is_within(x - F64(center.x), y - F64(center.y), F64(radius))
    :line(from, to, width) => is_near_line(x - nudge, y - nudge, from, to, F64(width) / 2.0)
    :polygon(corners) => is_in_polygon(x, y, corners)
    :dots(pitch, radius) => {
      // A wide dot reaches into the rows above and below its own.
      own = row / pitch
      [own - 1, own, own + 1].any(dot_row => is_on_dot(x, y, dot_row, F64(pitch), F64(radius)))
    }
    :stripes(pitch, width) => (column - (pitch - width) / 2).floor_mod(pitch) < width
  }
}

fn is_within(across: F64, down: F64, radius: F64) -> Bool {
  across * across + down * down <= radius * radius
}

fn is_on_dot(x: F64, y: F64, dot_row: Int, pitch: F64, radius: F64) -> Bool {
  along = x / pitch - if dot_row % 2 == 0 { 0.5 } else { 0.0 }
  is_within((along - along.round()) * pitch, y - (F64(dot_row) + 0.5) * pitch, radius)
}

fn is_near_line(x: F64, y: F64, from: Point, to: Point, reach: F64) -> Bool {
  (across, down) = (x - F64(from.x), y - F64(from.y))
  (run, rise) = (F64(to.x - from.x), F64(to.y - from.y))
  if from == to { return is_within(across, down, reach) }
  nearest = ((across * run + down * rise) / (run * run + rise * rise)).clamp(0.0, 1.0)
  is_within(across - nearest * run, down - nearest * rise, reach)
}

// A point is inside if a ray from it to the right crosses the outline an odd number of times.
fn is_in_polygon(x: F64, y: F64, corners: Corners) -> Bool {
  var is_inside = false
  for at, a in corners {
    b = corners[(at + 1) % corners.size]
    if (F64(a.y) > y) == (F64(b.y) > y) { continue }
    crossing = F64(a.x) + (y - F64(a.y)) * F64(b.x - a.x) / F64(b.y - a.y)
    if x < crossing { is_inside = not is_inside }
  }

  is_inside
}
