// The shapes that patches are drawn with. Lengths are in cells, from the surface's top left corner.
import ./hand { Hand, hair, level_band_shift }

pub type Coordinate = Int where -10_000 <= it <= 10_000
pub type Length = Int where 1 <= it <= 10_000
pub data Point { x: Coordinate, y: Coordinate }
pub type Corners = List<Point> where it.size >= 3

pub type Shape =
  | all
  | rect(corner: Point, width: Length, height: Length)
  | disc(center: Point, radius: Length)
  | line(from: Point, to: Point, width: Length)  // It has round ends.
  | polygon(corners: Corners)
  | dots(pitch: Length, radius: Length)    // Every other row is shifted by half of the pitch.
  | stripes(pitch: Length, width: Length)  // They run down the slope.

// A shape covers a cell if it covers the cell's center. The hand decides for a center that's just
// on its edge. Lines are moved as bands are, but polygons and stripes the opposite way, which seed
// 1's numbers rest on. `columns` is the surface's width.
pub fn Shape.covers(self, column: Int, row: Int, hand: Hand, columns: Size) -> Bool {
  x = F64(column) + 0.5
  y = F64(row) + 0.5
  match self {
    :all => true
    :rect(corner, width, height) =>
      corner.x <= column < corner.x + width and corner.y <= row < corner.y + height
    :disc(center, radius) => is_within(x - F64(center.x), y - F64(center.y), F64(radius))
    :line(from, to, width) =>
      is_near_line(x - hand.hair_shift(), y - hair, from, to, F64(width) / 2.0)
    :polygon(corners) => is_in_polygon(x + hand.hair_shift(), y, corners)
    :dots(pitch, radius) => {
      // Dots are never moved. But at an odd pitch, a cell's center can be just on a dot's rim,
      // where a float's rounding decides, and not alike on both sides. Counting from the hand's
      // edge mirrors that rounding. It's far too small to see, so `distance` has no need to.
      along = F64(hand.for_pattern(pitch, columns).from_edge(column, columns)) + 0.5

      // A wide dot reaches into the rows above and below its own.
      own = row / pitch
      [own - 1, own, own + 1].any(dot_row => is_on_dot(along, y, dot_row, F64(pitch), F64(radius)))
    }
    :stripes(pitch, width) => (column - stripe_start(pitch, width, hand)).floor_mod(pitch) < width
  }
}

// The gaps between stripes are bands, with one on each multiple of the pitch.
fn stripe_start(pitch: Length, width: Length, hand: Hand) -> Int {
  gap = pitch - width
  (gap - hand.band_shift(gap)) / 2
}

fn is_within(across: F64, down: F64, radius: F64) -> Bool {
  across * across + down * down <= radius * radius
}

fn is_on_dot(x: F64, y: F64, dot_row: Int, pitch: F64, radius: F64) -> Bool {
  (across, down) = offset_from_dot(x, y, dot_row, pitch)
  is_within(across, down, radius)
}

fn offset_from_dot(x: F64, y: F64, dot_row: Int, pitch: F64) -> (F64, F64) {
  along = x / pitch - if dot_row % 2 == 0 { 0.5 } else { 0.0 }
  ((along - along.round()) * pitch, y - (F64(dot_row) + 0.5) * pitch)
}

fn is_near_line(x: F64, y: F64, from: Point, to: Point, reach: F64) -> Bool {
  (across, down) = offset_from_line(x, y, from, to)
  is_within(across, down, reach)
}

fn offset_from_line(x: F64, y: F64, from: Point, to: Point) -> (F64, F64) {
  (across, down) = (x - F64(from.x), y - F64(from.y))
  (run, rise) = (F64(to.x - from.x), F64(to.y - from.y))
  if from == to { return (across, down) }
  nearest = ((across * run + down * rise) / (run * run + rise * rise)).clamp(0.0, 1.0)
  (across - nearest * run, down - nearest * rise)
}

// A point is inside if a ray from it to the right crosses the outline an odd number of times.
fn is_in_polygon(x: F64, y: F64, corners: Corners) -> Bool {
  var is_inside = false
  for at, a in corners {
    b = corners[(at + 1) % corners.size]
    if (F64(a.y) > y) == (F64(b.y) > y) { continue }
    crossing = F64(a.x) + (y - F64(a.y)) * F64(b.x - a.x) / F64(b.y - a.y)
    if x < crossing { is_inside = not is_inside }
  }

  is_inside
}

// Returns how far a point is outside the shape as it was drawn, or minus how far it's inside. Where
// dots overlap, it may be further inside than this says.
pub fn Shape.distance(self, x: F64, y: F64, hand: Hand) -> F64 {
  match self {
    :all => -F64.infinity()
    :rect(corner, width, height) => {
      across = max(F64(corner.x) - x, x - F64(corner.x + width))
      down = max(F64(corner.y) - y, y - F64(corner.y + height))
      length(max(across, 0.0), max(down, 0.0)) + min(max(across, down), 0.0)
    }
    :disc(center, radius) => length(x - F64(center.x), y - F64(center.y)) - F64(radius)
    :line(from, to, width) => {
      // An upright or level line is pictured where its cells are.
      right = if from.x == to.x and from.y != to.y { hand.band_shift(width) } else { 0 }
      down = if from.y == to.y and from.x != to.x { level_band_shift(width) } else { 0 }
      distance_to_line(x - F64(right) / 2.0, y - F64(down) / 2.0, from, to) - F64(width) / 2.0
    }
    :polygon(corners) => {
      var nearest = F64.infinity()
      for at, corner in corners {
        nearest = min(nearest, distance_to_line(x, y, corner, corners[(at + 1) % corners.size]))
      }

      if is_in_polygon(x, y, corners) { -nearest } else { nearest }
    }
    :dots(pitch, radius) => {
      // The nearest dot is in the row above the point or the one below it.
      above = (y / F64(pitch) - 0.5).floor().to_int() else panic("a position is finite")
      min(distance_to_dot(x, y, above, F64(pitch)), distance_to_dot(x, y, above + 1, F64(pitch)))
        - F64(radius)
    }
    :stripes(pitch, width) => {
      along = (x - F64(stripe_start(pitch, width, hand)) - F64(width) / 2.0) / F64(pitch)
      (along - along.round()).abs() * F64(pitch) - F64(width) / 2.0
    }
  }
}

// Returns a shape that's the same within `reach` of a point each way, and may be quicker to
// measure.
pub fn Shape.around(self, x: Int, y: Int, reach: Int) -> Shape {
  :polygon(corners) = self else return self
  var kept = List<Point>()
  for next in corners {
    // Cutting off a corner changes only its own triangle, so it can go if that's all to one side.
    while kept.size >= 3 {
      three = [kept[kept.size - 2], kept[kept.size - 1], next]
      is_aside = three.all(each => each.x < x - reach)
        or three.all(each => each.x > x + reach)
        or three.all(each => each.y < y - reach)
        or three.all(each => each.y > y + reach)
      if not is_aside { break }
      _ = kept.pop()
    }

    kept.push(next)
  }

  :polygon(kept)
}

fn length(across: F64, down: F64) -> F64 { (across * across + down * down).sqrt() }

fn distance_to_dot(x: F64, y: F64, dot_row: Int, pitch: F64) -> F64 {
  (across, down) = offset_from_dot(x, y, dot_row, pitch)
  length(across, down)
}

fn distance_to_line(x: F64, y: F64, from: Point, to: Point) -> F64 {
  (across, down) = offset_from_line(x, y, from, to)
  length(across, down)
}
