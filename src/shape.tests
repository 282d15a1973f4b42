import ./helpers { point }

// Draws the top left 8 by 4 cells.
fn sketch(shape: Shape) -> Text {
  var rows = List<Text>()
  for row in 0..4 {
    rows.push(
      List
        .filled_by(8, column => if shape.covers(column, row, :left, 8) { "#" } else { "." })
        .join("")
    )
  }

  rows.join(" ")
}

expect sketch(:all) == "######## ######## ######## ########"
expect sketch(:rect(point(-1, 1), 4, 2)) == "........ ###..... ###..... ........"
expect sketch(:disc(point(4, 2), 2)) == "...##... ..####.. ..####.. ...##..."
expect sketch(:line(point(0, 0), point(4, 4), 1)) == "#....... .#...... ..#..... ...#...."
expect sketch(:line(point(2, 2), point(5, 2), 2)) == "........ .#####.. .#####.. ........"
expect sketch(:line(point(2, 2), point(2, 2), 2)) == "........ .##..... .##..... ........"

expect sketch(:polygon([point(0, 0), point(8, 0), point(0, 4)]))
  == "#######. #####... ###..... #......."

expect sketch(:dots(4, 1)) == "........ .##..##. .##..##. ........"
expect sketch(:stripes(4, 2)) == ".##..##. .##..##. .##..##. .##..##."

test "every other row of dots is shifted" {
  expect Shape.dots(4, 1).covers(0, 5, :left, 8) and not Shape.dots(4, 1).covers(2, 5, :left, 8)
}

// A stripe is centered in its pitch, and one that's wider than that leaves no gap.
expect sketch(:stripes(7, 1)) == "...#.... ...#.... ...#.... ...#...."
expect sketch(:stripes(2, 5)) == "######## ######## ######## ########"

test "dots cover what a disc on each one's center would, however wide they are" {
  (pitch, radius) = (each(4, 10), each(1, 2, 3, 5, 6, 7, 12))
  hand = each(Hand.all)
  var discs = List<Shape>()
  for row in -3..10 {
    shift = if row % 2 == 0 { pitch / 2 } else { 0 }
    for column in -3..10 {
      discs.push(:disc(point(column * pitch + shift, row * pitch + pitch / 2), radius))
    }
  }

  for row in 0..24 {
    for column in 0..24 {
      expect Shape.dots(pitch, radius).covers(column, row, hand, 24)
        == discs.any(disc => disc.covers(column, row, hand, 24))
    }
  }
}

// Without the hand, rounding would put some of the cells on their rims to one side only.
test "dots with cells' centers on their rims are mirror images for the two hands" {
  (pitch, radius) = (each(3, 5, 15), each(1, 2, 5))
  dots = Shape.dots(pitch, radius)
  for row in 0..30 {
    for column in 0..60 {
      expect dots.covers(column, row, :left, 60) == dots.covers(59 - column, row, :right, 60)
    }
  }
}

fn cells_covered(shape: Shape, columns: Int, rows: Int, hand: Hand) -> Int {
  List
    .filled_by(columns * rows, cell => shape.covers(cell % columns, cell / columns, hand, columns))
    .count(is_covered => is_covered)
}

type Width = Int where 1 <= it <= 30
type Place = Int where 30 <= it <= 60

test "every kind of band is just as wide as it's drawn" (width: Width, place: Place) {
  hand = each(Hand.all)
  (near, far) = each((-50, 700), (700, -50))
  corners = [
    point(place, near),
    point(place + width, near),
    point(place + width, far),
    point(place, far),
  ]
  upright: List<Shape> = [
    :rect(point(place, 0), width, 1),
    :line(point(place, near), point(place, far), width),
    :polygon(corners),
    :stripes(100, width),
  ]
  for shape in upright { expect cells_covered(shape, 100, 1, hand) == width }
  expect cells_covered(:line(point(near, place), point(far, place), width), 1, 100, hand) == width
}

// Cells' centers also fall just on the sides of a line whose length is a whole number.
test "a slanting line covers just its own area" (width: Width, place: Place) {
  (run, rise, length) = each((3, 4, 5), (-3, 4, 5), (4, 3, 5), (-12, 5, 13))
  (from, to) = (point(place + 70 - 40 * run, -40 * rise), point(place + 70 + 40 * run, 40 * rise))

  // Over this many rows, the pattern of cells repeats.
  expect cells_covered(:line(from, to, width), 250, rise, each(Hand.all)) == width * length
}

type Near = Int where -40 <= it <= 40

test "a polygon that's simplified around a point covers the same cells there" (
  places: List<(Near, Near)>,
) {
  polygon = Shape.polygon(
    [point(-9, 30), point(25, 3), point(1, -20)] + places.map(((x, y)) => point(x, y))
  )
  simpler = polygon.around(4, 4, 4)
  expect sketch(simpler) == sketch(polygon)
}
