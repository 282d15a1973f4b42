// Draws the top left 8 by 4 cells.
fn sketch(shape: Shape) -> Text {
  var rows = List<Text>()
  for row in 0..4 {
    rows.push(
      List.filled_by(8, column => if shape.covers(column, row) { "#" } else { "." }).join("")
    )
  }

  rows.join(" ")
}

fn at(x: Coordinate, y: Coordinate) -> Point { Point { x, y } }

expect sketch(:all) == "######## ######## ######## ########"
expect sketch(:rect(at(-1, 1), 4, 2)) == "........ ###..... ###..... ........"
expect sketch(:disc(at(4, 2), 2)) == "...##... ..####.. ..####.. ...##..."
expect sketch(:line(at(0, 0), at(4, 4), 1)) == "#....... .#...... ..#..... ...#...."
expect sketch(:line(at(2, 2), at(5, 2), 2)) == "........ .#####.. .#####.. ........"
expect sketch(:line(at(2, 2), at(2, 2), 2)) == "........ .##..... .##..... ........"
expect sketch(:polygon([at(0, 0), at(8, 0), at(0, 4)])) == "#######. #####... ###..... #......."
expect sketch(:dots(4, 1)) == "........ .##..##. .##..##. ........"
expect sketch(:stripes(4, 2)) == ".##..##. .##..##. .##..##. .##..##."

test "every other row of dots is shifted" {
  expect Shape.dots(4, 1).covers(0, 5) and not Shape.dots(4, 1).covers(2, 5)
}

// A stripe is centered in its pitch, and one that's wider than that leaves no gap.
expect sketch(:stripes(7, 1)) == "...#.... ...#.... ...#.... ...#...."
expect sketch(:stripes(2, 5)) == "######## ######## ######## ########"

test "dots cover what a disc on each one's center would, however wide they are" {
  (pitch, radius) = (each(4, 10), each(1, 2, 3, 5, 6, 7, 12))
  var discs = List<Shape>()
  for row in -3..10 {
    shift = if row % 2 == 0 { pitch / 2 } else { 0 }
    for column in -3..10 {
      discs.push(:disc(at(column * pitch + shift, row * pitch + pitch / 2), radius))
    }
  }

  for row in 0..24 {
    for column in 0..24 {
      expect Shape.dots(pitch, radius).covers(column, row)
        == discs.any(disc => disc.covers(column, row))
    }
  }
}
