// Draws the top left 8 by 4 cells.
fn sketch(shape: Shape) -> Text {
  var rows = List<Text>()
  for row in 0..4 {
    rows.push(
      List.filled_by(8, column => if shape.covers(column, row) { "#" } else { "." }).join("")
    )
  }

  rows.join(" ")
}

fn at(x: Coordinate, y: Coordinate) -> Point { Point { x, y } }

expect sketch(:all) == "######## ######## ######## ########"
expect sketch(:rect(at(-1, 1), 4, 2)) == "........ ###..... ###..... ........"
expect sketch(:disc(at(4, 2), 2)) == "...##... ..####.. ..####.. ...##..."
expect sketch(:line(at(0, 0), at(4, 4), 1)) == "#....... .#...... ..#..... ...#...."
expect sketch(:line(at(2, 2), at(5, 2), 2)) == "........ .#####.. .#####.. ........"
expect sketch(:line(at(2, 2), at(2, 2), 2)) == "........ .##..... .##..... ........"
expect sketch(:polygon([at(0, 0), at(8, 0), at(0, 4)])) == "#######. #####... ###..... #......."
expect sketch(:dots(4, 1)) == "........ .##..##. .##..##. ........"
expect sketch(:stripes(4, 2)) == ".##..##. .##..##. .##..##. .##..##."

test "every other row of dots is shifted" {
  expect Shape.dots(4, 1).covers(0, 5) and not Shape.dots(4, 1).covers(2, 5)
}
