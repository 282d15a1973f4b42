type Place = Int where -1500 <= it <= 1500
type Radius = Int where 0 <= it <= 1000

fn circle(numbers: (Place, Place, Radius)) -> Circle {
  (x, y, radius) = numbers
  Circle { center: vec2(F32(x), F32(y)), radius: F32(radius) }
}

test "a stroke is what a circle sweeps as it moves and grows" (
  from: (Place, Place, Radius),
  to: (Place, Place, Radius),
  x: Place,
  y: Place,
) {
  (first, last, point) = (circle(from), circle(to), vec2(F32(x), F32(y)))
  var nearest = F32.max_value()
  for step in 0..=5000 {
    along = F32(step) / 5000.0
    from_center = (point - first.center.mix(last.center, along)).length()
    nearest = min(nearest, from_center - shading.mix(first.radius, last.radius, along))
  }

  expect (Stroke { from: first, to: last }.distance(point) - nearest).abs() < 1.0
}

test "leaving out the strokes that don't show changes nothing" (
  ends: List<((Place, Place, Radius), (Place, Place, Radius))>,
  x: Place,
  y: Place,
) {
  strokes = List.filled_by(min(ends.size, 300), at => Stroke {
    from: circle(ends[at].0),
    to: circle(ends[at].1),
    age: F32(at),
  })

  showing = showing_in(strokes, circle((x, y, 300)))
  point = vec2(F32(x + each(-200, 0, 200)), F32(y + each(-200, 200)))
  expect wetness_at(showing, point, 20.0) == wetness_at(strokes, point, 20.0)
}
