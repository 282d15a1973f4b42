// The shape of a trail. The water feels a trail as whole cells, but the picture shows the path that
// the drop swept. Lengths are in micrometers.
import shading { Vec2, saturate, vec2 }
import ./drop { Drop }
import ./trails { ticks_to_dry }

pub data Circle { center: Vec2, radius: F32 }

pub fn Circle.of(drop: Drop) -> Circle {
  Circle { center: vec2(F32(drop.x), F32(drop.y)), radius: F32(drop.radius) }
}

// What a drop swept in one tick, as it moved and grew from one circle to the next.
pub data Stroke { from: Circle, to: Circle, age: F32 = 0.0 }  // The age is in ticks.

pub fn Stroke.wetness(self) -> F32 { 1.0 - @age / F32(ticks_to_dry) }

// Returns the stroke as it was a part of a tick ago, when the newest was still being made.
pub fn Stroke.earlier_by(self, part: F32) -> Stroke {
  if @age > 0.0 { return Stroke { ..self, age: @age - part } }
  to = Circle {
    center: @to.center.mix(@from.center, part),
    radius: shading.mix(@to.radius, @from.radius, part),
  }

  Stroke { ..self, to }
}

// Returns the top left and bottom right corners of a box that holds the whole stroke.
pub fn Stroke.bounds(self) -> (Vec2, Vec2) {
  reach = vec2(1.0, 1.0) * max(@from.radius, @to.radius)
  (@from.center.min(@to.center) - reach, @from.center.max(@to.center) + reach)
}

// Returns how far a point is outside the stroke, or minus how far it's inside.
fn Stroke.distance(self, point: Vec2) -> F32 {
  (path, offset, growth) =
    (@to.center - @from.center, point - @from.center, @to.radius - @from.radius)

  // `along` says which of the circles between the two reaches furthest toward the point.
  side_squared = path.length_squared() - growth * growth
  along = if side_squared <= 0.0 {
    shading.step(0.0, growth)
  } else {
    lean = path.cross(offset).abs() * growth / side_squared.sqrt()
    saturate((path.dot(offset) + lean) / path.length_squared())
  }

  (offset - path * along).length() - (@from.radius + growth * along)
}

// Of strokes that are listed newest first, returns those that may show in a circle.
pub fn showing_in(strokes: [Stroke], area: Circle) -> List<Stroke> {
  var showing = List<Stroke>()
  for stroke in strokes {
    distance = stroke.distance(area.center)
    if distance < area.radius { showing.push(stroke) }
    if distance < -area.radius { break }
  }

  showing
}

// Returns how fresh the trail is at a point, from 0 to 1. The strokes are listed newest first, and
// their edges are `softness` wide.
pub fn wetness_at(strokes: [Stroke], point: Vec2, softness: F32) -> F32 {
  var wetness: F32 = 0.0
  for stroke in strokes {
    if stroke.wetness() <= wetness { break }
    wetness = max(wetness, stroke.wetness() * saturate(0.5 - stroke.distance(point) / softness))
  }

  wetness
}
