// All that a camera can see at one moment, wherever it's aimed. Lengths are in micrometers.
import shading { Vec2, mix, saturate }
import ./drop { Drop }
import ./leaving { Course }
import ./lens { Lens }
import ./stroke { Stroke }

// A drop, as it's to be drawn.
pub data Figure {
  id: Int,
  lens: Lens,
  is_running: Bool,
  course: Course? = none,  // Only a drop that has left the surface has one.
  parts: List<Part> = [],  // Between two ticks, these flow into it. The largest is first.
}

// `neck` is how far the water reaches across a gap, from this part to the rest of its drop.
pub data Part { lens: Lens, neck: F32 }

pub fn Part.bounds(self) -> (Vec2, Vec2) { Lens { ..@lens, radius: @lens.radius + @neck }.bounds() }

pub fn Figure.of(drop: Drop, pull: Int, course: Course? = none) -> Figure {
  Figure { id: drop.id, lens: Lens.of(drop, pull), is_running: drop.speed > 0, course }
}

// Returns the top left and bottom right corners of a box that holds the whole figure.
pub fn Figure.bounds(self) -> (Vec2, Vec2) {
  var box = @lens.bounds()
  for part in @parts {
    (low, high) = part.bounds()
    box = (box.0.min(low), box.1.max(high))
  }

  box
}

// How a point lies in a figure. The lens is a blend of those that are near it.
pub data Hit { lens: Lens, at: Vec2, depth: F32 }  // The depth is below 0 outside the outline.

pub inline fn Hit.of(lens: Lens, point: Vec2) -> Hit {
  at = lens.locate(point)
  Hit { lens, at, depth: (1.0 - at.length()) * lens.radius }
}

// Adds a part, so that the two have one outline, with no crease where they meet.
pub fn Hit.joined(self, part: Part, point: Vec2) -> Hit {
  other = Hit.of(part.lens, point)
  share = saturate(0.5 + 0.5 * (other.depth - @depth) / part.neck)
  Hit {
    lens: @lens.mix(other.lens, share),
    at: @at.mix(other.at, share),
    depth: mix(@depth, other.depth, share) + part.neck * share * (1.0 - share),
  }
}

pub data Scene {
  figures: List<Figure>,
  strokes: List<Stroke>,  // The newest is first.
  haze: F32,              // How far a pane has misted over, from 0 to 1.
  collected: F32,
}
