// How a drop carries on in the pictures, once it has run over an edge and been counted. Lengths are
// in micrometers.
import ./drop { Drop, are_apart }
import ./gutter
import ./lens { Lens }
import ./surface { Surface, cell_size }
import ./world { Departure }

// The two numbers are the way straight out from the edge that it crossed.
pub table Course | right: Int | down: Int {
  over_left      | -1         | 0
  over_right     | 1          | 0
  into_gutter    | 0          | 1
  past_gutter    | 0          | 1
}

pub data Leaver { drop: Drop, course: Course }

// Returns a drop at the end of the tick in which it left. It keeps clear of `others`.
pub fn Leaver.of(surface: Surface, departure: Departure, others: [Drop]) -> Leaver {
  course: Course = if departure.is_collected {
    :into_gutter
  } else if departure.to.x < 0 {
    :over_left
  } else if departure.to.x >= surface.width() {
    :over_right
  } else {
    :past_gutter
  }

  var wanted = departure.to
  wanted.y = departure.from.y + wanted.speed
  Leaver { drop: give_way(departure.from, wanted, course, others), course }
}

// Returns the drop a tick later. Nothing grips it now, so it speeds up.
pub fn Leaver.moved_on(self, surface: Surface, others: [Drop]) -> Leaver {
  var wanted = @drop
  wanted.speed += @drop.radius / 20
  wanted.y += wanted.speed
  if @course.down == 0 {
    wanted.heading = (@drop.heading + 200 * @course.right).clamp(-1200, 1200)
    wanted.x += wanted.speed * wanted.heading / 1000
  } else {
    wanted.heading = @drop.heading * 3 / 4
    wanted.x += (@lane(surface) - @drop.x).clamp(-wanted.speed / 2, wanted.speed / 2)
  }

  Leaver { drop: give_way(@drop, wanted, @course, others), course: @course }
}

// Returns the nearest x where a falling drop is all inside the gutter, or all outside it.
fn Leaver.lane(self, surface: Surface) -> Int {
  (from, to) = (surface.design.gutter.from * cell_size, surface.design.gutter.to * cell_size)
  if @course == :into_gutter {
    margin = min(@drop.radius, (to - from) / 2)
    @drop.x.clamp(from + margin, to - margin)
  } else if 2 * @drop.x < from + to {
    min(@drop.x, from - @drop.radius)
  } else {
    max(@drop.x, to + @drop.radius)
  }
}

// A drop that has left can't merge, so it mustn't be seen to touch another. It turns toward the way
// straight out, as little as it can, and hurries on if that isn't enough.
fn give_way(from: Drop, wanted: Drop, course: Course, others: [Drop]) -> Drop {
  claim every other in others { are_apart(other, result) }
  claim result.id == wanted.id and result.radius == wanted.radius

  stride = ((wanted.x - from.x).pow(2) + (wanted.y - from.y).pow(2)).isqrt()
  (out_x, out_y) = (from.x + course.right * stride, from.y + course.down * stride)
  var moved = wanted, eighths = 0
  while others.any(other => other.touches(moved)) {
    eighths += 1
    hurry = max(eighths - 8, 0) * wanted.radius / 16
    moved.x = wanted.x + (out_x - wanted.x) * min(eighths, 8) / 8 + course.right * hurry
    moved.y = wanted.y + (out_y - wanted.y) * min(eighths, 8) / 8 + course.down * hurry
  }

  moved
}

pub fn Leaver.is_in_sight(self, surface: Surface) -> Bool {
  (low, high) = Lens.of(@drop, surface.pull()).bounds()
  high.x > 0.0 and low.x < F32(surface.width()) and low.y < F32(gutter.strip_bottom(surface.design))
}

// Whether a drop on the surface could touch one of this radius that has left.
pub fn is_near_an_edge(surface: Surface, drop: Drop, radius: Int) -> Bool {
  min(min(drop.x, surface.width() - drop.x), surface.height() - drop.y) <= drop.radius + radius
}
