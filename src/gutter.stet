// The gutter's picture, in a strip below the surface. It's a steel trough with a glass front, which
// shows how much it has collected. Lengths are in micrometers.
import shading { Rgb, Vec2, rgb, saturate, smoothstep }
import ./surface { Design, cell_size }

// The surface is this many times as tall as the strip.
const strips_in_height = 8

// These are shares of the strip's depth. The floor is as thick as a wall.
const wall_share: F32 = 0.08
const above_floor: F32 = 1.0 - wall_share

// Returns where the strip ends, and the picture with it, to a whole micrometer.
pub fn strip_bottom(design: Design) -> Int {
  top = design.height * cell_size
  top + top / strips_in_height
}

pub type Trough {
  left: F32,
  right: F32,
  pub readonly top: F32,
  depth: F32,
  wall: F32,
  capacity: F32,  // In nanoliters.
}

// It's drawn full when it holds `capacity`.
pub fn Trough.new(design: Design, capacity: Int) -> Trough {
  (left, right) = (design.gutter.from * cell_size, design.gutter.to * cell_size)
  top = F32(design.height * cell_size)
  depth = top / F32(strips_in_height)

  // A narrow gutter has thinner walls, which leave room to see the water.
  wall = min(wall_share * depth, F32(right - left) / 4.0)
  Trough { left: F32(left), right: F32(right), top, depth, wall, capacity: F32(capacity) }
}

// Returns the color of a point in the strip. `pixel` is a pixel's width.
pub fn Trough.color_at(self, point: Vec2, collected: F32, pixel: F32) -> Rgb {
  down = (point.y - @top) / @depth
  inside = @inside(point.x) / @depth
  if inside < 0.0 { return rgb(0.03, 0.06, 0.07) * (0.5 + down) }

  is_steel = inside < @wall / @depth or down > above_floor
  if is_steel { return rgb(0.6, 0.64, 0.66) * (1.0 - 0.4 * down) }

  empty = rgb(0.06, 0.1, 0.13) * (0.4 + 1.2 * down)
  if collected == 0.0 { return empty }
  below = (point.y - @waterline(collected)) / @depth
  water = rgb(0.2, 0.62, 0.76).mix(rgb(0.05, 0.27, 0.45), saturate(2.0 * below))
    + rgb(0.5, 0.3, 0.2) * smoothstep(0.05, 0.0, below)
  empty.mix(water, saturate(below * @depth / pixel + 0.5))
}

// Returns 1 where a collected drop can't be seen. It shows between the walls, until it meets the
// water.
pub fn Trough.hides_collected(self, point: Vec2, collected: F32, pixel: F32) -> F32 {
  if point.y < @top { return 0.0 }
  if @inside(point.x) < @wall { return 1.0 }
  saturate((point.y - @waterline(collected)) / pixel + 0.5)
}

// Returns 1 where a lost drop can't be seen. It falls behind the trough.
pub fn Trough.hides_lost(self, point: Vec2) -> F32 {
  if point.y < @top { 0.0 } else { shading.step(0.0, @inside(point.x)) }
}

// Returns how far x is from the nearer end, which is below 0 outside the trough.
fn Trough.inside(self, x: F32) -> F32 { min(x - @left, @right - x) }

fn Trough.waterline(self, collected: F32) -> F32 {
  @top * (1.0 + above_floor / F32(strips_in_height) * (1.0 - collected / @capacity))
}
