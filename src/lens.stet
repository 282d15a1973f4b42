// How a drop looks. It's a small lens, which shows a wide view of the landscape upside down.
// Lengths are in micrometers.
import shading { Rgb, Vec2, noise, rgb, saturate, smoothstep, vec2 }
import ./drop { Drop }
import ./scenery { Scenery }

pub data Lens {
  center: Vec2,
  radius: F32,
  tail: F32,  // How far it's drawn out up the slope, in radii.
  lean: F32,  // How far the tail trails to the left, for each unit that it rises.
}

// A heavy drop sags into an egg, and a running one stretches into a tear. `pull` is the thousandths
// of its weight that act down the slope.
pub fn Lens.of(drop: Drop, pull: Int) -> Lens {
  radius = F32(drop.radius)
  sag = 0.22 * smoothstep(400.0, 1800.0, radius) * F32(pull) / 1000.0
  Lens {
    center: vec2(F32(drop.x), F32(drop.y)),
    radius,
    tail: sag + 1.1 * smoothstep(0.0, 0.25, F32(drop.speed) / radius),
    lean: F32(drop.heading) / 1500.0,
  }
}

// Returns the lens that's this far on its way to being `other`, from 0 to 1.
pub fn Lens.mix(self, other: Lens, along: F32) -> Lens {
  Lens {
    center: @center + (other.center - @center) * along,
    radius: @radius + (other.radius - @radius) * along,
    tail: @tail + (other.tail - @tail) * along,
    lean: @lean + (other.lean - @lean) * along,
  }
}

// Returns this lens at the nearest place where it's well inside a larger one, whatever that one's
// tail and wobble.
pub fn Lens.sunk_into(self, larger: Lens) -> Lens {
  (offset, room) = (@center - larger.center, 0.8 * max(larger.radius - @radius, 0.0))
  center = if offset.length() <= room {
    @center
  } else {
    larger.center + offset * (room / offset.length())
  }

  Lens { center, radius: 0.7 * min(@radius, larger.radius), tail: 0.0, lean: 0.0 }
}

// Returns the top left and bottom right corners of a box that holds the whole drop.
pub fn Lens.bounds(self) -> (Vec2, Vec2) {
  side = 1.1 + @lean.abs() * (1.0 + @tail)
  (@center - vec2(side, 1.2 + @tail) * @radius, @center + vec2(side, 1.1) * @radius)
}

// Maps a point on the surface so that the drop's outline, but for its wobble, is the unit circle.
inline fn Lens.unstretch(self, point: Vec2) -> Vec2 {
  at = (point - @center) * (1.0 / @radius)
  if at.y >= 0.0 { return at }
  rise = -at.y * (1.0 / (1.0 + @tail))
  vec2((at.x - @lean * at.y * rise) * (1.0 + 0.8 * @tail * rise * rise), -rise)
}

// Whether a point is surely more than `margin` outside the outline. This is quicker than `locate`.
pub inline fn Lens.is_clear_of(self, point: Vec2, margin: F32) -> Bool {
  reach = 1.07 * (1.0 + margin / @radius)
  @unstretch(point).length_squared() > reach * reach
}

// Maps a point on the surface so that the drop's outline is the unit circle.
pub inline fn Lens.locate(self, point: Vec2) -> Vec2 {
  at = @unstretch(point)

  // A large drop's rim snags on flaws. They're fixed to the surface, so it wobbles as it runs.
  if @radius < 400.0 { return at }
  at * (1.0 + 0.16 * smoothstep(400.0, 1500.0, @radius) * (noise(point / 1500.0) - 0.4))
}

// A tail thins out into a film, which hardly bends the light.
pub fn Lens.opacity(self, at: Vec2) -> F32 {
  1.0 - 0.85 * smoothstep(0.2, 1.0, @tail) * smoothstep(0.15, 1.0, -at.y)
}

// Returns what's seen at `at` in the unit circle. `behind` is the part of the landscape that's
// straight behind the drop, from 0 to 1, and `pixels` is the drop's radius in pixels.
pub fn refract(landscape: Scenery, at: Vec2, behind: Vec2, pixels: F32) -> Rgb {
  // Rays cross over in the drop, and bend more toward the rim, where its face is steeper.
  bend = 0.36 + 0.22 * at.length_squared()
  seen = vec2(0.5, 0.52).mix(behind, 0.3) - at * bend

  // A tiny drop has too few pixels for the detail, which would sparkle. A huge one has more than
  // the stored picture does, which would blur.
  if pixels < 6.0 { return landscape.soft.sample(seen.x, seen.y) }
  sharp = landscape.sharp.sample(seen.x, seen.y)
  if pixels < 16.0 {
    return landscape.soft.sample(seen.x, seen.y).mix(sharp, smoothstep(6.0, 16.0, pixels))
  }

  if pixels < 80.0 { return sharp }
  exact = scenery.color_at(seen.x, seen.y, min(0.9 / pixels, 0.004))
  sharp.mix(exact, smoothstep(80.0, 120.0, pixels))
}

// Adds the dark rim, where light is trapped by reflection, and the glints of the sky.
pub fn add_reflections(seen: Rgb, at: Vec2, pixels: F32) -> Rgb {
  from_center = at.length()
  rim = smoothstep(0.72, 1.02, from_center) * (0.72 - 0.2 * at.y)
  gathered = smoothstep(0.5, 0.82, from_center) * saturate(0.9 * at.y - 0.3 * at.x)
  blur = 0.04 + 0.6 / pixels
  from_glint = (at - vec2(0.3, -0.5)).times(vec2(0.75, 1.15)).length()
  glint = smoothstep(0.09 + blur, 0.09 - blur, from_glint) * saturate(pixels / 6.0)
  (seen * 1.1 + rgb(0.3, 0.28, 0.22) * gathered)
    .mix(rgb(0.02, 0.05, 0.08), rim)
    .mix(rgb(1.0, 0.98, 0.92), 0.95 * glint)
}
