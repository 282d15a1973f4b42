// Takes the picture of a surface, with the gutter below it. Lengths are in micrometers.
import shading { Rgb, rgb, saturate, smoothstep, vec2 }
import ./backdrop { through_surface }
import ./coatings { Coatings }
import ./image { Image, blend_cells }
import ./lens { Lens, add_reflections, refract }
import ./scenery { Scenery }
import ./surface { Surface, cell_size }
import ./world { World }

pub type Pixels = Int where 16 <= it <= 4096

pub type Camera {
  scenery: Scenery,
  coatings: Coatings,
  pixel: F32,    // The width of one.
  clear: Image,  // The surface with no water on it.
  damp: Image,   // A pane that's misted over, or a mesh whose threads are all wet.
  gutter_capacity: Int,
}

// The picture has `longer_side` pixels on its longer side. The gutter is drawn full when it holds
// `gutter_capacity`.
pub fn Camera.new(surface: Surface, longer_side: Pixels, gutter_capacity: Int) -> Camera {
  (width, height) = (surface.width(), surface.height() + surface.height() / 8)
  longer = max(width, height)
  (columns, rows) = (even(width * longer_side / longer), even(height * longer_side / longer))
  pixel = F32(longer) / F32(even(longer_side))
  (scenery, coatings) = (Scenery(), Coatings(surface.design))

  // The holes of a mesh can't mist over, so only its threads differ between these two.
  frost: F32 = if surface.design.mesh is none { 1.0 } else { 0.0 }
  clear = Image.painted(columns, rows, (x, y) => {
    behind = scenery.soft.sample(x / F32(columns), y / F32(rows)) * 0.92
    through_surface(surface, coatings, behind, x * pixel, y * pixel, pixel)
  })

  damp = Image.painted(columns, rows, (x, y) => {
    (u, v) = (x / F32(columns), y / F32(rows))
    milky = scenery.misted.sample(u, v).mix(rgb(0.78, 0.84, 0.9), 0.2)
    behind = (scenery.soft.sample(u, v) * 0.92).mix(milky, frost)
    through_surface(surface, coatings, behind, x * pixel, y * pixel, pixel, has_wet_threads: true)
  })

  Camera { scenery, coatings, pixel, clear, damp, gutter_capacity }
}

// Video encoders need both sides to be even.
fn even(pixels: Int) -> Size { max(pixels - pixels % 2, 2) }

pub fn Camera.shoot(self, state: World) -> Image {
  // Running drops are drawn last, so that their tails pass over the beads that they shed.
  lenses =
    state.drops.sorted_by(each => each.speed > 0).map(each => Lens.of(each, state.surface.pull()))
  var picture = @without_drops(state)
  picture.pixels.parallel_chunks(16 * @clear.width, (first, edit band) => {
    for each in lenses {
      @draw_drop(state.surface, each, first / @clear.width, edit band)
    }
  })

  picture
}

// Draws the part of a drop that's in a band of rows, which starts at `first_row`.
fn Camera.draw_drop(self, surface: Surface, drop: Lens, first_row: Int, edit band: [Rgb]) {
  (low, high) = drop.bounds()
  (columns, end_row) = (@clear.width, first_row + band.size / @clear.width)
  top = (low.y / @pixel - 1.0).to_int_clamped(first_row, end_row)
  bottom = (high.y / @pixel + 2.0).to_int_clamped(first_row, end_row)
  if top == bottom { return }

  left = (low.x / @pixel - 1.0).to_int_clamped(0, columns)
  right = (high.x / @pixel + 2.0).to_int_clamped(0, columns)
  pixels = drop.radius / @pixel
  behind = drop.center.over(vec2(F32(columns), F32(@clear.height)) * @pixel)
  for row in top..bottom {
    for column in left..right {
      point = vec2(F32(column) + 0.5, F32(row) + 0.5) * @pixel
      at = drop.locate(point)
      coverage = saturate((1.0 - at.length()) * pixels + 0.5)
      if coverage == 0.0 { continue }

      // What's right under the drop is magnified, and faint beside the landscape.
      view = refract(@scenery, at, behind, pixels)
      under = drop.center.mix(point, 0.6 + 0.25 * at.length_squared())
      seen =
        view.mix(through_surface(surface, @coatings, view, under.x, under.y, 2.0 * @pixel), 0.55)

      // The smallest drops fade into the haze.
      opacity = drop.opacity(at) * saturate(pixels / 3.5)
      edit pixel = band[(row - first_row) * columns + column]
      pixel = pixel.mix(add_reflections(seen, at, pixels), coverage * opacity)
    }
  }
}

fn Camera.without_drops(self, state: World) -> Image {
  // The glass clouds over with the first 30 or so nanoliters on each square millimeter.
  area = F32(state.surface.width()) * F32(state.surface.height()) / 1_000_000.0
  haze = saturate(F32(state.caught - state.evaporated) / area / 30.0)
  Image.painted(@clear.width, @clear.height, (x, y) => {
    if y * @pixel < F32(state.surface.height()) {
      @surface_color(state, haze, x, y)
    } else {
      @gutter_color(state, x * @pixel, y * @pixel)
    }
  })
}

// A trail wipes a pane clear, and makes a mesh's threads shine. Either fades as the trail dries.
fn Camera.surface_color(self, state: World, haze: F32, x: F32, y: F32) -> Rgb {
  wetness = blend_cells(
    x * @pixel / F32(cell_size),
    y * @pixel / F32(cell_size),
    state.surface.design.width,
    state.surface.design.height,
    (column, row) => F32(state.trails.wetness(column, row)) / 100.0,
    (a, b, t) => shading.mix(a, b, t),
  )
  at = y.to_int_clamped(0, @clear.height - 1) * @clear.width + x.to_int_clamped(0, @clear.width - 1)
  dampness = if state.surface.design.mesh is none {
    haze * (1.0 - wetness * wetness)
  } else {
    wetness
  }

  @clear.pixels[at].mix(@damp.pixels[at], dampness)
}

// The gutter is a steel trough with a glass front, which shows how much it has collected.
fn Camera.gutter_color(self, state: World, x: F32, y: F32) -> Rgb {
  gutter = state.surface.design.gutter
  depth = F32(state.surface.height()) / 8.0
  down = (y - F32(state.surface.height())) / depth
  inside = min(x - F32(gutter.from * cell_size), F32(gutter.to * cell_size) - x) / depth
  if inside < 0.0 { return rgb(0.03, 0.06, 0.07) * (0.5 + down) }

  // A narrow gutter has thinner walls, which leave room to see the water.
  wall = min(0.08, F32((gutter.to - gutter.from) * cell_size) / 4.0 / depth)
  if inside < wall or down > 0.92 { return rgb(0.6, 0.64, 0.66) * (1.0 - 0.4 * down) }

  empty = rgb(0.06, 0.1, 0.13) * (0.4 + 1.2 * down)
  if state.collected == 0 { return empty }
  below = down - 0.92 * (1.0 - F32(state.collected) / F32(@gutter_capacity))
  water = rgb(0.2, 0.62, 0.76).mix(rgb(0.05, 0.27, 0.45), saturate(2.0 * below))
    + rgb(0.5, 0.3, 0.2) * smoothstep(0.05, 0.0, below)
  empty.mix(water, saturate(below * depth / @pixel + 0.5))
}
