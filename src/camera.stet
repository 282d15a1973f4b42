// Takes the picture of a surface, with the gutter below it, or a close-up of a part of that
// picture. Lengths are in micrometers.
import shading { Rgb, Vec2, rgb, saturate, smoothstep, vec2 }
import ./backdrop { Backdrop }
import ./framing { Framing, Pixels, Spot, View }
import ./gutter { Trough }
import ./image { Image }
import ./leaving { Course }
import ./lens { add_reflections, refract }
import ./scene { Figure, Hit, Scene }
import ./scenery { Scenery }
import ./stroke { Circle, Stroke }
import ./surface { Surface, cell_size }
import ./weave { Threads }

// A frame is drawn in bands of this many rows, and its trails in square tiles.
const tile_side = 16

pub type Camera {
  pub readonly framing: Framing,
  scenery: Scenery,
  backdrop: Backdrop,
  trough: Trough,

  // These three change when the camera moves.
  corner: Vec2 = vec2(0.0, 0.0),
  dry: Image = Image.empty(),  // The surface with no water on it.
  moisture: Moisture = :misted_glass(Image.empty()),
}

// The surface at its most changed by water, apart from the drops.
type Moisture = misted_glass(Image) | wet_threads(Image)

// Returns the color of the frame's pixel `at`. A trail wipes a pane clear, and makes a mesh's
// threads shine. Either fades as the trail dries.
inline fn Moisture.over(self, dry: Rgb, at: Int, haze: F32, wetness: F32) -> Rgb {
  match self {
    :misted_glass(misted) => dry.mix(misted.pixels[at], haze * (1.0 - wetness * wetness))
    :wet_threads(wet) => dry.mix(wet.pixels[at], wetness)
  }
}

// A frame has `longer_side` pixels on its longer side. The gutter is drawn full when it holds
// `gutter_capacity`.
pub fn Camera.new(
  surface: Surface,
  longer_side: Pixels,
  gutter_capacity: Int,
  view: View? = none,
  at: Spot? = none,
) -> Camera {
  var camera = Camera {
    framing: Framing(surface.design, longer_side, view),
    scenery: Scenery(),
    backdrop: Backdrop(surface),
    trough: Trough(surface.design, gutter_capacity),
  }

  camera.aim(at else Spot.center_of(surface.design))
  camera
}

pub fn Camera.aim(edit self, center: Spot) {
  start = @framing.corner(center)
  corner = vec2(F32(F64(start.x) / 1000.0), F32(F64(start.y) / 1000.0))
  if corner == @corner and @dry.width > 0 { return }
  @corner = corner
  @dry = @unmisted(:dry)

  // The holes of a mesh can't mist over, so only its threads change.
  @moisture = if @backdrop.is_mesh() {
    :wet_threads(@unmisted(:wet))
  } else {
    :misted_glass(@misted())
  }
}

// Returns the point of the picture that's at a place in the frame, which is given in pixels.
fn Camera.point_at(self, x: F32, y: F32) -> Vec2 { @corner + vec2(x, y) * @framing.pixel }

// Returns the part of the landscape that's straight behind a point, from 0 to 1.
fn Camera.straight_behind(self, point: Vec2) -> Vec2 {
  point.over(vec2(F32(@framing.across.picture / 1000), F32(@framing.down.picture / 1000)))
}

fn Camera.unmisted(self, threads: Threads) -> Image {
  Image.painted(@framing.columns, @framing.rows, (x, y) => {
    point = @point_at(x, y)
    far = @straight_behind(point)
    @backdrop.over(@scenery.soft.sample(far.x, far.y) * 0.92, point, @framing.pixel, threads)
  })
}

fn Camera.misted(self) -> Image {
  Image.painted(@framing.columns, @framing.rows, (x, y) => {
    point = @point_at(x, y)
    far = @straight_behind(point)
    behind = @scenery.misted.sample(far.x, far.y).mix(rgb(0.78, 0.84, 0.9), 0.2)
    @backdrop.over(behind, point, @framing.pixel)
  })
}

pub fn Camera.shoot(self, scene: Scene) -> Image {
  var in_view = List<(Region, read Figure)>()
  for each in scene.figures {
    region = @pixels_around(each.bounds())
    if not region.is_empty() { in_view.push((region, each)) }
  }

  // Running drops are drawn last, so that their tails pass over the beads that they shed. Going
  // by size too keeps drops that overlap from swapping places from one frame to the next.
  in_view.sort_by(((_, each)) => (each.is_running, each.lens.radius))
  var picture = @without_drops(scene)
  columns = @framing.columns
  picture.pixels.parallel_chunks(tile_side * columns, (first, edit band) => {
    (top, bottom) = (first / columns, (first + band.size) / columns)
    for (region, each) in in_view {
      if region.meets_rows(top, bottom) { @draw_drop(scene, each, region, top, edit band) }
    }
  })

  picture
}

// A rectangle of pixels, which doesn't include its right column or its bottom row.
data Region { left: Int, top: Int, right: Int, bottom: Int }

fn Region.is_empty(self) -> Bool { @left == @right or @top == @bottom }

fn Region.meets_rows(self, top: Int, bottom: Int) -> Bool { @top < bottom and top < @bottom }

fn Region.quarters(self) -> [Region; 4] {
  (across, down) = ((@left + @right) / 2, (@top + @bottom) / 2)
  [
    Region { ..self, right: across, bottom: down },
    Region { ..self, left: across, bottom: down },
    Region { ..self, right: across, top: down },
    Region { ..self, left: across, top: down },
  ]
}

// Returns the pixels that a box may touch.
fn Camera.pixels_around(self, box: (Vec2, Vec2)) -> Region {
  (low, high) = ((box.0 - @corner) / @framing.pixel, (box.1 - @corner) / @framing.pixel)
  Region {
    left: (low.x - 1.0).to_int_clamped(0, @framing.columns),
    top: (low.y - 1.0).to_int_clamped(0, @framing.rows),
    right: (high.x + 2.0).to_int_clamped(0, @framing.columns),
    bottom: (high.y + 2.0).to_int_clamped(0, @framing.rows),
  }
}

// Draws the part of a drop that's in a band of rows, which starts at `first_row`.
fn Camera.draw_drop(
  self,
  scene: Scene,
  figure: Figure,
  region: Region,
  first_row: Int,
  edit band: [Rgb],
) {
  columns = @framing.columns
  end_row = first_row + band.size / columns
  var parts = figure.parts.map(part => (@pixels_around(part.bounds()), part))
  parts.retain(((around, _)) => around.meets_rows(first_row, end_row))
  for row in max(region.top, first_row)..min(region.bottom, end_row) {
    for column in region.left..region.right {
      point = @point_at(F32(column) + 0.5, F32(row) + 0.5)
      if parts.is_empty() and figure.lens.is_clear_of(point, @framing.pixel) { continue }
      var hit = Hit.of(figure.lens, point)
      for (around, part) in parts {
        if around.left <= column < around.right { hit = hit.joined(part, point) }
      }

      if hit.depth <= -0.5 * @framing.pixel { continue }
      (color, cover) = @drop_color(hit, point)
      var opacity = cover
      if figure.course is some(course) {
        opacity *= 1.0 - @hidden_by_gutter(hit, course, point, scene.collected)
      }

      edit pixel = band[(row - first_row) * columns + column]
      pixel = pixel.mix(color, opacity)
    }
  }
}

// Returns 1 where a drop that has left can't be seen.
fn Camera.hidden_by_gutter(self, hit: Hit, course: Course, point: Vec2, collected: F32) -> F32 {
  hidden = if course == :into_gutter {
    @trough.hides_collected(point, collected, @framing.pixel)
  } else {
    @trough.hides_lost(point)
  }

  // A drop may hang in front of the gutter until it leaves, so this takes hold gradually.
  hidden * saturate(2.0 * (hit.lens.center.y - @trough.top) / hit.lens.radius)
}

// Returns the color of a drop at a point, and how much it hides what's behind.
inline fn Camera.drop_color(self, hit: Hit, point: Vec2) -> (Rgb, F32) {
  (drop, at, pixel) = (hit.lens, hit.at, @framing.pixel)
  pixels = drop.radius / pixel

  // What's right under the drop is magnified, and faint beside the landscape.
  view = refract(@scenery, at, @straight_behind(drop.center), pixels)
  under = drop.center.mix(point, 0.6 + 0.25 * at.length_squared())
  seen = view.mix(@backdrop.under_drop(view, under, pixel), 0.55)

  // The smallest drops fade into the haze.
  opacity = drop.opacity(at) * saturate(pixels / 3.5)
  (add_reflections(seen, at, pixels), saturate(hit.depth / pixel + 0.5) * opacity)
}

fn Camera.without_drops(self, scene: Scene) -> Image {
  columns = @framing.columns
  var strokes = scene.strokes.map(each => (@pixels_around(each.bounds()), each))
  strokes.retain(((around, _)) => not around.is_empty())
  var pixels = List.filled(columns * @framing.rows, shading.black)
  pixels.parallel_chunks(tile_side * columns, (first, edit band) => {
    (top, bottom) = (first / columns, (first + band.size) / columns)
    wetness = @wetness_of_band(strokes, top, bottom)
    for row in top..bottom {
      (y, start) = (@point_at(0.0, F32(row) + 0.5).y, (row - top) * columns)
      for at in start..start + columns {
        band[at] = if y < @trough.top {
          @moisture.over(@dry.pixels[first + at], first + at, scene.haze, wetness[at])
        } else {
          point = @point_at(F32(at - start) + 0.5, F32(row) + 0.5)
          @trough.color_at(point, scene.collected, @framing.pixel)
        }
      }
    }
  })

  Image { width: columns, height: @framing.rows, pixels }
}

// Returns how fresh the trail is at each pixel in a band of rows.
fn Camera.wetness_of_band(self, strokes: [(Region, Stroke)], top: Int, bottom: Int) -> List<F32> {
  var tiles = List.filled(@framing.columns.ceil_div(tile_side), List<Stroke>())
  for (around, each) in strokes {
    if not around.meets_rows(top, bottom) { continue }
    for at in around.left / tile_side..around.right.ceil_div(tile_side) { tiles[at].push(each) }
  }

  var band = List.filled((bottom - top) * @framing.columns, F32(0.0))
  for at, near in tiles {
    left = at * tile_side
    tile = Region { left, top, right: min(left + tile_side, @framing.columns), bottom }
    @wet_tile(near, tile, edit band)
  }

  band
}

// A trail is hundreds of strokes, but only a few can show in a tile that's small enough.
fn Camera.wet_tile(self, strokes: [Stroke], tile: Region, edit band: [F32]) {
  low = @point_at(F32(tile.left), F32(tile.top))
  high = @point_at(F32(tile.right), F32(tile.bottom))
  area = Circle { center: low.mix(high, 0.5), radius: (high - low).length() / 2.0 + @framing.pixel }
  showing = stroke.showing_in(strokes, area)
  if showing.is_empty() { return }
  if showing.size > 2 and tile.right - tile.left > 4 {
    for quarter in tile.quarters() { @wet_tile(showing, quarter, edit band) }
    return
  }

  softness = min(2.0 * @framing.pixel, F32(cell_size))
  for row in tile.top..tile.bottom {
    for column in tile.left..tile.right {
      point = @point_at(F32(column) + 0.5, F32(row) + 0.5)
      band[row % tile_side * @framing.columns + column] =
        stroke.wetness_at(showing, point, softness)
    }
  }
}
