// Pictures in memory. Colors run from 0 to 1 as they're displayed, and aren't linear in light.
import parallel
import shading { Rgb }

pub data Image { width: Size, height: Size, pixels: List<Rgb> }

pub fn Image.empty() -> Image { Image { width: 0, height: 0, pixels: [] } }

// `paint` is given the center of each pixel, in pixels from the top left corner.
pub fn Image.painted(width: Size, height: Size, paint: pure fn(F32, F32) -> Rgb) -> Image {
  pixels =
    parallel.filled_by(width * height, at => paint(F32(at % width) + 0.5, F32(at / width) + 0.5))
  Image { width, height, pixels }
}

// Blends the four values of a grid that are nearest to a point, which is given in the grid's cells.
// The grid's edges go on forever.
inline fn blend_cells<T: Owned>(
  x: F32,
  y: F32,
  columns: Int,
  rows: Int,
  value: fn(Int, Int) -> T,
  mix: fn(T, T, F32) -> T,
) -> T {
  left = (x - 0.5).to_int_clamped(0, columns - 1)
  top = (y - 0.5).to_int_clamped(0, rows - 1)
  (right, bottom) = (min(left + 1, columns - 1), min(top + 1, rows - 1))
  across = shading.saturate(x - 0.5 - F32(left))
  mix(
    mix(value(left, top), value(right, top), across),
    mix(value(left, bottom), value(right, bottom), across),
    shading.saturate(y - 0.5 - F32(top)),
  )
}

// Returns the color at a point, where the image runs from 0 to 1 in each direction.
pub fn Image.sample(self, u: F32, v: F32) -> Rgb {
  blend_cells(
    u * F32(@width),
    v * F32(@height),
    @width,
    @height,
    (column, row) => @pixels[row * @width + column],
    (a, b, t) => a.mix(b, t),
  )
}

// Two box blurs in each direction are close enough to a lens that's out of focus.
pub fn Image.blurred(self, radius: Size) -> Image {
  @smeared(radius, 1, 0).smeared(radius, 0, 1).smeared(radius, 1, 0).smeared(radius, 0, 1)
}

fn Image.smeared(self, radius: Size, across: Int, down: Int) -> Image {
  pixels = parallel.filled_by(@pixels.size, at => {
    var total = shading.black
    for step in -radius..=radius {
      column = (at % @width + step * across).clamp(0, @width - 1)
      row = (at / @width + step * down).clamp(0, @height - 1)
      total += @pixels[row * @width + column]
    }

    total / F32(2 * radius + 1)
  })

  Image { width: @width, height: @height, pixels }
}

// Returns a binary PPM file.
pub fn Image.to_ppm(self) -> List<u8> {
  var file = concat(["P6\n{@width} {@height}\n255\n"])
  file.reserve(3 * @pixels.size)
  for pixel in @pixels {
    file.extend([to_byte(pixel.r), to_byte(pixel.g), to_byte(pixel.b)])
  }

  file
}

fn to_byte(level: F32) -> u8 { u8((level * 255.0 + 0.5).to_int_clamped(0, 255)) }
