// Pictures in memory. Colors run from 0 to 1 as they're displayed, and aren't linear in light.
import parallel
import shading { Rgb }

pub data Image { width: Size, height: Size, pixels: List<Rgb> }

pub fn Image.empty() -> Image { Image { width: 0, height: 0, pixels: [] } }

// `paint` is given the center of each pixel, in pixels from the top left corner.
pub fn Image.painted(width: Size, height: Size, paint: pure fn(F32, F32) -> Rgb) -> Image {
  pixels =
    parallel.filled_by(width * height, at => paint(F32(at % width) + 0.5, F32(at / width) + 0.5))
  Image { width, height, pixels }
}

// Returns the color at a point, where the image runs from 0 to 1 in each direction. It's a blend of
// the four nearest pixels, and the image's edges go on forever.
pub fn Image.sample(self, u: F32, v: F32) -> Rgb {
  (x, y) = (u * F32(@width) - 0.5, v * F32(@height) - 0.5)
  (left, top) = (x.to_int_clamped(0, @width - 1), y.to_int_clamped(0, @height - 1))
  (right, bottom) = (min(left + 1, @width - 1), min(top + 1, @height - 1))
  (across, down) = (shading.saturate(x - F32(left)), shading.saturate(y - F32(top)))
  upper = @pixels[top * @width + left].mix(@pixels[top * @width + right], across)
  lower = @pixels[bottom * @width + left].mix(@pixels[bottom * @width + right], across)
  upper.mix(lower, down)
}

// Two box blurs in each direction are close enough to a lens that's out of focus.
pub fn Image.blurred(self, radius: Size) -> Image {
  @smeared(radius, 1, 0).smeared(radius, 0, 1).smeared(radius, 1, 0).smeared(radius, 0, 1)
}

fn Image.smeared(self, radius: Size, across: Int, down: Int) -> Image {
  pixels = parallel.filled_by(@pixels.size, at => {
    var total = shading.black
    for step in -radius..=radius {
      column = (at % @width + step * across).clamp(0, @width - 1)
      row = (at / @width + step * down).clamp(0, @height - 1)
      total += @pixels[row * @width + column]
    }

    total / F32(2 * radius + 1)
  })

  Image { width: @width, height: @height, pixels }
}

// Returns a binary PPM file.
pub fn Image.to_ppm(self) -> List<u8> {
  var file = concat(["P6\n{@width} {@height}\n255\n"])
  file.reserve(3 * @pixels.size)
  for pixel in @pixels {
    file.extend([to_byte(pixel.r), to_byte(pixel.g), to_byte(pixel.b)])
  }

  file
}

fn to_byte(level: F32) -> u8 { u8((level * 255.0 + 0.5).to_int_clamped(0, 255)) }
