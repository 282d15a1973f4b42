import shading { vec2 }
import ./surface { Gutter, Side }

type GutterWidth = Int where 1 <= it <= 30

test "every gutter has a wall at each end, and is open for at least its middle half" (
  height: Side,
  width: GutterWidth,
) {
  design = Design { width: 40, height, slope: 90, gutter: Gutter { from: 5, to: 5 + width } }
  halfway_down = F32(height * 100) * (1.0 + 1.0 / 16.0)
  (micrometers_in, is_steel) = each(
    (1, true),
    (26 * width, false),
    (50 * width, false),
    (74 * width, false),
    (100 * width - 1, true),
  )
  point = vec2(F32(500 + micrometers_in), halfway_down)
  color = Trough(design, capacity: 1).color_at(point, collected: 0.0, pixel: 1.0)
  expect (color.r > 0.3) == is_steel
}
