// The landscape behind the surface: sunrise over wooded ridges, with fog in the valleys.
import shading { Rgb, noise, rgb, smoothstep, vec2 }
import ./image { Image }

pub data Scenery {
  sharp: Image,   // What a drop shows, unless it's seen from very close.
  soft: Image,    // What clear glass shows, since the camera is focused on the drops.
  misted: Image,  // What misted glass shows.
}

pub fn Scenery.new() -> Scenery {
  sharp = Image.painted(384, 384, (x, y) => color_at(x / 384.0, y / 384.0, 0.004))
  soft = sharp.blurred(3)
  misted = soft.blurred(8)
  Scenery { sharp, soft, misted }
}

// The landscape runs from 0 to 1 each way, and goes on beyond. `softness` is the width of its
// edges.
pub fn color_at(u: F32, v: F32, softness: F32) -> Rgb {
  // This goes from front to back, so that it can stop at what hides the rest.
  var color = shading.black, showing: F32 = 1.0
  for ridge in reverse 0..5 {
    nearness = F32(ridge) / 4.0
    if v < 0.36 + 0.4 * nearness - 0.12 * nearness * nearness { continue }  // It's never this high.
    depth = v - ridge_top(u, ridge, nearness)
    land = rgb(0.52, 0.4, 0.5).mix(rgb(0.01, 0.09, 0.1), nearness.sqrt())
    fog = rgb(0.98, 0.74, 0.58).mix(rgb(0.1, 0.3, 0.33), nearness.sqrt())
    cover = smoothstep(0.002 - softness / 2.0, 0.002 + softness / 2.0, depth)
    color += land.mix(fog, smoothstep(0.01, 0.17, depth)) * (showing * cover)
    showing *= 1.0 - cover
    if showing == 0.0 { return color }
  }

  color + sky(u, v) * showing
}

fn sky(u: F32, v: F32) -> Rgb {
  clear = rgb(0.1, 0.3, 0.58)
    .mix(rgb(0.52, 0.7, 0.84), smoothstep(-0.05, 0.27, v))
    .mix(rgb(1.0, 0.72, 0.42), smoothstep(0.18, 0.46, v))
  cloud = smoothstep(0.5, 0.78, rough(u * 3.5, v * 13.0))
  from_sun = vec2(u - 0.66, v - 0.37).length()
  clear
    .mix(rgb(1.0, 0.84, 0.76), 0.75 * cloud)
    .mix(rgb(1.0, 0.9, 0.6), (-from_sun * 7.0).exp())
    .mix(rgb(1.2, 1.15, 0.95), smoothstep(0.052, 0.044, from_sun))
}

fn ridge_top(u: F32, ridge: Int, nearness: F32) -> F32 {
  hills = 0.46 + 0.4 * nearness + 0.2 * (rough(u * 3.0, F32(ridge) * 7.3) - 0.5)
  if ridge < 2 { return hills }

  // Each fir is a triangle of its own height.
  along = u * (62.0 - 44.0 * nearness)
  height = 0.3 + shading.random(along.floor().to_int_clamped(-99, 99) + 100 * ridge)
  hills - 0.09 * nearness * nearness * height * (1.0 - (2.0 * shading.fract(along) - 1.0).abs())
}

// Noise from 0 to 1, with detail at three sizes.
fn rough(x: F32, y: F32) -> F32 {
  at = vec2(x, y)
  0.6 * noise(at) + 0.28 * noise(at * 2.3) + 0.12 * noise(at * 5.1)
}

test "the sky is brighter than the land, so that a drop's upside-down view is easy to see" {
  scenery = Scenery()
  expect scenery.sharp.sample(0.5, 0.25).g > scenery.sharp.sample(0.5, 0.9).g + 0.3
}
