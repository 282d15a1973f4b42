// The parts of the picture that never move: the landscape, and the patches and threads before it.
// Lengths are in micrometers.
import shading { Rgb, gray, rgb, smoothstep }
import ./coatings { Coatings }
import ./hand { Hand }
import ./surface { Mesh, Surface, cell_size }

// Returns `behind`, as it looks through the surface at a point. `pixel` is a pixel's width.
pub fn through_surface(
  surface: Surface,
  coatings: Coatings,
  behind: Rgb,
  x: F32,
  y: F32,
  pixel: F32,
  has_wet_threads: Bool = false,
) -> Rgb {
  cover = coatings.at(surface.design, x, y, pixel)
  coated = cover.attract + cover.repel
  tint = rgb(0.1, 0.72, 0.8).mix(rgb(0.36, 0.2, 0.06), cover.repel / max(coated, 0.01))
  mesh = surface.design.mesh else return behind.mix(tint, 0.27 * coated)

  // Of the two threads that cross here, the one on top alternates, as in a weave.
  color = rgb(0.2, 0.22, 0.24).mix(tint, 0.7 * coated)
  hand = surface.hand.for_pattern(mesh.pitch, surface.design.width)
  (warp, weft) = (thread_near(mesh, x, hand), thread_near(mesh, y, :left))
  (under, over) = if (warp.index + weft.index) % 2 == 0 { (warp, weft) } else { (weft, warp) }
  beneath = under.drawn_on(behind, color * (0.85 - weave_shade(mesh, over)), pixel, has_wet_threads)
  over.drawn_on(beneath, color * (0.85 + weave_shade(mesh, under)), pixel, has_wet_threads)
}

// Returns how much brighter a thread is for rising over `crossed`, or darker for dipping under it.
// That fades to nothing halfway to the next crossing, where over and under change places.
fn weave_shade(mesh: Mesh, crossed: Thread) -> F32 {
  toward_halfway = crossed.offset / F32(mesh.pitch * cell_size / 2)
  0.15 * (1.0 - toward_halfway * toward_halfway)
}

// A thread, as seen from a point that's `offset` from its axis.
type Thread { index: Int, offset: F32, radius: F32 }

fn thread_near(mesh: Mesh, position: F32, hand: Hand) -> Thread {
  // A thread that's an odd number of cells wide is centered on a cell, and not between two.
  from_first = position - F32(hand.sign * (mesh.thread % 2) * cell_size / 2)
  pitch = F32(mesh.pitch * cell_size)
  index = (from_first / pitch).round()
  Thread {
    index: index.to_int() else panic("a position is finite"),
    offset: from_first - index * pitch,
    radius: F32(mesh.thread * cell_size / 2),
  }
}

fn Thread.drawn_on(self, behind: Rgb, color: Rgb, pixel: F32, is_wet: Bool) -> Rgb {
  across = @offset / @radius
  sheen = smoothstep(0.55, 0.0, (across + 0.35).abs())
  var lit = color * (1.0 - 0.6 * across * across) + rgb(0.24, 0.22, 0.19) * sheen

  // A film of water shines all across the thread, with a glint along it. The shine is nearly white,
  // so that it neither hides a coating nor passes for one.
  if is_wet {
    glint = smoothstep(0.3, 0.0, (across + 0.35).abs())
    lit = lit * 1.2 + gray(0.25 + 0.15 * glint)
  }

  behind.mix(lit, shading.saturate((@radius - @offset.abs()) / pixel + 0.5))
}
