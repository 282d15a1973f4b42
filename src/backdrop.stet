// The parts of the picture that never move: the landscape, and the patches and threads before it.
// Lengths are in micrometers.
import shading { Rgb, gray, rgb, smoothstep }
import ./coatings { Coatings }
import ./surface { Mesh, Surface, cell_size }

// Returns `behind`, as it looks through the surface at a point. `pixel` is a pixel's width.
pub fn through_surface(
  surface: Surface,
  coatings: Coatings,
  behind: Rgb,
  x: F32,
  y: F32,
  pixel: F32,
  has_wet_threads: Bool = false,
  is_under_drop: Bool = false,
) -> Rgb {
  // What's under a drop is blurred. It's faint too, and there may be thousands of drops in a pixel,
  // so its patches aren't worth averaging.
  spread = if is_under_drop { 2.0 * pixel } else { pixel }
  cover = if surface.design.mesh is not none and pixel > F32(cell_size) and not is_under_drop {
    coatings.mean_over(surface.design, x, y, pixel)
  } else {
    coatings.at(surface.design, x, y, spread)
  }

  coated = cover.attract + cover.repel
  tint = rgb(0.1, 0.72, 0.8).mix(rgb(0.36, 0.2, 0.06), cover.repel / max(coated, 0.01))
  mesh = surface.design.mesh else return behind.mix(tint, 0.27 * coated)

  // Threads that are too close to tell apart would show false bands, so they fade into a veil.
  color = rgb(0.2, 0.22, 0.24).mix(tint, 0.7 * coated)
  distinct = smoothstep(2.0, 3.0, F32(mesh.pitch * cell_size) / pixel)
  if distinct == 0.0 { return veiled(mesh, behind, color, has_wet_threads) }

  // It takes a few pixels across a thread to show that it's round.
  detail = smoothstep(2.0, 4.0, F32(mesh.thread * cell_size) / pixel)
  look = Look { pixel: spread, detail, is_wet: has_wet_threads }

  // Of the two threads that cross here, the one on top alternates, as in a weave.
  warp = thread_near(mesh, x, mesh.upright_shift(surface.hand, surface.design.width))
  weft = thread_near(mesh, y, mesh.level_shift())
  (under, over) = if (warp.index + weft.index) % 2 == 0 { (warp, weft) } else { (weft, warp) }
  beneath = under.drawn_on(behind, color * (0.85 - weave_shade(mesh, over)), mesh, look)
  woven = over.drawn_on(beneath, color * (0.85 + weave_shade(mesh, under)), mesh, look)
  if distinct == 1.0 { return woven }
  veiled(mesh, behind, color, has_wet_threads).mix(woven, distinct)
}

// Returns the mean color of a whole weave.
fn veiled(mesh: Mesh, behind: Rgb, color: Rgb, is_wet: Bool) -> Rgb {
  share = F32(mesh.thread) / F32(mesh.pitch)
  (covered, crossed) = (share * (2.0 - share), share * share)

  // Rising and dipping even out, except at a crossing, where only the brighter thread shows.
  shade = 0.85 + 0.15 * (1.0 - crossed / 3.0) * crossed / covered
  behind.mix(mean_light.on(color * shade, is_wet), covered)
}

// Returns how much brighter a thread is for rising over `crossed`, or darker for dipping under it.
// That fades to nothing halfway to the next crossing, where over and under change places.
fn weave_shade(mesh: Mesh, crossed: Thread) -> F32 {
  toward_halfway = crossed.offset / F32(mesh.pitch * cell_size / 2)
  0.15 * (1.0 - toward_halfway * toward_halfway)
}

// A thread, as seen from a point that's `offset` from its axis.
type Thread { index: Int, offset: F32, radius: F32 }

// `shift` is how many half cells the threads are moved along.
fn thread_near(mesh: Mesh, position: F32, shift: Int) -> Thread {
  from_first = position - F32(shift * cell_size / 2)
  pitch = F32(mesh.pitch * cell_size)
  index = (from_first / pitch).round()
  Thread {
    index: index.to_int() else panic("a position is finite"),
    offset: from_first - index * pitch,
    radius: F32(mesh.thread * cell_size / 2),
  }
}

// `detail` goes from 0, for a thread that's one flat color, to 1, for one that's fully shaded.
data Look { pixel: F32, detail: F32, is_wet: Bool }

inline fn Thread.drawn_on(self, behind: Rgb, color: Rgb, mesh: Mesh, look: Look) -> Rgb {
  shaded = behind.mix(
    Light.at(@offset / @radius).on(color, look.is_wet),
    shading.saturate((@radius - @offset.abs()) / look.pixel + 0.5),
  )
  if look.detail == 1.0 { return shaded }
  flat = behind.mix(mean_light.on(color, look.is_wet), @share_of(look.pixel, mesh))
  flat.mix(shaded, look.detail)
}

// Returns how much of a pixel's width is covered by this thread and the next. One that's thinner
// than a pixel is drawn that wide, but fainter, so that it looks the same wherever it falls.
fn Thread.share_of(self, pixel: F32, mesh: Mesh) -> F32 {
  width = max(2.0 * @radius, pixel)
  overlap = [@offset.abs(), F32(mesh.pitch * cell_size) - @offset.abs()].sum(
    distance => shading.saturate((width / 2.0 - distance) / pixel + 0.5)
  )
  overlap * 2.0 * @radius / width
}

// How a place on a round thread is lit.
data Light { body: F32, sheen: F32, glint: F32 }

// `across` runs from -1 at one side of the thread to 1 at the other.
inline fn Light.at(across: F32) -> Light {
  Light {
    body: 1.0 - 0.6 * across * across,
    sheen: smoothstep(0.55, 0.0, (across + 0.35).abs()),
    glint: smoothstep(0.3, 0.0, (across + 0.35).abs()),
  }
}

// These are the means of those, from side to side.
const mean_light = Light { body: 0.8, sheen: 0.275, glint: 0.15 }

// A film of water shines all across the thread, with a glint along it. The shine is nearly white,
// so that it neither hides a coating nor passes for one.
inline fn Light.on(self, color: Rgb, is_wet: Bool) -> Rgb {
  dry = color * @body + rgb(0.24, 0.22, 0.19) * @sheen
  if is_wet { dry * 1.2 + gray(0.25 + 0.15 * @glint) } else { dry }
}
