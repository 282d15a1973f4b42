// The picture of a mesh's threads. Lengths are in micrometers.
import shading { Rgb, Vec2, gray, rgb, smoothstep, vec2 }
import ./surface { Mesh, cell_size }

pub type Threads = dry | wet

// `pixel` is a pixel's width, and `blur` is that of a thread's soft edge.
pub data Look { pixel: F32, blur: F32, threads: Threads }

pub type Weave {
  pitch: F32,
  radius: F32,  // That of a thread.
  share: F32,   // How much of the pitch a thread covers.

  // Where the first upright thread's axis crosses the first level one's.
  origin: Vec2,
}

// The upright threads are moved `upright_shift` half cells to the right.
pub fn Weave.new(mesh: Mesh, upright_shift: Int) -> Weave {
  half_cell = F32(cell_size / 2)
  Weave {
    pitch: F32(mesh.pitch * cell_size),
    radius: F32(mesh.thread) * half_cell,
    share: F32(mesh.thread) / F32(mesh.pitch),
    origin: vec2(F32(upright_shift), F32(mesh.level_shift())) * half_cell,
  }
}

// Returns `behind`, as it looks at a point through threads of this color.
pub inline fn Weave.drawn_on(self, behind: Rgb, point: Vec2, color: Rgb, look: Look) -> Rgb {
  // Threads that are too close to tell apart would show false bands, so they fade into a veil.
  distinct = smoothstep(2.0, 3.0, @pitch / look.pixel)
  if distinct == 0.0 { return @veiled(behind, color, look.threads) }
  woven = @woven(behind, point, color, look)
  if distinct == 1.0 { woven } else { @veiled(behind, color, look.threads).mix(woven, distinct) }
}

// Returns the mean color of the whole weave.
fn Weave.veiled(self, behind: Rgb, color: Rgb, threads: Threads) -> Rgb {
  (covered, crossed) = (@share * (2.0 - @share), @share * @share)

  // Rising and dipping even out, except at a crossing, where only the brighter thread shows.
  shade = 0.85 + 0.15 * (1.0 - crossed / 3.0) * crossed / covered
  behind.mix(mean_light.on(color * shade, threads), covered)
}

// Of the two threads that cross near a point, the one on top alternates.
inline fn Weave.woven(self, behind: Rgb, point: Vec2, color: Rgb, look: Look) -> Rgb {
  (warp, weft) = (@thread_near(point.x - @origin.x), @thread_near(point.y - @origin.y))
  (under, over) = if (warp.index + weft.index) % 2 == 0 { (warp, weft) } else { (weft, warp) }
  beneath = @thread_on(behind, under, color * (0.85 - @shade_from(over)), look)
  @thread_on(beneath, over, color * (0.85 + @shade_from(under)), look)
}

// A thread, as seen from a point that's `offset` from its axis.
type Thread { index: Int, offset: F32 }

fn Weave.thread_near(self, from_first: F32) -> Thread {
  index = (from_first / @pitch).round()
  Thread {
    index: index.to_int() else panic("a position is finite"),
    offset: from_first - index * @pitch,
  }
}

// Returns how much brighter a thread is for rising over `crossed`, or darker for dipping under it.
// That fades to nothing halfway to the next crossing, where over and under change places.
fn Weave.shade_from(self, crossed: Thread) -> F32 {
  toward_halfway = crossed.offset / (@pitch / 2.0)
  0.15 * (1.0 - toward_halfway * toward_halfway)
}

inline fn Weave.thread_on(self, behind: Rgb, thread: Thread, color: Rgb, look: Look) -> Rgb {
  shaded = behind.mix(
    Light.at(thread.offset / @radius).on(color, look.threads),
    shading.saturate((@radius - thread.offset.abs()) / look.blur + 0.5),
  )

  // It takes a few pixels across a thread to show that it's round. With fewer, it's one flat color.
  detail = smoothstep(2.0, 4.0, 2.0 * @radius / look.pixel)
  if detail == 1.0 { return shaded }
  flat = behind.mix(mean_light.on(color, look.threads), @share_of_pixel(thread, look.blur))
  flat.mix(shaded, detail)
}

// Returns how much of a pixel's width is covered by this thread and the next. One that's thinner
// than a pixel is drawn that wide, but fainter, so that it looks the same wherever it falls.
fn Weave.share_of_pixel(self, thread: Thread, pixel: F32) -> F32 {
  width = max(2.0 * @radius, pixel)
  overlap = [thread.offset.abs(), @pitch - thread.offset.abs()].sum(
    distance => shading.saturate((width / 2.0 - distance) / pixel + 0.5)
  )
  overlap * 2.0 * @radius / width
}

// How a place on a round thread is lit.
data Light { body: F32, sheen: F32, glint: F32 }

// `across` runs from -1 at one side of the thread to 1 at the other.
inline fn Light.at(across: F32) -> Light {
  Light {
    body: 1.0 - 0.6 * across * across,
    sheen: smoothstep(0.55, 0.0, (across + 0.35).abs()),
    glint: smoothstep(0.3, 0.0, (across + 0.35).abs()),
  }
}

// These are the means of those, from side to side.
const mean_light = Light { body: 0.8, sheen: 0.275, glint: 0.15 }

// A film of water shines all across the thread, with a glint along it. The shine is nearly white,
// so that it neither hides a coating nor passes for one.
inline fn Light.on(self, color: Rgb, threads: Threads) -> Rgb {
  dry = color * @body + rgb(0.24, 0.22, 0.19) * @sheen
  if threads == :wet { dry * 1.2 + gray(0.25 + 0.15 * @glint) } else { dry }
}
