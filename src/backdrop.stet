// The parts of the surface's picture that never move: its patches, and a mesh's threads. Lengths
// are in micrometers.
import shading { Rgb, Vec2, rgb }
import ./coatings { Coatings, Cover }
import ./surface { Design, Surface, cell_size }
import ./weave { Look, Threads, Weave }

pub type Backdrop {
  design: Design,
  coatings: Coatings,
  weave: Weave?,  // A pane has none.
}

pub fn Backdrop.new(surface: Surface) -> Backdrop {
  (design, hand) = (surface.design, surface.hand)
  weave = design.mesh.map(mesh => Weave(mesh, design.upright_shift(hand)))
  Backdrop { design, coatings: Coatings(design, hand), weave }
}

pub fn Backdrop.is_mesh(self) -> Bool { @weave is not none }

// Returns `behind`, as it looks through the surface at a point. `pixel` is a pixel's width.
pub inline fn Backdrop.over(
  self,
  behind: Rgb,
  point: Vec2,
  pixel: F32,
  threads: Threads = :dry,
) -> Rgb {
  // A pane's patches are sampled just once in each pixel, so very fine ones can show false bands.
  cover = if @is_mesh() and pixel > F32(cell_size) {
    @coatings.mean_over(@design, point.x, point.y, pixel)
  } else {
    @coatings.at(@design, point.x, point.y, pixel)
  }

  @drawn_on(behind, point, cover, Look { pixel, blur: pixel, threads })
}

// What's under a drop is blurred. It's faint too, and there may be thousands of drops in a pixel,
// so its patches aren't worth averaging.
pub fn Backdrop.under_drop(self, behind: Rgb, point: Vec2, pixel: F32) -> Rgb {
  look = Look { pixel, blur: 2.0 * pixel, threads: :dry }
  @drawn_on(behind, point, @coatings.at(@design, point.x, point.y, look.blur), look)
}

// Patches tint a pane faintly, and a mesh's gray threads strongly.
inline fn Backdrop.drawn_on(self, behind: Rgb, point: Vec2, cover: Cover, look: Look) -> Rgb {
  coated = cover.attract + cover.repel
  tint = rgb(0.1, 0.72, 0.8).mix(rgb(0.36, 0.2, 0.06), cover.repel / max(coated, 0.01))
  weave = @weave else return behind.mix(tint, 0.27 * coated)
  weave.drawn_on(behind, point, rgb(0.2, 0.22, 0.24).mix(tint, 0.7 * coated), look)
}
