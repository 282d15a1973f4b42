// Which part of the picture a frame shows. The picture is the surface and the gutter's strip below
// it. Lengths here are in nanometers, since a close-up's pixel can be under a micrometer.
import ./gutter
import ./surface { Design }

pub type Pixels = Int where 16 <= it <= 4096

type Tenths = Decimal(1)
type Millionths = Decimal(6)

const nanometers_in_a_cell = 100_000

// The size of a close-up, in tenths of a millimeter, which are cells.
pub data View { width: Int, height: Int } where width >= 10, height >= 10

pub View is Shown {
  fn text(self) -> Text { "{Tenths.units(@width)}x{Tenths.units(@height)}" }
}

pub View is FromText {
  misfit = "must be WIDTHxHEIGHT, each at least 1 mm and to one decimal place"

  fn read(text: Str) -> View? {
    (across, down) = text.cut('x')
    (width, height) = ((try Tenths.read(across)).units, (try Tenths.read(try down)).units)
    if width >= 10 and height >= 10 { View { width, height } } else { none }
  }
}

// A place, from the picture's top left corner.
pub data Spot { x: Int, y: Int }

pub Spot is Shown {
  fn text(self) -> Text { "{Millionths.units(@x)},{Millionths.units(@y)}" }
}

pub Spot is FromText {
  misfit = "must be X,Y in millimeters"

  fn read(text: Str) -> Spot? {
    (x, y) = text.cut(',')
    Spot { x: (try Millionths.read(x)).units, y: (try Millionths.read(try y)).units }
  }
}

pub fn picture_size(design: Design) -> (Int, Int) {
  (design.width * nanometers_in_a_cell, gutter.strip_bottom(design) * 1000)
}

pub fn View.fits(self, design: Design) -> Bool {
  (width, height) = picture_size(design)
  @width <= width / nanometers_in_a_cell and @height <= height / nanometers_in_a_cell
}

pub fn Spot.is_in_picture(self, design: Design) -> Bool {
  (width, height) = picture_size(design)
  0 <= @x <= width and 0 <= @y <= height
}

pub fn Spot.center_of(design: Design) -> Spot {
  Spot { x: design.width * nanometers_in_a_cell / 2, y: design.height * nanometers_in_a_cell / 2 }
}

// The lengths in one direction. The frame's may not quite be the view's, as its pixels are rounded.
pub data Extent { picture: Size, view: Size, frame: Size } where view <= picture

// Returns the nearest center that keeps the view inside the picture.
pub fn Extent.slid_inside(self, center: Int) -> Int {
  claim 0 <= result - @view / 2 and result - @view / 2 + @view <= @picture

  // It only slides if it has to, and then stops just at the edge.
  claim result == center
    or (result > center and result - @view / 2 == 0)
    or (result < center and result - @view / 2 + @view == @picture)

  center.clamp(@view / 2, @picture - @view + @view / 2)
}

// Returns the nearest center that has `subject` in the middle half of the frame, as far as the
// picture's edges allow.
pub fn Extent.keeping_in_middle(self, center: Int, subject: Int) -> Int {
  claim 0 <= result - @view / 2 and result - @view / 2 + @view <= @picture
  claim 4 * (result - subject) <= @frame or result - @view / 2 == 0
  claim 4 * (subject - result) <= @frame or result - @view / 2 + @view == @picture

  @slid_inside(center.clamp(subject - @frame / 4, subject + @frame / 4))
}

// Returns where the frame starts. A view of the whole picture matches an ordinary film.
fn Extent.start(self, center: Int) -> Int {
  if @view == @picture { 0 } else { @slid_inside(center) - @frame / 2 }
}

pub data Framing {
  columns: Size,
  rows: Size,
  pixel: F32,  // The width of one, in micrometers.
  across: Extent,
  down: Extent,
}

// Without a view, a frame shows the whole picture.
pub fn Framing.new(design: Design, longer_side: Pixels, view: View?) -> Framing {
  require if view is some(close) { close.fits(design) }

  (picture_width, picture_height) = picture_size(design)
  (width, height) = if view is some(close) {
    (close.width * nanometers_in_a_cell, close.height * nanometers_in_a_cell)
  } else {
    (picture_width, picture_height)
  }

  longer = max(width, height)
  (columns, rows) = (even(width * longer_side / longer), even(height * longer_side / longer))
  pixels = even(longer_side)
  Framing {
    columns,
    rows,
    pixel: F32(longer / 1000) / F32(pixels),
    across: Extent { picture: picture_width, view: width, frame: columns * longer / pixels },
    down: Extent { picture: picture_height, view: height, frame: rows * longer / pixels },
  }
}

// Video encoders need both sides to be even.
fn even(pixels: Int) -> Size { max(pixels - pixels % 2, 2) }

// Returns the frame's top left corner, when the view is aimed at `center`.
pub fn Framing.corner(self, center: Spot) -> Spot {
  Spot { x: @across.start(center.x), y: @down.start(center.y) }
}
