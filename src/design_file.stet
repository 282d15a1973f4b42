// Reads the text in which a designer describes a surface. README.md gives the format.
import ./shape { Coordinate, Length, Point, Shape }
import ./surface { Design, Gutter, Material, Mesh, Patch, Side, Slope }

pub table Problem | message: Str {
  unknown_word    | "a line starts with size, slope, gutter, mesh, attract, repel or plain"
  unknown_shape   | "a patch is all, rect, disc, line, polygon, dots or stripes, with its numbers"
  repeated        | "this was already set"
  bad_number      | "expected millimeters from -1000 to 1000, with at most one decimal place"
  not_positive    | "a width, height, radius or pitch has to be more than 0"
  no_size         | "there's no line that says size WIDTH HEIGHT"
  bad_size        | "expected size WIDTH HEIGHT, each from 1 to 500 mm"
  bad_slope       | "expected slope DEGREES, a whole number from 0 to 90"
  bad_gutter      | "expected gutter FROM TO, from left to right and within the surface's width"
  bad_mesh        | "expected mesh PITCH THREAD, with the thread thinner than the pitch"
  bad_all         | "expected nothing after all"
  bad_rect        | "expected rect X Y WIDTH HEIGHT"
  bad_disc        | "expected disc X Y RADIUS"
  bad_line        | "expected line X Y X Y WIDTH"
  bad_polygon     | "expected polygon X Y X Y X Y, with any more corners after those"
  bad_dots        | "expected dots PITCH RADIUS"
  bad_stripes     | "expected stripes PITCH WIDTH"
}

pub data Mistake { line_number: Int?, problem: Problem }

// One cell is a tenth of a millimeter, so this type's units are cells.
type Millimeters = Decimal(1)

// What the lines so far have said.
type Draft {
  size: (Side, Side)? = none,
  slope: Slope? = none,
  gutter: (Gutter, Int)? = none,  // With its line number, since the size may come later.
  mesh: Mesh? = none,
  patches: List<Patch> = [],
}

pub fn parse(text: Str) -> Design {
  var draft = Draft {}

  // `lines` drops a byte order mark, but doesn't take CR alone as the end of a line.
  plain_text = text.replace("\r\n", "\n").replace("\r", "\n")
  for index, line in plain_text.lines() {
    words = line.cut('#').0.words().list()
    if words.is_empty() { continue }
    draft.add(words[0], words[1..], index + 1) catch problem {
      fail Mistake { line_number: index + 1, problem }
    }
  }

  (width, height) = draft.size else fail Mistake { line_number: none, problem: :no_size }
  var gutter = Gutter { from: 0, to: width }
  if draft.gutter is some((given, line_number)) {
    if not (0 <= given.from < given.to <= width) {
      fail Mistake { line_number, problem: :bad_gutter }
    }

    gutter = given
  }

  slope = draft.slope else 90
  Design { width, height, slope, gutter, mesh: draft.mesh, patches: draft.patches }
}

fn Draft.add(edit self, keyword: Str, words: [Str], line_number: Int) {
  match keyword {
    "size" => {
      [across, down] = read_numbers(words) else fail Problem.bad_size
      width = Side.of(across) else fail Problem.bad_size
      height = Side.of(down) else fail Problem.bad_size
      set_once(edit @size, (width, height))
    }
    "slope" => {
      [word] = words else fail Problem.bad_slope
      degrees = word.to_int() else fail Problem.bad_slope
      slope = Slope.of(degrees) else fail Problem.bad_slope
      set_once(edit @slope, slope)
    }
    "gutter" => {
      [from, to] = read_numbers(words) else fail Problem.bad_gutter
      set_once(edit @gutter, (Gutter { from, to }, line_number))
    }
    "mesh" => {
      [pitch, thread] = read_numbers(words) else fail Problem.bad_mesh
      if not (1 <= thread < pitch) { fail Problem.bad_mesh }
      set_once(edit @mesh, Mesh { pitch, thread })
    }
    "attract" => @add_patch(:attract, words)
    "repel" => @add_patch(:repel, words)
    "plain" => @add_patch(:plain, words)
    else => fail Problem.unknown_word
  }
}

fn set_once<T>(edit setting: T?, take value: T) {
  if setting is not none { fail Problem.repeated }
  setting = value
}

fn Draft.add_patch(edit self, coating: Material, words: [Str]) {
  name = words.first() else fail Problem.unknown_shape
  @patches.push(Patch { coating, shape: read_shape(name, read_numbers(words[1..])) })
}

fn read_shape(name: Str, numbers: [Coordinate]) -> Shape {
  match name {
    "all" => if numbers.is_empty() { :all } else { fail Problem.bad_all }
    "rect" => {
      [x, y, width, height] = numbers else fail Problem.bad_rect
      :rect(Point { x, y }, length(width), length(height))
    }
    "disc" => {
      [x, y, radius] = numbers else fail Problem.bad_disc
      :disc(Point { x, y }, length(radius))
    }
    "line" => {
      [x, y, to_x, to_y, width] = numbers else fail Problem.bad_line
      :line(Point { x, y }, Point { x: to_x, y: to_y }, length(width))
    }
    "polygon" => {
      if numbers.size < 6 or numbers.size % 2 != 0 { fail Problem.bad_polygon }
      :polygon(numbers.chunks(2).map(pair => Point { x: pair[0], y: pair[1] }))
    }
    "dots" => {
      [pitch, radius] = numbers else fail Problem.bad_dots
      :dots(length(pitch), length(radius))
    }
    "stripes" => {
      [pitch, width] = numbers else fail Problem.bad_stripes
      :stripes(length(pitch), length(width))
    }
    else => fail Problem.unknown_shape
  }
}

// Reads millimeters, and returns cells.
fn read_numbers(words: [Str]) -> List<Coordinate> {
  var numbers = List<Coordinate>()
  for word in words {
    millimeters = Millimeters.read(word) else fail Problem.bad_number
    numbers.push(Coordinate.of(millimeters.units) else fail Problem.bad_number)
  }

  numbers
}

fn length(number: Coordinate) -> Length { Length.of(number) else fail Problem.not_positive }
