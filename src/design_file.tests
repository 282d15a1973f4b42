import ./helpers { point }
import ./surface { Surface }

const full_design = """
  # Every kind of line, in no special order.
  gutter 0.5 2
  size 3 2.5   # in millimeters
  slope 45

  mesh 1 0.2
  repel all
  attract rect -1 0 2 0.5
  plain disc 1 1 0.3
  attract line 0 0 3 2 0.1
  attract polygon 0 0 1 0 0 1
  plain dots 1 0.2
  repel stripes 1 0.4
  """

test "every kind of line is read, in tenths of a millimeter" {
  expect parse(full_design) == Design {
    width: 30,
    height: 25,
    slope: 45,
    gutter: Gutter { from: 5, to: 20 },
    mesh: Mesh { pitch: 10, thread: 2 },
    patches: [
      Patch { coating: :repel, shape: :all },
      Patch { coating: :attract, shape: :rect(point(-10, 0), 20, 5) },
      Patch { coating: :plain, shape: :disc(point(10, 10), 3) },
      Patch { coating: :attract, shape: :line(point(0, 0), point(30, 20), 1) },
      Patch { coating: :attract, shape: :polygon([point(0, 0), point(10, 0), point(0, 10)]) },
      Patch { coating: :plain, shape: :dots(10, 2) },
      Patch { coating: :repel, shape: :stripes(10, 4) },
    ],
  }
}

test "a size alone is a plain upright pane with a gutter all along it" {
  expect parse(each("size 4 3", "\u{feff}size\t4 3\r\n"))
    == Design { width: 40, height: 30, slope: 90, gutter: Gutter { from: 0, to: 40 } }
}

test "a comment ends at a carriage return" {
  expect parse("size 4 3  # In millimeters.\rslope 45\r").slope == 45
}

table LineEnd | characters: Str {
  lf          | "\n"
  cr_lf       | "\r\n"
  cr          | "\r"
}

test "every line is read and numbered, however it ends" (ends: List<LineEnd>) {
  lines = full_design.lines()
  var text = ""
  for index, line in lines {
    end = ends.get(index) else LineEnd.lf
    text.add("{line} # A comment.{end.characters}")
  }

  expect parse(text) == parse(full_design)
  expect parse("{text}oops") fails Mistake { line_number, .. } and line_number == lines.size + 1
}

test "a mistake is reported with its line" {
  cases: List<(Str, Problem)> = [
    ("hole all", :unknown_word),
    ("repel", :unknown_shape),
    ("repel star 1", :unknown_shape),
    ("size 4 3", :repeated),
    ("size 4", :bad_size),
    ("size 0.9 3", :bad_size),
    ("size 4 500.1", :bad_size),
    ("slope 91", :bad_slope),
    ("slope -1", :bad_slope),
    ("slope 30 40", :bad_slope),
    ("gutter 0 1 2", :bad_gutter),
    ("gutter 2 2", :bad_gutter),
    ("gutter -1 2", :bad_gutter),
    ("gutter 0 4.1", :bad_gutter),
    ("mesh 1 1", :bad_mesh),
    ("mesh 1 0", :bad_mesh),
    ("mesh 2 1 1", :bad_mesh),
    ("repel all 1", :bad_all),
    ("repel rect 1 1 1", :bad_rect),
    ("repel disc 1 1", :bad_disc),
    ("repel disc 1 1 0", :not_positive),
    ("repel disc 1 1 0.25", :bad_number),
    ("repel disc 1 1 1000.1", :bad_number),
    ("repel line 1 1 2 2", :bad_line),
    ("repel polygon 0 0 1 1", :bad_polygon),
    ("repel polygon 0 0 1 1 2 2 3", :bad_polygon),
    ("repel dots 1", :bad_dots),
    ("repel stripes 1", :bad_stripes),
  ]
  for (line, expected) in cases {
    expect parse("size 4 3\n{line}") fails Mistake { line_number: some(2), problem }
      and problem == expected
  }

  expect parse("slope 3") fails Mistake { line_number: none, problem: :no_size }
}

test "no setting can be given twice" {
  line = each("slope 30", "gutter 0 2", "mesh 1 0.2")
  expect parse("size 4 3\n{line}\n{line}") fails Mistake {
    line_number: some(3),
    problem: :repeated,
  }
}

expect parse("size 4 3\ngutter 0 4").gutter == Gutter { from: 0, to: 40 }

test "a damaged design is refused or drawn, and never crashes" (position: u16, byte: u8) {
  var bytes = copy full_design.bytes
  bytes[Int(position) % bytes.size] = byte
  design = parse(bytes.utf8_lossy()) catch _ { return }
  _ = Surface(design)
}
