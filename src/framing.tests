import ./design_file

expect View.read("16x9") == View { width: 160, height: 90 }
expect View.read("6.4x1") == View { width: 64, height: 10 }
expect Spot.read("24,10.5") == Spot { x: 24_000_000, y: 10_500_000 }

test "a view or a spot that's malformed isn't read" {
  expect View.read(each("", "16", "16x", "x9", "16,9", "16x9x1", "0.9x9", "9x-9", "4.25x3")) is none
  expect Spot.read(each("", "4", "4,", ",4", "4x4", "1,2,3", "a,b")) is none
}

fn framing_of(view: Str, longer_side: Pixels) -> Framing {
  Framing(design_file.parse("size 48 32"), longer_side, View.read(view))
}

test "a frame has the view's shape, with even sides" {
  (view, longer_side, size) = each(
    ("16x9", 1920, (1920, 1080)),
    ("9x16", 1921, (1080, 1920)),
    ("8x9", 64, (56, 64)),
    ("48x1", 16, (16, 2)),
  )
  framing = framing_of(view, longer_side)
  expect (framing.columns, framing.rows) == size
}

test "a view is centered on its spot, or slides back just inside the picture" {
  (at, corner) = each(
    ("24,10.5", "16,6"),
    ("0,0", "0,0"),
    ("8.1,4.4", "0.1,0"),
    ("48,36", "32,27"),
    ("39.9,31.6", "31.9,27"),
  )
  expect framing_of("16x9", 1920).corner(Spot.read(at) else panic("it's a spot"))
    == Spot.read(corner)
}

test "a frame that's rounded down is still centered on its spot" {
  // Its two rows show 2 of the view's 3.9 mm.
  expect framing_of("16x3.9", 16).corner(Spot { x: 0, y: 10_000_000 }).y == 9_000_000
}
