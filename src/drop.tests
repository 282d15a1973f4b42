test "a drop is a hemisphere" {
  expect Drop(0, 0, 1).radius == 78
  expect Drop(0, 0, 2094).radius == 1000  // That's two thirds of pi cubic millimeters.
  expect Drop(0, 0, 1).holding(8 * 2094).radius == 2000
}

test "drops touch when their rims meet" {
  expect Drop(0, 0, 2094).touches(Drop(1200, 1600, 2094))
  expect not Drop(0, 0, 2094).touches(Drop(1200, 1601, 2094))
}

test "a merged drop is centered on its water" {
  expect merge(Drop(0, 400, 30), Drop(400, 0, 10)) == Drop(100, 300, 40)
  expect merge(Drop(400, 0, 10), Drop(0, 400, 30)) == Drop(100, 300, 40)
}

test "a speck doesn't shift a large drop" {
  expect merge(Drop(0, 0, 5000), Drop(each(-900, 900), each(-900, 900), 1)) == Drop(0, 0, 5001)
}
