import math

test "a drop is a hemisphere" {
  expect Drop(0, 0, 1).radius == 78
  expect Drop(0, 0, 2094).radius == 1000  // That's two thirds of pi cubic millimeters.
  expect Drop(0, 0, 1).holding(8 * 2094).radius == 2000
}

test "drops touch when their rims meet" {
  expect Drop(0, 0, 2094).touches(Drop(1200, 1600, 2094))
  expect not Drop(0, 0, 2094).touches(Drop(1200, 1601, 2094))
}

test "a merged drop is centered on its water" {
  expect merge(Drop(0, 400, 30), Drop(400, 0, 10)) == Drop(100, 300, 40)
  expect merge(Drop(400, 0, 10), Drop(0, 400, 30)) == Drop(100, 300, 40)
}

test "a speck doesn't shift a large drop" {
  expect merge(Drop(0, 0, 5000), Drop(each(-900, 900), each(-900, 900), 1)) == Drop(0, 0, 5001)
}

test "a merged drop moves on, or rests, as its larger part did" {
  var runner = Drop(0, 0, 9000)
  runner.speed = 300
  runner.heading = -200
  (bead, pool) = (Drop(0, 0, 100), Drop(0, 0, 10_000))
  for merged in [merge(runner, bead), merge(bead, runner)] {
    expect merged.speed == 300 and merged.heading == -200
  }

  expect merge(runner, pool) == Drop(0, 0, 19_000) and merge(pool, runner) == Drop(0, 0, 19_000)
}

// The largest is all the mist of the longest run on the largest surface.
type Amount = Int where 1 <= it <= 900_000_000_000

test "a drop of any size has the volume of a hemisphere" (water: Amount) {
  radius = F64(Drop(0, 0, water).radius)
  exact = (F64(water) * 1_000_000.0 * 3.0 / (2.0 * math.pi)).cbrt()

  // A radius is rounded, and that of one nanoliter is only given to five digits.
  expect (radius - exact).abs() <= 0.5 + exact / 250_000.0
}

test "a merged drop has the id of its larger part" {
  (large, small) = (Drop(0, 0, 11).numbered(2), Drop(50, 0, 10).numbered(1))
  expect merge(large, small).id == 2 and merge(small, large).id == 2
}
