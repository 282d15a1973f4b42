import ./helpers { surface_of }

test "a drop turns toward a wet trail, on either side" {
  surface = surface_of("size 20 20")
  (y, side) = (1000 * each(3..15), each(-1, 1))
  var trails = Trails(surface), earlier = Drop(10_000 + side * 2500, y + 1500, 7000)
  earlier.speed = 1
  trails.wet_beneath(surface, [earlier])
  expect next_heading(surface, trails, Drop(10_000, y, 7000)).sign() == side
}

test "a drop turns toward a patch that attracts, and away from one that repels" {
  drop = Drop(10_000, 1000 * each(3..15), 7000)
  attracting = surface_of("size 20 20\nattract rect 11 0 9 20")
  repelling = surface_of("size 20 20\nrepel rect 9.5 0 11 20")
  expect next_heading(attracting, Trails(attracting), drop) > 0
  expect next_heading(repelling, Trails(repelling), drop) < 0
}

test "a drop keeps to the thread of a mesh" {
  surface = surface_of("size 20 20\nmesh 10 1")
  expect next_heading(surface, Trails(surface), Drop(10_000, 4000, 2000)) == 0
}

fn flaws_of(seed: Int) -> List<Int> {
  List.filled_by(100 * 100, at => flaw(seed, at % 100 * 10, at / 100 * 10))
}

// Flaws that have nothing to do with each other are equal at one place in 33, or about 303 of
// these.
fn are_unrelated(a: [Int], b: [Int]) -> Bool {
  200 < List.filled_by(a.size, at => a[at] == b[at]).count(is_equal => is_equal) < 410
}

test "every seed's flaws run evenly from -16 to 16, and change at each millimeter" (seed: Int) {
  flaws = flaws_of(seed)
  expect flaws.min() == -16 and flaws.max() == 16
  for strength in -16..=16 { expect 200 < flaws.count(each => each == strength) < 410 }
  for at, each in flaws {
    expect flaw(seed, at % 100 * 10 + 9, at / 100 * 10 + 9) == each
  }

  for step in [1, 100] { expect are_unrelated(flaws[step..], flaws) }
}

test "another seed's flaws aren't the default's, even when they're moved by a millimeter" {
  default_flaws = flaws_of(1)
  flaws = flaws_of(each(0, 2, -1, 1001, 1 + (1 << 32), Int.min_value(), Int.max_value()))
  for step in [0, 1, 100] {
    expect are_unrelated(flaws[step..], default_flaws)
    expect are_unrelated(default_flaws[step..], flaws)
  }
}
