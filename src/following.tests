import ./helpers { Take }

expect describe(Arrival { drop: Drop(0, 0, 122_923), tick: 525 })
  == "drop of 122,923 nl collected at 8.75 s"

expect describe(none) == "no drop collected"

test "the time is to the nearest hundredth" {
  (tick, time) = each((1, "0.02"), (2, "0.03"), (59, "0.98"), (216_000, "3600.00"))
  expect describe(Arrival { drop: Drop(0, 0, 9), tick }) == "drop of 9 nl collected at {time} s"
}

// Each drop starts at its x and y, above a gutter from 0 to 30 mm. Returns the place of the best.
fn best_of(drops: [(Int, Int, Int)], skipped_ticks: Int = 0) -> Int? {
  var shot = Take("size 40 10\ngutter 0 30"), best: Arrival? = none
  for (x, y, water) in drops { shot.put(Drop(x, y, water)) }
  for _ in 0..3 {
    shot.run(1)
    best = best_arrival(best, shot.state, skipped_ticks)
  }

  expect shot.state.collected + shot.state.lost == drops.sum(each => each.2)
  (try best).drop.id - 1
}

test "the largest drop that's collected is chosen, then the earliest, and then the leftmost" {
  expect best_of([(5000, 9999, 9000), (15_000, 9950, 9001), (35_000, 9999, 20_000)]) == 1
  expect best_of([(5000, 9950, 9000), (15_000, 9999, 9000)]) == 1
  expect best_of([(15_000, 9999, 9000), (5000, 9999, 9000), (25_000, 9999, 9000)]) == 1
  expect best_of([(35_000, 9999, 9000)]) is none
}

test "a drop that's collected in the last skipped tick isn't chosen" {
  expect best_of([(5000, 9999, 20_000), (15_000, 9950, 9000)], skipped_ticks: 1) == 1
}
