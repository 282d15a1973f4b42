import ./helpers { surface_of }

test "a running drop leaves a trail that fades, and a resting one leaves none" {
  surface = surface_of("size 10 5")
  var trails = Trails(surface), runner = Drop(2000, 2000, 2094)
  runner.speed = 10
  trails.wet_beneath(surface, [runner, Drop(7000, 2000, 2094)])
  expect trails.wetness(29, 20) == 100
  expect trails.wetness(30, 20) == 0 and trails.wetness(70, 20) == 0
  for _ in 0..100 { trails.dry_for_a_tick() }
  expect trails.wetness(20, 20) == 75
  for _ in 0..500 { trails.dry_for_a_tick() }
  expect trails.wetness(20, 20) == 0
}
