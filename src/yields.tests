fn tally(mist: Int, collected: Int) -> Tally {
  Tally {
    seconds: 2,
    mist,
    caught: collected + 543,
    on_surface: 500,
    evaporated: 40,
    collected,
    lost: 3,
    drops: 7,
  }
}

test "each number is under its own heading" {
  expect history([tally(9000, 1000)]).lines() == [
    "seconds,mist_nl,caught_nl,on_surface_nl,evaporated_nl,collected_nl,lost_nl,drops",
    "2,9000,1543,500,40,1000,3,7",
  ]
}

test "surfaces are ranked by their share of the mist, and a tie keeps its order" {
  ranking = comparison([
    Outcome { name: "large", runs: [tally(90_000, 9000)] },
    Outcome { name: "tied", runs: [tally(9000, 900)] },
    Outcome { name: "small", runs: [tally(4000, 1000)] },
  ])
  expect ranking.lines()[..4] == [
    "surface  caught  on surface  evaporated  lost  collected  yield",
    "small     1,543         500          40     3      1,000  25.0%",
    "large     9,543         500          40     3      9,000  10.0%",
    "tied      1,443         500          40     3        900  10.0%",
  ]
}

test "without mist there's no yield, and the surfaces keep their order" {
  dry = Tally { ..tally(9000, 0), mist: 0, caught: 0, on_surface: 0, evaporated: 0, lost: 0 }
  ranking = comparison([Outcome { name: "b", runs: [dry] }, Outcome { name: "a", runs: [dry] }])
  expect ranking.lines()[1..3].map(line => line.words().list().join(" "))
    == ["b 0 0 0 0 0 -", "a 0 0 0 0 0 -"]
}

test "a yield is all the runs' water as a share of all their mist, and not that of rounded means" {
  ranking = comparison([
    Outcome { name: "even", runs: [tally(1000, 101), tally(1000, 101), tally(1000, 101)] },
    Outcome { name: "tied", runs: [tally(1000, 203), tally(1000, 100), tally(1000, 0)] },
    Outcome { name: "more", runs: [tally(1000, 0), tally(1000, 0), tally(1000, 304)] },
  ])
  expect ranking.lines()[1..4].map(line => line.words().list().join(" "))
    == ["more 644 500 40 3 101 10.1%", "even 644 500 40 3 101 10.1%", "tied 644 500 40 3 101 10.1%"]
}

// The parts are in the order of the comparison's columns.
fn run_with(parts: [Int; 4]) -> Tally {
  [on_surface, evaporated, lost, collected] = parts
  caught = parts.sum()
  Tally { seconds: 1, mist: caught, caught, on_surface, evaporated, collected, lost, drops: 1 }
}

fn mean_row(runs: [[Int; 4]]) -> [Int; 5] {
  mean = Mean.of(runs.map(parts => run_with(parts)))
  [mean.caught, mean.on_surface, mean.evaporated, mean.lost, mean.collected]
}

const dry_run: [Int; 4] = [0, 0, 0, 0]

test "a mean is rounded to the nearest, with a half going up" {
  expect mean_row([[1, 20, 300, 4000]]) == [4321, 1, 20, 300, 4000]
  expect mean_row([[2, 4, 6, 9], dry_run]) == [11, 1, 2, 3, 5]
  expect mean_row([[4, 6, 8, 9], dry_run, dry_run]) == [9, 1, 2, 3, 3]
}

test "where the nearest wouldn't add up, the largest fractions go up, and then the leftmost" {
  expect mean_row([[0, 1, 0, 1], dry_run]) == [1, 0, 1, 0, 0]
  expect mean_row([[1, 1, 1, 1], dry_run]) == [2, 1, 1, 0, 0]
  expect mean_row([[0, 1, 1, 0], dry_run, dry_run]) == [1, 0, 1, 0, 0]
  expect mean_row([[1, 0, 0, 2], dry_run, dry_run, dry_run, dry_run]) == [1, 0, 0, 0, 1]
  expect mean_row([[3, 0, 3, 4], dry_run, dry_run, dry_run, dry_run]) == [2, 1, 0, 0, 1]
}

test "a thousand runs that each catch the most mist that there can be are averaged exactly" {
  quarter = 1000 * 3600 * 500 * 500 / 4
  runs = List.filled(1000, [quarter; 4])
  expect mean_row(runs) == [4 * quarter, quarter, quarter, quarter, quarter]
}
