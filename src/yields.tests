fn tally(mist: Int, collected: Int) -> Tally {
  Tally {
    seconds: 2,
    mist,
    caught: collected + 543,
    on_surface: 500,
    evaporated: 40,
    collected,
    lost: 3,
    drops: 7,
  }
}

test "each number is under its own heading" {
  expect history([tally(9000, 1000)]).lines() == [
    "seconds,mist_nl,caught_nl,on_surface_nl,evaporated_nl,collected_nl,lost_nl,drops",
    "2,9000,1543,500,40,1000,3,7",
  ]
}

test "surfaces are ranked by their share of the mist, and a tie keeps its order" {
  ranking = comparison([
    Outcome { name: "large", tally: tally(90_000, 9000) },
    Outcome { name: "tied", tally: tally(9000, 900) },
    Outcome { name: "small", tally: tally(4000, 1000) },
  ])
  expect ranking.lines()[..4] == [
    "surface  caught  on surface  evaporated  lost  collected  yield",
    "small     1,543         500          40     3      1,000  25.0%",
    "large     9,543         500          40     3      9,000  10.0%",
    "tied      1,443         500          40     3        900  10.0%",
  ]
}

test "without mist there's no yield, and the surfaces keep their order" {
  dry = Tally { ..tally(9000, 0), mist: 0, caught: 0, on_surface: 0, evaporated: 0, lost: 0 }
  ranking = comparison([Outcome { name: "b", tally: dry }, Outcome { name: "a", tally: dry }])
  expect ranking.lines()[1..3].map(line => line.words().list().join(" "))
    == ["b 0 0 0 0 0 -", "a 0 0 0 0 0 -"]
}
