expect Hand.of(1) == :left

fn lefts_among(first: Int, count: Int, step: Int) -> Int {
  List.filled_by(count, at => Hand.of(first + at * step)).count(hand => hand == :left)
}

test "seeds in a row have as many of one hand as of the other, give or take two" (
  first: i32,
  count: u8,
) {
  expect (2 * lefts_among(first, count, 1) - count).abs() <= 2
}

test "seeds that are evenly spaced have about as many of each hand too" {
  expect lefts_among(each(-1000, 1, 2), 1000, each(2, 4, 10, 1000)) is 440..=560
}
