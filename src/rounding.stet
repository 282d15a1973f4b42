// Divides the parts of a total into whole numbers that still add up.

// The whole number that's nearest to `total / count`, with a half going up.
pub spec fn nearest(total: Int, count: Int) -> Int { (2 * total + count).floor_div(2 * count) }

// Rounding each part by itself could make or lose water. So the whole is rounded to the nearest,
// and the parts with the largest remainders go up, as many as it takes to match it.
pub fn divide_parts(parts: [Int; 4], count: Int) -> [Int; 4] {
  require count > 0
  claim result.sum() == nearest(parts.sum(), count)
  claim every at in 0..4 { (result[at] * count - parts[at]).abs() < count }
  claim if nearest(parts[0], count)
        + nearest(parts[1], count)
        + nearest(parts[2], count)
        + nearest(parts[3], count)
      == result.sum() {
    every at in 0..4 { result[at] == nearest(parts[at], count) }
  }

  wholes = four_of(at => parts[at].floor_div(count))
  remainders = four_of(at => parts[at].floor_mod(count))
  spare = (2 * remainders.sum() + count) / (2 * count)
  extra = one_each_to_largest(remainders, spare)
  proof {
    nearest_by_remainder(parts[0], wholes[0], remainders[0], count)
    nearest_by_remainder(parts[1], wholes[1], remainders[1], count)
    nearest_by_remainder(parts[2], wholes[2], remainders[2], count)
    nearest_by_remainder(parts[3], wholes[3], remainders[3], count)
    nearest_by_remainder(parts.sum(), wholes.sum(), remainders.sum(), count)
    nearest_by_remainder(remainders.sum(), 0, remainders.sum(), count)
    prove spare == nearest(remainders.sum(), count)
    prove every at in 0..4 { extra[at] == 0 or remainders[at] > 0 }
    prove every at in 0..4 {
      (wholes[at] + extra[at]) * count - parts[at]
        == if extra[at] == 1 { count - remainders[at] } else { -remainders[at] }
    }
  }

  four_of(at => wholes[at] + extra[at])
}

// The nearest is one more for each halfway point that the remainder reaches.
proof fn nearest_by_remainder(total: Int, whole: Int, remainder: Int, count: Int) {
  require total == whole * count + remainder, 0 <= remainder < 4 * count
  claim nearest(total, count)
    == whole + [1, 3, 5, 7].count(halves => 2 * remainder >= halves * count)
}

// Returns 1 for each of the `count` largest numbers, and 0 for the rest. A tie goes to the first.
fn one_each_to_largest(numbers: [Int; 4], count: Int) -> [Int; 4] {
  claim if 0 <= count <= 4 { result.sum() == count }
  claim every at in 0..4 { 0 <= result[at] <= 1 }
  claim every a in 0..4 {
    every b in 0..4 {
      if result[a] > result[b] {
        numbers[a] > numbers[b] or (numbers[a] == numbers[b] and a < b)
      }
    }
  }

  four_of(at => {
    ahead = numbers[..at].count(other => other >= numbers[at])
      + numbers[at..].count(other => other > numbers[at])
    if ahead < count { 1 } else { 0 }
  })
}

inline fn four_of(item: fn(Int) -> Int) -> [Int; 4] { [item(0), item(1), item(2), item(3)] }
