// Some of these drops hang over the edges of the 5 mm square that's indexed, or lie beyond them.
type Position = Int where -20 <= it <= 70
type Amount = Int where 1 <= it <= 3000

fn scatter(spots: [(Position, Position, Amount)]) -> List<Drop> {
  spots.map(((x, y, water)) => Drop(x * 100, y * 100, water))
}

fn overlap(a: Drop, b: Drop) -> Bool {
  (a.x - b.x).pow(2) + (a.y - b.y).pow(2) <= (a.radius + b.radius).pow(2)
}

test "a merge can set off another" {
  // The small drop is clear of both large ones, until they merge.
  drops = [Drop(2000, 3200, 16), Drop(1000, 2000, 2094), Drop(3000, 2000, 2094)]
  expect not drops[0].touches(drops[1]) and not drops[0].touches(drops[2])
  expect merge_touching(drops, 5000, 5000, :left).drops == [Drop(2000, 2004, 4204)]
}

test "no drops touch after merging, and nothing changes if none did before" (
  spots: List<(Position, Position, Amount)>,
) {
  drops = scatter(spots)
  merged = merge_touching(drops, 5000, 5000, each(Hand.all)).drops
  for at, a in merged { expect not merged[..at].any(b => overlap(a, b)) }
  expect merged.sum(each => each.water) == drops.sum(each => each.water)
  if drops.all(a => drops.count(b => overlap(a, b)) == 1) { expect merged == drops }
}

test "the index finds what a search of every drop finds" (
  spots: List<(Position, Position, Amount)>,
  probe: (Position, Position, Amount),
) {
  drops = scatter(spots)
  new = scatter([probe])[0]
  if Crowd.of(drops, 5000, 5000, each(Hand.all)).find_touching(new) is some(slot) {
    expect overlap(drops[slot], new)
  } else {
    expect not drops.any(each => overlap(each, new))
  }
}

test "a lone drop is left just as it was while others merge" (
  before: List<(Position, Position, Amount)>,
  after: List<(Position, Position, Amount)>,
) {
  lone = Drop(40_000, 3000, 50)
  drops = scatter(before) + [lone] + scatter(after)
  expect merge_touching(drops, 50_000, 5000, each(Hand.all)).drops.has(lone)
}

test "a drop that a merger only just fails to reach is left alone" {
  // The merged drop has a radius of 1260, and the small one of 197.
  (left, right) = (Drop(1000, 2000, 2094), Drop(3000, 2000, 2094))
  (clear, reached) = (Drop(2000, 3458, 16), Drop(2000, 3457, 16))
  expect merge_touching([clear, left, right], 5000, 5000, :left).drops
    == [clear, Drop(2000, 2000, 4188)]
  expect merge_touching([reached, left, right], 5000, 5000, :left).drops == [Drop(2000, 2005, 4204)]
}
