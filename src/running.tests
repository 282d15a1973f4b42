import ./drop { Heading }
import ./helpers { surface_of }

// Returns the least water that makes a drop in the middle of the surface move.
fn release_size(lines: Str) -> Int? {
  surface = surface_of("size 10 10\n{lines}")
  dry = Trails(surface)
  for water in 1..60_000 {
    resting = Drop(5000, 5000, water)
    if advance(surface, dry, resting) != :stays(resting) { return water }
  }

  none
}

test "a drop breaks loose sooner where it's repelled, and where the surface is steeper" {
  // By hand, V sin(slope) = 2 r grip gives V = (0.15632 grip / sin(slope)) ^ 1.5.
  expect release_size("repel all") is some(1665..=1672)
  expect release_size("") is some(5524..=5532)
  expect release_size("attract all") is some(10_150..=10_160)
  expect release_size("slope 30") is some(15_630..=15_642)
  expect release_size("slope 0") is none
}

test "a drop whose weight equals its grip stays" {
  surface = surface_of("size 10 10")
  drop = Drop(5000, 5000, 5528)
  expect grip_beneath(surface, Trails(surface), drop) == weight(surface, drop)
  expect advance(surface, Trails(surface), drop) == :stays(drop)
}

type Position = Int where 0 <= it < 10_000
type Amount = Int where 1 <= it <= 30_000

test "the grip agrees with a look at every cell" (x: Position, y: Position, water: Amount) {
  surface = surface_of("size 10 10\nmesh 2 0.4\nattract disc 3 3 3\nrepel rect 6 0 4 10")
  drop = Drop(x, y, water)
  var grips = List<Int>()
  for row in 0..100 {
    for column in 0..100 {
      if (column * 100 + 50 - x).pow(2) + (row * 100 + 50 - y).pow(2) > drop.radius.pow(2) {
        continue
      }

      match surface.material(column, row) {
        :hole => {}
        :repel => grips.push(900)
        :plain => grips.push(2000)
        :attract => grips.push(3000)
      }
    }
  }

  if grips.is_empty() {
    expect grip_beneath(surface, Trails(surface), drop) is none
  } else {
    expect grip_beneath(surface, Trails(surface), drop)
      == 2 * drop.radius * grips.sum() / grips.size
  }
}

test "a drop with nothing beneath it falls through the mesh" {
  surface = surface_of("size 10 10\nmesh 5 1")
  expect advance(surface, Trails(surface), Drop(2500, 2500, 100)) == :fell_through
}

test "only the gutter collects" {
  surface = surface_of("size 10 10\ngutter 2 6")
  expect fate_at(surface, Drop(each(2000, 5999), 10_000, 1)) is :collected(_)
  expect fate_at(surface, Drop(each(1999, 6000), 10_000, 1)) is :spilled(_)
  expect fate_at(surface, Drop(each(-1, 10_000), 5000, 1)) is :spilled(_)
  expect fate_at(surface, Drop(3000, 9999, 1)) is :stays(_)
}

// Returns what becomes of a drop that's just above the bottom edge, and running hard to one side.
// It crosses the edge within 12 micrometers of `x`, and ends the tick over 100 from there.
fn fate_of_slanting(lines: Str, x: Int, side: Int) -> Fate {
  surface = surface_of("size 10 10\n{lines}")
  var drop = Drop(x, 9990, 9000)
  drop.speed = 400
  drop.heading = 1000 * side
  advance(surface, Trails(surface), drop)
}

test "a drop that crosses the bottom beside the gutter is lost, though it's heading that way" {
  (x, side) = each((1950, 1), (6050, -1))
  expect fate_of_slanting("gutter 2 6", x, side) is :spilled(_)
}

test "a drop that crosses the bottom above the gutter is collected, though it's heading away" {
  (lines, x, side) = each(("gutter 2 6", 2050, -1), ("gutter 2 6", 5950, 1), ("", 9950, 1))
  expect fate_of_slanting(lines, x, side) is :collected(_)
}

type Offset = Int where -400 <= it <= 400
type Gap = Int where 1 <= it <= 400

test "a drop goes where its center first leaves the surface, however far it runs on" (
  offset: Offset,
  above: Gap,
  heading: Heading,
) {
  (left, right) = each((2, 6), (0, 10))
  surface = surface_of("size 10 10\ngutter {left} {right}")
  var drop = Drop((1000 * each(left, right) + offset).clamp(0, 9999), 10_000 - above, 9000)
  drop.speed = 400
  drop.heading = heading
  trails = Trails(surface)
  moved = next_place(surface, trails, drop) else panic("it's on a pane")

  // This walks down the drop's path a micrometer at a time.
  fate = advance(surface, trails, drop)
  for down in 1..=moved.speed {
    x = F64(drop.x) + F64((moved.x - drop.x) * down) / F64(moved.speed)
    if 0.0 <= x < 10_000.0 and down < above { continue }
    (:collected(gone) | :spilled(gone)) = fate else panic("it should have left")
    expect (fate is :collected(_)) == (F64(1000 * left) <= x < F64(1000 * right))
    if 0.0 <= x < 10_000.0 {
      expect (gone.x, gone.y) == (x.floor().to_int_clamped(0, 9999), 10_000)
    }

    return
  }

  expect fate == :stays(moved)
}

test "a wet trail grips less" {
  surface = surface_of("size 10 10")
  var trails = Trails(surface), earlier = Drop(5000, 5000, 9000)
  earlier.speed = 1
  trails.wet_beneath(surface, [earlier])
  expect grip_beneath(surface, trails, Drop(5000, 5000, 2094)) == 2000 * 1100
  expect advance(surface, trails, Drop(5000, 5000, 3000)) is :stays(moved) and moved.y > 5000
}

// Counts the beads that a drop sheds in 1,000 tries, each of which stands for half a millimeter.
fn count_beads(lines: Str) -> Int {
  surface = surface_of("size 10 10\n{lines}")
  var rng = random.new(1), count = 0
  for _ in 0..1000 {
    var drop = Drop(5000, 5000, 9000)
    drop.speed = 500
    if shed_bead(surface, edit drop, edit rng) is some(bead) {
      expect bead.y < drop.y and bead.speed == 0 and not bead.touches(drop)
      count += 1
    }
  }

  count
}

test "beads are left behind a drop, most of all where the surface attracts them" {
  expect count_beads("attract all") is 165..=235
  expect count_beads("") is 85..=135
  expect count_beads("repel all") is 8..=32
  expect count_beads("mesh 10 0.2") == 0
}
