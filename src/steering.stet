// Which way a running drop turns. It feels the surface ahead of it, and favors what's wet or
// attracts water.
import splitmix
import ./drop { Drop, Heading }
import ./surface { Surface, cell_size }
import ./trails { Trails }

// A way to go, with its sine and cosine in thousandths, and what it costs in appeal to leave the
// straight way down. Sines and headings count away from the hand's edge. A tie goes to the earlier.
table Way             | sine: Int | cosine: Int | heading: Heading | cost: Int {
  down                | 0         | 1000        | 0                | 0
  toward_hand         | -423      | 906         | -466             | 5
  away_from_hand      | 423       | 906         | 466              | 5
  hard_toward_hand    | -766      | 643         | -1192            | 18
  hard_away_from_hand | 766       | 643         | 1192             | 18
}

// Returns the drop's heading for this tick, which eases toward the most appealing way.
pub fn next_heading(surface: Surface, trails: Trails, drop: Drop) -> Heading {
  best = Way.all.max_by(way => appeal_ahead(surface, trails, drop, way) - way.cost)
    else panic("there are ways to go")
  (3 * drop.heading + surface.hand.sign * best.heading) / 4
}

// Returns the mean appeal of a small circle just past the drop's rim. What's beyond the surface's
// edges counts as the cell at that edge.
fn appeal_ahead(surface: Surface, trails: Trails, drop: Drop, way: Way) -> Int {
  reach = max(drop.radius * 2 / 5, cell_size)
  sine = surface.hand.sign * way.sine
  x = (drop.x + (drop.radius + reach) * sine / 1000).clamp(0, surface.width() - 1)
  y = (drop.y + (drop.radius + reach) * way.cosine / 1000).clamp(0, surface.height() - 1)
  cut_off = flaws_cut_off(surface)
  var total = 0, cells = 0
  surface.each_cell_in(x, y, reach, (column, row) => {
    material = surface.material(column, row)
    total += material.appeal + flaw(surface.seed, cut_off + column, row)
    if material != :hole { total += trails.wetness(column, row) }
    cells += 1
  })

  total / cells
}

// Returns how many cells of the first column of flaws are beyond the left edge. Unless the width is
// whole millimeters, one column is cut short, and the right hand has that one on the left.
fn flaws_cut_off(surface: Surface) -> Int {
  if surface.hand == :left { 0 } else { (-surface.design.width).floor_mod(10) }
}

// No surface is perfectly even. Each square millimeter is a little more or less appealing, which
// makes drops meander.
fn flaw(seed: Int, column: Int, row: Int) -> Int {
  // The seed is scrambled, or the next one would have the same flaws a millimeter along. Seed 1
  // starts at 0, and the yields that the owner already has depend on that.
  start = splitmix.mix(u64.wrap(seed) -% 1)
  Int(splitmix.mix(start +% u64((row / 10) * 1000 + column / 10)) % 33) - 16
}
