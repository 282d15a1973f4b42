// One surface in the mist, and the account of all the water that it has caught.
import random
import ./crowd { Crowd }
import ./drop { Drop, Water, water_in }
import ./holding
import ./merging { Merger }
import ./mist_specks
import ./running
import ./surface { Surface }
import ./trails { Trails }

pub const ticks_per_second = 60

// Nanoliters that blow toward each square millimeter in a second.
pub type Mist = Int where 0 <= it <= 1000

// Nanoliters that a drop loses in a second, for each millimeter of its radius.
pub type Drying = Int where 0 <= it <= 1000

pub data Weather { mist: Mist, drying: Drying, seed: Int }

const attraction_range = 2000  // In micrometers.

// A drop that ran over an edge: as it was before its last move, and where that took it. A move over
// the bottom edge ends there.
pub data Departure { from: Drop, to: Drop, is_collected: Bool }

pub type World {
  pub readonly surface: Surface,
  pub readonly weather: Weather,
  pub readonly trails: Trails,
  pub readonly ticks: Size = 0,
  pub readonly drops: List<Drop> = [],
  pub readonly caught: Size = 0,
  pub readonly evaporated: Size = 0,
  pub readonly collected: Size = 0,
  pub readonly lost: Size = 0,

  // What happened in the latest tick.
  pub readonly mergers: List<Merger> = [],
  pub readonly departures: List<Departure> = [],

  // Each new drop gets the next id.
  pub readonly last_id: Int = 0,

  // The mist has a generator to itself, so that surfaces of one size meet the very same specks.
  mist_rng: random.Rng,
  rng: random.Rng,
}
  // All the water that was caught is accounted for.
  claim @caught == water_in(@drops) + @evaporated + @collected + @lost

  claim if @weather.drying == 0 { @evaporated == 0 }

  // One seed chooses both the mist and the surface's flaws.
  claim @surface.seed == @weather.seed

  // Water that's counted as on the surface is in drops whose centers are within its edges.
  claim every each in @drops { each.is_within(@surface.width(), @surface.height()) }

  // Nothing falls through a pane, so a level one keeps all that doesn't evaporate.
  claim if @surface.design.slope == 0 and @surface.design.mesh is none { @lost == 0 }

pub fn World.new(take surface: Surface, weather: Weather) -> World {
  proved require surface.seed == weather.seed
  claim result.ticks == 0 and result.caught == 0 and result.is_fair()
  claim result.surface == surface and result.weather == weather

  World {
    trails: Trails(surface),
    surface,
    weather,
    mist_rng: mist_specks.generator(weather.seed),
    rng: random.stream(weather.seed, 1),
  }
}

// Advances by one sixtieth of a second.
pub fn World.tick(edit self) {
  claim @surface == old @surface and @weather == old @weather
  claim drop.none_touch(@drops)

  // Water that has left the surface never comes back, and a level surface collects nothing.
  claim @collected >= old @collected and @lost >= old @lost and @evaporated >= old @evaporated
  claim if @surface.design.slope == 0 { @collected == old @collected }

  // No more is caught than the mist that blew in this tick.
  claim @ticks == old @ticks + 1
  claim 0 <= @caught - old @caught <= @mist_blown(@ticks) - (old self).mist_blown(old @ticks)
  claim if (old self).is_fair() { @is_fair() }

  // Mist and drying come first, and leave each drop where it was, unless it's tiny and dries up.
  spec misted = drops_before_running(old self) else []
  claim every before in old @drops {
    before.water <= 2 or any after in misted { is_same_place(before, after) }
  }

  // If a drop doesn't then outweigh its grip, it ends the tick in the same place with the same
  // water, unless it touched another once the rest had run.
  spec crowded = drops_before_merging(old self) else []
  claim every held in misted {
    if holding.is_held(@surface, old @trails, held) {
      @drops.has(held.at_rest()) or merging.was_touched(held.at_rest(), crowded, @drops)
    }
  }

  claim merging.can_become(crowded, @drops)

  // With no mist or drying, drops that are held and apart stay just as they are.
  claim if @weather.mist == 0
      and @weather.drying == 0
      and drop.none_touch(old @drops)
      and are_settled(@surface, old @trails, old @drops) {
    is_permutation(@drops, old @drops)
  }

  // Each total grows by the water of just the drops that went that way.
  claim @collected == old @collected + water_collected(@surface, old @trails, misted)
  claim @lost == old @lost + water_spilled(@surface, old @trails, misted)

  // The drops that are recorded as collected hold just what the gutter gained.
  claim @collected == old @collected + water_delivered(@departures)

  @catch_mist()
  @evaporate()
  @move_drops()
  @sort_drops()
  spec sorted = @drops
  merged = crowd.merge_touching(@drops, @surface.width(), @surface.height(), @surface.hand)
  @drops = merged.drops
  @mergers = merged.mergers
  prove every each in sorted {
    @drops.has(each) or merging.was_touched(each, sorted, @drops)
  } by {
    merging.untouched_drop_stays(each, sorted, @drops)
  }

  proof if drop.none_touch(sorted) { merging.nothing_merges_unless_two_touch(sorted, @drops) }
  @trails.dry_for_a_tick()
  @trails.wet_beneath(@surface, @drops)
  @ticks += 1
}

spec fn are_settled(surface: Surface, trails: Trails, drops: [Drop]) -> Bool {
  every each in drops {
    each == each.at_rest() and holding.is_held(surface, trails, each)
  }
}

// Only claims call these two, to name the drops partway through a tick.
fn drops_before_running(take world: World) -> List<Drop>? {
  world.catch_mist()
  world.evaporate()
  world.drops
}

fn drops_before_merging(take world: World) -> List<Drop>? {
  world.catch_mist()
  world.evaporate()
  world.move_drops()
  world.sort_drops()
  world.drops
}

// Drops are sorted into square blocks. Their order decides which merge first, and which gets each
// random number, so seed 1's numbers rest on both of these.
const block_side = 2048      // In micrometers.
const blocks_in_a_row = 256  // The widest surface needs 245.

// This keeps neighbors close in memory, which makes a large surface much faster. They merge in
// this order too, so each row of blocks starts from the hand's edge.
fn World.sort_drops(edit self) {
  claim is_permutation(@drops, old @drops)
  claim if drop.none_touch(old @drops) { drop.none_touch(@drops) }

  (hand, width) = (@surface.hand, @surface.width())
  @drops.sort_by_int(each => {
    each.y / block_side * blocks_in_a_row + hand.from_edge(each.x, width) / block_side
  })
}

// The mist is given for each second and square millimeter, which are 60 ticks and 100 cells.
pub spec fn World.mist_blown(self, ticks: Int) -> Int {
  @weather.mist * ticks * (@surface.design.width * @surface.design.height) / (60 * 100)
}

// Returns the nanoliters that have blown toward the surface after this many ticks.
pub fn World.mist_after(self, ticks: Int) -> Int {
  claim result == @mist_blown(ticks)

  square_micrometers = @surface.width() * @surface.height()
  @weather.mist * ticks * (square_micrometers / 10_000) / (100 * ticks_per_second)
}

// Air that can't flow through the surface has to go around it, and takes some of the mist with it.
fn percent_blown_around(surface: Surface) -> Int {
  // It's 40, less 0.8 times the percentage of holes, to the nearest percent with a half going up.
  // Both sides are multiplied by twice the area, to keep them whole.
  spec cells = surface.design.width * surface.design.height
  claim if 2 * surface.holes < cells {
    (2 * result - 1) * cells <= 80 * cells - 160 * surface.holes < (2 * result + 1) * cells
  } else {
    result == 0
  }

  area = surface.design.width * surface.design.height
  percent_times_area = max(40 * area - 80 * surface.holes, 0)
  (2 * percent_times_area + area) / (2 * area)
}

// Closing holes never wins a surface more mist, whether it's called a mesh or a pane.
pub proof fn less_hole_never_gets_more_mist(closer: Surface, opener: Surface) {
  require closer.design.width == opener.design.width, closer.design.height == opener.design.height
  require closer.holes <= opener.holes

  claim percent_blown_around(closer) >= percent_blown_around(opener)
}

spec fn is_same_place(a: Drop, b: Drop) -> Bool { a.x == b.x and a.y == b.y }

spec fn stayed_put(before: [Drop], after: [Drop]) -> Bool {
  before.size <= after.size and every at in 0..before.size {
    is_same_place(before[at], after[at]) and before[at].water <= after[at].water
  }
}

// Just this many specks have been drawn from the mist's generator, and nothing else has.
spec fn World.has_met(self, count: Int) -> Bool {
  mist_specks.generator_after(@weather.seed, @surface.width(), @surface.height(), count)
      is some(rng)
    and identical(rng, @mist_rng)
}

// The surface has met all the mist that has blown so far, and has caught no more than that.
pub spec fn World.is_fair(self) -> Bool {
  @has_met(@mist_blown(@ticks)) and @caught <= @mist_blown(@ticks)
}

// Surfaces of one size go on meeting the same specks, whatever is drawn on them or runs down them.
pub proof fn same_size_meets_same_specks(a: World, b: World) {
  require a.is_fair(), b.is_fair(), a.ticks == b.ticks
  require a.weather.mist == b.weather.mist, a.weather.seed == b.weather.seed
  require a.surface.width() == b.surface.width(), a.surface.height() == b.surface.height()

  claim identical(a.mist_rng, b.mist_rng)
}

// Mist comes in specks of one nanoliter. A speck that meets a drop joins it, even over a hole.
fn World.catch_mist(edit self) {
  claim stayed_put(old @drops, @drops)
  claim if @weather.mist == 0 { @drops == old @drops }
  claim if (old self).has_met(@mist_blown(@ticks)) { @has_met(@mist_blown(@ticks + 1)) }
  claim 0 <= @caught - old @caught <= @mist_blown(@ticks + 1) - @mist_blown(@ticks)
  claim @evaporated == old @evaporated and @collected == old @collected and @lost == old @lost

  index = Crowd.of(@drops, @surface.width(), @surface.height(), @surface.hand)
  reach = 100 - percent_blown_around(@surface)
  for number in @mist_after(@ticks)..@mist_after(@ticks + 1) {
    invariant if (old self).has_met(@mist_blown(@ticks)) { @has_met(number) }

    (x, y, luck) = mist_specks.next(edit @mist_rng, @surface.width(), @surface.height())
    if luck >= reach * 100 { continue }
    speck = land_speck(@surface, x, y, edit @rng)
    if index.find_touching(speck) is some(slot) {
      @drops[slot] = @drops[slot].holding(@drops[slot].water + 1)
      @caught += 1
    } else if luck < reach * @surface.material_under(speck.x, speck.y).catch_percent {
      @last_id += 1
      @drops.push(speck.numbered(@last_id))
      @caught += 1
    }
  }
}

// A patch that attracts water draws in some of the mist from around it. A speck that's bound for
// another solid cell tries a few spots nearby, and goes to the first that attracts it.
fn land_speck(surface: Surface, x: Int, y: Int, edit rng: random.Rng) -> Drop {
  claim result.water == 1
  claim if surface.contains(x, y) { result.is_within(surface.width(), surface.height()) }

  if surface.material_under(x, y) is :plain | :repel {
    for _ in 0..4 {
      near_x = x + rng.between(-attraction_range, attraction_range)
      near_y = y + rng.between(-attraction_range, attraction_range)
      if surface.contains(near_x, near_y) and surface.material_under(near_x, near_y) == :attract {
        return Drop(near_x, near_y, 1)
      }
    }
  }

  Drop(x, y, 1)
}

// A drop loses `drying` nanoliters a second for each millimeter of its radius. In a tick, that's
// rounded down or up to a whole unit.
spec fn least_dried(drying: Drying, drop: Drop) -> Int {
  min(drying * drop.radius / 60_000, drop.water)
}

spec fn most_dried(drying: Drying, drop: Drop) -> Int {
  min((drying * drop.radius + 59_999) / 60_000, drop.water)
}

spec fn dries_to(drying: Drying, before: Drop, after: Drop) -> Bool {
  is_same_place(before, after)
    and after.speed == before.speed
    and after.heading == before.heading
    and least_dried(drying, before) <= before.water - after.water <= most_dried(drying, before)
}

fn World.evaporate(edit self) {
  // Each drop shrinks where it is at its own rate, and none is gone unless it could have dried up.
  claim every after in @drops {
    any before in old @drops { dries_to(@weather.drying, before, after) }
  }

  claim every before in old @drops {
    (before.water <= 2 and most_dried(@weather.drying, before) == before.water)
      or any after in @drops { dries_to(@weather.drying, before, after) }
  }

  claim (old @drops).sum(each => least_dried(@weather.drying, each))
    <= @evaporated - old @evaporated
    <= (old @drops).sum(each => most_dried(@weather.drying, each))

  claim if @weather.drying == 0 { @drops == old @drops and @evaporated == old @evaporated }
  claim @caught == old @caught and @collected == old @collected and @lost == old @lost

  var remaining = List<Drop>(), vapor = 0
  for at, each in @drops {
    invariant vapor >= 0 and water_in(remaining) + vapor == water_in(@drops[..at])

    proof drop.radius_is_limited(each)

    // A tick's loss is mostly less than a unit, so the fraction is the chance of losing one more.
    whole = 1000 * ticks_per_second
    loss = min((@weather.drying * each.radius + @rng.below(whole)) / whole, each.water)
    vapor += loss
    if loss == 0 {
      remaining.push(each)
    } else if Water.of(each.water - loss) is some(left) {
      remaining.push(each.holding(left))
    }
  }

  @drops = remaining
  @evaporated += vapor
}

spec fn water_collected(surface: Surface, trails: Trails, drops: [Drop]) -> Int {
  drops.sum(each => if running.runs_into_gutter(surface, trails, each) { each.water } else { 0 })
}

spec fn water_spilled(surface: Surface, trails: Trails, drops: [Drop]) -> Int {
  drops.sum(each => if running.is_spilled(surface, trails, each) { each.water } else { 0 })
}

spec fn water_delivered(departures: [Departure]) -> Int {
  departures.sum(each => if each.is_collected { each.to.water } else { 0 })
}

// Every drop is judged against the trails as they were at the start of the tick.
fn World.move_drops(edit self) {
  // Each drop that doesn't outweigh its grip is left where it was, with all of its water.
  claim every before in old @drops {
    if holding.is_held(@surface, @trails, before) { @drops.has(before.at_rest()) }
  }

  claim if are_settled(@surface, @trails, old @drops) { @drops == old @drops }

  // Each of the others runs downhill or leaves.
  claim every before in old @drops {
    holding.is_held(@surface, @trails, before)
      or running.runs_into_gutter(@surface, @trails, before)
      or running.is_spilled(@surface, @trails, before)
      or any after in @drops { running.runs_down_to(@surface, @trails, before, after) }
  }

  // Each total grows by the water of just the drops that went that way.
  claim @collected == old @collected + water_collected(@surface, @trails, old @drops)
  claim @lost == old @lost + water_spilled(@surface, @trails, old @drops)
  claim @collected == old @collected + water_delivered(@departures)
  claim @caught == old @caught and @evaporated == old @evaporated
  claim if @surface.design.slope == 0 { @collected == old @collected }

  var remaining = List<Drop>(), departures = List<Departure>(), collected = 0, lost = 0
  for at, each in @drops {
    invariant collected == water_collected(@surface, @trails, @drops[..at])
    invariant lost == water_spilled(@surface, @trails, @drops[..at])
    invariant water_in(remaining) + collected + lost == water_in(@drops[..at])

    proof holding.solid_ground_holds(@surface, each)
    match running.advance(@surface, @trails, each) {
      :stays(moved) => {
        var runner = moved
        if running.shed_bead(@surface, edit runner, edit @rng) is some(bead) {
          @last_id += 1
          remaining.push(bead.numbered(@last_id))
        }

        remaining.push(runner)
      }
      :collected(to) => {
        collected += each.water
        departures.push(Departure { from: each, to, is_collected: true })
      }
      :spilled(to) => {
        lost += each.water
        departures.push(Departure { from: each, to, is_collected: false })
      }
      :fell_through => lost += each.water
    }
  }

  @drops = remaining
  @departures = departures
  @collected += collected
  @lost += lost
}
