// Leaves a design in the mist, at one seed. Whatever watches a run can't change it.
import ./following { Arrival }
import ./options { Options }
import ./surface { Design, Surface }
import ./world { Drying, Mist, Weather, World, ticks_per_second }
import ./yields { Tally }

pub data Run {
  history: List<Tally>,  // The totals after each second.
  totals: Tally,
  followed: Arrival?,
}

pub fn dry_world(design: Design, options: Options, seed: Int) -> World {
  claim is_dry_world(result, design, options, seed)

  World(Surface(design, seed), Weather { mist: options.mist, drying: options.drying, seed })
}

// Runs the first seed from its dry world, and shows `watch` the world after every tick.
pub fn run_first_seed<E>(
  take start: World,
  design: Design,
  options: Options,
  watch: fn(World) fails E,
) -> Run {
  proved require is_dry_world(start, design, options, options.seed)
  claim if succeeds { is_run_alone(result.totals, design, options, options.seed) }

  timing = options.timing()
  var state = start, history = List<Tally>(), followed: Arrival? = none
  for ticks in 0..timing.last_tick() {
    invariant world_after(design, options.mist, options.drying, options.seed, ticks) is some(alone)
      and identical(alone, state)

    state.tick()
    if state.ticks % ticks_per_second == 0 { history.push(Tally.of(state)) }
    followed = following.best_arrival(followed, state, timing.skipped_ticks())
    watch(state)
  }

  Run { history, totals: Tally.of(state), followed }
}

// Only the totals of a later seed are ever seen.
pub fn run_later_seed(design: Design, options: Options, seed: Int) -> Tally {
  claim is_run_alone(result, design, options, seed)

  var state = dry_world(design, options, seed)
  for ticks in 0..options.seconds * ticks_per_second {
    invariant world_after(design, options.mist, options.drying, seed, ticks) is some(alone)
      and identical(alone, state)

    state.tick()
  }

  Tally.of(state)
}

pub spec fn is_dry_world(state: World, design: Design, options: Options, seed: Int) -> Bool {
  world_after(design, options.mist, options.drying, seed, 0) is some(dry)
    and identical(dry, state)
    and state.is_fair()
}

// Whether these are the totals of a design that's left by itself in the mist, with no camera.
pub spec fn is_run_alone(tally: Tally, design: Design, options: Options, seed: Int) -> Bool {
  world_after(design, options.mist, options.drying, seed, 60 * options.seconds) is some(state)
    and state.is_fair()
    and tally == Tally.of(state)
}

spec fn world_after(design: Design, mist: Mist, drying: Drying, seed: Int, ticks: Int) -> World? {
  if ticks <= 0 { return before_any_tick(design, mist, drying, seed) }
  after_another_tick(try world_after(design, mist, drying, seed, ticks - 1))
}

// Only claims call these two. To a proof, they give none if the call doesn't return.
fn before_any_tick(design: Design, mist: Mist, drying: Drying, seed: Int) -> World? {
  World(Surface(design, seed), Weather { mist, drying, seed })
}

fn after_another_tick(take state: World) -> World? {
  state.tick()
  state
}
