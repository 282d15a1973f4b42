// The tables that say where each surface's water went.
import unicode
import ./following { Arrival }
import ./rounding { divide_parts, nearest }
import ./world { World }

// A surface's totals so far, in nanoliters.
pub type Tally {
  pub readonly seconds: Int,
  pub readonly mist: Int,
  pub readonly caught: Int,
  pub readonly on_surface: Int,
  pub readonly evaporated: Int,
  pub readonly collected: Int,
  pub readonly lost: Int,
  pub readonly drops: Int,
}
  // Every row of every table adds up.
  claim @caught == @on_surface + @evaporated + @collected + @lost

  // No surface catches more than the mist that blew, so no yield is over 100%.
  claim 0 <= @collected <= @caught <= @mist

pub fn Tally.of(state: World) -> Tally {
  proved require state.is_fair()
  claim result.seconds == state.ticks / 60 and result.mist == state.mist_blown(state.ticks)
  claim result.caught == state.caught and result.evaporated == state.evaporated
  claim result.collected == state.collected and result.lost == state.lost

  Tally {
    seconds: state.ticks / world.ticks_per_second,
    mist: state.mist_after(state.ticks),
    caught: state.caught,
    on_surface: state.drops.sum(each => each.water),
    evaporated: state.evaporated,
    collected: state.collected,
    lost: state.lost,
    drops: state.drops.size,
  }
}

// Returns one surface's yield table, as CSV.
pub fn history(tallies: [Tally]) -> Text {
  var text = "seconds,mist_nl,caught_nl,on_surface_nl,evaporated_nl,collected_nl,lost_nl,drops\n"
  for row in tallies {
    text.add("{row.seconds},{row.mist},{row.caught},{row.on_surface},")
    text.add("{row.evaporated},{row.collected},{row.lost},{row.drops}\n")
  }

  text
}

// A row of the comparison: the mean of a surface's runs, in whole nanoliters.
data Mean { caught: Int, on_surface: Int, evaporated: Int, lost: Int, collected: Int }

fn Mean.of(runs: [Tally]) -> Mean {
  require runs.size > 0
  claim result.caught == result.on_surface + result.evaporated + result.lost + result.collected
  claim result.caught == nearest(runs.sum(run => run.caught), runs.size)

  // No part is out by a whole nanoliter, so water that no run had is never shown.
  claim (result.on_surface * runs.size - runs.sum(run => run.on_surface)).abs() < runs.size
  claim (result.evaporated * runs.size - runs.sum(run => run.evaporated)).abs() < runs.size
  claim (result.lost * runs.size - runs.sum(run => run.lost)).abs() < runs.size
  claim (result.collected * runs.size - runs.sum(run => run.collected)).abs() < runs.size

  // Each part is the nearest to its mean, unless that wouldn't add up.
  spec best = (
    nearest(runs.sum(run => run.on_surface), runs.size),
    nearest(runs.sum(run => run.evaporated), runs.size),
    nearest(runs.sum(run => run.lost), runs.size),
    nearest(runs.sum(run => run.collected), runs.size),
  )
  claim if best.0 + best.1 + best.2 + best.3 == result.caught {
    (result.on_surface, result.evaporated, result.lost, result.collected) == best
  }

  totals = [
    runs.sum(run => run.on_surface),
    runs.sum(run => run.evaporated),
    runs.sum(run => run.lost),
    runs.sum(run => run.collected),
  ]
  prove runs.sum(run => run.caught) == totals[0] + totals[1] + totals[2] + totals[3]
  prove totals.sum() == totals[0] + totals[1] + totals[2] + totals[3]
  shares = divide_parts(totals, runs.size)
  prove shares.sum() == shares[0] + shares[1] + shares[2] + shares[3]
  [on_surface, evaporated, lost, collected] = shares
  Mean {
    caught: on_surface + evaporated + lost + collected,
    on_surface,
    evaporated,
    lost,
    collected,
  }
}

// `runs` has each seed's final totals, and `followed` is the first seed's drop.
pub data Outcome { name: Text, runs: List<Tally>, followed: Arrival? = none } where runs.size > 0

// Returns the share of the mist that reached the gutter, which doesn't favor a larger surface.
fn Outcome.yield_percent(self) -> F64? {
  (collected, mist) = (@runs.sum(run => run.collected), @runs.sum(run => run.mist))
  if mist == 0 { none } else { 100.0 * F64(collected) / F64(mist) }
}

fn ranked(outcomes: [Outcome]) -> List<Outcome> {
  outcomes.sorted_by(each => -(each.yield_percent() else 0.0))
}

// Returns a line about each surface's followed drop, in the order of the comparison.
pub fn followed_drops(outcomes: [Outcome]) -> Text {
  ranked(outcomes).map(each => "{each.name}: {following.describe(each.followed)}\n").join("")
}

// Returns the table that compares the surfaces, with the best yield first.
pub fn comparison(outcomes: [Outcome]) -> Text {
  var rows: List<List<Text>> = [
    ["surface", "caught", "on surface", "evaporated", "lost", "collected", "yield"],
  ]
  for outcome in ranked(outcomes) {
    mean = Mean.of(outcome.runs)
    rows.push([
      outcome.name,
      mean.caught.with_commas(),
      mean.on_surface.with_commas(),
      mean.evaporated.with_commas(),
      mean.lost.with_commas(),
      mean.collected.with_commas(),
      if outcome.yield_percent() is some(percent) { "{percent.to_fixed(1)}%" } else { "-" },
    ])
  }

  columns = unicode.format_table(rows, [:left, :right, :right, :right, :right, :right, :right])
  "{columns}\nWater is in nanoliters. Yield is the share of the mist that reached the gutter.\n"
}

// Returns the line that says which seeds were averaged, or nothing if there was only one.
pub fn seeds_note(first: Int, count: Int) -> Text {
  if count == 1 { return "" }
  last = first + (count - 1)
  "Each row is the mean of seeds {first} to {last}. The saved files are of seed {first}.\n"
}
