// The droplets command: reads designs, leaves each in the mist, and saves what became of its water.
import cli
import io
import system
import unicode
import ./design_file
import ./surface { Design, Slope, Surface }
import ./world { Drying, Mist, Weather, World, ticks_per_second }
import ./yields { Outcome, Tally }

// Gathers mist into drops on each surface, and compares how much water reaches the gutter.
data Options {
  designs: DesignFiles,
  out: cli.File,          // where to make a folder for each surface
  seconds: Seconds = 20,  // how long the mist blows
  mist: Mist = 80,        // nanoliters a second, toward each square millimeter
  drying: Drying = 6,     // nanoliters a second, from each millimeter of a drop's radius
  slope: Slope?,          // degrees from level, in place of each design's own
  seed: Int = 1,          // another seed gives other drops
}

Options is cli.Cli { designs as "DESIGN", out as "-o --out FOLDER" }

type DesignFiles = List<cli.File> where it.size > 0
type Seconds = Int where 1 <= it <= 3600

// Something is wrong with a design, or with how it's named.
type BadInput { message: Text }

type Trial { name: Text, design: Design }

// A surface is named after its file, without the folder or the extension.
fn surface_name(file: Str) -> Text {
  (whole, after_slash) = file.cut_last('/')
  name = after_slash else whole
  (stem, _) = name.cut_last('.')
  if stem.trim_chars(".").is_empty() { name } else { stem }
}

fn read_design(file: cli.File) -> Design {
  text = io.read_text(file.path()) catch e { fail BadInput { message: "{e.unquoted()}" } }
  design_file.parse(text) catch mistake {
    place = if mistake.line_number is some(number) { ":{number}" } else { "" }
    fail BadInput { message: "{file.text()}{place}: {mistake.problem.message}" }
  }
}

// Reads every design before any is run, so that a mistake in the last doesn't waste a long wait.
fn read_trials(options: Options) -> List<Trial> {
  var trials = List<Trial>()
  for file in options.designs {
    var design = read_design(file)
    if options.slope is some(slope) { design.slope = slope }

    // Some disks ignore case, and one surface's results would overwrite the other's.
    name = surface_name(file.text())
    if trials.any(other => unicode.name_key(other.name) == unicode.name_key(name)) {
      fail BadInput { message: "two designs are both named {name}" }
    }

    trials.push(Trial { name, design })
  }

  trials
}

fn run_trial(trial: Trial, options: Options) -> Outcome {
  folder: Path = "{options.out.path()}/{trial.name}"
  io.make_folders(folder)

  weather = Weather { mist: options.mist, drying: options.drying, seed: options.seed }
  var state = World(Surface(trial.design), weather), tallies = List<Tally>()
  for _ in 0..options.seconds {
    for _ in 0..ticks_per_second { state.tick() }
    tallies.push(Tally.of(state))
  }

  io.save("{folder}/yield.csv", yields.history(tallies))
  Outcome { name: trial.name, tally: Tally.of(state) }
}

fn run(options: Options) {
  var outcomes = List<Outcome>()
  for trial in read_trials(options) { outcomes.push(run_trial(trial, options)) }
  io.write_stdout(yields.comparison(outcomes))
}

fn main() -> u8 {
  options = cli.read<Options>("droplets") catch e { return cli.report(e) }
  run(options) catch failure {
    return match failure {
      BadInput(bad) => io.report(2, "droplets: {system.unquoted_line(bad.message)}")
      io.Error(e) => io.report(3, "droplets: {e}")
    }
  }

  0
}
