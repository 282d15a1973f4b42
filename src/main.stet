// The droplets command: reads designs, leaves each in the mist, and saves what became of its water.
part results

import cli
import io
import parallel
import system
import ./camera { Camera }
import ./film { Film }
import ./image { Image }
import ./options { Options }
import ./runs { Run, is_run_alone }
import ./surface { Design }
import ./trial { BadInput, Trial }
import ./yields { Outcome, Tally }

// Reads every design before any is run, so that a mistake in the last doesn't waste a long wait.
fn read_trials(options: Options) -> List<Trial> {
  var trials = List<Trial>()
  for file in options.designs {
    text = io.read_text(file.path()) catch e { fail BadInput { message: "{e.unquoted()}" } }
    trials.push(Trial.of(file.text(), text, options, earlier: trials))
  }

  trials
}

fn film_first_seed(folder: Path, design: Design, options: Options) -> Run {
  claim if succeeds { is_run_alone(result.totals, design, options, options.seed) }

  start = runs.dry_world(design, options, options.seed)
  footage = Footage.start(folder)
  timing = options.timing()
  capacity = start.mist_after(timing.last_tick())
  camera = Camera(start.surface, options.pixels, capacity, options.view, options.at)
  var film = Film(timing, camera, start, follows: options.follow)
  first = runs.run_first_seed(start, design, options, state => {
    film.watch(state)
    for number in timing.frames_due(state.ticks - 1) + 1..=timing.frames_due(state.ticks) {
      footage.save_frame(number, film.frame(state, number))
    }
  })

  footage.finish(first.history)
  first
}

fn tabulate_first_seed(folder: Path, design: Design, options: Options) -> Run {
  claim if succeeds { is_run_alone(result.totals, design, options, options.seed) }

  start = runs.dry_world(design, options, options.seed)
  first = runs.run_first_seed(start, design, options, _ => {})
  replace_only_the_table(folder, first.history)
  first
}

fn run_trial(trial: Trial, options: Options) -> Outcome {
  // Each seed is run once, and gives just what it does alone.
  claim if succeeds {
    result.runs.size == options.seeds and every at, tally in result.runs {
      is_run_alone(tally, trial.design, options, options.seed + at)
    }
  }

  // The folder may have been removed while earlier surfaces ran.
  folder = folder_of(trial, options)
  io.make_folders(folder)

  first = if options.no_frames {
    tabulate_first_seed(folder, trial.design, options)
  } else {
    film_first_seed(folder, trial.design, options)
  }

  later = parallel.filled_by(
    options.seeds - 1,
    at => runs.run_later_seed(trial.design, options, options.seed + at + 1),
  )
  Outcome { name: trial.name, runs: [first.totals] + later, followed: first.followed }
}

fn run(options: Options) {
  claim if options.no_frames { io.remove never called }
  claim never uses files except [files.read, io.make_folders, io.lock, io.remove, io.save, io.sync]

  // Every folder is made first, so that a bad one doesn't waste a long wait either.
  trials = read_trials(options)
  for trial in trials { io.make_folders(folder_of(trial, options)) }

  var outcomes = List<Outcome>()
  for trial in trials { outcomes.push(run_trial(trial, options)) }
  seeds_note = yields.seeds_note(options.seed, options.seeds)
  ending: Text = if options.follow { yields.followed_drops(outcomes) } else { "" }
  io.write_stdout(yields.comparison(outcomes) + seeds_note + ending)
}

fn main() -> u8 {
  options = cli.read<Options>("droplets") catch e { return cli.report(e) }
  run(options) catch failure {
    return match failure {
      BadInput(bad) => io.report(2, "droplets: {system.unquoted_line(bad.message)}")
      io.Error(e) => io.report(3, "droplets: {e}")
    }
  }

  0
}
