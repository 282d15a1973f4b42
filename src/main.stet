// The droplets command: reads designs, leaves each in the mist, and saves what became of its water.
import cli
import io
import parallel
import system
import ./camera { Camera }
import ./film { Film }
import ./following { Arrival }
import ./options { Options }
import ./surface { Design, Surface }
import ./trial { BadInput, Trial }
import ./world { Drying, Mist, Weather, World, ticks_per_second }
import ./yields { Outcome, Tally }

// Reads every design before any is run, so that a mistake in the last doesn't waste a long wait.
fn read_trials(options: Options) -> List<Trial> {
  var trials = List<Trial>()
  for file in options.designs {
    text = io.read_text(file.path()) catch e { fail BadInput { message: "{e.unquoted()}" } }
    trials.push(Trial.of(file.text(), text, options, earlier: trials))
  }

  trials
}

fn folder_of(trial: Trial, options: Options) -> Path { "{options.out.path()}/{trial.name}" }

fn frame_name(number: Int) -> Text { "frame-{number.zero_pad(6)}.ppm" }

fn is_frame_name(name: Str) -> Bool {
  digits = name.trim_prefix("frame-").trim_suffix(".ppm")
  digits.size == 6 and digits.bytes.all(byte => byte.is_digit()) and name == "frame-{digits}.ppm"
}

fn frames_in(folder: Path) -> List<Text> {
  io.list_names(folder).filter(name => is_frame_name(name))
}

// The table goes first, so that a film that's cut short has none. The frames of an earlier, longer
// run would otherwise play on after the end of this one's.
fn remove_earlier_run(folder: Path) {
  io.remove("{folder}/yield.csv")
  for name in frames_in(folder) { io.remove("{folder}/{name}", durable: false) }
  io.sync(folder)
}

fn warn_of_earlier_frames(folder: Path) {
  if frames_in(folder).is_empty() { return }
  place = system.unquoted_line("{folder}")
  Log.line(
    "droplets: the frames in {place} are from an earlier run, and may not match its new yield.csv"
  )
}

// Keeps other runs out of a folder until the lock is dropped. A disk with no locks can't do that,
// but is still good for one run at a time.
fn wait_for_turn(folder: Path) -> io.Lock? {
  io.lock("{folder}/") catch io.Error { reason: :unsupported, .. } { none }
}

fn dry_world(design: Design, options: Options, seed: Int) -> World {
  World(Surface(design, seed), Weather { mist: options.mist, drying: options.drying, seed })
}

// Whether these are the totals of a design that's left by itself in the mist, with no camera.
spec fn is_run_alone(tally: Tally, design: Design, options: Options, seed: Int) -> Bool {
  world_after(design, options.mist, options.drying, seed, 60 * options.seconds) is some(state)
    and state.is_fair()
    and tally == Tally.of(state)
}

spec fn world_after(design: Design, mist: Mist, drying: Drying, seed: Int, ticks: Int) -> World? {
  if ticks <= 0 { return before_any_tick(design, mist, drying, seed) }
  after_another_tick(try world_after(design, mist, drying, seed, ticks - 1))
}

// Only claims call these two. To a proof, they give none if the call doesn't return.
fn before_any_tick(design: Design, mist: Mist, drying: Drying, seed: Int) -> World? {
  World(Surface(design, seed), Weather { mist, drying, seed })
}

fn after_another_tick(take state: World) -> World? {
  state.tick()
  state
}

// Runs and films the first seed, saves its files, and returns its totals and its followed drop.
fn run_first_seed(trial: Trial, options: Options) -> (Tally, Arrival?) {
  claim if succeeds { is_run_alone(result.0, trial.design, options, options.seed) }

  // The folder may have been removed while earlier surfaces ran.
  folder = folder_of(trial, options)
  io.make_folders(folder)

  var state = dry_world(trial.design, options, options.seed)
  timing = options.timing()

  var filming: Film? = none

  // A film needs the folder to itself throughout, and --no-frames only at the end.
  var turn: io.Lock? = none
  if not options.no_frames {
    turn = wait_for_turn(folder)
    remove_earlier_run(folder)
    capacity = state.mist_after(timing.last_tick())
    camera = Camera(state.surface, options.pixels, capacity, options.view, options.at)
    filming = Film(timing, camera, state, follows: options.follow)
  }

  var tallies = List<Tally>(), followed: Arrival? = none
  for tick in 1..timing.last_tick() + 1 {
    invariant world_after(trial.design, options.mist, options.drying, options.seed, tick - 1)
        is some(alone)
      and identical(alone, state)

    state.tick()
    if tick % ticks_per_second == 0 { tallies.push(Tally.of(state)) }
    followed = following.best_arrival(followed, state, timing.skipped_ticks())
    edit rolling = filming else continue
    rolling.watch(state)
    for frame in timing.frames_due(tick - 1) + 1..=timing.frames_due(tick) {
      io.save("{folder}/{frame_name(frame)}", rolling.frame(state, frame).to_ppm(), durable: false)
    }
  }

  if options.no_frames {
    turn = wait_for_turn(folder)
    warn_of_earlier_frames(folder)
  }

  io.save("{folder}/yield.csv", yields.history(tallies))
  _ = take turn
  (Tally.of(state), followed)
}

fn run_unfilmed(design: Design, options: Options, seed: Int) -> Tally {
  claim is_run_alone(result, design, options, seed)

  var state = dry_world(design, options, seed)
  for ticks in 0..options.seconds * ticks_per_second {
    invariant world_after(design, options.mist, options.drying, seed, ticks) is some(alone)
      and identical(alone, state)

    state.tick()
  }

  Tally.of(state)
}

fn run_trial(trial: Trial, options: Options) -> Outcome {
  // Each seed is run once, and gives just what it does alone.
  claim if succeeds {
    result.runs.size == options.seeds and every at, tally in result.runs {
      is_run_alone(tally, trial.design, options, options.seed + at)
    }
  }

  (first, followed) = run_first_seed(trial, options)
  later = parallel.filled_by(
    options.seeds - 1,
    at => run_unfilmed(trial.design, options, options.seed + at + 1),
  )
  Outcome { name: trial.name, runs: [first] + later, followed }
}

fn run(options: Options) {
  claim if options.no_frames { io.remove never called }
  claim never uses files except [files.read, io.make_folders, io.lock, io.remove, io.save, io.sync]

  // Every folder is made first, so that a bad one doesn't waste a long wait either.
  trials = read_trials(options)
  for trial in trials { io.make_folders(folder_of(trial, options)) }

  var outcomes = List<Outcome>()
  for trial in trials { outcomes.push(run_trial(trial, options)) }
  seeds_note = yields.seeds_note(options.seed, options.seeds)
  ending: Text = if options.follow { yields.followed_drops(outcomes) } else { "" }
  io.write_stdout(yields.comparison(outcomes) + seeds_note + ending)
}

fn main() -> u8 {
  options = cli.read<Options>("droplets") catch e { return cli.report(e) }
  run(options) catch failure {
    return match failure {
      BadInput(bad) => io.report(2, "droplets: {system.unquoted_line(bad.message)}")
      io.Error(e) => io.report(3, "droplets: {e}")
    }
  }

  0
}
