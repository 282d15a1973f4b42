// The droplets command: reads designs, leaves each in the mist, and saves what became of its water.
import cli
import io
import parallel
import system
import unicode
import ./camera { Camera }
import ./design_file
import ./film { Film, FrameRate, Slowdown, Timing }
import ./following { Arrival }
import ./framing { Pixels, Spot, View }
import ./surface { Design, Slope, Surface }
import ./world { Drying, Mist, Weather, World, ticks_per_second }
import ./yields { Outcome, Tally }

// Gathers mist into drops on each surface, and compares how much water reaches the gutter.
data Options {
  designs: DesignFiles,
  out: cli.File,          // where to make a folder for each surface
  seconds: Seconds = 20,  // how long the mist blows
  mist: Mist = 80,        // nanoliters a second, toward each square millimeter
  drying: Drying = 6,     // nanoliters a second, from each millimeter of a drop's radius
  slope: Slope?,          // degrees from level, in place of each design's own
  seed: Int = 1,          // another seed gives other mist, and other flaws
  seeds: SeedCount = 1,   // compare the means of this many seeds, from --seed up
  fps: FrameRate = 30,    // frames for each second
  pixels: Pixels = 800,   // the longer side of a frame
  skip: Size = 0,         // seconds to wait before the first frame
  view: View?,            // film a close-up of this many millimeters, such as 16x9
  at: Spot?,              // the view's center, in millimeters from the top left, such as 24,10.5
  follow: Bool,           // move the view with the largest drop that's collected
  slow: Slowdown?,        // take this many times as many frames
  no_frames: Bool,        // write only the yield tables
}
  where skip < seconds, "--skip has to be less than --seconds",
    seed <= Int.max_value() - (seeds - 1), "--seeds would run past the largest seed",
    not follow or at is none, "--at can't be used with --follow",
    at is none or view is not none, "--at needs --view",
    not follow or view is not none, "--follow needs --view",
    (seconds - skip) * fps * (slow else 1) <= most_frames, "--slow would take over 999,999 frames"

Options is cli.Cli {
  designs as "DESIGN", out as "-o --out FOLDER", view as "--view WxH", at as "--at X,Y"
}

type DesignFiles = List<cli.File> where it.size > 0
type Seconds = Int where 1 <= it <= 3600
type SeedCount = Int where 1 <= it <= 1000

// A frame's name has six digits.
const most_frames = 999_999

// Something is wrong with a design, with how it's named, or with how it's to be framed.
type BadInput { message: Text }

type Trial { name: Text, design: Design }

// A surface is named after its file, without the folder or a final .txt.
fn surface_name(file: Str) -> Text {
  (whole, after_slash) = file.cut_last('/')
  name = after_slash else whole
  (stem, some(extension)) = name.cut_last('.') else return name
  is_dropped = extension.equals_no_case_ascii("txt") and not stem.trim_chars(".").is_empty()
  if is_dropped { stem } else { name }
}

fn read_design(file: cli.File) -> Design {
  text = io.read_text(file.path()) catch e { fail BadInput { message: "{e.unquoted()}" } }
  design_file.parse(text) catch mistake {
    place = if mistake.line_number is some(number) { ":{number}" } else { "" }
    fail BadInput { message: "{file.text()}{place}: {mistake.problem.message}" }
  }
}

fn check_framing(options: Options, file: Str, design: Design) {
  (width, height) = framing.picture_size(design)
  picture = "the picture of {file}, which is {F64(width) / 1e6} by {F64(height) / 1e6} mm"
  if options.view is some(view) and not view.fits(design) {
    fail BadInput { message: "--view is larger than {picture}" }
  }

  if options.at is some(at) and not at.is_in_picture(design) {
    fail BadInput { message: "--at is outside {picture}" }
  }
}

// Reads every design before any is run, so that a mistake in the last doesn't waste a long wait.
fn read_trials(options: Options) -> List<Trial> {
  var trials = List<Trial>()
  for file in options.designs {
    var design = read_design(file)
    if options.slope is some(slope) { design.slope = slope }
    check_framing(options, file.text(), design)

    // Some disks ignore case, and one surface's results would overwrite the other's.
    name = surface_name(file.text())
    if trials.any(other => unicode.name_key(other.name) == unicode.name_key(name)) {
      fail BadInput { message: "two designs are both named {name}" }
    }

    trials.push(Trial { name, design })
  }

  trials
}

fn folder_of(trial: Trial, options: Options) -> Path { "{options.out.path()}/{trial.name}" }

fn frame_name(number: Int) -> Text { "frame-{number.zero_pad(6)}.ppm" }

fn is_frame_name(name: Str) -> Bool {
  digits = name.trim_prefix("frame-").trim_suffix(".ppm")
  digits.size == 6 and digits.bytes.all(byte => byte.is_digit()) and name == "frame-{digits}.ppm"
}

fn frames_in(folder: Path) -> List<Text> {
  io.list_names(folder).filter(name => is_frame_name(name))
}

// The table goes first, so that a film that's cut short has none. The frames of an earlier, longer
// run would otherwise play on after the end of this one's.
fn remove_earlier_run(folder: Path) {
  io.remove("{folder}/yield.csv")
  for name in frames_in(folder) { io.remove("{folder}/{name}", durable: false) }
  io.sync(folder)
}

fn warn_of_earlier_frames(folder: Path) {
  if frames_in(folder).is_empty() { return }
  place = system.unquoted_line("{folder}")
  Log.line(
    "droplets: the frames in {place} are from an earlier run, and may not match its new yield.csv"
  )
}

// Keeps other runs out of a folder until the lock is dropped. A disk with no locks can't do that,
// but is still good for one run at a time.
fn wait_for_turn(folder: Path) -> io.Lock? {
  io.lock("{folder}/") catch io.Error { reason: :unsupported, .. } { none }
}

fn dry_world(design: Design, options: Options, seed: Int) -> World {
  World(Surface(design, seed), Weather { mist: options.mist, drying: options.drying, seed })
}

// Whether these are the totals of a design that's left by itself in the mist, with no camera.
spec fn is_run_alone(tally: Tally, design: Design, options: Options, seed: Int) -> Bool {
  world_after(design, options.mist, options.drying, seed, 60 * options.seconds) is some(state)
    and state.is_fair()
    and tally == Tally.of(state)
}

spec fn world_after(design: Design, mist: Mist, drying: Drying, seed: Int, ticks: Int) -> World? {
  if ticks <= 0 { return before_any_tick(design, mist, drying, seed) }
  after_another_tick(try world_after(design, mist, drying, seed, ticks - 1))
}

// Only claims call these two. To a proof, they give none if the call doesn't return.
fn before_any_tick(design: Design, mist: Mist, drying: Drying, seed: Int) -> World? {
  World(Surface(design, seed), Weather { mist, drying, seed })
}

fn after_another_tick(take state: World) -> World? {
  state.tick()
  state
}

// Runs and films the first seed, saves its files, and returns its totals and its followed drop.
fn run_first_seed(trial: Trial, options: Options) -> (Tally, Arrival?) {
  claim if succeeds { is_run_alone(result.0, trial.design, options, options.seed) }

  // The folder may have been removed while earlier surfaces ran.
  folder = folder_of(trial, options)
  io.make_folders(folder)

  var state = dry_world(trial.design, options, options.seed)
  timing = Timing {
    seconds: options.seconds,
    skip: options.skip,
    fps: options.fps,
    slow: options.slow,
  }

  var filming: Film? = none

  // A film needs the folder to itself throughout, and --no-frames only at the end.
  var turn: io.Lock? = none
  if not options.no_frames {
    turn = wait_for_turn(folder)
    remove_earlier_run(folder)
    capacity = state.mist_after(timing.last_tick())
    camera = Camera(state.surface, options.pixels, capacity, options.view, options.at)
    filming = Film(timing, camera, state, follows: options.follow)
  }

  var tallies = List<Tally>(), followed: Arrival? = none
  for tick in 1..timing.last_tick() + 1 {
    invariant world_after(trial.design, options.mist, options.drying, options.seed, tick - 1)
        is some(alone)
      and identical(alone, state)

    state.tick()
    if tick % ticks_per_second == 0 { tallies.push(Tally.of(state)) }
    followed = following.best_arrival(followed, state, timing.skipped_ticks())
    edit rolling = filming else continue
    rolling.watch(state)
    for frame in timing.frames_due(tick - 1) + 1..=timing.frames_due(tick) {
      io.save("{folder}/{frame_name(frame)}", rolling.frame(state, frame).to_ppm(), durable: false)
    }
  }

  if options.no_frames {
    turn = wait_for_turn(folder)
    warn_of_earlier_frames(folder)
  }

  io.save("{folder}/yield.csv", yields.history(tallies))
  _ = take turn
  (Tally.of(state), followed)
}

fn run_unfilmed(design: Design, options: Options, seed: Int) -> Tally {
  claim is_run_alone(result, design, options, seed)

  var state = dry_world(design, options, seed)
  for ticks in 0..options.seconds * ticks_per_second {
    invariant world_after(design, options.mist, options.drying, seed, ticks) is some(alone)
      and identical(alone, state)

    state.tick()
  }

  Tally.of(state)
}

fn run_trial(trial: Trial, options: Options) -> Outcome {
  // Each seed is run once, and gives just what it does alone.
  claim if succeeds {
    result.runs.size == options.seeds and every at, tally in result.runs {
      is_run_alone(tally, trial.design, options, options.seed + at)
    }
  }

  (first, followed) = run_first_seed(trial, options)
  later = parallel.filled_by(
    options.seeds - 1,
    at => run_unfilmed(trial.design, options, options.seed + at + 1),
  )
  Outcome { name: trial.name, runs: [first] + later, followed }
}

fn run(options: Options) {
  claim if options.no_frames { io.remove never called }
  claim never uses files except [files.read, io.make_folders, io.lock, io.remove, io.save, io.sync]

  // Every folder is made first, so that a bad one doesn't waste a long wait either.
  trials = read_trials(options)
  for trial in trials { io.make_folders(folder_of(trial, options)) }

  var outcomes = List<Outcome>()
  for trial in trials { outcomes.push(run_trial(trial, options)) }
  seeds_note = yields.seeds_note(options.seed, options.seeds)
  ending: Text = if options.follow { yields.followed_drops(outcomes) } else { "" }
  io.write_stdout(yields.comparison(outcomes) + seeds_note + ending)
}

fn main() -> u8 {
  options = cli.read<Options>("droplets") catch e { return cli.report(e) }
  run(options) catch failure {
    return match failure {
      BadInput(bad) => io.report(2, "droplets: {system.unquoted_line(bad.message)}")
      io.Error(e) => io.report(3, "droplets: {e}")
    }
  }

  0
}
