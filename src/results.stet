// A surface's folder, which holds its frames and its table. This is a part of main, since
// package.stet lets no other module use files.
//
// A table never sits silently beside another run's frames. There are just two ways to save one, and
// each has the folder to itself. `Footage` first removes every earlier frame, and
// `replace_only_the_table` first warns of any.
part of main

fn folder_of(trial: Trial, options: Options) -> Path { "{options.out.path()}/{trial.name}" }

// A film that's being saved. It keeps other runs out of its folder from start to finish.
type Footage { folder: Path, turn: io.Lock? }

fn Footage.start(folder: Path) -> Footage {
  turn = wait_for_turn(folder)
  remove_earlier_run(folder)
  Footage { folder, turn }
}

fn Footage.save_frame(self, number: Int, picture: Image) {
  io.save("{@folder}/{frame_name(number)}", picture.to_ppm(), durable: false)
}

// The table comes last, so that a film that's cut short has none.
fn Footage.finish(take self, history: [Tally]) {
  save_table(@folder, history)
  _ = take @turn
}

fn replace_only_the_table(folder: Path, history: [Tally]) {
  _turn = wait_for_turn(folder)
  warn_of_earlier_frames(folder)
  save_table(folder, history)
}

// Keeps other runs out of a folder until the lock is dropped. A disk with no locks can't do that,
// but is still good for one run at a time.
fn wait_for_turn(folder: Path) -> io.Lock? {
  io.lock("{folder}/") catch io.Error { reason: :unsupported, .. } { none }
}

// The table goes first, so that it's never left with only some of its frames. Those of a longer
// film would otherwise play on after the end of this one's.
fn remove_earlier_run(folder: Path) {
  io.remove(table_in(folder))
  for name in frames_in(folder) { io.remove("{folder}/{name}", durable: false) }
  io.sync(folder)
}

fn warn_of_earlier_frames(folder: Path) {
  if frames_in(folder).is_empty() { return }
  place = system.unquoted_line("{folder}")
  Log.line(
    "droplets: the frames in {place} are from an earlier run, and may not match its new yield.csv"
  )
}

fn save_table(folder: Path, history: [Tally]) { io.save(table_in(folder), yields.history(history)) }

fn table_in(folder: Path) -> Path { "{folder}/yield.csv" }

fn frame_name(number: Int) -> Text { "frame-{number.zero_pad(6)}.ppm" }

fn is_frame_name(name: Str) -> Bool {
  digits = name.trim_prefix("frame-").trim_suffix(".ppm")
  digits.size == 6 and digits.bytes.all(byte => byte.is_digit()) and name == "frame-{digits}.ppm"
}

fn frames_in(folder: Path) -> List<Text> {
  io.list_names(folder).filter(name => is_frame_name(name))
}
