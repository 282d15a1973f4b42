// Helpers for the tests in command/, which run the real main on a simulated machine.
import server/scenarios {
  CommandResult, main_host, read_file, read_file_bytes, run_command, write_file,
}

pub const net = "size 8 8\nmesh 2 0.5\n"

// The weather of many tests, and the rest of the row that net.txt and pane.txt each get in it.
pub const shower = "--seconds 10 --mist 300"
pub const net_in_shower = "130,159      17,419       1,630  4,738    106,372  55.4%"
pub const pane_in_shower = "110,436      10,897       2,538      0     97,001  50.5%"

// Short runs in the thickest mist, and the quickest film.
pub const downpour = "--seconds 3 --mist 1000 --no-frames"
pub const short_film = "wax.txt --out o --seconds 3 --mist 1000 --pixels 36"
pub const tiny_film = "wax.txt --seconds 1 --fps 2 --pixels 16"

// Runs a scene on a machine that has the program, and a few designs.
pub fn with_tool(scene: fn()) {
  files: List<(Str, [u8])> = [
    ("glass.txt", "size 5 5"),
    ("wax.txt", "size 5 5\nrepel all\ngutter 0 3"),
    ("bad.txt", "size 5 5\nrepel disc 1"),
    ("pane.txt", "size 8 8\n"),
    ("net.txt", net),
  ]
  scenarios.run(main, autostart: false, files: files, scene)
}

// Returns all that a command prints, if `rows` is its table. `seeds` are the first and the last of
// several, and `drops` are the lines of --follow.
pub fn comparison(rows: [Str], seeds: (Int, Int)? = none, drops: [Str] = []) -> CommandResult {
  var stdout = "{rows.join("\n")}\n\n"
  stdout += "Water is in nanoliters. Yield is the share of the mist that reached the gutter.\n"
  if seeds is some((first, last)) {
    stdout += "Each row is the mean of seeds {first} to {last}. "
    stdout += "The saved files are of seed {first}.\n"
  }

  for line in drops { stdout += "{line}\n" }
  CommandResult { exit_code: 0, stdout }
}

pub fn expect_comparison(options: Str, rows: [Str]) {
  expect run_command("{options} --out out --no-frames") == comparison(rows)
}

pub fn refusal(message: Str) -> CommandResult {
  CommandResult { exit_code: 2, stderr: "droplets: {message}\n" }
}

pub fn warning(folder: Str) -> Text {
  "droplets: the frames in {folder} are from an earlier run, and may not match its new yield.csv\n"
}

pub fn yield_table(folder: Str) -> Text {
  read_file("{folder}/yield.csv") else panic("it's missing")
}

pub fn numbers_in(row: Str) -> List<Int> { row.split(',').filter_map(cell => cell.to_int()) }

// What a surface's folder holds. Each frame is under its number.
pub data Results { table_text: Text?, frames: Map<Int, List<u8>> }

pub fn results_in(folder: Str) -> Results {
  var frames = Map<Int, List<u8>>()
  for path in main_host().edit_disk(disk => disk.files.keys()) {
    digits = path.strip_prefix("{folder}/frame-")?.strip_suffix(".ppm") else continue
    if digits.size == 6 and digits.parse_digits(10) is some(number) {
      frames[number] = read_file_bytes(path) else panic("it's listed")
    }
  }

  Results { table_text: read_file("{folder}/yield.csv"), frames }
}

// Returns a folder's frames in order, which have to be numbered from 1 with no gaps.
pub fn film_in(folder: Str) -> List<List<u8>> {
  frames = results_in(folder).frames
  List.filled_by(frames.size, at => frames.get(at + 1) else panic("a frame is missing"))
}

// An earlier run's three frames, and its table.
pub fn leave_earlier_results(folder: Str) -> Results {
  for number in 1..=3 { write_file("{folder}/frame-00000{number}.ppm", "earlier") }
  write_file("{folder}/yield.csv", "earlier")
  results_in(folder)
}
