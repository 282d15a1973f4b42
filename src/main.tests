// These tests run the real main on a simulated machine.
import sim
import system { FakeDisk }
import server/scenarios {
  CommandResult, main_host, read_file, read_file_bytes, run_command, write_file,
}
import ./helpers { Take }

const net = "size 8 8\nmesh 2 0.5\n"

// The weather of many tests, and the rest of the row that net.txt and pane.txt each get in it.
const shower = "--seconds 10 --mist 300"
const net_in_shower = "130,159      17,419       1,630  4,738    106,372  55.4%"
const pane_in_shower = "110,436      10,897       2,538      0     97,001  50.5%"

// Runs a scene on a machine that has the program, and a few designs.
fn with_tool(scene: fn()) {
  files: List<(Str, [u8])> = [
    ("glass.txt", "size 5 5"),
    ("wax.txt", "size 5 5\nrepel all\ngutter 0 3"),
    ("bad.txt", "size 5 5\nrepel disc 1"),
    ("pane.txt", "size 8 8\n"),
    ("net.txt", net),
  ]
  scenarios.run(main, autostart: false, files: files, scene)
}

const downpour = "--seconds 3 --mist 1000 --no-frames"

fn yield_table(folder: Str) -> Text { read_file("{folder}/yield.csv") else panic("it's missing") }

fn numbers_in(row: Str) -> List<Int> { row.split(',').filter_map(cell => cell.to_int()) }

test "each surface gets a yield table that adds up, and ends as the comparison says"
    with scenarios {
  with_tool(() => {
    run = run_command("glass.txt wax.txt --out o {downpour}")
    expect run.exit_code == 0 and run.stderr == ""
    for name in ["glass", "wax"] {
      table_text = yield_table("o/{name}")
      rows = table_text.lines()[1..].map(row => numbers_in(row))
      expect rows.map(row => (row[0], row[1])) == [(1, 25_000), (2, 50_000), (3, 75_000)]
      for row in rows { expect row[2] == row[3] + row[4] + row[5] + row[6] }
      expect rows[2][5] > 0

      line =
        run.stdout.lines().first_where(each => each.starts_with(name)) else panic("it's listed")
      expect line.words().list()[1..6].join(" ")
        == [2, 3, 4, 6, 5].map(column => rows[2][column].with_commas()).join(" ")
    }
  })
}

test "a surface's yield depends on the seed, and not on the other surfaces" with scenarios {
  with_tool(() => {
    _ = run_command("wax.txt --out alone {downpour}")
    _ = run_command("glass.txt wax.txt --out together {downpour}")
    _ = run_command("wax.txt --out reseeded --seed 2 {downpour}")
    expect yield_table("alone/wax") == yield_table("together/wax")
    expect yield_table("alone/wax") != yield_table("reseeded/wax")
  })
}

test "--slope overrides the design's" with scenarios {
  with_tool(() => {
    expect run_command("wax.txt --out o --slope 0 {downpour}").stdout.contains(" 0.0%")
  })
}

test "--slope gives the yield of a design with that slope, whether it's steeper or not"
    with scenarios {
  with_tool(() => {
    write_file("gentle.txt", "size 5 5\nrepel all\ngutter 0 3\nslope 20")
    _ = run_command("gentle.txt wax.txt --out own {downpour}")
    _ = run_command("gentle.txt --out o --slope 90 {downpour}")
    _ = run_command("wax.txt --out o --slope 20 {downpour}")
    expect yield_table("o/gentle") == yield_table("own/wax")
    expect yield_table("o/wax") == yield_table("own/gentle")
    expect yield_table("own/wax") != yield_table("own/gentle")
  })
}

// Returns all that a command prints, if `rows` is its table. `seeds` are the first and the last of
// several, and `drops` are the lines of --follow.
fn comparison(rows: [Str], seeds: (Int, Int)? = none, drops: [Str] = []) -> CommandResult {
  var stdout = "{rows.join("\n")}\n\n"
  stdout += "Water is in nanoliters. Yield is the share of the mist that reached the gutter.\n"
  if seeds is some((first, last)) {
    stdout += "Each row is the mean of seeds {first} to {last}. "
    stdout += "The saved files are of seed {first}.\n"
  }

  for line in drops { stdout += "{line}\n" }
  CommandResult { exit_code: 0, stdout }
}

fn expect_comparison(options: Str, rows: [Str]) {
  expect run_command("{options} --out out --no-frames") == comparison(rows)
}

test "a mesh with no holes collects what the same pane does" with scenarios {
  with_tool(() => {
    write_file("pane.txt", "size 12 12")
    write_file("solid.txt", "size 12 12\nmesh 60 59")
    expect_comparison("pane.txt solid.txt --seconds 30", [
      "surface   caught  on surface  evaporated    lost  collected  yield",
      "pane     198,887      55,208      16,446  21,964    105,269  30.5%",
      "solid    198,887      55,208      16,446  21,964    105,269  30.5%",
    ])
    expect yield_table("out/solid") == yield_table("out/pane")
  })
}

test "a mesh with no holes matches its pane with patches, a gutter and a slope too" with scenarios {
  with_tool(() => {
    write_file("solid.txt", "size 6 6\nmesh 20 12\ngutter 1 4\nrepel all\nattract dots 3 0.8")
    write_file("pane.txt", "size 6 6\ngutter 1 4\nrepel all\nattract dots 3 0.8")
    expect_comparison("solid.txt pane.txt --seconds 6 --mist 500 --slope 60 --seed 1", [
      "surface  caught  on surface  evaporated    lost  collected  yield",
      "solid    61,341       6,355         756  12,961     41,269  38.2%",
      "pane     61,341       6,355         756  12,961     41,269  38.2%",
    ])
    expect yield_table("out/solid") == yield_table("out/pane")

    for seed in [7, 0, -7] {
      _ = run_command(
        "solid.txt pane.txt -o o --seconds 6 --mist 500 --slope 60 --seed {seed} --no-frames"
      )
      expect yield_table("o/solid") == yield_table("o/pane")
      expect yield_table("o/pane") != yield_table("out/pane")
    }
  })
}

test "the default seed keeps the flaws that it has always had" with scenarios {
  with_tool(() => {
    write_file("left.txt", "size 24 24\nmesh 2 0.4\ngutter 0 12\n")
    write_file("right.txt", "size 24 24\nmesh 2 0.4\ngutter 12 24\n")
    expect_comparison("left.txt right.txt --seconds 30", [
      "surface   caught  on surface  evaporated     lost  collected  yield",
      "right    836,016     130,719      35,013  362,440    307,844  22.3%",
      "left     836,016     130,719      35,013  380,353    289,931  21.0%",
    ])
  })
}

// A level pane that attracts all over, and doesn't dry, holds just the mist that reaches it.
fn write_level(name: Str, side: Int) {
  write_file("{name}.txt", "size {side} {side}\nslope 0\nattract all\n")
}

test "other seeds keep their mist" with scenarios {
  with_tool(() => {
    write_level("level", 6)
    expect_comparison("level.txt --seconds 6 --mist 500 --drying 0 --seed 7", [
      "surface  caught  on surface  evaporated  lost  collected  yield",
      "level    65,063      65,063           0     0          0   0.0%",
    ])
    write_level("level", 8)
    expect_comparison("level.txt --seconds 2 --drying 0 --seed -7", [
      "surface  caught  on surface  evaporated  lost  collected  yield",
      "level     6,126       6,126           0     0          0   0.0%",
    ])
  })
}

test "at other seeds too, a yield doesn't depend on the other surfaces or on filming"
    with scenarios {
  with_tool(() => {
    weather = "--seconds 3 --mist 1000 --seed {each(0, -7, 2)}"
    _ = run_command("wax.txt --out alone {weather} --no-frames")
    _ = run_command("glass.txt wax.txt --out filmed {weather} --fps 2 --pixels 16")
    expect yield_table("alone/wax") == yield_table("filmed/wax")
  })
}

test "mist blows through a net, and around a mesh with no holes" with scenarios {
  with_tool(() => {
    write_file("solid.txt", "size 8 8\nmesh 30 20")
    expect_comparison("net.txt solid.txt {shower}", [
      "surface   caught  on surface  evaporated   lost  collected  yield",
      "net      {net_in_shower}",
      "solid    {pane_in_shower}",
    ])
  })
}

test "no mist blows around a mesh that's just half holes within its edges" with scenarios {
  with_tool(() => {
    write_file("half.txt", "size 3 4\nmesh 100 2")
    expect_comparison("half.txt --seconds 5 --mist 1000", [
      "surface  caught  on surface  evaporated   lost  collected  yield",
      "half     34,830       3,886         139  8,302     22,503  37.5%",
    ])
  })
}

test "a level mesh with no holes catches only the mist that doesn't blow around it" with scenarios {
  with_tool(() => {
    write_file("solid.txt", "size 4 4\nslope 0\nmesh 10 9\nattract all")
    expect_comparison("solid.txt --seconds 3 --mist 1000 --drying 0", [
      "surface  caught  on surface  evaporated  lost  collected  yield",
      "solid    28,700      28,700           0     0          0   0.0%",
    ])
  })
}

test "lines of 0.3 mm yield what stripes of 0.3 mm do, and not what wider lines do" with scenarios {
  with_tool(() => {
    write_file("thin.txt", "size 5 5\nrepel all\nattract line 2.5 0 2.5 5 0.3")
    write_file("wide.txt", "size 5 5\nrepel all\nattract line 2.5 0 2.5 5 0.4")
    write_file("stripe.txt", "size 5 5\nrepel all\nattract stripes 5.1 0.3")
    _ = run_command("thin.txt wide.txt stripe.txt --out o {downpour}")
    expect yield_table("o/thin") != yield_table("o/wide")
    expect yield_table("o/thin") == yield_table("o/stripe")
  })
}

fn refusal(message: Str) -> CommandResult {
  CommandResult { exit_code: 2, stderr: "droplets: {message}\n" }
}

test "bad input is refused before anything is written" with scenarios {
  with_tool(() => {
    write_file("b/Glass.txt", "size 1 1")
    expect run_command("glass.txt bad.txt -o o") == refusal("bad.txt:2: expected disc X Y RADIUS")
    expect run_command("glass.txt x -o o") == refusal("x: no such file or folder")
    expect run_command("glass.txt b/Glass.txt -o o") == refusal("two designs are both named Glass")
    write_file("empty.txt", "")
    expect run_command("empty.txt -o o")
      == refusal("empty.txt: there's no line that says size WIDTH HEIGHT")
    for option in [
      "--mist 1001", "--drying -1", "--slope 91", "--seconds 0", "--fps 61", "--pixels 15",
      "--skip 20",
    ] {
      expect run_command("glass.txt -o o {option}").exit_code == 2
    }

    expect read_file("o/glass/yield.csv") is none
  })
}

test "output that can't be saved is reported" with scenarios {
  with_tool(() => { expect run_command("glass.txt --out wax.txt").exit_code == 3 })
}

const short_film = "wax.txt --out o --seconds 3 --mist 1000 --pixels 36"

test "frames are numbered from 1, and filming doesn't change the yield" with scenarios {
  with_tool(() => {
    expect run_command("{short_film} --fps 2") == run_command("wax.txt --out unfilmed {downpour}")
    expect yield_table("o/wax") == yield_table("unfilmed/wax")
    frames = film_in("o/wax")
    expect frames.size == 6 and film_in("unfilmed/wax").is_empty()
    for bytes in frames {
      expect bytes.starts_with("P6\n32 36\n255\n") and bytes.size == 13 + 32 * 36 * 3
    }
  })
}

test "a shorter film replaces the whole of a longer one, and nothing else" with scenarios {
  with_tool(() => {
    _ = run_command("{short_film} --fps 2")
    longer = film_in("o/wax")
    others = ["frame-1.ppm", "frame-000009.ppm.bak", "frame-poster.ppm", "000009"]
    for name in others { write_file("o/wax/{name}", "mine") }

    _ = run_command("{short_film} --no-frames")
    expect longer.size == 6 and film_in("o/wax") == longer

    _ = run_command("{short_film} --fps 1 --skip 1")
    shorter = film_in("o/wax")
    expect shorter.size == 2 and shorter[1] == longer[5] and shorter[0] != longer[5]
    for name in others { expect read_file("o/wax/{name}") == "mine" }
  })
}

test "each frame is the picture of its own tick, at 30 a second unless --fps says" with scenarios {
  with_tool(() => {
    cases: List<(Str, List<Int>)> = [
      ("", List.filled_by(30, at => 2 * at + 2)),
      ("--fps 7", [9, 18, 26, 35, 43, 52, 60]),
    ]
    (option, ticks) = cases[each(0, 1)]
    _ = run_command("wax.txt --out o --seconds 2 --skip 1 --mist 1000 --pixels 36 {option}")

    var shot = Take("size 5 5\nrepel all\ngutter 0 3", mist: 1000, drying: 6)
    camera = Camera(shot.state.surface, 36, gutter_capacity: 50_000)  // That's all the run's mist.
    frames = film_in("o/wax")
    for at, tick in ticks {
      shot.run(60 + tick - shot.state.ticks)
      expect frames[at] == camera.shoot(shot.scene()).to_ppm()
    }

    expect shot.state.collected > 0 and frames.size == ticks.size
  })
}

fn warning(folder: Str) -> Text {
  "droplets: the frames in {folder} are from an earlier run, and may not match its new yield.csv\n"
}

test "--no-frames says that the frames beside its table are from an earlier run" with scenarios {
  with_tool(() => {
    expect run_command("net.txt --out out {shower} --fps 2 --pixels 64") == comparison([
      "surface   caught  on surface  evaporated   lost  collected  yield",
      "net      {net_in_shower}",
    ])
    frames = film_in("out/net")

    printed = comparison([
      "surface  caught  on surface  evaporated  lost  collected  yield",
      "net       2,952       2,210         742     0          0   0.0%",
    ])
    expect run_command("net.txt --out out --no-frames --seconds 5 --mist 20")
      == CommandResult { ..printed, stderr: warning("out/net") }
    expect yield_table("out/net").lines().size == 1 + 5
    expect frames.size == 20 and film_in("out/net") == frames
  })
}

test "a film that fails partway has no table" with scenarios {
  with_tool(() => {
    _ = run_command("{short_film} --fps 1 --seed 2")
    earlier = film_in("o/wax")
    main_host().edit_disk(disk => { disk.denied = ["o/wax/frame-000005.ppm"] })
    expect run_command("{short_film} --fps 2").exit_code == 3
    left = film_in("o/wax")
    expect left.size == 4 and left[0] != earlier[0]
    expect read_file("o/wax/yield.csv") is none
  })
}

test "--no-frames warns once for each surface that has a frame, and for no other file"
    with scenarios {
  with_tool(() => {
    write_file("out/pane/frame-000007.ppm", "P6\n1 1\n255\nabc")
    others = ["frame-1.ppm", "frame-000009.ppm.bak", "frame-poster.ppm", "000009", "yield.csv.old"]
    for name in others { write_file("out/glass/{name}", "mine") }

    printed = comparison([
      "surface   caught  on surface  evaporated  lost  collected  yield",
      "pane     111,130      34,642       2,123     0     74,365  38.7%",
    ])
    expect run_command("pane.txt --out out --no-frames {shower} --slope 30")
      == CommandResult { ..printed, stderr: warning("out/pane") }

    // These have the very options of the film.
    options = "--out out --seconds 1 --fps 2 --pixels 16"
    expect run_command("wax.txt {options}").stderr == ""
    expect run_command("wax.txt glass.txt pane.txt {options} --no-frames").stderr
      == warning("out/wax") + warning("out/pane")
    for name in others { expect read_file("out/glass/{name}") == "mine" }
  })
}

// What a surface's folder holds. Each frame is under its number.
data Results { table_text: Text?, frames: Map<Int, List<u8>> }

fn results_in(folder: Str) -> Results {
  var frames = Map<Int, List<u8>>()
  for path in main_host().edit_disk(disk => disk.files.keys()) {
    digits = path.strip_prefix("{folder}/frame-")?.strip_suffix(".ppm") else continue
    if digits.size == 6 and digits.parse_digits(10) is some(number) {
      frames[number] = read_file_bytes(path) else panic("it's listed")
    }
  }

  Results { table_text: read_file("{folder}/yield.csv"), frames }
}

// Returns a folder's frames in order, which have to be numbered from 1 with no gaps.
fn film_in(folder: Str) -> List<List<u8>> {
  frames = results_in(folder).frames
  List.filled_by(frames.size, at => frames.get(at + 1) else panic("a frame is missing"))
}

// An earlier run's three frames, and its table.
fn leave_earlier_results(folder: Str) -> Results {
  for number in 1..=3 { write_file("{folder}/frame-00000{number}.ppm", "earlier") }
  write_file("{folder}/yield.csv", "earlier")
  results_in(folder)
}

const tiny_film = "wax.txt --seconds 1 --fps 2 --pixels 16"

test "wherever a film is stopped, a table is only left beside all of its own frames"
    with scenarios {
  set_time_limit(120s)
  with_tool(() => {
    _ = run_command("{tiny_film} -o whole")
    whole = results_in("whole/wax")
    earlier = leave_earlier_results("o/wax")
    run = simulate(except: [:power_loss], () => run_command("{tiny_film} -o o"))
    left = results_in("o/wax")
    if run.exit_code == 0 { expect left == whole }
    expect left.table_text is none or left == earlier or left == whole
  })
}

// Frames aren't synced, so a power cut may spoil new ones. It mustn't bring back old ones.
test "a power cut never leaves a table beside another run's frames" with scenarios {
  with_tool(() => {
    earlier = leave_earlier_results("o/wax")
    run = simulate(only: [:power_loss], () => run_command("{tiny_film} -o o"))
    left = results_in("o/wax")
    if run.exit_code == 0 {
      expect left.table_text is some(text) and text.starts_with("seconds")
    }

    if left.table_text == earlier.table_text {
      expect left == earlier
    } else if left.table_text is not none {
      expect not left.frames.values().has(earlier.frames[1])
    }
  })
}

// Otherwise a power cut while the new table was being saved could bring old frames back beside it.
test "once an earlier run is removed, no power cut brings any of it back"
    with Fs, Disk, FileInfo, FileControl = FakeDisk.new() {
  for name in ["yield.csv", frame_name(1), frame_name(2)] { Fs.files["o/{name}"] = [1] }
  remove_earlier_run("o")
  Disk.restart(each(0..10))
  expect io.list_names("o").is_empty()
}

test "wherever --no-frames is stopped, it keeps the frames, and has warned of any new table"
    with scenarios {
  with_tool(() => {
    earlier = leave_earlier_results("o/wax")
    run = simulate(() => run_command("{tiny_film} -o o --no-frames"))
    left = results_in("o/wax")
    expect left.frames == earlier.frames and left.table_text is not none
    if run.exit_code == 0 { expect left.table_text != earlier.table_text }
    if left.table_text != earlier.table_text { expect run.stderr.starts_with(warning("o/wax")) }
  })
}

test "a mistake leaves an earlier run's frames and table as they were" with scenarios {
  with_tool(() => {
    earlier = leave_earlier_results("o/wax")
    mistake = each("bad.txt", "missing.txt", "wax.txt", "--slope 91", "--skip 1")
    run = run_command("{tiny_film} {mistake} -o o {each("", "--no-frames")}")
    expect run.exit_code == 2 and not run.stderr.contains("earlier run")
    expect results_in("o/wax") == earlier
  })
}

// Each of these has a table of its own length, and frames of its own size.
table Job    | options: Str                      | table_rows: Int | frame_sizes: Str {
  small_film | "--seconds 1 --fps 2 --pixels 16" | 1               | "685 685"
  large_film | "--seconds 3 --fps 1 --pixels 18" | 3               | "877 877 877"
  table_only | "--seconds 2 --no-frames"         | 2               | ""
}

// Starts `second` while `first` is paused at one of its file operations, and returns false if it
// has fewer than that.
fn expect_no_silent_mix(first: Job, second: Job, operation: Int) -> Bool {
  (first_run, some(second_run)) = sim.pause_at_file_operation(
    operation,
    1s,
    () => run_command("wax.txt -o o {first.options}"),
    _ => run_command("wax.txt -o o {second.options}"),
  ) else return false
  expect first_run.exit_code == 0 and second_run.exit_code == 0

  rows = yield_table("o/wax").lines().size - 1
  (owner, run) = if rows == first.table_rows { (first, first_run) } else { (second, second_run) }
  sizes = film_in("o/wax").map(bytes => "{bytes.size}").join(" ")
  expect rows == owner.table_rows
  expect run.stderr == if sizes == owner.frame_sizes { "" } else { warning("o/wax") }
  true
}

test "two films at once leave the frames and the table of just one" with scenarios {
  with_tool(() => { expect expect_no_silent_mix(:small_film, :large_film, 25) })
}

test "whenever a second run starts, the table matches the frames or its run has warned"
    with scenarios {
  set_time_limit(120s)
  with_tool(() => {
    (first, second) = each(
      (Job.small_film, Job.large_film),
      (Job.small_film, Job.table_only),
      (Job.table_only, Job.small_film),
    )
    operation = each(1..=60)
    was_paused = expect_no_silent_mix(first, second, operation)
    if operation == 60 { expect not was_paused }  // So no operation was left out.
  })
}

test "a disk with no locks still gets its results" with scenarios {
  with_tool(() => {
    main_host().edit_disk(disk => { disk.has_flock = false })
    expect run_command("{tiny_film} -o o").exit_code == 0
    run = run_command("{tiny_film} -o o --no-frames")
    expect run.exit_code == 0 and run.stderr == warning("o/wax")
  })
}

// Returns the frames of a film of wax.txt, whose picture is 5 by 5.625 mm.
fn film_with(options: Str) -> List<List<u8>> {
  expect run_command("wax.txt --out o --seconds 2 --mist 1000 --pixels 20 {options}").exit_code == 0
  film_in("o/wax")
}

test "a view is on the surface's center, unless --at says, and stays inside the picture"
    with scenarios {
  with_tool(() => {
    close = "--fps 1 --view 2x1"
    expect film_with(close)[0].starts_with("P6\n20 10\n255\n")
    expect film_with(close) == film_with("{close} --at 2.5,2.5")
    expect film_with(close) != film_with("{close} --at 2.5,2.6")
    expect film_with("{close} --at 5,0") == film_with("{close} --at 4,0.5")
    expect film_with("{close} --at 0,5.625") == film_with("{close} --at 1,5.125")
  })
}

test "a view of the whole picture is an ordinary film" with scenarios {
  with_tool(() => {
    write_file("wax.txt", "size 8 8")
    expect film_with("--fps 1 --view 8x9 --at 7,1") == film_with("--fps 1")
  })
}

test "a mistake in a camera option is named, and changes nothing" with scenarios {
  with_tool(() => {
    write_file("wide.txt", "size 24 24\n")
    earlier = leave_earlier_results("out/wide")
    mistakes: List<(Str, Str)> = [
      ("--view 8x9.1", "--view"),
      ("--view 8.1x9", "--view"),
      ("--view 900000000000000000x1", "--view"),
      ("--view 0.9x3", "--view"),
      ("--view 4.25x3", "--view"),
      ("--view 4", "--view"),
      ("--at 4,4", "--at"),
      ("--view 4x3 --at 4", "--at"),
      ("--view 4x3 --at 8.1,4", "--at"),
      ("--view 4x3 --at 4,9.1", "--at"),
      ("--view 4x3 --at -0.1,4", "--at"),
      ("--view 4x3 --at 4,-0.1", "--at"),
      ("--follow", "--follow"),
      ("--view 4x3 --at 4,4 --follow", "--follow"),
      ("--slow 1", "--slow"),
      ("--slow 33", "--slow"),
      ("--slow 2.5", "--slow"),
      ("--seconds 3600 --fps 60 --slow 5", "--slow"),
      ("--seconds 1001 --skip 1 --fps 50 --slow 20", "--slow"),
    ]
    for (options, name) in mistakes {
      for ending in ["", "--no-frames"] {
        run = run_command("wide.txt pane.txt --out out {options} {ending}")
        expect run.exit_code == 2 and run.stdout == "" and run.stderr.lines()[0].contains(name)
      }
    }

    expect results_in("out/wide") == earlier and results_in("out/pane").table_text is none
  })
}

test "a slow film has more frames, and at a whole step each is the ordinary film's" with scenarios {
  with_tool(() => {
    (fps, slow) = each((60, 2), (20, 8), (7, 3), (1, 2))
    options = each("--skip 1", "--skip 1 --view 3x2 --at 2,4.5", "--skip 1 --view 3x2 --follow")
    steps = film_with("{options} --fps 60")
    slowed = film_with("{options} --fps {fps} --slow {slow}")
    expect slowed.size == fps * slow
    for at, picture in slowed {
      sixtieths = 60 * (at + 1)
      if sixtieths % (fps * slow) == 0 {
        expect picture == steps[sixtieths / (fps * slow) - 1]
      } else {
        expect not steps.has(picture)
      }
    }
  })
}

test "a slow film can start with the mist" with scenarios {
  with_tool(() => {
    slowed = film_with("--fps 60 --slow 2")
    expect slowed.size == 240 and slowed[1] == film_with("--fps 60")[0]
  })
}

test "a slow film may have just 999,999 frames" with scenarios {
  with_tool(() => {
    write_file("dot.txt", "size 1 1")
    options = "--seconds 1002 --skip 1 --fps 37 --slow 27 --mist 0"
    expect run_command("dot.txt -o o --no-frames {options}").exit_code == 0
  })
}

test "a slow close-up has the yield table that the ordinary film has" with scenarios {
  with_tool(() => {
    write_file("pane.txt", "size 12 12\n")
    options = "--skip 29 --fps 20 --pixels 64 --view 6.4x3.6 --at 11.5,13 --slow 8"
    expect run_command("pane.txt --out out --seconds 30 {options}") == comparison([
      "surface   caught  on surface  evaporated    lost  collected  yield",
      "pane     198,887      55,208      16,446  21,964    105,269  30.5%",
    ])
    expect film_in("out/pane").size == 160
    _ = run_command("pane.txt --out plain --seconds 30 --no-frames")
    expect yield_table("out/pane") == yield_table("plain/pane")
  })
}

test "--follow ends with each surface's drop, in the table's order, even with --no-frames"
    with scenarios {
  with_tool(() => {
    options = "--no-frames {shower} --view 4x3 --follow"
    expect run_command("pane.txt net.txt --out out {options}")
      == comparison(
        [
          "surface   caught  on surface  evaporated   lost  collected  yield",
          "net      {net_in_shower}",
          "pane     {pane_in_shower}",
        ],
        drops: [
          "net: drop of 20,997 nl collected at 2.80 s",
          "pane: drop of 17,752 nl collected at 6.48 s",
        ],
      )
  })
}

test "a drop that's collected in the skipped seconds isn't followed" with scenarios {
  with_tool(() => {
    options = "--mist 300 --skip 8 --fps 10 --pixels 64 --view 8x9 --follow --slow 12"
    expect run_command("net.txt --out out --seconds 10 {options}")
      == comparison(
        [
          "surface   caught  on surface  evaporated   lost  collected  yield",
          "net      {net_in_shower}",
        ],
        drops: ["net: drop of 9,603 nl collected at 8.63 s"],
      )
    expect film_in("out/net").size == 240
  })
}

test "a drop that misses the gutter isn't followed, and there may be none to follow"
    with scenarios {
  with_tool(() => {
    write_file("level.txt", "size 8 8\nslope 0\n")
    write_file("narrow.txt", "size 12 12\ngutter 0 4\n")
    options = "{shower} --fps 2 --pixels 64 --view 4x4"
    expect run_command("level.txt narrow.txt --out out {options} --follow")
      == comparison(
        [
          "surface   caught  on surface  evaporated     lost  collected  yield",
          "narrow   248,175      34,708       5,476  154,371     53,620  12.4%",
          "level    112,173     110,402       1,771        0          0   0.0%",
        ],
        drops: ["narrow: drop of 23,459 nl collected at 5.97 s", "level: no drop collected"],
      )

    _ = run_command("level.txt narrow.txt --out still {options}")
    expect film_in("out/level") == film_in("still/level")
    expect yield_table("out/narrow") == yield_table("still/narrow")
  })
}

test "the film follows the drop that's printed, to where it reaches the gutter" with scenarios {
  with_tool(() => {
    design = "size 12 12\ngutter 0 4\n"
    write_file("narrow.txt", design)
    options = "--seconds 7 --skip 5 --mist 300 --fps 60 --pixels 32 --view 2x2"
    expect run_command("narrow.txt --out o {options} --follow").stdout
      .ends_with("narrow: drop of 23,459 nl collected at 5.97 s\n")

    // That's tick 358, which is frame 58.
    var shot = Take(design, mist: 300, drying: 6)
    shot.run(358)
    [departure] = shot.state.departures else panic("one drop left")
    expect departure.is_collected and departure.to.water == 23_459
    _ = run_command("narrow.txt --out still {options} --at {F64(departure.to.x) / 1000.0},12")
    (moving, still) = (film_in("o/narrow"), film_in("still/narrow"))
    expect moving[58 + 15..] == still[58 + 15..] and moving[40] != still[40]
  })
}

test "--seeds prints each surface's means, and says which seeds they're of" with scenarios {
  with_tool(() => {
    expect run_command("pane.txt net.txt --out out {shower} --no-frames --seeds 5") == comparison(
      [
        "surface   caught  on surface  evaporated    lost  collected  yield",
        "net      130,630      17,164       1,611  15,052     96,803  50.4%",
        "pane     110,437      14,608       2,538       0     93,291  48.6%",
      ],
      seeds: (1, 5),
    )
    expect run_command("pane.txt -o o --no-frames --seconds 2 --seed -3 --seeds 2") == comparison(
      [
        "surface  caught  on surface  evaporated  lost  collected  yield",
        "pane      5,576       4,933         643     0          0   0.0%",
      ],
      seeds: (-3, -2),
    )
    expect_comparison("net.txt {shower} --seeds 1", [
      "surface   caught  on surface  evaporated   lost  collected  yield",
      "net      {net_in_shower}",
    ])
  })
}

test "where the mist alone decides a run, the means are of each seed's mist" with scenarios {
  with_tool(() => {
    write_level("small", 6)
    write_level("large", 8)
    write_level("level", 8)
    options = "--out out {shower} --drying 0"
    expect run_command("small.txt large.txt {options} --no-frames --seeds 5") == comparison(
      [
        "surface   caught  on surface  evaporated  lost  collected  yield",
        "small     64,806      64,806           0     0          0   0.0%",
        "large    115,210     115,210           0     0          0   0.0%",
      ],
      seeds: (1, 5),
    )
    expect run_command("level.txt {options} --no-frames --seed 2 --seeds 3") == comparison(
      [
        "surface   caught  on surface  evaporated  lost  collected  yield",
        "level    115,350     115,350           0     0          0   0.0%",
      ],
      seeds: (2, 4),
    )
    expect run_command("level.txt -o out --no-frames --seconds 2 --drying 0 --seed -3 --seeds 2")
      == comparison(
        [
          "surface  caught  on surface  evaporated  lost  collected  yield",
          "level     6,093       6,093           0     0          0   0.0%",
        ],
        seeds: (-3, -2),
      )

    rows = [
      "surface   caught  on surface  evaporated  lost  collected  yield",
      "level    115,277     115,277           0     0          0   0.0%",
    ]
    filming = "--skip 8 --fps 2 --pixels 64 --view 4x3 --follow"
    expect run_command("level.txt {options} {filming} --seeds 3")
      == comparison(rows, seeds: (1, 3), drops: ["level: no drop collected"])
  })
}

test "surfaces are ranked by all the seeds, and their --follow lines come in that order"
    with scenarios {
  with_tool(() => {
    write_file("left.txt", "size 8 8\ngutter 0 4\n")
    write_file("right.txt", "size 8 8\ngutter 4 8\n")
    command = "left.txt right.txt --out out {shower} --no-frames --seed 2"
    rows = [
      "surface   caught  on surface  evaporated    lost  collected  yield",
      "left     110,559      16,210       2,535  37,549     54,265  28.3%",
      "right    110,559      16,210       2,535  54,265     37,549  19.6%",
    ]
    expect run_command("{command} --seeds 3") == comparison(rows, seeds: (2, 4))

    alone = run_command("{command} --view 4x3 --follow").stdout
    [.., better, worse] = alone.lines() else panic("each has a line")
    expect better.starts_with("right: ") and worse.starts_with("left: ")
    expect run_command("{command} --view 4x3 --follow --seeds 3")
      == comparison(rows, seeds: (2, 4), drops: [worse, better])
  })
}

test "the frames, yield.csv and the followed drop are those of the first seed" with scenarios {
  with_tool(() => {
    command = "net.txt {shower} --skip 8 --fps 2 --pixels 64 --view 4x3 --follow"
    rows = [
      "surface   caught  on surface  evaporated    lost  collected  yield",
      "net      131,096      20,343       1,628  15,785     93,340  48.6%",
    ]
    expect run_command("{command} --out out --seeds 3")
      == comparison(rows, seeds: (1, 3), drops: ["net: drop of 9,603 nl collected at 8.63 s"])

    _ = run_command("{command} --out alone")
    expect film_in("out/net").size == 4 and film_in("out/net") == film_in("alone/net")
    expect yield_table("out/net") == yield_table("alone/net")
  })
}

// The nearest to the mean of what was collected, 91,386.5, would make the parts 1 nl too much.
test "a row of means adds up, even where the nearest amounts wouldn't" with scenarios {
  with_tool(() => {
    expect run_command("pane.txt --out out {shower} --no-frames --seeds 2") == comparison(
      [
        "surface   caught  on surface  evaporated  lost  collected  yield",
        "pane     110,482      16,548       2,548     0     91,386  47.6%",
      ],
      seeds: (1, 2),
    )
  })
}

fn row_of(name: Str, run: CommandResult) -> List<Text> {
  line = run.stdout.lines().first_where(each => each.starts_with(name)) else panic("it's listed")
  line.words().map(word => word.replace(",", ""))
}

test "a row is the mean of what each seed gives alone, whatever else is run or filmed"
    with scenarios {
  with_tool(() => {
    (first, count) = each((-1, 4), (Int.max_value() - 2, 3), (Int.min_value(), 2))
    weather = "--seconds 3 --mist 1000 --drying 40 --slope 70"
    var runs = List<List<Int>>()
    for at in 0..count {
      _ = run_command("wax.txt -o alone {weather} --no-frames --seed {first + at}")
      runs.push(numbers_in(yield_table("alone/wax").lines()[3]))
    }

    options = "{weather} --seed {first} --seeds {count}"
    run = run_command("wax.txt -o o {options} --no-frames")
    expect run.stdout.contains("seeds {first} to {first + (count - 1)}.")
    row = row_of("wax", run)
    for at, column in [2, 3, 4, 6, 5] {
      amount = row[at + 1].to_int() else panic("it's a number")
      expect (count * amount - runs.sum(totals => totals[column])).abs() < count
    }

    percent = F64(100 * runs.sum(totals => totals[5])) / F64(count * 75_000)
    expect row[6] == "{percent.to_fixed(1)}%"

    filming = "--skip 2 --fps 1 --slow 2 --pixels 16 --view 2x2 --follow"
    expect row_of("wax", run_command("glass.txt wax.txt -o o {options} {filming}")) == row
  })
}

test "there may be 1000 seeds, and without mist they have no yield" with scenarios {
  with_tool(() => {
    write_file("pane.txt", "size 1 1\n")
    write_file("net.txt", "size 1 1\nmesh 1 0.5\n")
    options = "--out out --no-frames --seconds 1 --mist 0 --seeds 1000"
    expect run_command("pane.txt net.txt {options}") == comparison(
      [
        "surface  caught  on surface  evaporated  lost  collected  yield",
        "pane          0           0           0     0          0      -",
        "net           0           0           0     0          0      -",
      ],
      seeds: (1, 1000),
    )
  })
}

test "with several seeds, each surface's old frames are warned of just once" with scenarios {
  with_tool(() => {
    _ = leave_earlier_results("o/wax")
    _ = leave_earlier_results("o/glass")
    run = run_command("wax.txt glass.txt -o o --seconds 1 --no-frames --seeds 3")
    expect run.exit_code == 0 and run.stderr == warning("o/wax") + warning("o/glass")
  })
}

test "a mistake in --seeds is named, and changes nothing" with scenarios {
  with_tool(() => {
    earlier = leave_earlier_results("o/wax")
    mistakes = [
      "--seeds 0",
      "--seeds -1",
      "--seeds 1001",
      "--seeds 2.5",
      "--seeds five",
      "--seeds",
      "--seeds 99999999999999999999",
      "--seed 9223372036854775807 --seeds 2",
      "--seed 9223372036854774809 --seeds 1000",
    ]
    for mistake in mistakes {
      for filming in ["", "--no-frames"] {
        run = run_command("wax.txt glass.txt -o o --seconds 1 {filming} {mistake}")
        expect run.exit_code == 2 and run.stdout == "" and run.stderr.lines()[0].contains("--seeds")
      }
    }

    expect results_in("o/wax") == earlier and results_in("o/glass").table_text is none
  })
}

test "seed 1 keeps its numbers, even where they favor the left" with scenarios {
  with_tool(() => {
    write_file("left.txt", "size 8 8\nslope 5\ngutter 0 4\n")
    write_file("right.txt", "size 8 8\nslope 5\ngutter 4 8\n")
    expect_comparison("left.txt right.txt --seconds 30 --mist 1000", [
      "surface     caught  on surface  evaporated     lost  collected  yield",
      "left     1,129,230       5,475       4,633  220,658    898,464  46.8%",
      "right    1,129,230       5,475       4,633  898,464    220,658  11.5%",
    ])
  })
}

test "designs whose names differ only after a dot keep their own films" with scenarios {
  with_tool(() => {
    write_file("mesh0.5", net)
    write_file("mesh0.8", "size 8 8\nmesh 2 0.8\n")
    _ = run_command("mesh0.5 --out out --seconds 1 --fps 3 --pixels 16")
    _ = run_command("mesh0.8 --out out --seconds 1 --fps 2 --pixels 16")
    expect film_in("out/mesh0.5").size == 3 and film_in("out/mesh0.8").size == 2

    expect run_command("mesh0.5 mesh0.8 --out out {shower} --no-frames").stdout
      == comparison([
        "surface   caught  on surface  evaporated   lost  collected  yield",
        "mesh0.8  133,485      18,500       1,957      0    113,028  58.9%",
        "mesh0.5  {net_in_shower}",
      ]).stdout

    printed = comparison([
      "surface  caught  on surface  evaporated  lost  collected  yield",
      "mesh0.5   2,952       2,210         742     0          0   0.0%",
    ])
    expect run_command("mesh0.5 --out out --no-frames --seconds 5 --mist 20")
      == CommandResult { ..printed, stderr: warning("out/mesh0.5") }
  })
}

test "a surface's name loses only a final .txt, in any case" with scenarios {
  with_tool(() => {
    write_file("glass.design", "size 8 8\n")
    write_file("drafts/net.v2.TXT", net)
    expect_comparison("glass.design drafts/net.v2.TXT {shower}", [
      "surface        caught  on surface  evaporated   lost  collected  yield",
      "net.v2        {net_in_shower}",
      "glass.design  {pane_in_shower}",
    ])

    write_file("mesh0.5", net)
    write_file("Mesh0.5.txt", "size 8 8\nmesh 2 0.8\n")
    expect run_command("mesh0.5 Mesh0.5.txt --out out --no-frames --seconds 1")
      == refusal("two designs are both named Mesh0.5")
  })
}

test "a folder that can't be made is named before any surface is run" with scenarios {
  with_tool(() => {
    write_file("blocked.txt", net)
    write_file("out/blocked", "not a folder\n")
    for options in ["--seconds 1 --seeds 2", "--seconds 3600 --seeds 1000"] {
      run = run_command("pane.txt blocked.txt --out out --no-frames {options}")
      expect run.exit_code == 3 and run.stdout == "" and run.stderr.contains("out/blocked")
      expect read_file("out/pane/yield.csv") is none
    }
  })
}

test "a mistake in a design is reported before a folder that can't be made" with scenarios {
  with_tool(() => {
    write_file("bad.txt", "size 0 8\n")
    write_file("out/pane", "not a folder\n")
    expect run_command("pane.txt bad.txt --out out --no-frames --seconds 1")
      == refusal("bad.txt:1: expected size WIDTH HEIGHT, each from 1 to 500 mm")
  })
}

type Obstacle = plain_file | denied

test "whichever folder can't be made, and for whatever reason, no surface's results change"
    with scenarios {
  with_tool(() => {
    names = ["a", "b", "c"]
    (blocked, obstacle) = (names[each(0..3)], each(Obstacle.all))
    for name in names { write_file("{name}.txt", "size 2 2") }
    others = names.filter(name => name != blocked)
    earlier = others.map(name => leave_earlier_results("o/{name}"))
    match obstacle {
      :plain_file => write_file("o/{blocked}", "mine")
      :denied => main_host().edit_disk(disk => { disk.denied = ["o/{blocked}"] })
    }

    filming = each("--fps 2 --pixels 16", "--no-frames", "--no-frames --seeds 3")
    run = run_command("a.txt b.txt c.txt -o o --seconds 1 {filming}")
    [message] = run.stderr.lines() else panic("there's just one message")
    expect run.exit_code == 3 and run.stdout == "" and message.contains("o/{blocked}")
    expect others.map(name => results_in("o/{name}")) == earlier
  })
}

test "a design with every kind of patch, and CR LF at the ends of its lines, keeps its numbers"
    with scenarios {
  with_tool(() => {
    design = """
      # Every kind of patch.
      gutter 2 10
      size 12 10  # millimeters
      slope 70

      repel all
      attract stripes 4 0.5
      attract dots 3 0.6
      plain rect 0 0 12 1.5
      attract disc 6 5 1.2
      attract line 1 1 6 8 0.7
      plain polygon 4 8 8 8 6 10

      """
    write_file("every.txt", design.replace("\n", "\r\n"))
    expect_comparison("every.txt {shower}", [
      "surface   caught  on surface  evaporated    lost  collected  yield",
      "every    206,935      21,324       4,251  40,478    140,882  39.1%",
    ])
  })
}

test "a right-handed seed keeps its numbers, where threads, lines and edges split cells"
    with scenarios {
  with_tool(() => {
    pane = """
      size 6.3 8
      gutter 0 3.1
      repel all
      attract stripes 2.1 0.4
      attract line 3 0 3 8 0.3
      plain polygon 1 4 5 4 3 6
      """
    write_file("pane.txt", pane)
    write_file("net.txt", "{net}gutter 4 8\nattract dots 2 0.5\n")
    options = "--seconds 8 --mist 500 --seed 2 --fps 1 --pixels 64"
    expect run_command("pane.txt net.txt --out out {options}") == comparison([
      "surface   caught  on surface  evaporated     lost  collected  yield",
      "pane     114,153      15,787       1,406   40,353     56,607  28.1%",
      "net      179,056      22,064       1,308  140,038     15,646   6.1%",
    ])
  })
}

test "with --seeds and --follow, the line about the seeds comes before the drops'" with scenarios {
  with_tool(() => {
    options = "--no-frames --seeds 2 --view 4x3 --follow"
    expect run_command("pane.txt net.txt --out out {shower} {options}")
      == comparison(
        [
          "surface   caught  on surface  evaporated   lost  collected  yield",
          "net      131,151      18,483       1,628  8,391    102,649  53.5%",
          "pane     110,482      16,548       2,548      0     91,386  47.6%",
        ],
        seeds: (1, 2),
        drops: [
          "net: drop of 20,997 nl collected at 2.80 s",
          "pane: drop of 17,752 nl collected at 6.48 s",
        ],
      )
  })
}

test "at a gentle slope, a drop that's wider than the gutter is collected whole" with scenarios {
  set_time_limit(120s)
  with_tool(() => {
    write_file("gentle.txt", "size 24 16\nslope 2\ngutter 8 16\n")
    expect_comparison("gentle.txt --seconds 60 --mist 300", [
      "surface     caught  on surface  evaporated  lost  collected  yield",
      "gentle   4,049,193     366,519      55,734     0  3,626,940  52.5%",
    ])
  })
}

test "a name that would be left empty, or all dots, stays whole" with scenarios {
  with_tool(() => {
    write_file(".txt", "size 8 8\n")
    write_file("..txt", "size 8 8\nattract all\n")
    expect run_command(".txt ..txt -o out --no-frames --seconds 5 --mist 300 --drying 1000")
      == comparison([
        "surface  caught  on surface  evaporated  lost  collected  yield",
        ".txt     40,208           0      40,208     0          0   0.0%",
        "..txt    57,399           0      57,399     0          0   0.0%",
      ])
  })
}

test "a gutter that's too wide is refused at its own line, though the size comes later"
    with scenarios {
  with_tool(() => {
    write_file("wide.txt", "# The gutter comes before the size.\ngutter 0 8.1\nsize 8 8\n")
    expect run_command("wide.txt --out out --no-frames --seconds 1") == refusal(
      "wide.txt:2: expected gutter FROM TO, from left to right and within the surface's width"
    )
  })
}

test "a design that's missing, or an --at below the picture, stops a film before it starts"
    with scenarios {
  with_tool(() => {
    expect run_command("pane.txt missing.txt --out out --seconds 1")
      == refusal("missing.txt: no such file or folder")
    expect run_command("pane.txt --out out --seconds 1 --view 4x3 --at 4,9.1")
      == refusal("--at is outside the picture of pane.txt, which is 8 by 9 mm")
    expect film_in("out/pane").is_empty()
  })
}
