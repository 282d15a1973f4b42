// A table is never left silently beside another run's frames, whatever stops a run or joins it.
import sim
import server/scenarios { main_host, read_file, run_command }
import /src/main {
  film_in, leave_earlier_results, results_in, short_film, tiny_film, warning, with_tool,
  yield_table,
}

test "a film that fails partway has no table" with scenarios {
  with_tool(() => {
    _ = run_command("{short_film} --fps 1 --seed 2")
    earlier = film_in("o/wax")
    main_host().edit_disk(disk => { disk.denied = ["o/wax/frame-000005.ppm"] })
    expect run_command("{short_film} --fps 2").exit_code == 3
    left = film_in("o/wax")
    expect left.size == 4 and left[0] != earlier[0]
    expect read_file("o/wax/yield.csv") is none
  })
}

test "wherever a film is stopped, a table is only left beside all of its own frames"
    with scenarios {
  set_time_limit(120s)
  with_tool(() => {
    _ = run_command("{tiny_film} -o whole")
    whole = results_in("whole/wax")
    earlier = leave_earlier_results("o/wax")
    run = simulate(except: [:power_loss], () => run_command("{tiny_film} -o o"))
    left = results_in("o/wax")
    if run.exit_code == 0 { expect left == whole }
    expect left.table_text is none or left == earlier or left == whole
  })
}

// Frames aren't synced, so a power cut may spoil new ones. It mustn't bring back old ones.
test "a power cut never leaves a table beside another run's frames" with scenarios {
  with_tool(() => {
    earlier = leave_earlier_results("o/wax")
    run = simulate(only: [:power_loss], () => run_command("{tiny_film} -o o"))
    left = results_in("o/wax")
    if run.exit_code == 0 {
      expect left.table_text is some(text) and text.starts_with("seconds")
    }

    if left.table_text == earlier.table_text {
      expect left == earlier
    } else if left.table_text is not none {
      expect not left.frames.values().has(earlier.frames[1])
    }
  })
}

test "wherever --no-frames is stopped, it keeps the frames, and has warned of any new table"
    with scenarios {
  with_tool(() => {
    earlier = leave_earlier_results("o/wax")
    run = simulate(() => run_command("{tiny_film} -o o --no-frames"))
    left = results_in("o/wax")
    expect left.frames == earlier.frames and left.table_text is not none
    if run.exit_code == 0 { expect left.table_text != earlier.table_text }
    if left.table_text != earlier.table_text { expect run.stderr.starts_with(warning("o/wax")) }
  })
}

// Each of these has a table of its own length, and frames of its own size.
table Job    | options: Str                      | table_rows: Int | frame_sizes: Str {
  small_film | "--seconds 1 --fps 2 --pixels 16" | 1               | "685 685"
  large_film | "--seconds 3 --fps 1 --pixels 18" | 3               | "877 877 877"
  table_only | "--seconds 2 --no-frames"         | 2               | ""
}

// Starts `second` while `first` is paused at one of its file operations, and returns false if it
// has fewer than that.
fn expect_no_silent_mix(first: Job, second: Job, operation: Int) -> Bool {
  (first_run, some(second_run)) = sim.pause_at_file_operation(
    operation,
    1s,
    () => run_command("wax.txt -o o {first.options}"),
    _ => run_command("wax.txt -o o {second.options}"),
  ) else return false
  expect first_run.exit_code == 0 and second_run.exit_code == 0

  rows = yield_table("o/wax").lines().size - 1
  (owner, run) = if rows == first.table_rows { (first, first_run) } else { (second, second_run) }
  sizes = film_in("o/wax").map(bytes => "{bytes.size}").join(" ")
  expect rows == owner.table_rows
  expect run.stderr == if sizes == owner.frame_sizes { "" } else { warning("o/wax") }
  true
}

test "two films at once leave the frames and the table of just one" with scenarios {
  with_tool(() => { expect expect_no_silent_mix(:small_film, :large_film, 25) })
}

test "whenever a second run starts, the table matches the frames or its run has warned"
    with scenarios {
  set_time_limit(120s)
  with_tool(() => {
    (first, second) = each(
      (Job.small_film, Job.large_film),
      (Job.small_film, Job.table_only),
      (Job.table_only, Job.small_film),
    )
    operation = each(1..=60)
    was_paused = expect_no_silent_mix(first, second, operation)
    if operation == 60 { expect not was_paused }  // So no operation was left out.
  })
}

test "a disk with no locks still gets its results" with scenarios {
  with_tool(() => {
    main_host().edit_disk(disk => { disk.has_flock = false })
    expect run_command("{tiny_film} -o o").exit_code == 0
    run = run_command("{tiny_film} -o o --no-frames")
    expect run.exit_code == 0 and run.stderr == warning("o/wax")
  })
}
