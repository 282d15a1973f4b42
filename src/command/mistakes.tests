// A mistake in an option or a design is named, and changes nothing.
import server/scenarios { read_file, run_command, write_file }
import /src/main { film_in, leave_earlier_results, refusal, results_in, tiny_film, with_tool }

test "bad input is refused before anything is written" with scenarios {
  with_tool(() => {
    write_file("b/Glass.txt", "size 1 1")
    expect run_command("glass.txt bad.txt -o o") == refusal("bad.txt:2: expected disc X Y RADIUS")
    expect run_command("glass.txt x -o o") == refusal("x: no such file or folder")
    expect run_command("glass.txt b/Glass.txt -o o") == refusal("two designs are both named Glass")
    write_file("empty.txt", "")
    expect run_command("empty.txt -o o")
      == refusal("empty.txt: there's no line that says size WIDTH HEIGHT")
    for option in [
      "--mist 1001", "--drying -1", "--slope 91", "--seconds 0", "--fps 61", "--pixels 15",
      "--skip 20",
    ] {
      expect run_command("glass.txt -o o {option}").exit_code == 2
    }

    expect read_file("o/glass/yield.csv") is none
  })
}

test "a gutter that's too wide is refused at its own line, though the size comes later"
    with scenarios {
  with_tool(() => {
    write_file("wide.txt", "# The gutter comes before the size.\ngutter 0 8.1\nsize 8 8\n")
    expect run_command("wide.txt --out out --no-frames --seconds 1") == refusal(
      "wide.txt:2: expected gutter FROM TO, from left to right and within the surface's width"
    )
  })
}

test "a design that's missing, or an --at below the picture, stops a film before it starts"
    with scenarios {
  with_tool(() => {
    expect run_command("pane.txt missing.txt --out out --seconds 1")
      == refusal("missing.txt: no such file or folder")
    expect run_command("pane.txt --out out --seconds 1 --view 4x3 --at 4,9.1")
      == refusal("--at is outside the picture of pane.txt, which is 8 by 9 mm")
    expect film_in("out/pane").is_empty()
  })
}

test "a mistake in a camera option is named, and changes nothing" with scenarios {
  with_tool(() => {
    write_file("wide.txt", "size 24 24\n")
    earlier = leave_earlier_results("out/wide")
    mistakes: List<(Str, Str)> = [
      ("--view 8x9.1", "--view"),
      ("--view 8.1x9", "--view"),
      ("--view 900000000000000000x1", "--view"),
      ("--view 0.9x3", "--view"),
      ("--view 4.25x3", "--view"),
      ("--view 4", "--view"),
      ("--at 4,4", "--at"),
      ("--view 4x3 --at 4", "--at"),
      ("--view 4x3 --at 8.1,4", "--at"),
      ("--view 4x3 --at 4,9.1", "--at"),
      ("--view 4x3 --at -0.1,4", "--at"),
      ("--view 4x3 --at 4,-0.1", "--at"),
      ("--follow", "--follow"),
      ("--view 4x3 --at 4,4 --follow", "--follow"),
      ("--slow 1", "--slow"),
      ("--slow 33", "--slow"),
      ("--slow 2.5", "--slow"),
      ("--seconds 3600 --fps 60 --slow 5", "--slow"),
      ("--seconds 1001 --skip 1 --fps 50 --slow 20", "--slow"),
    ]
    for (options, name) in mistakes {
      for ending in ["", "--no-frames"] {
        run = run_command("wide.txt pane.txt --out out {options} {ending}")
        expect run.exit_code == 2 and run.stdout == "" and run.stderr.lines()[0].contains(name)
      }
    }

    expect results_in("out/wide") == earlier and results_in("out/pane").table_text is none
  })
}

test "a mistake in --seeds is named, and changes nothing" with scenarios {
  with_tool(() => {
    earlier = leave_earlier_results("o/wax")
    mistakes = [
      "--seeds 0",
      "--seeds -1",
      "--seeds 1001",
      "--seeds 2.5",
      "--seeds five",
      "--seeds",
      "--seeds 99999999999999999999",
      "--seed 9223372036854775807 --seeds 2",
      "--seed 9223372036854774809 --seeds 1000",
    ]
    for mistake in mistakes {
      for filming in ["", "--no-frames"] {
        run = run_command("wax.txt glass.txt -o o --seconds 1 {filming} {mistake}")
        expect run.exit_code == 2 and run.stdout == "" and run.stderr.lines()[0].contains("--seeds")
      }
    }

    expect results_in("o/wax") == earlier and results_in("o/glass").table_text is none
  })
}

test "a mistake leaves an earlier run's frames and table as they were" with scenarios {
  with_tool(() => {
    earlier = leave_earlier_results("o/wax")
    mistake = each("bad.txt", "missing.txt", "wax.txt", "--slope 91", "--skip 1")
    run = run_command("{tiny_film} {mistake} -o o {each("", "--no-frames")}")
    expect run.exit_code == 2 and not run.stderr.contains("earlier run")
    expect results_in("o/wax") == earlier
  })
}

test "a mistake in a design is reported before a folder that can't be made" with scenarios {
  with_tool(() => {
    write_file("bad.txt", "size 0 8\n")
    write_file("out/pane", "not a folder\n")
    expect run_command("pane.txt bad.txt --out out --no-frames --seconds 1")
      == refusal("bad.txt:1: expected size WIDTH HEIGHT, each from 1 to 500 mm")
  })
}
