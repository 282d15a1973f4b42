// What a run does with the results that are already in a folder, or with one that can't be made.
import server/scenarios { CommandResult, main_host, read_file, run_command, write_file }
import /src/main {
  comparison, film_in, leave_earlier_results, net, net_in_shower, results_in, short_film, shower,
  warning, with_tool, yield_table,
}

test "a shorter film replaces the whole of a longer one, and nothing else" with scenarios {
  with_tool(() => {
    _ = run_command("{short_film} --fps 2")
    longer = film_in("o/wax")
    others = ["frame-1.ppm", "frame-000009.ppm.bak", "frame-poster.ppm", "000009"]
    for name in others { write_file("o/wax/{name}", "mine") }

    _ = run_command("{short_film} --no-frames")
    expect longer.size == 6 and film_in("o/wax") == longer

    _ = run_command("{short_film} --fps 1 --skip 1")
    shorter = film_in("o/wax")
    expect shorter.size == 2 and shorter[1] == longer[5] and shorter[0] != longer[5]
    for name in others { expect read_file("o/wax/{name}") == "mine" }
  })
}

test "--no-frames says that the frames beside its table are from an earlier run" with scenarios {
  with_tool(() => {
    expect run_command("net.txt --out out {shower} --fps 2 --pixels 64") == comparison([
      "surface   caught  on surface  evaporated   lost  collected  yield",
      "net      {net_in_shower}",
    ])
    frames = film_in("out/net")

    printed = comparison([
      "surface  caught  on surface  evaporated  lost  collected  yield",
      "net       2,952       2,210         742     0          0   0.0%",
    ])
    expect run_command("net.txt --out out --no-frames --seconds 5 --mist 20")
      == CommandResult { ..printed, stderr: warning("out/net") }
    expect yield_table("out/net").lines().size == 1 + 5
    expect frames.size == 20 and film_in("out/net") == frames
  })
}

test "--no-frames warns once for each surface that has a frame, and for no other file"
    with scenarios {
  with_tool(() => {
    write_file("out/pane/frame-000007.ppm", "P6\n1 1\n255\nabc")
    others = ["frame-1.ppm", "frame-000009.ppm.bak", "frame-poster.ppm", "000009", "yield.csv.old"]
    for name in others { write_file("out/glass/{name}", "mine") }

    printed = comparison([
      "surface   caught  on surface  evaporated  lost  collected  yield",
      "pane     111,130      34,642       2,123     0     74,365  38.7%",
    ])
    expect run_command("pane.txt --out out --no-frames {shower} --slope 30")
      == CommandResult { ..printed, stderr: warning("out/pane") }

    // These have the very options of the film.
    options = "--out out --seconds 1 --fps 2 --pixels 16"
    expect run_command("wax.txt {options}").stderr == ""
    expect run_command("wax.txt glass.txt pane.txt {options} --no-frames").stderr
      == warning("out/wax") + warning("out/pane")
    for name in others { expect read_file("out/glass/{name}") == "mine" }
  })
}

test "with several seeds, each surface's old frames are warned of just once" with scenarios {
  with_tool(() => {
    _ = leave_earlier_results("o/wax")
    _ = leave_earlier_results("o/glass")
    run = run_command("wax.txt glass.txt -o o --seconds 1 --no-frames --seeds 3")
    expect run.exit_code == 0 and run.stderr == warning("o/wax") + warning("o/glass")
  })
}

test "output that can't be saved is reported" with scenarios {
  with_tool(() => { expect run_command("glass.txt --out wax.txt").exit_code == 3 })
}

test "a folder that can't be made is named before any surface is run" with scenarios {
  with_tool(() => {
    write_file("blocked.txt", net)
    write_file("out/blocked", "not a folder\n")
    for options in ["--seconds 1 --seeds 2", "--seconds 3600 --seeds 1000"] {
      run = run_command("pane.txt blocked.txt --out out --no-frames {options}")
      expect run.exit_code == 3 and run.stdout == "" and run.stderr.contains("out/blocked")
      expect read_file("out/pane/yield.csv") is none
    }
  })
}

type Obstacle = plain_file | denied

test "whichever folder can't be made, and for whatever reason, no surface's results change"
    with scenarios {
  with_tool(() => {
    names = ["a", "b", "c"]
    (blocked, obstacle) = (names[each(0..3)], each(Obstacle.all))
    for name in names { write_file("{name}.txt", "size 2 2") }
    others = names.filter(name => name != blocked)
    earlier = others.map(name => leave_earlier_results("o/{name}"))
    match obstacle {
      :plain_file => write_file("o/{blocked}", "mine")
      :denied => main_host().edit_disk(disk => { disk.denied = ["o/{blocked}"] })
    }

    filming = each("--fps 2 --pixels 16", "--no-frames", "--no-frames --seeds 3")
    run = run_command("a.txt b.txt c.txt -o o --seconds 1 {filming}")
    [message] = run.stderr.lines() else panic("there's just one message")
    expect run.exit_code == 3 and run.stdout == "" and message.contains("o/{blocked}")
    expect others.map(name => results_in("o/{name}")) == earlier
  })
}
