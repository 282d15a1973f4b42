// The frames of a film, of a close-up and of slow motion.
import server/scenarios { run_command, write_file }
import /src/camera { Camera }
import /src/helpers { Take }
import /src/main { comparison, downpour, film_in, short_film, with_tool, yield_table }

test "frames are numbered from 1, and filming doesn't change the yield" with scenarios {
  with_tool(() => {
    expect run_command("{short_film} --fps 2") == run_command("wax.txt --out unfilmed {downpour}")
    expect yield_table("o/wax") == yield_table("unfilmed/wax")
    frames = film_in("o/wax")
    expect frames.size == 6 and film_in("unfilmed/wax").is_empty()
    for bytes in frames {
      expect bytes.starts_with("P6\n32 36\n255\n") and bytes.size == 13 + 32 * 36 * 3
    }
  })
}

test "each frame is the picture of its own tick, at 30 a second unless --fps says" with scenarios {
  with_tool(() => {
    cases: List<(Str, List<Int>)> = [
      ("", List.filled_by(30, at => 2 * at + 2)),
      ("--fps 7", [9, 18, 26, 35, 43, 52, 60]),
    ]
    (option, ticks) = cases[each(0, 1)]
    _ = run_command("wax.txt --out o --seconds 2 --skip 1 --mist 1000 --pixels 36 {option}")

    var shot = Take("size 5 5\nrepel all\ngutter 0 3", mist: 1000, drying: 6)
    camera = Camera(shot.state.surface, 36, gutter_capacity: 50_000)  // That's all the run's mist.
    frames = film_in("o/wax")
    for at, tick in ticks {
      shot.run(60 + tick - shot.state.ticks)
      expect frames[at] == camera.shoot(shot.scene()).to_ppm()
    }

    expect shot.state.collected > 0 and frames.size == ticks.size
  })
}

// Returns the frames of a film of wax.txt, whose picture is 5 by 5.625 mm.
fn film_with(options: Str) -> List<List<u8>> {
  expect run_command("wax.txt --out o --seconds 2 --mist 1000 --pixels 20 {options}").exit_code == 0
  film_in("o/wax")
}

test "a view is on the surface's center, unless --at says, and stays inside the picture"
    with scenarios {
  with_tool(() => {
    close = "--fps 1 --view 2x1"
    expect film_with(close)[0].starts_with("P6\n20 10\n255\n")
    expect film_with(close) == film_with("{close} --at 2.5,2.5")
    expect film_with(close) != film_with("{close} --at 2.5,2.6")
    expect film_with("{close} --at 5,0") == film_with("{close} --at 4,0.5")
    expect film_with("{close} --at 0,5.625") == film_with("{close} --at 1,5.125")
  })
}

test "a view of the whole picture is an ordinary film" with scenarios {
  with_tool(() => {
    write_file("wax.txt", "size 8 8")
    expect film_with("--fps 1 --view 8x9 --at 7,1") == film_with("--fps 1")
  })
}

test "a slow film has more frames, and at a whole step each is the ordinary film's" with scenarios {
  with_tool(() => {
    (fps, slow) = each((60, 2), (20, 8), (7, 3), (1, 2))
    options = each("--skip 1", "--skip 1 --view 3x2 --at 2,4.5", "--skip 1 --view 3x2 --follow")
    steps = film_with("{options} --fps 60")
    slowed = film_with("{options} --fps {fps} --slow {slow}")
    expect slowed.size == fps * slow
    for at, picture in slowed {
      sixtieths = 60 * (at + 1)
      if sixtieths % (fps * slow) == 0 {
        expect picture == steps[sixtieths / (fps * slow) - 1]
      } else {
        expect not steps.has(picture)
      }
    }
  })
}

test "a slow film can start with the mist" with scenarios {
  with_tool(() => {
    slowed = film_with("--fps 60 --slow 2")
    expect slowed.size == 240 and slowed[1] == film_with("--fps 60")[0]
  })
}

test "a slow film may have just 999,999 frames" with scenarios {
  with_tool(() => {
    write_file("dot.txt", "size 1 1")
    options = "--seconds 1002 --skip 1 --fps 37 --slow 27 --mist 0"
    expect run_command("dot.txt -o o --no-frames {options}").exit_code == 0
  })
}

test "a slow close-up has the yield table that the ordinary film has" with scenarios {
  with_tool(() => {
    write_file("pane.txt", "size 12 12\n")
    options = "--skip 29 --fps 20 --pixels 64 --view 6.4x3.6 --at 11.5,13 --slow 8"
    expect run_command("pane.txt --out out --seconds 30 {options}") == comparison([
      "surface   caught  on surface  evaporated    lost  collected  yield",
      "pane     198,887      55,208      16,446  21,964    105,269  30.5%",
    ])
    expect film_in("out/pane").size == 160
    _ = run_command("pane.txt --out plain --seconds 30 --no-frames")
    expect yield_table("out/pane") == yield_table("plain/pane")
  })
}
