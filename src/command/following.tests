// Which drop --follow chooses, and what is printed and filmed of it.
import server/scenarios { run_command, write_file }
import /src/helpers { Take }
import /src/main {
  comparison, film_in, net_in_shower, pane_in_shower, shower, with_tool, yield_table,
}

test "--follow ends with each surface's drop, in the table's order, even with --no-frames"
    with scenarios {
  with_tool(() => {
    options = "--no-frames {shower} --view 4x3 --follow"
    expect run_command("pane.txt net.txt --out out {options}")
      == comparison(
        [
          "surface   caught  on surface  evaporated   lost  collected  yield",
          "net      {net_in_shower}",
          "pane     {pane_in_shower}",
        ],
        drops: [
          "net: drop of 20,997 nl collected at 2.80 s",
          "pane: drop of 17,752 nl collected at 6.48 s",
        ],
      )
  })
}

test "a drop that's collected in the skipped seconds isn't followed" with scenarios {
  with_tool(() => {
    options = "--mist 300 --skip 8 --fps 10 --pixels 64 --view 8x9 --follow --slow 12"
    expect run_command("net.txt --out out --seconds 10 {options}")
      == comparison(
        [
          "surface   caught  on surface  evaporated   lost  collected  yield",
          "net      {net_in_shower}",
        ],
        drops: ["net: drop of 9,603 nl collected at 8.63 s"],
      )
    expect film_in("out/net").size == 240
  })
}

test "a drop that misses the gutter isn't followed, and there may be none to follow"
    with scenarios {
  with_tool(() => {
    write_file("level.txt", "size 8 8\nslope 0\n")
    write_file("narrow.txt", "size 12 12\ngutter 0 4\n")
    options = "{shower} --fps 2 --pixels 64 --view 4x4"
    expect run_command("level.txt narrow.txt --out out {options} --follow")
      == comparison(
        [
          "surface   caught  on surface  evaporated     lost  collected  yield",
          "narrow   248,175      34,708       5,476  154,371     53,620  12.4%",
          "level    112,173     110,402       1,771        0          0   0.0%",
        ],
        drops: ["narrow: drop of 23,459 nl collected at 5.97 s", "level: no drop collected"],
      )

    _ = run_command("level.txt narrow.txt --out still {options}")
    expect film_in("out/level") == film_in("still/level")
    expect yield_table("out/narrow") == yield_table("still/narrow")
  })
}

test "the film follows the drop that's printed, to where it reaches the gutter" with scenarios {
  with_tool(() => {
    design = "size 12 12\ngutter 0 4\n"
    write_file("narrow.txt", design)
    options = "--seconds 7 --skip 5 --mist 300 --fps 60 --pixels 32 --view 2x2"
    expect run_command("narrow.txt --out o {options} --follow").stdout
      .ends_with("narrow: drop of 23,459 nl collected at 5.97 s\n")

    // That's tick 358, which is frame 58.
    var shot = Take(design, mist: 300, drying: 6)
    shot.run(358)
    [departure] = shot.state.departures else panic("one drop left")
    expect departure.is_collected and departure.to.water == 23_459
    _ = run_command("narrow.txt --out still {options} --at {F64(departure.to.x) / 1000.0},12")
    (moving, still) = (film_in("o/narrow"), film_in("still/narrow"))
    expect moving[58 + 15..] == still[58 + 15..] and moving[40] != still[40]
  })
}
