// What each seed gives alone, and the means of several.
import server/scenarios { CommandResult, run_command, write_file }
import /src/main {
  comparison, downpour, expect_comparison, film_in, net, net_in_shower, numbers_in, shower,
  with_tool, yield_table,
}

test "the default seed keeps the flaws that it has always had" with scenarios {
  with_tool(() => {
    write_file("left.txt", "size 24 24\nmesh 2 0.4\ngutter 0 12\n")
    write_file("right.txt", "size 24 24\nmesh 2 0.4\ngutter 12 24\n")
    expect_comparison("left.txt right.txt --seconds 30", [
      "surface   caught  on surface  evaporated     lost  collected  yield",
      "right    836,016     130,719      35,013  362,440    307,844  22.3%",
      "left     836,016     130,719      35,013  380,353    289,931  21.0%",
    ])
  })
}

test "seed 1 keeps its numbers, even where they favor the left" with scenarios {
  with_tool(() => {
    write_file("left.txt", "size 8 8\nslope 5\ngutter 0 4\n")
    write_file("right.txt", "size 8 8\nslope 5\ngutter 4 8\n")
    expect_comparison("left.txt right.txt --seconds 30 --mist 1000", [
      "surface     caught  on surface  evaporated     lost  collected  yield",
      "left     1,129,230       5,475       4,633  220,658    898,464  46.8%",
      "right    1,129,230       5,475       4,633  898,464    220,658  11.5%",
    ])
  })
}

test "a right-handed seed keeps its numbers, where threads, lines and edges split cells"
    with scenarios {
  with_tool(() => {
    pane = """
      size 6.3 8
      gutter 0 3.1
      repel all
      attract stripes 2.1 0.4
      attract line 3 0 3 8 0.3
      plain polygon 1 4 5 4 3 6
      """
    write_file("pane.txt", pane)
    write_file("net.txt", "{net}gutter 4 8\nattract dots 2 0.5\n")
    options = "--seconds 8 --mist 500 --seed 2 --fps 1 --pixels 64"
    expect run_command("pane.txt net.txt --out out {options}") == comparison([
      "surface   caught  on surface  evaporated     lost  collected  yield",
      "pane     114,153      15,787       1,406   40,353     56,607  28.1%",
      "net      179,056      22,064       1,308  140,038     15,646   6.1%",
    ])
  })
}

// A level pane that attracts all over, and doesn't dry, holds just the mist that reaches it.
fn write_level(name: Str, side: Int) {
  write_file("{name}.txt", "size {side} {side}\nslope 0\nattract all\n")
}

test "other seeds keep their mist" with scenarios {
  with_tool(() => {
    write_level("level", 6)
    expect_comparison("level.txt --seconds 6 --mist 500 --drying 0 --seed 7", [
      "surface  caught  on surface  evaporated  lost  collected  yield",
      "level    65,063      65,063           0     0          0   0.0%",
    ])
    write_level("level", 8)
    expect_comparison("level.txt --seconds 2 --drying 0 --seed -7", [
      "surface  caught  on surface  evaporated  lost  collected  yield",
      "level     6,126       6,126           0     0          0   0.0%",
    ])
  })
}

test "a surface's yield depends on the seed, and not on the other surfaces" with scenarios {
  with_tool(() => {
    _ = run_command("wax.txt --out alone {downpour}")
    _ = run_command("glass.txt wax.txt --out together {downpour}")
    _ = run_command("wax.txt --out reseeded --seed 2 {downpour}")
    expect yield_table("alone/wax") == yield_table("together/wax")
    expect yield_table("alone/wax") != yield_table("reseeded/wax")
  })
}

test "at other seeds too, a yield doesn't depend on the other surfaces or on filming"
    with scenarios {
  with_tool(() => {
    weather = "--seconds 3 --mist 1000 --seed {each(0, -7, 2)}"
    _ = run_command("wax.txt --out alone {weather} --no-frames")
    _ = run_command("glass.txt wax.txt --out filmed {weather} --fps 2 --pixels 16")
    expect yield_table("alone/wax") == yield_table("filmed/wax")
  })
}

test "--seeds prints each surface's means, and says which seeds they're of" with scenarios {
  with_tool(() => {
    expect run_command("pane.txt net.txt --out out {shower} --no-frames --seeds 5") == comparison(
      [
        "surface   caught  on surface  evaporated    lost  collected  yield",
        "net      130,630      17,164       1,611  15,052     96,803  50.4%",
        "pane     110,437      14,608       2,538       0     93,291  48.6%",
      ],
      seeds: (1, 5),
    )
    expect run_command("pane.txt -o o --no-frames --seconds 2 --seed -3 --seeds 2") == comparison(
      [
        "surface  caught  on surface  evaporated  lost  collected  yield",
        "pane      5,576       4,933         643     0          0   0.0%",
      ],
      seeds: (-3, -2),
    )
    expect_comparison("net.txt {shower} --seeds 1", [
      "surface   caught  on surface  evaporated   lost  collected  yield",
      "net      {net_in_shower}",
    ])
  })
}

test "where the mist alone decides a run, the means are of each seed's mist" with scenarios {
  with_tool(() => {
    write_level("small", 6)
    write_level("large", 8)
    write_level("level", 8)
    options = "--out out {shower} --drying 0"
    expect run_command("small.txt large.txt {options} --no-frames --seeds 5") == comparison(
      [
        "surface   caught  on surface  evaporated  lost  collected  yield",
        "small     64,806      64,806           0     0          0   0.0%",
        "large    115,210     115,210           0     0          0   0.0%",
      ],
      seeds: (1, 5),
    )
    expect run_command("level.txt {options} --no-frames --seed 2 --seeds 3") == comparison(
      [
        "surface   caught  on surface  evaporated  lost  collected  yield",
        "level    115,350     115,350           0     0          0   0.0%",
      ],
      seeds: (2, 4),
    )
    expect run_command("level.txt -o out --no-frames --seconds 2 --drying 0 --seed -3 --seeds 2")
      == comparison(
        [
          "surface  caught  on surface  evaporated  lost  collected  yield",
          "level     6,093       6,093           0     0          0   0.0%",
        ],
        seeds: (-3, -2),
      )

    rows = [
      "surface   caught  on surface  evaporated  lost  collected  yield",
      "level    115,277     115,277           0     0          0   0.0%",
    ]
    filming = "--skip 8 --fps 2 --pixels 64 --view 4x3 --follow"
    expect run_command("level.txt {options} {filming} --seeds 3")
      == comparison(rows, seeds: (1, 3), drops: ["level: no drop collected"])
  })
}

// The nearest to the mean of what was collected, 91,386.5, would make the parts 1 nl too much.
test "a row of means adds up, even where the nearest amounts wouldn't" with scenarios {
  with_tool(() => {
    expect run_command("pane.txt --out out {shower} --no-frames --seeds 2") == comparison(
      [
        "surface   caught  on surface  evaporated  lost  collected  yield",
        "pane     110,482      16,548       2,548     0     91,386  47.6%",
      ],
      seeds: (1, 2),
    )
  })
}

fn row_of(name: Str, run: CommandResult) -> List<Text> {
  line = run.stdout.lines().first_where(each => each.starts_with(name)) else panic("it's listed")
  line.words().map(word => word.replace(",", ""))
}

test "a row is the mean of what each seed gives alone, whatever else is run or filmed"
    with scenarios {
  with_tool(() => {
    (first, count) = each((-1, 4), (Int.max_value() - 2, 3), (Int.min_value(), 2))
    weather = "--seconds 3 --mist 1000 --drying 40 --slope 70"
    var runs = List<List<Int>>()
    for at in 0..count {
      _ = run_command("wax.txt -o alone {weather} --no-frames --seed {first + at}")
      runs.push(numbers_in(yield_table("alone/wax").lines()[3]))
    }

    options = "{weather} --seed {first} --seeds {count}"
    run = run_command("wax.txt -o o {options} --no-frames")
    expect run.stdout.contains("seeds {first} to {first + (count - 1)}.")
    row = row_of("wax", run)
    for at, column in [2, 3, 4, 6, 5] {
      amount = row[at + 1].to_int() else panic("it's a number")
      expect (count * amount - runs.sum(totals => totals[column])).abs() < count
    }

    percent = F64(100 * runs.sum(totals => totals[5])) / F64(count * 75_000)
    expect row[6] == "{percent.to_fixed(1)}%"

    filming = "--skip 2 --fps 1 --slow 2 --pixels 16 --view 2x2 --follow"
    expect row_of("wax", run_command("glass.txt wax.txt -o o {options} {filming}")) == row
  })
}

test "there may be 1000 seeds, and without mist they have no yield" with scenarios {
  with_tool(() => {
    write_file("pane.txt", "size 1 1\n")
    write_file("net.txt", "size 1 1\nmesh 1 0.5\n")
    options = "--out out --no-frames --seconds 1 --mist 0 --seeds 1000"
    expect run_command("pane.txt net.txt {options}") == comparison(
      [
        "surface  caught  on surface  evaporated  lost  collected  yield",
        "pane          0           0           0     0          0      -",
        "net           0           0           0     0          0      -",
      ],
      seeds: (1, 1000),
    )
  })
}

test "surfaces are ranked by all the seeds, and their --follow lines come in that order"
    with scenarios {
  with_tool(() => {
    write_file("left.txt", "size 8 8\ngutter 0 4\n")
    write_file("right.txt", "size 8 8\ngutter 4 8\n")
    command = "left.txt right.txt --out out {shower} --no-frames --seed 2"
    rows = [
      "surface   caught  on surface  evaporated    lost  collected  yield",
      "left     110,559      16,210       2,535  37,549     54,265  28.3%",
      "right    110,559      16,210       2,535  54,265     37,549  19.6%",
    ]
    expect run_command("{command} --seeds 3") == comparison(rows, seeds: (2, 4))

    alone = run_command("{command} --view 4x3 --follow").stdout
    [.., better, worse] = alone.lines() else panic("each has a line")
    expect better.starts_with("right: ") and worse.starts_with("left: ")
    expect run_command("{command} --view 4x3 --follow --seeds 3")
      == comparison(rows, seeds: (2, 4), drops: [worse, better])
  })
}

test "with --seeds and --follow, the line about the seeds comes before the drops'" with scenarios {
  with_tool(() => {
    options = "--no-frames --seeds 2 --view 4x3 --follow"
    expect run_command("pane.txt net.txt --out out {shower} {options}")
      == comparison(
        [
          "surface   caught  on surface  evaporated   lost  collected  yield",
          "net      131,151      18,483       1,628  8,391    102,649  53.5%",
          "pane     110,482      16,548       2,548      0     91,386  47.6%",
        ],
        seeds: (1, 2),
        drops: [
          "net: drop of 20,997 nl collected at 2.80 s",
          "pane: drop of 17,752 nl collected at 6.48 s",
        ],
      )
  })
}

test "the frames, yield.csv and the followed drop are those of the first seed" with scenarios {
  with_tool(() => {
    command = "net.txt {shower} --skip 8 --fps 2 --pixels 64 --view 4x3 --follow"
    rows = [
      "surface   caught  on surface  evaporated    lost  collected  yield",
      "net      131,096      20,343       1,628  15,785     93,340  48.6%",
    ]
    expect run_command("{command} --out out --seeds 3")
      == comparison(rows, seeds: (1, 3), drops: ["net: drop of 9,603 nl collected at 8.63 s"])

    _ = run_command("{command} --out alone")
    expect film_in("out/net").size == 4 and film_in("out/net") == film_in("alone/net")
    expect yield_table("out/net") == yield_table("alone/net")
  })
}
