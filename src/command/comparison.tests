// The numbers that the command prints and saves.
import server/scenarios { run_command, write_file }
import /src/main {
  downpour, expect_comparison, net_in_shower, numbers_in, pane_in_shower, shower, with_tool,
  yield_table,
}

test "each surface gets a yield table that adds up, and ends as the comparison says"
    with scenarios {
  with_tool(() => {
    run = run_command("glass.txt wax.txt --out o {downpour}")
    expect run.exit_code == 0 and run.stderr == ""
    for name in ["glass", "wax"] {
      table_text = yield_table("o/{name}")
      rows = table_text.lines()[1..].map(row => numbers_in(row))
      expect rows.map(row => (row[0], row[1])) == [(1, 25_000), (2, 50_000), (3, 75_000)]
      for row in rows { expect row[2] == row[3] + row[4] + row[5] + row[6] }
      expect rows[2][5] > 0

      line =
        run.stdout.lines().first_where(each => each.starts_with(name)) else panic("it's listed")
      expect line.words().list()[1..6].join(" ")
        == [2, 3, 4, 6, 5].map(column => rows[2][column].with_commas()).join(" ")
    }
  })
}

test "a design with every kind of patch, and CR LF at the ends of its lines, keeps its numbers"
    with scenarios {
  with_tool(() => {
    design = """
      # Every kind of patch.
      gutter 2 10
      size 12 10  # millimeters
      slope 70

      repel all
      attract stripes 4 0.5
      attract dots 3 0.6
      plain rect 0 0 12 1.5
      attract disc 6 5 1.2
      attract line 1 1 6 8 0.7
      plain polygon 4 8 8 8 6 10

      """
    write_file("every.txt", design.replace("\n", "\r\n"))
    expect_comparison("every.txt {shower}", [
      "surface   caught  on surface  evaporated    lost  collected  yield",
      "every    206,935      21,324       4,251  40,478    140,882  39.1%",
    ])
  })
}

test "--slope overrides the design's" with scenarios {
  with_tool(() => {
    expect run_command("wax.txt --out o --slope 0 {downpour}").stdout.contains(" 0.0%")
  })
}

test "--slope gives the yield of a design with that slope, whether it's steeper or not"
    with scenarios {
  with_tool(() => {
    write_file("gentle.txt", "size 5 5\nrepel all\ngutter 0 3\nslope 20")
    _ = run_command("gentle.txt wax.txt --out own {downpour}")
    _ = run_command("gentle.txt --out o --slope 90 {downpour}")
    _ = run_command("wax.txt --out o --slope 20 {downpour}")
    expect yield_table("o/gentle") == yield_table("own/wax")
    expect yield_table("o/wax") == yield_table("own/gentle")
    expect yield_table("own/wax") != yield_table("own/gentle")
  })
}

test "at a gentle slope, a drop that's wider than the gutter is collected whole" with scenarios {
  set_time_limit(120s)
  with_tool(() => {
    write_file("gentle.txt", "size 24 16\nslope 2\ngutter 8 16\n")
    expect_comparison("gentle.txt --seconds 60 --mist 300", [
      "surface     caught  on surface  evaporated  lost  collected  yield",
      "gentle   4,049,193     366,519      55,734     0  3,626,940  52.5%",
    ])
  })
}

test "lines of 0.3 mm yield what stripes of 0.3 mm do, and not what wider lines do" with scenarios {
  with_tool(() => {
    write_file("thin.txt", "size 5 5\nrepel all\nattract line 2.5 0 2.5 5 0.3")
    write_file("wide.txt", "size 5 5\nrepel all\nattract line 2.5 0 2.5 5 0.4")
    write_file("stripe.txt", "size 5 5\nrepel all\nattract stripes 5.1 0.3")
    _ = run_command("thin.txt wide.txt stripe.txt --out o {downpour}")
    expect yield_table("o/thin") != yield_table("o/wide")
    expect yield_table("o/thin") == yield_table("o/stripe")
  })
}

test "mist blows through a net, and around a mesh with no holes" with scenarios {
  with_tool(() => {
    write_file("solid.txt", "size 8 8\nmesh 30 20")
    expect_comparison("net.txt solid.txt {shower}", [
      "surface   caught  on surface  evaporated   lost  collected  yield",
      "net      {net_in_shower}",
      "solid    {pane_in_shower}",
    ])
  })
}

test "no mist blows around a mesh that's just half holes within its edges" with scenarios {
  with_tool(() => {
    write_file("half.txt", "size 3 4\nmesh 100 2")
    expect_comparison("half.txt --seconds 5 --mist 1000", [
      "surface  caught  on surface  evaporated   lost  collected  yield",
      "half     34,830       3,886         139  8,302     22,503  37.5%",
    ])
  })
}

test "a level mesh with no holes catches only the mist that doesn't blow around it" with scenarios {
  with_tool(() => {
    write_file("solid.txt", "size 4 4\nslope 0\nmesh 10 9\nattract all")
    expect_comparison("solid.txt --seconds 3 --mist 1000 --drying 0", [
      "surface  caught  on surface  evaporated  lost  collected  yield",
      "solid    28,700      28,700           0     0          0   0.0%",
    ])
  })
}

test "a mesh with no holes collects what the same pane does" with scenarios {
  with_tool(() => {
    write_file("pane.txt", "size 12 12")
    write_file("solid.txt", "size 12 12\nmesh 60 59")
    expect_comparison("pane.txt solid.txt --seconds 30", [
      "surface   caught  on surface  evaporated    lost  collected  yield",
      "pane     198,887      55,208      16,446  21,964    105,269  30.5%",
      "solid    198,887      55,208      16,446  21,964    105,269  30.5%",
    ])
    expect yield_table("out/solid") == yield_table("out/pane")
  })
}

test "a mesh with no holes matches its pane with patches, a gutter and a slope too" with scenarios {
  with_tool(() => {
    write_file("solid.txt", "size 6 6\nmesh 20 12\ngutter 1 4\nrepel all\nattract dots 3 0.8")
    write_file("pane.txt", "size 6 6\ngutter 1 4\nrepel all\nattract dots 3 0.8")
    expect_comparison("solid.txt pane.txt --seconds 6 --mist 500 --slope 60 --seed 1", [
      "surface  caught  on surface  evaporated    lost  collected  yield",
      "solid    61,341       6,355         756  12,961     41,269  38.2%",
      "pane     61,341       6,355         756  12,961     41,269  38.2%",
    ])
    expect yield_table("out/solid") == yield_table("out/pane")

    for seed in [7, 0, -7] {
      _ = run_command(
        "solid.txt pane.txt -o o --seconds 6 --mist 500 --slope 60 --seed {seed} --no-frames"
      )
      expect yield_table("o/solid") == yield_table("o/pane")
      expect yield_table("o/pane") != yield_table("out/pane")
    }
  })
}
