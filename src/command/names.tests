// How a surface is named after its file. ../trial.tests tries the rule by itself.
import server/scenarios { CommandResult, run_command, write_file }
import /src/main {
  comparison, expect_comparison, film_in, net, net_in_shower, pane_in_shower, refusal, shower,
  warning, with_tool,
}

test "a surface's name loses only a final .txt, in any case" with scenarios {
  with_tool(() => {
    write_file("glass.design", "size 8 8\n")
    write_file("drafts/net.v2.TXT", net)
    expect_comparison("glass.design drafts/net.v2.TXT {shower}", [
      "surface        caught  on surface  evaporated   lost  collected  yield",
      "net.v2        {net_in_shower}",
      "glass.design  {pane_in_shower}",
    ])

    write_file("mesh0.5", net)
    write_file("Mesh0.5.txt", "size 8 8\nmesh 2 0.8\n")
    expect run_command("mesh0.5 Mesh0.5.txt --out out --no-frames --seconds 1")
      == refusal("two designs are both named Mesh0.5")
  })
}

test "a name that would be left empty, or all dots, stays whole" with scenarios {
  with_tool(() => {
    write_file(".txt", "size 8 8\n")
    write_file("..txt", "size 8 8\nattract all\n")
    expect run_command(".txt ..txt -o out --no-frames --seconds 5 --mist 300 --drying 1000")
      == comparison([
        "surface  caught  on surface  evaporated  lost  collected  yield",
        ".txt     40,208           0      40,208     0          0   0.0%",
        "..txt    57,399           0      57,399     0          0   0.0%",
      ])
  })
}

test "designs whose names differ only after a dot keep their own films" with scenarios {
  with_tool(() => {
    write_file("mesh0.5", net)
    write_file("mesh0.8", "size 8 8\nmesh 2 0.8\n")
    _ = run_command("mesh0.5 --out out --seconds 1 --fps 3 --pixels 16")
    _ = run_command("mesh0.8 --out out --seconds 1 --fps 2 --pixels 16")
    expect film_in("out/mesh0.5").size == 3 and film_in("out/mesh0.8").size == 2

    expect run_command("mesh0.5 mesh0.8 --out out {shower} --no-frames").stdout
      == comparison([
        "surface   caught  on surface  evaporated   lost  collected  yield",
        "mesh0.8  133,485      18,500       1,957      0    113,028  58.9%",
        "mesh0.5  {net_in_shower}",
      ]).stdout

    printed = comparison([
      "surface  caught  on surface  evaporated  lost  collected  yield",
      "mesh0.5   2,952       2,210         742     0          0   0.0%",
    ])
    expect run_command("mesh0.5 --out out --no-frames --seconds 5 --mist 20")
      == CommandResult { ..printed, stderr: warning("out/mesh0.5") }
  })
}
