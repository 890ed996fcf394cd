// These tests run the real main on a simulated machine.
import server/scenarios { CommandResult, read_file, run_command }

fn with_tool(scene: fn()) { scenarios.run(main, autostart: false, scene) }

fn expected_sheet(brief: Brief, tries: Count, seed: Int) -> Text {
  sheet.svg(design.create(brief, tries, seed))
}

test "with no options, it prints eight molds of stems and stripes on a wall of 12 by 8"
    with scenarios {
  brief = Brief { grid: Grid { columns: 12, rows: 8 }, edges: [:stem, :stripe], mold_limit: 8 }
  stdout = expected_sheet(brief, 24, 1)
  stderr = "12 by 8 tiles from 8 molds. "
    + "Repeated two-by-two patches: 0 of 77, the fewest in 24 completed layouts.\n"
  with_tool(() => { expect run_command("") == CommandResult { stdout, stderr } })
}

test "each option reaches the design, and --out saves it" with scenarios {
  brief = Brief { grid: Grid { columns: 5, rows: 4 }, edges: [:ribbon, :beads], mold_limit: 5 }
  expected = expected_sheet(brief, 3, 9)
  with_tool(() => {
    ran = run_command("ribbon beads --molds 5 --columns 5 --rows 4 --tries 3 --seed 9 --out w.svg")
    expect ran.exit_code == 0 and ran.stdout == ""
    expect read_file("w.svg") == expected
  })
}

test "another seed gives another design" with scenarios {
  with_tool(() => {
    expect run_command("-c 4 -r 4 -s 1").stdout != run_command("-c 4 -r 4 -s 2").stdout
  })
}

test "it says when a chosen edge isn't on the wall" with scenarios {
  with_tool(() => {
    ran = run_command("stem blank -m 1 -c 3 -r 3")
    expect ran.exit_code == 0
    expect ran.stderr.lines()[1..]
      == ["tiles: the wall has no stem. More molds or a larger wall may make room."]
  })
}

fn refusal(message: Str) -> CommandResult {
  CommandResult { exit_code: 2, stderr: "tiles: {message} (see --help)\n" }
}

test "a bad option is refused" with scenarios {
  with_tool(() => {
    expect run_command("vine")
      == refusal("EDGE has to be one of blank, stem, stripe, beads, ribbon")
    expect run_command("--molds 0") == refusal("--molds must be at least 1")
    expect run_command("--tries 0") == refusal("--tries must be at least 1")
    expect run_command("--columns 0") == refusal("--columns must be 1 to 1000000")
    expect run_command("--rows 1000001") == refusal("--rows must be 1 to 1000000")
  })
}

test "a sheet that can't be saved is an error" with scenarios {
  with_tool(() => {
    expect run_command("-c 2 -r 2 -o missing/w.svg") == CommandResult {
      exit_code: 1,
      stderr: "tiles: \"missing/w.svg\": no such file or folder\n",
    }
  })
}
