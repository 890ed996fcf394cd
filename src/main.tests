// These tests run the real main on a simulated machine.
import server/scenarios { CommandResult, read_file, run_command, write_file }
import ./brief { Count }
import ./helpers { drawn_molds, kitchen, tiles_of }
import ./tile { Tile }
import ./wall { Grid }

fn with_tool(scene: fn()) { scenarios.run(main, autostart: false, scene) }

fn expected_sheet(brief: Brief, tries: Count, seed: Int) -> Text {
  sheet.svg(design.create(brief, tries, seed))
}

fn use_options(molds: [Tile]) -> Text { molds.map(mold => "--use {mold.words()}").join(" ") }

// Lays a wall with these options and any drawing, saves it in wall.svg, and returns what's said
// about it. The drawing is left in shape.txt.
fn report_for(options: Str, shape: Str? = none) -> Text {
  var command = "{options} --out wall.svg"
  if shape is some(lines) {
    write_file("shape.txt", lines)
    command.add(" --shape shape.txt")
  }

  ran = run_command(command)
  expect ran.exit_code == 0 and ran.stdout == ""
  ran.stderr
}

// Checks that these options fail in this way, print no sheet, and leave --out as it was.
fn expect_failure(options: Str, expected: CommandResult) {
  write_file("wall.svg", "an earlier sheet")
  expect run_command(options) == expected
  expect run_command("{options} --out wall.svg") == expected
  expect read_file("wall.svg") == "an earlier sheet"
}

fn usage_error(message: Str) -> CommandResult {
  CommandResult { exit_code: 2, stderr: "tiles: {message} (see --help)\n" }
}

fn says_it_gave_up(said: Str) -> Bool {
  said.contains("gave up") and said.contains("more --tries") and said.contains("another --seed")
}

// The options, and walls from selected molds.

test "with no options, it prints eight molds of stems and stripes on a wall of 12 by 8"
    with scenarios {
  brief = Brief { grid: Grid { columns: 12, rows: 8 }, edges: [:stem, :stripe], mold_limit: 8 }
  stdout = expected_sheet(brief, 24, 1)
  stderr = "12 by 8 tiles from 8 molds. "
    + "Repeated two-by-two patches: 0 of 77, the fewest in 24 completed layouts.\n"
  with_tool(() => {
    expect run_command("") == CommandResult { stdout, stderr }
    expect report_for("") == stderr and read_file("wall.svg") == stdout
  })
}

test "blank edges alone give a plain wall, where every patch but the first is a repeat"
    with scenarios {
  with_tool(() => {
    expect report_for("blank -c 50 -r 30 --tries 3")
      == "50 by 30 tiles from 1 mold. "
        + "Repeated two-by-two patches: 1,420 of 1,421, the fewest in 3 completed layouts.\n"
  })
}

test "each option reaches the design, and --out saves it" with scenarios {
  brief = Brief { grid: Grid { columns: 5, rows: 4 }, edges: [:ribbon, :beads], mold_limit: 5 }
  expected = expected_sheet(brief, 3, 9)
  with_tool(() => {
    ran = run_command("ribbon beads --molds 5 --columns 5 --rows 4 --tries 3 --seed 9 --out w.svg")
    expect ran.exit_code == 0 and ran.stdout == ""
    expect read_file("w.svg") == expected
  })
}

test "another seed gives another design" with scenarios {
  with_tool(() => {
    expect run_command("-c 4 -r 4 -s 1").stdout != run_command("-c 4 -r 4 -s 2").stdout
  })
}

test "it says when a chosen edge isn't on the wall" with scenarios {
  with_tool(() => {
    ran = run_command("stem blank -m 1 -c 3 -r 3")
    expect ran.exit_code == 0
    expect ran.stderr.lines()[1..]
      == ["tiles: the wall has no stem. More molds or a larger wall may make room."]
    expect report_for("ribbon --molds 1 -c 3 -r 3").contains("the wall has no ribbon")
  })
}

test "a bad option is refused" with scenarios {
  with_tool(() => {
    expect run_command("vine")
      == usage_error("EDGE has to be one of blank, stem, stripe, beads, ribbon")
    expect run_command("--molds 0") == usage_error("--molds must be at least 1")
    expect run_command("--tries 0") == usage_error("--tries must be at least 1")
    expect run_command("--columns 0") == usage_error("--columns must be 1 to 1000000")
    expect run_command("--rows 1000001") == usage_error("--rows must be 1 to 1000000")
  })
}

test "a sheet that can't be saved is an error" with scenarios {
  with_tool(() => {
    expect run_command("-c 2 -r 2 -o missing/w.svg") == CommandResult {
      exit_code: 1,
      stderr: "tiles: \"missing/w.svg\": no such file or folder\n",
    }
  })
}

// Drawings.

test "--shape designs the wall that's drawn" with scenarios {
  with_tool(() => {
    expect report_for("", shape: kitchen).starts_with("255 tiles in a wall of 36 by 10, from ")
    expect report_for("ribbon beads --molds 6 --seed 4", shape: kitchen)
      .contains("of 185, the fewest in")
    expect report_for("blank", shape: ".......\r\n####.##\r\n#.##.##\r\n####.##\r\n\r\n")
      .starts_with(
        "17 tiles in a wall of 7 by 4, from 1 mold. Repeated two-by-two patches: 3 of 4,"
      )
    expect report_for("", shape: "#.#\n.#.\n#.#")
      .starts_with("5 tiles in a wall of 3 by 3, from 1 mold. Repeated two-by-two patches: 0 of 0,")
  })
}

test "a drawing without openings gives the same sheet and summary as its size" with scenarios {
  with_tool(() => {
    write_file("full.txt", "############\n".repeat(8))
    ran = run_command("--molds 3 --shape full.txt")
    expect ran == run_command("--molds 3 --columns 12 --rows 8")
    expect ran.stderr.starts_with(
      "12 by 8 tiles from 3 molds. Repeated two-by-two patches: 7 of 77,"
    )
  })
}

test "an empty margin costs her no edge" with scenarios {
  with_tool(() => {
    margin = "########################.\n".repeat(21)
    expect report_for("stem stripe beads ribbon --molds 4", shape: margin)
      == "504 tiles in a wall of 25 by 21, from 4 molds. "
        + "Repeated two-by-two patches: 95 of 460, the fewest in 15 completed layouts.\n"
    expect not report_for("stem --molds 1", shape: margin).contains("the wall has no")
  })
}

test "--shape is refused with --columns or --rows, even at their defaults" with scenarios {
  with_tool(() => {
    write_file("full.txt", "############\n".repeat(8))
    for size in ["--columns 12", "--rows 8", "-c 3 -r 3"] {
      expect run_command("--shape full.txt {size}")
        == usage_error("--shape can't be used with --columns or --rows")
    }
  })
}

test "a faulty or missing drawing prints no sheet, and leaves --out as it was" with scenarios {
  with_tool(() => {
    write_file("short.txt", "####\n#..#\n###\n##x#\n")
    expect_failure("--shape short.txt", CommandResult {
      exit_code: 2,
      stderr: "tiles: --shape: line 3 is 3 long, but the first is 4\n",
    })

    expect_failure("--shape nowhere.txt", CommandResult {
      exit_code: 1,
      stderr: "tiles: \"nowhere.txt\": no such file or folder\n",
    })
  })
}

test "a stray character in the drawing is pointed out, unless --out is the drawing" with scenarios {
  with_tool(() => {
    write_file("wall.txt", "####\n## #\n###\n")
    expect_failure("--shape wall.txt", CommandResult {
      exit_code: 2,
      stderr: "tiles: --shape: line 2 has a character that isn't # or . in column 3\n",
    })

    expect run_command("--shape wall.txt --out wall.txt")
      == usage_error("--out is the same file as --shape, and would replace your drawing")
    expect read_file("wall.txt") == "####\n## #\n###\n"
  })
}

test "--out may not be the drawing" with scenarios {
  with_tool(() => {
    write_file("k.txt", "##.#\n##..\n")
    for options in ["--out k.txt", "--out ./k.txt", "--use stem,stem,blank,blank --out k.txt"] {
      expect run_command("--shape k.txt {options}")
        == usage_error("--out is the same file as --shape, and would replace your drawing")
      expect read_file("k.txt") == "##.#\n##..\n"
    }

    expect run_command("--shape k.txt --out wall.svg").stderr
      .starts_with("5 tiles in a wall of 4 by 2, from")
  })
}

test "--help explains the drawing" with scenarios {
  with_tool(() => {
    help = run_command("--help").stdout
    expect help.contains("--shape FILE") and help.contains("# for a tile and . for an opening")
  })
}

// Walls from her own molds.

test "--use lays the wall from her molds" with scenarios {
  with_tool(() => {
    expect report_for("--use stem,stem,blank,blank --columns 4 --rows 4")
      == "4 by 4 tiles from 1 mold. "
        + "Repeated two-by-two patches: 5 of 9, the fewest in 24 completed layouts.\n"
    expect report_for("--use ribbon,ribbon,blank,blank --use blank,ribbon,ribbon,blank -c 6 -r 4")
      .starts_with("6 by 4 tiles from 1 mold. Repeated two-by-two patches: 11 of 15,")
    expect report_for("--use stripe,blank,blank,blank --use stripe,blank,stripe,blank -c 3 -r 1")
      .starts_with("3 by 1 tiles from 2 molds.")
  })
}

test "the size, tries and seed reach a wall from her molds" with scenarios {
  brief = Brief { grid: Grid { columns: 5, rows: 4 }, edges: [:stem], mold_limit: 8 }
  expected = sheet.svg(shelf.lay(brief, tiles_of(".s.. ss.."), 3, 9).made)
  with_tool(() => {
    options = "--use blank,stem,blank,blank --use stem,stem,blank,blank -c 5 -r 4 -t 3"
    expect run_command("{options} -s 9").stdout == expected
    expect run_command("{options} -s 8").stdout != expected
  })
}

test "it says when an edge of her molds isn't on the wall" with scenarios {
  with_tool(() => {
    said = report_for("--use stem,blank,blank,blank --use beads,beads,beads,beads -c 2 -r 1")
    expect said.lines()[1..]
      == ["tiles: the wall has no beads. More molds or a larger wall may make room."]
  })
}

test "a value that names no mold is refused, and quoted" with scenarios {
  with_tool(() => {
    for name in ["stem,stem,blank", "stem", "", "stem, stem, stem, stem", "-,stem,blank,blank"] {
      expect_failure(
        "--use stem,stem,blank,blank --use '{name}' --shape nowhere.txt",
        usage_error("--use: \"{name}\" isn't four edge types with commas between them"),
      )
    }
  })
}

test "--use is refused with edge types" with scenarios {
  with_tool(() => {
    for edge in ["ribbon", "stem", "blank"] {
      expect_failure(
        "{edge} --use stem,stem,blank,blank",
        usage_error("--use can't be used with EDGE"),
      )
    }
  })
}

test "--molds still limits a wall from her molds" with scenarios {
  with_tool(() => {
    expect_failure(
      "--use stripe,blank,blank,blank --use stripe,blank,stripe,blank -c 3 -r 1 --molds 1",
      CommandResult {
        exit_code: 1,
        stderr: "tiles: the wall takes 2 molds, but --molds allows 1\n",
      },
    )

    expect_failure(
      "--use beads,blank,blank,blank --use beads,blank,beads,blank -c 1 -r 5 --molds 1",
      CommandResult {
        exit_code: 1,
        stderr: "tiles: the wall takes 2 molds, but --molds allows 1\n",
      },
    )
  })
}

test "the plain mold is added if it's needed, and she's told after the summary" with scenarios {
  with_tool(() => {
    niche = "##.#\n##..\n"
    bends = "--use stem,stem,blank,blank"
    expect report_for("{bends} --use beads,beads,beads,beads", shape: niche).lines() == [
      "5 tiles in a wall of 4 by 2, from 2 molds. "
        + "Repeated two-by-two patches: 0 of 1, the fewest in 24 completed layouts.",
      "tiles: added the plain mold, since yours completed no layout",
      "tiles: the wall has no beads. More molds or a larger wall may make room.",
    ]

    said = report_for(bends, shape: niche)
    expect said.starts_with(
      "5 tiles in a wall of 4 by 2, from 2 molds. Repeated two-by-two patches: 0 of 1,"
    )
    expect said.contains("added the plain mold")
    expect report_for("{bends} --use blank,blank,blank,blank", shape: niche).lines()
      == said.lines()[..1]

    expect_failure("{bends} --shape shape.txt --molds 1", CommandResult {
      exit_code: 1,
      stderr: "tiles: the wall takes 2 molds, but --molds allows 1, counting the plain mold\n",
    })
  })
}

test "one of her molds makes room for the plain one, and she's told which" with scenarios {
  with_tool(() => {
    row = "####################\n"
    bathroom = row.repeat(4) + "#####.##############\n" + row
    seven = use_options(tiles_of("ss.. sss. sds. dsds dd.. ddss ddd."))
    said = report_for("{seven} --use stripe,stripe,stripe,stripe", shape: bathroom).lines()
    expect said[0].contains("from 8 molds. Repeated two-by-two patches: 0 of")
    expect said[1..] == [
      "tiles: added the plain mold, since yours completed no layout",
      "tiles: left out stripe,stripe,stripe,stripe, to keep within --molds",
    ]

    expect read_file("wall.svg")
      == run_command("{seven} --use blank,blank,blank,blank --shape shape.txt").stdout
  })
}

test "she's warned of an edge that goes with the mold that's left out" with scenarios {
  with_tool(() => {
    options = "--use blank,stem,blank,blank --use blank,blank,beads,blank --molds 2"
    expect report_for(options, shape: "####.#\n####..\n").lines()[2..] == [
      "tiles: left out blank,blank,beads,blank, to keep within --molds",
      "tiles: the wall has no beads. More molds or a larger wall may make room.",
    ]
  })
}

test "a mold is left out even if her own are over --molds without the plain one" with scenarios {
  with_tool(() => {
    options = "{use_options(tiles_of("s... s.d. d..."))} --molds 2"
    expect report_for(options, shape: "###.#\n").contains("left out stripe,blank,blank,blank")
  })
}

test "molds that lay a wall upright lay it on its side" with scenarios {
  with_tool(() => {
    eight = use_options(tiles_of("oo.. oodd odo. roro rrss rrdd rdod ss.."))
    expect report_for("{eight} -c 60 -r 25").starts_with("60 by 25 tiles from 8 molds.")

    said = report_for("{use_options(tiles_of("dd.. dsd. ddss dsds"))} -c 40 -r 5")
    expect said.starts_with("40 by 5 tiles from 4 molds.") and not said.contains("plain")

    expect report_for("{use_options(tiles_of("..sd .dds"))} -c 20 -r 6")
      .contains("added the plain mold")
  })
}

test "--help explains --use" with scenarios {
  with_tool(() => {
    help = run_command("--help").stdout
    expect help.contains("--use EDGES") and help.contains("top, right, bottom, left")
  })
}

// Searches that give up.

test "she's told if the search gave up, and what to try" with scenarios {
  with_tool(() => {
    refused = run_command("--use stem,stem,blank,blank -c 101 -r 101")
    expect refused.exit_code == 1 and says_it_gave_up(refused.stderr)

    // Dashes can't fill an odd wall, but it would take too long to try everything.
    notice = report_for("--use stem,blank,blank,blank -c 15 -r 15").lines()[1]
    expect notice.contains("added the plain mold") and says_it_gave_up(notice)
    expect report_for("--use ribbon,blank,blank,blank -c 17 -r 15").lines()[1]
      == "tiles: added the plain mold, since yours completed no layout. "
        + "The search gave up, so try more --tries or another --seed."
    expect report_for("--use stem,blank,blank,blank -c 3 -r 3").lines()[1]
      == "tiles: added the plain mold, since yours completed no layout"
  })
}

test "she's told if the search gave up, even when there's no room for the plain mold"
    with scenarios {
  with_tool(() => {
    expect_failure("--use stem,blank,blank,blank -c 15 -r 15 --molds 1", CommandResult {
      exit_code: 1,
      stderr: "tiles: the wall takes 2 molds, but --molds allows 1, counting the plain mold. "
        + "The search gave up, so try more --tries or another --seed.\n",
    })
  })
}

// Plain tiles alone would fill this wall, but each try gives up before it gets back to them.
test "it's an error if there's no layout even with the plain mold" with scenarios {
  with_tool(() => {
    for plain in ["", "--use blank,blank,blank,blank"] {
      expect_failure(
        "--use blank,blank,stem,stripe --use stem,blank,stripe,stripe {plain} -c 41 -r 31",
        CommandResult {
          exit_code: 1,
          stderr: "tiles: your molds completed no layout, even with the plain mold. "
            + "The search gave up, so try more --tries or another --seed.\n",
        },
      )
    }
  })
}

test "she's never left to think that her molds can't lay a wall that they can" with scenarios {
  with_tool(() => {
    var doubts = 0
    for draw in 0..30 {
      options = "{use_options(drawn_molds(draw))} -c 41 -r {31 + draw % 4} -t 1 -o wall.svg"
      reports = [1, 2, 3, 4].map(seed => run_command("{options} -s {seed}").stderr)
      can_be_laid = reports.any(said => not said.contains("plain mold"))
      for said in reports {
        // Plain tiles fill any wall, so "no layout, even with" them is always the search's doing.
        if said.contains("even with") or (can_be_laid and said.contains("plain mold")) {
          expect says_it_gave_up(said)
          doubts += 1
        }
      }
    }

    expect doubts >= 10
  })
}
