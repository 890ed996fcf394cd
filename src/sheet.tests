import html
import ./brief { Brief }
import ./helpers { attribute, grid_of, tags, tiles_of, wall_of }

fn small_design() -> Design {
  laid = wall_of(Grid { columns: 3, rows: 2 }, ".ss. ..ss ....  ss.. s..s ....")
  molds = tiles_of("ss.. ....")
  Design {
    wall: laid,
    castings: [Casting { mold: molds[0], quantity: 4 }, Casting { mold: molds[1], quantity: 2 }],
    layouts: [laid],
  }
}

test "each cell shows its mold, turned to match the tile" {
  drawn = tags(svg(small_design()), "use")
    .map(tag => "{attribute(tag, "href")} {attribute(tag, "transform")}")

  expect drawn[..6] == [
    "#mold-1 translate(50 50) rotate(90)",
    "#mold-1 translate(150 50) rotate(180)",
    "#mold-2 translate(250 50) rotate(0)",
    "#mold-1 translate(50 150) rotate(0)",
    "#mold-1 translate(150 150) rotate(270)",
    "#mold-2 translate(250 150) rotate(0)",
  ]
}

test "the sheet gives the quantities and edges, and the plan gives each cell's mold" {
  words = html.tokens(svg(small_design())).filter_map(token => {
    if token is :text(text) and not text.is_blank() { text } else { none }
  })

  expect words[2]
    == "3 by 2 tiles from 2 molds. Repeated two-by-two patches: 0 of 2, the fewest in 1 completed layout."
  expect words[4].starts_with("Cast 6 tiles in all.")
  expect words[5..8] == ["Mold 1", "Cast 4", "stem,stem,blank,blank"]
  expect words[8..11] == ["Mold 2", "Cast 2", "blank,blank,blank,blank"]
  expect words[13..19].join(" ") == "1 1 2 1 1 2"
  expect words[19..].join(" ") == "1 2 3 1 2"  // the columns, and then the rows
}

test "numbers that would crowd go in round steps" {
  expect [60.0, 22.0, 21.9, 10.0, 4.0, 0.0012].map(pitch => number_step(pitch, 22))
    == [1, 1, 2, 5, 10, 20_000]
}

test "the wall that's drawn is the wall that was laid, and the plan agrees" {
  brief = Brief { grid: Grid { columns: 14, rows: 5 }, edges: tile.Edge.all, mold_limit: 12 }
  made = design.create(brief, 2, 7)
  sheet = svg(made)
  for index, casting in made.castings {
    expect sheet.contains("<g id=\"mold-{index + 1}\">{glaze.paint(casting.mold).xml()}</g>")
  }

  uses = tags(sheet, "use")
  expect uses.size == 70 + made.castings.size + 70
  for cell, laid in made.wall.tiles() {
    number = attribute(uses[cell], "href").trim_prefix("#mold-").to_int() else panic("no number")
    placed = attribute(uses[cell], "transform")
    center = "translate({cell % 14 * 100 + 50} {cell / 14 * 100 + 50}) rotate("
    degrees = placed.trim_prefix(center).trim_suffix(")").to_int() else panic("it's misplaced")
    var shown = made.castings[number - 1].mold
    for _ in 0..degrees / 90 { shown = shown.turned() }
    expect shown == laid
    expect attribute(uses.last_items(70)[cell], "transform") == placed
  }
}

fn plain_design(shape: Str) -> Design {
  design.create(Brief { grid: grid_of(shape), edges: [:blank], mold_limit: 1 }, 1, 1)
}

test "an opening is gray, and has no tile in the picture and no square in the plan" {
  sheet = svg(plain_design("#.. ..#"))
  drawn = tags(sheet, "use").map(tag => attribute(tag, "transform"))
  expect drawn[..2] == ["translate(50 50) rotate(0)", "translate(250 150) rotate(0)"]
  expect drawn[3..] == drawn[..2]
  expect sheet.contains("Cast 2 tiles in all.")

  shaded = tags(sheet, "path").filter(tag => attribute(tag, "fill") == opening_gray)
  expect shaded.size == 2
  for tag in shaded {
    expect attribute(tag, "d") == "M100,0h200v100H100ZM0,100h200v100H0Z"
  }
}

test "the summary of a wall with openings counts its tiles" {
  expect summary(plain_design("### ##.")).starts_with("5 tiles in a wall of 3 by 2, from 1 mold. ")
  expect summary(plain_design(".. #."))
    == "1 tile in a wall of 2 by 2, from 1 mold. "
      + "Repeated two-by-two patches: 0 of 0, the fewest in 1 completed layout."
}
