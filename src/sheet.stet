// The SVG sheet: the wall, the molds with their quantities, and a plan to set the tiles by.
import markup
import ./design { Casting, Design }
import ./glaze
import ./tile { Side, Tile }
import ./wall { Grid, Wall }

const margin = 60
const content_width = 1200
const heading_height = 100

// A mold's card is wide enough for its words, which can take 27 characters.
const molds_per_row = 4
const mold_pitch = 300
const mold_row_height = 235

// The plan's column and row numbers. Seven digits of this size fit in the margin.
const number_size = 12
const digit_width = 8
const number_gap = 6

const paper = "#fffdf8"
const ink = "#33302a"
const faint_ink = "#7a7365"
const opening_gray = "#b9bec4"

// A part of the sheet, which is drawn from (0, 0) below its heading. It may reach `headroom` above
// that point.
data Section { heading: Text, caption: Text, headroom: Int = 0, height: Int, body: Html }

// Which mold a tile is from, counting from 1, and where the top of that mold has to point.
data Placement { mold_number: Int, top_points: Side }

// A place on the wall, by its center in tile units, and what's set there, unless it's an opening.
data Cell { x: Int, y: Int, placement: Placement? }

pub fn svg(design: Design) -> Text {
  var parts = List<Html>(), y = 20
  for section in [wall_section(design), mold_section(design), plan_section(design)] {
    parts.push("""
      <text x="{margin}" y="{y + 52}" font-size="28">{section.heading}</text>
      <text x="{margin}" y="{y + 80}" font-size="17" fill="{faint_ink}">{section.caption}</text>
      <g transform="translate({margin} {y + heading_height + section.headroom})">
      {section.body}</g>

      """)

    y += heading_height + section.headroom + section.height
  }

  var definitions = List<Html>()
  for index, casting in design.castings {
    definitions.push("<g id=\"mold-{index + 1}\">{glaze.paint(casting.mold)}</g>\n")
  }

  width = content_width + 2 * margin
  height = y + margin
  sheet: Html = """
    <svg xmlns="http://www.w3.org/2000/svg" viewBox="0 0 {width} {height}" font-family="Georgia, serif" fill="{ink}">
    <title>A few tiles, endless paths</title>
    <defs>
    {definitions}<g id="plan-cell"><rect x="-50" y="-50" width="100" height="100" fill="none" stroke="#c9c1ae" stroke-width="2"/><path d="M0,-46 L13,-30 H-13Z" fill="#b8482f"/></g>
    </defs>
    <rect width="{width}" height="{height}" fill="{paper}"/>
    {parts}</svg>

    """

  sheet.xml()
}

// One line about the whole design.
pub fn summary(design: Design) -> Text {
  grid = design.wall.grid
  molds = design.castings.size.with_noun("mold", "molds")
  repeats = design.wall.repeats().with_commas()
  patches = design.wall.patches().size.with_commas()
  layouts = design.layouts.size.with_noun("completed layout", "completed layouts")
  size = if grid.has_openings() {
    "{grid.tile_count().with_noun("tile", "tiles")} in a wall of {grid.columns} by {grid.rows},"
  } else {
    "{grid.columns} by {grid.rows} tiles"
  }

  "{size} from {molds}. "
    + "Repeated two-by-two patches: {repeats} of {patches}, the fewest in {layouts}."
}

fn wall_section(design: Design) -> Section {
  width = width_of(design.wall.grid, 100)
  (height, body) = draw_cells(design, width, (x, y, placement) => """
    <use href="#mold-{placement.mold_number}" transform="{transform(x, y, placement)}"/>

    """)

  Section { heading: "The wall", caption: summary(design), height, body }
}

fn plan_section(design: Design) -> Section {
  width = width_of(design.wall.grid, 60)
  (height, squares) = draw_cells(design, width, (x, y, placement) => """
    <use href="#plan-cell" transform="{transform(x, y, placement)}"/><text x="{x}" y="{y + 13}" font-size="40" text-anchor="middle">{placement.mold_number}</text>

    """)

  var caption = "Each square gives a mold's number. Turn the tile so that its top, as drawn above, "
    + "is at the red mark."
  if design.wall.grid.has_openings() { caption.add(" Openings are gray.") }
  body: Html = "{squares}\n{rulers(design.wall.grid, width)}"
  Section { heading: "The setting plan", caption, headroom: 20, height, body }
}

// Numbers the columns above a plan of this width, and the rows to its left. A number may be wider
// than its square, so a tick points to the one that's meant.
fn rulers(grid: Grid, width: Int) -> Html {
  pitch = F64(width) / F64(grid.columns)
  widest = digit_width * "{grid.columns}".size
  var numbers = List<Html>(), ticks = ""
  for column in 0..grid.columns by number_step(pitch, widest + number_gap) {
    x = (F64(column) + 0.5) * pitch
    numbers.push("<text x=\"{x}\" y=\"-8\" text-anchor=\"middle\">{column + 1}</text>\n")
    ticks.add("M{x},0 v-4")
  }

  for row in 0..grid.rows by number_step(pitch, number_size + number_gap) {
    y = (F64(row) + 0.5) * pitch
    numbers.push("<text x=\"-6\" y=\"{y}\" dy=\"4\" text-anchor=\"end\">{row + 1}</text>\n")
    ticks.add("M0,{y} h-4")
  }

  """
    <g font-size="{number_size}" fill="{faint_ink}">
    {numbers}<path d="{ticks}" fill="none" stroke="{faint_ink}" stroke-width="0.5"/></g>
    """
}

// The first of 1, 2, 5, 10, 20 and so on for which that many squares give a number its room.
fn number_step(pitch: F64, room: Int) -> Int {
  var power = 1
  loop {
    for step in [power, 2 * power, 5 * power] {
      if F64(step) * pitch >= F64(room) { return step }
    }

    power *= 10
  }
}

fn mold_section(design: Design) -> Section {
  var cards = List<Html>()
  for index, casting in design.castings {
    x = index % molds_per_row * mold_pitch + mold_pitch / 2
    y = index / molds_per_row * mold_row_height + 60
    cards.push("""
      <use href="#mold-{index + 1}" transform="translate({x} {y}) scale(1.2)"/>
      <text x="{x}" y="{y + 86}" font-size="16" text-anchor="middle" fill="{faint_ink}">Mold {index + 1}</text>
      <text x="{x}" y="{y + 112}" font-size="21" text-anchor="middle">Cast {casting.quantity.with_commas()}</text>
      <text x="{x}" y="{y + 137}" font-size="16" font-family="monospace" text-anchor="middle">{casting.mold.words()}</text>

      """)
  }

  total = design.castings.sum(casting => casting.quantity)
  Section {
    heading: "The molds",
    caption: "Cast {total.with_noun("tile", "tiles")} in all. That allows none for breakage. "
      + "Under each mold are its edges: top, right, bottom, left.",
    height: design.castings.size.ceil_div(molds_per_row) * mold_row_height - 20,
    body: Html.join(cards),
  }
}

// The wall's width on the sheet. A cell is `cell_size` wide, or less if the wall wouldn't fit.
fn width_of(grid: Grid, cell_size: Int) -> Int { min(cell_size * grid.columns, content_width) }

// Draws each tile, given its center in tile units, and returns the height that they all take.
fn draw_cells(design: Design, width: Int, draw: fn(Int, Int, Placement) -> Html) -> (Int, Html) {
  grid = design.wall.grid
  cells = cells_of(design).filter_map(cell => cell.placement.map(set => draw(cell.x, cell.y, set)))
  scale = F64(width) / F64(100 * grid.columns)
  body: Html = "<g transform=\"scale({scale})\">\n{cells}</g>{shade_openings(grid, scale)}"
  ((width * grid.rows).ceil_div(grid.columns), body)
}

// Bare paper is so near the color of a plain tile that an opening could pass for one. The openings
// are all one path, so that no seams divide them into squares.
fn shade_openings(grid: Grid, scale: F64) -> Html {
  if not grid.has_openings() { return "" }
  var outline = ""
  for row, cells in grid.openings.chunks(grid.columns).list() {
    var x = 0
    for run in cells.chunks_by(is_opening => is_opening) {
      if run[0] { outline.add("M{x},{100 * row}h{100 * run.size}v100H{x}Z") }
      x += 100 * run.size
    }
  }

  "\n<path d=\"{outline}\" transform=\"scale({scale})\" fill=\"{opening_gray}\"/>"
}

// What the picture of the wall and the setting plan are both drawn from.
fn cells_of(design: Design) -> List<Cell> {
  // Whoever follows the plan sets each place once, with the tile that was laid there, and sets
  // nothing where none was.
  spec grid = design.wall.grid
  claim result.size == grid.columns * grid.rows
  claim every row in 0..grid.rows {
    every column in 0..grid.columns {
      cell = result[row * grid.columns + column]
      cell.x == 100 * column + 50
        and cell.y == 100 * row + 50
        and match design.wall.at(column, row) {
          some(laid) => cell.placement is some(set) and gives(set, design.castings, laid)
          none => cell.placement is none
        }
    }
  }

  columns = design.wall.grid.columns
  List.filled_by(design.wall.grid.cell_count(), index => Cell {
    x: 100 * (index % columns) + 50,
    y: 100 * (index / columns) + 50,
    placement: design.wall.cells[index].map(laid => placement_of(laid, design.castings)),
  })
}

// Whether there's a mold with that number, and turning its top that way gives this tile.
spec fn gives(placement: Placement, castings: [Casting], laid: Tile) -> Bool {
  casting = castings.get(placement.mold_number - 1) else return false
  mold = casting.mold
  [laid.top, laid.right, laid.bottom, laid.left] == match placement.top_points {
    :top => [mold.top, mold.right, mold.bottom, mold.left]
    :right => [mold.left, mold.top, mold.right, mold.bottom]
    :bottom => [mold.bottom, mold.left, mold.top, mold.right]
    :left => [mold.right, mold.bottom, mold.left, mold.top]
  }
}

fn placement_of(laid: Tile, castings: [Casting]) -> Placement {
  claim gives(result, castings, laid)

  for index, casting in castings {
    if casting.mold.turns().find(laid) is some(quarters) {
      return Placement { mold_number: index + 1, top_points: Side.all[quarters] }
    }
  }

  panic("every tile on the wall is from one of the castings")
}

fn transform(x: Int, y: Int, placement: Placement) -> Text {
  "translate({x} {y}) rotate({90 * Int(placement.top_points)})"
}
