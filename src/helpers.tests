// Plain versions of the rules, written from SPEC.md, and ways to write tiles and to read pictures.
import html
import random
import ./brief { Brief }
import ./design { Design }
import ./tile { Edge, Tile }
import ./wall { Grid, Wall }

// A side of a wall that's quick to design.
pub type ShortSpan = Int where 1 <= it <= 5

// A wall with cabinets, a window, sockets and a narrow strip.
pub const kitchen = """
  ......########......###........###.#
  ......########......###........###.#
  ......########......###........###.#
  ......########......###........###.#
  #######################........###.#
  #######################........#####
  ####################################
  ###..###########.###############.###
  ####################################
  ####################################
  """

table edge_of(letter: u8) -> Edge {
  's'  => :stem
  'd'  => :stripe
  'o'  => :beads
  'r'  => :ribbon
  else => :blank
}

// Reads tiles such as "s.d. ..ss", each with its edges clockwise from the top. Tiles from a mold
// with one edge, such as "s...", can only pair up, and the tests call them dashes.
pub fn tiles_of(text: Str) -> List<Tile> {
  text.words().map(word => Tile {
    top: edge_of(word[0]),
    right: edge_of(word[1]),
    bottom: edge_of(word[2]),
    left: edge_of(word[3]),
  })
}

// Three or four molds of stems and stripes, none of them plain. So few often take a long search.
pub fn drawn_molds(seed: Int) -> List<Tile> {
  var rng = random.new(seed)
  pool = tile.possible_molds([:stem, :stripe]).filter(mold => mold != tile.plain)
  count = rng.between(3, 4)
  rng.sample(pool, count)
}

// Reads a shape such as "##. ###", with a word for each row and a dot for each opening.
pub fn grid_of(text: Str) -> Grid {
  rows = text.words().list()
  marks = rows.join("")
  Grid.cut(rows[0].size, rows.size, cell => marks[cell] == '.')
}

// The same shape, with this many rows or columns of openings at the top, right, bottom and left.
pub fn with_margins(grid: Grid, margins: [Int; 4]) -> Grid {
  [top, right, bottom, left] = margins
  Grid.tiled(left + grid.columns + right, top + grid.rows + bottom, (x, y) => {
    0 <= x - left < grid.columns and 0 <= y - top < grid.rows and grid.has_tile(x - left, y - top)
  })
}

// A wall that may be small or large each way, with up to two sockets, and then that wall in
// margins.
pub fn drawn_with_and_without_margins(seed: Int) -> (Grid, Grid) {
  var rng = random.new(seed)
  columns = rng.between(3, 45)
  rows = rng.between(3, 30)
  sockets = List.filled_by(seed % 3, _ => rng.below(columns * rows))
  grid = Grid.cut(columns, rows, cell => sockets.has(cell))
  (grid, with_margins(grid, [rng.below(2), rng.below(3), rng.below(4), rng.below(30)]))
}

// Lays the cells in order. A "-" stands for an opening.
pub fn wall_of(grid: Grid, text: Str) -> Wall {
  var built = Wall(grid)
  for word in text.words() {
    next: Tile? = if word == "-" { none } else { tiles_of(word)[0] }
    if not built.accepts(next) { panic("the test's tiles should fit") }
    built.lay(next)
  }

  built
}

// Whether there's a tile in each cell but the openings, with equal edges at each joint and blank
// ones everywhere else.
pub fn is_sound(grid: Grid, cells: [Tile?]) -> Bool {
  if cells.size != grid.columns * grid.rows { return false }
  var tiles = Map<(Int, Int), Tile>()
  for cell, content in cells {
    if (content is none) != (grid.openings.get(cell) == true) { return false }
    if content is some(laid) { tiles[(cell % grid.columns, cell / grid.columns)] = laid }
  }

  tiles.all(((x, y), laid) => {
    laid.top == (tiles.get((x, y - 1))?.bottom else :blank)
      and laid.right == (tiles.get((x + 1, y))?.left else :blank)
      and laid.bottom == (tiles.get((x, y + 1))?.top else :blank)
      and laid.left == (tiles.get((x - 1, y))?.right else :blank)
  })
}

// Counts repeats by comparing each patch with every earlier one.
pub fn slow_repeats(laid: Wall) -> Int {
  var earlier = List<List<Tile?>>(), repeats = 0
  for y in 0..laid.grid.rows - 1 {
    for x in 0..laid.grid.columns - 1 {
      patch: List<Tile?> = [
        laid.at(x, y),
        laid.at(x + 1, y),
        laid.at(x, y + 1),
        laid.at(x + 1, y + 1),
      ]
      if patch.has(none) { continue }
      if earlier.has(patch) { repeats += 1 }
      earlier.push(patch)
    }
  }

  repeats
}

// Checks a design against the rules in NOTES.md.
pub fn expect_rules(brief: Brief, made: Design) {
  expect is_sound(brief.grid, made.wall.cells)
  expect made.castings.size <= brief.mold_limit

  expect made.layouts.has(made.wall)
  for other in made.layouts {
    expect is_sound(brief.grid, other.cells)
    expect slow_repeats(made.wall) <= slow_repeats(other)
  }

  // Cast the tiles, and take them from the stock one by one.
  var stock = made.castings.flat_map(casting => List.filled(casting.quantity, casting.mold))
  for laid in made.wall.tiles() {
    _ = stock.remove(stock.find_where(cast => cast.turns().has(laid)) else panic("out of stock"))
  }

  expect stock.is_empty()
  for casting in made.castings {
    expect casting.quantity > 0
    for turn in casting.mold.turns() { expect turn.top == :blank or brief.edges.has(turn.top) }
  }
}

// The tags with this name, in order.
pub fn tags(sheet: Str, name: Str) -> List<html.Tag> {
  html.tokens(sheet).filter_map(token => {
    if token is :start(tag) and tag.name == name { tag } else { none }
  })
}

pub fn attribute(tag: html.Tag, name: Str) -> Text { tag.get(name) else panic("it has no {name}") }
