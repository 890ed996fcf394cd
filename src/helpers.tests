// Plain versions of the rules, written from SPEC.md, and ways to write tiles and to read pictures.
import html
import ./tile { Edge, Tile }
import ./wall { Grid, Wall }

table edge_of(letter: u8) -> Edge {
  's'  => :stem
  'd'  => :stripe
  'o'  => :beads
  'r'  => :ribbon
  else => :blank
}

// Reads tiles such as "s.d. ..ss", each with its edges clockwise from the top.
pub fn tiles_of(text: Str) -> List<Tile> {
  text.words().map(word => Tile {
    top: edge_of(word[0]),
    right: edge_of(word[1]),
    bottom: edge_of(word[2]),
    left: edge_of(word[3]),
  })
}

pub fn wall_of(grid: Grid, text: Str) -> Wall {
  var built = Wall(grid)
  for next in tiles_of(text) {
    if not built.accepts(next) { panic("the test's tiles should fit") }
    built.lay(next)
  }

  built
}

// Whether these tiles fill the grid, with equal edges at each joint and blank ones all around.
pub fn is_sound(grid: Grid, tiles: [Tile]) -> Bool {
  if tiles.size != grid.columns * grid.rows { return false }
  rows = tiles.chunks(grid.columns).list()
  for y, row in rows {
    if row[0].left != :blank or row[row.size - 1].right != :blank { return false }
    for x in 0..row.size {
      if x > 0 and row[x - 1].right != row[x].left { return false }
      if y > 0 and rows[y - 1][x].bottom != row[x].top { return false }
    }
  }

  rows[0].all(one => one.top == :blank) and rows[rows.size - 1].all(one => one.bottom == :blank)
}

// Counts repeats by comparing each patch with every earlier one.
pub fn slow_repeats(laid: Wall) -> Int {
  var earlier = List<List<Tile>>(), repeats = 0
  for y in 0..laid.grid.rows - 1 {
    for x in 0..laid.grid.columns - 1 {
      patch: List<Tile> = [
        laid.at(x, y),
        laid.at(x + 1, y),
        laid.at(x, y + 1),
        laid.at(x + 1, y + 1),
      ]
      if earlier.has(patch) { repeats += 1 }
      earlier.push(patch)
    }
  }

  repeats
}

// The tags with this name, in order.
pub fn tags(sheet: Str, name: Str) -> List<html.Tag> {
  html.tokens(sheet).filter_map(token => {
    if token is :start(tag) and tag.name == name { tag } else { none }
  })
}

pub fn attribute(tag: html.Tag, name: Str) -> Text { tag.get(name) else panic("it has no {name}") }
