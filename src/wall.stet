// A wall that's laid a tile at a time, and can only ever hold tiles that fit.
import ./tile { Edge, Side, Tile }

// The limit is far beyond any real wall. It keeps the number of tiles within what a list can index.
pub type Span = Int where 1 <= it <= 1_000_000

// The shape of a wall. Its cells are numbered in reading order, from 0. `openings` says of each
// cell whether it's left without a tile, and is empty for a full rectangle.
pub data Grid { columns: Span, rows: Span, openings: List<Bool> = [] }

// The grid that has an opening in each cell for which this is true.
pub fn Grid.cut(columns: Span, rows: Span, is_opening: fn(Size) -> Bool) -> Grid {
  openings = List.filled_by(columns * rows, cell => is_opening(cell))
  Grid { columns, rows, openings: if openings.has(true) { openings } else { [] } }
}

// The grid that has a tile at each column and row for which this is true.
pub fn Grid.tiled(columns: Span, rows: Span, has_tile: fn(Size, Size) -> Bool) -> Grid {
  rectangle = Grid { columns, rows }
  Grid.cut(columns, rows, cell => not has_tile(rectangle.column_of(cell), rectangle.row_of(cell)))
}

pub fn Grid.cell_at(self, column: Size, row: Size) -> Size { row * @columns + column }

fn Grid.column_of(self, cell: Size) -> Size { cell % @columns }

fn Grid.row_of(self, cell: Size) -> Size { cell / @columns }

pub fn Grid.cell_count(self) -> Size { @columns * @rows }

pub fn Grid.tile_count(self) -> Int { @cell_count() - @openings.count(is_opening => is_opening) }

pub fn Grid.has_openings(self) -> Bool { @openings.has(true) }

pub fn Grid.is_opening(self, cell: Size) -> Bool { cell < @openings.size and @openings[cell] }

pub fn Grid.has_tile(self, column: Size, row: Size) -> Bool {
  not @is_opening(@cell_at(column, row))
}

// The shape after a quarter turn clockwise.
pub fn Grid.turned(self) -> Grid {
  Grid.tiled(@rows, @columns, (x, y) => @has_tile(y, @rows - 1 - x))
}

// The cell on that side of this one, or none at an opening or the outside of the wall.
pub fn Grid.neighbor(self, cell: Size, side: Side) -> Size? {
  beside: Size = match side {
    :top if cell >= @columns => cell - @columns
    :right if cell % @columns < @columns - 1 => cell + 1
    :bottom if cell / @columns < @rows - 1 => cell + @columns
    :left if cell % @columns > 0 => cell - 1
    else => return none
  }

  if @is_opening(beside) { none } else { beside }
}

// `cells` has those that are laid so far, with none at an opening.
pub type Wall { pub readonly grid: Grid, pub readonly cells: List<Tile?> }
  claim @cells.size <= @grid.cell_count()
  claim every cell in 0..@cells.size { fits(@grid, @cells, cell, @cells[cell]) }

// Whether `content` agrees with the shape of the wall, and with the tiles that come before `cell`.
fn fits(grid: Grid, cells: [Tile?], cell: Size, content: Tile?) -> Bool {
  proved require cell <= cells.size
  claim never panics

  tile = content else return grid.is_opening(cell)
  column = cell % grid.columns
  row = cell / grid.columns
  above = if cell < grid.columns { none } else { cells[cell - grid.columns] }
  before = if column == 0 { none } else { cells[cell - 1] }
  not grid.is_opening(cell)
    and tile.top == (above?.bottom else :blank)
    and tile.left == (before?.right else :blank)
    and (tile.right == :blank or (column < grid.columns - 1 and not grid.is_opening(cell + 1)))
    and (tile.bottom == :blank
      or (row < grid.rows - 1 and not grid.is_opening(cell + grid.columns)))
}

pub fn Wall.new(grid: Grid) -> Wall { Wall { grid, cells: [] } }

pub fn Wall.is_complete(self) -> Bool { @cells.size == @grid.cell_count() }

// Whether this can go in the next cell. An opening accepts only none.
pub fn Wall.accepts(self, content: Tile?) -> Bool {
  not @is_complete() and fits(@grid, @cells, @cells.size, content)
}

pub fn Wall.lay(edit self, content: Tile?) {
  proved require @accepts(content)

  @cells.push(content)
}

// Takes the last tile off the wall, so that its cell is the next.
pub fn Wall.lift(edit self) -> Tile? {
  cell = try @cells.find_last_where(content => content is not none)
  lifted = @cells[cell]
  @cells.truncate(cell)
  lifted
}

// The tiles that are laid, in reading order.
pub fn Wall.tiles(self) -> List<Tile> {
  claim every laid: Tile {
    result.count(one => one == laid) == @cells.count(one => one == laid)
  }

  @cells.filter_map(content => content)
}

pub fn Wall.at(self, column: Size, row: Size) -> Tile? { @cells[@grid.cell_at(column, row)] }

// This wall, which was laid on `grid.turned()`, after it's turned back with all of its tiles.
pub fn Wall.turned_back(self, grid: Grid) -> Wall {
  claim result.grid == grid and result.is_complete()
  claim every laid in result.tiles() { @cells.has(laid.turned()) }

  var wall = Wall(grid)
  while not wall.is_complete() {
    column = grid.column_of(wall.cells.size)
    row = grid.row_of(wall.cells.size)
    content = @at(grid.rows - 1 - row, column)?.turned_back()
    if not wall.accepts(content) { panic("tiles that are turned together still fit") }
    wall.lay(content)
  }

  wall
}

// The edge that a neighbor meets on this side of a place. It's blank if there's no tile there.
spec fn Wall.edge_at(self, column: Int, row: Int, side: Side) -> Edge {
  require @is_complete()

  if not (0 <= column < @grid.columns and 0 <= row < @grid.rows) { return :blank }
  laid = @at(column, row) else return :blank
  laid.edge(side)
}

// The rules of a finished wall, as its owner would check them.
pub proof fn joints_match_and_border_is_blank(wall: Wall, column: Size, row: Size) {
  require wall.is_complete(), column < wall.grid.columns, row < wall.grid.rows
  claim if wall.at(column, row) is some(laid) {
    laid.left == wall.edge_at(column - 1, row, :right)
      and laid.top == wall.edge_at(column, row - 1, :bottom)
      and laid.right == wall.edge_at(column + 1, row, :left)
      and laid.bottom == wall.edge_at(column, row + 1, :top)
  }
}

pub proof fn only_openings_are_empty(wall: Wall, column: Size, row: Size) {
  require wall.is_complete(), column < wall.grid.columns, row < wall.grid.rows
  claim (wall.at(column, row) is none) == wall.grid.is_opening(row * wall.grid.columns + column)
}

// Two by two tiles, in reading order.
pub type Patch = [Tile; 4]

// The patch that `tile` makes as the bottom right corner, at `cell`. There's none along the top or
// the left of the wall, or if the square has an opening.
pub fn Wall.patch_at(self, cell: Size, tile: Tile) -> Patch? {
  if cell < @grid.columns or cell % @grid.columns == 0 { return none }
  above = cell - @grid.columns
  [try @cells[above - 1], try @cells[above], try @cells[cell - 1], tile]
}

// The patch whose bottom right tile is at this column and row, if all four places have tiles.
spec fn Wall.patch_to(self, column: Int, row: Int) -> Patch? {
  if not (@is_complete() and 0 < column < @grid.columns and 0 < row < @grid.rows) { return none }
  [
    try @at(column - 1, row - 1),
    try @at(column, row - 1),
    try @at(column - 1, row),
    try @at(column, row),
  ]
}

spec fn Wall.patch_ending(self, cell: Int) -> Patch? {
  @patch_to(cell % @grid.columns, cell / @grid.columns)
}

// The patches whose bottom right tile comes before this cell.
spec fn Wall.patches_before(self, end: Int) -> [Patch] {
  if end <= 0 { return [] }
  earlier = @patches_before(end - 1)
  if @patch_ending(end - 1) is some(patch) { earlier + [patch] } else { earlier }
}

pub fn Wall.patches(self) -> List<Patch> {
  // Each patch of a finished wall is listed once, in reading order, and nothing else is.
  claim if @is_complete() { result == @patches_before(@grid.cell_count()) }

  var patches = List<Patch>()
  patches.reserve(@cells.size)
  for cell, content in @cells {
    invariant if @is_complete() { patches == @patches_before(cell) }

    if content is some(tile) and @patch_at(cell, tile) is some(patch) { patches.push(patch) }
  }

  patches
}

// The number of patches that are the same as an earlier one.
pub fn Wall.repeats(self) -> Size {
  claim result == repeats_in(@patches())

  patches = @patches()
  var seen = Set<Patch>(), repeats = 0
  for index, patch in patches {
    invariant every other: Patch { seen.has(other) == patches[..index].has(other) }

    if not seen.add(patch) { repeats += 1 }
  }

  repeats
}

spec fn repeats_in(patches: [Patch]) -> Int {
  claim result >= 0
  claim if result == 0 {
    every later in 0..patches.size {
      every index in 0..later { patches[index] != patches[later] }
    }
  }

  last = patches.last() else return 0
  earlier = patches[..patches.size - 1]
  repeats_in(earlier) + if earlier.has(last) { 1 } else { 0 }
}

// A wall is never said to be free of repeats while two places on it look the same.
pub proof fn no_repeat_is_missed(wall: Wall, one: (Size, Size), other: (Size, Size)) {
  require wall.is_complete(), one != other
  claim if wall.repeats() == 0 and wall.patch_to(one.0, one.1) is some(patch) {
    wall.patch_to(other.0, other.1) != patch
  }

  first = one.1 * wall.grid.columns + one.0
  second = other.1 * wall.grid.columns + other.0
  if wall.patch_to(one.0, one.1) is not none and wall.patch_to(other.0, other.1) is not none {
    prove wall.patch_ending(first) == wall.patch_to(one.0, one.1)
    prove wall.patch_ending(second) == wall.patch_to(other.0, other.1)
    prove first != second
    stays_listed(wall, first, wall.grid.cell_count())
    stays_listed(wall, second, wall.grid.cell_count())
    stays_listed(wall, min(first, second), max(first, second))
  }
}

// A cell's patch keeps its place in the list as later ones are added.
proof fn stays_listed(wall: Wall, cell: Int, end: Int) {
  require 0 <= cell < end
  decreases end
  claim if wall.patch_ending(cell) is some(patch) {
    wall.patches_before(end).get(wall.patches_before(cell).size) == patch
  }

  if cell < end - 1 { stays_listed(wall, cell, end - 1) }
}
