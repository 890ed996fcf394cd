// A wall that's laid a tile at a time, and can only ever hold tiles that fit.
import ./tile { Side, Tile }

// The limit is far beyond any real wall. It keeps the number of tiles within what a list can index.
pub type Span = Int where 1 <= it <= 1_000_000

// The shape of a wall. Its cells are numbered in reading order, from 0.
pub data Grid { columns: Span, rows: Span }

pub fn Grid.cell_count(self) -> Size { @columns * @rows }

// The cell on that side of this one, or none at the outside of the wall.
pub fn Grid.neighbor(self, cell: Size, side: Side) -> Size? {
  match side {
    :top if cell >= @columns => cell - @columns
    :right if cell % @columns < @columns - 1 => cell + 1
    :bottom if cell / @columns < @rows - 1 => cell + @columns
    :left if cell % @columns > 0 => cell - 1
    else => none
  }
}

// `tiles` has the cells that are laid so far.
pub type Wall { pub readonly grid: Grid, pub readonly tiles: List<Tile> }
  claim @tiles.size <= @grid.cell_count()
  claim every cell in 0..@tiles.size { fits(@grid, @tiles, cell, @tiles[cell]) }

// Whether `tile` agrees with the outside of the wall, and with the tiles that come before `cell`.
fn fits(grid: Grid, tiles: [Tile], cell: Size, tile: Tile) -> Bool {
  proved require cell <= tiles.size
  claim never panics

  column = cell % grid.columns
  row = cell / grid.columns
  tile.top == (if cell < grid.columns { :blank } else { tiles[cell - grid.columns].bottom })
    and tile.left == (if column == 0 { :blank } else { tiles[cell - 1].right })
    and (column < grid.columns - 1 or tile.right == :blank)
    and (row < grid.rows - 1 or tile.bottom == :blank)
}

pub fn Wall.new(grid: Grid) -> Wall { Wall { grid, tiles: [] } }

pub fn Wall.is_complete(self) -> Bool { @tiles.size == @grid.cell_count() }

// Whether this tile can go in the next cell.
pub fn Wall.accepts(self, tile: Tile) -> Bool {
  not @is_complete() and fits(@grid, @tiles, @tiles.size, tile)
}

pub fn Wall.lay(edit self, tile: Tile) {
  proved require @accepts(tile)

  @tiles.push(tile)
}

// Takes the last tile off the wall.
pub fn Wall.lift(edit self) -> Tile? { @tiles.pop() }

pub fn Wall.at(self, column: Size, row: Size) -> Tile { @tiles[row * @grid.columns + column] }

// The rules of a finished wall, as its owner would check them.
pub proof fn joints_match_and_border_is_blank(wall: Wall, column: Size, row: Size) {
  require wall.is_complete(), column < wall.grid.columns, row < wall.grid.rows
  claim if column == 0 { wall.at(column, row).left == :blank }
  claim if row == 0 { wall.at(column, row).top == :blank }
  claim if column == wall.grid.columns - 1 { wall.at(column, row).right == :blank }
  claim if row == wall.grid.rows - 1 { wall.at(column, row).bottom == :blank }
  claim if column > 0 { wall.at(column, row).left == wall.at(column - 1, row).right }
  claim if row > 0 { wall.at(column, row).top == wall.at(column, row - 1).bottom }
}

// Two by two tiles, in reading order.
pub type Patch = [Tile; 4]

// The patch that `tile` makes as the bottom right corner, at `cell`. There's none along the top or
// the left of the wall.
pub fn Wall.patch_at(self, cell: Size, tile: Tile) -> Patch? {
  if cell < @grid.columns or cell % @grid.columns == 0 { return none }
  above = cell - @grid.columns
  [@tiles[above - 1], @tiles[above], @tiles[cell - 1], tile]
}

// The patch whose top left tile is at this column and row.
spec fn Wall.patch_from(self, column: Size, row: Size) -> Patch {
  require @is_complete(), column < @grid.columns - 1, row < @grid.rows - 1

  [@at(column, row), @at(column + 1, row), @at(column, row + 1), @at(column + 1, row + 1)]
}

pub fn Wall.patches(self) -> List<Patch> {
  // Each patch of a finished wall is listed once, in reading order, and nothing else is.
  claim if @is_complete() { result.size == (@grid.columns - 1) * (@grid.rows - 1) }
  claim if @is_complete() {
    every row in 0..@grid.rows - 1 {
      every column in 0..@grid.columns - 1 {
        result[row * (@grid.columns - 1) + column] == @patch_from(column, row)
      }
    }
  }

  var patches = List<Patch>()
  for cell, tile in @tiles {
    invariant patches.size == @grid.patches_before(cell)
    invariant if @is_complete() {
      every row in 0..@grid.rows - 1 {
        every column in 0..@grid.columns - 1 {
          position = row * (@grid.columns - 1) + column
          if position < patches.size { patches[position] == @patch_from(column, row) }
        }
      }
    }

    if @patch_at(cell, tile) is some(patch) { patches.push(patch) }
  }

  patches
}

// The number of patches whose bottom right tile comes before this cell.
spec fn Grid.patches_before(self, cell: Size) -> Int {
  row = cell / @columns
  if row == 0 { 0 } else { (row - 1) * (@columns - 1) + max(cell % @columns - 1, 0) }
}

// The number of patches that are the same as an earlier one.
pub fn Wall.repeats(self) -> Size {
  claim result == repeats_in(@patches())

  patches = @patches()
  var seen = Set<Patch>(), repeats = 0
  for index, patch in patches {
    invariant every other: Patch { seen.has(other) == patches[..index].has(other) }

    if not seen.add(patch) { repeats += 1 }
  }

  repeats
}

spec fn repeats_in(patches: [Patch]) -> Int {
  claim result >= 0
  claim if result == 0 {
    every later in 0..patches.size {
      every index in 0..later { patches[index] != patches[later] }
    }
  }

  last = patches.last() else return 0
  earlier = patches[..patches.size - 1]
  repeats_in(earlier) + if earlier.has(last) { 1 } else { 0 }
}

// A wall is never said to be free of repeats while two places on it look the same.
pub proof fn no_repeat_is_missed(wall: Wall, one: (Size, Size), other: (Size, Size)) {
  require wall.is_complete(), one != other
  require one.0 < wall.grid.columns - 1, one.1 < wall.grid.rows - 1
  require other.0 < wall.grid.columns - 1, other.1 < wall.grid.rows - 1
  claim if wall.repeats() == 0 {
    wall.patch_from(one.0, one.1) != wall.patch_from(other.0, other.1)
  }
}
