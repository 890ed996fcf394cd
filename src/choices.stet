// Tracks which edges are still possible at each joint of a wall. Ruling one out can leave a
// neighbor with fewer tiles, and so rule out more. That finds most dead ends long before the cell
// where they'd show.
import ./tile { Side, Tile }
import ./wall { Grid }

// A set of edges for each side of a cell: a byte for each side, with a bit for each edge.
type Sides = u32

fn shift_of(side: Side) -> Int { 8 * Int(side) }

fn edges_on(sides: Sides, side: Side) -> u8 { u8.wrap(sides >> shift_of(side)) }

fn with_edges(sides: Sides, side: Side, edges: u8) -> Sides {
  (sides & ~(u32(0xff) << shift_of(side))) | (u32(edges) << shift_of(side))
}

fn sides_of(tile: Tile) -> Sides {
  var sides: Sides = 0
  for side in Side.all {
    sides = with_edges(sides, side, u8(1) << Int(tile.edge(side)))
  }

  sides
}

fn is_within(inner: Sides, outer: Sides) -> Bool { (inner & ~outer) == 0 }

type Change { cell: Size, before: Sides }

// The two cells that share a joint always have the same set of edges for it.
pub type Choices { grid: Grid, tiles: List<Sides>, open: List<Sides>, history: List<Change> }

// The choices on an empty wall, or none if it's already clear that these tiles can't fill it.
pub fn Choices.start(grid: Grid, tiles: [Tile]) -> Choices? {
  blank = edges_on(sides_of(tile.plain), :top)
  open = List.filled_by(grid.cell_count(), cell => {
    var sides = u32.max_value()
    for side in Side.all {
      if grid.neighbor(cell, side) is none { sides = with_edges(sides, side, blank) }
    }

    sides
  })

  var choices = Choices { grid, tiles: tiles.map(one => sides_of(one)), open, history: [] }
  var pending = List.filled_by(grid.cell_count(), cell => Size(cell))
  pending.retain(cell => not grid.is_opening(cell))
  if not choices.narrow(pending) { return none }
  choices.history.clear()
  choices
}

// Whether the cell can take the tile at this index, of those that `start` was given.
pub fn Choices.allows(self, cell: Size, index: Size) -> Bool {
  is_within(@tiles[index], @open[cell])
}

// Settles a cell on a tile that it allows. Returns false, and changes nothing, if that would leave
// some other cell with no tile.
pub fn Choices.settle(edit self, cell: Size, tile: Tile) -> Bool {
  start = @mark()
  var pending = List<Size>()
  @restrict(cell, sides_of(tile), edit pending)
  if @narrow(pending) { return true }
  @undo_to(start)
  false
}

// A point that `undo_to` can go back to.
pub fn Choices.mark(self) -> Size { @history.size }

pub fn Choices.undo_to(edit self, mark: Size) {
  while @history.size > mark and @history.pop() is some(change) {
    @open[change.cell] = change.before
  }
}

// Drops the edges that no tile can have, in these cells and in any that that affects. Returns false
// if a cell has no tile left.
fn Choices.narrow(edit self, take pending: List<Size>) -> Bool {
  while pending.pop() is some(cell) {
    open = @open[cell]
    var possible: Sides = 0
    for sides in @tiles {
      if is_within(sides, open) { possible |= sides }
    }

    if possible == 0 { return false }
    if possible != open { @restrict(cell, possible, edit pending) }
  }

  true
}

// Leaves a cell with only these edges, and adds the neighbors that lose any to `pending`.
fn Choices.restrict(edit self, cell: Size, sides: Sides, edit pending: List<Size>) {
  before = @open[cell]
  @set(cell, sides)
  for side in Side.all {
    edges = edges_on(sides, side)
    if edges != edges_on(before, side) and @grid.neighbor(cell, side) is some(neighbor) {
      @set(neighbor, with_edges(@open[neighbor], side.opposite, edges))
      pending.push(neighbor)
    }
  }
}

fn Choices.set(edit self, cell: Size, sides: Sides) {
  @history.push(Change { cell, before: @open[cell] })
  @open[cell] = sides
}
