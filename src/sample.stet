// Small stand-ins for a wall, on which thousands of sets of molds can be tried.
import ./tile { Side }
import ./wall { Grid, Span }

const sample_span = 20

// An odd rectangle's sample is a tile longer each way, so that it's odd too, and still has to fit.
const most_tiles = (sample_span + 1) * (sample_span + 1)

// Openings are quicker to pass than tiles are to lay, but they aren't free.
const most_cells = 10 * most_tiles

// A miniature's long stretches are cut down to this, which isn't narrow enough to trouble a set.
const miniature_run = 8

// There's a miniature if the part leaves out some of a shape with openings.
pub data Samples { part: Grid, miniature: Grid? }

pub fn Samples.new(grid: Grid) -> Samples {
  // Nothing below may look at `grid` again, or a margin could change her tiles.
  packed = pack(grid)
  part = best_part(packed)
  needs_miniature = part != packed and packed.has_openings()
  Samples { part, miniature: if needs_miniature { miniature_of(packed) } else { none } }
}

// Drops the empty margins, and narrows each gap to one row or column, so that pieces that stand far
// apart can share a sample.
fn pack(grid: Grid) -> Grid {
  if not grid.has_openings() or grid.tile_count() == 0 { return grid }

  var used_columns = List.filled(grid.columns, false), used_rows = List.filled(grid.rows, false)
  for y in 0..grid.rows {
    for x in 0..grid.columns {
      if not grid.has_tile(x, y) { continue }
      used_columns[x] = true
      used_rows[y] = true
    }
  }

  with_only(grid, packed_lines(used_columns), packed_lines(used_rows))
}

// The rows or columns that are used, and one from each gap between them.
fn packed_lines(used: [Bool]) -> List<Size> {
  var kept = List<Size>()
  for line, is_used in used {
    if not is_used { continue }
    follows_gap = kept.last() is some(previous) and previous < line - 1
    if follows_gap { kept.push(line - 1) }
    kept.push(line)
  }

  kept
}

// The whole of a small wall, or else a roomy part. A thin wall's part is a longer one, since almost
// any set can lay a few dozen tiles without a repeat.
fn best_part(grid: Grid) -> Grid {
  if is_small(grid) { return grid }

  // This ends, at the latest, when the reach covers the whole wall, since that isn't small.
  var reach = sample_span, part = roomiest_part(grid, reach)
  while 2 * part.tile_count() <= most_tiles {
    reach *= 2
    longer = roomiest_part(grid, reach)
    if not is_small(longer) { break }
    part = longer
  }

  part
}

fn is_small(grid: Grid) -> Bool {
  grid.tile_count() <= most_tiles and grid.cell_count() <= most_cells
}

// Of the parts that go about this far each way, the one that has the most room for a pattern.
fn roomiest_part(grid: Grid, reach: Int) -> Grid {
  if not grid.has_openings() {
    return Grid { columns: span_of(grid.columns, reach), rows: span_of(grid.rows, reach) }
  }

  // The outline doesn't say whether a shape is odd or even, since a tile or two can change it. So a
  // part is cut even, which suits the most sets, and the miniature rules out those that don't fit.
  columns = min(grid.columns, reach)
  rows = min(grid.rows, reach)
  var parts = List<Grid>()
  for top in starts(grid.rows - rows, reach) {
    for left in starts(grid.columns - columns, reach) {
      parts.push(part_of(grid, left, top, columns, rows))
    }
  }

  parts.max_by(part => room_in(part)) else panic("there's a part at the top left")
}

// A rectangle's sample is odd or even as it is, because some sets only fill one or the other.
fn span_of(span: Span, reach: Int) -> Span {
  if span <= reach { span } else { reach + span % 2 }
}

// Parts overlap by half, so that no small piece of the wall falls between two.
fn starts(last: Size, reach: Int) -> List<Int> {
  stride = reach / 2
  List.filled_by(last.ceil_div(stride) + 1, index => min(index * stride, last))
}

// The part of this size that starts at this column and row. A tile that the cut leaves on its own
// is dropped, since it would call for a plain mold that the wall may not need.
fn part_of(grid: Grid, left: Size, top: Size, columns: Span, rows: Span) -> Grid {
  part = Grid.tiled(columns, rows, (x, y) => grid.has_tile(left + x, top + y))
  Grid.tiled(columns, rows, (x, y) => {
    part.has_tile(x, y) and (not is_alone(part, x, y) or is_alone(grid, left + x, top + y))
  })
}

fn is_alone(grid: Grid, column: Size, row: Size) -> Bool {
  cell = grid.cell_at(column, row)
  Side.all.all(side => grid.neighbor(cell, side) is none)
}

// The numbers of patches, of joints and of tiles, which matter in that order.
fn room_in(grid: Grid) -> (Int, Int, Int) {
  var patches = 0, joints = 0
  for cell in 0..grid.cell_count() {
    if grid.is_opening(cell) { continue }
    has_right = grid.neighbor(cell, :right) is not none
    if has_right { joints += 1 }
    below = grid.neighbor(cell, :bottom) else continue
    joints += 1
    if has_right and grid.neighbor(below, :right) is not none { patches += 1 }
  }

  (patches, joints, grid.tile_count())
}

// The whole shape, with every piece, notch and strip, but with its long stretches cut down.
fn miniature_of(grid: Grid) -> Grid {
  columns = miniature_lines(grid.columns, x => tiles_in_column(grid, x))
  rows = miniature_lines(grid.rows, y => tiles_in_row(grid, y))
  with_only(grid, columns, rows)
}

// Of `count` rows or columns, the first few in each run of equal ones. A run loses them in pairs,
// so that it stays odd or even.
fn miniature_lines(count: Span, tiles_in: fn(Size) -> List<Bool>) -> List<Size> {
  lines = List.filled_by(count, line => Size(line))
  var kept = List<Size>()
  for run in lines.chunks_by(line => tiles_in(line)) {
    spare_pairs = max(run.size - miniature_run, 0) / 2
    kept.extend(run.first_items(run.size - 2 * spare_pairs))
  }

  kept
}

// Whether each place in the column has a tile.
fn tiles_in_column(grid: Grid, column: Size) -> List<Bool> {
  List.filled_by(grid.rows, row => grid.has_tile(column, row))
}

fn tiles_in_row(grid: Grid, row: Size) -> List<Bool> {
  List.filled_by(grid.columns, column => grid.has_tile(column, row))
}

// The shape that's left when all but these columns and rows are taken out.
fn with_only(grid: Grid, columns: [Size], rows: [Size]) -> Grid {
  Grid.tiled(columns.size, rows.size, (x, y) => grid.has_tile(columns[x], rows[y]))
}
