// Reads the shape of a wall from a drawing, which has a line for each row.
import ./wall { Grid, Span }

// Lines and columns count from 1.
pub type Fault =
  | stray(line: Int, column: Int)
  | uneven(line: Int, length: Int, expected: Int)
  | no_tile
  | too_large

pub Fault is Shown {
  fn text(self) -> LogLine {
    match self {
      :stray(line, column) => "line {line} has a character that isn't # or . in column {column}"
      :uneven(line, length, expected) => "line {line} is {length} long, but the first is {expected}"
      :no_tile => "the drawing has no tile (#)"
      :too_large => "the drawing's width and height must each be at most 1000000"
    }
  }
}

pub fn parse(drawing: [u8]) -> Grid {
  // The wall is the size of the drawing, with a tile for each # and an opening for each dot.
  claim if succeeds { is_drawn_as(result, lines_of(drawing)) }

  // Only a faulty drawing is refused.
  claim succeeds == is_wall(lines_of(drawing))

  lines = lines_of(drawing)
  for index, line in lines {
    invariant every row in 0..index { is_row(lines[row], lines[0].size) }

    if line.find_where(mark => mark != '#' and mark != '.') is some(at) {
      fail Fault.stray(index + 1, at + 1)
    }

    if line.size != lines[0].size { fail Fault.uneven(index + 1, line.size, lines[0].size) }
  }

  if not lines.any(line => line.has('#')) { fail Fault.no_tile }
  columns = Span.of(lines[0].size) else fail Fault.too_large
  rows = Span.of(lines.size) else fail Fault.too_large
  Grid.cut(columns, rows, cell => lines[cell / columns][cell % columns] == '.')
}

spec fn is_wall(lines: [[u8]]) -> Bool {
  lines.any(line => line.has('#'))
    and max(lines.size, lines[0].size) <= 1_000_000
    and every line in lines { is_row(line, lines[0].size) }
}

spec fn is_row(line: [u8], length: Int) -> Bool {
  line.size == length and every mark in line { mark == '#' or mark == '.' }
}

spec fn is_drawn_as(grid: Grid, lines: [[u8]]) -> Bool {
  grid.rows == lines.size and every row, line in lines {
    line.size == grid.columns and every column, mark in line {
      mark == if grid.is_opening(row * grid.columns + column) { '.' } else { '#' }
    }
  }
}

// The lines without their LF or CR LF, and without any empty ones at the end.
fn lines_of(drawing: [u8]) -> List<[u8]> {
  var lines = drawing.split('\n').list()
  for index in 0..lines.size - 1 {
    lines[index] = lines[index].strip_suffix("\r") else lines[index]
  }

  while lines.last() is some(line) and line.is_empty() { _ = lines.pop() }
  lines
}
