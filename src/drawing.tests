test "lines end in LF or CR LF, the last needn't end, and empty ones at the end are ignored" {
  expect parse(each("#.\n##\n", "#.\r\n##\r\n", "#.\r\n##", "#.\n##\n\r\n\n"))
    == Grid { columns: 2, rows: 2, openings: [false, true, false, false] }
}

test "rows and columns with only openings still count" {
  grid = parse("....\n.#..\n....\n")
  expect (grid.columns, grid.rows, grid.tile_count()) == (4, 3, 1) and not grid.is_opening(5)
}

test "a drawing without openings is a rectangle" {
  expect parse("###\n###\n") == Grid { columns: 3, rows: 2 }
}

test "the first faulty line is named, whatever its fault" {
  expect parse("####\n#..#\n###\n##x#\n") fails :uneven(3, 3, 4)
  expect parse("####\n##x#\n###\n") fails :stray(2, 3)
  expect parse("..\n...\n") fails :uneven(2, 3, 2)
  expect parse("##\n\n##\n") fails :uneven(2, 0, 2)
  expect parse("\n##\n") fails :uneven(2, 2, 0)
}

test "characters that can't be seen, or aren't text, are faults too" {
  expect parse(each("##\n## \n", "##\n##\r", "##\n##\r\r\n", "##\n##\r##")) fails :stray(2, 3)
  expect parse("\u{feff}##\n") fails :stray(1, 1)
  expect parse(['#', '\n', 0xff]) fails :stray(2, 1)
}

test "a drawing needs a tile" {
  expect parse(each("", "\n", "\r\n\n", "..\n..\n")) fails :no_tile
}

test "a side may be a million tiles, and no more" {
  expect parse("#".repeat(1_000_000)).columns == 1_000_000
  expect parse("#\n".repeat(1_000_000) + "\n").rows == 1_000_000
  expect parse(each("#", "#\n").repeat(1_000_001)) fails :too_large
}
