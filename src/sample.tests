import ./helpers { drawn_with_and_without_margins, grid_of, kitchen }

test "a rectangle's sample is odd or even as it is" (span: Span) {
  sampled = span_of(span, 20)
  expect sampled % 2 == span % 2 and sampled <= min(span, 21)
}

test "a long, thin wall's sample is all of it, or has half the tiles of a square's" {
  length = each(21, 60, 111, 221, 442, 1001)
  thickness = each(1, 2, 3, 7, 11, 19)
  (columns, rows) = each((length, thickness), (thickness, length))
  missing = each(0, 1)
  grid = Grid.cut(columns, rows, cell => cell == columns * rows / 2 and missing == 1)
  expect Samples(grid).part.tile_count() >= min(grid.tile_count(), 200)
}

test "empty margins never change the samples" {
  (bare, framed) = drawn_with_and_without_margins(each(0..200))
  expect Samples(framed) == Samples(bare)
}

test "packing drops the margins and narrows the gaps, and keeps every tile" {
  expect pack(grid_of("....... .##..#. ....... ....... .#..... ......."))
    == grid_of("##.# .... #...")
}

test "a small wall with openings is its own sample" {
  expect Samples(grid_of(kitchen)) == Samples { part: grid_of(kitchen), miniature: none }
}

test "a larger wall is sampled where it's solid, wherever that is" {
  (left, top) = each((0, 0), (44, 0), (20, 10), (44, 26))
  grid = Grid.tiled(64, 46, (x, y) => (0 <= x - left < 20 and 0 <= y - top < 20) or y == 3)
  expect best_part(grid) == Grid { columns: 20, rows: 20 }
}

test "a few patches count for more than many strips" {
  grid = Grid.tiled(100, 20, (x, y) => if x < 60 { x % 2 == 0 } else { x >= 95 and y < 5 })
  expect room_in(roomiest_part(grid, 20)) == (16, 40, 25)
}

test "a part keeps the wall's lone tiles, and makes none of its own" {
  expect part_of(grid_of("#.## .... ####"), 0, 0, 3, 3) == grid_of("#.. ... ###")
}

test "a sample finds the only tiles in a large drawing" {
  count = each(1, 2)
  first = each(0, 19, 98)
  expect best_part(Grid.tiled(100, 100, (x, y) => y == 59 and 0 <= x - first < count)).tile_count()
    == count
}

test "a miniature keeps a notch, a strip and a lone tile, and each stretch stays odd or even" {
  grid = Grid.tiled(153, 61, (x, y) => {
    (x < 100 and (x, y) != (0, 60)) or (x < 151 and y == 0) or (x, y) == (152, 60)
  })

  expect Samples(grid).miniature == Grid.tiled(21, 11, (x, y) => {
    (x < 10 and (x, y) != (0, 10)) or (x < 19 and y == 0) or (x, y) == (20, 10)
  })
}

test "pieces that stand far apart are sampled together" {
  grid = Grid.tiled(300, 100, (x, y) => x % 100 < 2 and y >= 98)
  expect Samples(grid) == Samples { part: grid_of("##.##.## ##.##.##"), miniature: none }
}
