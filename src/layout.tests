import ./helpers { grid_of, is_sound, slow_repeats, tiles_of }

// A side of a wall that's small enough for `can_fill` to try everything.
type TinySpan = Int where 1 <= it <= 3

type Pick = Int where 0 <= it < 24

// Whether the rest of the wall can be filled, by trying everything with no narrowing.
fn can_fill(grid: Grid, tiles: [Tile], laid: List<Tile?>) -> Bool {
  cell = laid.size
  if cell == grid.columns * grid.rows { return is_sound(grid, laid) }
  if grid.is_opening(cell) { return can_fill(grid, tiles, laid + [none]) }
  before = if cell % grid.columns == 0 { none } else { laid[cell - 1] }
  above = if cell < grid.columns { none } else { laid[cell - grid.columns] }
  tiles.any(next => {
    next.left == (before?.right else :blank)
      and next.top == (above?.bottom else :blank)
      and can_fill(grid, tiles, laid + [next])
  })
}

// Checks a search with no limit against `can_fill`, and returns what it found.
fn lay_and_compare(grid: Grid, molds: [Tile], seed: Int) -> Layout? {
  var rng = random.new(seed)
  is_possible = can_fill(grid, tile.tiles_from(molds), [])
  layout = lay(grid, molds, Int.max_value(), edit rng) catch setback {
    expect setback is :impossible and not is_possible
    return none
  }

  expect is_possible and is_sound(grid, layout.wall.cells)
  expect layout.wall.tiles().all(laid => molds.any(mold => mold.turns().has(laid)))
  expect layout.wall.repeats() == slow_repeats(layout.wall)
  layout
}

test "a layout is found just when there is one" (
  columns: TinySpan,
  rows: TinySpan,
  picks: [Pick; 4],
  seed: Int,
) {
  pool = tile.possible_molds([:stem, :stripe])
  _ = lay_and_compare(Grid { columns, rows }, picks.map(pick => pool[pick]), seed)
}

test "around openings too, a layout is found just when there is one" (
  openings: [Bool; 9],
  picks: [Pick; 3],
  seed: Int,
) {
  pool = tile.possible_molds([:stem, :stripe])
  molds = tiles_of(each("s...", "....")) + picks.map(pick => pool[pick])
  _ = lay_and_compare(Grid.cut(3, 3, cell => openings[cell]), molds, seed)
}

test "a path runs all around a socket" {
  found = lay_and_compare(grid_of("### #.# ###"), tiles_of("ss.. s.s."), 1)
  expect found?.wall.tiles() == tiles_of(".ss. .s.s ..ss  s.s. s.s.  ss.. .s.s s..s")
}

test "backtracking gets out of dead ends" {
  pool = tile.possible_molds([:stem, :stripe])
  var rescued = 0
  for index, first in pool {
    for second in pool[..index] {
      found =
        lay_and_compare(Grid { columns: 4, rows: 3 }, tiles_of("s...") + [first, second], index)
      if (found else panic("dashes pair up to fill an even wall")).dead_ends > 0 { rescued += 1 }
    }
  }

  expect rescued > 0
}

test "backtracking shows that dashes can't fill an odd wall" {
  expect lay_and_compare(Grid { columns: 5, rows: 3 }, tiles_of("s..."), 1) is none
}

test "a hopeless search gives up" {
  var rng = random.new(1)
  grid = Grid { columns: 31, rows: 31 }
  expect lay(grid, tiles_of("s..."), usual_patience(grid), edit rng) fails :gave_up
}

test "no molds make no wall" {
  expect lay_and_compare(Grid { columns: 1, rows: 1 }, [], 1) is none
}

test "patches that are already on the wall are avoided" {
  // There are 4,096 patches of stems, so 361 drawn at random would have some 15 repeats or more.
  var rng = random.new(each(0..5))
  found = lay(Grid { columns: 20, rows: 20 }, tile.possible_molds([:stem]), 0, edit rng)
  expect found.wall.repeats() <= 2
}
