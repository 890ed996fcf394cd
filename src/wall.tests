import ./helpers { grid_of, is_sound, slow_repeats, tiles_of, wall_of }

test "a cell's neighbors stop at the outside" {
  grid = Grid { columns: 3, rows: 2 }
  expect Side.all.map(side => grid.neighbor(0, side)) == [none, 1, 3, none]
  expect Side.all.map(side => grid.neighbor(2, side)) == [none, none, 5, 1]
  expect Side.all.map(side => grid.neighbor(4, side)) == [1, 5, none, 3]
}

test "only a tile that fits is accepted" (next: Tile) {
  grid = Grid { columns: 2, rows: 2 }
  started = wall_of(grid, ".sd. ..os dr..")
  expect started.accepts(next) == (next == tiles_of("o..r")[0])
  expect started.accepts(next) == is_sound(grid, started.cells + [next])
}

test "a complete wall accepts nothing until a tile is lifted" {
  var single = wall_of(Grid { columns: 1, rows: 1 }, "....")
  expect single.is_complete() and not single.accepts(tile.plain)
  expect single.lift() == tile.plain
  expect single.accepts(tile.plain)
  expect single.lift() is none
}

test "each later copy of a patch is a repeat" {
  plain = wall_of(Grid { columns: 4, rows: 3 }, ".... ".repeat(12))
  expect plain.repeats() == 5 and slow_repeats(plain) == 5

  rings = wall_of(Grid { columns: 4, rows: 2 }, ".ss. ..ss .ss. ..ss  ss.. s..s ss.. s..s")
  expect rings.repeats() == 1 and slow_repeats(rings) == 1
}

test "a turned copy of a patch isn't a repeat" {
  dashes = wall_of(Grid { columns: 4, rows: 2 }, ".s.. ...s ..s. ..s.  .s.. ...s s... s...")
  expect dashes.repeats() == 0
}

test "a wall that's one tile wide has no patches" {
  expect wall_of(Grid { columns: 1, rows: 5 }, ".... ".repeat(5)).repeats() == 0
  expect wall_of(Grid { columns: 5, rows: 1 }, ".... ".repeat(5)).repeats() == 0
}

test "a cell's neighbors stop at an opening" {
  expect Side.all.map(side => grid_of("#.# ##. ###").neighbor(4, side)) == [none, none, 7, 3]
}

test "an opening takes no tile, and a tile between openings is plain" (next: Tile?) {
  corners = grid_of("#.# .#. #.#")
  expect wall_of(corners, "....").accepts(next) == (next is none)
  expect wall_of(corners, ".... - .... -").accepts(next) == (next == tile.plain)
}

test "lifting a tile goes back past the openings after it" {
  var started = wall_of(grid_of(".#..#"), "- .... - -")
  expect started.lift() == tile.plain
  expect started.cells.size == 1
  expect started.lift() is none
}

test "a wall that's laid on its side is turned back with its tiles, and isn't mirrored" {
  grid = grid_of("### #..")
  expect grid.turned() == grid_of("## .# .#")
  expect wall_of(grid.turned(), ".d.. ..sd  - s.o.  - o...").turned_back(grid)
    == wall_of(grid, ".sd. .o.s ...o  d... - -")
}

test "a square with an opening isn't a patch, and separate pieces share one count" {
  door = wall_of(grid_of("##.## ##.##"), ".... .... - .... .... ".repeat(2))
  expect door.patches().size == 2
  expect door.repeats() == 1 and slow_repeats(door) == 1
}
