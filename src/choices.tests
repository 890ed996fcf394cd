import ./helpers { tiles_of }

fn allowed(choices: Choices, cell: Size, tiles: [Tile]) -> List<Tile> {
  tiles.filter(one => tiles.find(one) is some(index) and choices.allows(cell, index))
}

test "the border alone can decide every cell" {
  bends = tile.tiles_from(tiles_of("ss.."))
  choices = Choices.start(Grid { columns: 2, rows: 2 }, bends) else panic("a ring fits")
  for cell, expected in tiles_of(".ss. ..ss ss.. s..s") {
    expect allowed(choices, cell, bends) == [expected]
  }
}

test "narrowing sees that bends can't fill an odd width" {
  expect Choices.start(Grid { columns: 5, rows: 4 }, tile.tiles_from(tiles_of("ss.."))) is none
}

test "a choice reaches the far end of the wall, and can be undone" {
  tiles = tiles_of(".s.. .s.s ...s .d.. .d.d ...d")
  var choices = Choices.start(Grid { columns: 3, rows: 1 }, tiles) else panic("a line fits")
  mark = choices.mark()
  expect choices.settle(0, tiles[3])
  expect allowed(choices, 2, tiles) == tiles_of("...d")

  choices.undo_to(mark)
  expect allowed(choices, 2, tiles) == tiles_of("...s ...d")
}

test "a choice that leads nowhere changes nothing" {
  // Each edge has a partner, but the lower joint always disagrees with the upper one.
  tiles = tiles_of(".ss. .dd. ..ss ..dd ss.. dd.. s..d d..s")
  var choices = Choices.start(Grid { columns: 2, rows: 2 }, tiles) else panic("it isn't clear yet")
  before = copy choices.open
  expect not choices.settle(0, tiles[0])
  expect choices.open == before and choices.mark() == 0
}
