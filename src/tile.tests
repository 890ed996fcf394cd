import ./helpers { tiles_of }

const bend = Tile { ..plain, top: :stem, right: :stem }

test "a quarter turn is clockwise" {
  expect bend.turned() == Tile { ..plain, right: :stem, bottom: :stem }
  expect bend.turns()[3].sides_with(:stem) == [:left, :top]
}

test "four quarter turns change nothing" (tile: Tile) { expect tile.turns()[3].turned() == tile }

test "a tile's words go clockwise from the top" {
  expect Tile { top: :stem, right: :stripe, bottom: :beads, left: :ribbon }.words()
    == "stem,stripe,beads,ribbon"
}

test "every tile's words are read as that tile" {
  tiles = tiles_from(possible_molds(Edge.all))
  expect tiles.size == 625
  for one in tiles { expect from_words(one.words()) == one }
}

test "only four edge types with commas between them are a tile's words" {
  for words in [
    "",
    ",,,",
    "stem,stem,blank",
    "stem,stem,blank,blank,blank",
    "stem,stem,blank,blank,",
    "stem,,stem,blank,blank",
    "stem,stem,vine,blank,blank",
    "stem,stem,blank,vine",
    "stem, stem, blank, blank",
    "stem stem blank blank",
    "Stem,stem,blank,blank",
    "stem,stem,blank,blank\n",
  ] {
    expect from_words(words) is none
  }
}

test "a symmetric mold casts fewer different tiles" {
  expect tiles_from([plain]).size == 1
  expect tiles_from([Tile { ..plain, top: :stem, bottom: :stem }]).size == 2
  expect tiles_from([bend]).size == 4
}

// These are the numbers of necklaces of four beads in one to five colors.
test "each possible mold is listed once" {
  expect possible_molds([]) == [plain]
  expect possible_molds([:stem]).size == 6
  expect possible_molds([:stem, :blank, :stripe, :stem]).size == 24
  expect possible_molds([:stem, :stripe, :beads]).size == 70
  expect possible_molds(Edge.all).size == 165
}

test "each possible mold is listed with its head on top" {
  expect possible_molds(Edge.all).all(mold => mold.head() == :top)
}

test "any tile has exactly one possible mold" (tile: Tile) {
  molds = possible_molds([tile.top, tile.right, tile.bottom, tile.left])
  expect molds.count(mold => mold.turns().has(tile)) == 1
}

test "her edges are those on any side of her molds" {
  expect edges_on(tiles_of("...r .o..")) == [:blank, :beads, :ribbon]
}
