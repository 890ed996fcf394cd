import ./helpers { tiles_of }

test "no two molds look the same" {
  pictures = tile.possible_molds(Edge.all).map(mold => paint(mold).xml())
  expect Set.of(pictures).size == 165
}

test "the plain tile has nothing on it" { expect paint(tile.plain).xml().count("<") == 1 }

test "a double stripe is a cream stroke on a wider blue one" {
  picture = paint(tiles_of("dd..")[0]).xml()
  path = `<path d="M0.0,-50.0 C0.0,-22.4 22.4,0.0 50.0,0.0" fill="none"`
  expect picture.ends_with(
    "{path} stroke=\"{cobalt}\" stroke-width=\"15\"/>{path} stroke=\"{cream}\" stroke-width=\"6\"/>"
  )
}

test "every stem has a leaf, and every string a bead" {
  for mold in tile.possible_molds(Edge.all) {
    picture = paint(mold).xml()
    expect picture.contains(light_green) == (mold.count_of(:stem) > 0)

    // A stub only has room for the large bead at its tip.
    is_stub = mold.count_of(:beads) == 1 and mold.count_of(:blank) < 3
    expect picture.contains(`r="5"`) == (mold.count_of(:beads) > 0 and not is_stub)
    expect picture.contains(`r="9"`) == (mold.count_of(:beads) == 1)
  }
}
