import ./helpers { attribute, tags, tiles_of }

test "no two molds look the same" {
  pictures = tile.possible_molds(Edge.all).map(mold => paint(mold).xml())
  expect Set.of(pictures).size == 165
}

test "the plain tile has nothing on it" { expect paint(tile.plain).xml().count("<") == 1 }

test "a double stripe is a cream stroke on a wider blue one" {
  picture = paint(tiles_of("dd..")[0]).xml()
  path = `<path d="M0.0,-50.0 C0.0,-22.4 22.4,0.0 50.0,0.0" fill="none"`
  expect picture.ends_with(
    "{path} stroke=\"{cobalt}\" stroke-width=\"15\"/>{path} stroke=\"{cream}\" stroke-width=\"6\"/>"
  )
}

test "every stem has a leaf, and every string a bead" {
  for mold in tile.possible_molds(Edge.all) {
    picture = paint(mold).xml()
    expect picture.contains(light_green) == (mold.count_of(:stem) > 0)

    // A stub only has room for the large bead at its tip.
    is_stub = mold.count_of(:beads) == 1 and mold.count_of(:blank) < 3
    expect picture.contains(`r="5"`) == (mold.count_of(:beads) > 0 and not is_stub)
    expect picture.contains(`r="9"`) == (mold.count_of(:beads) == 1)
  }
}

// The color and width of each stroke that begins or ends at this point.
fn strokes_at(picture: Str, point: Str) -> List<Text> {
  tags(picture, "path")
    .filter(path => attribute(path, "d").words().any(word => word.trim_prefix("M") == point))
    .map(path => "{attribute(path, "stroke")} {attribute(path, "stroke-width")}")
}

table expected_strokes(edge: Edge) -> Text {
  :blank  => ""
  :stem   => "{green} 4.5"
  :stripe => "{cobalt} 15, {cream} 6"
  :beads  => "{ochre} 2"
  :ribbon => "{rust} 11, {pink} 3"
}

test "an edge is painted the same on every side of every mold, so any joint runs on" {
  for mold in tile.possible_molds(Edge.all) {
    picture = paint(mold).xml()
    for index, middle in ["0.0,-50.0", "50.0,0.0", "0.0,50.0", "-50.0,0.0"] {
      edge = mold.edge(tile.Side.all[index])
      expect strokes_at(picture, middle).join(", ") == expected_strokes(edge)
    }
  }
}

test "no bead or finial reaches a side, where it would be cut off at the joint" {
  for mold in tile.possible_molds(Edge.all) {
    for circle in tags(paint(mold).xml(), "circle") {
      [x, y, radius] = ["cx", "cy", "r"].filter_map(name => attribute(circle, name).to_float())
        else panic("a circle has three numbers")
      expect max(x.abs(), y.abs()) + radius < 50.0
    }
  }
}

// Every point of a picture's paths, and then the center of each of its circles.
fn points_in(picture: Str) -> List<Point> {
  pairs = tags(picture, "path")
      .flat_map(path => attribute(path, "d").words().map(word => Text(word.trim_chars(letters))))
    + tags(picture, "circle").map(circle => "{attribute(circle, "cx")},{attribute(circle, "cy")}")
  pairs.map(text => {
    [x, y] = text.split(',').filter_map(number => number.to_float()) else panic("it's no point")
    vec2(x, y)
  })
}

const letters = ascii_set("MCQZ")

test "a mold that's named another way up has the same picture, turned, down to its leaves" {
  for mold in tile.possible_molds(Edge.all) {
    var expected = points_in(paint(mold).xml())
    for named in tile.tiles_from([mold]) {
      expect points_in(paint(named).xml()) == expected
      expected = expected.map(point => vec2(-point.y, point.x))
    }
  }
}
