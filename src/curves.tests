table middle_of(side: Side) -> Point {
  :top    => vec2(0.0, -50.0)
  :right  => vec2(50.0, 0.0)
  :bottom => vec2(0.0, 50.0)
  :left   => vec2(-50.0, 0.0)
}

fn every_tile() -> List<Tile> { tile.tiles_from(tile.possible_molds(Edge.all)) }

// Each end of each curve, with the control point beside it.
fn ends_of(drawn: Figure) -> List<(Point, Point)> {
  drawn.curves.flat_map(curve => [(curve.start, curve.leaving), (curve.end, curve.arriving)])
}

test "each side is reached by its own edge's curve and no other, at a right angle" {
  for one in every_tile() {
    for side in Side.all {
      middle = middle_of(side)
      reaching = figures(one).filter(drawn => ends_of(drawn).any(((end, _)) => end == middle))
      expected: List<Edge> = if one.edge(side) == :blank { [] } else { [one.edge(side)] }
      expect reaching.map(drawn => drawn.edge) == expected

      for (end, control) in reaching.flat_map(drawn => ends_of(drawn)) {
        if end == middle { expect control.cross(middle) == 0.0 }
      }
    }
  }
}

test "a curve only stops at a side, at a tip or where the next begins" {
  for drawn in every_tile().flat_map(one => figures(one)) {
    ends = ends_of(drawn).map(((end, _)) => end)
    for end in ends {
      expect Side.all.any(side => middle_of(side) == end)
        or drawn.tip == end
        or ends.count(other => other == end) == 2
    }
  }
}

test "curves stay well inside the tile, except at the middle of a side" {
  for drawn in every_tile().flat_map(one => figures(one)) {
    for point in drawn.samples() {
      far = max(point.x.abs(), point.y.abs())
      expect far <= 50.0 and (far < 40.0 or min(point.x.abs(), point.y.abs()) < 3.0)
    }
  }
}

test "figures keep apart, unless they cross from side to opposite side" {
  for mold in tile.possible_molds(Edge.all) {
    if mold.top == mold.bottom and mold.left == mold.right { continue }
    points = figures(mold).map(drawn => drawn.samples())
    for index, own in points {
      for other in points[..index] { expect own.all(a => other.all(b => (a - b).length() > 20.0)) }
    }
  }
}
