// Tiles, and the molds that they're cast from.

// What crosses the middle of a tile's side.
pub type Edge = blank | stem | stripe | beads | ribbon

// The sides of a tile, in clockwise order.
pub table Side | opposite: Side | clockwise: Side {
  top          | :bottom        | :right
  right        | :left          | :bottom
  bottom       | :top           | :left
  left         | :right         | :top
}

// A tile as it's set in the wall. Its picture follows from its edges, so equal tiles look the same.
// A mold is named by one of the tiles that it casts.
pub data Tile { top: Edge, right: Edge, bottom: Edge, left: Edge }

pub const plain = Tile { top: :blank, right: :blank, bottom: :blank, left: :blank }

pub fn Tile.edge(self, side: Side) -> Edge {
  match side {
    :top => @top
    :right => @right
    :bottom => @bottom
    :left => @left
  }
}

// Its edges clockwise from the top, as in "stem,stripe,blank,blank".
pub fn Tile.words(self) -> Text { "{@top.name},{@right.name},{@bottom.name},{@left.name}" }

// The tile with just these words, if there is one.
pub fn from_words(words: Str) -> Tile? {
  [top, right, bottom, left] = words.split(',').list() else return none
  Tile {
    top: try Edge.from_name(top),
    right: try Edge.from_name(right),
    bottom: try Edge.from_name(bottom),
    left: try Edge.from_name(left),
  }
}

// The words under a mold are read as that very mold, the same way up.
pub proof fn words_are_read_back(mold: Tile) { claim from_words(mold.words()) == mold }

// The side that's on top when this mold is listed in `possible_molds`. Its picture is drawn from
// there, so that its leaves and petals are the same whichever way up it's named.
pub fn Tile.head(self) -> Side {
  Side.all.min_by(side => {
    [side.opposite.clockwise, side.opposite, side.clockwise, side].map(one => Int(@edge(one)))
  }) else panic("a tile has sides")
}

// The sides that have this edge, in clockwise order from the head.
pub fn Tile.sides_with(self, edge: Edge) -> List<Side> {
  head = @head()
  [head, head.clockwise, head.opposite, head.opposite.clockwise].filter(side => @edge(side) == edge)
}

pub fn Tile.count_of(self, edge: Edge) -> Int {
  claim result >= 0 and (result > 0) == [@top, @right, @bottom, @left].has(edge)

  Side.all.count(side => @edge(side) == edge)
}

// The tile after a quarter turn clockwise.
pub fn Tile.turned(self) -> Tile {
  Tile { top: @left, right: @top, bottom: @right, left: @bottom }
}

// The tile after a quarter turn counterclockwise.
pub fn Tile.turned_back(self) -> Tile {
  claim result.turned() == self

  Tile { top: @right, right: @bottom, bottom: @left, left: @top }
}

// The tile after none, one, two and three quarter turns.
pub fn Tile.turns(self) -> [Tile; 4] {
  [self, @turned(), @turned().turned(), @turned().turned().turned()]
}

// Whether a tile from this mold can be turned to give `tile`.
pub fn Tile.casts(self, tile: Tile) -> Bool {
  // Read clockwise, it has the same edges from some side on. So a mirror image doesn't count.
  claim result == any side: Side {
    tile.top == @edge(side)
      and tile.right == @edge(side.clockwise)
      and tile.bottom == @edge(side.opposite)
      and tile.left == @edge(side.opposite.clockwise)
  }

  @turns().has(tile)
}

// The different tiles that these molds cast.
pub fn tiles_from(molds: [Tile]) -> List<Tile> {
  claim every tile in result {
    any mold in molds { mold.casts(tile) }
  }

  var tiles = List<Tile>()
  for mold in molds {
    for tile in mold.turns() { tiles.push_unique(tile) }
  }

  tiles
}

// Whether no tile can come from two of these molds.
pub spec fn are_distinct(molds: [Tile]) -> Bool {
  every tile: Tile { molds.count(mold => mold.casts(tile)) <= 1 }
}

// Adds a mold, unless one of the others already casts its tiles.
pub fn add_mold(edit molds: List<Tile>, mold: Tile) {
  claim molds == old molds or molds == old molds + [mold]
  claim if are_distinct(old molds) { are_distinct(molds) }

  if not molds.any(listed => listed.casts(mold)) { molds.push(mold) }
}

// Whether each edge of the tile is blank or among `chosen`.
pub spec fn has_only(tile: Tile, chosen: [Edge]) -> Bool {
  (tile.top == :blank or chosen.has(tile.top))
    and (tile.right == :blank or chosen.has(tile.right))
    and (tile.bottom == :blank or chosen.has(tile.bottom))
    and (tile.left == :blank or chosen.has(tile.left))
}

// Every mold whose edges are blank or among `chosen`. No two of them cast the same tile.
pub fn possible_molds(chosen: [Edge]) -> List<Tile> {
  claim every mold in result { has_only(mold, chosen) }

  edges = Edge.all.filter(edge => edge == :blank or chosen.has(edge))
  var molds = List<Tile>()
  for left in edges {
    for bottom in edges {
      for right in edges {
        for top in edges { add_mold(edit molds, Tile { top, right, bottom, left }) }
      }
    }
  }

  molds
}

// The edge types that are on these molds.
pub fn edges_on(molds: [Tile]) -> List<Edge> {
  claim every edge: Edge {
    result.has(edge)
      == any mold in molds { [mold.top, mold.right, mold.bottom, mold.left].has(edge) }
  }

  Edge.all.filter(edge => molds.any(mold => mold.count_of(edge) > 0))
}
