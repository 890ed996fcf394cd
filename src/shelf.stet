// Lays a wall from molds that she already has, in place of selecting a set.
import ./tile { Edge, Tile }

pub data BadName { name: Text }

// The molds that these names stand for, each the way up that it was first given.
pub fn molds_named(names: [Text]) -> List<Tile> {
  var molds = List<Tile>()
  for name in names {
    mold = tile.from_words(name) else fail BadName { name }
    tile.add_mold(edit molds, mold)
  }

  molds
}

// The edge types that are on these molds.
pub fn edges_on(molds: [Tile]) -> List<Edge> {
  Edge.all.filter(edge => molds.any(mold => mold.count_of(edge) > 0))
}
