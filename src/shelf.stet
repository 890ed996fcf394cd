// Lays a wall from molds that she already has, in place of selecting a set.
import random
import ./design { Design }
import ./selection { Brief, Count }
import ./tile { Edge, Tile }

pub data BadName { name: Text }

pub type Refusal = no_layout | too_many(needed: Int, allowed: Int)

pub Refusal is Shown {
  fn text(self) -> LogLine {
    match self {
      :no_layout => "your molds completed no layout"
      :too_many(needed, allowed) => "the wall takes {needed} molds, but --molds allows {allowed}"
    }
  }
}

// The molds that these names stand for, each the way up that it was first given.
pub fn molds_named(names: [Text]) -> List<Tile> {
  var molds = List<Tile>()
  for name in names {
    mold = tile.from_words(name) else fail BadName { name }
    tile.add_mold(edit molds, mold)
  }

  molds
}

// The edge types that are on these molds.
pub fn edges_on(molds: [Tile]) -> List<Edge> {
  Edge.all.filter(edge => molds.any(mold => mold.count_of(edge) > 0))
}

// Tries that many times to lay the wall with her molds.
pub fn lay(brief: Brief, molds: [Tile], tries: Count, seed: Int) -> Design {
  var rng = random.new(seed)
  made = design.from_set(brief, molds, tries, edit rng) else fail Refusal.no_layout

  // Only the molds that the wall uses count against her limit.
  if made.castings.size > brief.mold_limit {
    fail Refusal.too_many(made.castings.size, brief.mold_limit)
  }

  made
}
