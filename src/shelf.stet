// Lays a wall from molds that she already has, in place of selecting a set.
import random
import ./design { Design }
import ./selection { Brief, Count }
import ./tile { Edge, Tile }

pub data Outcome { made: Design, added_plain: Bool }

pub data BadName { name: Text }

pub type Refusal = no_layout | too_many(needed: Int, allowed: Int)

pub Refusal is Shown {
  fn text(self) -> LogLine {
    match self {
      :no_layout => "your molds completed no layout, even with the plain mold"
      :too_many(needed, allowed) => "the wall takes {needed} molds, but --molds allows {allowed}"
    }
  }
}

// The molds that these names stand for, each the way up that it was first given.
pub fn molds_named(names: [Text]) -> List<Tile> {
  var molds = List<Tile>()
  for name in names {
    mold = tile.from_words(name) else fail BadName { name }
    tile.add_mold(edit molds, mold)
  }

  molds
}

// The edge types that are on these molds.
pub fn edges_on(molds: [Tile]) -> List<Edge> {
  Edge.all.filter(edge => molds.any(mold => mold.count_of(edge) > 0))
}

// Lays the wall with her molds, or if they complete no layout, with the plain mold as well.
pub fn lay(brief: Brief, molds: [Tile], tries: Count, seed: Int) -> Outcome {
  var found = from_seed(brief, molds, tries, seed)
  added_plain = found is none and not molds.has(tile.plain)
  if added_plain { found = from_seed(brief, molds + [tile.plain], tries, seed) }
  made = found else fail Refusal.no_layout

  // Only the molds that the wall uses count against her limit.
  if made.castings.size > brief.mold_limit {
    fail Refusal.too_many(made.castings.size, brief.mold_limit)
  }

  Outcome { made, added_plain }
}

// Each laying starts from the seed, so adding the plain mold gives the same wall as naming it.
fn from_seed(brief: Brief, molds: [Tile], tries: Count, seed: Int) -> Design? {
  var rng = random.new(seed)
  design.from_set(brief, molds, tries, edit rng)
}
