// What the ceramicist asks for, and how well a wall answers it, wherever its molds came from.
import ./tile { Edge, Tile }
import ./wall { Grid, Patch, Wall }

pub type Count = Int where it >= 1

// Blank edges are available whether or not `edges` has them.
pub data Brief { grid: Grid, edges: List<Edge>, mold_limit: Count }

// The chosen edges that aren't anywhere on this wall.
pub fn Brief.missing_from(self, wall: Wall) -> List<Edge> {
  claim every edge: Edge {
    result.has(edge) == (edge != :blank and @edges.has(edge) and not shows(wall.tiles(), edge))
  }

  tiles = wall.tiles()
  @decorated_edges().filter(edge => sides_showing(tiles, edge) == 0)
}

// Whether the wall has every chosen edge, or at least one for each mold that she can afford beyond
// the first. Dashes among plain tiles can show that many, so no set should get by with fewer.
pub fn Brief.has_enough_edges(self, wall: Wall) -> Bool {
  // With five molds no edge may be missing, and with two the wall may not be bare.
  claim if result and @mold_limit >= 5 {
    every edge in @edges { edge == :blank or shows(wall.tiles(), edge) }
  }

  claim if result and @mold_limit >= 2 and @edges.any(edge => edge != :blank) {
    any edge: Edge { edge != :blank and shows(wall.tiles(), edge) }
  }

  claim if @missing_from(wall).is_empty() { result }

  chosen = @decorated_edges().size
  chosen - @missing_from(wall).size >= min(chosen, @mold_limit - 1)
}

// The chosen edges other than blank, each once.
pub fn Brief.decorated_edges(self) -> List<Edge> {
  Edge.all.filter(edge => edge != :blank and @edges.has(edge))
}

// How well a wall answers the brief, repeats aside. Higher is better, and the weights were set by
// eye. Above all it should show each chosen edge, then each about as often, in paths that run on.
pub fn Brief.appeal(self, wall: Wall) -> F64 {
  edges = @decorated_edges()
  tiles = wall.tiles()
  cells = F64(tiles.size)
  var score = 0.0
  for edge in edges {
    share = F64(sides_showing(tiles, edge)) / (4.0 * cells)
    loose_ends = tiles.count(laid => laid.count_of(edge) == 1)
    score += if share == 0.0 { -100.0 } else { share.ln() / F64(edges.size) }
    score -= 0.9 * F64(loose_ends) / cells
  }

  score - 2.0 * F64(wall.patches().count(patch => is_ring(patch))) / cells
}

// Whether one type of edge runs around the middle of the patch. The eye picks out such rings even
// where the tiles that make them differ.
fn is_ring(patch: Patch) -> Bool {
  [top_left, _, _, bottom_right] = patch
  edge = top_left.right
  edge != :blank
    and top_left.bottom == edge
    and bottom_right.top == edge
    and bottom_right.left == edge
}

fn sides_showing(tiles: [Tile], edge: Edge) -> Int {
  claim (result == 0) == not shows(tiles, edge)

  tiles.sum(laid => laid.count_of(edge))
}

spec fn shows(tiles: [Tile], edge: Edge) -> Bool {
  any laid in tiles {
    laid.top == edge or laid.right == edge or laid.bottom == edge or laid.left == edge
  }
}
