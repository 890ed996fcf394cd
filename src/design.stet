// Turns a brief into a finished wall and the quantities to cast.
import random { Rng }
import ./layout { is_laid_from }
import ./selection { Brief, Count }
import ./tile { Tile }
import ./wall { Grid, Wall }

pub data Casting { mold: Tile, quantity: Size }

// `layouts` has every layout that was completed with the selected molds, and `wall` is one of them.
pub data Design { wall: Wall, castings: List<Casting>, layouts: List<Wall> }

// Selects molds, and tries that many times to lay the wall with them.
pub fn create(brief: Brief, tries: Count, seed: Int) -> Design {
  // A Wall's own claims then say that its joints match and its border is blank.
  claim is_laid_from(result.wall, brief.grid, result.castings.map(casting => casting.mold))
  claim result.castings.size <= brief.mold_limit
  claim every casting in result.castings {
    casting.quantity > 0
      and casting.quantity == result.wall.tiles.count(laid => casting.mold.casts(laid))
  }

  // No tile is counted under two molds, and none has an edge that she didn't choose.
  claim every laid in result.wall.tiles {
    result.castings.count(casting => casting.mold.casts(laid)) == 1
      and tile.has_only(laid, brief.edges)
  }

  claim result.layouts.has(result.wall)
  claim every other in result.layouts { result.wall.repeats() <= other.repeats() }

  var rng = random.new(seed)
  sets = selection.shortlist(brief, edit rng)
  from_first_workable(brief, sets, tries, edit rng)
    else panic("the shortlist ends with the plain mold, which fills any wall")
}

// The design from the first of these sets of molds that completes a layout.
fn from_first_workable(brief: Brief, sets: [List<Tile>], tries: Count, edit rng: Rng) -> Design? {
  for molds in sets {
    layouts = completed_layouts(brief.grid, molds, tries, edit rng)
    wall = least_repetitive(brief, layouts) else continue
    return Design { wall, castings: castings_for(wall, molds), layouts }
  }

  none
}

fn completed_layouts(grid: Grid, molds: [Tile], tries: Count, edit rng: Rng) -> List<Wall> {
  claim every wall in result { is_laid_from(wall, grid, molds) }

  var walls = List<Wall>()
  for _ in 0..tries {
    if layout.lay(grid, molds, layout.usual_patience(grid), edit rng) is some(completed) {
      walls.push(completed.wall)
    }
  }

  walls
}

// The wall with the fewest repeats. Appeal only settles a tie.
fn least_repetitive(brief: Brief, walls: [Wall]) -> Wall? {
  claim (result is none) == walls.is_empty()
  claim if result is some(wall) {
    walls.has(wall) and every other in walls { wall.repeats() <= other.repeats() }
  }

  fewest = try walls.map(wall => wall.repeats()).min()
  walls.filter(wall => wall.repeats() == fewest).max_by(wall => selection.appeal(brief, wall))
}

// The molds that the wall uses, with the number of its tiles that each casts.
fn castings_for(wall: Wall, molds: [Tile]) -> List<Casting> {
  claim result.size <= molds.size
  claim every laid in wall.tiles {
    result.count(casting => casting.mold.casts(laid)) == molds.count(mold => mold.casts(laid))
  }

  claim every casting in result {
    casting.quantity > 0 and casting.quantity == wall.tiles.count(laid => casting.mold.casts(laid))
  }

  claim every mold in molds {
    if wall.tiles.any(laid => mold.casts(laid)) { result.any(casting => casting.mold == mold) }
  }

  molds
    .map(mold => Casting { mold, quantity: wall.tiles.count(laid => mold.casts(laid)) })
    .filter(casting => casting.quantity > 0)
    .sorted_by(casting => -casting.quantity)
}
