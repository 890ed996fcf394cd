// Turns a brief into a finished wall and the quantities to cast.
import random { Rng }
import ./layout
import ./selection { Brief, Count }
import ./tile { Tile }
import ./wall { Grid, Wall }

pub data Casting { mold: Tile, quantity: Size }

// `layouts` has every layout that was completed with the selected molds, and `wall` is one of them.
pub data Design { wall: Wall, castings: List<Casting>, layouts: List<Wall> }

// Selects molds, and tries that many times to lay the wall with them.
pub fn create(brief: Brief, tries: Count, seed: Int) -> Design {
  var rng = random.new(seed)
  for molds in selection.shortlist(brief, edit rng) {
    layouts = completed_layouts(brief.grid, molds, tries, edit rng)
    wall = least_repetitive(brief, layouts) else continue
    return Design { wall, castings: castings_for(wall, molds), layouts }
  }

  panic("the shortlist ends with the plain mold, which fills any wall")
}

fn completed_layouts(grid: Grid, molds: [Tile], tries: Count, edit rng: Rng) -> List<Wall> {
  var walls = List<Wall>()
  for _ in 0..tries {
    if layout.lay(grid, molds, layout.usual_patience(grid), edit rng) is some(completed) {
      walls.push(completed.wall)
    }
  }

  walls
}

// The wall with the fewest repeats. Appeal only settles a tie.
fn least_repetitive(brief: Brief, walls: [Wall]) -> Wall? {
  repeats = walls.map(wall => wall.repeats())
  fewest = try repeats.min()
  var chosen: Wall? = none, chosen_appeal = 0.0
  for index, wall in walls {
    if repeats[index] != fewest { continue }
    appeal = selection.appeal(brief, wall)
    if chosen is none or appeal > chosen_appeal {
      chosen = wall
      chosen_appeal = appeal
    }
  }

  chosen
}

// The molds that the wall uses, with the number of its tiles that each casts.
fn castings_for(wall: Wall, molds: [Tile]) -> List<Casting> {
  molds
    .map(mold => Casting { mold, quantity: wall.tiles.count(laid => mold.casts(laid)) })
    .filter(casting => casting.quantity > 0)
    .sorted_by(casting => -casting.quantity)
}
