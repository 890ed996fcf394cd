// Turns a brief into a finished wall and the quantities to cast.
import random { Rng }
import ./brief { Brief, Count }
import ./layout { Setback, Stance, is_laid_from }
import ./selection
import ./tile { Tile }
import ./wall { Grid, Wall }

pub data Casting { mold: Tile, quantity: Size }

// `layouts` has every layout that was completed with the selected molds, and `wall` is one of them.
pub data Design { wall: Wall, castings: List<Casting>, layouts: List<Wall> }

// What's true of any design, whether its molds were selected or are her own.
pub spec fn keeps_the_rules(design: Design, brief: Brief) -> Bool {
  Design { wall, castings, layouts } = design

  // A Wall's own claims then say that its joints match and its border is blank.
  is_laid_from(wall, brief.grid, castings.map(casting => casting.mold))
    and castings.size <= brief.mold_limit
    and every casting in castings {
      casting.quantity > 0
        and casting.quantity == wall.tiles().count(laid => casting.mold.casts(laid))
    }
    // No tile is counted under two molds, and none has an edge that she didn't choose.
    and every laid in wall.tiles() {
      castings.count(casting => casting.mold.casts(laid)) == 1 and tile.has_only(laid, brief.edges)
    }
    and layouts.has(wall)
    and every other in layouts { wall.repeats() <= other.repeats() }
}

// Selects molds, and tries that many times to lay the wall with them.
pub fn create(brief: Brief, tries: Count, seed: Int) -> Design {
  claim keeps_the_rules(result, brief)

  // The design is the one from the first workable set on the shortlist, with all of its layouts.
  claim before from_first_workable(asked, sets, allowed_tries) {
    asked == brief and allowed_tries == tries and selection.shortlist(brief) returned sets
  }

  claim from_first_workable.calls.size == 1 and from_first_workable returned some(result)

  var rng = random.new(seed)
  sets = selection.shortlist(brief, edit rng)
  from_first_workable(brief, sets, tries, edit rng)
    else panic("the shortlist ends with the plain mold, which fills any wall")
}

// The design from the first of these sets of molds whose wall has enough of her edges. If no wall
// has, it's the first of those that lack the fewest.
fn from_first_workable(brief: Brief, sets: [List<Tile>], tries: Count, edit rng: Rng) -> Design? {
  // The sets are tried in order, each in full, and only while no wall has enough edges.
  claim before from_set(asked, _, molds, allowed_tries) {
    asked == brief
      and allowed_tries == tries
      and sets.get(from_set.calls.size) == molds
      and every from_set returned earlier { not brief.has_enough_edges(earlier.wall) }
  }

  claim never uses layout.lay except [from_set]
  claim if result is none {
    from_set.calls.size == sets.size and from_set never returned _
  }

  // She never gets a wall with too few of her edges while there's a set left to try.
  claim if result is some(design) and not brief.has_enough_edges(design.wall) {
    from_set.calls.size == sets.size
  }

  // It's one set's design, unchanged, and none that was passed over had more of her edges.
  claim if result is some(design) {
    from_set returned design and every from_set returned other {
      brief.missing_from(design.wall).size <= brief.missing_from(other.wall).size
    }
  }

  claim if result is some(design) {
    any molds in sets { is_made_from(design, brief.grid, molds) }
  }

  var best: Design? = none
  for molds in sets {
    invariant every from_set returned other {
      not brief.has_enough_edges(other.wall)
        and best is some(kept)
        and brief.missing_from(kept.wall).size <= brief.missing_from(other.wall).size
    }

    design = from_set(brief, :upright, molds, tries, edit rng) catch _ { continue }
    if brief.has_enough_edges(design.wall) { return design }
    missing = brief.missing_from(design.wall).size
    if best is not some(kept) or missing < brief.missing_from(kept.wall).size { best = design }
  }

  best
}

// Whether the wall is laid from these molds and counted by them, and is the best of the layouts.
pub spec fn is_made_from(design: Design, grid: Grid, molds: [Tile]) -> Bool {
  is_laid_from(design.wall, grid, molds)
    and design.castings == castings_for(design.wall.tiles(), molds)
    and design.layouts.has(design.wall)
    and every other in design.layouts { design.wall.repeats() <= other.repeats() }
}

pub proof fn own_molds_keep_the_rules(design: Design, brief: Brief, molds: [Tile]) {
  require is_made_from(design, brief.grid, molds), design.castings.size <= brief.mold_limit
  require tile.are_distinct(molds), every mold in molds { tile.has_only(mold, brief.edges) }
  claim keeps_the_rules(design, brief)
}

// The design from these molds. It fails if they complete no layout.
pub fn from_set(
  brief: Brief,
  stance: Stance,
  molds: [Tile],
  tries: Count,
  edit rng: Rng,
) -> Design {
  claim before completed_layouts(grid, stood, offered, allowed_tries) {
    grid == brief.grid and stood == stance and offered == molds and allowed_tries == tries
  }

  claim completed_layouts.calls.size == 1
  claim fails == layout.attempt never returned _

  // Every layout that the search completed is kept, and none has fewer repeats than the wall.
  claim if succeeds {
    every layout.attempt returned completed {
      result.layouts.has(completed) and result.wall.repeats() <= completed.repeats()
    }
  }

  layouts = completed_layouts(brief.grid, stance, molds, tries, edit rng)
  wall = least_repetitive(brief, layouts)
  Design { wall, castings: castings_for(wall.tiles(), molds), layouts }
}

// The walls that the tries complete. If there are none, it fails with the reason.
fn completed_layouts(
  grid: Grid,
  stance: Stance,
  molds: [Tile],
  tries: Count,
  edit rng: Rng,
) -> List<Wall> {
  claim if succeeds {
    every wall in result { is_laid_from(wall, grid, molds) }
  }

  // Each try is made with all of the molds, and each wall that's completed is kept.
  claim layout.attempt.calls.size == tries
  claim before layout.attempt(_, stood, offered) { stood == stance and offered == molds }

  claim fails == layout.attempt never returned _
  claim if succeeds {
    result.size == layout.attempt.calls.count(call => call.result is not none)
      and every layout.attempt returned completed { result.has(completed) }
  }

  // The molds are only ruled out if a try showed that they can't lay the wall.
  claim if fails Setback.impossible { layout.attempt failed Setback.impossible }

  var walls = List<Wall>(), setback = Setback.gave_up
  for _ in 0..tries {
    completed = layout.attempt(grid, stance, molds, edit rng) catch e {
      if e is :impossible { setback = e }
      continue
    }

    walls.push(completed)
  }

  if walls.is_empty() { fail setback }
  walls
}

// The wall with the fewest repeats. Appeal only settles a tie.
fn least_repetitive(brief: Brief, walls: [Wall]) -> Wall {
  proved require not walls.is_empty()
  claim walls.has(result) and every other in walls { result.repeats() <= other.repeats() }

  flaws = walls.map(wall => (wall.repeats(), -brief.appeal(wall)))
  var best = 0
  for index in 1..walls.size {
    if flaws[index] < flaws[best] { best = index }
  }

  walls[best]
}

// The molds that a wall's tiles use, with the number that each casts.
fn castings_for(tiles: [Tile], molds: [Tile]) -> List<Casting> {
  claim result.size <= molds.size
  claim every casting in result { molds.has(casting.mold) }
  claim every laid in tiles {
    result.count(casting => casting.mold.casts(laid)) == molds.count(mold => mold.casts(laid))
  }

  claim every casting in result {
    casting.quantity > 0 and casting.quantity == tiles.count(laid => casting.mold.casts(laid))
  }

  claim every mold in molds {
    if tiles.any(laid => mold.casts(laid)) { result.any(casting => casting.mold == mold) }
  }

  molds
    .map(mold => Casting { mold, quantity: tiles.count(laid => mold.casts(laid)) })
    .filter(casting => casting.quantity > 0)
    .sorted_by(casting => -casting.quantity)
}
