// Fills a wall in reading order, by narrowing the choices and backtracking from dead ends.
import random { Rng }
import ./choices { Choices }
import ./tile { Tile }
import ./wall { Grid, Patch, Wall }

// A completed wall, and how easy it was to lay.
pub data Layout {
  wall: Wall,
  freedom: F64,    // the mean over the tiles of ln(the number of tiles to choose from)
  dead_ends: Int,  // the number of choices that had to be taken back
}

// Why there's no layout. If the search gave up, there may still be one.
pub type Setback = impossible | gave_up

// How a wall stands while it's laid. A bad choice may only show a row later, and the longer the
// row, the more dead ends it takes to get back to it.
pub type Stance = upright | on_its_side

// What's needed to return to a cell and try its next tile.
data Step { cell: Size, mark: Size, option_count: Size, untried: List<Size> }

// How many times each patch occurs in the part of the wall that's laid.
type PatchCounts = Map<Patch, Int>

// Enough dead ends for a set that's workable, and few enough to give up soon on one that isn't.
pub fn usual_patience(grid: Grid) -> Int { 200 + grid.tile_count() / 2 }

// Whether the wall fills this grid, with nothing but tiles from these molds.
pub spec fn is_laid_from(wall: Wall, grid: Grid, molds: [Tile]) -> Bool {
  wall.grid == grid and wall.is_complete() and every laid in wall.tiles() {
    any mold in molds { mold.casts(laid) }
  }
}

// One try at a wall, with the usual patience. It comes back upright, however it was laid.
pub fn attempt(grid: Grid, stance: Stance, molds: [Tile], edit rng: Rng) -> Wall {
  claim if succeeds { is_laid_from(result, grid, molds) }
  claim before lay(_, offered, patience) { offered == molds and patience == usual_patience(grid) }
  claim lay.calls.size == 1 and fails == lay never returned _

  match stance {
    :upright => lay(grid, molds, usual_patience(grid), edit rng).wall
    :on_its_side => lay(grid.turned(), molds, usual_patience(grid), edit rng).wall.turned_back(grid)
  }
}

// Lays a wall with tiles from these molds. It gives up after more than `patience` dead ends.
pub fn lay(grid: Grid, molds: [Tile], patience: Int, edit rng: Rng) -> Layout {
  claim if succeeds { is_laid_from(result.wall, grid, molds) }

  tiles = tile.tiles_from(molds)
  var choices = Choices.start(grid, tiles) else fail Setback.impossible
  var wall = Wall(grid), seen = PatchCounts(), steps = List<Step>(), dead_ends = 0
  steps.reserve(grid.tile_count())
  while not wall.is_complete() {
    invariant every content in wall.cells {
      if content is some(laid) { tiles.has(laid) }
    }

    cell = wall.cells.size
    if grid.is_opening(cell) {
      wall.lay(none)
      continue
    }

    if steps.last()?.cell != cell {
      untried = options(wall, tiles, choices, seen, edit rng)
      steps.push(Step { cell, mark: choices.mark(), option_count: untried.size, untried })
    }

    if steps[steps.size - 1].untried.pop() is some(index) {
      next = tiles[index]
      if wall.accepts(next) and choices.settle(cell, next) {
        count_patch(edit seen, wall.patch_at(cell, next), 1)
        wall.lay(next)
        continue
      }
    } else {
      // No tile works here, so the one before has to change. If there's none, all has been tried.
      lifted = wall.lift() else fail Setback.impossible
      count_patch(edit seen, wall.patch_at(wall.cells.size, lifted), -1)
      _ = steps.pop()
      choices.undo_to(steps[steps.size - 1].mark)
    }

    dead_ends += 1
    if dead_ends > patience { fail Setback.gave_up }
  }

  freedom = steps.map(step => F64(step.option_count).ln()).sum() / F64(steps.size)
  Layout { wall, freedom, dead_ends }
}

// The positions in `tiles` of those that the next cell allows. The last is the one to try first: it
// makes the rarest patch, and ties are broken at random.
fn options(
  wall: Wall,
  tiles: [Tile],
  choices: Choices,
  seen: PatchCounts,
  edit rng: Rng,
) -> List<Size> {
  cell = wall.cells.size
  var allowed = List<(Int, Size)>()
  allowed.reserve(tiles.size)
  for index, next in tiles {
    if choices.allows(cell, index) {
      allowed.push((times_seen(seen, wall.patch_at(cell, next)), index))
    }
  }

  rng.shuffle(edit allowed)
  allowed.sort_by(((times, _)) => -times)
  allowed.map(((_, index)) => index)
}

fn times_seen(seen: PatchCounts, patch: Patch?) -> Int {
  if patch is some(made) { seen.get(made) else 0 } else { 0 }
}

fn count_patch(edit seen: PatchCounts, patch: Patch?, change: Int) {
  if patch is some(made) { seen.get_or_insert(made, 0) += change }
}
