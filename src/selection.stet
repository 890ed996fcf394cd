// Selects the molds. Sets are judged by laying a sample of the wall with them, and improved a mold
// at a time.
import random { Rng }
import ./brief { Brief }
import ./layout
import ./sample { Samples }
import ./tile { Tile }

const climbs = 8
const steps_per_climb = 600

// Whether she can afford these molds, they're all different, and they have only her edges.
pub spec fn is_allowed(molds: [Tile], brief: Brief) -> Bool {
  molds.size <= brief.mold_limit
    and tile.are_distinct(molds)
    and every mold in molds { tile.has_only(mold, brief.edges) }
}

// Sets of molds to try on the whole wall, the most promising first. The last two are the reserve,
// and the plain mold by itself, which fills any wall.
pub fn shortlist(brief: Brief, edit rng: Rng) -> List<List<Tile>> {
  claim every molds in result { is_allowed(molds, brief) }
  claim result.size >= 2
  claim result[result.size - 2] == reserve(brief) and result[result.size - 1] == [tile.plain]

  // The set with the best score comes first, unless none did better than plain tiles.
  claim any trial(_, leader) returned top_score {
    leader == result[if result.size > 2 { 0 } else { 1 }]
      and every trial returned other_score { not (other_score > top_score) }
  }

  pool = tile.possible_molds(brief.edges)
  samples = Samples(brief.grid)
  var records: List<List<Tile>> = [[tile.plain], reserve(brief)]
  var best = trial(brief, [tile.plain], samples, -F64.infinity(), edit rng)
  for _ in 0..climbs {
    invariant every listed in records { is_allowed(listed, brief) }
    invariant records.size >= 2
    invariant trial(
      molds: records[if records.size > 2 { records.size - 1 } else { 0 }]
    ) returned best
    invariant every trial returned other_score { not (other_score > best) }

    var molds = starting_set(pool, brief, edit rng), score = -F64.infinity()
    for _ in 0..steps_per_climb {
      invariant not (score > best)
      invariant records.size >= 2
      invariant trial(
        molds: records[if records.size > 2 { records.size - 1 } else { 0 }]
      ) returned best
      invariant every trial returned other_score { not (other_score > best) }

      changed = vary(molds, pool, brief, edit rng)
      changed_score = trial(brief, changed, samples, score, edit rng)
      if changed_score < score { continue }
      molds = changed
      score = changed_score
      if score > best {
        best = score
        records.push(molds)
      }
    }
  }

  records.reversed()
}

// Every set that did well on a sample may have too many dead ends on a wide wall. This one has
// none, and still shows something: short dashes among plain tiles, or with only one mold, rings.
fn reserve(brief: Brief) -> List<Tile> {
  claim is_allowed(result, brief)
  claim if brief.edges.any(edge => edge != :blank) { result.any(mold => mold != tile.plain) }

  edges = brief.decorated_edges()
  if brief.mold_limit == 1 and edges.first() is some(edge) {
    return [Tile { ..tile.plain, top: edge, right: edge }]
  }

  var molds: List<Tile> = [tile.plain]
  for edge in edges.first_items(brief.mold_limit - 1) {
    tile.add_mold(edit molds, Tile { ..tile.plain, top: edge })
  }

  molds
}

// The plain mold is in it so that a climb starts from a set that can fill the wall.
fn starting_set(pool: [Tile], brief: Brief, edit rng: Rng) -> List<Tile> {
  proved require every mold in pool { tile.has_only(mold, brief.edges) }
  claim is_allowed(result, brief)

  var molds: List<Tile> = [tile.plain]
  for _ in 1..min(brief.mold_limit, pool.size) { add_any(edit molds, pool, edit rng) }
  molds
}

// Adds a mold, drops one, or swaps one for another.
fn vary(take molds: List<Tile>, pool: [Tile], brief: Brief, edit rng: Rng) -> List<Tile> {
  proved require every mold in pool { tile.has_only(mold, brief.edges) }
  proved require is_allowed(molds, brief)
  claim is_allowed(result, brief)

  if molds.size >= brief.mold_limit or (molds.size > 1 and rng.chance(0.5)) {
    _ = molds.remove(rng.below(molds.size))
  }

  add_any(edit molds, pool, edit rng)
  molds
}

// Draws a mold from the pool, and adds it if it's new.
fn add_any(edit molds: List<Tile>, pool: [Tile], edit rng: Rng) {
  tile.add_mold(edit molds, pool[rng.below(pool.size)])
}

// Scores a set by one sample. Higher is better. Where there's a miniature, a set only gets a score
// if it beats `to_beat` and then fills that too, since a ragged shape's is too large to lay often.
fn trial(brief: Brief, molds: [Tile], samples: Samples, to_beat: F64, edit rng: Rng) -> F64 {
  part = samples.part
  laid = layout.lay(part, molds, layout.usual_patience(part), edit rng) catch _ {
    return -F64.infinity()
  }

  tiles = F64(part.tile_count())
  score = brief.appeal(laid.wall)
    + laid.freedom
    - 8.0 * F64(laid.wall.repeats()) / tiles
    - F64(laid.dead_ends) / tiles

  whole = samples.miniature else return score
  if not (score > to_beat) { return -F64.infinity() }
  _ = layout.lay(whole, molds, layout.usual_patience(whole), edit rng) catch _ {
    return -F64.infinity()
  }

  score
}
