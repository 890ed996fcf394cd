// Lays a wall from molds that she already has, in place of selecting a set.
import random
import ./brief { Brief, Count }
import ./design { Design }
import ./layout { Setback }
import ./tile { Tile }

pub data Outcome { made: Design, added_plain: Addition? }

// The plain mold was added, because hers met with `cause` by themselves. One of them may have been
// left out to make room for it.
pub data Addition { cause: Setback, left_out: Tile? }

// `plain_cause` is why the plain mold was added, if it was and is among those that are needed.
pub type Refusal = no_layout | too_many(needed: Int, allowed: Int, plain_cause: Setback?)

// Lays the wall with her molds, and the plain mold if it's needed, within her limit.
pub fn lay(brief: Brief, molds: [Tile], tries: Count, seed: Int) -> Outcome {
  proved require tile.are_distinct(molds)
  proved require every mold in molds { tile.has_only(mold, brief.edges) }
  claim if succeeds { design.keeps_the_rules(result.made, brief) }

  // She never has to make a mold that she isn't told about, or to look for one of hers turned, or
  // for the one that she's told was left out.
  claim if succeeds {
    every casting in result.made.castings {
      match result.added_plain {
        none => molds.has(casting.mold)
        some(addition) => casting.mold == tile.plain
          or (molds.has(casting.mold) and addition.left_out != casting.mold)
      }
    }
  }

  claim before with_plain_if_needed(asked, offered, allowed_tries) {
    asked == brief and offered == molds and allowed_tries == tries
  }

  // A wall that's within her limit is the one that she gets.
  claim with_plain_if_needed.calls.size == 1 and every with_plain_if_needed returned first {
    if first.made.castings.size <= brief.mold_limit {
      succeeds
        and result.made == first.made
        and result.added_plain?.cause == first.plain_cause
        and result.added_plain?.left_out is none
    }
  }

  // If the plain mold takes it over, she's refused only if leaving out one of hers doesn't help.
  claim before best_with_one_left_out(asked, offered, allowed_tries) {
    asked == brief and offered == molds and allowed_tries == tries
  }

  claim after with_plain_if_needed returned first {
    if first.made.castings.size > brief.mold_limit {
      if first.plain_cause is not none
          and first.made.castings.any(casting => casting.mold == tile.plain) {
        if succeeds {
          any best_with_one_left_out returned some((_, made)) { made == result.made }
        } else {
          best_with_one_left_out returned none
        }
      } else {
        fails
      }
    }
  }

  Draft { made, plain_cause } = with_plain_if_needed(brief, molds, tries, seed) catch _ {
    fail Refusal.no_layout
  }

  // Only the molds that the wall uses count against her limit.
  needed = made.castings.size
  if needed <= brief.mold_limit {
    spec offered = if plain_cause is none { molds } else { molds + [tile.plain] }
    proof design.own_molds_keep_the_rules(made, brief, offered)
    added_plain = plain_cause.map(cause => Addition { cause, left_out: none })
    return Outcome { made, added_plain }
  }

  uses_plain = made.castings.any(casting => casting.mold == tile.plain)
  if uses_plain and plain_cause is some(cause) {
    (left_out, remade) = best_with_one_left_out(brief, molds, tries, seed)
      else fail Refusal.too_many(needed, brief.mold_limit, cause)
    return Outcome { made: remade, added_plain: Addition { cause, left_out } }
  }

  fail Refusal.too_many(needed, brief.mold_limit, none)
}

// A wall that may be over her limit, and why the plain mold was added, if it was.
type Draft { made: Design, plain_cause: Setback? }

// Lays the wall with her molds, or if they complete no layout, with the plain mold as well.
fn with_plain_if_needed(brief: Brief, molds: [Tile], tries: Count, seed: Int) -> Draft {
  // Her molds are tried in full by themselves, and with the plain mold only if that came to
  // nothing.
  claim before upright_or_on_side(asked, offered, allowed_tries) {
    asked == brief
      and allowed_tries == tries
      and offered == (if upright_or_on_side.calls.size == 0 { molds } else { molds + [tile.plain] })
      and upright_or_on_side never returned _
  }

  claim if succeeds {
    upright_or_on_side returned result.made
      and upright_or_on_side.calls.size == if result.plain_cause is none { 1 } else { 2 }
  }

  // It fails only if there's no layout even with the plain mold.
  claim if fails {
    upright_or_on_side(molds: molds) called
      and (molds.has(tile.plain) or upright_or_on_side.calls.size == 2)
      and upright_or_on_side never returned _
  }

  made = upright_or_on_side(brief, molds, tries, seed) catch cause {
    if molds.has(tile.plain) { fail cause }
    return Draft {
      made: upright_or_on_side(brief, molds + [tile.plain], tries, seed),
      plain_cause: cause,
    }
  }

  Draft { made, plain_cause: none }
}

// Leaves out each of her molds in turn, as if she'd named the rest and then the plain mold. Returns
// the mold that it's best to go without, and that wall.
fn best_with_one_left_out(brief: Brief, molds: [Tile], tries: Count, seed: Int) -> (Tile, Design)? {
  proved require tile.are_distinct(molds) and not molds.has(tile.plain)
  proved require every mold in molds { tile.has_only(mold, brief.edges) }
  claim if result is some((left_out, made)) {
    design.keeps_the_rules(made, brief) and every casting in made.castings {
      casting.mold == tile.plain or (molds.has(casting.mold) and casting.mold != left_out)
    }
  }

  claim upright_or_on_side.calls.size == molds.size
  claim before upright_or_on_side(asked, offered, allowed_tries) {
    asked.grid == brief.grid
      and allowed_tries == tries
      and molds.get(upright_or_on_side.calls.size) is some(left_out)
      and offered == molds.filter(mold => mold != left_out) + [tile.plain]
  }

  // Of those within her limit that aren't all plain, none has more of her edges than the one that
  // she gets, or as many with fewer repeats.
  claim if result is some((_, made)) {
    upright_or_on_side returned made and any laid in made.wall.tiles() { laid != tile.plain }
  }

  claim every upright_or_on_side returned other {
    if other.castings.size <= brief.mold_limit
        and any laid in other.wall.tiles() { laid != tile.plain } {
      result is some((_, made))
        and brief.missing_from(made.wall).size <= brief.missing_from(other.wall).size
        and (brief.missing_from(made.wall).size < brief.missing_from(other.wall).size
          or made.wall.repeats() <= other.wall.repeats())
    }
  }

  var best: (Tile, Design)? = none
  for left_out in molds {
    offered = plain_in_place_of(left_out, molds)
    as_if_named = Brief { ..brief, edges: tile.edges_on(offered) }
    made = upright_or_on_side(as_if_named, offered, tries, seed) catch _ { continue }
    if made.castings.size > brief.mold_limit { continue }
    if made.wall.tiles().all(laid => laid == tile.plain) { continue }

    // On a tie, the later mold is the one to leave out.
    if best is some((_, kept)) and flaws(brief, kept) < flaws(brief, made) { continue }
    proof design.own_molds_keep_the_rules(made, brief, offered)
    best = (left_out, made)
  }

  best
}

fn plain_in_place_of(left_out: Tile, molds: [Tile]) -> List<Tile> {
  proved require tile.are_distinct(molds) and not molds.has(tile.plain)
  claim tile.are_distinct(result)
  claim every mold in result { mold == tile.plain or (molds.has(mold) and mold != left_out) }

  rest = molds.filter(mold => mold != left_out)
  prove every laid: Tile {
    rest.count(mold => mold.casts(laid)) <= molds.count(mold => mold.casts(laid))
  }

  rest + [tile.plain]
}

// The numbers of her edges that the wall lacks and of its repeats, which matter in that order.
fn flaws(brief: Brief, made: Design) -> (Int, Int) {
  (brief.missing_from(made.wall).size, made.wall.repeats())
}

// Lays the wall upright, or if the search gives up on that, on its side. Each laying starts from
// the seed. So adding the plain mold gives the same wall as naming it, and a wall with its columns
// and rows swapped gets the same two searches.
fn upright_or_on_side(brief: Brief, molds: [Tile], tries: Count, seed: Int) -> Design {
  claim if succeeds { design.is_made_from(result, brief.grid, molds) }
  claim before design.from_set(asked, stance, offered, allowed_tries) {
    asked == brief
      and offered == molds
      and allowed_tries == tries
      and (stance == :upright or design.from_set(stance: :upright) failed Setback.gave_up)
  }

  claim if succeeds { design.from_set returned result } else { design.from_set never returned _ }
  claim if fails Setback.impossible { design.from_set failed Setback.impossible }
  claim if fails Setback.gave_up {
    design.from_set(stance: :upright) called
      and (design.from_set(stance: :on_its_side) called or brief.grid.turned() == brief.grid)
  }

  var rng = random.new(seed)
  design.from_set(brief, :upright, molds, tries, edit rng) catch :gave_up {
    // A square would only get the same search again.
    if brief.grid.turned() == brief.grid { fail Setback.gave_up }
    rng = random.new(seed)
    design.from_set(brief, :on_its_side, molds, tries, edit rng)
  }
}
