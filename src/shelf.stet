// Lays a wall from molds that she already has, in place of selecting a set.
import random
import ./design { Design }
import ./layout { Setback }
import ./selection { Brief, Count }
import ./tile { Edge, Tile }

const advice: LogLine = "The search gave up, so try more --tries or another --seed."

pub data Outcome { made: Design, added_plain: Addition? }

// The plain mold was added, because hers met with this by themselves.
pub data Addition { cause: Setback }

pub fn Addition.notice(self) -> Text {
  added = "tiles: added the plain mold, since yours completed no layout"
  if @cause is :gave_up { "{added}. {advice}" } else { added }
}

pub data BadName { name: Text }

pub type Refusal = no_layout | too_many(needed: Int, allowed: Int)

pub Refusal is Shown {
  fn text(self) -> LogLine {
    match self {
      // Plain tiles fill any wall, so this can only be the search's doing.
      :no_layout => "your molds completed no layout, even with the plain mold. {advice}"
      :too_many(needed, allowed) => "the wall takes {needed} molds, but --molds allows {allowed}"
    }
  }
}

// The molds that these names stand for, each the way up that it was first given.
pub fn molds_named(names: [Text]) -> List<Tile> {
  claim succeeds == every name in names { tile.from_words(name) is not none }
  claim if succeeds { tile.are_distinct(result) and are_named_by(result, names) }

  var molds = List<Tile>()
  for index, name in names {
    invariant tile.are_distinct(molds) and are_named_by(molds, names[..index])

    mold = tile.from_words(name) else fail BadName { name }
    tile.add_mold(edit molds, mold)
  }

  molds
}

// Whether each of the molds is named just as it stands, and each name is a turn of one of them.
pub spec fn are_named_by(molds: [Tile], names: [Text]) -> Bool {
  every mold in molds {
    any name in names { tile.from_words(name) == mold }
  }
    and every name in names {
      tile.from_words(name) is some(named) and any mold in molds { mold.casts(named) }
    }
}

// The edge types that are on these molds.
pub fn edges_on(molds: [Tile]) -> List<Edge> {
  claim every edge: Edge {
    result.has(edge)
      == any mold in molds { [mold.top, mold.right, mold.bottom, mold.left].has(edge) }
  }

  Edge.all.filter(edge => molds.any(mold => mold.count_of(edge) > 0))
}

// Lays the wall with her molds, or if they complete no layout, with the plain mold as well.
pub fn lay(brief: Brief, molds: [Tile], tries: Count, seed: Int) -> Outcome {
  proved require tile.are_distinct(molds)
  proved require every mold in molds { tile.has_only(mold, brief.edges) }
  claim if succeeds { design.keeps_the_rules(result.made, brief) }

  // She never has to make a mold that she isn't told about, or to look for one of hers turned.
  claim if succeeds {
    every casting in result.made.castings {
      molds.has(casting.mold) or (result.added_plain is not none and casting.mold == tile.plain)
    }
  }

  // Her molds are tried in full by themselves, and with the plain mold only if that came to
  // nothing.
  claim before from_seed(asked, offered, allowed_tries) {
    asked == brief
      and allowed_tries == tries
      and offered == (if from_seed.calls.size == 0 { molds } else { molds + [tile.plain] })
      and from_seed never returned _
  }

  claim if succeeds {
    from_seed returned result.made
      and from_seed.calls.size == if result.added_plain is none { 1 } else { 2 }
  }

  // She's refused only if there's no layout even with the plain mold, or the wall is over her
  // limit.
  claim if fails {
    from_seed(molds: molds) called
      and (molds.has(tile.plain) or from_seed.calls.size == 2 or from_seed returned _)
      and every from_seed returned made { made.castings.size > brief.mold_limit }
  }

  var added_plain: Addition? = none
  made = from_seed(brief, molds, tries, seed) catch cause {
    if molds.has(tile.plain) { fail Refusal.no_layout }
    added_plain = Addition { cause }
    from_seed(brief, molds + [tile.plain], tries, seed) catch _ { fail Refusal.no_layout }
  }

  // Only the molds that the wall uses count against her limit.
  if made.castings.size > brief.mold_limit {
    fail Refusal.too_many(made.castings.size, brief.mold_limit)
  }

  spec offered = if added_plain is none { molds } else { molds + [tile.plain] }
  proof design.own_molds_keep_the_rules(made, brief, offered)
  Outcome { made, added_plain }
}

// Lays the wall upright, or if the search gives up on that, on its side. Each laying starts from
// the seed. So adding the plain mold gives the same wall as naming it, and a wall with its columns
// and rows swapped gets the same two searches.
fn from_seed(brief: Brief, molds: [Tile], tries: Count, seed: Int) -> Design {
  claim if succeeds { design.is_made_from(result, brief.grid, molds) }
  claim before design.from_set(asked, stance, offered, allowed_tries) {
    asked == brief
      and offered == molds
      and allowed_tries == tries
      and (stance == :upright or design.from_set(stance: :upright) failed Setback.gave_up)
  }

  claim if succeeds { design.from_set returned result } else { design.from_set never returned _ }
  claim if fails Setback.impossible { design.from_set failed Setback.impossible }
  claim if fails Setback.gave_up {
    design.from_set(stance: :upright) called
      and (design.from_set(stance: :on_its_side) called or brief.grid.turned() == brief.grid)
  }

  var rng = random.new(seed)
  design.from_set(brief, :upright, molds, tries, edit rng) catch :gave_up {
    // A square would only get the same search again.
    if brief.grid.turned() == brief.grid { fail Setback.gave_up }
    rng = random.new(seed)
    design.from_set(brief, :on_its_side, molds, tries, edit rng)
  }
}
