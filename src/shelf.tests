import ./design { Casting }
import ./helpers {
  ShortSpan, drawn_molds, drawn_with_and_without_margins, expect_rules, grid_of, slow_repeats,
  tiles_of,
}
import ./messages
import ./mold_names
import ./tile { Side }
import ./wall { Grid }

fn brief_for(grid: Grid, molds: [Tile], mold_limit: Count = 8) -> Brief {
  Brief { grid, edges: tile.edges_on(molds), mold_limit }
}

test "her molds are listed from the most used, as she gave them, and without the unused" {
  molds = tiles_of("oooo .d.d ..d.")
  expect lay(brief_for(grid_of("###"), molds), molds, 24, 1).made.castings
    == [Casting { mold: molds[2], quantity: 2 }, Casting { mold: molds[1], quantity: 1 }]
}

test "molds that are used equally stay in her order" {
  molds = tiles_of(each("s... ....", ".... s..."))
  made = lay(brief_for(grid_of("##.#.#"), molds), molds, 24, 1).made
  expect made.castings == molds.map(mold => Casting { mold, quantity: 2 })
}

test "the molds of a first wall lay a second" {
  seed = each(1..=5)
  first = Brief { grid: Grid { columns: 12, rows: 8 }, edges: [:stem, :stripe], mold_limit: 8 }
  molds = design.create(first, 24, seed).castings.map(casting => casting.mold)
  second = brief_for(Grid { columns: 20, rows: 6 }, molds)
  Outcome { made, added_plain } = lay(second, molds, 24, seed)
  expect_rules(second, made)
  expect added_plain is none and made.castings.all(casting => molds.has(casting.mold))
}

test "a wall that takes more molds than she allows is refused, but unused ones don't count" {
  grid = grid_of("###")
  molds = tiles_of("oooo d.d. d...")
  expect lay(brief_for(grid, molds, 2), molds, 24, 1).made.castings.size == 2
  expect lay(brief_for(grid, molds, 1), molds, 24, 1) fails :too_many(2, 1, none)
}

test "adding the plain mold gives the same wall as naming it" {
  molds = tiles_of("s...")  // It takes a search to rule these out, and that uses random numbers.
  brief = brief_for(Grid { columns: 5, rows: 3 }, molds)
  named = lay(brief, tiles_of("s... ...."), 24, 1)
  expect named.added_plain is none
  expect lay(brief, molds, 24, 1)
    == Outcome { made: named.made, added_plain: Addition { cause: :impossible, left_out: none } }
}

test "any molds on any small shape give a wall of just those, or the plain one as well" (
  columns: ShortSpan,
  rows: ShortSpan,
  openings: [Bool; 25],
  given: List<Tile>,
  seed: Int,
) {
  set_time_limit(120s)

  // Few molds fill a wall by themselves, but dashes often do.
  named = given + tiles_of(each("", "s...", "s... s.s."))
  molds = mold_names.parse(named.map(mold => mold.words()))
  brief = brief_for(Grid.cut(columns, rows, cell => openings[cell]), molds, 25)
  Outcome { made, added_plain } = lay(brief, molds, 24, seed)
  expect_rules(brief, made)
  for casting in made.castings {
    expect molds.has(casting.mold) or (added_plain is not none and casting.mold == tile.plain)
  }
}

// The wall that she'd pick if she named all but one of her molds and then the plain one, in each
// way.
fn best_by_hand(brief: Brief, molds: [Tile], seed: Int) -> Design? {
  var walls = List<Design>()
  for left_out in reverse molds {
    named = molds.filter(mold => mold != left_out) + [tile.plain]
    made = lay(brief_for(brief.grid, named, brief.mold_limit), named, 6, seed).made catch _ {
      continue
    }

    if made.wall.tiles().any(laid => laid != tile.plain) { walls.push(made) }
  }

  walls
    .sorted_by(made => {
      shown = Set.of(made.wall.tiles().flat_map(laid => Side.all.map(side => laid.edge(side))))
      (brief.edges.count(edge => not shown.has(edge)), slow_repeats(made.wall))
    })
    .first()
}

test "if the plain mold is one too many, she gets the best wall that she could find by hand" {
  set_time_limit(120s)
  grid = grid_of(each("####.# ####.. ####.. ####..", "#####.# #####.. #####..", "##.#"))
  var laid = 0, refused = 0
  for seed in 0..80 {
    // The lone tile needs the plain mold, and she's allowed one mold fewer than the wall then
    // takes.
    var molds = drawn_molds(seed)
    tile.add_mold(edit molds, tiles_of("o... s... oo..")[seed % 3])
    needed = lay(brief_for(grid, molds), molds, 6, seed).made.castings.size catch _ { continue }
    brief = brief_for(grid, molds, Count.of(needed - 1) else continue)
    if best_by_hand(brief, molds, seed) is some(best) {
      expect lay(brief, molds, 6, seed).made == best
      expect_rules(brief, best)
      laid += 1
    } else {
      expect lay(brief, molds, 6, seed) fails _
      refused += 1
    }
  }

  expect refused > 0 and (laid >= 10 or grid.rows == 1)
}

// How laying a wall ends, apart from the wall itself, which has to keep the rules.
fn verdict(grid: Grid, molds: [Tile], tries: Count, seed: Int) -> Text {
  brief = brief_for(grid, molds)
  Outcome { made, added_plain } = lay(brief, molds, tries, seed) catch e {
    return "{messages.refused(e)}"
  }

  expect_rules(brief, made)
  if added_plain is some(addition) { messages.plain_added(addition) } else { "laid" }
}

test "swapping columns and rows never decides if there's a layout, or the plain mold" {
  set_time_limit(120s)
  seed = each(0..150)
  var rng = random.new(seed)
  long = rng.between(10, 40)
  low = rng.between(2, 10)
  tries = rng.between(1, 3)
  molds = drawn_molds(seed)
  expect verdict(Grid { columns: long, rows: low }, molds, tries, seed)
    == verdict(Grid { columns: low, rows: long }, molds, tries, seed)
}

test "empty margins never change the wall from her molds, or a refusal" {
  set_time_limit(120s)
  seed = each(0..60)
  (bare, framed) = drawn_with_and_without_margins(seed)
  molds = drawn_molds(seed)
  without = lay(brief_for(bare, molds, 3), molds, 2, seed) catch refusal {
    expect lay(brief_for(framed, molds, 3), molds, 2, seed) fails refusal
    return
  }

  within = lay(brief_for(framed, molds, 3), molds, 2, seed)
  expect within.added_plain == without.added_plain and within.made.castings == without.made.castings
  expect within.made.wall.tiles() == without.made.wall.tiles()
}
