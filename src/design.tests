import ./helpers {
  ShortSpan, drawn_with_and_without_margins, expect_rules, grid_of, is_sound, kitchen, slow_repeats,
  tiles_of, wall_of,
}
import ./tile { Edge }

type RoomySpan = Int where 5 <= it <= 6
type FewMolds = Int where 1 <= it <= 10

test "any brief gets a design that keeps the rules" (
  columns: ShortSpan,
  rows: ShortSpan,
  edges: List<Edge>,
  mold_limit: FewMolds,
  seed: Int,
) {
  set_time_limit(120s)
  brief = Brief { grid: Grid { columns, rows }, edges, mold_limit }
  expect_rules(brief, create(brief, 4, seed))
}

test "any shape gets a design that keeps the rules" (
  columns: ShortSpan,
  rows: ShortSpan,
  openings: [Bool; 25],
  edges: List<Edge>,
  mold_limit: FewMolds,
  seed: Int,
) {
  set_time_limit(120s)
  brief = Brief { grid: Grid.cut(columns, rows, cell => openings[cell]), edges, mold_limit }
  expect_rules(brief, create(brief, 4, seed))
}

test "any shape that's laid on its side keeps the rules" (
  columns: ShortSpan,
  rows: ShortSpan,
  openings: [Bool; 25],
  seed: Int,
) {
  grid = Grid.cut(columns, rows, cell => openings[cell])
  brief = Brief { grid, edges: [:stem, :stripe], mold_limit: 8 }
  var rng = random.new(seed)

  // Three of these have a mirror image that's another mold.
  molds = tiles_of(".... s... d... sd.. ssd. sdd.")
  expect_rules(brief, from_set(brief, :on_its_side, molds, 4, edit rng))
}

test "empty margins never change the molds, or how the tiles are set" {
  set_time_limit(120s)
  seed = each(0..9)
  (bare, framed) = drawn_with_and_without_margins(seed)
  brief = Brief { grid: bare, edges: [:stem, :stripe], mold_limit: 2 + seed % 4 }
  without = create(brief, 4, seed)
  within = create(Brief { ..brief, grid: framed }, 4, seed)
  expect within.castings == without.castings and within.wall.tiles() == without.wall.tiles()
  expect is_sound(framed, within.wall.cells)
}

test "the kitchen shows both edges, with at most 5 repeats" {
  set_time_limit(120s)
  brief = Brief { grid: grid_of(kitchen), edges: [:stem, :stripe], mold_limit: 8 }
  made = create(brief, 24, each(1..=10))
  expect_rules(brief, made)
  expect slow_repeats(made.wall) <= 5 and brief.missing_from(made.wall).is_empty()
}

test "with the usual tries, two molds and two cells are enough for a pattern" (
  columns: ShortSpan,
  rows: ShortSpan,
  edges: List<Edge>,
  mold_limit: FewMolds,
  seed: Int,
) {
  set_time_limit(120s)
  if mold_limit == 1 or columns * rows == 1 or edges.all(edge => edge == :blank) { return }
  made = create(Brief { grid: Grid { columns, rows }, edges, mold_limit }, 24, seed)
  expect made.wall.tiles().any(laid => laid != tile.plain)
}

test "a wall with room shows an edge for each mold beyond the first" (
  columns: RoomySpan,
  rows: RoomySpan,
  left_out: Edge,
  mold_limit: FewMolds,
  seed: Int,
) {
  set_time_limit(120s)
  edges = Edge.all.filter(edge => edge != :blank and edge != left_out)
  made = create(Brief { grid: Grid { columns, rows }, edges, mold_limit }, 24, seed)
  shown = edges.count(edge => made.wall.tiles().any(laid => laid.top == edge or laid.left == edge))
  expect shown == edges.size or shown >= mold_limit - 1
}

test "a tiny wall isn't left plain because a few tries with the best set all were" {
  brief = Brief { grid: Grid { columns: 1, rows: 2 }, edges: Edge.all, mold_limit: 3 }
  made = create(brief, 4, 1)
  expect_rules(brief, made)
  expect brief.missing_from(made.wall) == [:stem, :stripe, :beads]
  expect brief.missing_from(create(brief, 24, 1).wall).size == 3
}

test "eight molds lay a wall with both edges and no repeats" {
  brief = Brief { grid: Grid { columns: 12, rows: 8 }, edges: [:stem, :stripe], mold_limit: 8 }
  made = create(brief, 20, each(1, 2))
  expect_rules(brief, made)
  expect made.wall.repeats() == 0 and brief.missing_from(made.wall).is_empty()
  expect made.layouts.size == 20
}

// With the best set, the one layout that has no repeats also has no beads.
test "eight molds show all four edges on a wall of 12 by 8" {
  brief = Brief { grid: Grid { columns: 12, rows: 8 }, edges: Edge.all, mold_limit: 8 }
  made = create(brief, 24, 4)
  expect_rules(brief, made)
  expect brief.missing_from(made.wall) == []
}

test "two tiles beside a wall of 24 by 21 cost no edge" {
  set_time_limit(120s)
  brief = Brief {
    grid: Grid.tiled(25, 21, (x, y) => x < 24 or y < 2),
    edges: Edge.all,
    mold_limit: 4,
  }

  made = create(brief, 24, each(1, 2))
  expect_rules(brief, made)
  expect brief.missing_from(made.wall) == []
}

// Dashes fill each of these walls, so one mold is enough for each edge.
test "whatever sticks out of a wall, it shows an edge for each mold if dashes can fill it" {
  set_time_limit(120s)
  seed = each(0..16)
  var rng = random.new(seed)
  across = 2 * rng.between(11, 15)
  along = rng.between(19, 25)
  first = rng.below(along - 3)
  end = first + 2 * rng.between(1, 2)
  side = if rng.chance(0.5) { 0 } else { across }
  grid = if rng.chance(0.5) {
    Grid.tiled(across + 1, along, (x, y) => x != side or first <= y < end)
  } else {
    Grid.tiled(along, across + 1, (x, y) => y != side or first <= x < end)
  }

  edges: List<Edge> = if seed % 2 == 0 { [:stem] } else { [:stem, :stripe] }
  brief = Brief { grid, edges, mold_limit: edges.size }
  expect brief.missing_from(create(brief, 24, seed).wall) == []
}

test "a wall that's larger than the sample still has few repeats" {
  brief = Brief { grid: Grid { columns: 30, rows: 20 }, edges: [:stem], mold_limit: 8 }
  made = create(brief, 8, 1)
  expect_rules(brief, made)
  expect made.wall.repeats() <= 5
}

test "a border of 100 by 2 has at most 10 repeats" {
  set_time_limit(120s)
  brief = Brief { grid: Grid { columns: 100, rows: 2 }, edges: Edge.all, mold_limit: 8 }
  made = create(brief, 24, each(1..=20))
  expect_rules(brief, made)
  expect slow_repeats(made.wall) <= 10 and brief.missing_from(made.wall).is_empty()
}

test "a long, thin wall repeats at most a tenth of its patches, however it's shaped" {
  set_time_limit(120s)
  seed = each(0..4)
  var rng = random.new(seed)
  thickness = rng.between(2, 4)
  length = rng.between(100, 140) / (thickness - 1)
  grid = match each("low", "tall", "notched", "bent") {
    "low" => Grid { columns: length, rows: thickness }
    "tall" => Grid { columns: thickness, rows: length }
    "notched" => Grid.tiled(length, thickness, (x, y) => (x, y) != (0, 0))
    else => Grid.tiled(length, 25, (x, y) => x < thickness or y < thickness)
  }

  made = create(Brief { grid, edges: Edge.all, mold_limit: 8 }, 24, seed)
  expect 10 * slow_repeats(made.wall) <= made.wall.patches().size
}

test "with too few molds to avoid repeats, the layout with the fewest is chosen" {
  brief = Brief { grid: Grid { columns: 10, rows: 10 }, edges: [:stem], mold_limit: 2 }
  made = create(brief, 20, 1)
  expect_rules(brief, made)
  expect made.layouts.any(other => other.repeats() > made.wall.repeats())
}

test "one mold can only fill an odd wall with plain tiles" {
  brief = Brief { grid: Grid { columns: 3, rows: 3 }, edges: [:stem], mold_limit: 1 }
  expect create(brief, 1, 1).castings == [Casting { mold: tile.plain, quantity: 9 }]
}

test "a set that completes no layout gives way to the next, and only to the next" {
  brief = Brief { grid: Grid { columns: 3, rows: 5 }, edges: [:stem, :stripe], mold_limit: 2 }
  bends = tiles_of("ss..")   // Narrowing rules these out at once.
  dashes = tiles_of("s...")  // It takes a search to rule these out.
  stripes = tiles_of("d... d.d.")
  plain = tiles_of("....")
  var rng = random.new(each(0..5))

  made = from_first_workable(brief, [bends, dashes, stripes, plain], 3, edit rng)
    else panic("stripes fill it")
  expect_rules(brief, made)
  expect Set.of(made.castings.map(casting => casting.mold)) == Set.of(stripes)
  expect made.layouts.size == 3

  expect from_first_workable(brief, [bends, dashes, plain], 3, edit rng)?.castings
    == [Casting { mold: tile.plain, quantity: 15 }]
  expect from_first_workable(brief, [bends, dashes], 3, edit rng) is none
}

test "a set that's short of edges gives way, and comes back only if none does better" {
  brief = Brief { grid: Grid { columns: 4, rows: 1 }, edges: [:stem, :stripe], mold_limit: 3 }
  stems = tiles_of("s...")
  stripes = tiles_of("d...")
  both = tiles_of("s... s.d.")
  plain = tiles_of("....")
  var rng = random.new(each(0..5))

  expect from_first_workable(brief, [plain, stems, both, stripes], 24, edit rng)?.wall
    == wall_of(brief.grid, ".s.. .d.s .s.d ...s")
  expect from_first_workable(brief, [plain, stripes, stems, plain], 24, edit rng)?.wall
    == wall_of(brief.grid, ".d.. ...d .d.. ...d")
}

// On this wall the search gives up on every set that did well on a sample.
test "a wide wall with one or two molds isn't left plain" {
  grid = Grid { columns: 400, rows: 24 }
  brief = Brief { grid, edges: [:stem, :stripe], mold_limit: each(1, 2) }
  made = create(brief, 1, 2)
  expect is_sound(grid, made.wall.cells)
  expect Set.of(made.castings.map(casting => casting.mold))
    == Set.of(tiles_of(if brief.mold_limit == 1 { "ss.." } else { "s... ...." }))
}

// The first set that can fill this wall only does so with rings of one edge.
test "a wide wall with three molds isn't stamped out from one" {
  brief = Brief { grid: Grid { columns: 400, rows: 24 }, edges: Edge.all, mold_limit: 3 }
  made = create(brief, 2, 1)
  expect is_sound(brief.grid, made.wall.cells)
  expect made.castings.size > 1 and brief.missing_from(made.wall).size <= 2
}

test "fewer repeats beat more appeal, and appeal settles a tie" {
  brief = Brief { grid: Grid { columns: 5, rows: 2 }, edges: [:stem], mold_limit: 8 }
  loop_with_repeat = wall_of(brief.grid, ".ss. .s.s .s.s .s.s ..ss  ss.. .s.s .s.s .s.s s..s")
  dashes = wall_of(brief.grid, ".s.. ...s ..s. ..s. ....  .s.. ...s s... s... ....")
  loop_and_dash = wall_of(brief.grid, ".ss. .s.s .s.s ..ss ..s.  ss.. .s.s .s.s s..s s...")
  expect brief.appeal(loop_with_repeat) > brief.appeal(dashes)
  expect least_repetitive(brief, [loop_with_repeat, dashes]) == dashes
  expect least_repetitive(brief, [dashes, loop_and_dash, loop_with_repeat]) == loop_and_dash
}

test "a set that completes no layout fails with the reason" {
  var rng = random.new(1)
  small = Brief { grid: Grid { columns: 3, rows: 3 }, edges: [:stem], mold_limit: 8 }
  expect from_set(small, :upright, tiles_of("s..."), 2, edit rng) fails :impossible

  large = Brief { ..small, grid: Grid { columns: 15, rows: 15 } }
  expect from_set(large, :upright, tiles_of("s..."), 2, edit rng) fails :gave_up
}

test "a mold that the wall doesn't use isn't listed" {
  ring = wall_of(Grid { columns: 3, rows: 2 }, ".ss. ..ss ....  ss.. s..s ....")
  molds = tiles_of(".... s.s. ss..")
  expect castings_for(ring.tiles(), molds)
    == [Casting { mold: molds[2], quantity: 4 }, Casting { mold: molds[0], quantity: 2 }]
}
