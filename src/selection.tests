import ./tile { Edge }
import ./wall { Grid }

test "every listed set is affordable and has only the chosen edges" {
  grid = Grid { columns: 4, rows: 3 }
  brief = Brief { grid, edges: [:stem, :stripe], mold_limit: each(1, 2, 8, 1000) }
  var rng = random.new(1)
  sets = shortlist(brief, edit rng)
  expect sets.size > 2 and sets[sets.size - 1] == [tile.plain]
  for molds in sets {
    expect 1 <= molds.size <= brief.mold_limit
    expect molds.all(mold => mold.count_of(:beads) == 0 and mold.count_of(:ribbon) == 0)
  }
}

test "the first set fills the wall and shows each chosen edge" {
  brief = Brief { grid: Grid { columns: 7, rows: 5 }, edges: [:stem, :stripe], mold_limit: 8 }
  var rng = random.new(1)
  molds = shortlist(brief, edit rng)[0]
  laid = layout.lay(brief.grid, molds, 10_000, edit rng)
  expect brief.missing_from(laid.wall).is_empty()
}

test "the first set suits a lone tile or a strip that's far from where it was scored" {
  set_time_limit(120s)
  length = each(1, 19)
  grid = Grid.tiled(42, 22, (x, y) => (x < 40 and y < 20) or (y == 21 and x >= 42 - length))
  brief = Brief { grid, edges: [:stem, :stripe], mold_limit: each(4, 8) }
  var rng = random.new(1)
  molds = shortlist(brief, edit rng)[0]
  laid = layout.lay(grid, molds, 10_000, edit rng)
  expect brief.missing_from(laid.wall).is_empty()
}

test "the reserve lays a wide wall without a dead end, and shows an edge for each spare mold" {
  grid = each(Grid { columns: 61, rows: 7 }, Grid { columns: 1, rows: 99 })
  brief = Brief { grid, edges: Edge.all, mold_limit: each(2, 3, 4, 5, Int.max_value()) }
  var rng = random.new(1)
  laid = layout.lay(grid, reserve(brief), 0, edit rng)
  expect brief.missing_from(laid.wall).size == max(5 - brief.mold_limit, 0)
}
