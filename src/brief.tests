import ./helpers { wall_of }

const square = Brief { grid: Grid { columns: 2, rows: 2 }, edges: [:stem, :stripe], mold_limit: 8 }

test "a wall with every chosen edge is preferred, and then one without loose ends" {
  ring = wall_of(square.grid, ".ss. ..ss ss.. s..s")
  dashes = wall_of(square.grid, ".s.. ...s .d.. ...d")
  expect square.missing_from(ring) == [:stripe]
  expect square.appeal(dashes) > square.appeal(ring)

  // Both of these have six joints of stem, and no small ring.
  stems_only = Brief { ..square, grid: Grid { columns: 4, rows: 2 }, edges: [:stem] }
  circuit = wall_of(stems_only.grid, ".ss. .s.s ..ss ....  ss.. .s.s s..s ....")
  hook = wall_of(stems_only.grid, ".ss. .s.s .s.s ...s  ss.. .s.s ...s ....")
  expect stems_only.appeal(circuit) > stems_only.appeal(hook)
}

test "a small ring is one type of edge on all four joints of a patch" {
  expect is_ring(wall_of(square.grid, ".ss. ..ss ss.. s..s").patches()[0])
  expect not is_ring(wall_of(square.grid, ".ss. ..ds ss.. d..s").patches()[0])
  expect not is_ring([tile.plain; 4])
}
