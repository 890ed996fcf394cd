# A few tiles, endless paths

`tiles` designs a small set of edge-matched decorative tiles, and lays a wall with them that doesn't
look stamped out. It writes one SVG sheet with the wall, the molds, how many tiles to cast from each,
and a plan that shows where each tile goes and which way up.

    stet release -o out/tiles    # builds it

    out/tiles --out wall.svg     # eight molds of stems and double stripes, on a wall of 12 by 8
    out/tiles ribbon beads --molds 6 --columns 20 --rows 10 --seed 4 > wall.svg

The edge types are `stem`, `stripe` (a double stripe), `beads`, `ribbon` and `blank`, which is always
available. Another `--seed` gives another design, and more `--tries` give more layouts to choose from.
`--help` lists the options. A kitchen wall takes about a second. A million tiles took 23 seconds and
700 MB.

## How it works
1. It selects molds by laying samples of the wall, changing one mold at a time. It looks for a set
   that repeats little, leaves many choices and shows each chosen edge (src/selection.stet).
2. It fills the wall by narrowing the choices and backtracking, and tries first the tile that makes
   the rarest patch (src/choices.stet, src/layout.stet).
3. It does that 24 times, and keeps the layout with the fewest repeats (src/design.stet).
4. It joins each mold's edges with curves, and draws the sheet (src/curves.stet, src/glaze.stet,
   src/sheet.stet).

Both searches are heuristics, so a better set or layout may exist. Repeats can't be avoided on a wall
that has more patches than its molds can make. With the default molds and edges, they begin at some
500 tiles.

## What's proved
For every design that the program makes:
- The wall has the size that you asked for, and no gaps.
- Touching edges have the same type, and only blank edges face the outside.
- There are no more molds than you allowed, and no edge types but yours and blank.
- Each tile comes from exactly one listed mold, turned but not mirrored. Each mold's quantity is the
  number of its tiles on the wall, and is never 0.
- No layout that was kept for comparison has fewer repeated patches than the one that's chosen.

## What's only tested
- That every completed layout is kept for comparison, and that a wall's patches are listed correctly.
- That the search finds a layout whenever there is one, unless it gives up first. It's compared with
  trying everything, on small walls.
- That a design is always found, and is any good: it shows the chosen edges, and has few repeats.
- That the options reach the design, and that the sheet shows the design, with curves that meet at
  every joint. test/read_sheet.py, which needs Python 3, checks the rules again from the SVG alone.
