# Notes

## Open questions
- Should a mold be left out if the wall would be over `--molds` even without counting the added plain
  one? The ticket speaks of the plain mold taking it over. For now it's tried whenever that wall has
  a plain tile, since going without one mold can leave others unused too.
- Should swapping `--columns` and `--rows` be able to decide whether a wall is within `--molds`? It
  never decides whether there's a layout, but the two walls may use different numbers of my molds. For
  now the one that's over is refused, as the ticket's rule for leaving a mold out asks.

## Rules that must always hold
1. Where two tiles touch, their edges are of the same type. Meeting at a corner isn't touching.
2. Only blank edges face an opening or the outside of the wall.
3. I never need more molds than I can afford, for all of the wall's pieces together. The plain mold
   counts as one.
4. Of the selected set's completed layouts, I get one with the fewest repeated two-by-two patches,
   counted over all of the pieces. A square with an opening in it isn't a patch.
5. If I cast the quantities on the sheet, I have exactly the tiles for the wall: no gap, none left
   over, and no mold made for nothing.
6. No edge type appears that I didn't choose, apart from blank. With `--use`, I choose those on my
   molds.
7. What's drawn is the wall that was laid, and its curves meet at every joint.
8. If I set the tiles by the plan, I get that same wall.
9. Tiles stand exactly where I drew them, in the picture and in the plan.
10. With `--use`, every tile comes from a mold that I named, or from the plain mold if I was told
    that it was added.
11. The words under a mold are its edges as pictured, and `--use` reads them as that same mold.
12. My drawing is never overwritten.
13. Empty margins never change which tiles I get, or how they're set.

## Other rules
- A tile may be set any of four ways up, but is never mirrored.
- A patch repeats if an earlier one has the same four tiles the same way up. So a turned copy isn't a
  repeat, and a patch that occurs three times counts as two.
- A tile's curves follow from its four edges, so no two molds have the same edges. A mold that's
  named another way up has the same picture turned, down to its leaves and petals.
- A repeat is decided by the four tiles alone. A shape that recurs on other tiles isn't one, though
  small closed rings count against a set.
- If layouts tie on repeats, the one that shows the chosen edges most evenly and fully, with the
  fewest loose ends and small rings, is chosen.
- The same options and drawing always give the same sheet.
- With `--use`, no set is selected and none gives way. The wall is laid on its side only if every
  upright try gives up, and then gets as many tries again. The plain mold is added only if none of
  those completes a layout, and never because the wall is short of edges or takes too many molds.
- Molds that the wall doesn't use don't count against `--molds`. That includes an added plain one, so
  a wall that's over the limit without using it is refused, and none of mine is left out.
- Once the plain mold is added, I get the sheet that I'd get by naming it last, and not naming any
  mold that was left out. An edge that goes with that mold is warned of as missing. I'm told that the
  plain mold was added, between the summary and any warnings, even if the wall then doesn't use it. If
  I named it myself, nothing is added or left out, and no layout means exit 1.
- The search is said to have given up unless a try showed that my molds can't lay the wall. Plain
  tiles fill any wall, so that's always said when there's no layout even with the plain mold.
- A `--use` value has no spaces or capitals. A bad one is reported before the drawing is read. Even
  `blank`, given the usual way, is refused with `--use`.
- A wall has enough edges if it shows every chosen type, or one for each allowed mold beyond the
  first. A set whose wall hasn't gives way, even to one with more repeats.
- If no layout is completed with the best set, or its least repetitive one hasn't enough edges, the
  next best is tried, of those that led the search at some point. Then comes a reserve of dashes among
  plain tiles (with one mold, rings), and last a wall of plain tiles. If no set's wall has enough
  edges, the first of those with the most is used.
- If a chosen edge type isn't on the wall, as can happen with very few molds or tiles, the sheet is
  still written, standard error says which is missing, and the exit code is 0.
- A notch, a lone tile or a narrow strip mustn't leave the rest of the wall dull. It may be left plain
  itself, and a lone tile may bring more repeats. Tiles that stick out of a wall mustn't cost me an
  edge just by making its outline odd.
- A long, thin wall does about as well whether I draw it or give its size. With four edges, a border of
  100 by 2 has at most 10 repeats for seeds 1 to 20, and takes no more than about a second.
- Molds are numbered from the most used to the least, and with `--use`, ties go in the order that I
  gave them. Quantities allow nothing for breakage.
- A summary line goes to standard error. A bad option or drawing exits with 2, and a drawing that
  can't be read or a sheet that can't be saved with 1. `--out` replaces a file that's already there,
  but a refusal leaves it as it was. An `--out` that's the drawing's file is reported before any fault
  in the drawing.
- In a drawing, a space, a byte-order mark and a CR with no LF after it are faults like any other
  character. An empty line before the last row is a line of length 0.
- A drawing without openings gives the very same sheet and summary as `--columns` and `--rows`.
- Where the plan's column or row numbers would crowd, they go from 1 in steps of 2, 5, 10, 20 and so
  on, as in 1, 6, 11.
- A side of the wall is 1 to 1,000,000 tiles, so that the cells can be counted. A wall that's too
  large for the machine's memory stops with that message, and exits with 102.
