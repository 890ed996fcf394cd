# Notes

## Rules that must always hold
1. Where two tiles touch, their edges are of the same type. Meeting at a corner isn't touching.
2. Only blank edges face an opening or the outside of the wall.
3. I never need more molds than I can afford, for all of the wall's pieces together. The plain mold
   counts as one.
4. Of the selected set's completed layouts, I get one with the fewest repeated two-by-two patches,
   counted over all of the pieces. A square with an opening in it isn't a patch.
5. If I cast the quantities on the sheet, I have exactly the tiles for the wall: no gap, none left
   over, and no mold made for nothing.
6. No edge type appears that I didn't choose, apart from blank. With `--use`, I choose those on my
   molds.
7. What's drawn is the wall that was laid, and its curves meet at every joint.
8. If I set the tiles by the plan, I get that same wall.
9. Tiles stand exactly where I drew them, in the picture and in the plan.
10. With `--use`, every tile comes from a mold that I named, or from the plain mold if I was told
    that it was added.
11. The words under a mold are its edges as pictured, and `--use` reads them as that same mold.
12. My drawing is never overwritten.
13. Empty margins never change which tiles I get, or how they're set.

## Other rules
- The same options and drawing always give the same sheet. A drawing without openings gives the very
  same sheet and summary as `--columns` and `--rows`.
- A tile's curves follow from its four edges, so no two molds have the same edges.
- A patch repeats if an earlier one has the same four tiles the same way up. So a turned copy isn't a
  repeat, nor is a shape that recurs on other tiles, and a patch that occurs three times counts as two.
- If layouts tie on repeats, the one that shows the chosen edges most evenly and fully, with the
  fewest loose ends and small closed rings, is chosen. The same things count when a set is scored.
- A set that completes no layout, or whose wall is short of edges, gives way even to one with more
  repeats. The next best is tried, of those that led the search at some point, then a reserve of dashes
  among plain tiles (with one mold, rings), and last a wall of plain tiles. If every wall is short of
  edges, I get the first of those with the most.
- A notch, a lone tile or a narrow strip may be left plain itself, and a lone tile may bring more
  repeats to the rest of the wall.
- A long, thin wall does about as well whether I draw it or give its size. With four edges, a border of
  100 by 2 has at most 10 repeats for seeds 1 to 20, and takes no more than about a second.
- The plain mold is never added because a wall is short of edges or takes too many molds. Once it's
  added, I get the sheet that I'd get by naming it last, and I'm told between the summary and any
  warnings, even if the wall then doesn't use it. An edge that goes with a mold that's left out for it
  is warned of as missing. If I named it myself, nothing is added or left out. Either way, having no
  layout with it means exit 1, and the search is said to have given up, since plain tiles fill any wall.
- A `--use` value has no spaces or capitals. Even `blank`, given the usual way, is refused with `--use`.
- In a drawing, a space, a byte-order mark and a CR with no LF after it are faults like any other
  character. An empty line before the last row is a line of length 0.
- A bad option or drawing exits with 2, and a drawing that can't be read or a sheet that can't be saved
  with 1. A bad `--use` value is reported first, then an `--out` that's the drawing's file, and only
  then is the drawing read.
- A wall that's too large for the machine's memory stops with that message, and exits with 102.
- Molds are numbered from the most used to the least, and with `--use`, ties go in the order that I
  gave them. Quantities allow nothing for breakage.
- Where the plan's column or row numbers would crowd, they go from 1 in steps of 2, 5, 10, 20 and so
  on, as in 1, 6, 11.
