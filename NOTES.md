# Notes

## Open questions
- **May a tile be turned?** SPEC.md doesn't say. Here it may be set any of four ways up, since that's
  what lets eight molds go a long way. It's never mirrored, which would take another mold.
- **Is a turned copy of a patch a repeat?** Here it isn't. A patch repeats if an earlier one has the
  same four tiles the same way up, so a patch that occurs three times counts as two repeats.
- **Which layouts compete?** Here, those of the whole wall with the set that was selected. Walls that
  were laid to compare one set with another don't, though up to 21 by 21 those samples are whole
  walls too. It matters with few molds: `--molds 3` gives 7 repeats, where that set's sample has 4, and
  a sample with a lower score has both edges and none.
- **Which matters more, a chosen edge or a few repeats?** Here repeats decide among a set's layouts,
  but a set whose wall is short of edges gives way, even to one with more repeats.
- **Must one mold give a pattern wherever it can?** Here the search may give up on a long wall with
  one odd side, and leave it plain with a warning. `--molds 1` does that at 400 by 5, though dashes
  would fill it, and not at 5 by 400.
- **How long may a fall back take?** Here only a short list of sets is tried on the whole wall. Trying
  every set that was scored shows more edges on wide walls with few molds, but takes minutes.

## Rules that must always hold
1. Where two tiles touch, their edges are of the same type.
2. Only blank edges face the outside of the wall.
3. I never need more molds than I can afford.
4. Of the completed layouts, I get one with the fewest repeated two-by-two patches.
5. If I cast the quantities on the sheet, I have exactly the tiles for the wall: no gap, none left
   over, and no mold made for nothing.
6. No edge type appears that I didn't choose, apart from blank.
7. What's drawn is the wall that was laid, and its curves meet at every joint.
8. If I set the tiles by the plan, I get that same wall.

## Other rules
- A tile's curves follow from its four edges, so no two molds have the same edges.
- A repeat is decided by the four tiles alone. A shape that recurs on other tiles isn't one, though
  small closed rings count against a set.
- If layouts tie on repeats, the one that shows the chosen edges most evenly and fully, with the
  fewest loose ends and small rings, is chosen.
- The same options always give the same sheet.
- A wall has enough edges if it shows every chosen type, or one for each allowed mold beyond the
  first.
- If no layout is completed with the best set, or its least repetitive one hasn't enough edges, the
  next best is tried, of those that led the search at some point. Then comes a reserve of dashes among
  plain tiles (with one mold, rings), and last a wall of plain tiles. If no set's wall has enough
  edges, the first of those with the most is used.
- If a chosen edge type isn't on the wall, as can happen with very few molds or tiles, the sheet is
  still written, standard error says which is missing, and the exit code is 0.
- Molds are numbered from the most used to the least. Quantities allow nothing for breakage.
- A summary line goes to standard error. A bad option exits with 2, and a sheet that can't be saved
  with 1. `--out` replaces a file that's already there.
- A side of the wall is 1 to 1,000,000 tiles, so that the cells can be counted. A wall that's too
  large for the machine's memory stops with that message, and exits with 102.
