# Notes

## Open questions
- **May a tile be turned?** SPEC.md doesn't say. Here it may be set any of four ways up, since that's
  what lets eight molds go a long way. It's never mirrored, which would take another mold.
- **Is a turned copy of a patch a repeat?** Here it isn't. A patch repeats if an earlier one has the
  same four tiles the same way up, so a patch that occurs three times counts as two repeats.
- **Which layouts compete?** Here, those of the whole wall with the set that was selected. Walls that
  were laid to compare one set with another don't.

## Rules that must always hold
1. Where two tiles touch, their edges are of the same type.
2. Only blank edges face the outside of the wall.
3. I never need more molds than I can afford.
4. Of the completed layouts, I get one with the fewest repeated two-by-two patches.
5. If I cast the quantities on the sheet, I have exactly the tiles for the wall: no gap, none left
   over, and no mold made for nothing.
6. No edge type appears that I didn't choose, apart from blank.
7. What's drawn is the wall that was laid, and its curves meet at every joint.
