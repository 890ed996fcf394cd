# A few tiles, endless paths

`tiles` designs a small set of edge-matched decorative tiles, and lays a wall with them that doesn't
look stamped out. It writes one SVG sheet with the wall, the molds, how many tiles to cast from each,
and a plan, with numbered columns and rows, that shows where each tile goes and which way up.

    stet release -o out/tiles    # builds it

    out/tiles --out wall.svg     # eight molds of stems and double stripes, on a wall of 12 by 8
    out/tiles ribbon beads --molds 6 --columns 20 --rows 10 --seed 4 > wall.svg

The edge types are `stem`, `stripe` (a double stripe), `beads`, `ribbon` and `blank`, which is always
available. Another `--seed` gives another design, and more `--tries` give more layouts to choose from.
`--help` lists the options. A kitchen wall takes about a second. A million tiles took some 15 seconds
and 800 MB, or over a minute with openings scattered all through them.

Each side of the wall may be 1 to 1,000,000 tiles. `--out` replaces a file that's already there, but a
command that's refused writes nothing. A line that sums up the design goes to standard error. With very
few molds or tiles, an edge that you chose may not be on the wall. You still get the sheet and exit
code 0, and a warning names that edge.

## Windows, cabinets and sockets
Draw the wall in a text file, with one line for each row, top first. `#` is a tile and `.` is an
opening:

    ....######....##.#
    ##################
    ###..#########.###

    out/tiles --shape kitchen.txt --out wall.svg

The drawing gives the wall's size, up to 1,000,000 each way, so leave out `--columns` and `--rows`.
Rows and columns with only openings still count in its size and numbering, but around the outside they
change nothing else: you get the same molds and tiles as without them. The lines must be of one
length, with no other characters, and at least one tile in all. They end in LF or CRLF, and empty ones
at the end are ignored. If `--out` is the drawing's file, by any path or link, it says so, exits with 2
and leaves the drawing alone.

Edges beside an opening are blank, so a tile that touches no other is plain, which takes one of your
molds. Separate pieces share the molds and the count of repeats. On the sheet, openings are empty
gray areas, and the plan's column and row numbers count them.

## A second wall from the same molds
Under each mold, the sheet gives its edges as pictured: top, right, bottom, left. To lay another wall
from molds that you already have, copy those words to `--use`, once for each mold:

    out/tiles --use stem,stripe,blank,blank --use stem,blank,blank,blank \
      --use stripe,blank,blank,blank --columns 20 --rows 6 --out bathroom.svg

No set is selected then, and your edge types are those on your molds, so don't give any others.
`--shape`, `--tries` and `--seed` work as usual.
- A mold that's given twice, even turned, counts once, and is pictured the way up that you first gave
  it. Its mirror image may be another mold. One that the wall doesn't use is left off the sheet, so
  the molds' numbers may differ from your first sheet's.
- If the search gives up on the wall as it stands, it's laid on its side and turned back. So swapping
  `--columns` and `--rows` never decides whether there's a layout, or whether the plain mold is added.
  It may change how many molds the wall uses, and so whether it's within `--molds`.
- If your molds complete no layout, the wall is laid again with the plain mold as well, and standard
  error says `added the plain mold`. If there's still no layout, it says so and exits with 1.
- The search has a limit: a try gives up after 200 dead ends, and one more for every two tiles. So it
  can miss a layout that exists, most often on a large wall. `--use stem,stem,blank,blank -c 101 -r 101`
  finds none, though plain tiles would fill it. If that's why the plain mold is added or there's no
  layout, the message says `gave up`, and more `--tries` or another `--seed` may help. If it doesn't
  say so, your molds can't lay that wall by themselves.
- `--molds` still applies, is 8 by default, and counts only the molds that the wall uses. If a wall
  that's over it has a tile from the added plain mold, even if your own molds are over it too, each
  of yours is left out in turn, as if you'd named the rest and then the plain mold. Of those walls that
  are within the limit and aren't all plain, you get the one that lacks the fewest of your edges, and
  then has the fewest repeats. On a tie, the mold that you gave later goes. Standard error says
  `left out` and that mold's words. It takes as long as laying the wall once more for each mold.
- If there's no such wall, or no tile is from an added plain mold, it says how many molds the wall takes
  and exits with 1. Raise `--molds` to get that wall.

## How it works
1. It selects molds by laying samples of the wall, changing one mold at a time. It looks for a set
   that repeats little, leaves many choices and shows each chosen edge (src/selection.stet). A small
   shape is its own sample. A larger one is sampled at its roomiest part, which is longer if the wall
   is thin. With openings, a set must also fill a miniature that has every piece, notch and strip
   (src/sample.stet). `--use` skips this step, and has no other set to go on to (src/shelf.stet).
2. It fills the wall by narrowing the choices and backtracking, and tries first the tile that makes
   the rarest patch (src/choices.stet, src/layout.stet).
3. It does that 24 times, and keeps the layout with the fewest repeats. If that's short of your
   edges, it goes on to the next best set (src/design.stet).
4. It joins each mold's edges with curves, and draws the sheet (src/curves.stet, src/glaze.stet,
   src/sheet.stet).

Both searches are heuristics, so a better set or layout may exist. Repeats can't be avoided on a wall
that has more patches than its molds can make. With the default molds and edges, they begin at some
500 tiles, or sooner on a narrow strip. With few molds on a wall that's hundreds of tiles wide, the
search may give up on its best sets and fall back to a duller one. That's slow: four edges and four
molds took a minute at 500 by 500. With one mold, a wall that has an odd side may be left plain.

## What's proved
For every design that the program makes, with the options that it read:
- The wall has the size that you asked for. With a drawing, it has a tile for each `#` in the lines
  and none for a `.`, and without one it has no gaps. A drawing is refused just when its lines break
  the rules above, and then no sheet is written. Splitting the file into lines is only tested.
- A sheet is only saved to a file that the system has said isn't the drawing's. That it knows the
  drawing by any path or link is only tested.
- Touching edges have the same type, and only blank edges face an opening or the outside. For a wall
  that was laid on its side, that's checked on every call, as it's turned back.
- There are no more molds than you allowed, and no edge types but yours and blank. With `--use`, the
  number of molds is checked on every call, and a wall with too many is refused.
- Each tile comes from exactly one listed mold, turned but not mirrored. Each mold's quantity is the
  number of its tiles on the wall, and is never 0.
- Of the layouts that your tries complete with the selected set, or your own, none has fewer repeated
  patches than the chosen one. Each square of four tiles is counted once, and none with an opening. A
  sample, or another set's layout, may have had fewer repeats.
- Each tile is given its own place, and a mold number and a turn that make that very tile. An opening
  is given no tile. Drawing the picture and the plan from those is only tested.
- An edge of yours, other than blank, counts as missing just when no tile has it. The warning about it
  is only tested.
- `--use` reads a mold's four words as that very mold, the same way up. That they match the picture
  above them is only tested.

Without `--use`:
- Sets of molds are tried from a shortlist. It starts with the one that scored best on the samples, if
  that beat plain tiles, and ends with plain tiles. A set is passed over only if none of your tries
  completes a layout with it, or its wall lacks one of your edges.
- Each set is judged by its least repetitive wall. Of those, none has more of your edges than the one
  that you get.
- The whole shortlist is tried before you get a wall that's short of edges. That means one that shows
  neither all of your edges, nor one for each mold that you allow beyond the first. This is proved if
  you allow two molds, or five or more. With three or four, it's proved for a plain wall, and otherwise
  only tested.

With `--use`:
- Every listed mold is one that you named, or else it's the plain mold and you're told that it was
  added. It stands a way up that you named it, and isn't one that was left out. That it's the first
  way up is only tested.
- Your tries are made with all of your molds. If they all give up, they're made again with the wall on
  its side, unless that's the same shape. The plain mold is added only if none completed a layout.
- If that wall is within `--molds`, it's the one that you get. If it's over and has an added plain
  mold, each of yours is left out in turn. Of those walls that are within the limit and aren't all
  plain, none has more of your edges than yours, or as many with fewer repeats. The tie, and that it's
  the very wall that you'd get by naming the rest, are only tested.
- Your molds are refused only if no try completes a layout even with the plain mold, or the chosen
  layout takes more molds than you allowed and there's no such wall with one left out. Then no sheet is
  written. A refusal doesn't mean that no wall exists.

## What's only tested
The proofs don't say that a search succeeds, or that a score is a good one, and they stop before the
sheet's text is written. These rest on tests:
- That the search finds a layout whenever there is one, unless it gives up first. It's compared with
  trying everything, on small walls. That you're told when it gave up.
- That swapping `--columns` and `--rows` never decides whether your molds get a layout or the plain
  mold, and that empty margins never change your tiles.
- That without `--use` a design is always found, and is any good. With the default tries it has few
  repeats, isn't short of edges unless the wall is tiny, and isn't plain if you choose an edge and
  have two molds and two tiles that touch. If even plain tiles failed, the program would stop with a
  panic and write no sheet.
- That the molds suit the whole shape, so that a notch, a lone tile or a strip doesn't dull the rest,
  tiles that stick out cost no edge just by making the outline odd, and a long, thin wall has few
  repeats.
- That the command line is read, and the sheet and the messages are written, as described.
- That each edge is painted alike on all 165 possible molds, so that curves meet at every joint, and
  that a mold that's named another way up has the same picture, turned.
- That the SVG shows the design. test/read_sheet.py, which needs Python 3.10, casts the molds as
  they're pictured and sets them by the plan, on walls of up to 60,000 tiles. It checks that this
  keeps the rules, uses up the quantities and gives the wall in the picture, and that all of it is on
  the page. It also checks that just the openings are gray, where the plan's numbers stand, and that
  the words under each mold are its edges and are clear of all else. It lays second walls from them.
