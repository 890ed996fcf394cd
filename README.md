# A few tiles, endless paths

`tiles` is for a ceramicist who can afford only a few molds, and wants a wall that doesn't look
stamped out. You choose what may cross a tile's edges, such as a stem or a double stripe. The program
designs a small set of tiles whose curves run on from one to the next, and lays your wall with as few
repeated patches as it can find. A patch is a square of two by two tiles.

You get one SVG sheet, which any web browser can open. It shows the wall, the molds and how many tiles
to cast from each. It also has a plan, with numbered columns and rows, that shows where each tile goes
and which way up. A tile may be set any of four ways up, but is never mirrored.

## Design a wall
Run these commands in the project's folder. The first builds the program with Stet, which can take a
few minutes. The second designs a wall of 12 by 8 tiles, from at most eight molds of stems and double
stripes, and saves the sheet in wall.svg.

```sh
stet release -o out/tiles
out/tiles --out wall.svg
```

You can choose the edge types, the most molds that you can afford, and the wall's size, which may be 1
to 1,000,000 tiles each way:

```sh
out/tiles ribbon beads --molds 6 --columns 20 --rows 10 --seed 4 --out wall.svg
```

The edge types are `stem`, `stripe` (a double stripe), `beads`, `ribbon` and `blank`, which is always
available. Another `--seed` gives another design, and more `--tries` give more layouts to choose from.
`--help` lists the options.

`--out` replaces a file that's already there, and without it the sheet is printed. A command that's
refused writes no sheet. A line that sums up the design goes to standard error, as do all messages.
With very few molds or tiles, an edge that you chose may not be on the wall. You still get the sheet
and exit code 0, and a warning names that edge.

## Leave room for windows, cabinets and sockets
Draw the wall in a text file, with one line for each row, top first. Write `#` for a tile and `.` for
an opening. These commands save a drawing in kitchen.txt, and then design that wall:

```sh
cat > kitchen.txt <<'END'
....######....##.#
##################
###..#########.###
END
out/tiles --shape kitchen.txt --out kitchen.svg
```

The drawing gives the wall's size, so leave out `--columns` and `--rows`. Its lines must be of one
length, with no other characters, and at least one tile in all. They end in LF or CRLF, and empty ones
at the end are ignored. Rows and columns with only openings still count in the wall's size and
numbering, but around the outside they change nothing else: you get the same molds and tiles as without
them. If `--out` is the drawing's file, by any path or link, the program says so, exits with 2 and
leaves the drawing alone.

Edges beside an opening are blank. So a tile that touches no other comes from the plain mold, which has
four blank edges and counts as one of your molds. Separate pieces of a wall share the molds and the
count of repeats. On the sheet, openings are empty gray areas.

## Lay a second wall from the same molds
Under each mold, the sheet gives its edges as pictured: top, right, bottom, left. To lay another wall
from molds that you already have, copy those words to `--use`, once for each mold:

```sh
out/tiles --use stem,stripe,blank,blank --use stem,blank,blank,blank \
  --use stripe,blank,blank,blank --columns 20 --rows 6 --out bathroom.svg
```

The program then selects no molds, and your edge types are those on your molds, so don't give any
others. `--shape`, `--tries` and `--seed` work as usual.

A mold that you give twice, even turned, counts once, and is pictured the way up that you first gave
it. Its mirror image may be another mold. One that the wall doesn't use is left off the sheet, so the
molds' numbers may differ from your first sheet's.

**If your molds complete no layout,** the wall is laid again with the plain mold as well, and a message
says `added the plain mold`. If there's still no layout, the program says so and exits with 1.

**`--molds` still applies.** It's 8 by default, and counts only the molds that the wall uses. If a wall
that's over it has a tile from the added plain mold, each of yours is left out in turn, as if you'd
named the rest and then the plain mold. That's tried even if your own molds are over the limit too. Of
those walls that are within the limit and aren't all plain, you get the one that lacks the fewest of
your edges, and then has the fewest repeats. On a tie, the mold that you gave later goes. A message
says `left out` and that mold's words.

If none of those walls will do, or the wall is over the limit with no tile from an added plain mold,
the program says how many molds it takes and exits with 1. Raise `--molds` to get that wall.

## What's proved
Stet proves these promises for every design that the program makes. They're about the design itself.
Reading your command line, drawing the sheet and wording the messages are only tested.

- **The tiles fit together.** Touching edges have the same type, and only blank edges face an opening
  or the outside. For a wall that was laid on its side (see the limits below), that's checked on every
  call, as it's turned back.
- **You never need more molds than you allowed.** With `--use`, that's checked on every call, and a
  wall with too many is refused.
- **The quantities are exact.** Each tile comes from exactly one listed mold, turned but not mirrored.
  Each mold's quantity is the number of its tiles on the wall, and is never 0.
- **You get only the edge types that you chose,** and blank.
- **The wall has your size and shape.** It has a tile for each `#` in your drawing and none for a `.`,
  and without a drawing it has no gaps. A drawing is found faulty just when its lines break the rules
  above. Splitting the file into lines is only tested.
- **You get the least repetitive layout that was completed.** Of those that your tries complete with
  the final set of molds, none has fewer repeated patches. Each patch is counted once, and a square
  with an opening isn't one. Another set of molds may have had fewer.
- **Each place is given the right mold and turn** to make the tile that was laid there, and an opening
  is given none. Drawing the picture and the plan from those is only tested.
- **Your drawing isn't overwritten.** A sheet is only saved to a file that the system has said is
  another one. That it knows the drawing by any path or link is only tested.

When the program selects the molds, it's also proved that no set that it tried on your whole wall shows
more of your edges, going by each set's least repetitive layout. If you allow two molds or more, it
tries its whole shortlist of sets before it gives you a wall with none of your edges. If you allow five
or more, it does so before it gives you a wall that lacks even one.

With `--use`, these are proved as well:
- **You never have to make a mold unawares.** Each listed mold is one that you named, standing a way up
  that you named it, or else it's the plain mold and you're told that it was added. A mold that was
  left out isn't listed.
- **A mold's four words are read as that very mold,** the same way up. That they match the picture
  above them is only tested.
- **Your own molds come first.** The plain mold is added only if none of your tries completed a layout
  without it. A mold is left out only if the wall is then over `--molds`, and you get the best such
  wall by edges and repeats, as described above.
- **Your molds are refused only for the reasons above,** and then no sheet is written. A refusal
  doesn't mean that no wall exists.

## What's only tested
The proofs don't say that a search succeeds, or that a wall looks good. These rest on tests:

- The sheet shows the design. test/read_sheet.py casts the molds as they're pictured and sets them by
  the plan, on walls of up to some 60,000 tiles. It checks that this keeps the rules, uses up the
  quantities and gives the wall in the picture. It also checks that just the openings are gray, and
  that the plan's numbers and the molds' words are right and can be read.
- Curves meet at every joint, since each edge is painted alike on all 165 possible molds. A mold that's
  named another way up has the same picture, turned.
- Without `--use`, a design is always found. With the default tries it has few repeats, and it isn't
  plain if you choose an edge and have two molds and two tiles that touch. Unless the wall is tiny, it
  isn't *short of edges*: it shows all of your edges, or one for each mold that you allow beyond the
  first.
- A notch, a lone tile or a strip doesn't dull the rest of the wall, and tiles that stick out cost no
  edge just by making the outline odd. A long, thin wall has few repeats, and empty margins never
  change your tiles.
- The search finds a layout whenever there is one, unless it gives up first. The tests compare it with
  trying everything, on small walls.
- With `--use`, a mold stands the way up that you first named it. A wall with a mold left out is the
  very one that you'd get by naming the rest, and ties go as described. Swapping `--columns` and
  `--rows` never decides whether there's a layout, or whether the plain mold is added.
- The options, messages, warnings and exit codes work as described.

## The limits of the search
The program doesn't try everything, so a better set of molds or a better layout may exist. A try gives
up after 200 dead ends, and one more for every two tiles. So it can miss a layout, most often on a
large wall.

- Repeats can't be avoided on a wall that has more patches than its molds can make. With the default
  molds and edges, they begin at some 500 tiles, or sooner on a narrow strip.
- With few molds on a wall that's hundreds of tiles wide, the search may give up on its best sets and
  fall back to a duller one. With one mold, a wall that has an odd side may be left plain.
- With `--use`, if every try gives up, as many are made again with the wall on its side, unless that's
  the same shape. The wall is then turned back. Swapping `--columns` and `--rows` may still change how
  many molds a wall uses, and so whether it's within `--molds`.
- `--use stem,stem,blank,blank -c 101 -r 101` finds no layout, though plain tiles would fill that wall.
  If giving up is why the plain mold is added or there's no layout, the message says `gave up`, and
  more `--tries` or another `--seed` may help. If it doesn't say so, a try has shown that your molds
  can't lay that wall by themselves.
- A wall of a few hundred tiles takes about a second. A million tiles took some 15 seconds and 800 MB,
  or over a minute with openings scattered all through them. Falling back to duller sets is slow: four
  edges and four molds took a minute at 500 by 500. Leaving out one of your molds takes as long as
  laying the wall once more for each of them.

## For the next programmer
SPEC.md is the owner's brief, and NOTES.md has the rules that must always hold and the finer points.
src/main.stet runs these steps:

1. It reads what's asked for (src/options.stet, src/drawing.stet, src/mold_names.stet) into a brief
   (src/brief.stet).
2. It makes a shortlist of sets of molds by laying samples of the wall, changing one mold at a time. It
   looks for a set that repeats little, leaves many choices and shows each chosen edge. The best comes
   first, and plain tiles come last (src/selection.stet). A small shape is its own sample. A larger one
   is sampled at its roomiest part, which is longer if the wall is thin. With openings, a set must also
   fill a miniature that has every piece, notch and strip (src/sample.stet). `--use` skips this step,
   and has no other set to go on to (src/shelf.stet).
3. It fills the wall by narrowing the choices and backtracking, and tries first the tile that makes
   the rarest patch (src/choices.stet, src/layout.stet). A wall can only hold tiles that fit
   (src/tile.stet, src/wall.stet).
4. It does that 24 times by default, and keeps the layout with the fewest repeats. If there's none, or
   it's short of edges, it goes on to the next set (src/design.stet). If even plain tiles failed, the
   program would stop with a panic and write no sheet.
5. It joins each mold's edges with curves, draws the sheet, and says what happened (src/curves.stet,
   src/glaze.stet, src/sheet.stet, src/messages.stet).

`stet prove --list-claims` lists the claims behind the promises. A change has to pass both of these
commands, and the second needs Python 3.10 or later:

```sh
stet prove --thorough
stet test --thorough --scripts
```
