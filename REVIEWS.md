# Reviews

## 2027-01-08, at a0c0d33, after `--use` was added
No bug found. Four things that could hurt a user are listed below, for the owner to decide.

### What I tried
- Over 10,000 runs, each sheet read back by a checker of my own for joints, blank borders, quantities
  and the count of repeats. They took in the molds of real sheets on other walls, 1,500 random shelves,
  160 random kitchens, and stairs, discs, frames and a checkerboard. No sheet broke a rule.
- Bad `--use` values (empty, a spare comma, capitals, spaces, a newline, bytes that aren't UTF-8), and
  extreme seeds and mold counts. Each kind of `--use` refusal left `--out` as it was.
- A drawing that's empty, cut short, linked or piped, the program piped into itself, and output to a
  link, a folder and a full disk.
- Seven briefs against the build from before `--use`: the same molds, pictures, wall and summary.
- A million tiles as a square, a row and a column: at most 22 s and 840 MB. I also looked at a sheet
  with openings in a browser. Its words are legible, and match the pictures.

### For the owner to decide, worst first
1. **Should the default `--molds` refuse your own eight molds plus the plain one?** This is the open
   question in NOTES.md, and it comes up often. Give `--use` the eight molds of the default sheet, and
   draw the 20 by 6 bathroom with one socket, at column 6 of row 5. The ticket leads you to expect a
   sheet and `added the plain mold`. You get exit 1 and `the wall takes 9 molds, but --molds allows 8`,
   which doesn't say that the ninth is the plain one. With each seed's default molds, the same
   happened on 59 of my 160 kitchens, and for 9 of seeds 1 to 10 on the 36 by 10 kitchen of the
   `--shape` ticket. `--molds 9` gets round it.

2. **Should a small wall be refused when plain tiles would fill it?**

       tiles --use blank,blank,stem,stripe --use blank,stripe,stripe,stem -c 20 -r 6

   This exits with 1 and `no layout, even with the plain mold`, for seeds 1 to 20, and with 1,000
   tries. At 6 by 20 it gives a plain wall. It also happens to molds that the program designed: the
   eight from `stem stripe beads ribbon --seed 3` are refused at 60 by 25 for 9 of seeds 1 to 10. Yet
   they lay that wall by themselves with `--tries 500`, and 25 by 60 for all ten seeds. The ticket
   allows for no layout, but the message doesn't say that the search gave up or that more tries may
   help. README.md had warned only of large walls.

3. **Should you be told to make a plain mold that you don't need?**

       tiles --use stripe,stripe,blank,blank --use stripe,stem,stripe,blank \
         --use stripe,stripe,stem,stem --use stripe,stem,stripe,stem -c 40 -r 5

   These are the molds of `--molds 4 --seed 2`. The sheet has five molds, with `added the plain mold`.
   With `--seed 4` or `--tries 500` the four are enough, and at 5 by 40 all 24 tries succeed. That keeps
   the rule in NOTES.md, but costs a mold, and nothing in the message suggests trying again.

4. **Should `--out` be allowed to replace the drawing?** `--shape k.txt --out k.txt` exits with 0, and
   the SVG takes the drawing's place without a warning. So it does if `--out` is a link to the drawing.
   NOTES.md says that `--out` replaces a file that's there, and makes no exception.

## 2027-01-08, at 0d1721a, a second look, mostly at the selection of molds
No bug found. There are three more things for the owner to decide.

### What I tried
- Over 7,000 runs, compared by repeats, missing edges and time. I didn't check their joints again.
  They took in 900 walls with and without a notch, lone tile, strip, stair or empty margin, and 1 to
  165 molds. With the default options no such feature dulled a wall, and the kitchen of the `--shape`
  ticket had at most 2 repeats for seeds 1 to 150.
- Gables, stairs, discs, arches and a facade, of 3,000 to 10,000 tiles, with 1 to 8 molds: each took at
  most 1.2 s. A million tries at 12 by 8 took 31 s and 1.3 GB.
- The largest wall, and one of 100,000 each way, exit with 102 at once, as NOTES.md says. I stopped one
  of 10,000 each way at 5 GB, so I haven't seen memory run out gradually.
- `--out` to a FIFO, a device, a dangling link and odd names, and four runs saving to one file at once,
  which left one whole sheet. Repeated options, and odd spellings of numbers and edges.
- Sheets with 99 molds and with 150 columns, in a browser. Both need zooming, and nothing is cut off.

### For the owner to decide, worst first
1. **Should a column of openings at the side cost you an edge?**

       python3 -c "print(('#'*24+'.\n')*21)" > margin.txt
       tiles stem stripe beads ribbon --molds 4 --shape margin.txt

   These are the same 504 tiles as `-c 24 -r 21`, which shows all four edges for seeds 1 to 10. The
   drawing lacks one for all ten seeds, and 2,000 tries don't help. It says `the wall has no stem. More
   molds or a larger wall may make room`, though there is room: the rectangle's four molds lay it with
   `--use`. The same happens with two edges and two molds, and with three of each. With
   `stem --molds 1` the whole wall is plain. For one to three molds I also put two tiles at the top of
   that column, with the same result. I don't count it as a bug, since you're warned, NOTES.md asks
   only for an edge for each mold beyond the first, and you've allowed one mold to leave a wall plain.

2. **Should a border have two thirds of its patches repeated, with a mold to spare?**

       tiles stem stripe beads ribbon -c 100 -r 2

   This gives 66 repeats of 99, from seven molds, and still 66 with 2,000 tries. `--molds 4` gives 34,
   and `--seed 4` gives 3. At 60 by 2 it's 29 of 59, and none with `--seed 4`. README.md says that a
   better set may exist and that strips repeat sooner, but not that the seed can matter this much.

3. **How many more repeats may a lone tile bring?**

       python3 -c "print(('#'*40+'..\n')*23+'#'*40+'.#')" > lone.txt
       tiles stem --molds 4 --shape lone.txt

   For seeds 1 to 10 this has 171 to 186 repeats of 897, where the 40 by 24 by itself has 15 to 22. The
   plain mold accounts for little of that. It and `stem,blank,blank,blank`, `stem,stem,blank,blank` and
   `stem,stem,stem,blank` lay the drawing with 35 to 42. NOTES.md says that a lone tile mustn't leave
   the rest dull. The wall has long, varied paths and no flowers, and didn't look dull to me, but if
   you judge that by repeats, it breaks the rule.
