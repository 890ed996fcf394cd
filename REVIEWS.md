# Reviews

## 2027-01-08, at a0c0d33, after `--use` was added
No bug found. Four things that could hurt a user are listed below, for the owner to decide.

### What I tried
- Over 10,000 runs, each sheet read back by a checker of my own for joints, blank borders, quantities
  and the count of repeats. They took in the molds of real sheets on other walls, 1,500 random shelves,
  160 random kitchens, and stairs, discs, frames and a checkerboard. No sheet broke a rule.
- Bad `--use` values (empty, a spare comma, capitals, spaces, a newline, bytes that aren't UTF-8), and
  extreme seeds and mold counts. Each kind of `--use` refusal left `--out` as it was.
- A drawing that's empty, cut short, linked or piped, the program piped into itself, and output to a
  link, a folder and a full disk.
- Seven briefs against the build from before `--use`: the same molds, pictures, wall and summary.
- A million tiles as a square, a row and a column: at most 22 s and 840 MB. I also looked at a sheet
  with openings in a browser. Its words are legible, and match the pictures.

### For the owner to decide, worst first
1. **Should the default `--molds` refuse your own eight molds plus the plain one?** This is the open
   question in NOTES.md, and it comes up often. Give `--use` the eight molds of the default sheet, and
   draw the 20 by 6 bathroom with one socket, at column 6 of row 5. The ticket leads you to expect a
   sheet and `added the plain mold`. You get exit 1 and `the wall takes 9 molds, but --molds allows 8`,
   which doesn't say that the ninth is the plain one. With each seed's default molds, the same
   happened on 59 of my 160 kitchens, and for 9 of seeds 1 to 10 on the 36 by 10 kitchen of the
   `--shape` ticket. `--molds 9` gets round it.

2. **Should a small wall be refused when plain tiles would fill it?**

       tiles --use blank,blank,stem,stripe --use blank,stripe,stripe,stem -c 20 -r 6

   This exits with 1 and `no layout, even with the plain mold`, for seeds 1 to 20, and with 1,000
   tries. At 6 by 20 it gives a plain wall. It also happens to molds that the program designed: the
   eight from `stem stripe beads ribbon --seed 3` are refused at 60 by 25 for 9 of seeds 1 to 10. Yet
   they lay that wall by themselves with `--tries 500`, and 25 by 60 for all ten seeds. The ticket
   allows for no layout, but the message doesn't say that the search gave up or that more tries may
   help. README.md had warned only of large walls.

3. **Should you be told to make a plain mold that you don't need?**

       tiles --use stripe,stripe,blank,blank --use stripe,stem,stripe,blank \
         --use stripe,stripe,stem,stem --use stripe,stem,stripe,stem -c 40 -r 5

   These are the molds of `--molds 4 --seed 2`. The sheet has five molds, with `added the plain mold`.
   With `--seed 4` or `--tries 500` the four are enough, and at 5 by 40 all 24 tries succeed. That keeps
   the rule in NOTES.md, but costs a mold, and nothing in the message suggests trying again.

4. **Should `--out` be allowed to replace the drawing?** `--shape k.txt --out k.txt` exits with 0, and
   the SVG takes the drawing's place without a warning. So it does if `--out` is a link to the drawing.
   NOTES.md says that `--out` replaces a file that's there, and makes no exception.
