#!/bin/sh
# Runs the built program, $PROGRAM, in an empty folder.
set -e

"$PROGRAM" --out saved.svg
"$PROGRAM" > printed.svg
cmp saved.svg printed.svg
grep -q '^<svg xmlns="http://www.w3.org/2000/svg"' saved.svg

code=0
"$PROGRAM" --molds 0 > refused.svg || code=$?
test "$code" = 2
test ! -s refused.svg

# No two names for the drawing get it replaced, but a copy of it is just another file.
mkdir folder
printf '##.#\n##..\n' > folder/k.txt
cp folder/k.txt copy.txt
ln folder/k.txt hard
ln -s folder/k.txt soft
ln -s soft softer
ln -s folder linked
set -- folder/k.txt "$PWD/folder/k.txt" folder/../folder//k.txt linked/k.txt hard soft softer
for shape in "$@" /dev/stdin; do
  for out in "$@"; do
    code=0
    "$PROGRAM" --shape "$shape" --out "$out" < folder/k.txt 2> said.txt || code=$?
    test "$code" = 2
    grep -q -e --out said.txt
    cmp "$out" copy.txt
  done
done

"$PROGRAM" --shape folder/k.txt --out copy.txt
grep -q '^<svg' copy.txt
