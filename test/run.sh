#!/bin/sh
# Runs the built program, $PROGRAM, in an empty folder.
set -e

"$PROGRAM" --out saved.svg
"$PROGRAM" > printed.svg
cmp saved.svg printed.svg
grep -q '^<svg xmlns="http://www.w3.org/2000/svg"' saved.svg

code=0
"$PROGRAM" --molds 0 > refused.svg || code=$?
test "$code" = 2
test ! -s refused.svg
