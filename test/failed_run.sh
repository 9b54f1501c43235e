#!/bin/sh
# A run that fails partway leaves the earlier film, but not the earlier season's result.
set -eu

"$PROGRAM" > /dev/null
cp notebook/film.svg earlier.svg
if (trap '' XFSZ; ulimit -f 4000; "$PROGRAM" -n 12 --keeper Ada > /dev/null 2>&1); then exit 1; fi
grep -q Ada notebook/dawn-1.svg
test ! -e notebook/season.svg
cmp earlier.svg notebook/film.svg
