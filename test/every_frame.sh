#!/bin/sh
# --every 1 saves all of a night's frames, and all of the closing page's.
set -eu

"$PROGRAM" -n 1 --every 1 > /dev/null
test "$(ls notebook/frames | wc -l)" = $((270 + 150))
cmp notebook/season.svg notebook/frames/frame-02-149.svg
