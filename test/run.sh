#!/bin/sh
# Runs the built program, $PROGRAM, in an empty folder.
set -eu

"$PROGRAM" > first
"$PROGRAM" > second
cmp first second
test "$(grep -c '^Night' first)" = 4
