#!/bin/sh
# The same command makes the same notebook, which has four nights by default.
set -eu

"$PROGRAM" > printed
"$PROGRAM" again > /dev/null
diff -r notebook again
test "$(grep -c '^Night' printed)" = 4
