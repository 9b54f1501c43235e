#!/bin/sh
# The first line of each file in seasons/ is a command's arguments, quoted as in a shell. The rest is
# all that it prints.
set -eu

for season in "$(dirname "$0")"/seasons/*.txt; do
  eval "set -- $(head -n 1 "$season")"
  "$PROGRAM" "$@" > printed
  tail -n +2 "$season" | diff - printed
done
