#!/bin/sh
# The first line of each file in seasons/ is a command's arguments, and the rest is all that it prints.
set -eu

for season in "$(dirname "$0")"/seasons/*.txt; do
  "$PROGRAM" $(head -n 1 "$season") > printed
  tail -n +2 "$season" | diff - printed
done
