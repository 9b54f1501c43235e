#!/bin/sh
# A keeper's name can be nearly as long as an argument can be.
set -eu

"$PROGRAM" -n 1 --every 270 --keeper "$(python3 -c 'print("ab cd " * 20000)')" > /dev/null
