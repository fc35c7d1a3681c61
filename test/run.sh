#!/bin/sh
# Runs the built program, $PROGRAM, on the example hillside.
set -eu

python3 "$(dirname "$0")/../example/make_hillside.py" .
"$PROGRAM" --slope slope.asc --depth depth.asc --soil soil.asc --area area.asc \
  --slides slides.asc --soil-table soils.csv --out out > report
grep -q 'which fits past slides better' report
