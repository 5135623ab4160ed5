#!/bin/sh
# Paints the example at the largest size, with the built program that PROGRAM names.
set -e

example=$(dirname "$0")/../example
maps=$(mktemp -d)
trap 'rm -r "$maps"' EXIT

"$PROGRAM" "$example/winds.csv" --coast "$example/coast.geojson" --voyages "$example/voyages.csv" \
  -o "$maps" --size 8000 > "$maps/summary"
grep -q '^1-north-east-monsoon.svg: .* 1 whirl$' "$maps/summary"
grep -q '^reversal.svg: 70.1% reversing' "$maps/summary"
grep -q '^  North-east monsoon: out in 22.2 days' "$maps/summary"

tests=$(cd "$(dirname "$0")/../test" && pwd)
cd "$maps"
PYTHONPATH=$tests python3 -c 'import seams; seams.check_drawn_whole("reversal.svg")'
