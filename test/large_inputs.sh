#!/bin/sh
# Runs the built program on many readings, a long coast, and the widest and thinnest views.
set -e

awk 'BEGIN {
  print "season,lat,lon,from,knots"
  for (lat = -20; lat < 30; lat += 0.5) for (lon = 35; lon < 85; lon += 0.5) {
    print "Winter," lat "," lon ",45,250"
    print "Summer," lat "," lon ",225,250"
  }
}' > winds.csv
awk 'BEGIN {
  printf "{\"type\":\"Polygon\",\"coordinates\":[[[70,0]"
  for (i = 1; i <= 200000; i++) printf ",[%f,%f]", 60 + 10 * cos(i / 31831), 10 * sin(i / 31831)
  print "]]}"
}' > coast.json

"$PROGRAM" winds.csv --coast coast.json -o maps --size 200 > summary
grep -q '^reversal.svg: 100.0% reversing' summary

for view in -180,-85,180,85 0,0,360,0.001 60,-85,60.002,85 60,0,60.002,0.001; do
  "$PROGRAM" winds.csv --coast coast.json -o maps --size 100 --view "$view" > summary
  grep -q '^reversal.svg: 100.0% reversing' summary
done
