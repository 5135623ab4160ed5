#!/bin/sh
# Runs the built program on many readings, a long coast, many voyages, and extreme views.
set -e

awk 'BEGIN {
  print "season,lat,lon,from,knots"
  for (lat = -20; lat < 30; lat += 0.5) for (lon = 35; lon < 85; lon += 0.5) {
    print "Winter," lat "," lon ",45,250"
    print "Summer," lat "," lon ",225,250"
  }
}' > winds.csv
awk 'BEGIN {
  printf "{\"type\":\"Polygon\",\"coordinates\":[[[70,0]"
  for (i = 1; i <= 200000; i++) printf ",[%f,%f]", 60 + 10 * cos(i / 31831), 10 * sin(i / 31831)
  print "]]}"
}' > coast.json

"$PROGRAM" winds.csv --coast coast.json -o maps --size 200 > summary
grep -q '^reversal.svg: 100.0% reversing' summary

for view in -180,-85,180,85 0,0,360,0.001 60,-85,60.002,85 60,0,60.002,0.001; do
  "$PROGRAM" winds.csv --coast coast.json -o maps --size 100 --view "$view" > summary
  grep -q '^reversal.svg: 100.0% reversing' summary
  "$PROGRAM" winds.csv --coast coast.json -o near --size 100 --view "$view" --nearby > summary
  cmp maps/reversal.svg near/reversal.svg
done

# Two hundred voyages crowd the sea beside that coast, and one more has 5,000 stops.
awk 'BEGIN {
  print "voyage,harbor,lat,lon"
  for (i = 1; i <= 200; i++) printf "V%d,,%f,62\nV%d,,10.1,60\n", i, 11 + i / 100, i
  for (i = 0; i < 5000; i++) printf "Long,,%f,49\n", 5 - i / 500
}' > voyages.csv
for view in 35,-20,85,30 0,11,360,11.002 60,-85,60.002,85; do
  "$PROGRAM" winds.csv --coast coast.json --voyages voyages.csv -o maps --size 16 --view "$view" \
    > summary
  test "$(grep -c '^  Winter: out in ' summary)" = 201
  grep -q '^  Summer: out stopped by headwind after 0 km, home in 4.2 days$' summary
done
