# Reviews

## 2027-01-08, at 6c323d6
I ran the built program, and looked at its maps in Chromium and librsvg. I tried:
- Odd CSV and GeoJSON, and names with markup, control characters or Arabic.
- Files cut short, doubled, piped in or reached by a link, an input in the output folder, a full
  standard output, and four runs into one folder at once.
- About 7,500 random runs, many at the poles or the date line, or with views as thin as 0.002°. None
  panicked, and the voyages' results and `--nearby`'s counts all agreed with a model of my own.
- 20,000 harbors, 200,000 islands, 100,000 lakes, a polygon of 2,000,000 corners, and 2,000 voyages.

No wind, class or voyage's result was wrong. There are five bugs, and the last two are small.

### Bugs, worst first
**1. A whirl's mark can't be seen in fast winds.** With this as storm.csv, run
`tmp/main storm.csv --view 30,-22,92,31 --reach 200 -o tmp/maps`.

    season,lat,lon,from,knots
    Cyclone season,1,60,90,29
    Cyclone season,0.71,60.71,135,29
    Cyclone season,0,61,180,29
    Cyclone season,-0.71,60.71,225,29
    Cyclone season,-1,60,270,29
    Cyclone season,-0.71,59.29,315,29
    Cyclone season,0,59,0,29
    Cyclone season,0.71,59.29,45,29
    Other,0,60,0,10

A ring should show at 0°, 60°E, and say which way the storm turns. SPEC.md has whirls marked, and
NOTES.md's rule 10 says that they can be seen. The program prints "1 whirl", but in both renderers
the gold ring is lost among gold strokes: it's (255, 209, 102) on about (255, 188, 107), a contrast
of 1.15 to 1. The example's ring has 7.4 to 1. No arrow falls on this storm, so nothing else shows
its direction.

**2. 10,000 readings a season take over two minutes, even with a short reach.**

    awk 'BEGIN { srand(1); print "season,lat,lon,from,knots"
      for (i = 0; i < 20000; i++)
        printf "%s,%f,%f,%d,12\n", i % 2 ? "A" : "B", 50 * rand() - 20, 50 * rand() + 35,
          i % 2 ? 45 : 225 }' > many.csv
    tmp/main many.csv --reach 100 -o tmp/maps

Only about ten readings a season reach each pixel, so seconds should do: 76 a season over the same
sea take 10 s. README.md warns of "roughly a minute on four cores". It took 130 s on four cores, and
a like file took as long at `--reach 600` as at 100.

**3. librsvg refuses every map if the coast has 500,000 shore lines in view.** This file is 25 MB.
A fine survey that's exported in short pieces could have as many.

    python3 -c 'import json; print(json.dumps({"type": "MultiLineString", "coordinates": [
      [[x + i % 1000 / 25, i // 1000 / 12.5 - 15] for x in (40, 40.02)]
      for i in range(500000)]}))' > lines.json
    tmp/main example/winds.csv --coast lines.json --size 100 -o tmp/maps

By rule 8 and README.md, librsvg draws each map at its default limits. The run exits with 0 and no
warning, and librsvg refuses all three: "cannot load more than 1000000 XML elements". It draws them
with 490,000 lines.

**4. A harbor whose name is a number loses it without a word.** Give the example's winds this coast:

    {"type":"Feature","properties":{"name":7},"geometry":{"type":"Point","coordinates":[50,0]}}

README.md labels a point with its `name`, and by rule 11 a name is on the map or reported as left
out. So the map should show "7", or the run should say why not. It draws a bare dot, says nothing
and exits with 0. A voyage from that harbor is refused with `no harbor is called "7"`.

**5. Some views of exactly 0.001° are refused.** NOTES.md allows a view of "at least 0.001° each
way", and `--view 0,0,0.001,0.001` works. But `--view 50,0,50.001,0.001` and
`--view 38,-10,38.001,-9.999` exit with 2, and are told only that they "must be
WEST,SOUTH,EAST,NORTH, within 85 degrees of the equator", which they are.

### For the owner to decide
These look deliberate, but could hurt a user.
- **Should close neighbors outvote a reading at its own place?** Put a 20-knot north wind at 0°, 50°E
  in both seasons, and four readings 1° from it that are as strong and reverse. At the default reach
  that very place is classed as reversing, and at `--reach 150` as steady. README.md warns that a
  long reach blurs, but NOTES.md says that neighbors count only "a little".
- **Should land that jumps the date line be refused?** An island written from 179 to -179, between
  16°S and 18°S, is taken to run the long way round the world, with no warning. A leg straight
  through the island is sailed, and one at 60°E is refused as on land. Written from 179 to 181, the
  island does stop the first leg. README.md doesn't mention this.
- **Should a leg that's all on land be sailed?** Two inland harbors 59 km apart get "in 0.4 days",
  since their two allowances of 30 km cover the whole leg.
- **Should a run mention old maps?** After a season is renamed, the folder holds both 1-kaskazi.svg
  and the earlier 1-north-east-monsoon.svg, which could be printed by mistake.

## 2027-01-08, second review, at a8ce0b6
The code is the same as above, so I looked where that review didn't. I tried:
- `--size 8000` with two seasons and with three. Chromium and librsvg drew the 287 MB map whole.
- 800 made-up storms whose direction was known. None was marked twice or the wrong way round. Those
  that went unmarked had a calm eye, or were marked at a larger `--size`. 600 were run again on one
  core with their rows shuffled, and gave the same map.
- Marks on land, in the ticket's view and in a view of the world, and long titles in capitals.
- Harbors exactly on an edge past 180°, and 30,000 harbors' warnings with a slow reader.
- 365 seasons, a voyage of 100,000 stops, and 2,000 voyages along a coast of 694,000 corners.
- Repeated options, odd output folders, a full standard error, and more of spreadsheets' habits.

Nothing panicked, and I saw no wrong wind or class. There are three more bugs, and all are small.
Names in Chinese or in Georgia are still unseen, since neither font is installed.

### Bugs, worst first
**6. In a view of the world, days' marks hide a voyage's only arrowhead.**

    tmp/main example/winds.csv --coast example/coast.geojson --voyages example/voyages.csv \
      --view -180,-70,180,70 -o tmp/maps

README.md gives each voyage that arrives a pink line, and arrowheads for the ways that it arrives.
NOTES.md lets days' marks merge, but by rule 10 arrows can be seen. On the north-east monsoon's map,
all four lines are white, and in both renderers none of the pink of Muscat to Zanzibar's arrowhead
shows. So the map doesn't say which way that dhow sailed. Only the corners of the other three show.

**7. With three seasons, the largest size takes 8 GB of memory.**

    { cat example/winds.csv; sed -n 's/^North-east monsoon/Between/p' example/winds.csv; } > three.csv
    tmp/main three.csv --coast example/coast.geojson --size 8000 -o tmp/maps \
      --compare "North-east monsoon" --compare "South-west monsoon"

README.md says that the largest size takes 6 GB, and allows "two seasons or more". This run peaked
at 8.1 GB, which is more than an 8 GB machine has to spare. The example's two seasons took 6.0 GB.

**8. A reading's refusal doesn't count rows as a spreadsheet does.**

    printf 'season,lat,lon,from,knots,note\nA,0,50,0,10,"a\nb\nc"\nB,0,50,180,999,\n' > notes.csv
    tmp/main notes.csv -o tmp/maps

By NOTES.md it should name row 3. It says "on line 5", which in a longer sheet is some other
reading's row. NOTES.md also has an empty row skipped, but among the readings a line of one space is
refused, as having "a different number of cells than the header".

### For the owner to decide
- **Should a second `--coast` be refused?** Only the last is read, and nothing says so. With an
  island from 54,4 to 56,6 in isle.json, a leg from 7°N 57°E to 3°N 53°E is refused as on land. Add
  `--coast example/coast.geojson` after it, and the island is gone and the leg takes "2.6 days".
- **Should arrows and whirls on land be readable?** Rule 10 makes no exception for land. In the
  ticket's `--view 38,-10,42,-2 --nearby`, with the example's coast, the south-west monsoon's 26
  arrows on land all but vanish: about 1.1 to 1, against 3 to 1 at sea. A whirl over India had 1.13
  to 1 in a 10-knot wind, and only its hue picked it out, so bug 1 isn't confined to fast winds.
- **Should the list of voyages have a limit, or a sheet of its own?** Each voyage adds 50 units to
  the sheet, so 30 of them about double its height. With 700 it's 36,522 tall, and librsvg draws it
  only if it's scaled down: at its own size, it fails with "InvalidSize". README.md speaks of 2,000.
- **Should ditto marks be caught?** If two rows running have a bare `"` in a last column of notes,
  the second row's reading is lost without a word, as part of the first one's note. That's correct
  CSV, and a spreadsheet would have quoted them, but a file that's typed by hand may not.
