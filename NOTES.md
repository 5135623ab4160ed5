# Notes

## Open questions
None.

## What must always hold
1. Winds are blended as vectors: readings on either side of north never average to south.
2. A place too far from every reading stays blank, and a place near one gets a wind. So a reading is
   set aside only under `--nearby`, and only if no place in the view is within its reach.
3. Every pixel with data in both seasons is exactly one of reversing, steady, turning or calm, and
   no other pixel is classed. A wind that blows much the same way in both is never reversing.
4. A map is true to its wind. Strokes lie along it, arrows point the way that it blows, and none of
   it is faster than the top of the scale. A whirl is marked only where the wind goes all the way
   round, and the mark turns the same way.
5. The same files, options and seed give the same maps, and the seed changes only the brushwork.
6. Each map is one self-contained SVG file. Chromium draws it whole and without seams, and so does
   librsvg with its default settings, apart from the two cases under "Limits" in README.md.
7. A fitted view shows every reading that's within 85° of the equator.
8. What's drawn can be seen. Words are readable, and every label on the border is whole. Every wind
   arrow and whirl has its line or its edge at a contrast of 3 to 1 or more with whatever is under
   it. No day's mark or voyage's line covers any voyage's arrowhead.
9. No wind arrow's shaft crosses land's edge, a lake's included, though it may cross a shore that's
   given as a line. On the reversal map, such an arrow's partner is left out too.
10. Every harbor in view has its dot at its true place. Its name is either on the map and clear of
    all other names and dots, or reported as left out. Every map of a run places the names alike.
11. No coast file, voyages file or harbor's name is dropped without a word.
12. A dhow never sails a step that's blank, calm or into a headwind, nor over land outside a
    harbor's 30 km. Only voyages that arrive are drawn.
13. Voyages and maps are independent. A voyage's results never depend on `--size`, `--view`,
    `--seed` or other voyages, and voyages never change the view, the paint, the harbors, the maps'
    printed lines or the reversal map.

## Other rules
### Input
- `--coast` or `--voyages` is refused if it's given twice, even for the same file. Any other option
  but `--compare` takes its last value.
- A CSV file is refused if two columns have the same name, even ones that would be ignored. A row
  that's empty or has only commas is skipped.
- Seasons' names are compared exactly, apart from spaces of any kind around them.
- A harbor's name that's a number goes by its exact value, so 700, 700.0 and 7e2 are all "700". A
  negative one keeps its minus sign, and one that's beyond about 1.8e308 is refused as too large.
- An edge's 180° of longitude are judged to 12 decimal places, so that rounding can't refuse one of
  exactly 180°.

### Winds and views
- Nearer readings weigh more, and readings at the same place are averaged. A reading keeps its
  compass bearing throughout its reach, even near a pole.
- Land doesn't block the wind. It's a pale veil over the strokes, and its pixels are classed too.
- The printed shares count pixels, not area, and they count land. The reversal map's are shares of
  the classed pixels.
- On a season's map, the paint thins to a wash in about the last tenth of the reach.
- `--nearby` keeps a reading that's exactly `--reach` from the view, and may keep one that's up to
  half a millimeter farther. If it keeps none, the scale ends at 5 knots.
- Without `--view`, the maps show every season's readings, with a margin of half the reach, counted
  in degrees as at the equator. If they fit in a band of longitude under 180° wide, however they're
  written, the view is that band with its whole margin. Otherwise it runs from the least longitude
  as written to the greatest, and its margin stops at ±360 or once round the world.
- In a close view, the sheet is a little wider, to hold the longer latitude labels.

### Marks
- From the bottom up, a map has its paint, land and shores, routes, wind arrows and whirls, and
  harbors. Names don't avoid arrows, whirls or shores.
- A whirl is judged on the circle that marks it, so one that's smaller than the mark, or is cut by a
  blank, still air or the map's edge, isn't marked. Nor is wind that spirals nearly straight in or
  out, or that turns by a right angle or more from one pixel of the circle to the next. Under
  `--size 120` the circle is wider than the mark, since its radius is at least two pixels.
- The reversal map's arrows come in pairs, and a pair is left out if either shaft would run onto a
  calm or a blank. A shaft is checked at 13 points, so it can cross a hairline between two of them.
- A single polygon or line with more than about 700,000 corners on or near the map loses its finest
  detail, so that librsvg can read it.
- A harbor is drawn only if its point is in the view, and one with no name gets no warning. In a
  view of the whole world, one on the edge has a dot on each side, and is reported only if neither
  is named.
- A name goes on the side of its dot that's away from the map's middle, if it can. It's never more
  than three lines of text away, and its thin line crosses no name, and no dot but one that its own
  overlaps.

### Voyages
- A refusal counts rows as a spreadsheet does, so the header is row 1. A stop is refused if it has
  only one of a latitude and a longitude, or no voyage's name.
- A leg that just touches land or a shore line is refused. A harbor's 30 km are measured along the
  leg that starts or ends there, and don't carry over to the next. A stop that's given by a harbor's
  coordinates has none.
- It's the angle between the wind and the bow that's rounded, not each bearing. A half rounds up.
- In the printed results, a control character or a direction mark in a name is shown as U+FFFD. In
  the list below the key, a long name wraps onto more lines, at its spaces if it can.
- A voyage that arrives only on the way home has its days counted from its last stop. Where a day's
  sailing is shorter on the map than its mark, marks merge, and an arrowhead may hide some.
- A voyage's number goes where it hides least: on the part of its line that's in view, or else a
  little way off, on a thin line. In a crowd, numbers can overlap each other or a harbor's name,
  and a map that's thinner than a number cuts it.
