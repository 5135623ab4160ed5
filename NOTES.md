# Notes

## Open questions
- Is a place calm if its wind is light in one season, or only if it's light in both? Here one is
  enough, since a wind too light to have a direction can't be said to reverse or to hold.
- Where do the classes divide? The spec gives no numbers. Here a turn of 120° or more is reversing,
  which is the usual test of a monsoon, 45° or less is steady, and under 3 knots is calm.
- How far from a reading is too far? Here it's 600 km, unless the curator says otherwise.

## What must always hold
1. Winds are blended as vectors: readings on either side of north never average to south.
2. A place too far from every reading stays blank, and a place near one gets a wind.
3. Every pixel with data in both seasons is exactly one of reversing, steady, turning or calm, and
   no other pixel is classed.
4. A wind that blows much the same way in both seasons is never shown as reversing.
5. Strokes lie along the wind, and arrows point the way that it blows.
6. A whirl is marked only where the wind goes all the way round, and the mark turns the same way.
7. The same files, options and seed give the same maps, and the seed changes only the brushwork.
