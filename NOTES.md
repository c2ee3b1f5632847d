# Notes

## Open questions
- **Which panels does "the required battery capacity" assume?** More panels refill a battery sooner,
  so a household has no single figure. One that's worked out from the fewest panels that would do
  falls when a Saturday pump forces more of them, which the spec forbids. So the capacity is worked
  out for each size of panel in the catalog, and is always printed with that size. None of those
  figures ever falls. But an added appliance can move a household to a kit with more panels, whose
  figure is lower than the earlier kit's was.
- **Where is the installer's own Python?** None was supplied, so legacy/solar_sizing.py was written
  from the spec's description. Its margins (a day of storage, and 25% more panel) are guesses, and
  they decide what counts as the quote.
- **When do dull days come?** The spec doesn't say. They're taken to come in one spell each week,
  which may start on any day, and a kit has to cope with all seven starts.

## Rules that must always hold
1. Adding an appliance never lowers the battery that I need with the same panels, and never gets a
   refused kit approved.
2. A shortfall that continues across midnight or the week's end is counted as one.
3. No kit is approved whose panels can't replace my week's use under the supplied sunshine.
4. An approved kit's battery never runs out, and I'm not told that I need more battery than I do.
5. An approved kit can run all that I have on at once, and start any of my motors meanwhile.
6. I'm only told that my quote was too small if that kit would fail me, and too large if a cheaper
   one wouldn't.
