# Notes

## Open questions about the spec
1. **How is tie spacing measured?** The spec gives a greatest spacing "across and up". Here ties
   stand in plumb lines, each beside one standard. `across` limits the gap between neighboring
   lines, and `up` the gap between neighboring ties in a line. Lines needn't use the same lifts, so
   a pattern may be staggered, but a line can't jog sideways around a window.
2. **How much scaffold may lie beyond the outermost ties?** The spec doesn't say. Here it's one full
   spacing at each end and at the top, and the ground counts as a support. A design code may ask for
   less, so the outermost standards and the highest lifts that can be tied always are.
3. **May a low scaffold stand with no ties?** Here it may not, as that's the safer reading.

## Rules that must always hold
1. Every bay and every lift is a size that I stock.
2. The scaffold covers the whole front, and overhangs it by no more than I allow.
3. No tie lands in a window or a door, or off the wall, and every tie is beside a standard at a lift.
4. Ties are never further apart than I allow, across or up.
5. The parts list is exactly what the layout needs, and a shared pair of standards is counted once.
6. I'm told that there's no layout only when there is none, and then I'm told what's in the way.
