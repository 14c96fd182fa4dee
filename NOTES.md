# Notes

## Open questions about the spec
None.

## Rules that must always hold
Comments in src/rules.stet cite these by number.

1. Every bay and every lift is a size that I stock.
2. The scaffold covers the whole front, and overhangs it by no more than I allow. That goes for its
   beams too. A beam can be slid along its pairs, so it fits if it's no longer than the wall plus
   the overhang at both ends.
3. Ties stand in plumb lines that never jog sideways. Each line is beside one pair of standards, and
   no pair has more than one. Every tie is at the top of a lift, and none lands in a window or a
   door, or off the wall.
4. Ties are never further apart than I allow. `across` limits the gap between neighboring lines, and
   from the outer ones to the scaffold's ends. `up` limits the gap between neighboring ties in a
   line, and from the outer ones to the ground and the scaffold's top. However low or short a
   scaffold is, it has at least one tie.
5. The parts list is exactly what the layout needs, and a shared pair of standards is counted once.
6. I'm told that there's no layout only when there is none, and then I'm told what's in the way.
7. No line of ties could be moved by itself, within reach and keeping every other rule, to tie a
   higher lift than it does, or to come nearer its standards without lowering its top tie.
8. The first and the last pair of standards that can be tied are both tied. A pair can be tied if,
   with the chosen bays and lifts, some spot within its reach could carry a line. If there are too
   few spots to go round, the pairs that carry a beam come first, then the first pair, then the
   last.
9. No plan is held by one line of ties if its lifts and its bays, in the same order, could stand
   elsewhere along the wall with two lines or more, and with no beam.
10. No foot stands inside a stretch that I keep clear. A pair strictly inside one hangs, a pair
    exactly on its edge stands, and no other pair hangs. The first lift is at least as high as every
    stretch's headroom, wherever that stretch lies.
11. Every hung pair is carried by a stock beam between the two pairs next to it, which both stand
    and are both tied. The beam is the shortest that's at least as long as those two bays together.

## Other rules
### Ties
- Spacing is measured where ties meet the wall, and not between the standards that they hold.
- Lines needn't use the same lifts, so a pattern may be staggered.
- Below a line's top tie, the lifts that the spacing doesn't need are left untied. The number of
  ties isn't part of the ranking, and isn't always the least possible.
- Where the pair before the last can reach as far along the wall, the last line may stand away from
  its standards, within reach, if that spares a line.
- The bays, the lifts and the lines are chosen first. Then lines move to go higher, and only then to
  come nearer their standards. A line that's spare once its neighbors have moved stays, unless its
  pair hangs. A line keeps its pair of standards if another is just as near.
- A pair that carries a beam takes the spot of a neighboring line whose pair doesn't, if that ties
  it higher, or as high from nearer. That line is then dropped. The first or the last line has to
  step aside instead. It isn't lowered just to let the other come nearer, and it keeps its only spot
  even if the other is then tied lower or further off.
- Otherwise a line only moves for its own sake, and not just to make room for another. Lines that
  could only go higher or come nearer by moving at the same time stay where they are.
- Where two lines can each be tied higher, but not both, either may be. A line passes up its nearest
  spot if that would be too far from where a neighbor could otherwise be tied higher too.

### Bays and lifts
- Among layouts that rank equally, the order in which the stock is listed may decide.
- The lifts are chosen before the overhang is split between the ends, and aren't reordered to even
  it. Either of two equally even positions may be taken.
- Where two stretches only touch, a pair may stand on the edge that they share.

### Parts
- Every lift of every bay gets that bay's parts, and stock is never short.
- Parts with the same name are added together. That includes extra standards that are listed for a
  base, a beam or a tie.
- Only the exact names that are counted, such as `standard 2000`, are refused among a bay's parts or
  any lift's `pair_parts`, and a count of 0 isn't. `standard` or `Standard 2000` gets a line of its
  own, counted by the bay or the pair. If both a bay and a lift list one, the bay is reported.

### Obstacles
- One obstacle is reported: the first of bay sizes, lift sizes, spacing across, spacing up,
  openings, and stretches. All but the last are judged as if the job had no stretches. Mending it
  may reveal another.
- The stretches and openings that are blamed block every layout by themselves, and none can be left
  out of that set. There may be other such sets. No opening is blamed along with stretches if the
  job's stretches would leave no layout on a blank wall. Both are listed in the job's order.
- An explanation only says how long a beam may be if the job lists one that's longer.

### Refused jobs
- A job is refused if it has an unknown field, a stock size listed twice, an opening that passes the
  wall's edge, or a total too large for 64 bits. Openings may overlap.
