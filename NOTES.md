# Notes

## Open questions about the spec
None.

## Rules that must always hold
1. Every bay and every lift is a size that I stock.
2. The scaffold covers the whole front, and overhangs it by no more than I allow.
3. No tie lands in a window or a door, or off the wall, and every tie is beside a standard at a lift.
4. Ties are never further apart than I allow, across or up.
5. The parts list is exactly what the layout needs, and a shared pair of standards is counted once.
6. I'm told that there's no layout only when there is none, and then I'm told what's in the way.
7. Ties stand in plumb lines, each beside one standard, and a line never jogs sideways. `across`
   limits the gap between neighboring lines, and `up` the gap between neighboring ties in a line.
8. At most one full spacing lies beyond the outermost ties, at each end and at the top. The ground
   counts as a support.
9. A scaffold always has at least one tie, however low or short it is.
10. No line of ties could be moved by itself, within reach and keeping every other rule, to tie a
    higher lift than it does.
11. The first and the last pair of standards that can be tied are both tied. A pair can be tied if,
    with the chosen bays and lifts, some spot within its reach could carry a line. If the whole
    scaffold has just one such spot, the first pair that reaches it has it. If there are too few
    spots to go round, the pairs that carry a beam come first, then the first pair, then the last.
12. No line of ties could be brought nearer its standards by itself, without breaking a rule or
    lowering its top tie.
13. No foot stands inside a stretch that I keep clear. A pair strictly inside one hangs, a pair
    exactly on its edge stands, and no other pair hangs.
14. Every hung pair is carried by a stock beam between the two pairs next to it, which both stand.
    The beam is the shortest that's at least as long as those two bays together.
15. The first lift is at least as high as every stretch's headroom, wherever that stretch lies.
16. Both pairs that a beam rests on are tied. No pair has more than one line.
17. No plan is held by one line of ties if its lifts and its bays, in the same order, could stand
    elsewhere along the wall with two lines or more, and with no beam.
18. No beam in a plan is too long to lie within the overhang that I allow. It can be slid along its
    pairs, so it fits if it's no longer than the wall plus the overhang at both ends.

## Other rules
- Lines needn't use the same lifts, so a pattern may be staggered.
- Where the pair before the last can reach as far along the wall, the last line may stand away from
  its standards, within reach, if that spares a line.
- Between the outermost ties, standards and lifts that the spacing doesn't need are left untied,
  apart from pairs that carry a beam. A line that becomes spare once its neighbors have moved stays,
  unless its pair hangs. The number of ties isn't part of the ranking, and isn't always the least
  possible.
- The bays, the lifts and the lines are chosen first. Then lines move to go higher, and only then to
  come nearer their standards. A line is only dropped afterward next to a pair that carries a beam.
- A pair that carries a beam takes the spot of a neighboring line whose pair doesn't, if that ties
  it higher, or as high from nearer. That line is then spare, and is dropped. The first or the last
  line has to step aside instead, and isn't lowered just to let the other come nearer.
- An end pair is only left loose for a pair that carries a beam if they can't both be tied. It keeps
  its only spot even if the other is then tied lower or further off.
- Otherwise a line only moves for its own sake, and not just to make room for another. Lines that
  could only go higher or come nearer by moving at the same time stay where they are.
- A line keeps its pair of standards if another is just as near.
- Where two lines can each be tied higher, but not both, either may be. A line passes up its nearest
  spot if that would be too far from where a neighbor could otherwise be tied higher too.
- Spacing is measured where ties meet the wall, and not between the standards that they hold.
- The overhang is split between the two ends as evenly as the ranking, the stretches, the chosen
  lifts and their ties allow, unless the plan has to move for a second line. The lifts are chosen
  first, and aren't reordered to even it. Either of two equally even positions may be taken.
- Where two stretches only touch, a pair may stand on the edge that they share.
- Among layouts that rank equally, the order in which the stock is listed may decide.
- The search never gives up, however long it takes.
- Every lift of every bay gets that bay's parts, and stock is never short.
- Parts with the same name are added together, and a part with a total of 0 isn't listed.
- Extra standards may be listed for a base, a beam or a tie, and are added to the count.
- Only the exact names that are counted, such as `standard 2000`, are refused among a bay's parts or
  any lift's `pair_parts`, and a count of 0 isn't. `standard` or `Standard 2000` gets a line of its
  own, counted by the bay or the pair. If both a bay and a lift list one, the bay is reported.
- A job is refused if it has an unknown field, a stock size listed twice, an opening that passes the
  wall's edge, or a total too large for 64 bits. Openings may overlap.
- A layout of my own that lacks the headroom isn't valid, but its parts are still counted.
- One obstacle is reported: the first of bay sizes, lift sizes, spacing across, spacing up,
  openings, and stretches. All but the last are judged as if the job had no stretches. Mending it
  may reveal another.
- The stretches and openings that are blamed block every layout by themselves, and none can be left
  out of that set. There may be other such sets. No opening is blamed along with stretches if the
  job's stretches would leave no layout on a blank wall. Both are listed in the job's order.
- An explanation only says how long a beam may be if the job lists one that's longer.
