// Chooses which of a run's pairs of standards to tie, and a first spot for each line.
import ../job { TieRules }
import ../layout { Position }
import ../runs { Anchor, Run }
import ../spans { Span, first_from, last_up_to, nearest }

// Ties the bearers, and the first and the last pair that can be tied, and skips the others that the
// spacing doesn't need. If spots are short, the bearers have them, and then the first pair.
pub fn choose_anchors(run: Run, rules: TieRules, anchorable: [Span]) -> List<Anchor>? {
  var furthest = try run.furthest_anchors(rules, anchorable)
  bearers = run.bearers()
  required = run.leftmost_spots(rules, anchorable, [furthest[0].standard] + bearers) else {
    furthest.retain(anchor => anchor.standard >= bearers[0])
    try run.leftmost_spots(rules, anchorable, bearers)
  }

  anchors = needed_anchors(run, rules, anchorable, furthest, required)
  end = furthest[furthest.size - 1]
  last_pair = run.standards.partition_point(standard => standard - rules.reach <= end.x) - 1
  if last_pair == end.standard { return anchors }

  // An earlier pair has taken the furthest spot of all, so its line is handed to the last pair. If
  // that was a bearer's line or the first pair's, it needs another.
  if run.is_bearer(end.standard) {
    with_last =
      run.leftmost_spots(rules, anchorable, required.keys() + [last_pair]) else return anchors
    furthest.push(Anchor { ..end, standard: last_pair })
    return needed_anchors(run, rules, anchorable, furthest, with_last)
  }

  if furthest.size == 1 {
    x = last_up_to(anchorable, end.x - 1) else return anchors
    if x < run.standards[end.standard] - rules.reach { return anchors }
    furthest.insert(0, Anchor { ..end, x })
  }

  furthest[furthest.size - 1].standard = last_pair
  handed_on = needed_anchors(run, rules, anchorable, furthest, required)
  if anchors.size == 1 or handed_on.size == anchors.size { return handed_on }

  // That took another line, which may be spared if the last moves only as far as its reach needs.
  low = max(anchors[anchors.size - 1].x, run.standards[last_pair] - rules.reach)
  furthest[furthest.size - 1].x = first_from(anchorable, low) else panic("`end` is anchorable")
  held_back = needed_anchors(run, rules, anchorable, furthest, required)
  if held_back.size < handed_on.size { held_back } else { handed_on }
}

// The last of `furthest`, the `required` pairs, and those between that the spacing needs. Each tie
// is as near its standard as the wall and the tie on its right allow. A required pair's may go back
// to its leftmost spot, and the others stay past the furthest tie of any earlier standard.
fn needed_anchors(
  run: Run,
  rules: TieRules,
  anchorable: [Span],
  furthest: [Anchor],
  required: Map<Size, Position>,
) -> List<Anchor> {
  // Going from right to left, any spot up to a standard's furthest can be reached from its left.
  var anchors = List<Anchor>(), held_from: Int = run.standards[run.bay_count()]
  for i, anchor in reverse furthest {
    needed = held_from - rules.across
    leftmost = required.get(anchor.standard)
    if leftmost is none and i < furthest.size - 1 and furthest[i - 1].x >= needed { continue }

    standard = run.standards[anchor.standard]
    low = max(max(needed, standard - rules.reach), leftmost else (furthest[i - 1].x + 1))
    high = last_up_to(anchorable, min(anchor.x, held_from - 1)) else panic("it was left a spot")
    x = nearest(anchorable, standard, low, high)
    anchors.push(Anchor { ..anchor, x })
    held_from = x
  }

  anchors.reversed()
}
