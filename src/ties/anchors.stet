// Chooses which of a run's pairs of standards to tie, and a first spot for each line.
import ../job { TieRules }
import ../layout { Position }
import ../runs { Anchor, Run }
import ../spans { Span, first_from, last_up_to, nearest }

// The lines that a run may have, before those that the spacing doesn't need are left out.
type Shortlist {
  run: read Run,
  rules: read TieRules,
  anchorable: [Span],
  furthest: List<Anchor>,         // from left to right, each as far right as it can be
  required: Map<Size, Position>,  // the pairs that have to be tied, with their leftmost spots
}

// Ties the bearers, and the first and the last pair that can be tied, and skips the others that the
// spacing doesn't need. If spots are short, the bearers have them, and then the first pair.
pub fn choose_anchors(run: Run, rules: TieRules, anchorable: [Span]) -> List<Anchor>? {
  shortlist = try shortlist_for(run, rules, anchorable)
  shortlist.anchors_with_last_pair() else shortlist.needed_anchors()
}

// The bearers are required, and so is the first pair, unless it would leave one of them no spot.
fn shortlist_for(run: Run, rules: TieRules, anchorable: [Span]) -> Shortlist? {
  furthest = try run.furthest_anchors(rules, anchorable)
  bearers = run.bearers()
  if run.leftmost_spots(rules, anchorable, [furthest[0].standard] + bearers) is some(required) {
    return Shortlist { run, rules, anchorable, furthest, required }
  }

  Shortlist {
    run,
    rules,
    anchorable,
    furthest: furthest.filter(anchor => anchor.standard >= bearers[0]),
    required: try run.leftmost_spots(rules, anchorable, bearers),
  }
}

fn Shortlist.last_line(self) -> Anchor { @furthest[@furthest.size - 1] }

// The last line is at the furthest spot of all, but a later pair than its own may reach that too.
// Then the last such pair gets it. Returns none if that would leave a required pair with no spot.
fn Shortlist.anchors_with_last_pair(self) -> List<Anchor>? {
  Anchor { standard: holder, x } = @last_line()
  last_pair = @run.standards.partition_point(standard => standard - @rules.reach <= x) - 1
  last = Anchor { standard: last_pair, x }
  if holder == last_pair {
    @needed_anchors()
  } else if @run.is_bearer(holder) {
    @add_after_bearer(last)
  } else if @furthest.size == 1 {
    @add_after_first_pair(last)
  } else {
    @hand_over(last)
  }
}

// The bearer keeps a line, further left, and any required lines before it may have to make room.
fn Shortlist.add_after_bearer(self, last: Anchor) -> List<Anchor>? {
  required = try @run.leftmost_spots(@rules, @anchorable, @required.keys() + [last.standard])
  Shortlist { ..self, furthest: @furthest + [last], required }.needed_anchors()
}

// The first pair keeps a line, if it has another spot in reach.
fn Shortlist.add_after_first_pair(self, last: Anchor) -> List<Anchor>? {
  first = Anchor { standard: @furthest[0].standard, x: try last_up_to(@anchorable, last.x - 1) }
  if first.x < @run.standards[first.standard] - @rules.reach { return none }
  Shortlist { ..self, furthest: [first, last] }.needed_anchors()
}

// The pair that had the last line does without it.
fn Shortlist.hand_over(self, last: Anchor) -> List<Anchor> {
  before = @needed_anchors()
  handed_over = @ending_with(last).needed_anchors()
  if handed_over.size == before.size { return handed_over }

  // That took another line, which may be spared if the last moves only as far as its reach needs.
  low = max(before[before.size - 1].x, @run.standards[last.standard] - @rules.reach)
  x = first_from(@anchorable, low) else panic("the furthest spot is anchorable")
  held_back = @ending_with(Anchor { ..last, x }).needed_anchors()
  if held_back.size < handed_over.size { held_back } else { handed_over }
}

fn Shortlist.ending_with(self, last: Anchor) -> Shortlist {
  Shortlist { ..self, furthest: @furthest[..@furthest.size - 1] + [last] }
}

// The last line, the required pairs, and those between that the spacing needs. Each tie is as near
// its standard as the wall and the tie on its right allow. A required pair's may go back to its
// leftmost spot, and the others stay past the furthest tie of any earlier standard.
fn Shortlist.needed_anchors(self) -> List<Anchor> {
  // Going from right to left, any spot up to a standard's furthest can be reached from its left.
  var anchors = List<Anchor>(), held_from: Int = @run.standards[@run.bay_count()]
  for i, anchor in reverse @furthest {
    needed = held_from - @rules.across
    leftmost = @required.get(anchor.standard)
    if leftmost is none and i < @furthest.size - 1 and @furthest[i - 1].x >= needed { continue }

    standard = @run.standards[anchor.standard]
    low = max(max(needed, standard - @rules.reach), leftmost else (@furthest[i - 1].x + 1))
    high = last_up_to(@anchorable, min(anchor.x, held_from - 1)) else panic("it was left a spot")
    x = nearest(@anchorable, standard, low, high)
    anchors.push(Anchor { ..anchor, x })
    held_from = x
  }

  anchors.reversed()
}
