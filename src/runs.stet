// A run of bays, and how far along the wall its standards can be tied. Where a line of ties can go
// is given as `anchorable`, a list of spans from left to right that don't overlap. A bearer is a
// pair of standards that a beam rests on.
part proofs/runs

import ./job { Job, TieRules }
import ./layout { Layout, Position, TieLine }
import ./rules { is_stock_run, is_supported, rises, ties_every_bearer, ties_run }
import ./spans { Span, are_in_order, covers, first_from, last_up_to }

// The layout keeps the rules along the wall, and has its lines where they can go.
pub spec fn is_anchorable(job: Job, anchorable: [Span], layout: Layout) -> Bool {
  is_stock_run(job, layout.standards)
    and is_supported(job, layout.standards)
    and ties_run(job, layout.standards, layout.tie_lines)
    and ties_every_bearer(job, layout.standards, layout.tie_lines)
    and every line in layout.tie_lines { covers(anchorable, line.x) }
}

// A row of bays, given by where its standards are.
pub data Run {
  standards: List<Position>,
  hung: Set<Int> = Set(),  // indexes into `standards`
} where standards.size >= 2

pub fn Run.bay_count(self) -> Int { @standards.size - 1 }
pub fn Run.length(self) -> Int { @standards[@bay_count()] - @standards[0] }
pub fn Run.is_bearer(self, pair: Size) -> Bool { @hung.has(pair - 1) or @hung.has(pair + 1) }

pub fn Run.bearers(self) -> List<Size> {
  pairs: List<Size> = List.filled_by(@standards.size, pair => pair)
  pairs.filter(pair => @is_bearer(pair))
}

// Where a line of ties meets the wall, and the index of the standard that it holds.
pub data Anchor { standard: Size, x: Position }

// What a run's lines have to do: meet the spacing, or also hold every bearer.
pub type Demand = spacing | spacing_and_bearers

pub fn Run.meets(self, demand: Demand, rules: TieRules, anchorable: [Span]) -> Bool {
  @furthest_anchors(rules, anchorable) is not none
    and (demand == :spacing or @leftmost_spots(rules, anchorable, @bearers()) is not none)
}

// The furthest tie of each standard that can add one, or none if they can't meet the spacing. A
// bearer that can't add one is listed too, with the furthest so far.
pub fn Run.furthest_anchors(self, rules: TieRules, anchorable: [Span]) -> List<Anchor>? {
  var anchors = List<Anchor>(), support = @standards[0]
  for index, standard in @standards {
    x = furthest_tie(rules, anchorable, standard, support)
    if x > support or @is_bearer(index) { anchors.push(Anchor { standard: index, x }) }
    support = x
  }

  if can_end_at(rules, @standards[@bay_count()], support) { anchors } else { none }
}

// The leftmost spot that each of these pairs can have if they're all tied, or none if they can't
// be.
pub fn Run.leftmost_spots(
  self,
  rules: TieRules,
  anchorable: [Span],
  pairs: [Size],
) -> Map<Size, Position>? {
  var spots = Map<Size, Position>(), free_from = 0
  for pair in pairs {
    if spots.has(pair) { continue }
    x = try leftmost_tie(rules, anchorable, @standards[pair], free_from)
    spots[pair] = x
    free_from = x + 1
  }

  spots
}

pub fn can_end_at(rules: TieRules, right_end: Position, support: Position) -> Bool {
  support > 0 and right_end - support <= rules.across
}

// The furthest right that the next tie can be, or `support` if this standard can't add one. A tie
// further right is never worse for the standards that follow, so no other needs to be tried.
pub fn furthest_tie(
  rules: TieRules,
  anchorable: [Span],
  standard: Position,
  support: Position,
) -> Position {
  claim result >= support
  claim if are_in_order(anchorable) {
    every x in standard - rules.reach..=min(standard + rules.reach, support + rules.across) {
      if covers(anchorable, x) { x <= result }
    }
  }

  limit = min(standard + rules.reach, support + rules.across)
  support_after(rules, standard, support, last_up_to(anchorable, limit))
}

// The spot, if this standard can add a tie there, or else `support`.
pub fn support_after(
  rules: TieRules,
  standard: Position,
  support: Position,
  spot: Position?,
) -> Position {
  if spot is some(x) and x >= standard - rules.reach and x > support { x } else { support }
}

// The first spot from `from` onward that's within this standard's reach.
pub fn leftmost_tie(
  rules: TieRules,
  anchorable: [Span],
  standard: Position,
  from: Int,
) -> Position? {
  claim if result is some(x) { from <= x <= standard + rules.reach }
  claim if are_in_order(anchorable) {
    every x in max(from, standard - rules.reach)..=standard + rules.reach {
      if covers(anchorable, x) { result is some(found) and found <= x }
    }
  }

  x = try first_from(anchorable, max(from, standard - rules.reach))
  if x <= standard + rules.reach { x } else { none }
}
