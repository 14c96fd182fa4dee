// The search along the wall: which bays to use, and which standards to tie. It's told where a line
// of ties can go, as `anchorable`, a list of spans from left to right that don't overlap. A bearer
// is a pair of standards that a beam rests on.
part proofs/bays

import ./ground { mark_stretches }
import ./job { Job, TieRules, max_millimeters }
import ./layout { Layout, Position, TieLine }
import ./rules {
  carries_beam, is_kept_clear, is_stock_run, is_supported, rises, stands_on_two_lines,
  ties_every_bearer, ties_run,
}
import ./spans { Span, are_in_order, covers, first_from, last_up_to, nearest }

// The layout keeps the rules along the wall, and has its lines where they can go.
pub spec fn is_anchorable(job: Job, anchorable: [Span], layout: Layout) -> Bool {
  is_stock_run(job, layout.standards)
    and is_supported(job, layout.standards)
    and ties_run(job, layout.standards, layout.tie_lines)
    and ties_every_bearer(job, layout.standards, layout.tie_lines)
    and every line in layout.tie_lines { covers(anchorable, line.x) }
}

// A row of bays, given by where its standards are.
pub data Run {
  standards: List<Position>,
  hung: Set<Int> = Set(),  // indexes into `standards`
} where standards.size >= 2

pub fn Run.bay_count(self) -> Int { @standards.size - 1 }
pub fn Run.length(self) -> Int { @standards[@bay_count()] - @standards[0] }
pub fn Run.is_bearer(self, pair: Size) -> Bool { @hung.has(pair - 1) or @hung.has(pair + 1) }

fn Run.bearers(self) -> List<Size> {
  pairs: List<Size> = List.filled_by(@standards.size, pair => pair)
  pairs.filter(pair => @is_bearer(pair))
}

// A Position in half the room.
type Spot = i32 where -max_millimeters <= it <= 2 * max_millimeters

// The start of a run, as far as one of its standards. There's one or more for each millimeter, so
// its size decides the search's time and memory.
type Partial {
  standard: Spot,
  left_end: Spot,
  beam_count: i32,
  bay_count: i32,
  // The last pair that stands on the ground. If this one hangs, that's where its beam starts.
  last_foot: Spot,
  // The furthest tie that these standards can have, or `left_end` if they can't have one. A tie's
  // clearance keeps it above 0, and a left end never is.
  support: Spot,
  // How much of the wall is used up if each bearer takes its leftmost spot. It's twice the first x
  // that's left for this pair, plus 1 if the pair has taken that x for a beam on its left.
  taken: i32 where it >= 0,
  previous: u32,  // the partial run that this adds a bay to, if it has any bays
}

// Whether this does as well as `other`, at the same standard, however the run goes on.
fn Partial.is_as_good_as(self, other: Partial) -> Bool {
  @support >= other.support
    and @last_foot >= other.last_foot
    and (@beam_count, @bay_count, -@left_end)
      <= (other.beam_count, other.bay_count, -other.left_end)
    and @taken <= other.taken
}

// What `taken` becomes at the next pair, or none if that leaves a bearer with no spot.
fn Partial.taken_at(
  self,
  rules: TieRules,
  anchorable: [Span],
  next: Position,
  next_hangs: Bool,
) -> Int? {
  has_spot = @taken % 2 == 1
  var free = (Int(@taken) + 1) / 2
  if @hangs() {
    return 2 * (try leftmost_tie(rules, anchorable, next, free)) + 1
  }

  if next_hangs and not has_spot {
    free = (try leftmost_tie(rules, anchorable, @standard, free)) + 1
  }

  // What's out of reach makes no difference, so runs that differ only in that compare as equals.
  2 * max(free, next - rules.reach)
}

fn Partial.hangs(self) -> Bool { @last_foot < @standard }

fn Partial.rank(self, job: Job) -> (Int, Int, Int, Int) {
  unevenness = (@standard - job.wall.length + @left_end).abs()
  (@beam_count, @bay_count, @standard - @left_end, unevenness)
}

// Of all the runs that cover the wall, keep its stretches clear and can be tied, returns the one
// with the fewest beams, then the fewest bays, then the least overhang, then the most even. Without
// `ties_bearers`, only the spacing has to be met.
//
// If some lines meet the spacing, and the bearers can each have a spot, then one set of lines does
// both: a bearer can take over any line that's in its way. So the two are followed separately.
pub fn best_run(job: Job, anchorable: [Span], ties_bearers: Bool = true) -> Run? {
  claim if are_in_order(anchorable) {
    every layout: Layout {
      if is_anchorable(job, anchorable, layout) { result is not none }
    }
  }

  side = job.overhang.side
  kept_clear = mark_stretches(job)

  // The partial runs that end at x are partials[starts[x + side]..starts[x + side + 1]].
  var partials = List<Partial>(), starts: List<Size> = [0], here = List<Partial>()
  proof start(job, anchorable)
  for standard in -side..job.wall.length + side + 1 {
    invariant starts.size == standard + side + 1 and starts[starts.size - 1] == partials.size
    invariant every j in 0..starts.size {
      every i in 0..j { starts[i] <= starts[j] }
    }

    invariant keeps_pace(job, anchorable, partials, starts)

    hangs = kept_clear[standard + side]
    find_partials(job, anchorable, ties_bearers, partials, starts, i32(standard), hangs, edit here)
    spec old_partials = partials
    spec old_starts = starts
    partials.extend(here)
    starts.push(partials.size)
    prove every layout: Layout {
      if are_in_order(anchorable) and is_anchorable(job, anchorable, layout) {
        keeps_pace_with(job, partials, starts, layout)
      }
    } by {
      keep_pace_with(job, anchorable, old_partials, old_starts, standard, here, layout, starts)
    }
  }

  complete = partials[starts[job.wall.length + side]..].filter(
    partial => not partial.hangs() and can_end_at(job.ties, partial.standard, partial.support)
  )

  trace_back(partials, try complete.min_by(partial => partial.rank(job)))
}

// Fills `here` with the partial runs that end at this standard, and are worth going on with.
inline fn find_partials(
  job: Job,
  anchorable: [Span],
  ties_bearers: Bool,
  partials: [Partial],
  starts: [Size],
  standard: Spot,
  hangs: Bool,
  edit here: List<Partial>,
) {
  proved require starts.size == standard + job.overhang.side + 1
  proved require hangs == is_kept_clear(job, standard)
  claim is_full_row(job, anchorable, partials, starts, standard, here)

  // This is looked up once, since it's where most runs have their next tie.
  last_in_reach = last_up_to(anchorable, standard + job.ties.reach)

  here.clear()
  if standard <= 0 and not hangs {
    support = i32(furthest_tie(job.ties, anchorable, standard, standard))
    here.push(Partial {
      standard,
      left_end: standard,
      beam_count: 0,
      bay_count: 0,
      last_foot: standard,
      support,
      taken: 0,
      previous: 0,
    })
  }

  for bay in job.bays {
    row = standard - bay.length + job.overhang.side
    if row < 0 { continue }
    for at in starts[row]..starts[row + 1] {
      // No run so far is lost, though a better one may have taken its place.
      invariant every i in starts[row]..at {
        i < partials.size and goes_on_from(job, anchorable, here, standard, partials[i])
      }

      before = partials[at]
      if standard - job.ties.reach - before.support > job.ties.across { continue }
      if before.hangs() and (hangs or not has_beam_for(job, standard - before.last_foot)) {
        continue
      }

      var taken = 0
      if ties_bearers {
        taken = before.taken_at(job.ties, anchorable, standard, hangs) else continue
      }

      support = if before.support + job.ties.across >= standard + job.ties.reach {
        support_after(job.ties, standard, before.support, last_in_reach)
      } else {
        furthest_tie(job.ties, anchorable, standard, before.support)
      }

      keep_if_useful(edit here, Partial {
        standard,
        left_end: before.left_end,
        beam_count: before.beam_count + if hangs { 1 } else { 0 },
        bay_count: before.bay_count + 1,
        last_foot: if hangs { before.last_foot } else { standard },
        support: i32(support),
        taken: i32(taken),
        previous: u32(at),
      })
    }
  }
}

fn has_beam_for(job: Job, span: Int) -> Bool {
  job.beams.any(beam => span <= beam.length <= job.longest_beam_allowed())
}

fn keep_if_useful(edit kept: List<Partial>, partial: Partial) {
  claim has_support(kept, partial.support, partial.last_foot, partial.taken)
  claim every support: Int {
    every foot: Int {
      every taken: Int {
        if has_support(old kept, support, foot, taken) { has_support(kept, support, foot, taken) }
      }
    }
  }

  claim every other in kept { other == partial or (old kept).has(other) }

  if kept.any(other => other.is_as_good_as(partial)) { return }
  kept.retain(other => not partial.is_as_good_as(other))
  kept.push(partial)
}

fn trace_back(partials: [Partial], last: Partial) -> Run {
  var standards: List<Position> = [last.standard], hung = Set<Int>(), at = last.previous
  for pair in reverse 0..Int(last.bay_count) {
    standards.push(partials[at].standard)
    if partials[at].hangs() { hung.add(pair) }
    at = partials[at].previous
  }

  Run { standards: standards.reversed(), hung }
}

fn can_end_at(rules: TieRules, right_end: Position, support: Position) -> Bool {
  support > 0 and right_end - support <= rules.across
}

// The furthest right that the next tie can be, or `support` if this standard can't add one. A tie
// further right is never worse for the standards that follow, so no other needs to be tried.
fn furthest_tie(
  rules: TieRules,
  anchorable: [Span],
  standard: Position,
  support: Position,
) -> Position {
  claim result >= support
  claim if are_in_order(anchorable) {
    every x in standard - rules.reach..=min(standard + rules.reach, support + rules.across) {
      if covers(anchorable, x) { x <= result }
    }
  }

  limit = min(standard + rules.reach, support + rules.across)
  support_after(rules, standard, support, last_up_to(anchorable, limit))
}

// The spot, if this standard can add a tie there, or else `support`.
fn support_after(
  rules: TieRules,
  standard: Position,
  support: Position,
  spot: Position?,
) -> Position {
  if spot is some(x) and x >= standard - rules.reach and x > support { x } else { support }
}

// The first spot from `from` onward that's within this standard's reach.
fn leftmost_tie(rules: TieRules, anchorable: [Span], standard: Position, from: Int) -> Position? {
  claim if result is some(x) { from <= x <= standard + rules.reach }
  claim if are_in_order(anchorable) {
    every x in max(from, standard - rules.reach)..=standard + rules.reach {
      if covers(anchorable, x) { result is some(found) and found <= x }
    }
  }

  x = try first_from(anchorable, max(from, standard - rules.reach))
  if x <= standard + rules.reach { x } else { none }
}

// Where a line of ties meets the wall, and the index of the standard that it holds.
pub data Anchor { standard: Size, x: Position }

// The furthest tie of each standard that can add one, or none if they can't meet the spacing. A
// bearer that can't add one is listed too, with the furthest so far.
fn Run.furthest_anchors(self, rules: TieRules, anchorable: [Span]) -> List<Anchor>? {
  var anchors = List<Anchor>(), support = @standards[0]
  for index, standard in @standards {
    x = furthest_tie(rules, anchorable, standard, support)
    if x > support or @is_bearer(index) { anchors.push(Anchor { standard: index, x }) }
    support = x
  }

  if can_end_at(rules, @standards[@bay_count()], support) { anchors } else { none }
}

// The leftmost spot that each of these pairs can have if they're all tied, or none if they can't
// be.
fn Run.leftmost_spots(
  self,
  rules: TieRules,
  anchorable: [Span],
  pairs: [Size],
) -> Map<Size, Position>? {
  var spots = Map<Size, Position>(), free_from = 0
  for pair in pairs {
    if spots.has(pair) { continue }
    x = try leftmost_tie(rules, anchorable, @standards[pair], free_from)
    spots[pair] = x
    free_from = x + 1
  }

  spots
}

pub fn Run.can_be_tied(self, rules: TieRules, anchorable: [Span], ties_bearers: Bool) -> Bool {
  @furthest_anchors(rules, anchorable) is not none
    and (not ties_bearers or @leftmost_spots(rules, anchorable, @bearers()) is not none)
}

// These standards' bays, in the same order, where they have the most even overhang of all the
// positions that allow two lines of ties and need no beam.
pub fn slide_for_two_lines(job: Job, anchorable: [Span], standards: [Position]) -> Run? {
  claim every layout: Layout {
    if is_slid_to(job, anchorable, standards, layout, layout.standards[0]) { result is not none }
  }

  side = job.overhang.side
  kept_clear = mark_stretches(job)
  excess = standards[standards.size - 1] - standards[0] - job.wall.length

  var left_ends = List<Int>()
  for left in max(-side, -excess)..min(0, side - excess) + 1 {
    invariant every layout: Layout {
      if is_slid_to(job, anchorable, standards, layout, layout.standards[0]) {
        layout.standards[0] >= left or not left_ends.is_empty()
      }
    }

    stands = not standards.any(x => kept_clear[x - standards[0] + left + side])
    if stands and allows_two_lines(job, anchorable, standards, left) { left_ends.push(left) }
  }

  best = try left_ends.min_by(left => (excess + 2 * left).abs())
  Run { standards: standards.map(x => x - standards[0] + best) }
}

// Whether these standards, moved so that the first is at `left`, can meet the spacing, and two can
// each have a spot. Then one set of lines does both, as it does for bearers.
fn allows_two_lines(job: Job, anchorable: [Span], standards: [Position], left: Position) -> Bool {
  claim every layout: Layout {
    if is_slid_to(job, anchorable, standards, layout, left) { result }
  }

  shift = left - standards[0]
  var support = left, spots = 0, free_from = 0
  for pair, standard in standards {
    invariant every layout: Layout {
      if is_slid_to(job, anchorable, standards, layout, left) {
        support >= support_before(layout, pair)
          and has_as_many_spots(layout, pair, spots, free_from)
      }
    }

    spec before = (support, spots, free_from)
    support = furthest_tie(job.ties, anchorable, standard + shift, support)
    if leftmost_tie(job.ties, anchorable, standard + shift, free_from) is some(x) {
      spots += 1
      free_from = x + 1
    }

    prove every layout: Layout {
      if is_slid_to(job, anchorable, standards, layout, left) {
        support >= support_before(layout, pair + 1)
          and has_as_many_spots(layout, pair + 1, spots, free_from)
      }
    } by {
      pass_standard(job, anchorable, layout, pair, before.0)
      take_leftmost(job, anchorable, layout, pair, before.1, before.2)
    }
  }

  spots >= 2 and can_end_at(job.ties, standards[standards.size - 1] + shift, support)
}

// Ties the bearers, and the first and the last pair that can be tied, and skips the others that the
// spacing doesn't need. If spots are short, the bearers have them, and then the first pair.
pub fn Run.anchors(self, rules: TieRules, anchorable: [Span]) -> List<Anchor>? {
  var furthest = try @furthest_anchors(rules, anchorable)
  bearers = @bearers()
  required = @leftmost_spots(rules, anchorable, [furthest[0].standard] + bearers) else {
    furthest.retain(anchor => anchor.standard >= bearers[0])
    try @leftmost_spots(rules, anchorable, bearers)
  }

  anchors = @needed_anchors(rules, anchorable, furthest, required)
  end = furthest[furthest.size - 1]
  last_pair = @standards.partition_point(standard => standard - rules.reach <= end.x) - 1
  if last_pair == end.standard { return anchors }

  // An earlier pair has taken the furthest spot of all, so its line is handed to the last pair. If
  // that was a bearer's line or the first pair's, it needs another.
  if @is_bearer(end.standard) {
    with_last =
      @leftmost_spots(rules, anchorable, required.keys() + [last_pair]) else return anchors
    furthest.push(Anchor { ..end, standard: last_pair })
    return @needed_anchors(rules, anchorable, furthest, with_last)
  }

  if furthest.size == 1 {
    x = last_up_to(anchorable, end.x - 1) else return anchors
    if x < @standards[end.standard] - rules.reach { return anchors }
    furthest.insert(0, Anchor { ..end, x })
  }

  furthest[furthest.size - 1].standard = last_pair
  handed_on = @needed_anchors(rules, anchorable, furthest, required)
  if anchors.size == 1 or handed_on.size == anchors.size { return handed_on }

  // That took another line, which may be spared if the last moves only as far as its reach needs.
  low = max(anchors[anchors.size - 1].x, @standards[last_pair] - rules.reach)
  furthest[furthest.size - 1].x = first_from(anchorable, low) else panic("`end` is anchorable")
  held_back = @needed_anchors(rules, anchorable, furthest, required)
  if held_back.size < handed_on.size { held_back } else { handed_on }
}

// The last of `furthest`, the `required` pairs, and those between that the spacing needs. Each tie
// is as near its standard as the wall and the tie on its right allow. A required pair's may go back
// to its leftmost spot, and the others stay past the furthest tie of any earlier standard.
fn Run.needed_anchors(
  self,
  rules: TieRules,
  anchorable: [Span],
  furthest: [Anchor],
  required: Map<Size, Position>,
) -> List<Anchor> {
  // Going from right to left, any spot up to a standard's furthest can be reached from its left.
  var anchors = List<Anchor>(), held_from: Int = @standards[@bay_count()]
  for i, anchor in reverse furthest {
    needed = held_from - rules.across
    leftmost = required.get(anchor.standard)
    if leftmost is none and i < furthest.size - 1 and furthest[i - 1].x >= needed { continue }

    standard = @standards[anchor.standard]
    low = max(max(needed, standard - rules.reach), leftmost else (furthest[i - 1].x + 1))
    high = last_up_to(anchorable, min(anchor.x, held_from - 1)) else panic("it was left a spot")
    x = nearest(anchorable, standard, low, high)
    anchors.push(Anchor { ..anchor, x })
    held_from = x
  }

  anchors.reversed()
}
