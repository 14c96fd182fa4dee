// The search along the wall, for the best run of bays that can be tied within `anchorable`.
part proofs/bays

import ./ground { mark_stretches }
import ./job { Job, TieRules, max_millimeters }
import ./layout { Layout, Position }
import ./rules { carries_beam, is_kept_clear, rises }
import ./runs {
  Demand, Run, can_end_at, furthest_tie, is_anchorable, leftmost_tie, pass_standard, support_after,
  support_before,
}
import ./spans { Span, are_in_order, covers, last_up_to }

// A Position in half the room.
type Spot = i32 where -max_millimeters <= it <= 2 * max_millimeters

// How much of the wall is used up, as far as one pair, if each bearer takes its leftmost spot. The
// less that's used up, the earlier it is in the order.
type Taken {
  first_free: i32 where it >= 0,  // the first x that earlier pairs have left for this one
  has_spot: Bool,                 // whether this pair has taken that x, for a beam on its left
}

Taken is Ordered

const nothing_taken = Taken { first_free: 0, has_spot: false }

// The start of a run, as far as one of its standards. There's one or more for each millimeter, so
// its size decides the search's time and memory.
type Partial {
  standard: Spot,
  left_end: Spot,
  beam_count: i32,
  bay_count: i32,
  // The last pair that stands on the ground. If this one hangs, that's where its beam starts.
  last_foot: Spot,
  // The furthest tie that these standards can have, or `left_end` if they can't have one. A tie's
  // clearance keeps it above 0, and a left end never is.
  support: Spot,
  taken: Taken,
  previous: u32,  // the partial run that this adds a bay to, if it has any bays
}

// Whether this does as well as `other`, at the same standard, however the run goes on.
fn Partial.is_as_good_as(self, other: Partial) -> Bool {
  @support >= other.support
    and @last_foot >= other.last_foot
    and (@beam_count, @bay_count, -@left_end)
      <= (other.beam_count, other.bay_count, -other.left_end)
    and @taken <= other.taken
}

// What `taken` becomes at the next pair, or none if that leaves a bearer with no spot.
fn Partial.taken_at(
  self,
  rules: TieRules,
  anchorable: [Span],
  next: Position,
  next_hangs: Bool,
) -> Taken? {
  var free = Int(@taken.first_free) + if @taken.has_spot { 1 } else { 0 }
  if @hangs() {
    spot = try leftmost_tie(rules, anchorable, next, free)
    return Taken { first_free: i32(spot), has_spot: true }
  }

  if next_hangs and not @taken.has_spot {
    free = (try leftmost_tie(rules, anchorable, @standard, free)) + 1
  }

  // What's out of reach makes no difference, so runs that differ only in that compare as equals.
  Taken { first_free: i32(max(free, next - rules.reach)), has_spot: false }
}

fn Partial.hangs(self) -> Bool { @last_foot < @standard }

fn Partial.rank(self, job: Job) -> (Int, Int, Int, Int) {
  unevenness = (@standard - job.wall.length + @left_end).abs()
  (@beam_count, @bay_count, @standard - @left_end, unevenness)
}

// Of all the runs that cover the wall, keep its stretches clear and meet the demand, returns the
// one with the fewest beams, then the fewest bays, then the least overhang, then the most even.
//
// If some lines meet the spacing, and the bearers can each have a spot, then one set of lines does
// both: a bearer can take over any line that's in its way. So the two are followed separately.
pub fn best_run(job: Job, anchorable: [Span], demand: Demand = :spacing_and_bearers) -> Run? {
  claim if are_in_order(anchorable) {
    every layout: Layout {
      if is_anchorable(job, anchorable, layout) { result is not none }
    }
  }

  side = job.overhang.side
  kept_clear = mark_stretches(job)

  // The partial runs that end at x are partials[starts[x + side]..starts[x + side + 1]]. Like a
  // Partial, a start is kept small, since there's one for each millimeter.
  var partials = List<Partial>(), starts: List<u32> = [0], here = List<Partial>()
  proof start(job, anchorable)
  for standard in -side..job.wall.length + side + 1 {
    invariant starts.size == standard + side + 1 and starts[starts.size - 1] == partials.size
    invariant every j in 0..starts.size {
      every i in 0..j { starts[i] <= starts[j] }
    }

    invariant keeps_pace(job, anchorable, partials, starts)

    hangs = kept_clear[standard + side]
    find_partials(job, anchorable, demand, partials, starts, i32(standard), hangs, edit here)
    spec old_partials = partials
    spec old_starts = starts
    partials.extend(here)
    starts.push(u32(partials.size))
    prove every layout: Layout {
      if are_in_order(anchorable) and is_anchorable(job, anchorable, layout) {
        keeps_pace_with(job, partials, starts, layout)
      }
    } by {
      keep_pace_with(job, anchorable, old_partials, old_starts, standard, here, layout, starts)
    }
  }

  complete = partials[starts[job.wall.length + side]..].filter(
    partial => not partial.hangs() and can_end_at(job.ties, partial.standard, partial.support)
  )

  trace_back(partials, try complete.min_by(partial => partial.rank(job)))
}

// Fills `here` with the partial runs that end at this standard, and are worth going on with.
inline fn find_partials(
  job: Job,
  anchorable: [Span],
  demand: Demand,
  partials: [Partial],
  starts: [u32],
  standard: Spot,
  hangs: Bool,
  edit here: List<Partial>,
) {
  proved require starts.size == standard + job.overhang.side + 1
  proved require hangs == is_kept_clear(job, standard)
  claim is_full_row(job, anchorable, partials, starts, standard, here)

  // This is looked up once, since it's where most runs have their next tie.
  last_in_reach = last_up_to(anchorable, standard + job.ties.reach)

  here.clear()
  if standard <= 0 and not hangs {
    support = i32(furthest_tie(job.ties, anchorable, standard, standard))
    here.push(Partial {
      standard,
      left_end: standard,
      beam_count: 0,
      bay_count: 0,
      last_foot: standard,
      support,
      taken: nothing_taken,
      previous: 0,
    })
  }

  for bay in job.bays {
    row = standard - bay.length + job.overhang.side
    if row < 0 { continue }
    for at in starts[row]..starts[row + 1] {
      // No run so far is lost, though a better one may have taken its place.
      invariant every i in starts[row]..at {
        i < partials.size and goes_on_from(job, anchorable, here, standard, partials[i])
      }

      before = partials[at]
      if standard - job.ties.reach - before.support > job.ties.across { continue }
      if before.hangs() and (hangs or not has_beam_for(job, standard - before.last_foot)) {
        continue
      }

      var taken = nothing_taken
      if demand == :spacing_and_bearers {
        taken = before.taken_at(job.ties, anchorable, standard, hangs) else continue
      }

      support = if before.support + job.ties.across >= standard + job.ties.reach {
        support_after(job.ties, standard, before.support, last_in_reach)
      } else {
        furthest_tie(job.ties, anchorable, standard, before.support)
      }

      keep_if_useful(edit here, Partial {
        standard,
        left_end: before.left_end,
        beam_count: before.beam_count + if hangs { 1 } else { 0 },
        bay_count: before.bay_count + 1,
        last_foot: if hangs { before.last_foot } else { standard },
        support: i32(support),
        taken,
        previous: u32(at),
      })
    }
  }
}

fn has_beam_for(job: Job, span: Int) -> Bool {
  job.beams.any(beam => span <= beam.length <= job.longest_beam_allowed())
}

fn keep_if_useful(edit kept: List<Partial>, partial: Partial) {
  claim has_support(kept, partial.support, partial.last_foot, partial.taken)
  claim every support: Int {
    every foot: Int {
      every taken: Taken {
        if has_support(old kept, support, foot, taken) { has_support(kept, support, foot, taken) }
      }
    }
  }

  claim every other in kept { other == partial or (old kept).has(other) }

  if kept.any(other => other.is_as_good_as(partial)) { return }
  kept.retain(other => not partial.is_as_good_as(other))
  kept.push(partial)
}

fn trace_back(partials: [Partial], last: Partial) -> Run {
  var standards: List<Position> = [last.standard], hung = Set<Int>(), at = last.previous
  for pair in reverse 0..Int(last.bay_count) {
    standards.push(partials[at].standard)
    if partials[at].hangs() { hung.add(pair) }
    at = partials[at].previous
  }

  Run { standards: standards.reversed(), hung }
}
