// Slides a run along the wall, to where it can be held by two lines of ties.
import ../ground { mark_stretches }
import ../job { Job, max_millimeters }
import ../layout { Layout, Position }
import ../rules { rises, stands_on_two_lines }
import ../runs {
  Run, can_end_at, furthest_tie, is_anchorable, leftmost_tie, lines_before, pass_standard,
  support_before,
}
import ../spans { Span, are_in_order }

// These standards' bays, in the same order, where they have the most even overhang of all the
// positions that allow two lines of ties and need no beam.
pub fn slide_for_two_lines(job: Job, anchorable: [Span], standards: [Position]) -> Run? {
  claim every layout: Layout {
    if is_slid_to(job, anchorable, standards, layout, layout.standards[0]) { result is not none }
  }

  side = job.overhang.side
  kept_clear = mark_stretches(job)
  excess = standards[standards.size - 1] - standards[0] - job.wall.length

  var left_ends = List<Int>()
  for left in max(-side, -excess)..min(0, side - excess) + 1 {
    invariant every layout: Layout {
      if is_slid_to(job, anchorable, standards, layout, layout.standards[0]) {
        layout.standards[0] >= left or not left_ends.is_empty()
      }
    }

    stands = not standards.any(x => kept_clear[x - standards[0] + left + side])
    if stands and allows_two_lines(job, anchorable, standards, left) { left_ends.push(left) }
  }

  best = try left_ends.min_by(left => (excess + 2 * left).abs())
  Run { standards: standards.map(x => x - standards[0] + best) }
}

// Whether these standards, moved so that the first is at `left`, can meet the spacing, and two can
// each have a spot. Then one set of lines does both, as it does for bearers.
fn allows_two_lines(job: Job, anchorable: [Span], standards: [Position], left: Position) -> Bool {
  claim every layout: Layout {
    if is_slid_to(job, anchorable, standards, layout, left) { result }
  }

  shift = left - standards[0]
  var support = left, spots = 0, free_from = 0
  for pair, standard in standards {
    invariant every layout: Layout {
      if is_slid_to(job, anchorable, standards, layout, left) {
        support >= support_before(layout, pair)
          and has_as_many_spots(layout, pair, spots, free_from)
      }
    }

    spec before = (support, spots, free_from)
    support = furthest_tie(job.ties, anchorable, standard + shift, support)
    if leftmost_tie(job.ties, anchorable, standard + shift, free_from) is some(x) {
      spots += 1
      free_from = x + 1
    }

    prove every layout: Layout {
      if is_slid_to(job, anchorable, standards, layout, left) {
        support >= support_before(layout, pair + 1)
          and has_as_many_spots(layout, pair + 1, spots, free_from)
      }
    } by {
      pass_standard(job, anchorable, layout, pair, before.0)
      take_leftmost(job, anchorable, layout, pair, before.1, before.2)
    }
  }

  spots >= 2 and can_end_at(job.ties, standards[standards.size - 1] + shift, support)
}

// The layout has these standards' bays from `left` on, with no beam, and with two lines or more
// that are where they can go.
spec fn is_slid_to(
  job: Job,
  anchorable: [Span],
  standards: [Position],
  layout: Layout,
  left: Int,
) -> Bool {
  are_in_order(anchorable)
    and is_anchorable(job, anchorable, layout)
    and stands_on_two_lines(job, standards, layout)
    and layout.standards[0] == left
}

// Taking each pair's leftmost spot has tied as many pairs before the j-th as the layout does, or
// more, and has used up no more of the wall than that many of its lines do.
spec fn has_as_many_spots(layout: Layout, j: Int, spots: Int, free_from: Int) -> Bool {
  lines = layout.tie_lines
  spots >= lines_before(lines, j) and (spots >= lines.size or free_from <= lines[spots].x)
}

proof fn take_leftmost(
  job: Job,
  anchorable: [Span],
  layout: Layout,
  j: Int,
  spots: Int,
  free_from: Int,
) {
  require are_in_order(anchorable), is_anchorable(job, anchorable, layout)
  require 0 <= j < layout.standards.size, has_as_many_spots(layout, j, spots, free_from)
  require 0 <= free_from <= 3 * max_millimeters

  claim match leftmost_tie(job.ties, anchorable, layout.standards[j], free_from) {
    some(x) => has_as_many_spots(layout, j + 1, spots + 1, x + 1)
    none => has_as_many_spots(layout, j + 1, spots, free_from)
  }

  rises(layout.standards)
}
