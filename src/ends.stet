// The check that the first and the last pair of standards that can be tied both are. It shares only
// the strips with the code that chooses the pairs.
import ./bays { Span }
import ./highest { can_tie_above }
import ./job { Job }
import ./layout { Layout, TieLine }
import ./rules { could_hold, has_one_spot, has_tied_ends }
import ./strips { Strip, are_strips_of }

pub fn ties_both_ends(layout: Layout, job: Job, strips: [Strip]) -> Bool {
  proved require are_strips_of(job, strips)
  claim if result { has_tied_ends(layout, job) }

  first = layout.tie_lines.first() else return false
  last = layout.tie_lines[layout.tie_lines.size - 1]
  wall = Span { first: 0, last: job.wall.length }
  if can_hold_any(layout, job, strips, 0, first.standard, wall) { return false }

  not can_hold_any(layout, job, strips, last.standard + 1, layout.standards.size, wall)
    or is_only_spot(layout, job, strips, first.x)
}

fn is_only_spot(layout: Layout, job: Job, strips: [Strip], x: Int) -> Bool {
  proved require are_strips_of(job, strips)
  claim if result { has_one_spot(layout, job) }

  left = Span { first: 0, last: x - 1 }
  right = Span { first: x + 1, last: job.wall.length }
  not can_hold_any(layout, job, strips, 0, layout.standards.size, left)
    and not can_hold_any(layout, job, strips, 0, layout.standards.size, right)
}

// Whether a line at any of these spots could hold one of the pairs in `from..to`.
fn can_hold_any(
  layout: Layout,
  job: Job,
  strips: [Strip],
  from: Int,
  to: Int,
  spots: Span,
) -> Bool {
  proved require are_strips_of(job, strips)
  claim every line: TieLine {
    if could_hold(layout, job, line) and from <= line.standard < to and spots.has(line.x) { result }
  }

  for pair in from..to {
    in_reach = Span {
      first: max(spots.first, layout.standards[pair] - job.ties.reach),
      last: min(spots.last, layout.standards[pair] + job.ties.reach),
    }

    if can_tie_above(job, layout.levels, strips, in_reach, 0) { return true }
  }

  false
}
