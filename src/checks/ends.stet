// The check that the first and the last pair of standards that can be tied both are, if there are
// spots enough. It shares only the strips with the code that chooses the pairs.
import ../job { Job }
import ../layout { Layout, TieLine }
import ../rules {
  carries_beam, could_hold, crowds_out_first, crowds_out_last, has_tied_ends, leave_no_spot,
}
import ../spans { Span }
import ../strips { Strip, are_strips_of }
import ./spots { can_tie_above }

pub fn ties_both_ends(layout: Layout, job: Job, strips: [Strip]) -> Bool {
  proved require are_strips_of(job, strips)
  claim if result { has_tied_ends(layout, job) }

  first = layout.tie_lines.first() else return false
  last = layout.tie_lines[layout.tie_lines.size - 1]
  wall = Span { first: 0, last: job.wall.length }
  if can_hold_any(layout, job, strips, 0, first.standard, wall)
      and not is_first_crowded_out(layout, job, strips) {
    return false
  }

  not can_hold_any(layout, job, strips, last.standard + 1, layout.standards.size, wall)
    or is_last_crowded_out(layout, job, strips)
}

// Looks at the lines as far as the first that has no spot further right.
fn is_first_crowded_out(layout: Layout, job: Job, strips: [Strip]) -> Bool {
  proved require are_strips_of(job, strips)
  claim if result { crowds_out_first(layout, job) }

  lines = layout.tie_lines
  stuck = lines.find_where(line => {
    right = Span { first: line.x + 1, last: job.wall.length }
    not can_hold_any(layout, job, strips, line.standard, line.standard + 1, right)
  }) else return false

  (every i in 0..=stuck { holds_bearer(layout, job, lines[i]) })
    and have_every_spot(layout, job, strips, lines[..stuck + 1], 0, lines[stuck].standard + 1)
}

// Looks at the lines from the last that has no spot further left.
fn is_last_crowded_out(layout: Layout, job: Job, strips: [Strip]) -> Bool {
  proved require are_strips_of(job, strips)
  claim if result { crowds_out_last(layout, job) }

  lines = layout.tie_lines
  stuck = lines.find_last_where(line => {
    left = Span { first: 0, last: line.x - 1 }
    not can_hold_any(layout, job, strips, line.standard, line.standard + 1, left)
  }) else return false

  from = lines[stuck].standard
  (every i in max(stuck, 1)..lines.size { holds_bearer(layout, job, lines[i]) })
    and have_every_spot(layout, job, strips, lines[stuck..], from, layout.standards.size)
}

fn holds_bearer(layout: Layout, job: Job, line: TieLine) -> Bool {
  claim if result { carries_beam(job, layout.standards, line.standard) }

  line.standard < layout.standards.size and [line.standard - 1, line.standard + 1].any(pair => {
    layout.standards.get(pair) is some(x) and job.keep_clear.any(stretch => stretch.has(x))
  })
}

// Whether the pairs in `from..to` have no spot before, between or after these lines.
fn have_every_spot(
  layout: Layout,
  job: Job,
  strips: [Strip],
  lines: [TieLine],
  from: Int,
  to: Int,
) -> Bool {
  proved require are_strips_of(job, strips)
  claim if result { leave_no_spot(layout, job, lines, from, to) }

  var first = 0
  for at, line in lines {
    invariant every other: TieLine {
      if could_hold(layout, job, other) and from <= other.standard < to and other.x < first {
        any i in 0..at { lines[i].x == other.x }
      }
    }

    if can_hold_any(layout, job, strips, from, to, Span { first, last: line.x - 1 }) {
      return false
    }

    first = line.x + 1
  }

  not can_hold_any(layout, job, strips, from, to, Span { first, last: job.wall.length })
}

// Whether a line at any of these spots could hold one of the pairs in `from..to`.
fn can_hold_any(
  layout: Layout,
  job: Job,
  strips: [Strip],
  from: Int,
  to: Int,
  spots: Span,
) -> Bool {
  proved require are_strips_of(job, strips)
  claim every line: TieLine {
    if could_hold(layout, job, line) and from <= line.standard < to and spots.has(line.x) { result }
  }

  for pair in from..to {
    in_reach = Span {
      first: max(spots.first, layout.standards[pair] - job.ties.reach),
      last: min(spots.last, layout.standards[pair] + job.ties.reach),
    }

    if in_reach.first > in_reach.last { continue }
    if can_tie_above(job, layout.levels, strips, in_reach, 0) { return true }
  }

  false
}
