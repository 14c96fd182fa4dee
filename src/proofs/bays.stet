// Why `best_run` misses no run. At each standard of any layout that could be anchored, it has a
// partial run whose ties reach at least as far as the layout's do, whose last foot is at least as
// far along, and whose bearers have taken no more of the wall.
part of bays

spec fn has_support(partials: [Partial], support: Int, foot: Int, taken: Taken) -> Bool {
  any partial in partials {
    partial.support >= support and partial.last_foot >= foot and partial.taken <= taken
  }
}

// The row has what a run becomes at this standard, unless that leaves it untied or unsupported.
spec fn goes_on_from(
  job: Job,
  anchorable: [Span],
  row: [Partial],
  standard: Position,
  before: Partial,
) -> Bool {
  hangs = is_kept_clear(job, standard)
  foot: Int = if hangs { before.last_foot } else { standard }
  support = furthest_tie(job.ties, anchorable, standard, before.support)
  taken = before.taken_at(job.ties, anchorable, standard, hangs) else return true
  standard - job.ties.reach - before.support > job.ties.across
    or (before.hangs() and (hangs or not has_beam_for(job, standard - before.last_foot)))
    or has_support(row, support, foot, taken)
}

// The row goes on from each partial run that ends one such bay before it.
spec fn adds_bay(
  job: Job,
  anchorable: [Span],
  partials: [Partial],
  starts: [u32],
  standard: Position,
  here: [Partial],
  bay: Int,
) -> Bool {
  row = standard - bay + job.overhang.side
  if 0 <= row < starts.size - 1 {
    every at in starts[row]..starts[row + 1] {
      at < partials.size and goes_on_from(job, anchorable, here, standard, partials[at])
    }
  } else {
    true
  }
}

spec fn is_full_row(
  job: Job,
  anchorable: [Span],
  partials: [Partial],
  starts: [u32],
  standard: Position,
  here: [Partial],
) -> Bool {
  (every partial in here { partial.standard == standard })
    and (standard > 0
      or is_kept_clear(job, standard)
      or has_support(
        here,
        furthest_tie(job.ties, anchorable, standard, standard),
        standard,
        nothing_taken,
      ))
    and every bay in job.bays {
      adds_bay(job, anchorable, partials, starts, standard, here, bay.length)
    }
}

// Where the j-th pair stands, or the one before it if it hangs.
spec fn foot_at(job: Job, layout: Layout, j: Int) -> Int {
  require 0 <= j < layout.standards.size

  if j > 0 and is_kept_clear(job, layout.standards[j]) {
    layout.standards[j - 1]
  } else {
    layout.standards[j]
  }
}

// What `Partial.taken` would be at the j-th pair, if every one of the layout's lines counted.
spec fn taken_by(job: Job, layout: Layout, j: Int) -> Taken {
  require 0 <= j < layout.standards.size

  if j > 0 and is_kept_clear(job, layout.standards[j - 1]) {
    Taken { first_free: i32(max(support_before(layout, j + 1), 0)), has_spot: true }
  } else {
    free = max(max(support_before(layout, j), 0) + 1, layout.standards[j] - job.ties.reach)
    Taken { first_free: i32(free), has_spot: false }
  }
}

spec fn row_has(
  job: Job,
  partials: [Partial],
  starts: [u32],
  standard: Int,
  support: Int,
  foot: Int,
  taken: Taken,
) -> Bool {
  row = standard + job.overhang.side
  0 <= row < starts.size - 1 and any at in starts[row]..starts[row + 1] {
    at < partials.size
      and partials[at].standard == standard
      and partials[at].support >= support
      and partials[at].last_foot >= foot
      and partials[at].taken <= taken
  }
}

spec fn keeps_pace_with(job: Job, partials: [Partial], starts: [u32], layout: Layout) -> Bool {
  opaque

  every j, standard in layout.standards {
    if standard + job.overhang.side < starts.size - 1 {
      row_has(
        job,
        partials,
        starts,
        standard,
        support_before(layout, j + 1),
        foot_at(job, layout, j),
        taken_by(job, layout, j),
      )
    }
  }
}

spec fn keeps_pace(job: Job, anchorable: [Span], partials: [Partial], starts: [u32]) -> Bool {
  every layout: Layout {
    if are_in_order(anchorable) and is_anchorable(job, anchorable, layout) {
      keeps_pace_with(job, partials, starts, layout)
    }
  }
}

proof fn start(job: Job, anchorable: [Span]) {
  claim keeps_pace(job, anchorable, [], [0])

  prove every layout: Layout {
    if is_anchorable(job, anchorable, layout) { keeps_pace_with(job, [], [0], layout) }
  } by {
    rises(layout.standards)
  }
}

// A bearer's line is in reach, can be anchored, and is past the line before it.
proof fn hold_bearer(job: Job, anchorable: [Span], layout: Layout, j: Int) {
  require are_in_order(anchorable), is_anchorable(job, anchorable, layout)
  require carries_beam(job, layout.standards, j)

  spec x = support_before(layout, j + 1)

  claim covers(anchorable, x) and x > max(support_before(layout, j), 0)
  claim (x - layout.standards[j]).abs() <= job.ties.reach
}

// A run that has taken no more than the layout has a spot for each bearer, and still has no more.
proof fn leave_spots(job: Job, anchorable: [Span], layout: Layout, j: Int, before: Partial) {
  require are_in_order(anchorable), is_anchorable(job, anchorable, layout)
  require 0 < j < layout.standards.size, before.standard == layout.standards[j - 1]
  require before.last_foot >= foot_at(job, layout, j - 1)
  require before.taken <= taken_by(job, layout, j - 1)

  spec standard = layout.standards[j]

  claim before.taken_at(job.ties, anchorable, standard, is_kept_clear(job, standard)) is some(taken)
    and taken <= taken_by(job, layout, j)

  if carries_beam(job, layout.standards, j - 1) { hold_bearer(job, anchorable, layout, j - 1) }
  if carries_beam(job, layout.standards, j) { hold_bearer(job, anchorable, layout, j) }
}

proof fn reach_standard(
  job: Job,
  anchorable: [Span],
  partials: [Partial],
  starts: [u32],
  here: [Partial],
  layout: Layout,
  j: Int,
) {
  require are_in_order(anchorable), is_anchorable(job, anchorable, layout)
  require 0 <= j < layout.standards.size, starts.size == layout.standards[j] + job.overhang.side + 1
  require keeps_pace_with(job, partials, starts, layout)
  require is_full_row(job, anchorable, partials, starts, layout.standards[j], here)

  claim has_support(
    here,
    support_before(layout, j + 1),
    foot_at(job, layout, j),
    taken_by(job, layout, j),
  )

  if j > 0 {
    spec previous = layout.standards[j - 1]
    spec row = previous + job.overhang.side
    prove every at in starts[row]..starts[row + 1] {
      if partials[at].support >= support_before(layout, j)
          and partials[at].standard == previous
          and partials[at].last_foot >= foot_at(job, layout, j - 1)
          and partials[at].taken <= taken_by(job, layout, j - 1) {
        has_support(
          here,
          support_before(layout, j + 1),
          foot_at(job, layout, j),
          taken_by(job, layout, j),
        )
      }
    } by {
      pass_standard(job, anchorable, layout, j, partials[at].support)
      leave_spots(job, anchorable, layout, j, partials[at])
    }
  }
}

proof fn keep_pace_with(
  job: Job,
  anchorable: [Span],
  partials: [Partial],
  starts: [u32],
  standard: Position,
  here: [Partial],
  layout: Layout,
  more_starts: [u32],
) {
  require are_in_order(anchorable), is_anchorable(job, anchorable, layout)
  require starts.size == standard + job.overhang.side + 1,
    starts.size > 0,
    starts[starts.size - 1] == partials.size
  require more_starts.size == starts.size + 1,
    more_starts[..starts.size] == starts,
    more_starts[starts.size] == partials.size + here.size
  require keeps_pace_with(job, partials, starts, layout)
  require is_full_row(job, anchorable, partials, starts, standard, here)

  claim keeps_pace_with(job, partials + here, more_starts, layout)

  prove every j in 0..layout.standards.size {
    if layout.standards[j] == standard {
      row_has(
        job,
        partials + here,
        more_starts,
        standard,
        support_before(layout, j + 1),
        foot_at(job, layout, j),
        taken_by(job, layout, j),
      )
    }
  } by {
    reach_standard(job, anchorable, partials, starts, here, layout, j)
  }
}
