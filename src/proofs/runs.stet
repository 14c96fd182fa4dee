// Why no layout is tied further along the wall than a run that takes each standard's furthest tie.
part of runs

// How many of the lines hold standards before the j-th.
pub spec fn lines_before(lines: [TieLine], j: Int) -> Int {
  opaque

  claim 0 <= result <= lines.size
  claim result == 0 or lines[result - 1].standard < j
  claim every i in result..lines.size { lines[i].standard >= j }

  last = lines.last() else return 0
  if last.standard < j { lines.size } else { lines_before(lines[..lines.size - 1], j) }
}

// The last tie before the j-th standard, or else the left end.
pub spec fn support_before(layout: Layout, j: Int) -> Int {
  count = lines_before(layout.tie_lines, j)
  if count == 0 { layout.standards[0] } else { layout.tie_lines[count - 1].x }
}

// A run that's level with the layout before a standard is level with it after.
pub proof fn pass_standard(
  job: Job,
  anchorable: [Span],
  layout: Layout,
  j: Int,
  support: Position,
) {
  require are_in_order(anchorable), is_anchorable(job, anchorable, layout)
  require 0 <= j < layout.standards.size, support >= support_before(layout, j)

  spec standard = layout.standards[j]

  claim standard - job.ties.reach - support <= job.ties.across
  claim furthest_tie(job.ties, anchorable, standard, support) >= support_before(layout, j + 1)

  rises(layout.standards)
}
