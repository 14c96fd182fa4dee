// The rules for a layout, as the proofs use them. Their numbers are those in NOTES.md.
// `Layout.is_valid_for` is proved to agree with them. Keep the two apart, so that a slip in either
// breaks that proof.
part proofs/rules

import ./job { Job, Opening, Stretch }
import ./layout { Layout, Position, TieLine }

pub spec fn keeps_rules(layout: Layout, job: Job) -> Bool {
  is_stock_run(job, layout.standards)
    and is_stock_stack(job, layout.levels)
    and is_supported(job, layout.standards)
    and gives_headroom(job, layout.levels[1])
    and ties_run(job, layout.standards, layout.tie_lines)
    and ties_every_bearer(job, layout.standards, layout.tie_lines)
    and every line in layout.tie_lines { ties_stack(job, layout.levels, line) }
}

// Rules 1 and 2, along the wall.
pub spec fn is_stock_run(job: Job, standards: [Position]) -> Bool {
  standards.size >= 2
    and standards[0] <= 0 <= standards[0] + job.overhang.side
    and job.wall.length <= standards[standards.size - 1] <= job.wall.length + job.overhang.side
    and every i in 1..standards.size {
      any bay in job.bays { standards[i - 1] + bay.length == standards[i] }
    }
}

// Rules 1 and 2, going up.
pub spec fn is_stock_stack(job: Job, levels: [Position]) -> Bool {
  levels.size >= 2
    and levels[0] == 0
    and job.wall.height <= levels[levels.size - 1] <= job.wall.height + job.overhang.top
    and every i in 1..levels.size {
      any lift in job.lifts { levels[i - 1] + lift.height == levels[i] }
    }
}

// Rules 3 and 4, along the wall.
pub spec fn ties_run(job: Job, standards: [Position], lines: [TieLine]) -> Bool {
  standards.size > 0
    and lines.size > 0
    and lines[0].x <= standards[0] + job.ties.across
    and standards[standards.size - 1] <= lines[lines.size - 1].x + job.ties.across
    and (every line in lines {
      line.standard < standards.size
        and line.x - job.ties.reach <= standards[line.standard] <= line.x + job.ties.reach
    })
    and every i in 1..lines.size {
      lines[i - 1].standard < lines[i].standard
        and lines[i - 1].x < lines[i].x <= lines[i - 1].x + job.ties.across
    }
}

// Rules 3 and 4, going up one line.
pub spec fn ties_stack(job: Job, levels: [Position], line: TieLine) -> Bool {
  heights = line.heights
  levels.size > 0
    and heights.size > 0
    and heights[0] <= job.ties.up
    and levels[levels.size - 1] <= heights[heights.size - 1] + job.ties.up
    and (every y in heights { levels.has(y) and takes_tie(job, line.x, y) })
    and every i in 1..heights.size { heights[i - 1] < heights[i] <= heights[i - 1] + job.ties.up }
}

// Rule 3: the spot is above the ground, and has its clearance of solid wall around it.
pub spec fn takes_tie(job: Job, x: Int, y: Int) -> Bool {
  y > 0
    and min(min(x, job.wall.length - x), job.wall.height - y) >= job.ties.clearance
    and every opening in job.openings { distance_to(opening, x, y) >= job.ties.clearance }
}

// Sideways or upright, whichever is more.
pub spec fn distance_to(opening: Opening, x: Int, y: Int) -> Int {
  sideways = max(opening.left - x, x - opening.left - opening.width)
  upright = max(opening.bottom - y, y - opening.bottom - opening.height)
  max(sideways, upright)
}

// Rules 10 and 11, and rule 2 for a beam: each pair either stands or can hang.
pub spec fn is_supported(job: Job, standards: [Position]) -> Bool {
  every i in 0..standards.size {
    if is_kept_clear(job, standards[i]) { can_hang(job, standards, i) }
  }
}

pub spec fn is_kept_clear(job: Job, x: Int) -> Bool {
  any stretch in job.keep_clear { 0 < x - stretch.left < stretch.width }
}

pub spec fn can_hang(job: Job, standards: [Position], pair: Int) -> Bool {
  0 < pair < standards.size - 1
    and not is_kept_clear(job, standards[pair - 1])
    and not is_kept_clear(job, standards[pair + 1])
    and any beam in job.beams {
      standards[pair - 1] + beam.length >= standards[pair + 1]
        and beam.length - job.overhang.side <= job.wall.length + job.overhang.side
    }
}

// Rules 10 and 11: the pair has to hang, and this is the shortest stock beam over its two bays.
pub spec fn hangs_from(job: Job, standards: [Position], pair: Int, length: Int) -> Bool {
  0 < pair < standards.size - 1
    and is_kept_clear(job, standards[pair])
    and standards[pair - 1] + length >= standards[pair + 1]
    and (any beam in job.beams { beam.length == length })
    and every beam in job.beams {
      beam.length >= length or standards[pair - 1] + beam.length < standards[pair + 1]
    }
}

// Rule 2, for a beam. Slid as far right as its left pair and the overhang let it go, one of this
// length reaches its right pair, and doesn't pass the overhang on the left.
pub spec fn can_lie_within_overhang(
  job: Job,
  standards: [Position],
  pair: Int,
  length: Int,
) -> Bool {
  if not 0 < pair < standards.size - 1 { return false }
  start = min(standards[pair - 1], job.wall.length + job.overhang.side - length)
  -job.overhang.side <= start and standards[pair + 1] <= start + length
}

// Rule 11, on ties.
pub spec fn ties_every_bearer(job: Job, standards: [Position], lines: [TieLine]) -> Bool {
  every pair in 0..standards.size {
    if carries_beam(job, standards, pair) {
      any line in lines { line.standard == pair }
    }
  }
}

// A beam rests on this pair, since one that's next to it hangs.
pub spec fn carries_beam(job: Job, standards: [Position], pair: Int) -> Bool {
  (0 < pair < standards.size and is_kept_clear(job, standards[pair - 1]))
    or (0 <= pair < standards.size - 1 and is_kept_clear(job, standards[pair + 1]))
}

// Rule 10, on headroom.
pub spec fn gives_headroom(job: Job, first_deck: Int) -> Bool {
  every stretch in job.keep_clear { stretch.headroom <= first_deck }
}

// Rule 6.
pub spec fn has_no_layout(job: Job) -> Bool {
  every layout: Layout { not keeps_rules(layout, job) }
}

// Rule 7, on height.
pub spec fn has_highest_ties(layout: Layout, job: Job) -> Bool {
  every index in 0..layout.tie_lines.size { is_highest(layout, job, index) }
}

pub spec fn is_highest(layout: Layout, job: Job, index: Int) -> Bool {
  require 0 <= index < layout.tie_lines.size

  every moved: TieLine {
    if could_replace(layout, job, index, moved) {
      every y in moved.heights { layout.tie_lines[index].heights.any(tie => tie >= y) }
    }
  }
}

// The layout would keep the other rules if one of its standards had this line in place of its own.
pub spec fn could_replace(layout: Layout, job: Job, index: Int, moved: TieLine) -> Bool {
  require 0 <= index < layout.tie_lines.size

  moved.standard == layout.tie_lines[index].standard
    and keeps_rules(
      Layout { ..layout, tie_lines: layout.tie_lines.with_item_at(index, moved) },
      job,
    )
}

// Rule 8.
pub spec fn has_tied_ends(layout: Layout, job: Job) -> Bool {
  lines = layout.tie_lines
  lines.size > 0 and every line: TieLine {
    if could_hold(layout, job, line) {
      (lines[0].standard <= line.standard or crowds_out_first(layout, job))
        and (line.standard <= lines[lines.size - 1].standard or crowds_out_last(layout, job))
    }
  }
}

// The first few lines hold pairs that carry beams, and have every spot of those pairs and of the
// earlier ones. So an earlier pair could only be tied in place of one of them.
pub spec fn crowds_out_first(layout: Layout, job: Job) -> Bool {
  lines = layout.tie_lines
  any k in 0..lines.size {
    (every i in 0..=k { carries_beam(job, layout.standards, lines[i].standard) })
      and leave_no_spot(layout, job, lines[..k + 1], 0, lines[k].standard + 1)
  }
}

// The same for the last few lines, but one of them may be the very first, with or without a beam.
pub spec fn crowds_out_last(layout: Layout, job: Job) -> Bool {
  lines = layout.tie_lines
  any k in 0..lines.size {
    (every i in max(k, 1)..lines.size { carries_beam(job, layout.standards, lines[i].standard) })
      and leave_no_spot(layout, job, lines[k..], lines[k].standard, layout.standards.size)
  }
}

// These lines have every spot from which one of the pairs in `from..to` could be held.
pub spec fn leave_no_spot(layout: Layout, job: Job, lines: [TieLine], from: Int, to: Int) -> Bool {
  every other: TieLine {
    if could_hold(layout, job, other) and from <= other.standard < to {
      any line in lines { line.x == other.x }
    }
  }
}

// With the layout's bays and lifts, this line could hold its pair, wherever the other lines are.
pub spec fn could_hold(layout: Layout, job: Job, line: TieLine) -> Bool {
  line.standard < layout.standards.size
    and line.x - job.ties.reach <= layout.standards[line.standard] <= line.x + job.ties.reach
    and is_stock_stack(job, layout.levels)
    and ties_stack(job, layout.levels, line)
}

// Rule 7, on nearness.
pub spec fn has_nearest_ties(layout: Layout, job: Job) -> Bool {
  every index in 0..layout.tie_lines.size { is_nearest(layout, job, index) }
}

// Any line that could take this one's place, and is nearer its standards, has a lower top tie.
pub spec fn is_nearest(layout: Layout, job: Job, index: Int) -> Bool {
  require 0 <= index < layout.tie_lines.size

  line = layout.tie_lines[index]
  line.standard < layout.standards.size and every moved: TieLine {
    standard = layout.standards[line.standard]
    is_nearer = (moved.x - standard).abs() < (line.x - standard).abs()
    if could_replace(layout, job, index, moved) and is_nearer {
      every y in moved.heights { line.heights.any(tie => tie > y) }
    }
  }
}

// Rule 9.
pub spec fn has_two_lines_if_possible(layout: Layout, job: Job) -> Bool {
  layout.tie_lines.size >= 2 or every other: Layout {
    not (other.levels == layout.levels and stands_on_two_lines(job, layout.standards, other))
  }
}

// The layout is valid, with no beam and at least two lines, and has these standards' bays in the
// same order, wherever along the wall it stands.
pub spec fn stands_on_two_lines(job: Job, standards: [Position], layout: Layout) -> Bool {
  keeps_rules(layout, job)
    and layout.tie_lines.size >= 2
    and (every x in layout.standards { not is_kept_clear(job, x) })
    and layout.standards.size == standards.size
    and every i in 0..standards.size {
      layout.standards[i] - layout.standards[0] == standards[i] - standards[0]
    }
}
