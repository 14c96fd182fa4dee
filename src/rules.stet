// The rules for a layout, as the proofs use them. Their numbers are those in NOTES.md.
// `Layout.is_valid_for` is proved to agree with them. Keep the two apart, so that a slip in either
// breaks that proof.
import ./job { Job, Opening, Stretch }
import ./layout { Layout, Position, TieLine }

pub spec fn keeps_rules(layout: Layout, job: Job) -> Bool {
  is_stock_run(job, layout.standards)
    and is_stock_stack(job, layout.levels)
    and is_supported(job, layout.standards)
    and gives_headroom(job, layout.levels[1])
    and ties_run(job, layout.standards, layout.tie_lines)
    and ties_every_bearer(job, layout.standards, layout.tie_lines)
    and every line in layout.tie_lines { ties_stack(job, layout.levels, line) }
}

// Rules 1 and 2, along the wall.
pub spec fn is_stock_run(job: Job, standards: [Position]) -> Bool {
  standards.size >= 2
    and standards[0] <= 0 <= standards[0] + job.overhang.side
    and job.wall.length <= standards[standards.size - 1] <= job.wall.length + job.overhang.side
    and every i in 1..standards.size {
      any bay in job.bays { standards[i - 1] + bay.length == standards[i] }
    }
}

// Rules 1 and 2, going up.
pub spec fn is_stock_stack(job: Job, levels: [Position]) -> Bool {
  levels.size >= 2
    and levels[0] == 0
    and job.wall.height <= levels[levels.size - 1] <= job.wall.height + job.overhang.top
    and every i in 1..levels.size {
      any lift in job.lifts { levels[i - 1] + lift.height == levels[i] }
    }
}

// Rules 3 and 4, along the wall.
pub spec fn ties_run(job: Job, standards: [Position], lines: [TieLine]) -> Bool {
  standards.size > 0
    and lines.size > 0
    and lines[0].x <= standards[0] + job.ties.across
    and standards[standards.size - 1] <= lines[lines.size - 1].x + job.ties.across
    and (every line in lines {
      line.standard < standards.size
        and line.x - job.ties.reach <= standards[line.standard] <= line.x + job.ties.reach
    })
    and every i in 1..lines.size {
      lines[i - 1].standard < lines[i].standard
        and lines[i - 1].x < lines[i].x <= lines[i - 1].x + job.ties.across
    }
}

// Rules 3 and 4, going up one line.
pub spec fn ties_stack(job: Job, levels: [Position], line: TieLine) -> Bool {
  heights = line.heights
  levels.size > 0
    and heights.size > 0
    and heights[0] <= job.ties.up
    and levels[levels.size - 1] <= heights[heights.size - 1] + job.ties.up
    and (every y in heights { levels.has(y) and takes_tie(job, line.x, y) })
    and every i in 1..heights.size { heights[i - 1] < heights[i] <= heights[i - 1] + job.ties.up }
}

// Rule 3: the spot is above the ground, and has its clearance of solid wall around it.
pub spec fn takes_tie(job: Job, x: Int, y: Int) -> Bool {
  y > 0
    and min(min(x, job.wall.length - x), job.wall.height - y) >= job.ties.clearance
    and every opening in job.openings { distance_to(opening, x, y) >= job.ties.clearance }
}

// Sideways or upright, whichever is more.
pub spec fn distance_to(opening: Opening, x: Int, y: Int) -> Int {
  sideways = max(opening.left - x, x - opening.left - opening.width)
  upright = max(opening.bottom - y, y - opening.bottom - opening.height)
  max(sideways, upright)
}

// Rules 10 and 11, and rule 2 for a beam: each pair either stands or can hang.
pub spec fn is_supported(job: Job, standards: [Position]) -> Bool {
  every i in 0..standards.size {
    if is_kept_clear(job, standards[i]) { can_hang(job, standards, i) }
  }
}

pub spec fn is_kept_clear(job: Job, x: Int) -> Bool {
  any stretch in job.keep_clear { 0 < x - stretch.left < stretch.width }
}

pub spec fn can_hang(job: Job, standards: [Position], pair: Int) -> Bool {
  0 < pair < standards.size - 1
    and not is_kept_clear(job, standards[pair - 1])
    and not is_kept_clear(job, standards[pair + 1])
    and any beam in job.beams {
      standards[pair - 1] + beam.length >= standards[pair + 1]
        and beam.length - job.overhang.side <= job.wall.length + job.overhang.side
    }
}

// Rules 10 and 11: the pair has to hang, and this is the shortest stock beam over its two bays.
pub spec fn hangs_from(job: Job, standards: [Position], pair: Int, length: Int) -> Bool {
  0 < pair < standards.size - 1
    and is_kept_clear(job, standards[pair])
    and standards[pair - 1] + length >= standards[pair + 1]
    and (any beam in job.beams { beam.length == length })
    and every beam in job.beams {
      beam.length >= length or standards[pair - 1] + beam.length < standards[pair + 1]
    }
}

// Rule 11, on ties.
pub spec fn ties_every_bearer(job: Job, standards: [Position], lines: [TieLine]) -> Bool {
  every pair in 0..standards.size {
    if carries_beam(job, standards, pair) {
      any line in lines { line.standard == pair }
    }
  }
}

// A beam rests on this pair, since one that's next to it hangs.
pub spec fn carries_beam(job: Job, standards: [Position], pair: Int) -> Bool {
  (0 < pair < standards.size and is_kept_clear(job, standards[pair - 1]))
    or (0 <= pair < standards.size - 1 and is_kept_clear(job, standards[pair + 1]))
}

// Rule 10, on headroom.
pub spec fn gives_headroom(job: Job, first_deck: Int) -> Bool {
  every stretch in job.keep_clear { stretch.headroom <= first_deck }
}

// Rule 6.
pub spec fn has_no_layout(job: Job) -> Bool {
  every layout: Layout { not keeps_rules(layout, job) }
}

// Rule 7, on height.
pub spec fn has_highest_ties(layout: Layout, job: Job) -> Bool {
  every index in 0..layout.tie_lines.size { is_highest(layout, job, index) }
}

pub spec fn is_highest(layout: Layout, job: Job, index: Int) -> Bool {
  require 0 <= index < layout.tie_lines.size

  every moved: TieLine {
    if could_replace(layout, job, index, moved) {
      every y in moved.heights { layout.tie_lines[index].heights.any(tie => tie >= y) }
    }
  }
}

// The layout would keep the other rules if one of its standards had this line in place of its own.
pub spec fn could_replace(layout: Layout, job: Job, index: Int, moved: TieLine) -> Bool {
  require 0 <= index < layout.tie_lines.size

  moved.standard == layout.tie_lines[index].standard
    and keeps_rules(
      Layout { ..layout, tie_lines: layout.tie_lines.with_item_at(index, moved) },
      job,
    )
}

// Rule 8.
pub spec fn has_tied_ends(layout: Layout, job: Job) -> Bool {
  lines = layout.tie_lines
  lines.size > 0 and every line: TieLine {
    if could_hold(layout, job, line) {
      (lines[0].standard <= line.standard or crowds_out_first(layout, job))
        and (line.standard <= lines[lines.size - 1].standard or crowds_out_last(layout, job))
    }
  }
}

// The first few lines hold pairs that carry beams, and have every spot of those pairs and of the
// earlier ones. So an earlier pair could only be tied in place of one of them.
pub spec fn crowds_out_first(layout: Layout, job: Job) -> Bool {
  lines = layout.tie_lines
  any k in 0..lines.size {
    (every i in 0..=k { carries_beam(job, layout.standards, lines[i].standard) })
      and leave_no_spot(layout, job, lines[..k + 1], 0, lines[k].standard + 1)
  }
}

// The same for the last few lines, but one of them may be the very first, with or without a beam.
pub spec fn crowds_out_last(layout: Layout, job: Job) -> Bool {
  lines = layout.tie_lines
  any k in 0..lines.size {
    (every i in max(k, 1)..lines.size { carries_beam(job, layout.standards, lines[i].standard) })
      and leave_no_spot(layout, job, lines[k..], lines[k].standard, layout.standards.size)
  }
}

// These lines have every spot from which one of the pairs in `from..to` could be held.
pub spec fn leave_no_spot(layout: Layout, job: Job, lines: [TieLine], from: Int, to: Int) -> Bool {
  every other: TieLine {
    if could_hold(layout, job, other) and from <= other.standard < to {
      any line in lines { line.x == other.x }
    }
  }
}

// With the layout's bays and lifts, this line could hold its pair, wherever the other lines are.
pub spec fn could_hold(layout: Layout, job: Job, line: TieLine) -> Bool {
  line.standard < layout.standards.size
    and line.x - job.ties.reach <= layout.standards[line.standard] <= line.x + job.ties.reach
    and is_stock_stack(job, layout.levels)
    and ties_stack(job, layout.levels, line)
}

// Rule 7, on nearness.
pub spec fn has_nearest_ties(layout: Layout, job: Job) -> Bool {
  every index in 0..layout.tie_lines.size { is_nearest(layout, job, index) }
}

// Any line that could take this one's place, and is nearer its standards, has a lower top tie.
pub spec fn is_nearest(layout: Layout, job: Job, index: Int) -> Bool {
  require 0 <= index < layout.tie_lines.size

  line = layout.tie_lines[index]
  line.standard < layout.standards.size and every moved: TieLine {
    standard = layout.standards[line.standard]
    is_nearer = (moved.x - standard).abs() < (line.x - standard).abs()
    if could_replace(layout, job, index, moved) and is_nearer {
      every y in moved.heights { line.heights.any(tie => tie > y) }
    }
  }
}

// Rule 9.
pub spec fn has_two_lines_if_possible(layout: Layout, job: Job) -> Bool {
  layout.tie_lines.size >= 2 or every other: Layout {
    not (other.levels == layout.levels and stands_on_two_lines(job, layout.standards, other))
  }
}

// The layout is valid, with no beam and at least two lines, and has these standards' bays in the
// same order, wherever along the wall it stands.
pub spec fn stands_on_two_lines(job: Job, standards: [Position], layout: Layout) -> Bool {
  keeps_rules(layout, job)
    and layout.tie_lines.size >= 2
    and (every x in layout.standards { not is_kept_clear(job, x) })
    and layout.standards.size == standards.size
    and every i in 0..standards.size {
      layout.standards[i] - layout.standards[0] == standards[i] - standards[0]
    }
}

// The lemmas below say what a valid layout spares the scaffolder, in other terms than the rules.

// Nobody drills into a window or a door, or even into its edge.
pub proof fn no_tie_touches_an_opening(layout: Layout, job: Job, opening: Opening) {
  require layout.is_valid_for(job), job.openings.has(opening)

  claim every line in layout.tie_lines {
    every y in line.heights {
      not (0 <= line.x - opening.left <= opening.width
        and 0 <= y - opening.bottom <= opening.height)
    }
  }
}

// Any point that's nearer to a tie than the clearance is inside the wall's ends and top, and is in
// no opening.
pub proof fn no_tie_is_near_an_edge(layout: Layout, job: Job, line: TieLine, x: Int, y: Int) {
  require layout.is_valid_for(job), layout.tie_lines.has(line)
  require (x - line.x).abs() < job.ties.clearance
  require any height in line.heights { (y - height).abs() < job.ties.clearance }

  claim 0 < x < job.wall.length and y < job.wall.height
  claim every opening in job.openings {
    not (0 <= x - opening.left <= opening.width and 0 <= y - opening.bottom <= opening.height)
  }
}

// Any point of the wall is behind a bay and a lift, and both are in stock.
pub proof fn no_point_is_uncovered(layout: Layout, job: Job, x: Int, y: Int) {
  require layout.is_valid_for(job), 0 <= x <= job.wall.length, 0 <= y <= job.wall.height

  claim any i in 1..layout.standards.size {
    any bay in job.bays { layout.standards[i] - bay.length <= x <= layout.standards[i] }
  }

  claim any i in 1..layout.levels.size {
    any lift in job.lifts { layout.levels[i] - lift.height <= y <= layout.levels[i] }
  }

  spec i = gap_at(layout.standards, x, 1)
  prove any bay in job.bays { layout.standards[i] - bay.length <= x <= layout.standards[i] }
  spec k = gap_at(layout.levels, y, 1)
  prove any lift in job.lifts { layout.levels[k] - lift.height <= y <= layout.levels[k] }
}

// The index of the far side of a gap that has `point`, found by walking on from `at`.
spec fn gap_at(sides: [Position], point: Int, at: Int) -> Int {
  require 0 < at < sides.size, sides[at - 1] <= point <= sides[sides.size - 1]

  claim 0 < result < sides.size and sides[result - 1] <= point <= sides[result]

  if point <= sides[at] { at } else { gap_at(sides, point, at + 1) }
}

// No standard and no deck at all stands further out than the overhang allows.
pub proof fn nothing_passes_the_overhang(layout: Layout, job: Job) {
  require layout.is_valid_for(job)

  claim every x in layout.standards {
    -job.overhang.side <= x <= job.wall.length + job.overhang.side
  }

  claim every y in layout.levels { 0 <= y <= job.wall.height + job.overhang.top }

  rises(layout.standards)
  rises(layout.levels)
}

pub proof fn rises(positions: [Position]) {
  require every i in 1..positions.size { positions[i - 1] < positions[i] }

  claim every j in 0..positions.size {
    every i in 0..j { positions[i] < positions[j] }
  }
}

// Any pair that's over a stretch is held up: there's a pair on free ground to each side of it, with
// no other between them, and some stock beam reaches from one to the other.
pub proof fn no_foot_is_in_a_stretch(layout: Layout, job: Job, stretch: Stretch, pair: Int) {
  require layout.is_valid_for(job), job.keep_clear.has(stretch), 0 <= pair < layout.standards.size
  require stretch.left < layout.standards[pair] < stretch.left + stretch.width

  claim 0 < pair < layout.standards.size - 1
  claim every other in job.keep_clear {
    every foot in [layout.standards[pair - 1], layout.standards[pair + 1]] {
      foot <= other.left or other.left + other.width <= foot
    }
  }

  claim any beam in job.beams {
    layout.standards[pair + 1] - layout.standards[pair - 1] <= beam.length
  }
}

// No bridge passes the overhang: there's a stock beam that can be slid along the pairs on both
// sides of a hung one until neither of its ends does.
pub proof fn no_beam_passes_the_overhang(layout: Layout, job: Job, pair: Int) {
  require layout.is_valid_for(job), 0 <= pair < layout.standards.size
  require is_kept_clear(job, layout.standards[pair])

  claim any beam in job.beams {
    can_lie_within_overhang(job, layout.standards, pair, beam.length)
  }

  nothing_passes_the_overhang(layout, job)
}

// Slid as far right as its left pair and the overhang let it go, a beam of this length reaches its
// right pair, and doesn't pass the overhang on the left.
pub spec fn can_lie_within_overhang(
  job: Job,
  standards: [Position],
  pair: Int,
  length: Int,
) -> Bool {
  if not 0 < pair < standards.size - 1 { return false }
  start = min(standards[pair - 1], job.wall.length + job.overhang.side - length)
  -job.overhang.side <= start and standards[pair + 1] <= start + length
}

// No bridge stands free: the pair on each side of one that's over a stretch has a tie of its
// own, in solid wall and within its reach.
pub proof fn no_beam_rests_on_a_loose_pair(layout: Layout, job: Job, stretch: Stretch, pair: Int) {
  require layout.is_valid_for(job), job.keep_clear.has(stretch), 0 <= pair < layout.standards.size
  require stretch.left < layout.standards[pair] < stretch.left + stretch.width

  claim every foot in [pair - 1, pair + 1] {
    0 <= foot < layout.standards.size and any line in layout.tie_lines {
      line.standard == foot
        and (line.x - layout.standards[foot]).abs() <= job.ties.reach
        and any y in line.heights { takes_tie(job, line.x, y) }
    }
  }
}

// With no beam, the first pair that could be tied always is, and so is the last, unless every line
// that could hold any pair is at one spot.
pub proof fn no_end_is_loose_without_a_beam(
  layout: Layout,
  job: Job,
  line: TieLine,
  other: TieLine,
) {
  require has_tied_ends(layout, job), could_hold(layout, job, line), could_hold(layout, job, other)
  require every x in layout.standards { not is_kept_clear(job, x) }

  spec lines = layout.tie_lines

  claim lines[0].standard <= line.standard
  claim line.standard <= lines[lines.size - 1].standard or line.x == other.x
}

// Nothing that's within a stretch's headroom can hit any of the decks.
pub proof fn no_deck_is_too_low(layout: Layout, job: Job, stretch: Stretch) {
  require layout.is_valid_for(job), job.keep_clear.has(stretch)

  claim every y in layout.levels { y == 0 or y >= stretch.headroom }
}

// No tie hangs in the air: each has a standard within reach, and a deck at its height.
pub proof fn no_tie_misses_the_frame(layout: Layout, job: Job, line: TieLine) {
  require layout.is_valid_for(job), layout.tie_lines.has(line)

  claim any standard in layout.standards { (standard - line.x).abs() <= job.ties.reach }
  claim every y in line.heights {
    any i in 1..layout.levels.size { layout.levels[i] == y }
  }
}

// Even a scaffold that's smaller than the spacing is tied to the wall.
pub proof fn no_scaffold_stands_free(layout: Layout, job: Job) {
  require layout.is_valid_for(job)

  claim any line in layout.tie_lines { line.heights.size > 0 }
}

// Any patch of scaffold that's one spacing wide and one spacing high has a tie, wherever its lower
// left corner is.
pub proof fn no_patch_is_untied(layout: Layout, job: Job, left: Int, bottom: Int) {
  require layout.is_valid_for(job)
  require layout.left() <= left, left + job.ties.across <= layout.right()
  require 0 <= bottom, bottom + job.ties.up <= layout.top()

  claim any line in layout.tie_lines {
    left <= line.x <= left + job.ties.across
      and any y in line.heights { bottom <= y <= bottom + job.ties.up }
  }

  spec xs = layout.tie_lines.map(line => line.x)
  spec line = layout.tie_lines[next_tie(xs, left, job.ties.across, 0)]
  prove left <= line.x <= left + job.ties.across
  spec y = line.heights[next_tie(line.heights, bottom, job.ties.up, 0)]
  prove bottom <= y <= bottom + job.ties.up
}

// The index of a tie that's within one spacing after `from`, found by walking on from `at`.
spec fn next_tie(ties: [Position], from: Int, spacing: Int, at: Int) -> Int {
  require 0 <= at < ties.size, ties[at] <= from + spacing, from <= ties[ties.size - 1]
  require every i in 1..ties.size { ties[i] - ties[i - 1] <= spacing }

  claim 0 <= result < ties.size and from <= ties[result] <= from + spacing

  if ties[at] >= from { at } else { next_tie(ties, from, spacing, at + 1) }
}
