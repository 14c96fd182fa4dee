// What follows from the rules. These lemmas say what a valid layout spares the scaffolder, in other
// terms than the rules do.
part of rules

// Nobody drills into a window or a door. Any point that's nearer to a tie than the clearance,
// including the tie's own, is inside the wall's ends and top, and is in no opening.
pub proof fn no_tie_is_near_an_edge(layout: Layout, job: Job, line: TieLine, x: Int, y: Int) {
  require layout.is_valid_for(job), layout.tie_lines.has(line)
  require (x - line.x).abs() < job.ties.clearance
  require any height in line.heights { (y - height).abs() < job.ties.clearance }

  claim 0 < x < job.wall.length and y < job.wall.height
  claim every opening in job.openings {
    not (0 <= x - opening.left <= opening.width and 0 <= y - opening.bottom <= opening.height)
  }
}

// Any point of the wall is behind a bay and a lift, and both are in stock.
pub proof fn no_point_is_uncovered(layout: Layout, job: Job, x: Int, y: Int) {
  require layout.is_valid_for(job), 0 <= x <= job.wall.length, 0 <= y <= job.wall.height

  claim any i in 1..layout.standards.size {
    any bay in job.bays { layout.standards[i] - bay.length <= x <= layout.standards[i] }
  }

  claim any i in 1..layout.levels.size {
    any lift in job.lifts { layout.levels[i] - lift.height <= y <= layout.levels[i] }
  }

  spec i = gap_at(layout.standards, x, 1)
  prove any bay in job.bays { layout.standards[i] - bay.length <= x <= layout.standards[i] }
  spec k = gap_at(layout.levels, y, 1)
  prove any lift in job.lifts { layout.levels[k] - lift.height <= y <= layout.levels[k] }
}

// The index of the far side of a gap that has `point`, found by walking on from `at`.
spec fn gap_at(sides: [Position], point: Int, at: Int) -> Int {
  require 0 < at < sides.size, sides[at - 1] <= point <= sides[sides.size - 1]

  claim 0 < result < sides.size and sides[result - 1] <= point <= sides[result]

  if point <= sides[at] { at } else { gap_at(sides, point, at + 1) }
}

// No standard and no deck at all stands further out than the overhang allows.
pub proof fn nothing_passes_the_overhang(layout: Layout, job: Job) {
  require layout.is_valid_for(job)

  claim every x in layout.standards {
    -job.overhang.side <= x <= job.wall.length + job.overhang.side
  }

  claim every y in layout.levels { 0 <= y <= job.wall.height + job.overhang.top }

  rises(layout.standards)
  rises(layout.levels)
}

// Any pair that's over a stretch is held up: there's a pair on free ground to each side of it, with
// no other between them, and some stock beam reaches from one to the other.
pub proof fn no_foot_is_in_a_stretch(layout: Layout, job: Job, stretch: Stretch, pair: Int) {
  require layout.is_valid_for(job), job.keep_clear.has(stretch), 0 <= pair < layout.standards.size
  require stretch.left < layout.standards[pair] < stretch.left + stretch.width

  claim 0 < pair < layout.standards.size - 1
  claim every other in job.keep_clear {
    every foot in [layout.standards[pair - 1], layout.standards[pair + 1]] {
      foot <= other.left or other.left + other.width <= foot
    }
  }

  claim any beam in job.beams {
    layout.standards[pair + 1] - layout.standards[pair - 1] <= beam.length
  }
}

// No bridge passes the overhang: there's a stock beam that can be slid along the pairs on both
// sides of a hung one until neither of its ends does.
pub proof fn no_beam_passes_the_overhang(layout: Layout, job: Job, pair: Int) {
  require layout.is_valid_for(job), 0 <= pair < layout.standards.size
  require is_kept_clear(job, layout.standards[pair])

  claim any beam in job.beams {
    can_lie_within_overhang(job, layout.standards, pair, beam.length)
  }

  nothing_passes_the_overhang(layout, job)
}

// No bridge stands free: the pair on each side of one that's over a stretch has a tie of its
// own, in solid wall and within its reach.
pub proof fn no_beam_rests_on_a_loose_pair(layout: Layout, job: Job, stretch: Stretch, pair: Int) {
  require layout.is_valid_for(job), job.keep_clear.has(stretch), 0 <= pair < layout.standards.size
  require stretch.left < layout.standards[pair] < stretch.left + stretch.width

  claim every foot in [pair - 1, pair + 1] {
    0 <= foot < layout.standards.size and any line in layout.tie_lines {
      line.standard == foot
        and (line.x - layout.standards[foot]).abs() <= job.ties.reach
        and any y in line.heights { takes_tie(job, line.x, y) }
    }
  }
}

// With no beam, the first pair that could be tied always is, and so is the last, unless every line
// that could hold any pair is at one spot.
pub proof fn no_end_is_loose_without_a_beam(
  layout: Layout,
  job: Job,
  line: TieLine,
  other: TieLine,
) {
  require has_tied_ends(layout, job), could_hold(layout, job, line), could_hold(layout, job, other)
  require every x in layout.standards { not is_kept_clear(job, x) }

  spec lines = layout.tie_lines

  claim lines[0].standard <= line.standard
  claim line.standard <= lines[lines.size - 1].standard or line.x == other.x
}

// Nothing that's within a stretch's headroom can hit any of the decks.
pub proof fn no_deck_is_too_low(layout: Layout, job: Job, stretch: Stretch) {
  require layout.is_valid_for(job), job.keep_clear.has(stretch)

  claim every y in layout.levels { y == 0 or y >= stretch.headroom }
}

// No tie hangs in the air: each has a standard within reach, and a deck at its height.
pub proof fn no_tie_misses_the_frame(layout: Layout, job: Job, line: TieLine) {
  require layout.is_valid_for(job), layout.tie_lines.has(line)

  claim any standard in layout.standards { (standard - line.x).abs() <= job.ties.reach }
  claim every y in line.heights {
    any i in 1..layout.levels.size { layout.levels[i] == y }
  }
}

// Even a scaffold that's smaller than the spacing is tied to the wall.
pub proof fn no_scaffold_stands_free(layout: Layout, job: Job) {
  require layout.is_valid_for(job)

  claim any line in layout.tie_lines { line.heights.size > 0 }
}

// Any patch of scaffold that's one spacing wide and one spacing high has a tie, wherever its lower
// left corner is.
pub proof fn no_patch_is_untied(layout: Layout, job: Job, left: Int, bottom: Int) {
  require layout.is_valid_for(job)
  require layout.left() <= left, left + job.ties.across <= layout.right()
  require 0 <= bottom, bottom + job.ties.up <= layout.top()

  claim any line in layout.tie_lines {
    left <= line.x <= left + job.ties.across
      and any y in line.heights { bottom <= y <= bottom + job.ties.up }
  }

  spec xs = layout.tie_lines.map(line => line.x)
  spec line = layout.tie_lines[next_tie(xs, left, job.ties.across, 0)]
  prove left <= line.x <= left + job.ties.across
  spec y = line.heights[next_tie(line.heights, bottom, job.ties.up, 0)]
  prove bottom <= y <= bottom + job.ties.up
}

// The index of a tie that's within one spacing after `from`, found by walking on from `at`.
spec fn next_tie(ties: [Position], from: Int, spacing: Int, at: Int) -> Int {
  require 0 <= at < ties.size, ties[at] <= from + spacing, from <= ties[ties.size - 1]
  require every i in 1..ties.size { ties[i] - ties[i - 1] <= spacing }

  claim 0 <= result < ties.size and from <= ties[result] <= from + spacing

  if ties[at] >= from { at } else { next_tie(ties, from, spacing, at + 1) }
}

// Positions that each pass the one before are all in order. Many proofs need this of a layout.
pub proof fn rises(positions: [Position]) {
  require every i in 1..positions.size { positions[i - 1] < positions[i] }

  claim every j in 0..positions.size {
    every i in 0..j { positions[i] < positions[j] }
  }
}
