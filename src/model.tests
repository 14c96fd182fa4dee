// A slow model of the planner for tiny jobs, which tries every frame and every spot for a tie. It
// calls none of the planner's code.
import ./job { Job }
import ./layout { Layout, Position }
import ./spans { Span }

// Lifts, beams, bays, length and height, in the order that they count.
pub type Rank = (Int, Int, Int, Int, Int)

pub fn rank_of(job: Job, layout: Layout) -> Rank {
  frame_rank(job, layout.standards, layout.levels)
}

fn frame_rank(job: Job, standards: [Position], levels: [Position]) -> Rank {
  length = standards[standards.size - 1] - standards[0]
  (levels.size - 1, beam_count(job, standards), standards.size - 1, length, levels[levels.size - 1])
}

pub fn best_rank(job: Job) -> Rank? {
  all_runs = runs(job, job.overhang.side).filter(run => is_held_up(job, run))
  all_bearers = all_runs.map(run => bearers(job, run))
  var ranks = List<Rank>()
  for levels in stacks(job, job.overhang.top) {
    if not gives_headroom(job, levels) { continue }
    lines = possible_lines(job, levels)
    for i, run in all_runs {
      if can_tie_run(job, run, lines, all_bearers[i]) { ranks.push(frame_rank(job, run, levels)) }
    }
  }

  ranks.min()
}

// The standards of every run of bays that covers the wall, within this overhang.
pub fn runs(job: Job, side: Int) -> List<List<Position>> {
  lengths = job.bays.map(bay => Int(bay.length))
  var found = List<List<Position>>()
  for start in -side..=0 {
    found.append(sequences([start], lengths, job.wall.length, side))
  }

  found
}

// The levels of every stack of lifts that covers the wall, within this overhang.
pub fn stacks(job: Job, top: Int) -> List<List<Position>> {
  sequences([0], job.lifts.map(lift => Int(lift.height)), job.wall.height, top)
}

// Every way to go on from `so_far` by the steps, and end at the goal or at most `excess` past it.
fn sequences(so_far: List<Position>, steps: [Int], goal: Int, excess: Int) -> List<List<Position>> {
  var found = List<List<Position>>()
  end = so_far[so_far.size - 1]
  if end > goal + excess { return found }
  if end >= goal { found.push(so_far) }
  for step in steps {
    found.append(sequences(so_far + [end + step], steps, goal, excess))
  }

  found
}

// The indexes of the pairs that stand on the ground.
pub fn feet(job: Job, standards: [Position]) -> List<Int> {
  List.filled_by(standards.size, i => i).filter(i => job.keep_clear.all(stretch => {
    standards[i] <= stretch.left or standards[i] >= stretch.left + stretch.width
  }))
}

pub fn beam_count(job: Job, standards: [Position]) -> Int {
  standards.size - feet(job, standards).size
}

// The indexes of the pairs that are next to one that hangs.
pub fn bearers(job: Job, standards: [Position]) -> List<Int> {
  standing = feet(job, standards)
  standing.filter(
    i => [i - 1, i + 1].any(next => 0 <= next < standards.size and not standing.has(next))
  )
}

// Both ends stand, and from each foot to the next there's either one bay, or two under a beam.
pub fn is_held_up(job: Job, standards: [Position]) -> Bool {
  standing = feet(job, standards)
  standing.has(0) and standing.has(standards.size - 1) and every i in 1..standing.size {
    bays = standing[i] - standing[i - 1]
    (from, to) = (standards[standing[i - 1]], standards[standing[i]])
    bays == 1 or (bays == 2 and job.beams.any(beam => can_lie_on(job, beam.length, from, to)))
  }
}

// Whether a beam can be put anywhere that it rests on both pairs, and stays within the overhang.
fn can_lie_on(job: Job, length: Int, from: Int, to: Int) -> Bool {
  side = job.overhang.side
  any start in -side..=from { to <= start + length <= job.wall.length + side }
}

fn gives_headroom(job: Job, levels: [Position]) -> Bool {
  not job.keep_clear.any(stretch => levels.any(y => 0 < y < stretch.headroom))
}

pub fn is_solid(job: Job, x: Int, y: Int) -> Bool {
  margin = job.ties.clearance
  if x < margin or job.wall.length - x < margin or job.wall.height - y < margin { return false }
  job.openings.all(opening => {
    sideways = max(opening.left - x, x - opening.left - opening.width)
    upward = max(opening.bottom - y, y - opening.bottom - opening.height)
    max(sideways, upward) >= margin
  })
}

pub fn can_tie_line(job: Job, levels: [Position], x: Int) -> Bool {
  ties = levels[1..].filter(y => is_solid(job, x, y))
  supports = [0] + ties + [levels[levels.size - 1]]
  ties.size > 0 and every i in 1..supports.size { supports[i] - supports[i - 1] <= job.ties.up }
}

// For each x, whether a line of ties can go there.
pub fn possible_lines(job: Job, levels: [Position]) -> List<Bool> {
  List.filled_by(job.wall.length + 1, x => can_tie_line(job, levels, x))
}

// Where lines can go, as a span for each spot.
pub fn possible_spans(job: Job, levels: [Position]) -> List<Span> {
  List
    .filled_by(job.wall.length + 1, x => Span { first: x, last: x })
    .filter(span => can_tie_line(job, levels, span.first))
}

// Whether some lines meet the spacing, and hold each of the `required` pairs.
pub fn can_tie_run(job: Job, standards: [Position], lines: [Bool], required: [Int]) -> Bool {
  across = job.ties.across
  var reached = List<Int>(), may_be_first = true
  for pair, standard in standards {
    earlier = copy reached
    if required.has(pair) { reached.clear() }
    for x in standard - job.ties.reach..=standard + job.ties.reach {
      follows =
        (may_be_first and x - standards[0] <= across) or earlier.any(tie => 0 < x - tie <= across)
      if lines.get(x) == true and follows { reached.push_unique(x) }
    }

    if required.has(pair) { may_be_first = false }
  }

  reached.any(tie => standards[standards.size - 1] - tie <= across)
}

// Everywhere that these bays could be, in the same order, and cover the wall within the overhang.
pub fn positions(job: Job, standards: [Position]) -> List<List<Position>> {
  moved: List<List<Position>> =
    List.filled_by(job.overhang.side + 1, over => standards.map(x => x - standards[0] - over))
  moved.filter(run => 0 <= run[run.size - 1] - job.wall.length <= job.overhang.side)
}

// Whether every pair stands, and some lines meet the spacing and hold two of them.
pub fn can_stand_on_two_lines(job: Job, standards: [Position], lines: [Bool]) -> Bool {
  beam_count(job, standards) == 0 and any second in 1..standards.size {
    any first in 0..second { can_tie_run(job, standards, lines, [first, second]) }
  }
}

// Judges a layout by looking for its frame among all those that the stock can make.
pub fn is_valid(job: Job, layout: Layout) -> Bool {
  standards = layout.standards
  levels = layout.levels
  held = layout.tie_lines.map(line => line.standard)
  xs = layout.tie_lines.map(line => line.x)

  runs(job, job.overhang.side).has(standards)
    and stacks(job, job.overhang.top).has(levels)
    and is_held_up(job, standards)
    and gives_headroom(job, levels)
    and bearers(job, standards).all(pair => held.has(pair))
    and held.all(pair => pair < standards.size)
    and (every i in 1..held.size { held[i - 1] < held[i] })
    and has_gaps_within(layout.left(), xs, layout.right(), job.ties.across)
    and layout.tie_lines.all(line => {
      has_gaps_within(0, line.heights, layout.top(), job.ties.up)
        and (standards[line.standard] - line.x).abs() <= job.ties.reach
        and line.heights.all(y => levels.has(y) and is_solid(job, line.x, y))
    })
}

// There are marks, they're in order between the ends, and no gap is over the limit.
fn has_gaps_within(start: Position, marks: List<Position>, end: Position, limit: Int) -> Bool {
  all_marks = [start] + marks + [end]
  marks.size > 0 and every i in 1..all_marks.size { 0 < all_marks[i] - all_marks[i - 1] <= limit }
}

// The highest lift that meets solid wall at x, or 0 if none does.
pub fn top_tie(job: Job, levels: [Position], x: Int) -> Int {
  levels.filter(y => is_solid(job, x, y)).max() else 0
}

// The spots that one line could have while the others stay put.
fn free_spots(job: Job, layout: Layout, index: Size) -> List<Int> {
  levels = layout.levels
  standard = layout.standards[layout.tie_lines[index].standard]
  var xs = layout.tie_lines.map(line => line.x), spots = List<Int>()
  for x in standard - job.ties.reach..=standard + job.ties.reach {
    xs[index] = x
    supports = [layout.left()] + xs + [layout.right()]
    is_spaced = every i in 1..supports.size { 0 < supports[i] - supports[i - 1] <= job.ties.across }
    if is_spaced and can_tie_line(job, levels, x) { spots.push(x) }
  }

  spots
}

// Of a line's free spots, the one that ties the highest lift, then the nearest to its standard,
// then the right-hand one.
pub fn best_spot(job: Job, layout: Layout, index: Size) -> Int {
  levels = layout.levels
  standard = layout.standards[layout.tie_lines[index].standard]
  free_spots(job, layout, index).max_by(x => (top_tie(job, levels, x), -(x - standard).abs(), x))
    else panic("the line can stay where it is")
}

// Whether a line has a free spot that's nearer its standard, where its top tie is at least as high.
pub fn can_come_nearer(job: Job, layout: Layout, index: Size) -> Bool {
  levels = layout.levels
  line = layout.tie_lines[index]
  standard = layout.standards[line.standard]
  free_spots(job, layout, index).any(x => {
    (x - standard).abs() < (line.x - standard).abs()
      and top_tie(job, levels, x) >= top_tie(job, levels, line.x)
  })
}

// Whether a line's pair carries a beam.
pub fn holds_bearer(job: Job, layout: Layout, index: Size) -> Bool {
  bearers(job, layout.standards).has(layout.tie_lines[index].standard)
}

// Whether a line would be tied higher at its neighbor's spot, or else nearer with neither lower, in
// a valid layout where that neighbor has moved, or has gone if it's not an outer line.
pub fn could_win_spot(job: Job, layout: Layout, index: Size, rival: Size) -> Bool {
  levels = layout.levels
  (own, other) = (layout.tie_lines[index], layout.tie_lines[rival])
  standard = layout.standards[own.standard]
  is_higher = top_tie(job, levels, other.x) > top_tie(job, levels, own.x)
  is_nearer = top_tie(job, levels, other.x) == top_tie(job, levels, own.x)
    and (other.x - standard).abs() < (own.x - standard).abs()
  if (other.x - standard).abs() > job.ties.reach or not (is_higher or is_nearer) { return false }

  var won = copy layout
  won.tie_lines[index].x = other.x
  if 0 < rival < layout.tie_lines.size - 1 {
    won.tie_lines.remove_range(rival, rival + 1)
    xs = won.tie_lines.map(line => line.x)
    return has_gaps_within(layout.left(), xs, layout.right(), job.ties.across)
  }

  free_spots(job, won, rival)
    .any(x => is_higher or top_tie(job, levels, x) >= top_tie(job, levels, other.x))
}

// Whether a line has two neighbors, and a pair between theirs that's nearer to it than its own. A
// pair that carries a beam keeps its line anyway.
pub fn has_nearer_pair(job: Job, layout: Layout, index: Size) -> Bool {
  if holds_bearer(job, layout, index) { return false }
  lines = layout.tie_lines
  offsets = layout.standards.map(standard => (standard - lines[index].x).abs())
  0 < index < lines.size - 1 and any pair, offset in offsets {
    lines[index - 1].standard < pair < lines[index + 1].standard
      and offset < offsets[lines[index].standard]
  }
}
