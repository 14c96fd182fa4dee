// A slow model of the planner for tiny jobs, which tries every frame and every spot for a tie. It
// calls none of the planner's code.
import random
import ./job { Job, Opening, Overhang, StockBay, StockBeam, StockLift, Stretch, TieRules, Wall }
import ./layout { Layout }

// Lifts, beams, bays, length and height, in the order that they count.
pub type Rank = (Int, Int, Int, Int, Int)

pub fn best_rank(job: Job) -> Rank? {
  all_runs = runs(job, job.overhang.side).filter(run => is_held_up(job, run))
  all_bearers = all_runs.map(run => bearers(job, run))
  var ranks = List<Rank>()
  for levels in stacks(job, job.overhang.top) {
    if not gives_headroom(job, levels) { continue }
    lines = possible_lines(job, levels)
    for i, run in all_runs {
      if can_tie_run(job, run, lines, all_bearers[i]) {
        ranks.push(
          (
            levels.size - 1,
            beam_count(job, run),
            run.size - 1,
            run[run.size - 1] - run[0],
            levels[levels.size - 1],
          )
        )
      }
    }
  }

  ranks.min()
}

// The standards of every run of bays that covers the wall, within this overhang.
pub fn runs(job: Job, side: Int) -> List<List<Int>> {
  lengths = job.bays.map(bay => Int(bay.length))
  var found = List<List<Int>>()
  for start in -side..=0 {
    found.append(sequences([start], lengths, job.wall.length, side))
  }

  found
}

// The levels of every stack of lifts that covers the wall, within this overhang.
pub fn stacks(job: Job, top: Int) -> List<List<Int>> {
  sequences([0], job.lifts.map(lift => Int(lift.height)), job.wall.height, top)
}

// Every way to go on from `so_far` by the steps, and end at the goal or at most `excess` past it.
fn sequences(so_far: List<Int>, steps: [Int], goal: Int, excess: Int) -> List<List<Int>> {
  var found = List<List<Int>>()
  end = so_far[so_far.size - 1]
  if end > goal + excess { return found }
  if end >= goal { found.push(so_far) }
  for step in steps {
    found.append(sequences(so_far + [end + step], steps, goal, excess))
  }

  found
}

// The indexes of the pairs that stand on the ground.
pub fn feet(job: Job, standards: [Int]) -> List<Int> {
  List.filled_by(standards.size, i => i).filter(i => job.keep_clear.all(stretch => {
    standards[i] <= stretch.left or standards[i] >= stretch.left + stretch.width
  }))
}

pub fn beam_count(job: Job, standards: [Int]) -> Int { standards.size - feet(job, standards).size }

// The indexes of the pairs that are next to one that hangs.
pub fn bearers(job: Job, standards: [Int]) -> List<Int> {
  standing = feet(job, standards)
  standing.filter(
    i => [i - 1, i + 1].any(next => 0 <= next < standards.size and not standing.has(next))
  )
}

// Both ends stand, and from each foot to the next there's either one bay, or two under a beam.
pub fn is_held_up(job: Job, standards: [Int]) -> Bool {
  standing = feet(job, standards)
  standing.has(0) and standing.has(standards.size - 1) and every i in 1..standing.size {
    bays = standing[i] - standing[i - 1]
    (from, to) = (standards[standing[i - 1]], standards[standing[i]])
    bays == 1 or (bays == 2 and job.beams.any(beam => can_lie_on(job, beam.length, from, to)))
  }
}

// Whether a beam can be put anywhere that it rests on both pairs, and stays within the overhang.
fn can_lie_on(job: Job, length: Int, from: Int, to: Int) -> Bool {
  side = job.overhang.side
  any start in -side..=from { to <= start + length <= job.wall.length + side }
}

fn gives_headroom(job: Job, levels: [Int]) -> Bool {
  not job.keep_clear.any(stretch => levels.any(y => 0 < y < stretch.headroom))
}

pub fn is_solid(job: Job, x: Int, y: Int) -> Bool {
  margin = job.ties.clearance
  if x < margin or job.wall.length - x < margin or job.wall.height - y < margin { return false }
  job.openings.all(opening => {
    sideways = max(opening.left - x, x - opening.left - opening.width)
    upward = max(opening.bottom - y, y - opening.bottom - opening.height)
    max(sideways, upward) >= margin
  })
}

pub fn can_tie_line(job: Job, levels: [Int], x: Int) -> Bool {
  ties = levels[1..].filter(y => is_solid(job, x, y))
  supports = [0] + ties + [levels[levels.size - 1]]
  ties.size > 0 and every i in 1..supports.size { supports[i] - supports[i - 1] <= job.ties.up }
}

// For each x, whether a line of ties can go there.
pub fn possible_lines(job: Job, levels: [Int]) -> List<Bool> {
  List.filled_by(job.wall.length + 1, x => can_tie_line(job, levels, x))
}

// Whether some lines meet the spacing, and hold each of the `required` pairs.
pub fn can_tie_run(job: Job, standards: [Int], lines: [Bool], required: [Int]) -> Bool {
  across = job.ties.across
  var reached = List<Int>(), may_be_first = true
  for pair, standard in standards {
    earlier = copy reached
    if required.has(pair) { reached.clear() }
    for x in standard - job.ties.reach..=standard + job.ties.reach {
      follows =
        (may_be_first and x - standards[0] <= across) or earlier.any(tie => 0 < x - tie <= across)
      if lines.get(x) == true and follows { reached.push_unique(x) }
    }

    if required.has(pair) { may_be_first = false }
  }

  reached.any(tie => standards[standards.size - 1] - tie <= across)
}

// Everywhere that these bays could be, in the same order, and cover the wall within the overhang.
pub fn positions(job: Job, standards: [Int]) -> List<List<Int>> {
  List
    .filled_by(job.overhang.side + 1, over => standards.map(x => x - standards[0] - over))
    .filter(run => 0 <= run[run.size - 1] - job.wall.length <= job.overhang.side)
}

// Whether every pair stands, and some lines meet the spacing and hold two of them.
pub fn can_stand_on_two_lines(job: Job, standards: [Int], lines: [Bool]) -> Bool {
  beam_count(job, standards) == 0 and any second in 1..standards.size {
    any first in 0..second { can_tie_run(job, standards, lines, [first, second]) }
  }
}

// Judges a layout by looking for its frame among all those that the stock can make.
pub fn is_valid(job: Job, layout: Layout) -> Bool {
  standards = layout.standards.map(x => Int(x))
  levels = layout.levels.map(y => Int(y))
  held = layout.tie_lines.map(line => Int(line.standard))
  xs = layout.tie_lines.map(line => Int(line.x))

  runs(job, job.overhang.side).has(standards)
    and stacks(job, job.overhang.top).has(levels)
    and is_held_up(job, standards)
    and gives_headroom(job, levels)
    and bearers(job, standards).all(pair => held.has(pair))
    and has_gaps_within(-1, held, standards.size, Int.max_value())
    and has_gaps_within(layout.left(), xs, layout.right(), job.ties.across)
    and layout.tie_lines.all(line => {
      heights = line.heights.map(y => Int(y))
      has_gaps_within(0, heights, layout.top(), job.ties.up)
        and (standards[line.standard] - line.x).abs() <= job.ties.reach
        and heights.all(y => levels.has(y) and is_solid(job, line.x, y))
    })
}

// There are marks, they're in order between the ends, and no gap is over the limit.
fn has_gaps_within(start: Int, marks: List<Int>, end: Int, limit: Int) -> Bool {
  all_marks = [start] + marks + [end]
  marks.size > 0 and every i in 1..all_marks.size { 0 < all_marks[i] - all_marks[i - 1] <= limit }
}

// The highest lift that meets solid wall at x, or 0 if none does.
pub fn top_tie(job: Job, levels: [Int], x: Int) -> Int {
  levels.filter(y => is_solid(job, x, y)).max() else 0
}

// The spots that one line could have while the others stay put.
fn free_spots(job: Job, layout: Layout, index: Size) -> List<Int> {
  levels = layout.levels.map(y => Int(y))
  standard = layout.standards[layout.tie_lines[index].standard]
  var xs = layout.tie_lines.map(line => Int(line.x)), spots = List<Int>()
  for x in standard - job.ties.reach..=standard + job.ties.reach {
    xs[index] = x
    supports = [Int(layout.left())] + xs + [Int(layout.right())]
    is_spaced = every i in 1..supports.size { 0 < supports[i] - supports[i - 1] <= job.ties.across }
    if is_spaced and can_tie_line(job, levels, x) { spots.push(x) }
  }

  spots
}

// Of a line's free spots, the one that ties the highest lift, then the nearest to its standard,
// then the right-hand one.
pub fn best_spot(job: Job, layout: Layout, index: Size) -> Int {
  levels = layout.levels.map(y => Int(y))
  standard = layout.standards[layout.tie_lines[index].standard]
  free_spots(job, layout, index).max_by(x => (top_tie(job, levels, x), -(x - standard).abs(), x))
    else panic("the line can stay where it is")
}

// Whether a line has a free spot that's nearer its standard, where its top tie is at least as high.
pub fn can_come_nearer(job: Job, layout: Layout, index: Size) -> Bool {
  levels = layout.levels.map(y => Int(y))
  line = layout.tie_lines[index]
  standard = layout.standards[line.standard]
  free_spots(job, layout, index).any(x => {
    (x - standard).abs() < (line.x - standard).abs()
      and top_tie(job, levels, x) >= top_tie(job, levels, line.x)
  })
}

// Whether a line's pair carries a beam.
pub fn holds_bearer(job: Job, layout: Layout, index: Size) -> Bool {
  bearers(job, layout.standards.map(x => Int(x))).has(layout.tie_lines[index].standard)
}

// Whether a line would be tied higher at its neighbor's spot, or else nearer with neither lower, in
// a valid layout where that neighbor has moved, or has gone if it's not an outer line.
pub fn could_win_spot(job: Job, layout: Layout, index: Size, rival: Size) -> Bool {
  levels = layout.levels.map(y => Int(y))
  (own, other) = (layout.tie_lines[index], layout.tie_lines[rival])
  standard = layout.standards[own.standard]
  is_higher = top_tie(job, levels, other.x) > top_tie(job, levels, own.x)
  is_nearer = top_tie(job, levels, other.x) == top_tie(job, levels, own.x)
    and (other.x - standard).abs() < (own.x - standard).abs()
  if (other.x - standard).abs() > job.ties.reach or not (is_higher or is_nearer) { return false }

  var won = copy layout
  won.tie_lines[index].x = other.x
  if 0 < rival < layout.tie_lines.size - 1 {
    won.tie_lines.remove_range(rival, rival + 1)
    xs = won.tie_lines.map(line => Int(line.x))
    return has_gaps_within(layout.left(), xs, layout.right(), job.ties.across)
  }

  free_spots(job, won, rival)
    .any(x => is_higher or top_tie(job, levels, x) >= top_tie(job, levels, other.x))
}

// Whether a line has two neighbors, and a pair between theirs that's nearer to it than its own. A
// pair that carries a beam keeps its line anyway.
pub fn has_nearer_pair(job: Job, layout: Layout, index: Size) -> Bool {
  if holds_bearer(job, layout, index) { return false }
  lines = layout.tie_lines
  offsets = layout.standards.map(standard => (standard - lines[index].x).abs())
  0 < index < lines.size - 1 and any pair, offset in offsets {
    lines[index - 1].standard < pair < lines[index + 1].standard
      and offset < offsets[lines[index].standard]
  }
}

// A job so small that its sizes often meet a limit exactly.
pub fn tiny_job(seed: u64) -> Job {
  var rng = random.new(seed)
  wall = Wall { length: 1 + rng.below(20), height: 3 + rng.below(14) }

  var openings = List<Opening>()
  for number in 0..rng.below(7) {
    left = rng.below(wall.length)
    bottom = rng.below(wall.height)
    width = 1 + rng.below(min(wall.length - left, 10))
    height = 1 + rng.below(min(wall.height - bottom, 6))
    openings.push(Opening { name: "{number}", left, bottom, width, height })
  }

  Job {
    wall,
    openings,
    bays: some_sizes(edit rng).map(length => StockBay { length, parts: Map() }),
    lifts: some_sizes(edit rng).map(height => StockLift { height }),
    ties: TieRules {
      across: 2 + rng.below(9),
      up: 3 + rng.below(6),
      reach: rng.below(4),
      clearance: 1 + rng.below(2),
    },
    overhang: Overhang { side: rng.below(4), top: rng.below(5) },
  }
}

// A tiny job with stretches, which may overlap or pass the wall's ends, and usually with beams.
pub fn entrance_job(seed: u64) -> Job {
  var job = tiny_job(seed), rng = random.new(~seed)
  job.ties.across += rng.below(4)
  for number in 0..1 + rng.below(3) {
    lift = job.lifts[rng.below(job.lifts.size)].height
    job.keep_clear.push(Stretch {
      name: "stretch {number}",
      left: rng.below(job.wall.length + 6) - 4,
      width: 1 + rng.below(7),
      headroom: [0, 0, 0, lift - 1, lift, lift, lift, lift + 1][rng.below(8)],
    })
  }

  // If there's room, one is often a drive that's wider than any bay.
  width = 1 + (job.bays.map(bay => bay.length).max() else panic("there's a bay"))
  if width <= job.wall.length and rng.below(2) == 0 {
    job.keep_clear[0].left = rng.below(job.wall.length - width + 1)
    job.keep_clear[0].width = width
  }

  var lengths: List<Int> = [4, 5, 6, 7, 8, 9, 10, 14]
  rng.shuffle(edit lengths)
  job.beams = lengths[..rng.below(5)].map(length => StockBeam { length, parts: Map() })
  job
}

// A job whose bays are long beside its wall and its reach, so that one line of ties often does.
// Half have stretches, which may be in the way of a second.
pub fn narrow_job(seed: u64) -> Job {
  var job = if seed % 2 == 0 { entrance_job(seed) } else { tiny_job(seed) }
  bay = job.wall.length / 2 + 2
  job.bays = [bay, bay + 3].map(length => StockBay { length, parts: Map() })
  job.ties.across += bay
  job.ties.reach /= 2
  job.overhang.side += 3
  job
}

// A longer job, with many small windows near the top, so that lines get in each other's way. It has
// too many frames to try them all.
pub fn crowded_job(seed: u64) -> Job {
  var rng = random.new(seed)
  wall = Wall { length: 20 + rng.below(40), height: 9 }

  var openings = List<Opening>()
  for number in 0..rng.below(wall.length / 2) {
    width = 1 + rng.below(3)
    left = rng.below(wall.length - width + 1)
    bottom = 3 + rng.below(6)
    openings.push(Opening { name: "{number}", left, bottom, width, height: 9 - bottom })
  }

  bay = 3 + rng.below(6)
  Job {
    wall,
    openings,
    bays: [StockBay { length: bay, parts: Map() }],
    lifts: [StockLift { height: 2 }],
    ties: TieRules { across: bay + rng.below(5), up: 8, reach: 1 + rng.below(5), clearance: 1 },
    overhang: Overhang { side: 4, top: 1 },
  }
}

// A job with a few openings from the ground to the top, so that the bays have to slide along.
pub fn slotted_job(seed: u64) -> Job {
  var job = crowded_job(seed)
  job.openings.truncate(3)
  for edit opening in job.openings { opening = Opening { ..opening, bottom: 0, height: 9 } }
  job.ties.reach = Int(seed % 2)
  job
}

// A job whose bays are short beside its reach and spacing, so that a line has a choice of pairs.
pub fn close_set_job(seed: u64) -> Job {
  var job = crowded_job(seed)
  job.bays[0].length = 1 + Int(seed % 5)
  job.ties.reach += Int(seed % 7)
  job
}

// A job whose lines get in each other's way, with drives that are wider than its bay. The spacing
// is often just short of a beam.
pub fn bridged_job(seed: u64) -> Job {
  var job = if seed % 3 == 0 { close_set_job(seed) } else { crowded_job(seed) }
  var rng = random.new(~seed)
  bay = job.bays[0].length
  job.ties.across = max(job.ties.across, 2 * bay - 1 - rng.below(3))
  job.beams = [StockBeam { length: 2 * bay, parts: Map() }]
  job.keep_clear = List.filled_by(1 + rng.below(3), number => Stretch {
    name: "drive {number}",
    left: rng.below(job.wall.length - bay),
    width: bay + 1,
  })

  job
}

// A job with drains to bridge, a few thin piers and often a long reach, so that pairs compete for
// spots. Some piers stop short of the top lift.
pub fn glazed_job(seed: u64) -> Job {
  var rng = random.new(seed)
  wall = Wall { length: 8 + rng.below(12), height: 5 }

  var openings = List<Opening>(), left = 0
  while left < wall.length {
    width = min(1 + rng.below(4), wall.length - left)
    bottom = if rng.below(4) == 0 { 3 } else { 0 }
    openings.push(Opening { name: "{left}", left, bottom, width, height: 5 - bottom })
    left += width + [1, 2, 2, 2, 3][rng.below(5)]
  }

  var job = Job {
    wall,
    openings,
    bays: some_sizes(edit rng).first_items(2).map(length => StockBay { length, parts: Map() }),
    lifts: [StockLift { height: 2 }],
    ties: TieRules { across: 4 + rng.below(12), up: 4, reach: rng.below(10), clearance: 1 },
    overhang: Overhang { side: rng.below(4), top: 1 },
    keep_clear: List.filled_by(1 + rng.below(3), number => Stretch {
      name: "drain {number}",
      left: rng.below(wall.length - 3),
      width: 3 + rng.below(3),
    }),
  }

  job.beams = [StockBeam { length: wall.length + 2 * job.overhang.side, parts: Map() }]
  job
}

// The same as `glazed_job`, but with solid wall below the glass, so that it's the high spots that
// are few.
pub fn clerestory_job(seed: u64) -> Job {
  var job = glazed_job(seed)
  for edit opening in job.openings { opening = Opening { ..opening, bottom: 3, height: 2 } }
  job
}

fn some_sizes(edit rng: random.Rng) -> List<Int> {
  var sizes: List<Int> = [2, 3, 4, 5, 7]
  rng.shuffle(edit sizes)
  sizes.truncate(if rng.below(6) == 0 { 1 } else { 2 + rng.below(2) })
  sizes
}
