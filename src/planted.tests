// Jobs of a real size, which are too large for the model. Each is built around a layout, with the
// tightest limits that it meets and with glass right up to its ties, so it has few others, if any.
import random
import ./job { Job, Length, Opening, Overhang, StockBeam, TieRules }
import ./layout { Layout, Position, TieLine }
import ./model
import ./samples { blank_wall, opening, stretch }
import ./scaffold

fn drawn_sizes(edit rng: random.Rng, least: Int) -> List<Length> {
  List.filled_by(1 + rng.below(3), i => least + 500 * i + rng.below(500))
}

fn drawn_steps(edit rng: random.Rng, start: Int, sizes: [Length], count: Int) -> List<Position> {
  var positions: List<Position> = [start]
  for i in 0..count { positions.push(positions[i] + sizes[rng.below(sizes.size)]) }
  positions
}

fn widest_gap(marks: [Position]) -> Int {
  List.filled_by(marks.size - 1, i => marks[i + 1] - marks[i]).max() else 0
}

// Fills the room between each two ties, or the last and the end, leaving only the clearance.
fn rooms_between(ties: [Position], end: Int, clearance: Int) -> List<(Int, Int)> {
  starts = [0] + ties.map(tie => tie + clearance)
  ends = ties.map(tie => tie - clearance) + [end]
  List.filled_by(starts.size, i => (starts[i], ends[i] - starts[i])).filter(((_, size)) => size > 0)
}

fn planted(seed: u64) -> (Job, Layout) {
  var rng = random.new(seed)
  bays = drawn_sizes(edit rng, 1500)
  lifts = drawn_sizes(edit rng, 1000)
  standards = drawn_steps(edit rng, -rng.below(600), bays, 2 + rng.below(7))
  levels = drawn_steps(edit rng, 0, lifts, 2 + rng.below(7))
  var layout = Layout { standards, levels, tie_lines: [] }
  var job = blank_wall(layout.right() - rng.below(600), layout.top() - rng.below(600), bays, lifts)
  clearance = 1 + rng.below(150)
  reach = [0, 20, 300][rng.below(3)]

  for i, standard in standards {
    x = standard - reach + rng.below(2 * reach + 1)
    if x < clearance or x > job.wall.length - clearance or (i != 1 and rng.below(3) == 0) {
      continue
    }

    heights = levels[1..levels.size - 1].filter(y => y == levels[1] or rng.below(3) > 0)
    layout.tie_lines.push(TieLine { standard: i, x, heights })
  }

  lines = layout.tie_lines
  xs = lines.map(line => line.x)
  job.ties = TieRules {
    across: widest_gap([layout.left()] + xs + [layout.right()]),
    up: lines.map(line => widest_gap([levels[0]] + line.heights + [layout.top()])).max()
      else panic("a line"),
    reach: lines.map(line => (line.x - standards[line.standard]).abs()).max() else 0,
    clearance,
  }

  job.overhang = Overhang {
    side: max(-layout.left(), layout.right() - job.wall.length),
    top: layout.top() - job.wall.height,
  }

  var glass = List<Opening>()
  for (left, width) in rooms_between(xs, job.wall.length, clearance) {
    glass.push(opening("between lines", left, 0, width, job.wall.height))
  }

  for line in lines {
    for (bottom, height) in rooms_between(line.heights, job.wall.height, clearance) {
      glass.push(opening("between ties", line.x - 1, bottom, 2, height))
    }
  }

  job.openings = glass.filter(_ => rng.below(8) > 0)
  (job, layout)
}

test "a job that's built around a layout gets a plan that ranks at least as well" {
  set_time_limit(120s)
  var same_frame = 0
  for seed in 0..1000 {
    (job, layout) = planted(u64(seed))
    expect (seed, layout.is_valid_for(job)) == (seed, true)

    found = scaffold.plan(job).layout
    expect (seed, model.rank_of(job, found) <= model.rank_of(job, layout)) == (seed, true)
    if found.standards == layout.standards and found.levels == layout.levels { same_frame += 1 }
  }

  // The jobs have to be tight enough that the search often finds the very frame that was planted.
  expect same_frame > 200
}

// Hangs some of the pairs that are between two tied ones, and returns how many. It keeps most of
// the ground between the other pairs clear, with all the headroom that there is, and stocks a beam
// that only just does.
fn plant_entrances(edit job: Job, layout: Layout, seed: u64) -> Int {
  var rng = random.new(~seed), foot = 0, spans = List<Int>()
  tied = layout.tie_lines.map(line => Int(line.standard))
  while foot < layout.standards.size - 1 {
    bays = if tied.has(foot) and tied.has(foot + 2) and rng.below(8) > 0 { 2 } else { 1 }
    way = stretch("way", layout.standards[foot], layout.standards[foot + bays], layout.levels[1])
    if bays == 2 { spans.push(way.width) }
    if bays == 2 or rng.below(3) > 0 { job.keep_clear.push(way) }
    foot += bays
  }

  if spans.max() is some(length) { job.beams = [StockBeam { length, parts: Map() }] }
  spans.size
}

test "a job that's built around a layout with beams gets a plan that ranks at least as well" {
  set_time_limit(120s)
  var bridged = 0
  for seed in 0..1200 {
    (open_job, layout) = planted(u64(seed))
    var job = copy open_job
    beams = plant_entrances(edit job, layout, u64(seed))
    expect (seed, layout.is_valid_for(job)) == (seed, true)

    found = scaffold.plan(job)
    expect (seed, model.rank_of(job, found.layout) <= model.rank_of(job, layout)) == (seed, true)
    expect (seed, model.beam_count(job, layout.standards)) == (seed, beams)
    expect (seed, model.beam_count(job, found.layout.standards)) == (seed, found.beams.size)
    if not found.beams.is_empty() { bridged += 1 }
  }

  expect bridged > 500
}
