// For proofs that follow a valid line of ties up the wall, one lift at a time.
import ./job { Job }
import ./layout { Layout, Position, TieLine }
import ./rules { gives_headroom, is_stock_stack, keeps_rules, rises, takes_tie, ties_stack }

// The highest of the ties that's no higher than `height`, or else the ground.
pub spec fn latest_tie(ties: [Position], height: Int) -> Int {
  opaque

  claim result == 0 or (0 < result <= height and ties.has(result))
  claim every tie in ties { tie > height or tie <= result }

  last = ties.last() else return 0
  earlier = latest_tie(ties[..ties.size - 1], height)
  if earlier < last <= height { last } else { earlier }
}

// The next level is within the spacing of the tie below it, and is either tied or passed over.
pub spec fn climbs(job: Job, line: TieLine, height: Int, next: Int) -> Bool {
  below = latest_tie(line.heights, height)
  here = latest_tie(line.heights, next)
  next - below <= job.ties.up and (here == below or (here == next and takes_tie(job, line.x, next)))
}

pub proof fn climb_to(job: Job, levels: [Position], line: TieLine, k: Int) {
  require is_stock_stack(job, levels), ties_stack(job, levels, line), 0 < k < levels.size

  claim climbs(job, line, levels[k - 1], levels[k])

  rises(levels)
  prove every y in line.heights { y <= levels[k - 1] or levels[k] <= y }
}

// The layout is valid, and has this level on its way to the top of the wall. No tie is on a level
// after the first that reaches the top, so those don't matter.
pub spec fn passes(layout: Layout, job: Job, height: Int) -> Bool {
  opaque

  claim if result {
    keeps_rules(layout, job) and 0 <= height <= job.wall.height + job.overhang.top
  } by {
    if keeps_rules(layout, job) { rises(layout.levels) }
  }

  claim if height == 0 { result == keeps_rules(layout, job) }

  keeps_rules(layout, job) and any k in 0..layout.levels.size {
    layout.levels[k] == height and (k == 0 or layout.levels[k - 1] < job.wall.height)
  }
}

// The level after one that's still below the top of the wall.
pub spec fn next_level(layout: Layout, job: Job, height: Int) -> Int {
  opaque

  require passes(layout, job, height), height < job.wall.height

  claim passes(layout, job, result)
  claim if height == 0 { gives_headroom(job, result) }
  claim any lift in job.lifts { height + lift.height == result }
  claim every line in layout.tie_lines { climbs(job, line, height, result) }

  k = (layout.levels.find(height) else 0) + 1
  prove 0 < k < layout.levels.size and layout.levels[k - 1] == height
  prove every line in layout.tie_lines { climbs(job, line, height, layout.levels[k]) } by {
    climb_to(job, layout.levels, line, k)
  }

  layout.levels[k]
}

pub proof fn skips_none(layout: Layout, job: Job, from: Int, to: Int) {
  require passes(layout, job, from), passes(layout, job, to), from < to

  claim from < job.wall.height and next_level(layout, job, from) <= to

  rises(layout.levels)
}
