import random
import ./drawn
import ./job { Overhang, StockBeam }
import ./model
import ./parts { parts_for }
import ./samples { blank_wall, drive_front, opening, street_front, stretch }
import ./search { best_layout }

// The sample layout meets every limit of this job exactly, so one millimeter more breaks a rule.
fn tight_job() -> Job {
  var job = blank_wall(7600, 5500, [2000], [2000])
  job.overhang = Overhang { side: 200, top: 500 }
  job.ties.across = 3700
  job
}

fn sample() -> Layout {
  Layout {
    standards: [-200, 1800, 3800, 5800, 7800],
    levels: [0, 2000, 4000, 6000],
    tie_lines: [
      TieLine { standard: 0, x: 100, heights: [4000] },
      TieLine { standard: 2, x: 3800, heights: [2000] },
      TieLine { standard: 4, x: 7500, heights: [2000, 4000] },
    ],
  }
}

fn is_valid_if(change: fn(edit Job, edit Layout)) -> Bool {
  var job = tight_job(), layout = sample()
  change(edit job, edit layout)
  layout.is_valid_for(job)
}

expect sample().is_valid_for(tight_job())

test "a size that isn't stocked is invalid" {
  expect not is_valid_if((_, layout) => layout.standards[1] += 1)
  expect not is_valid_if((_, layout) => layout.levels[3] -= 1)
}

test "too much overhang, or too little cover, is invalid" {
  expect not is_valid_if((job, _) => job.overhang.top -= 1)
  expect not is_valid_if((job, _) => job.wall.height = 6001)
  expect not is_valid_if((job, _) => job.wall.length = 7801)
  expect not is_valid_if((job, _) => {
    job.wall.length = 7800
    job.overhang.side = 199
  })

  expect not is_valid_if((_, layout) => layout.standards.push(9800))
  expect not is_valid_if((_, layout) => layout.levels.remove_range(0, 1))
}

test "a tie away from the frame is invalid" {
  expect not is_valid_if((job, _) => job.ties.reach -= 1)
  expect not is_valid_if((_, layout) => layout.tie_lines[2].standard = 5)
  expect not is_valid_if((_, layout) => layout.tie_lines[1].heights = [3000])
  expect not is_valid_if((_, layout) => layout.tie_lines[1].heights = [0, 2000])
}

test "a tie off the wall, or too near its edge, is invalid" {
  expect not is_valid_if((job, _) => job.ties.clearance += 1)
  expect not is_valid_if((_, layout) => layout.tie_lines[0].heights.push(6000))
}

test "a tie may be exactly its clearance from each side of an opening, and no nearer" {
  (left, bottom, nearer_x, nearer_y) =
    each((3900, 1800, -1, 0), (3200, 1800, 1, 0), (3600, 2100, 0, -1), (3600, 1400, 0, 1))
  expect is_valid_if((job, _) => job.openings = [opening("a", left, bottom, 500, 500)])
  expect not is_valid_if((job, _) => {
    job.openings = [opening("a", left + nearer_x, bottom + nearer_y, 500, 500)]
  })
}

test "ties too far apart, or none at all, are invalid" {
  expect not is_valid_if((job, _) => job.ties.across -= 1)
  expect not is_valid_if((job, _) => job.ties.up -= 1)
  expect not is_valid_if((_, layout) => layout.tie_lines.remove_range(0, 1))
  expect not is_valid_if((_, layout) => layout.tie_lines.truncate(2))
  expect not is_valid_if((_, layout) => layout.tie_lines.clear())
  expect not is_valid_if((_, layout) => layout.tie_lines[0].heights.clear())
}

test "a full spacing may lie beyond the outermost ties, at each end and at the top, and no more" {
  // This leaves one tie, which is 4000 from both ends and from the top.
  (across, up) = each((4000, 4000), (3999, 4000), (4000, 3999))
  is_valid = is_valid_if((job, layout) => {
    job.ties.across = across
    job.ties.up = up
    layout.tie_lines = [TieLine { standard: 2, x: 3800, heights: [2000] }]
  })

  expect is_valid == (across == 4000 and up == 4000)
}

test "a scaffold that's smaller than the spacing still needs a tie" {
  var job = tight_job(), layout = sample()
  job.ties.across = 9000
  job.ties.up = 9000
  expect layout.is_valid_for(job)

  layout.tie_lines.clear()
  expect not layout.is_valid_for(job)
}

test "a pair inside a stretch is only valid if it can hang from a stock beam" {
  expect is_valid_if((job, _) => job.keep_clear = [stretch("door", 1800, 3800)])
  expect not is_valid_if((job, _) => job.keep_clear = [stretch("door", 1799, 3800)])

  (left, right, length) =
    each((1799, 3800, 4000), (1799, 3800, 3999), (1799, 3801, 8000), (-201, 0, 8000))
  is_valid = is_valid_if((job, _) => {
    job.keep_clear = [stretch("drive", left, right)]
    job.beams = [StockBeam { length, parts: Map() }]
  })

  expect is_valid == (length == 4000)
}

test "both pairs that a beam rests on have to be tied, and the hung pair doesn't" {
  hung_at = each(1800, 3800, 5800)
  is_valid = is_valid_if((job, _) => {
    job.keep_clear = [stretch("drain", hung_at - 1, hung_at + 1)]
    job.beams = [StockBeam { length: 4000, parts: Map() }]
  })

  expect is_valid == (hung_at != 3800)
}

test "the first lift has to give the headroom of every stretch, however far away" {
  headroom = each(2000, 2001)
  stretches = [stretch("door", 0, 900, 1000), stretch("lane", -9000, -8000, headroom)]
  expect is_valid_if((job, _) => job.keep_clear = stretches) == (headroom == 2000)
}

// Makes one small change to the job or the layout, which may or may not break a rule.
fn nudge(edit job: Job, edit layout: Layout, edit rng: random.Rng) {
  step = if rng.below(2) == 0 { -1 } else { 1 }
  line = rng.below(layout.tie_lines.size)
  tie = rng.below(layout.tie_lines[line].heights.size)
  match rng.below(18) {
    0 => job.wall.length = max(job.wall.length + step, 1)
    1 => job.wall.height += step
    2 => job.overhang.side = max(job.overhang.side - 1, 0)
    3 => job.overhang.top = max(job.overhang.top - 1, 0)
    4 => job.ties.across -= 1
    5 => job.ties.up -= 1
    6 => job.ties.reach = max(job.ties.reach - 1, 0)
    7 => job.ties.clearance += 1
    8 => job.openings.push(opening("new", rng.below(20), rng.below(16), 2, 2))
    9 => layout.standards[rng.below(layout.standards.size)] += step
    10 => layout.standards = layout.standards.map(x => x + step)
    11 => layout.levels[rng.below(layout.levels.size)] += step
    12 => layout.tie_lines[line].x += step
    13 => layout.tie_lines[line].standard = max(layout.tie_lines[line].standard + step, 0)
    14 => layout.tie_lines.insert(line, layout.tie_lines[rng.below(layout.tie_lines.size)])
    15 => layout.tie_lines.remove_range(line, line + 1)
    16 => layout.tie_lines[line].heights.remove_range(tie, tie + 1)
    else => layout.tie_lines[line].heights.insert(tie + rng.below(2), rng.below(layout.top() + 1))
  }
}

test "the check agrees with the model on layouts that are nearly right" {
  set_time_limit(120s)
  var valid = 0, invalid = 0
  for seed in 0..1500 {
    planned_job = if seed < 600 { drawn.tiny_job(u64(seed)) } else { drawn.entrance_job(u64(seed)) }
    planned = best_layout(planned_job) else continue
    var rng = random.new(u64(seed))
    for _ in 0..30 {
      var job = copy planned_job, layout = copy planned
      nudge(edit job, edit layout, edit rng)
      is_valid = model.is_valid(job, layout)
      expect (job, layout, layout.is_valid_for(job)) == (job, layout, is_valid)
      if is_valid { valid += 1 } else { invalid += 1 }
    }
  }

  expect valid > 1000 and invalid > 1000
}

test "a layout of my own is only valid if both pairs under its beam are tied, but it's counted" {
  job = drive_front(across: 5000)
  pairs: List<Size> = each([0, 1, 3, 4], [0, 1, 2, 4], [0, 2, 3, 4])
  xs: List<Position> = [100, 2500, 5000, 7500, 9900]
  layout = Layout {
    standards: [0, 2500, 5000, 7500, 10000],
    levels: [0, 2000, 4000, 6000],
    tie_lines: pairs.map(standard => TieLine { standard, x: xs[standard], heights: [4000] }),
  }

  expect layout.is_valid_for(job) == (pairs == [0, 1, 3, 4])
  expect parts_for(job, layout).get("wall tie") == 4
}

test "a layout of my own is valid with loose ends, and is counted even without the headroom" {
  var job = street_front(10000, [])
  job.ties.across = 5000
  layout = Layout {
    standards: [0, 2500, 5000, 7500, 10000],
    levels: [0, 2000, 4000, 6000],
    tie_lines: [TieLine { standard: 2, x: 5000, heights: [2000] }],
  }

  expect layout.is_valid_for(job)

  job.keep_clear = [stretch("door", 500, 1500, headroom: 2001)]
  expect not layout.is_valid_for(job)
  parts = parts_for(job, layout)
  expect parts.get("standard 2000") == 30 and parts.get("wall tie") == 1
}
