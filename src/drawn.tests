// Small jobs that are drawn from a seed. Each kind is shaped to make one part of the planner work.
import random
import ./job { Job, Opening, Overhang, StockBay, StockBeam, StockLift, Stretch, TieRules, Wall }

// A job so small that its sizes often meet a limit exactly.
pub fn tiny_job(seed: u64) -> Job {
  var rng = random.new(seed)
  wall = Wall { length: 1 + rng.below(20), height: 3 + rng.below(14) }

  var openings = List<Opening>()
  for number in 0..rng.below(7) {
    left = rng.below(wall.length)
    bottom = rng.below(wall.height)
    width = 1 + rng.below(min(wall.length - left, 10))
    height = 1 + rng.below(min(wall.height - bottom, 6))
    openings.push(Opening { name: "{number}", left, bottom, width, height })
  }

  Job {
    wall,
    openings,
    bays: some_sizes(edit rng).map(length => StockBay { length, parts: Map() }),
    lifts: some_sizes(edit rng).map(height => StockLift { height }),
    ties: TieRules {
      across: 2 + rng.below(9),
      up: 3 + rng.below(6),
      reach: rng.below(4),
      clearance: 1 + rng.below(2),
    },
    overhang: Overhang { side: rng.below(4), top: rng.below(5) },
  }
}

// A tiny job with stretches, which may overlap or pass the wall's ends, and usually with beams.
pub fn entrance_job(seed: u64) -> Job {
  var job = tiny_job(seed), rng = random.new(~seed)
  job.ties.across += rng.below(4)
  for number in 0..1 + rng.below(3) {
    lift = job.lifts[rng.below(job.lifts.size)].height
    job.keep_clear.push(Stretch {
      name: "stretch {number}",
      left: rng.below(job.wall.length + 6) - 4,
      width: 1 + rng.below(7),
      headroom: [0, 0, 0, lift - 1, lift, lift, lift, lift + 1][rng.below(8)],
    })
  }

  // If there's room, one is often a drive that's wider than any bay.
  width = 1 + (job.bays.map(bay => bay.length).max() else panic("there's a bay"))
  if width <= job.wall.length and rng.below(2) == 0 {
    job.keep_clear[0].left = rng.below(job.wall.length - width + 1)
    job.keep_clear[0].width = width
  }

  var lengths: List<Int> = [4, 5, 6, 7, 8, 9, 10, 14]
  rng.shuffle(edit lengths)
  job.beams = lengths[..rng.below(5)].map(length => StockBeam { length, parts: Map() })
  job
}

// A job whose bays are long beside its wall and its reach, so that one line of ties often does.
// Half have stretches, which may be in the way of a second.
pub fn narrow_job(seed: u64) -> Job {
  var job = if seed % 2 == 0 { entrance_job(seed) } else { tiny_job(seed) }
  bay = job.wall.length / 2 + 2
  job.bays = [bay, bay + 3].map(length => StockBay { length, parts: Map() })
  job.ties.across += bay
  job.ties.reach /= 2
  job.overhang.side += 3
  job
}

// A longer job, with many small windows near the top, so that lines get in each other's way. It has
// too many frames to try them all.
pub fn crowded_job(seed: u64) -> Job {
  var rng = random.new(seed)
  wall = Wall { length: 20 + rng.below(40), height: 9 }

  var openings = List<Opening>()
  for number in 0..rng.below(wall.length / 2) {
    width = 1 + rng.below(3)
    left = rng.below(wall.length - width + 1)
    bottom = 3 + rng.below(6)
    openings.push(Opening { name: "{number}", left, bottom, width, height: 9 - bottom })
  }

  bay = 3 + rng.below(6)
  Job {
    wall,
    openings,
    bays: [StockBay { length: bay, parts: Map() }],
    lifts: [StockLift { height: 2 }],
    ties: TieRules { across: bay + rng.below(5), up: 8, reach: 1 + rng.below(5), clearance: 1 },
    overhang: Overhang { side: 4, top: 1 },
  }
}

// A job with a few openings from the ground to the top, so that the bays have to slide along.
pub fn slotted_job(seed: u64) -> Job {
  var job = crowded_job(seed)
  job.openings.truncate(3)
  for edit opening in job.openings { opening = Opening { ..opening, bottom: 0, height: 9 } }
  job.ties.reach = Int(seed % 2)
  job
}

// A job whose bays are short beside its reach and spacing, so that a line has a choice of pairs.
pub fn close_set_job(seed: u64) -> Job {
  var job = crowded_job(seed)
  job.bays[0].length = 1 + Int(seed % 5)
  job.ties.reach += Int(seed % 7)
  job
}

// A job whose lines get in each other's way, with drives that are wider than its bay. The spacing
// is often just short of a beam.
pub fn crowded_job_with_drives(seed: u64) -> Job {
  var job = if seed % 3 == 0 { close_set_job(seed) } else { crowded_job(seed) }
  var rng = random.new(~seed)
  bay = job.bays[0].length
  job.ties.across = max(job.ties.across, 2 * bay - 1 - rng.below(3))
  job.beams = [StockBeam { length: 2 * bay, parts: Map() }]
  job.keep_clear = List.filled_by(1 + rng.below(3), number => Stretch {
    name: "drive {number}",
    left: rng.below(job.wall.length - bay),
    width: bay + 1,
  })

  job
}

// A job with drains to bridge, a few thin piers and often a long reach, so that pairs compete for
// spots. Some piers stop short of the top lift.
pub fn glazed_job(seed: u64) -> Job {
  var rng = random.new(seed)
  wall = Wall { length: 8 + rng.below(12), height: 5 }

  var openings = List<Opening>(), left = 0
  while left < wall.length {
    width = min(1 + rng.below(4), wall.length - left)
    bottom = if rng.below(4) == 0 { 3 } else { 0 }
    openings.push(Opening { name: "{left}", left, bottom, width, height: 5 - bottom })
    left += width + [1, 2, 2, 2, 3][rng.below(5)]
  }

  var job = Job {
    wall,
    openings,
    bays: some_sizes(edit rng).first_items(2).map(length => StockBay { length, parts: Map() }),
    lifts: [StockLift { height: 2 }],
    ties: TieRules { across: 4 + rng.below(12), up: 4, reach: rng.below(10), clearance: 1 },
    overhang: Overhang { side: rng.below(4), top: 1 },
    keep_clear: List.filled_by(1 + rng.below(3), number => Stretch {
      name: "drain {number}",
      left: rng.below(wall.length - 3),
      width: 3 + rng.below(3),
    }),
  }

  job.beams = [StockBeam { length: wall.length + 2 * job.overhang.side, parts: Map() }]
  job
}

// The same as `glazed_job`, but with solid wall below the glass, so that it's the high spots that
// are few.
pub fn clerestory_job(seed: u64) -> Job {
  var job = glazed_job(seed)
  for edit opening in job.openings { opening = Opening { ..opening, bottom: 3, height: 2 } }
  job
}

fn some_sizes(edit rng: random.Rng) -> List<Int> {
  var sizes: List<Int> = [2, 3, 4, 5, 7]
  rng.shuffle(edit sizes)
  sizes.truncate(if rng.below(6) == 0 { 1 } else { 2 + rng.below(2) })
  sizes
}
