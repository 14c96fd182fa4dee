import ./drawn
import ./job { StockBeam }
import ./layout { TieLine }
import ./model
import ./obstacles { Obstacle }
import ./samples { blank_wall, stretch }
import ./scaffold { Plan, plan }

fn stocked_job() -> Job {
  var job = blank_wall(7000, 5500, [2500, 2000, 1000], [2000, 1500, 500])
  job.bays[0].parts = Map.of_pairs([("ledger 2500", 2), ("clip", 1)])
  job.bays[1].parts = Map.of_pairs([("ledger 2000", 2), ("clip", 3), ("toe board", 0)])
  job.bays[2].parts = Map.of_pairs([("ledger 1000", 2)])
  job.lifts[0].pair_parts = Map.of_pairs([("transom", 1)])
  job.lifts[1].pair_parts = Map.of_pairs([("transom", 1), ("clip", 10)])
  job.base_parts = Map.of_pairs([("base jack", 2)])
  job
}

// Three bays by three lifts, on four pairs of standards.
fn sample() -> Layout {
  Layout {
    standards: [0, 2500, 4500, 7000],
    levels: [0, 2000, 4000, 5500],
    tie_lines: [
      TieLine { standard: 1, x: 2500, heights: [2000, 4000] },
      TieLine { standard: 2, x: 4500, heights: [4000] },
    ],
  }
}

test "the list matches a count made by hand" {
  expect parts_for(stocked_job(), sample()) == Map.of_pairs([
    ("standard 2000", 16),
    ("standard 1500", 8),
    ("transom", 12),
    ("ledger 2500", 12),
    ("ledger 2000", 6),
    ("clip", 6 + 9 + 40),
    ("base jack", 8),
    ("wall tie", 3),
  ])
}

test "a second bay adds one pair of standards, and not two" {
  job = blank_wall(2500, 2000, [2500], [2000])
  var layout = Layout { standards: [0, 2500], levels: [0, 2000], tie_lines: [] }
  expect parts_for(job, layout) == Map.of_pairs([("standard 2000", 4)])
  layout.standards.push(5000)
  expect parts_for(job, layout) == Map.of_pairs([("standard 2000", 6)])
}

test "standards may be added to a base or a tie, but not to a pair or a bay" {
  var job = stocked_job()
  job.bays[0].parts["standard 1500"] = 0
  job.lifts[1].pair_parts["standard 1500"] = 0
  job.base_parts["standard 1500"] = 2
  job.ties.parts["standard 1500"] = 1
  expect parts_for(job, sample()).get("standard 1500") == 8 + 8 + 3

  // This is refused even in a lift that the layout doesn't use.
  job.lifts[2].pair_parts["standard 1500"] = 1
  expect parts_for(job, sample()) fails StandardInLift { name: "standard 1500", height: 500 }

  job.bays[1].parts["standard 1500"] = 1
  expect parts_for(job, sample()) fails StandardInBay { name: "standard 1500" }
}

test "a total that's too large is refused" {
  var job = stocked_job()
  job.base_parts["clip"] = each(Int.max_value(), Int.max_value() / 4)
  expect parts_for(job, sample()) fails TooManyParts { name: "clip" }
}

test "a layout with a bay or a lift that isn't in stock is refused, and not counted short" {
  layout = each(
    Layout { ..sample(), standards: [0, 2500, 4300, 6800] },
    Layout { ..sample(), levels: [0, 2000, 4000, 5800] },
  )
  expect parts_for(stocked_job(), layout) fails NotInStock {}
}

// The sample's second pair hangs from the beam of 5000.
fn stocked_job_with_drive() -> Job {
  var job = stocked_job()
  job.keep_clear = [stretch("drive", 500, 4000)]
  job.beams = [
    StockBeam { length: 6000, parts: Map.of_pairs([("beam 6000", 2)]) },
    StockBeam { length: 5000, parts: Map.of_pairs([("beam 5000", 2), ("standard 1500", 3)]) },
  ]
  job
}

test "a hung pair has a beam, in place of its base and what it would have on the first lift" {
  expect parts_for(stocked_job_with_drive(), sample()) == Map.of_pairs([
    ("standard 2000", 14),
    ("standard 1500", 8 + 3),
    ("transom", 11),
    ("ledger 2500", 12),
    ("ledger 2000", 6),
    ("clip", 6 + 9 + 40),
    ("beam 5000", 2),
    ("base jack", 6),
    ("wall tie", 3),
  ])

  short_first =
    parts_for(stocked_job_with_drive(), Layout { ..sample(), levels: [0, 1500, 3500, 5500] })
  expect short_first.get("standard 2000") == 16 and short_first.get("standard 1500") == 6 + 3
  expect short_first.get("clip") == 6 + 9 + 30
}

test "a total isn't refused for what a hung pair would have added to it" {
  var job = stocked_job_with_drive()
  job.base_parts["shim"] = Int.max_value() / 3
  expect parts_for(job, sample()).get("shim") == Int.max_value() - 1

  job.beams[1].parts["shim"] = 2
  expect parts_for(job, sample()) fails TooManyParts { name: "shim" }
}

test "a layout isn't counted if a pair can neither stand nor hang" {
  expect parts_for(Job { ..stocked_job_with_drive(), beams: [] }, sample()) fails UnsupportedPair {
    standard: 1,
  }
}

// In steps of 500 mm, so that a size is often in stock and often isn't.
type Steps = Int where 1 <= it <= 5

fn positions_from(first: Steps, rest: [Steps]) -> List<Position> {
  var positions: List<Position> = [0, 500 * first]
  for steps in rest.first_items(3) { positions.push(positions[positions.size - 1] + 500 * steps) }
  positions
}

test "a list has a deck for every bay and standards for every lift, whatever the layout" (
  bay: Steps,
  bays: List<Steps>,
  lift: Steps,
  lifts: List<Steps>,
) {
  stock: List<Length> = [500, 1000, 1500, 2000]
  var job = blank_wall(7000, 5500, stock, stock)
  for edit stocked in job.bays { stocked.parts = Map.of_pairs([("deck", 1)]) }
  standards = positions_from(bay, bays)
  levels = positions_from(lift, lifts)

  parts = parts_for(job, Layout { standards, levels, tie_lines: [] }) catch NotInStock(_) {
    expect bay == 5 or lift == 5 or bays.first_items(3).has(5) or lifts.first_items(3).has(5)
    return
  }

  expect parts.get("deck") == (standards.size - 1) * (levels.size - 1)
  expect stock.sum(size => parts.get("standard {size}") else 0)
    == 2 * standards.size * (levels.size - 1)
}

fn one_of(name: Str) -> Parts { Map.of_pairs([("{name}", 1)]) }

test "the parts are those used in putting the scaffold up bay by bay" (seed: u64) {
  var job = drawn.tiny_job(seed)
  for edit bay in job.bays { bay.parts = one_of("deck {bay.length}") }
  for edit lift in job.lifts { lift.pair_parts = one_of("transom") }
  job.base_parts = one_of("sole board")

  Plan { layout, parts, .. } = plan(job) catch Obstacle(_) {
    expect model.best_rank(job) is none
    return
  }

  // Each bay needs a pair of standards at both ends, unless its neighbor has put one there.
  var used = Map<Text, Int>(), standing = Set<(Int, Int)>()
  for lift in 1..layout.levels.size {
    for bay in 1..layout.standards.size {
      used.increment("deck {layout.standards[bay] - layout.standards[bay - 1]}")
      for end in [bay - 1, bay] {
        if not standing.add((lift, end)) { continue }
        used.get_or_insert("standard {layout.levels[lift] - layout.levels[lift - 1]}", 0) += 2
        used.increment("transom")
        if lift == 1 { used.increment("sole board") }
      }
    }
  }

  for line in layout.tie_lines {
    for _ in line.heights { used.increment("wall tie") }
  }

  expect parts.size == used.size and parts.all((name, count) => used.get(name) == count)
}

test "with beams too, the parts are those used in putting the scaffold up pair by pair" {
  var bridges = 0
  for seed in 0..3000 {
    var job = drawn.entrance_job(u64(seed))
    for edit bay in job.bays { bay.parts = one_of("deck {bay.length}") }
    for edit lift in job.lifts { lift.pair_parts = one_of("transom {lift.height}") }
    for edit beam in job.beams { beam.parts = one_of("beam {beam.length}") }
    job.base_parts = one_of("sole board")
    job.ties.parts = Map()
    Plan { layout, parts, beams } = plan(job) catch Obstacle(_) { continue }

    standards = layout.standards
    var used: Parts = Map(), put_up = List<Beam>()
    for pair, x in standards {
      stands = model.feet(job, standards).has(pair)
      if stands {
        used.get_or_insert("sole board", 0) += 1
      } else {
        length = job.beams
            .map(beam => beam.length)
            .sorted()
            .first_where(size => size >= standards[pair + 1] - standards[pair - 1])
          else panic("a beam is long enough")
        used.get_or_insert("beam {length}", 0) += 1
        put_up.push(Beam { standard: pair, length })
      }

      for lift in 1..layout.levels.size {
        if pair > 0 { used.get_or_insert("deck {x - standards[pair - 1]}", 0) += 1 }
        if lift == 1 and not stands { continue }
        height = layout.levels[lift] - layout.levels[lift - 1]
        used.get_or_insert("standard {height}", 0) += 2
        used.get_or_insert("transom {height}", 0) += 1
      }
    }

    expect (seed, parts, beams) == (seed, used, put_up)
    bridges += beams.size
  }

  expect bridges > 100
}
