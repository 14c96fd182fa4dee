import ./drawn
import ./job { Distance, Length, StockBay, StockLift }
import ./layout { Position, TieLine }
import ./model
import ./obstacles { Clash, Obstacle }
import ./samples { blank_wall, opening, street_front, stretch }

fn one_of(name: Str) -> Parts { Map.of_pairs([("{name}", 1)]) }

test "the parts are those used in putting the scaffold up bay by bay" (seed: u64) {
  var job = drawn.tiny_job(seed)
  for edit bay in job.bays { bay.parts = one_of("deck {bay.length}") }
  for edit lift in job.lifts { lift.pair_parts = one_of("transom") }
  job.base_parts = one_of("sole board")

  Plan { layout, parts, .. } = plan(job) catch Obstacle(_) {
    expect model.best_rank(job) is none
    return
  }

  // Each bay needs a pair of standards at both ends, unless its neighbor has put one there.
  var used = Map<Text, Int>(), standing = Set<(Int, Int)>()
  for lift in 1..layout.levels.size {
    for bay in 1..layout.standards.size {
      used.increment("deck {layout.standards[bay] - layout.standards[bay - 1]}")
      for end in [bay - 1, bay] {
        if not standing.add((lift, end)) { continue }
        used.get_or_insert("standard {layout.levels[lift] - layout.levels[lift - 1]}", 0) += 2
        used.increment("transom")
        if lift == 1 { used.increment("sole board") }
      }
    }
  }

  for line in layout.tie_lines {
    for _ in line.heights { used.increment("wall tie") }
  }

  expect parts.size == used.size and parts.all((name, count) => used.get(name) == count)
}

test "a bay that lists its own standards is refused, since they'd be counted twice" {
  var job = blank_wall(7500, 5900, [2500], [2000])
  expect plan(job).parts.get("standard 2000") == 24

  job.bays[0].parts = Map.of_pairs([("standard 2000", 4)])
  expect plan(job) fails StandardInBay { name: "standard 2000" }

  // The mistake is named even if there's no layout.
  job.ties.up = 1
  expect plan(job) fails StandardInBay { name: "standard 2000" }
}

test "a lift that lists standards is refused too, even if there's no layout" {
  var job = blank_wall(7500, 5900, [2500], [2000])
  job.ties.up = each(4000, 1)
  job.lifts[0].pair_parts["standard 2000"] = 2
  expect plan(job) fails StandardInLift { name: "standard 2000", height: 2000 }
}

test "a pair's parts may list 0 standards, or extra ones under another name, and a base's any" {
  var job = street_front(10000, [])
  job.lifts[0].pair_parts["standard 2000"] = 0
  expect plan(job).parts.get("standard 2000") == 30

  job.lifts[0].pair_parts = Map.of_pairs([("extra standard 2000", 2)])
  job.base_parts["standard 2000"] = 2
  parts = plan(job).parts
  expect parts.get("extra standard 2000") == 30 and parts.get("standard 2000") == 40
}

test "a name that's only like a counted standard's gets a line of its own" {
  var job = blank_wall(10000, 5900, [2500], [2000])
  job.overhang.side = 0
  job.bays[0].parts["standard"] = 4
  job.lifts[0].pair_parts["Standard 2000"] = 2
  expect plan(job).parts == Map.of_pairs([
    ("standard 2000", 30),
    ("Standard 2000", 30),
    ("standard", 48),
    ("wall tie", 5),
  ])
}

test "an opening in a job that's made in code may touch the wall's edge, but not pass it" {
  var job = blank_wall(7500, 5900, [2500], [2000])
  job.openings = [opening("door", 0, 0, 900, 2100), opening("corner", 7000, 5000, 500, 900)]
  expect plan(job) succeeds

  job.openings[1] = each(
    opening("corner", 7000, 5000, 501, 900),
    opening("corner", 7000, 5000, 500, 901),
    opening("corner", 70000, 5000, 500, 900),
  )
  expect plan(job) fails OpeningOffWall { name: "corner" }

  // The mistake is named even if there's no layout.
  job.ties.up = 1
  expect plan(job) fails OpeningOffWall { name: "corner" }
}

// Standards at 0, 2500, 5000 and 7500, and windows across the lift at 4000, by their left and
// width.
fn front_with(windows: [(Distance, Length)], across: Length = 4000) -> Job {
  var job = blank_wall(7500, 5900, [2500], [2000])
  job.ties.across = across
  job.openings = windows.map(((left, width)) => opening("window", left, 3600, width, 1400))
  job
}

// Expects this line at the standards at 2500, and these heights in the three lines that stay put.
fn expect_lines(job: Job, x: Position, heights: List<Position>, others: List<Position> = [4000]) {
  layout = plan(job).layout
  expect layout.standards == [0, 2500, 5000, 7500]
  expect layout.tie_lines == [
    TieLine { standard: 0, x: 100, heights: others },
    TieLine { standard: 1, x, heights },
    TieLine { standard: 2, x: 5000, heights: others },
    TieLine { standard: 3, x: 7400, heights: others },
  ]
}

test "a line moves to either side of a window to tie a higher lift" {
  expect_lines(front_with([(2400, 1200)]), 2300, [4000])
  expect_lines(front_with([(1400, 1200)]), 2700, [4000])
}

test "of two spots that are as high and as near, a line takes the right-hand one" {
  expect_lines(front_with([(2400, 200)]), 2700, [4000])
}

test "a line moves as far as its reach to tie a higher lift, and no further" {
  expect_lines(front_with([(2300, 1200)]), 2200, [4000])
  expect_lines(front_with([(2299, 1200)]), 2500, [2000])
}

test "a line stays low if the higher spot is too far from the next line" {
  var job = front_with([(2400, 1200)], across: 2600)
  job.openings.push(opening("stairs", 3900, 0, 1000, 5900))
  expect_lines(job, 2500, [2000])
}

test "a line passes a nearer spot to tie the highest lift, and skips those it doesn't need" {
  var job = blank_wall(7500, 9900, [2500], [2000])
  job.ties.up = 6000
  job.openings = [
    opening("lower", 2400, 5600, 1200, 1400),
    opening("upper", 2300, 7600, 1300, 1400),
  ]
  expect_lines(job, 2200, [6000, 8000], others: [6000, 8000])
}

// Where each line of a plan is, with its top tie.
fn tops(job: Job) -> List<(Int, Int)> {
  plan(job).layout.tie_lines.map(line => (Int(line.x), Int(line.heights[line.heights.size - 1])))
}

test "a line follows its neighbor, once that has made room for it" {
  expect tops(front_with([(2400, 1200), (4900, 1200)], across: 2600))
    == [(100, 4000), (2300, 4000), (4800, 4000), (7400, 4000)]
  expect tops(front_with([(1400, 1200), (3900, 1200)], across: 2600))
    == [(100, 4000), (2700, 4000), (5200, 4000), (7400, 4000)]
}

test "where two lines can't both be tied higher, one of them is" {
  expect tops(front_with([(2400, 1200), (3900, 1200)], across: 2700))
    == [(100, 4000), (2300, 4000), (5000, 2000), (7400, 4000)]
}

test "where two lines can both be tied higher, one doesn't take a nearer spot from the other" {
  // The first could go to 2350, but that's too far from 5200.
  expect tops(front_with([(2450, 150), (3900, 1200)], across: 2700))
    == [(100, 4000), (2700, 4000), (5200, 4000), (7400, 4000)]
}

test "a line that has moved comes nearer to its standard, once its neighbor has made room" {
  // At 2350 the first is too far from 5000, but not from 4800.
  expect tops(front_with([(2450, 150), (4900, 1200)], across: 2600))
    == [(100, 4000), (2350, 4000), (4800, 4000), (7400, 4000)]
}

test "a line stays when its neighbors move close enough to do without it" {
  var job = blank_wall(5000, 5900, [2500], [2000])
  job.ties.across = 4400
  job.openings = [opening("left", 0, 3600, 200, 1400), opening("right", 4800, 3600, 200, 1400)]
  expect tops(job) == [(300, 4000), (2500, 4000), (4700, 4000)]
}

// For each line of a plan, where its standards are and where they're tied. Each has to have just
// one tie, at a height of 4000.
fn held(job: Job) -> List<(Int, Int)> {
  layout = plan(job).layout
  expect layout.tie_lines.all(line => line.heights == [4000])
  layout.tie_lines.map(line => (Int(layout.standards[line.standard]), Int(line.x)))
}

test "the last pair is tied, even if the one before it can reach as far" {
  expect held(blank_wall(2000, 5900, [400], [2000])) == [(0, 100), (2000, 1900)]

  var short_end = blank_wall(5390, 5900, [390, 2500], [2000])
  short_end.overhang.side = 0
  expect plan(short_end).layout.standards == [0, 2500, 5000, 5390]
  expect held(short_end) == [(0, 100), (2500, 2500), (5390, 5290)]

  var long_reach = blank_wall(2800, 5900, [400], [2000])
  long_reach.ties.reach = 450
  expect held(long_reach) == [(0, 100), (2800, 2700)]
}

test "if the end pair can't be tied, the last that can be is" {
  var job = blank_wall(2000, 5900, [400], [2000])
  job.openings = [opening("gate", 1500, 0, 500, 5900)]
  expect held(job) == [(0, 100), (1600, 1400)]
}

test "the first pair has the only spot, and the last is tied as soon as there's a second" {
  var job = blank_wall(400, 5900, [400], [2000])
  job.ties.clearance = 200
  expect held(job) == [(0, 200)]

  job.wall.length = 401
  job.bays[0].length = 401
  expect held(job) == [(0, 200), (401, 201)]
}

test "tying the last pair adds a line only if the spacing needs one" {
  var job = blank_wall(4400, 5900, [400], [2000])
  job.ties.across = 3800
  expect held(job) == [(0, 300), (4400, 4100)]

  job.ties.across = 3799
  expect held(job).size == 3
}

test "a line comes back to its standards once its neighbor has made room" {
  var job = blank_wall(8600, 5900, [2500, 1800], [2000])
  job.openings = [opening("window", 5900, 3600, 1200, 1400)]
  expect plan(job).layout.standards == [0, 1800, 3600, 6100, 8600]
  expect held(job) == [(0, 100), (1800, 1800), (6100, 5800), (8600, 8500)]
}

test "a line doesn't come back to its standards if it would tie a lower lift there" {
  expect held(front_with([(2400, 1200)])) == [(0, 100), (2500, 2300), (5000, 5000), (7500, 7400)]
}

test "a line between the outer two holds the nearest pair, and then stands at it" {
  var job = blank_wall(5000, 5900, [500], [2000])
  job.openings = [opening("stairs", 500, 0, 1200, 5900)]
  expect held(job) == [(0, 100), (2000, 2000), (5000, 4900)]
}

test "a line keeps its pair if another is just as near" {
  var job = blank_wall(5000, 5900, [500], [2000])
  job.openings = [opening("stairs", 500, 0, 1150, 5900), opening("lift", 1850, 0, 500, 5900)]
  expect held(job) == [(0, 100), (1500, 1750), (5000, 4900)]
}

test "a long reach doesn't put a line further from its standards than the spacing needs" {
  var job = blank_wall(10000, 5900, [2500], [2000])
  job.ties.reach = 4000
  expect held(job) == [(0, 1900), (5000, 5900), (10000, 9900)]

  job.ties.across = 5000
  expect held(job) == [(0, 100), (5000, 5000), (10000, 9900)]
}

test "a pair may stand on the edge of a door" {
  planned = plan(street_front(7500, [stretch("door", 2500, 3500)]))
  expect planned.layout.standards == [0, 2500, 5000, 7500]
  expect planned == plan(street_front(7500, []))
}

test "a pair stands on the edge that two lanes share, and hangs if they overlap" {
  (first_lane_end, hangs) = each((5000, false), (5001, true))
  lanes = [stretch("in", 3000, first_lane_end), stretch("out", 5000, 7000)]
  Plan { layout, parts, beams } = plan(street_front(10000, lanes, [5000]))
  expect layout.standards == [0, 2500, 5000, 7500, 10000]
  expect beams.map(beam => (beam.standard, beam.length)) == if hangs { [(2, 5000)] } else { [] }
  expect parts.get("standard 2000") == if hangs { 28 } else { 30 }
}

test "a pair may stand in a door that's among the openings, but isn't kept clear" {
  var job = street_front(10000, [], [5000])
  job.openings = [opening("door", 4500, 0, 1000, 2100)]
  expect plan(job).beams == []
  expect held(job) == [(0, 100), (2500, 2500), (5000, 5000), (7500, 7500), (10000, 9900)]
}

test "the bays slide along, no further than they have to, to keep a stretch clear" {
  var job = street_front(7000, [])
  job.overhang.side = 500
  expect plan(job).layout.standards == [-250, 2250, 4750, 7250]

  job.keep_clear = [stretch("door", 2100, 3100)]
  expect plan(job).layout.standards == [-400, 2100, 4600, 7100]

  job.keep_clear = [stretch("lane", -3000, 0)]
  expect plan(job).layout.standards == [0, 2500, 5000, 7500]
}

test "a drive is bridged by the shortest beam that will do, and the ties stay as they were" {
  Plan { layout, parts, beams } =
    plan(street_front(10000, [stretch("drive", 3000, 7000)], [6000, 5000, 4000]))
  expect layout.standards == [0, 2500, 5000, 7500, 10000]
  expect layout == plan(street_front(10000, [])).layout
  expect beams == [Beam { standard: 2, length: 5000 }]
  expect parts == Map.of_pairs([
    ("standard 2000", 28),
    ("transom", 14),
    ("base jack", 8),
    ("board", 48),
    ("beam 5000", 2),
    ("wall tie", 5),
  ])
}

test "another bay is better than a beam" {
  var job = street_front(5000, [stretch("drain", 2400, 2600)], [5000])
  job.bays = [2500, 2000, 1500].map(length => StockBay { length, parts: Map() })
  Plan { layout, beams, .. } = plan(job)
  bays =
    List.filled_by(layout.standards.size - 1, i => layout.standards[i + 1] - layout.standards[i])
  expect beams == [] and bays.sorted() == [1500, 1500, 2000]
}

test "two beams may rest on one pair" {
  drives = [stretch("in", 500, 4500), stretch("out", 5500, 9500)]
  Plan { layout, parts, beams } = plan(street_front(10000, drives, [5000]))
  expect layout.standards == [0, 2500, 5000, 7500, 10000]
  expect beams == [Beam { standard: 1, length: 5000 }, Beam { standard: 3, length: 5000 }]
  expect parts == Map.of_pairs([
    ("standard 2000", 26),
    ("transom", 13),
    ("base jack", 6),
    ("board", 48),
    ("beam 5000", 4),
    ("wall tie", 5),
  ])
}

test "a beam may reach past the wall's end, to a pair across a lane, if that pair can be tied" {
  var job = street_front(5000, [stretch("lane", -2500, 2500)], [5000])
  job.overhang.side = 2500
  job.ties.reach = each(300, 2599)
  expect plan(job) fails Obstacle(:cannot_keep_clear(_))

  job.ties.reach = 2600
  Plan { layout, beams, .. } = plan(job)
  expect layout.standards == [-2500, 0, 2500, 5000]
  expect beams == [Beam { standard: 1, length: 5000 }]
}

test "the first lift gives the headroom, even of a stretch that's far from the wall" {
  var job = street_front(7500, [stretch("lane", -9000, -5000, headroom: 2000)])
  job.wall.height = 3500
  job.lifts = each([1500, 2000], [2000, 1500]).map(height => StockLift { height })
  expect plan(job).layout.levels == [0, 2000, 3500]
}

test "with beams too, the parts are those used in putting the scaffold up pair by pair" {
  var bridges = 0
  for seed in 0..3000 {
    var job = drawn.entrance_job(u64(seed))
    for edit bay in job.bays { bay.parts = one_of("deck {bay.length}") }
    for edit lift in job.lifts { lift.pair_parts = one_of("transom {lift.height}") }
    for edit beam in job.beams { beam.parts = one_of("beam {beam.length}") }
    job.base_parts = one_of("sole board")
    job.ties.parts = Map()
    Plan { layout, parts, beams } = plan(job) catch Obstacle(_) { continue }

    standards = layout.standards
    var used: Parts = Map(), put_up = List<Beam>()
    for pair, x in standards {
      stands = model.feet(job, standards).has(pair)
      if stands {
        used.get_or_insert("sole board", 0) += 1
      } else {
        length = job.beams
            .map(beam => beam.length)
            .sorted()
            .first_where(size => size >= standards[pair + 1] - standards[pair - 1])
          else panic("a beam is long enough")
        used.get_or_insert("beam {length}", 0) += 1
        put_up.push(Beam { standard: pair, length })
      }

      for lift in 1..layout.levels.size {
        if pair > 0 { used.get_or_insert("deck {x - standards[pair - 1]}", 0) += 1 }
        if lift == 1 and not stands { continue }
        height = layout.levels[lift] - layout.levels[lift - 1]
        used.get_or_insert("standard {height}", 0) += 2
        used.get_or_insert("transom {height}", 0) += 1
      }
    }

    expect (seed, parts, beams) == (seed, used, put_up)
    bridges += beams.size
  }

  expect bridges > 100
}

test "the bays slide along so that a beam rests on pairs that can be tied" {
  var job = street_front(9600, [stretch("drive", 3000, 7000)], [5000])
  job.ties.across = 5000
  job.overhang.side = 400
  expect plan(job).layout.standards == [-200, 2300, 4800, 7300, 9800]

  job.openings = [opening("stairs", 1500, 0, 1100, 5900)]
  expect plan(job).layout.standards == [-100, 2400, 4900, 7400, 9900]
}

// A drive from 3000 to 7000, under the pair at 5000.
fn drive_front(across: Length) -> Job {
  var job = street_front(10000, [stretch("drive", 3000, 7000)], [5000])
  job.ties.across = across
  job
}

test "both pairs that a beam rests on are tied, and the hung pair isn't if they meet the spacing" {
  job = drive_front(across: 5000)
  expect held(job) == [(0, 100), (2500, 2500), (7500, 7500), (10000, 9900)]

  Plan { layout, parts, beams } = plan(job)
  expect layout.standards == [0, 2500, 5000, 7500, 10000]
  expect beams == [Beam { standard: 2, length: 5000 }]
  expect parts == Map.of_pairs([
    ("standard 2000", 28),
    ("transom", 14),
    ("base jack", 8),
    ("board", 48),
    ("beam 5000", 2),
    ("wall tie", 4),
  ])
}

test "the hung pair is tied if the spacing needs it" {
  expect held(drive_front(across: 4000))
    == [(0, 100), (2500, 2500), (5000, 5000), (7500, 7500), (10000, 9900)]
}

test "a pair that carries two beams has one line" {
  var job = drive_front(across: 8000)
  job.wall.length = 15000
  job.keep_clear.push(stretch("second drive", 8000, 12000))
  expect held(job) == [(0, 100), (2500, 2500), (7500, 7500), (12500, 12500), (15000, 14900)]
  expect plan(job).parts.get("wall tie") == 5
}

test "an end pair that carries a beam has one line" {
  var job = drive_front(across: 10000)
  job.keep_clear = [stretch("drive", 500, 4500)]
  expect held(job) == [(0, 100), (5000, 5000), (10000, 9900)]
  expect plan(job).parts.get("wall tie") == 3
}

test "the lines beside a beam are tied and counted like any other" {
  var job = drive_front(across: 5000)
  job.ties.up = 2000
  job.ties.parts = Map.of_pairs([("tie tube", 1), ("coupler", 2)])
  Plan { layout, parts, .. } = plan(job)
  expect layout.tie_lines.map(line => line.x) == [100, 2500, 7500, 9900]
  expect layout.tie_lines.all(line => line.heights == [2000, 4000])
  expect parts.get("tie tube") == 8 and parts.get("coupler") == 16
}

test "the pairs beside a door that needs no beam get no line of their own" {
  job = Job { ..drive_front(across: 5000), keep_clear: [stretch("door", 2500, 3500)] }
  expect plan(job).beams == []
  expect held(job) == [(0, 100), (5000, 5000), (10000, 9900)]
}

test "a pair that carries a beam keeps its line, even if another pair is nearer" {
  var job = drive_front(across: 6000)
  job.ties.reach = 1500
  job.openings = [opening("stairs", 1000, 0, 2800, 5900)]
  expect held(job) == [(0, 100), (2500, 3900), (7500, 7500), (10000, 9900)]
}

// Every pair reaches the only pier, which has this many spots from 5000 on.
fn drive_with_pier(spots: Length) -> Job {
  var job = drive_front(across: 6000)
  job.ties.reach = 6000
  job.openings = [
    opening("left", 0, 0, 4900, 5900),
    opening("right", 5099 + spots, 0, 4901 - spots, 5900),
  ]
  job
}

test "too few spots go to the pairs that carry a beam, then the first pair, then the last" {
  expect plan(drive_with_pier(spots: 1)) fails Obstacle(:cannot_keep_clear(_))
  expect held(drive_with_pier(spots: 2)) == [(2500, 5000), (7500, 5001)]
  expect held(drive_with_pier(spots: 3)) == [(0, 5000), (2500, 5001), (7500, 5002)]
  expect held(drive_with_pier(spots: 4)) == [(0, 5000), (2500, 5001), (7500, 5002), (10000, 5003)]
}

test "a layout of my own is only valid if both pairs under its beam are tied, but it's counted" {
  job = drive_front(across: 5000)
  pairs: List<Size> = each([0, 1, 3, 4], [0, 1, 2, 4], [0, 2, 3, 4])
  xs: List<Position> = [100, 2500, 5000, 7500, 9900]
  layout = Layout {
    standards: [0, 2500, 5000, 7500, 10000],
    levels: [0, 2000, 4000, 6000],
    tie_lines: pairs.map(standard => TieLine { standard, x: xs[standard], heights: [4000] }),
  }

  expect layout.is_valid_for(job) == (pairs == [0, 1, 3, 4])
  expect parts_for(job, layout).get("wall tie") == 4
}

test "a layout of my own is valid with loose ends, and is counted even without the headroom" {
  var job = street_front(10000, [])
  job.ties.across = 5000
  layout = Layout {
    standards: [0, 2500, 5000, 7500, 10000],
    levels: [0, 2000, 4000, 6000],
    tie_lines: [TieLine { standard: 2, x: 5000, heights: [2000] }],
  }

  expect layout.is_valid_for(job)

  job.keep_clear = [stretch("door", 500, 1500, headroom: 2001)]
  expect not layout.is_valid_for(job)
  parts = parts_for(job, layout)
  expect parts.get("standard 2000") == 30 and parts.get("wall tie") == 1
}

test "the hung pair isn't tied if the lines beside it have moved close enough to do without it" {
  var job = drive_front(across: 4600)
  expect held(job).has((5000, 5000))

  job.openings = [opening("left", 1500, 3600, 1100, 1400), opening("right", 7400, 3600, 1100, 1400)]
  expect held(job) == [(0, 100), (2500, 2700), (7500, 7300), (10000, 9900)]
}

// Bays of 400, with a beam on the pairs at 400 and 1200. At 4000, the first pair and the next both
// reach only the spot at 300.
fn narrow_pier_front() -> Job {
  var job = street_front(2400, [stretch("drain", 700, 900)], [800])
  job.bays[0].length = 400
  job.openings = [opening("left", 0, 3600, 200, 1400), opening("right", 400, 3600, 600, 1400)]
  job
}

test "a pair that carries a beam wins the only high spot, and the first pair steps aside" {
  expect tops(narrow_pier_front()) == [(100, 2000), (300, 4000), (1200, 4000), (2300, 4000)]
}

test "the first pair keeps its only spot, if the pair that carries a beam can be tied elsewhere" {
  var job = narrow_pier_front()
  job.openings[0] = opening("left", 0, 0, 200, 5900)
  expect tops(job) == [(300, 4000), (400, 2000), (1200, 4000), (2300, 4000)]
}

// Two bays cover this wall with 1000 to spare. If that's split evenly, neither end pair is in reach
// of the wall.
fn narrow_front() -> Job { blank_wall(4000, 11900, [2500], [2000]) }

// Where a plan's standards and its lines are. Each line has to be tied at 4000, 8000 and 10000.
fn standards_and_lines(job: Job) -> (List<Position>, List<Position>) {
  layout = plan(job).layout
  expect layout.tie_lines.all(line => line.heights == [4000, 8000, 10000])
  (layout.standards, layout.tie_lines.map(line => line.x))
}

test "a scaffold moves along the wall, no further than it has to, for a second line of ties" {
  var job = narrow_front()
  job.overhang.side = each(800, 1500)
  found = standards_and_lines(job)
  expect found == ([-200, 2300, 4800], [100, 2300]) or found == ([-800, 1700, 4200], [1700, 3900])
  expect plan(job).parts == Map.of_pairs([("standard 2000", 36), ("wall tie", 6)])
}

test "a scaffold moves away from an opening or a door for its second line" {
  job = each(
    Job { ..narrow_front(), openings: [opening("stairs", 0, 0, 1000, 11900)] },
    Job { ..narrow_front(), keep_clear: [stretch("door", 2100, 3100)] },
  )
  expect standards_and_lines(job) == ([-800, 1700, 4200], [1700, 3900])
}

test "a scaffold keeps its one line if a second would take more overhang, or a beam" {
  var job = narrow_front()
  job.overhang.side = 799
  expect standards_and_lines(job) == ([-500, 2000, 4500], [2000])

  job = street_front(4000, [stretch("left", 1000, 1900), stretch("right", 2100, 3100)], [5000])
  job.wall.height = 11900
  job.overhang.side = 1500
  expect standards_and_lines(job) == ([-500, 2000, 4500], [2000])
}

test "a scaffold stays where it is if it has two lines already, or couldn't have them anywhere" {
  expect standards_and_lines(blank_wall(2000, 11900, [2500], [2000])) == ([-300, 2200], [1900])
  expect standards_and_lines(blank_wall(9000, 11900, [2500], [2000]))
    == ([-500, 2000, 4500, 7000, 9500], [2000, 4500, 7000])
}

test "other bays aren't tried for a second line" {
  job = blank_wall(2000, 5900, [2500, 1000], [2000])
  expect plan(job).layout.standards == [-300, 2200] and held(job) == [(2200, 1900)]

  short_bays = blank_wall(2000, 5900, [1000], [2000])
  expect plan(short_bays).layout.standards == [0, 1000, 2000]
  expect held(short_bays) == [(0, 100), (2000, 1900)]
}

test "a scaffold moves for a second line, even one that's tied low" {
  var job = blank_wall(4000, 5900, [2500], [2000])
  job.openings = [opening("window", 0, 3600, 600, 1400), opening("stairs", 3500, 0, 500, 5900)]
  layout = plan(job).layout
  expect layout.standards == [-200, 2300, 4800]
  expect layout.tie_lines == [
    TieLine { standard: 0, x: 100, heights: [2000] },
    TieLine { standard: 1, x: 2300, heights: [4000] },
  ]
}

// The pair at 2500 has to hang, and the only beam is 3000 longer than its two bays.
fn long_beam_front(side: Distance) -> Job {
  var job = street_front(5000, [stretch("drive", 500, 4500)], [8000])
  job.ties.across = 5000
  job.overhang.side = side
  job
}

test "a beam that's longer than the wall and the overhang at both ends carries no pair" {
  Plan { layout, beams, .. } = plan(long_beam_front(side: 1500))
  expect layout.standards == [0, 2500, 5000] and beams == [Beam { standard: 1, length: 8000 }]

  job = long_beam_front(side: each(0, 1499))
  expect plan(job) fails Obstacle(:cannot_keep_clear(_))
  expect find_obstacle(job) == :cannot_keep_clear(Clash { stretches: job.keep_clear, openings: [] })
  expect not layout.is_valid_for(job)
  expect parts_for(job, layout) fails UnsupportedPair { standard: 1 }
}

test "a beam may stick out toward the middle of the wall, and one that's too long may be listed" {
  var job = street_front(10000, [stretch("drive", 500, 4500)], each([6000], [10001, 6000]))
  job.ties.across = 5000
  Plan { layout, beams, .. } = plan(job)
  expect layout.standards == [0, 2500, 5000, 7500, 10000]
  expect beams == [Beam { standard: 1, length: 6000 }]
}
