import random
import ../beams { Beam }
import ../job { Job, Length }
import ../obstacles { Obstacle }
import ../plans { held }
import ../samples { blank_wall, drive_front, opening, spans_of, stretch }
import ../scaffold { Plan, plan }

// The ties of four 2 m bays, as pairs of a standard's index and the tie's position.
fn ties_of(across: Length, anchorable: [(Position, Position)]) -> List<(Int, Int)>? {
  run = Run { standards: [0, 2000, 4000, 6000, 8000] }
  anchors = try choose_anchors(run, TieRules { across, up: 4000 }, spans_of(anchorable))
  anchors.map(anchor => (Int(anchor.standard), Int(anchor.x)))
}

test "both ends are tied, and between them only what the spacing needs" {
  expect ties_of(4000, [(100, 7900)]) == [(0, 100), (2, 4000), (4, 7900)]
  expect ties_of(9000, [(100, 7900)]) == [(0, 100), (4, 7900)]
}

test "a tie moves to the nearer side of a narrow opening" {
  expect ties_of(4500, [(100, 3850), (4200, 7900)]) == [(0, 100), (2, 3850), (4, 7900)]
  expect ties_of(4500, [(100, 3750), (4200, 7900)]) == [(0, 100), (2, 4200), (4, 7900)]
}

test "spacing is measured between the ties, and not between their standards" {
  // Standard 2 is 4000 from the end, but its tie would be 4150 from the end's.
  expect ties_of(4000, [(100, 3750), (4500, 7900)]) == [(0, 100), (1, 2000), (3, 6000), (4, 7900)]
}

test "the neighbors of a blocked standard are tied in its place" {
  expect ties_of(4000, [(100, 3000), (5000, 7900)]) == [(0, 100), (1, 2000), (3, 6000), (4, 7900)]
  expect ties_of(3399, [(100, 3000), (5000, 7900)]) is none
}

test "the last pair takes over a line without adding one, if it can do so by itself" {
  var taken_over = 0
  for seed in 0..5000 {
    var rng = random.new(u64(seed))
    bay = 1 + rng.below(5)
    run = Run { standards: List.filled_by(2 + rng.below(12), i => i * bay) }
    rules = TieRules { across: 2 + rng.below(12), up: 1, reach: rng.below(8) }
    spots = List.filled_by(run.length() - 1, i => i + 1).filter(_ => rng.below(4) > 0)
    anchorable = spots.map(x => Span { first: x, last: x })
    shortlist = shortlist_for(run, rules, anchorable) else continue
    before = shortlist.needed_anchors()
    after = choose_anchors(run, rules, anchorable) else panic("the run can be tied")
    expect (seed, after.size >= before.size) == (seed, true)

    last_pair = after[after.size - 1].standard
    if last_pair == before[before.size - 1].standard { continue }
    neighbor = before.get(before.size - 2) else continue
    is_free = spots.any(x => {
      0 < x - neighbor.x <= rules.across and (x - run.standards[last_pair]).abs() <= rules.reach
    })

    if is_free {
      expect (seed, after.size) == (seed, before.size)
      taken_over += 1
    }
  }

  expect taken_over > 500
}

test "the last pair is tied, even if the one before it can reach as far" {
  expect held(blank_wall(2000, 5900, [400], [2000])) == [(0, 100), (2000, 1900)]

  var short_end = blank_wall(5390, 5900, [390, 2500], [2000])
  short_end.overhang.side = 0
  expect plan(short_end).layout.standards == [0, 2500, 5000, 5390]
  expect held(short_end) == [(0, 100), (2500, 2500), (5390, 5290)]

  var long_reach = blank_wall(2800, 5900, [400], [2000])
  long_reach.ties.reach = 450
  expect held(long_reach) == [(0, 100), (2800, 2700)]
}

test "if the end pair can't be tied, the last that can be is" {
  var job = blank_wall(2000, 5900, [400], [2000])
  job.openings = [opening("gate", 1500, 0, 500, 5900)]
  expect held(job) == [(0, 100), (1600, 1400)]
}

test "the first pair has the only spot, and the last is tied as soon as there's a second" {
  var job = blank_wall(400, 5900, [400], [2000])
  job.ties.clearance = 200
  expect held(job) == [(0, 200)]

  job.wall.length = 401
  job.bays[0].length = 401
  expect held(job) == [(0, 200), (401, 201)]
}

test "tying the last pair adds a line only if the spacing needs one" {
  var job = blank_wall(4400, 5900, [400], [2000])
  job.ties.across = 3800
  expect held(job) == [(0, 300), (4400, 4100)]

  job.ties.across = 3799
  expect held(job).size == 3
}

test "both pairs that a beam rests on are tied, and the hung pair isn't if they meet the spacing" {
  job = drive_front(across: 5000)
  expect held(job) == [(0, 100), (2500, 2500), (7500, 7500), (10000, 9900)]

  Plan { layout, parts, beams } = plan(job)
  expect layout.standards == [0, 2500, 5000, 7500, 10000]
  expect beams == [Beam { standard: 2, length: 5000 }]
  expect parts == Map.of_pairs([
    ("standard 2000", 28),
    ("transom", 14),
    ("base jack", 8),
    ("board", 48),
    ("beam 5000", 2),
    ("wall tie", 4),
  ])
}

test "the hung pair is tied if the spacing needs it" {
  expect held(drive_front(across: 4000))
    == [(0, 100), (2500, 2500), (5000, 5000), (7500, 7500), (10000, 9900)]
}

test "a pair that carries two beams has one line" {
  var job = drive_front(across: 8000)
  job.wall.length = 15000
  job.keep_clear.push(stretch("second drive", 8000, 12000))
  expect held(job) == [(0, 100), (2500, 2500), (7500, 7500), (12500, 12500), (15000, 14900)]
  expect plan(job).parts.get("wall tie") == 5
}

test "an end pair that carries a beam has one line" {
  var job = drive_front(across: 10000)
  job.keep_clear = [stretch("drive", 500, 4500)]
  expect held(job) == [(0, 100), (5000, 5000), (10000, 9900)]
  expect plan(job).parts.get("wall tie") == 3
}

test "the lines beside a beam are tied and counted like any other" {
  var job = drive_front(across: 5000)
  job.ties.up = 2000
  job.ties.parts = Map.of_pairs([("tie tube", 1), ("coupler", 2)])
  Plan { layout, parts, .. } = plan(job)
  expect layout.tie_lines.map(line => line.x) == [100, 2500, 7500, 9900]
  expect layout.tie_lines.all(line => line.heights == [2000, 4000])
  expect parts.get("tie tube") == 8 and parts.get("coupler") == 16
}

test "the pairs beside a door that needs no beam get no line of their own" {
  job = Job { ..drive_front(across: 5000), keep_clear: [stretch("door", 2500, 3500)] }
  expect plan(job).beams == []
  expect held(job) == [(0, 100), (5000, 5000), (10000, 9900)]
}

// Every pair reaches the only pier, which has this many spots from 5000 on.
fn drive_with_pier(spots: Length) -> Job {
  var job = drive_front(across: 6000)
  job.ties.reach = 6000
  job.openings = [
    opening("left", 0, 0, 4900, 5900),
    opening("right", 5099 + spots, 0, 4901 - spots, 5900),
  ]
  job
}

test "too few spots go to the pairs that carry a beam, then the first pair, then the last" {
  expect plan(drive_with_pier(spots: 1)) fails Obstacle(:cannot_keep_clear(_))
  expect held(drive_with_pier(spots: 2)) == [(2500, 5000), (7500, 5001)]
  expect held(drive_with_pier(spots: 3)) == [(0, 5000), (2500, 5001), (7500, 5002)]
  expect held(drive_with_pier(spots: 4)) == [(0, 5000), (2500, 5001), (7500, 5002), (10000, 5003)]
}
