// Plans for fronts with stretches to keep clear: where the feet stand, and which pairs hang.
import ./beams { Beam, UnsupportedPair }
import ./job { StockBay, StockLift }
import ./obstacles { Clash, Obstacle, find_obstacle }
import ./parts { parts_for }
import ./plans { held }
import ./samples { drive_front, long_beam_front, opening, street_front, stretch }
import ./scaffold { Plan, plan }

test "a pair may stand on the edge of a door" {
  planned = plan(street_front(7500, [stretch("door", 2500, 3500)]))
  expect planned.layout.standards == [0, 2500, 5000, 7500]
  expect planned == plan(street_front(7500, []))
}

test "a pair stands on the edge that two lanes share, and hangs if they overlap" {
  (first_lane_end, hangs) = each((5000, false), (5001, true))
  lanes = [stretch("in", 3000, first_lane_end), stretch("out", 5000, 7000)]
  Plan { layout, parts, beams } = plan(street_front(10000, lanes, [5000]))
  expect layout.standards == [0, 2500, 5000, 7500, 10000]
  expect beams.map(beam => (beam.standard, beam.length)) == if hangs { [(2, 5000)] } else { [] }
  expect parts.get("standard 2000") == if hangs { 28 } else { 30 }
}

test "a pair may stand in a door that's among the openings, but isn't kept clear" {
  var job = street_front(10000, [], [5000])
  job.openings = [opening("door", 4500, 0, 1000, 2100)]
  expect plan(job).beams == []
  expect held(job) == [(0, 100), (2500, 2500), (5000, 5000), (7500, 7500), (10000, 9900)]
}

test "the bays slide along, no further than they have to, to keep a stretch clear" {
  var job = street_front(7000, [])
  job.overhang.side = 500
  expect plan(job).layout.standards == [-250, 2250, 4750, 7250]

  job.keep_clear = [stretch("door", 2100, 3100)]
  expect plan(job).layout.standards == [-400, 2100, 4600, 7100]

  job.keep_clear = [stretch("lane", -3000, 0)]
  expect plan(job).layout.standards == [0, 2500, 5000, 7500]
}

test "a drive is bridged by the shortest beam that will do, and the ties stay as they were" {
  Plan { layout, parts, beams } = plan(drive_front(beams: [6000, 5000, 4000]))
  expect layout.standards == [0, 2500, 5000, 7500, 10000]
  expect layout == plan(street_front(10000, [])).layout
  expect beams == [Beam { standard: 2, length: 5000 }]
  expect parts == Map.of_pairs([
    ("standard 2000", 28),
    ("transom", 14),
    ("base jack", 8),
    ("board", 48),
    ("beam 5000", 2),
    ("wall tie", 5),
  ])
}

test "another bay is better than a beam" {
  var job = street_front(5000, [stretch("drain", 2400, 2600)], [5000])
  job.bays = [2500, 2000, 1500].map(length => StockBay { length, parts: Map() })
  Plan { layout, beams, .. } = plan(job)
  bays =
    List.filled_by(layout.standards.size - 1, i => layout.standards[i + 1] - layout.standards[i])
  expect beams == [] and bays.sorted() == [1500, 1500, 2000]
}

test "two beams may rest on one pair" {
  drives = [stretch("in", 500, 4500), stretch("out", 5500, 9500)]
  Plan { layout, parts, beams } = plan(street_front(10000, drives, [5000]))
  expect layout.standards == [0, 2500, 5000, 7500, 10000]
  expect beams == [Beam { standard: 1, length: 5000 }, Beam { standard: 3, length: 5000 }]
  expect parts == Map.of_pairs([
    ("standard 2000", 26),
    ("transom", 13),
    ("base jack", 6),
    ("board", 48),
    ("beam 5000", 4),
    ("wall tie", 5),
  ])
}

test "a beam may reach past the wall's end, to a pair across a lane, if that pair can be tied" {
  var job = street_front(5000, [stretch("lane", -2500, 2500)], [5000])
  job.overhang.side = 2500
  job.ties.reach = each(300, 2599)
  expect plan(job) fails Obstacle(:cannot_keep_clear(_))

  job.ties.reach = 2600
  Plan { layout, beams, .. } = plan(job)
  expect layout.standards == [-2500, 0, 2500, 5000]
  expect beams == [Beam { standard: 1, length: 5000 }]
}

test "the first lift gives the headroom, even of a stretch that's far from the wall" {
  var job = street_front(7500, [stretch("lane", -9000, -5000, headroom: 2000)])
  job.wall.height = 3500
  job.lifts = each([1500, 2000], [2000, 1500]).map(height => StockLift { height })
  expect plan(job).layout.levels == [0, 2000, 3500]
}

test "the bays slide along so that a beam rests on pairs that can be tied" {
  var job = street_front(9600, [stretch("drive", 3000, 7000)], [5000])
  job.ties.across = 5000
  job.overhang.side = 400
  expect plan(job).layout.standards == [-200, 2300, 4800, 7300, 9800]

  job.openings = [opening("stairs", 1500, 0, 1100, 5900)]
  expect plan(job).layout.standards == [-100, 2400, 4900, 7400, 9900]
}

test "a beam that's longer than the wall and the overhang at both ends carries no pair" {
  Plan { layout, beams, .. } = plan(long_beam_front(side: 1500))
  expect layout.standards == [0, 2500, 5000] and beams == [Beam { standard: 1, length: 8000 }]

  job = long_beam_front(side: each(0, 1499))
  expect plan(job) fails Obstacle(:cannot_keep_clear(_))
  expect find_obstacle(job) == :cannot_keep_clear(Clash { stretches: job.keep_clear, openings: [] })
  expect not layout.is_valid_for(job)
  expect parts_for(job, layout) fails UnsupportedPair { standard: 1 }
}

test "a beam may stick out toward the middle of the wall, and one that's too long may be listed" {
  var job = street_front(10000, [stretch("drive", 500, 4500)], each([6000], [10001, 6000]))
  job.ties.across = 5000
  Plan { layout, beams, .. } = plan(job)
  expect layout.standards == [0, 2500, 5000, 7500, 10000]
  expect beams == [Beam { standard: 1, length: 6000 }]
}
