import ../layout { TieLine }
import ../plans { held }
import ../samples { blank_wall, opening, street_front, stretch }
import ../scaffold { plan }

// Two bays cover this wall with 1000 to spare. If that's split evenly, neither end pair is in reach
// of the wall.
fn narrow_front() -> Job { blank_wall(4000, 11900, [2500], [2000]) }

// Where a plan's standards and its lines are. Each line has to be tied at 4000, 8000 and 10000.
fn standards_and_lines(job: Job) -> (List<Position>, List<Position>) {
  layout = plan(job).layout
  expect layout.tie_lines.all(line => line.heights == [4000, 8000, 10000])
  (layout.standards, layout.tie_lines.map(line => line.x))
}

test "a scaffold moves along the wall, no further than it has to, for a second line of ties" {
  var job = narrow_front()
  job.overhang.side = each(800, 1500)
  found = standards_and_lines(job)
  expect found == ([-200, 2300, 4800], [100, 2300]) or found == ([-800, 1700, 4200], [1700, 3900])
  expect plan(job).parts == Map.of_pairs([("standard 2000", 36), ("wall tie", 6)])
}

test "a scaffold moves away from an opening or a door for its second line" {
  job = each(
    Job { ..narrow_front(), openings: [opening("stairs", 0, 0, 1000, 11900)] },
    Job { ..narrow_front(), keep_clear: [stretch("door", 2100, 3100)] },
  )
  expect standards_and_lines(job) == ([-800, 1700, 4200], [1700, 3900])
}

test "a scaffold moves for a second line, even one that's tied low" {
  var job = blank_wall(4000, 5900, [2500], [2000])
  job.openings = [opening("window", 0, 3600, 600, 1400), opening("stairs", 3500, 0, 500, 5900)]
  layout = plan(job).layout
  expect layout.standards == [-200, 2300, 4800]
  expect layout.tie_lines == [
    TieLine { standard: 0, x: 100, heights: [2000] },
    TieLine { standard: 1, x: 2300, heights: [4000] },
  ]
}

test "a scaffold keeps its one line if a second would take more overhang, or a beam" {
  var job = narrow_front()
  job.overhang.side = 799
  expect standards_and_lines(job) == ([-500, 2000, 4500], [2000])

  job = street_front(4000, [stretch("left", 1000, 1900), stretch("right", 2100, 3100)], [5000])
  job.wall.height = 11900
  job.overhang.side = 1500
  expect standards_and_lines(job) == ([-500, 2000, 4500], [2000])
}

test "a scaffold stays where it is if it has two lines already, or couldn't have them anywhere" {
  expect standards_and_lines(blank_wall(2000, 11900, [2500], [2000])) == ([-300, 2200], [1900])
  expect standards_and_lines(blank_wall(9000, 11900, [2500], [2000]))
    == ([-500, 2000, 4500, 7000, 9500], [2000, 4500, 7000])
}

test "other bays aren't tried for a second line" {
  job = blank_wall(2000, 5900, [2500, 1000], [2000])
  expect plan(job).layout.standards == [-300, 2200] and held(job) == [(2200, 1900)]

  short_bays = blank_wall(2000, 5900, [1000], [2000])
  expect plan(short_bays).layout.standards == [0, 1000, 2000]
  expect held(short_bays) == [(0, 100), (2000, 1900)]
}
