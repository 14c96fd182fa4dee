import ../job { Distance, Job, Length }
import ../layout { TieLine }
import ../plans { held, tops }
import ../samples { blank_wall, drive_front, opening, street_front, stretch }
import ../scaffold { plan }

// Standards at 0, 2500, 5000 and 7500, and windows across the lift at 4000, by their left and
// width.
fn front_with(windows: [(Distance, Length)], across: Length = 4000) -> Job {
  var job = blank_wall(7500, 5900, [2500], [2000])
  job.ties.across = across
  job.openings = windows.map(((left, width)) => opening("window", left, 3600, width, 1400))
  job
}

// Expects this line at the standards at 2500, and these heights in the three lines that stay put.
fn expect_lines(job: Job, x: Position, heights: List<Position>, others: List<Position> = [4000]) {
  layout = plan(job).layout
  expect layout.standards == [0, 2500, 5000, 7500]
  expect layout.tie_lines == [
    TieLine { standard: 0, x: 100, heights: others },
    TieLine { standard: 1, x, heights },
    TieLine { standard: 2, x: 5000, heights: others },
    TieLine { standard: 3, x: 7400, heights: others },
  ]
}

test "a line moves to either side of a window to tie a higher lift" {
  expect_lines(front_with([(2400, 1200)]), 2300, [4000])
  expect_lines(front_with([(1400, 1200)]), 2700, [4000])
}

test "of two spots that are as high and as near, a line takes the right-hand one" {
  expect_lines(front_with([(2400, 200)]), 2700, [4000])
}

test "a line moves as far as its reach to tie a higher lift, and no further" {
  expect_lines(front_with([(2300, 1200)]), 2200, [4000])
  expect_lines(front_with([(2299, 1200)]), 2500, [2000])
}

test "a line stays low if the higher spot is too far from the next line" {
  var job = front_with([(2400, 1200)], across: 2600)
  job.openings.push(opening("stairs", 3900, 0, 1000, 5900))
  expect_lines(job, 2500, [2000])
}

test "a line passes a nearer spot to tie the highest lift, and skips those it doesn't need" {
  var job = blank_wall(7500, 9900, [2500], [2000])
  job.ties.up = 6000
  job.openings = [
    opening("lower", 2400, 5600, 1200, 1400),
    opening("upper", 2300, 7600, 1300, 1400),
  ]
  expect_lines(job, 2200, [6000, 8000], others: [6000, 8000])
}

test "a line follows its neighbor, once that has made room for it" {
  expect tops(front_with([(2400, 1200), (4900, 1200)], across: 2600))
    == [(100, 4000), (2300, 4000), (4800, 4000), (7400, 4000)]
  expect tops(front_with([(1400, 1200), (3900, 1200)], across: 2600))
    == [(100, 4000), (2700, 4000), (5200, 4000), (7400, 4000)]
}

test "where two lines can't both be tied higher, one of them is" {
  expect tops(front_with([(2400, 1200), (3900, 1200)], across: 2700))
    == [(100, 4000), (2300, 4000), (5000, 2000), (7400, 4000)]
}

test "where two lines can both be tied higher, one doesn't take a nearer spot from the other" {
  // The first could go to 2350, but that's too far from 5200.
  expect tops(front_with([(2450, 150), (3900, 1200)], across: 2700))
    == [(100, 4000), (2700, 4000), (5200, 4000), (7400, 4000)]
}

test "a line that has moved comes nearer to its standard, once its neighbor has made room" {
  // At 2350 the first is too far from 5000, but not from 4800.
  expect tops(front_with([(2450, 150), (4900, 1200)], across: 2600))
    == [(100, 4000), (2350, 4000), (4800, 4000), (7400, 4000)]
}

test "a line stays when its neighbors move close enough to do without it" {
  var job = blank_wall(5000, 5900, [2500], [2000])
  job.ties.across = 4400
  job.openings = [opening("left", 0, 3600, 200, 1400), opening("right", 4800, 3600, 200, 1400)]
  expect tops(job) == [(300, 4000), (2500, 4000), (4700, 4000)]
}

test "a line comes back to its standards once its neighbor has made room" {
  var job = blank_wall(8600, 5900, [2500, 1800], [2000])
  job.openings = [opening("window", 5900, 3600, 1200, 1400)]
  expect plan(job).layout.standards == [0, 1800, 3600, 6100, 8600]
  expect held(job) == [(0, 100), (1800, 1800), (6100, 5800), (8600, 8500)]
}

test "a line doesn't come back to its standards if it would tie a lower lift there" {
  expect held(front_with([(2400, 1200)])) == [(0, 100), (2500, 2300), (5000, 5000), (7500, 7400)]
}

test "a line between the outer two holds the nearest pair, and then stands at it" {
  var job = blank_wall(5000, 5900, [500], [2000])
  job.openings = [opening("stairs", 500, 0, 1200, 5900)]
  expect held(job) == [(0, 100), (2000, 2000), (5000, 4900)]
}

test "a line keeps its pair if another is just as near" {
  var job = blank_wall(5000, 5900, [500], [2000])
  job.openings = [opening("stairs", 500, 0, 1150, 5900), opening("lift", 1850, 0, 500, 5900)]
  expect held(job) == [(0, 100), (1500, 1750), (5000, 4900)]
}

test "a long reach doesn't put a line further from its standards than the spacing needs" {
  var job = blank_wall(10000, 5900, [2500], [2000])
  job.ties.reach = 4000
  expect held(job) == [(0, 1900), (5000, 5900), (10000, 9900)]

  job.ties.across = 5000
  expect held(job) == [(0, 100), (5000, 5000), (10000, 9900)]
}

test "a pair that carries a beam keeps its line, even if another pair is nearer" {
  var job = drive_front(across: 6000)
  job.ties.reach = 1500
  job.openings = [opening("stairs", 1000, 0, 2800, 5900)]
  expect held(job) == [(0, 100), (2500, 3900), (7500, 7500), (10000, 9900)]
}

test "the hung pair isn't tied if the lines beside it have moved close enough to do without it" {
  var job = drive_front(across: 4600)
  expect held(job).has((5000, 5000))

  job.openings = [opening("left", 1500, 3600, 1100, 1400), opening("right", 7400, 3600, 1100, 1400)]
  expect held(job) == [(0, 100), (2500, 2700), (7500, 7300), (10000, 9900)]
}

// Bays of 400, with a beam on the pairs at 400 and 1200. At 4000, the first pair and the next both
// reach only the spot at 300.
fn narrow_pier_front() -> Job {
  var job = street_front(2400, [stretch("drain", 700, 900)], [800])
  job.bays[0].length = 400
  job.openings = [opening("left", 0, 3600, 200, 1400), opening("right", 400, 3600, 600, 1400)]
  job
}

test "a pair that carries a beam wins the only high spot, and the first pair steps aside" {
  expect tops(narrow_pier_front()) == [(100, 2000), (300, 4000), (1200, 4000), (2300, 4000)]
}

test "the first pair keeps its only spot, if the pair that carries a beam can be tied elsewhere" {
  var job = narrow_pier_front()
  job.openings[0] = opening("left", 0, 0, 200, 5900)
  expect tops(job) == [(300, 4000), (400, 2000), (1200, 4000), (2300, 4000)]
}
