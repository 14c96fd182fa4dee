import ../job { StockBeam }
import ../samples { blank_wall, opening, stretch }
import ../strips { cut_into_strips }

// Whether the check accepts three bays of 400 with these lines, each a pair's index and its spot.
fn accepts(job: Job, lines: [(Size, Int)]) -> Bool {
  layout = Layout {
    standards: [0, 400, 800, 1200],
    levels: [0, 2000, 4000, 6000],
    tie_lines: lines.map(((standard, x)) => TieLine { standard, x, heights: [4000] }),
  }

  expect layout.is_valid_for(job)
  ties_both_ends(layout, job, cut_into_strips(job))
}

test "a loose end pair is refused if it has a spot in reach, and not if that's 1 mm out" {
  (width, is_out_of_reach) = each((200, false), (201, true))
  var job = blank_wall(1200, 5900, [400], [2000])
  job.openings = [opening("left", 0, 0, width, 5900)]
  expect accepts(job, [(1, 400), (3, 1100)]) == is_out_of_reach

  job.openings = [opening("right", 1200 - width, 0, width, 5900)]
  expect accepts(job, [(0, 100), (2, 800)]) == is_out_of_reach
}

test "the last pair may be loose if the first has the only spot, and not if there's a second" {
  var job = blank_wall(1200, 5900, [400], [2000])
  job.ties.clearance = 600
  expect accepts(job, [(1, 600)]) and not accepts(job, [(2, 600)])

  job.ties.clearance = 599
  expect not accepts(job, [(1, each(599, 601))])
}

// Every pair reaches the middle of the wall, which has this many spots from 599 on.
fn bridged_pier(hung_at: Int, spots: Int) -> Job {
  var job = blank_wall(1200, 5900, [400], [2000])
  job.ties.reach = 1200
  job.openings = [opening("left", 0, 0, 499, 5900), opening("right", 698 + spots, 0, 100, 5900)]
  job.openings.push(opening("far right", 798 + spots, 0, 402 - spots, 5900))
  job.keep_clear = [stretch("drain", hung_at - 1, hung_at + 1)]
  job.beams = [StockBeam { length: 800, parts: Map() }]
  job
}

test "an end pair may be loose if the pairs under a beam need every spot, and not if one is over" {
  spots = each(2, 3)
  (left, right) = (each(599, 597 + spots), 598 + spots)
  expect accepts(bridged_pier(800, spots), [(1, left), (3, right)]) == (spots == 2)
  expect accepts(bridged_pier(400, spots), [(0, left), (2, right)]) == (spots == 2)
}

test "an end pair may not be loose for the sake of a line that carries no beam" {
  expect not accepts(bridged_pier(800, 3), [(1, 599), (2, 600), (3, 601)])
  expect not accepts(bridged_pier(400, 3), [(0, 599), (1, 600), (2, 601)])
}
