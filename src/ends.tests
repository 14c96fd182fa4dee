import ./samples { blank_wall, opening }
import ./strips { cut_into_strips }

// Whether the check passes three bays of 400 with these lines, each a pair's index and its spot.
fn passes(job: Job, lines: [(Size, Int)]) -> Bool {
  layout = Layout {
    standards: [0, 400, 800, 1200],
    levels: [0, 2000, 4000, 6000],
    tie_lines: lines.map(((standard, x)) => TieLine { standard, x, heights: [4000] }),
  }

  expect layout.is_valid_for(job)
  ties_both_ends(layout, job, cut_into_strips(job))
}

test "a loose end pair is refused if it has a spot in reach, and not if that's 1 mm out" {
  (width, is_out_of_reach) = each((200, false), (201, true))
  var job = blank_wall(1200, 5900, [400], [2000])
  job.openings = [opening("left", 0, 0, width, 5900)]
  expect passes(job, [(1, 400), (3, 1100)]) == is_out_of_reach

  job.openings = [opening("right", 1200 - width, 0, width, 5900)]
  expect passes(job, [(0, 100), (2, 800)]) == is_out_of_reach
}

test "the last pair may be loose if the first has the only spot, and not if there's a second" {
  var job = blank_wall(1200, 5900, [400], [2000])
  job.ties.clearance = 600
  expect passes(job, [(1, 600)]) and not passes(job, [(2, 600)])

  job.ties.clearance = 599
  expect not passes(job, [(1, each(599, 601))])
}
