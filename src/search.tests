import tasks
import ./drawn
import ./job { Length }
import ./layout { TieLine }
import ./model
import ./samples { blank_wall, opening }

fn layout_for(job: Job) -> Layout {
  layout = best_layout(job) else panic("the job has a layout")
  expect layout.is_valid_for(job)
  layout
}

test "a blank wall gets the fewest lifts, and then the lowest top" {
  expect layout_for(blank_wall(8000, 7400, [2000], [1000, 1500, 2000])) == Layout {
    standards: [0, 2000, 4000, 6000, 8000],
    levels: [0, 2000, 4000, 6000, 7500],
    tie_lines: [
      TieLine { standard: 0, x: 100, heights: [4000, 6000] },
      TieLine { standard: 2, x: 4000, heights: [4000, 6000] },
      TieLine { standard: 4, x: 7900, heights: [4000, 6000] },
    ],
  }
}

test "the lifts change order to miss a band of windows" {
  var job = blank_wall(8000, 5500, [2000], [2000, 1500])
  job.ties.up = 2000
  job.openings = [opening("band", 0, 1700, 8000, 1000)]
  expect layout_for(job).levels == [0, 1500, 3500, 5500]
}

test "a lift is added when the fewest can't be tied" {
  var job = blank_wall(8000, 6000, [2000], [2000, 1000])
  job.ties.up = 2000
  job.openings = [opening("band", 0, 1500, 8000, 1000)]
  job.overhang.top = 0
  expect layout_for(job).levels == [0, 1000, 3000, 5000, 6000]
}

test "lines of ties are staggered where a window is in the way of one" {
  var job = blank_wall(8000, 8200, [2000], [2000])
  job.openings = [opening("window", 3000, 3500, 2000, 1200)]
  expect layout_for(job).tie_lines.map(line => line.heights)
    == [[4000, 8000], [2000, 6000, 8000], [4000, 8000]]
}

test "the bays give way to a tall window" {
  var job = blank_wall(7500, 6000, [2500, 1250], [2000])
  job.overhang.side = 0
  job.ties.across = 3500
  expect layout_for(job).standards.size == 4

  job.openings = [opening("stairs", 2000, 0, 1000, 6000)]
  expect layout_for(job).standards.size == 5
}

test "among layouts that rank equally, the order in which the bays are listed decides" {
  (first, second, middle) = each((2500, 2000, 2000), (2000, 2500, 2500))
  var job = blank_wall(4500, 5900, [first, second], [2000])
  job.overhang.side = 0
  expect layout_for(job).standards == [0, middle, 4500]
}

test "there's no layout if nothing fits, or no lift meets the wall" {
  var job = blank_wall(5100, 4000, [2500], [2000])
  job.overhang.side = 1199
  expect best_layout(job) is none
  expect best_layout(blank_wall(5000, 2099, [2500], [2000])) is none
  expect best_layout(blank_wall(5000, 2100, [2500], [2000])) is not none
}

// Expects a valid layout of the model's best rank, or none if the model finds none.
fn layout_confirmed_by_model(seed: Int, job: Job) -> Layout? {
  layout = best_layout(job)
  expect (seed, layout.map(found => model.rank_of(job, found))) == (seed, model.best_rank(job))
  if layout is some(found) {
    expect found.is_valid_for(job) and model.is_valid(job, found)
  }

  layout
}

test "the search finds a valid layout of the best rank, whenever the model finds any" {
  set_time_limit(120s)
  var solved = 0, changed_by_openings = 0
  for seed in 0..4000 {
    job = drawn.tiny_job(u64(seed))
    found = layout_confirmed_by_model(seed, job) else continue
    solved += 1

    blank = layout_for(Job { ..job, openings: [] })
    if model.rank_of(job, blank) != model.rank_of(job, found) { changed_by_openings += 1 }
  }

  // The jobs have to be varied enough to make the search work.
  expect 1000 < solved < 3000 and changed_by_openings > 100
}

test "with stretches and beams too, the search finds a layout of the model's best rank" {
  set_time_limit(120s)
  var bridged = 0, moved = 0, restacked = 0, blocked = 0
  for seed in 0..6000 {
    job = drawn.entrance_job(u64(seed))
    layout = layout_confirmed_by_model(seed, job)
    plain = best_layout(Job { ..job, keep_clear: [] }) else continue
    found = layout else {
      blocked += 1
      continue
    }

    if model.beam_count(job, found.standards) > 0 { bridged += 1 }
    if found.standards != plain.standards { moved += 1 }
    if found.levels != plain.levels { restacked += 1 }
  }

  // The jobs have to be varied enough to make the search work.
  expect bridged > 200 and moved > 200 and restacked > 10 and blocked > 500
}

test "where pairs compete for a few spots, the search finds a layout of the model's best rank" {
  set_time_limit(120s)
  var bridged = 0, outranked = 0, blocked = 0
  for seed in 0..7000 {
    job = drawn.glazed_job(u64(seed))
    layout = layout_confirmed_by_model(seed, job)
    loose = best_run(job, model.possible_spans(job, [0, 2, 4, 6]), :spacing) else continue
    found = layout else {
      blocked += 1
      continue
    }

    if model.beam_count(job, found.standards) > 0 { bridged += 1 }
    if found.standards != loose.standards { outranked += 1 }
  }

  // Tying the bearers has to change the answer often enough.
  expect bridged > 1000 and outranked > 100 and blocked > 100
}

fn layout_within(memory: Int, job: Job) -> Layout {
  tasks.isolated(limits: tasks.Limits { memory }, () => best_layout(job))
    else panic("the job has a layout")
}

test "a lift that's given in meters doesn't fill the memory" {
  expect layout_within(64 << 20, blank_wall(9600, 30000, [2500], [2])).levels.size == 15001
}

test "a blank wall takes memory in step with its sides, however many bays and lifts it has" {
  set_time_limit(120s)
  stocks: List<List<Length>> = [[2000, 1500], [25, 20], [2, 1], [1]]
  (length, height) = each((3000, 3000), (12000, 3000), (3000, 12000))
  job = blank_wall(length, height, stocks[each(0..4)], stocks[each(0..4)])
  expect layout_within(1000 * (length + height), job).is_valid_for(job)
}
