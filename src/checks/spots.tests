import random
import ../drawn
import ../model
import ../samples { blank_wall, opening }
import ../search { best_layout }
import ../strips { cut_into_strips }

test "a low line is refused if solid wall is in reach at the next lift, and not if it's 1 mm out" {
  layout = Layout {
    standards: [0, 2500, 5000],
    levels: [0, 2000, 4000, 6000],
    tie_lines: [TieLine { standard: 1, x: 2500, heights: [2000] }],
  }

  (left, is_highest) = each((2300, false), (2299, true), (1500, false), (1501, true))
  var job = blank_wall(5000, 5900, [2500], [2000])
  job.openings = [opening("window", left, 3600, 1200, 1400)]
  expect layout.is_valid_for(job)
  expect ties_highest_lifts(layout, job, cut_into_strips(job)) == is_highest
}

test "the checks agree with the model on plans that have one line put somewhere else" {
  set_time_limit(120s)
  var passed = 0, refused = 0, only_too_far = 0
  for seed in 0..1500 {
    job = if seed % 2 == 0 { drawn.tiny_job(u64(seed)) } else { drawn.crowded_job(u64(seed)) }
    var layout = best_layout(job) else continue
    levels = layout.levels

    var rng = random.new(u64(seed))
    index = rng.below(layout.tie_lines.size)
    x = layout.tie_lines[index].x - job.ties.reach + rng.below(2 * job.ties.reach + 1)
    layout.tie_lines[index].x = x
    layout.tie_lines[index].heights = layout.levels.filter(y => y > 0 and model.is_solid(job, x, y))
    if not layout.is_valid_for(job) { continue }

    are_highest = every i, line in layout.tie_lines {
      model.top_tie(job, levels, model.best_spot(job, layout, i)) == line.heights.max()
    }

    expect (seed, ties_highest_lifts(layout, job, cut_into_strips(job))) == (seed, are_highest)
    if are_highest { passed += 1 } else { refused += 1 }

    are_nearest = every i in 0..layout.tie_lines.size { not model.can_come_nearer(job, layout, i) }
    expect (seed, ties_nearest_spots(layout, job, cut_into_strips(job))) == (seed, are_nearest)
    if are_highest and not are_nearest { only_too_far += 1 }
  }

  expect passed > 100 and refused > 50 and 50 < only_too_far < passed - 50
}
