// What the lifts above each height could do at best, worked out from the top down. The search uses
// it to rank a stack that's half built, and to drop the strips that can't be tied to the top.
part proofs/outlooks

import ./climb { latest_tie, next_level, passes, skips_none }
import ./job { Job }
import ./layout { Layout }
import ./strips { Strip, are_strips_of }

// In place of a strip's lowest tie, where no tie is high enough.
const hopeless = Int.max_value()

// The best that the lifts above some height could do.
pub data Outlook {
  lifts_left: Int,
  top: Int,
  // For each strip, the lowest that its latest tie may be, if some lifts are to carry its line on
  // to the top. Without this, an obstacle high up would be found anew by every stack below it.
  lowest_ties: List<Int>,
}

// The outlook asks for no tie higher than the layout has at this height.
pub spec fn Outlook.allows(self, strips: [Strip], layout: Layout, height: Int) -> Bool {
  @lowest_ties.size == strips.size and every line in layout.tie_lines {
    every i in 0..strips.size {
      if strips[i].span.has(line.x) { @lowest_ties[i] <= latest_tie(line.heights, height) }
    }
  }
}

// No valid layout that has a level at this height is ruled out.
pub spec fn is_hopeful_at(job: Job, strips: [Strip], outlook: Outlook?, height: Int) -> Bool {
  every layout: Layout {
    if passes(layout, job, height) {
      outlook is some(found) and found.allows(strips, layout, height)
    }
  }
}

// Has each height that stock lifts can both reach and finish from.
pub fn outlooks_by_height(job: Job, strips: [Strip]) -> Map<Int, Outlook> {
  proved require are_strips_of(job, strips)
  claim every height: Int { is_hopeful_at(job, strips, result.get(height), height) }
  claim every _, outlook in result { outlook.lowest_ties.size == strips.size }

  var outlooks = Map<Int, Outlook>()
  heights = reachable_heights(job)
  for at, height in reverse heights {
    invariant every i in at..heights.size {
      is_hopeful_at(job, strips, outlooks.get(heights[i]), heights[i])
    }

    outlooks[height] = outlook_at(job, strips, outlooks, height) else continue
  }

  outlooks
}

fn outlook_at(job: Job, strips: [Strip], outlooks: Map<Int, Outlook>, height: Int) -> Outlook? {
  proved require are_strips_of(job, strips)
  proved require every above: Int {
    if above > height { is_hopeful_at(job, strips, outlooks.get(above), above) }
  }

  claim is_hopeful_at(job, strips, result, height)
  claim if result is some(found) { found.lowest_ties.size == strips.size }

  if height >= job.wall.height {
    // Any tie will do, but a line has to have one.
    return Outlook { lifts_left: 0, top: height, lowest_ties: List.filled(strips.size, 1) }
  }

  next_levels = job.lifts.map(lift => height + lift.height).filter(next => outlooks.has(next))
  prove every layout: Layout {
    if passes(layout, job, height) { next_levels.has(next_level(layout, job, height)) }
  }

  (lifts_left, top) =
    try next_levels.map(next => (outlooks[next].lifts_left + 1, outlooks[next].top)).min()

  var outlook = Outlook { lifts_left, top, lowest_ties: List.filled(strips.size, hopeless) }
  for done, next in next_levels {
    invariant every layout: Layout {
      if passes(layout, job, height) and next_levels[..done].has(next_level(layout, job, height)) {
        outlook.allows(strips, layout, height)
      }
    }

    outlook.allow_for(job, strips, next, outlooks[next])
    prove every layout: Layout {
      if passes(layout, job, height) and next == next_level(layout, job, height) {
        outlook.allows(strips, layout, height)
      }
    } by {
      allow_lift(job, strips, layout, height, outlook, outlooks[next])
    }
  }

  outlook
}

// Lowers each strip's lowest tie to what will do if the next level is at `next`.
fn Outlook.allow_for(edit self, job: Job, strips: [Strip], next: Int, there: Outlook) {
  claim @lowest_ties.size == old @lowest_ties.size
  claim every i, lowest in @lowest_ties { lowest <= (old @lowest_ties)[i] }
  claim every i in 0..there.lowest_ties.size { leads_to(job, strips, self, next, there, i) }

  for i, lowest_there in there.lowest_ties {
    in_range = max(next - job.ties.up, 0)
    is_tied_there = lowest_there <= next and strips[i].takes_tie_at(next)
    lowest = if is_tied_there { in_range } else { max(in_range, lowest_there) }
    @lowest_ties[i] = min(@lowest_ties[i], lowest)
  }
}

// From the ground up. Nothing is stacked on a lift that has reached the top of the wall.
fn reachable_heights(job: Job) -> List<Int> {
  claim result.is_sorted()
  claim every height: Int {
    every layout: Layout {
      if passes(layout, job, height) { result.has(height) }
    }
  }

  var heights: List<Int> = [0], seen = Set<Int>(), done = 0
  while done < heights.size {
    invariant every height in seen { heights.has(height) }

    below = heights[done]
    done += 1
    if below >= job.wall.height { continue }
    for at, lift in job.lifts {
      invariant every k in 0..at {
        below + job.lifts[k].height > job.wall.height + job.overhang.top
          or heights.has(below + job.lifts[k].height)
      }

      height = below + lift.height
      if height <= job.wall.height + job.overhang.top and seen.add(height) { heights.push(height) }
    }
  }

  prove every height: Int {
    every layout: Layout {
      if passes(layout, job, height) { heights.has(height) }
    }
  } by {
    reach(job, heights, layout, 0, height)
  }

  heights.sorted()
}
