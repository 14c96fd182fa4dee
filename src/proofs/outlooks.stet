// Why the outlooks rule out no valid layout.
part of outlooks

// Each lift that may be stacked on `below` ends at one of the heights.
spec fn has_lifts_on(job: Job, heights: [Int], below: Int) -> Bool {
  below >= job.wall.height or every lift in job.lifts {
    below + lift.height > job.wall.height + job.overhang.top or heights.has(below + lift.height)
  }
}

proof fn reach(job: Job, heights: [Int], layout: Layout, from: Int, to: Int) {
  require passes(layout, job, from), passes(layout, job, to), from <= to, heights.has(from)
  require every below in heights { has_lifts_on(job, heights, below) }
  decreases to - from

  claim heights.has(to)

  if from < to {
    skips_none(layout, job, from, to)
    reach(job, heights, layout, next_level(layout, job, from), to)
  }
}

// Strip i's lowest tie is in range of the next level, and is as low as it has to be there, unless
// it gets a new tie.
spec fn leads_to(
  job: Job,
  strips: [Strip],
  outlook: Outlook,
  next: Int,
  there: Outlook,
  i: Int,
) -> Bool {
  if 0 <= i < min(strips.size, min(outlook.lowest_ties.size, there.lowest_ties.size)) {
    lowest = outlook.lowest_ties[i]
    is_tied_there = there.lowest_ties[i] <= next and strips[i].takes_tie_at(next)
    lowest <= max(next - job.ties.up, 0) or (not is_tied_there and lowest <= there.lowest_ties[i])
  } else {
    true
  }
}

proof fn allow_lift(
  job: Job,
  strips: [Strip],
  layout: Layout,
  height: Int,
  outlook: Outlook,
  there: Outlook,
) {
  require are_strips_of(job, strips), passes(layout, job, height), height < job.wall.height

  spec next = next_level(layout, job, height)

  require there.allows(strips, layout, next), outlook.lowest_ties.size == strips.size
  require every i in 0..strips.size { leads_to(job, strips, outlook, next, there, i) }

  claim outlook.allows(strips, layout, height)
}
