// Why the search misses no layout. For each valid layout, the queue always has a stack that follows
// it, so the queue can't run empty. A stack that's dropped for a rival is no loss, since what grew
// from that rival is still in the queue.
part of search

// In each strip where the layout has a line, the latest tie is at least as high as that line's.
spec fn keeps_up(strips: [Strip], latest_ties: [Int], layout: Layout, height: Int) -> Bool {
  opaque

  latest_ties.size == strips.size and every line in layout.tie_lines {
    every i in 0..strips.size {
      if strips[i].span.has(line.x) { latest_ties[i] >= latest_tie(line.heights, height) }
    }
  }
}

// The stack could be finished with the rest of this valid layout's lifts.
spec fn Stack.follows(self, job: Job, strips: [Strip], layout: Layout) -> Bool {
  passes(layout, job, @height) and keeps_up(strips, @latest_ties, layout, @height)
}

// One of the stacks follows the layout, and is above this height.
spec fn is_ahead(job: Job, strips: [Strip], stacks: [Stack], layout: Layout, height: Int) -> Bool {
  any stack in stacks { stack.height > height and stack.follows(job, strips, layout) }
}

// A stack that followed the layout to this height has been extended.
spec fn was_followed(
  job: Job,
  strips: [Strip],
  extended: Map<Int, List<Stack>>,
  layout: Layout,
  height: Int,
) -> Bool {
  passes(layout, job, height)
    and extended.get(height) is some(rivals)
    and any rival in rivals { keeps_up(strips, rival.latest_ties, layout, height) }
}

// For each valid layout, a stack that follows it is waiting, above all that have been extended.
spec fn is_on_track(
  job: Job,
  strips: [Strip],
  waiting: [Stack],
  extended: Map<Int, List<Stack>>,
) -> Bool {
  every layout: Layout {
    if keeps_rules(layout, job) {
      is_ahead(job, strips, waiting, layout, -1) and every height: Int {
        if was_followed(job, strips, extended, layout, height) {
          is_ahead(job, strips, waiting, layout, height)
        }
      }
    }
  }
}

// The search is on track, counting the stack that has been taken from its queue.
spec fn Search.is_sound(self, job: Job, strips: [Strip], taken: Stack) -> Bool {
  is_on_track(job, strips, @queue.items() + [taken], @extended)
    and @fits(strips)
    and taken.latest_ties.size == strips.size
}

// Each stack has a latest tie for each strip.
spec fn Search.fits(self, strips: [Strip]) -> Bool {
  (every stack in @queue.items() { stack.latest_ties.size == strips.size })
    and every _, rivals in @extended {
      every rival in rivals { rival.latest_ties.size == strips.size }
    }
}

// No valid run has its lines within these spans.
spec fn rules_out(job: Job, spans: [Span]) -> Bool {
  not are_in_order(spans) or every layout: Layout { not is_anchorable(job, spans, layout) }
}

proof fn anchor(
  job: Job,
  strips: [Strip],
  latest_ties: [Int],
  spans: [Span],
  layout: Layout,
  height: Int,
) {
  require are_strips_of(job, strips), joins(strips, latest_ties, spans)
  require keeps_rules(layout, job), keeps_up(strips, latest_ties, layout, height)

  claim is_anchorable(job, spans, layout)
}

proof fn take_out(
  job: Job,
  strips: [Strip],
  before: [Stack],
  after: [Stack],
  stack: Stack,
  extended: Map<Int, List<Stack>>,
) {
  require is_on_track(job, strips, before, extended)
  require every other in before { other == stack or after.has(other) }

  claim is_on_track(job, strips, after + [stack], extended)
}

// Each lemma from here on covers one way for a round of the search to end.

proof fn drop_beaten(
  job: Job,
  strips: [Strip],
  before: [Stack],
  after: [Stack],
  stack: Stack,
  extended: Map<Int, List<Stack>>,
) {
  require is_on_track(job, strips, before, extended), is_beaten(extended, stack)
  require every other in before { other == stack or after.has(other) }
  require every _, rivals in extended {
    every rival in rivals { rival.latest_ties.size == strips.size }
  }

  claim is_on_track(job, strips, after, extended)

  prove every layout: Layout {
    if stack.follows(job, strips, layout) {
      was_followed(job, strips, extended, layout, stack.height)
    }
  }
}

proof fn drop_unanchored(
  job: Job,
  strips: [Strip],
  before: [Stack],
  after: [Stack],
  stack: Stack,
  extended: Map<Int, List<Stack>>,
  spans: [Span],
) {
  require is_on_track(job, strips, before, extended), are_strips_of(job, strips)
  require every other in before { other == stack or after.has(other) }
  require joins(strips, stack.latest_ties, spans), rules_out(job, spans)

  claim is_on_track(job, strips, after, extended)

  prove every layout: Layout { not stack.follows(job, strips, layout) } by {
    anchor(job, strips, stack.latest_ties, spans, layout, stack.height)
  }
}

proof fn requeue(
  job: Job,
  strips: [Strip],
  before: [Stack],
  after: [Stack],
  stack: Stack,
  again: Stack,
  extended: Map<Int, List<Stack>>,
) {
  require is_on_track(job, strips, before, extended)
  require every other in before { other == stack or after.has(other) }
  require after.has(again), again.height == stack.height, again.latest_ties == stack.latest_ties

  claim is_on_track(job, strips, after, extended)
}

proof fn extend(
  job: Job,
  strips: [Strip],
  before: [Stack],
  after: [Stack],
  stack: Stack,
  earlier: Map<Int, List<Stack>>,
  extended: Map<Int, List<Stack>>,
) {
  require is_on_track(job, strips, before, earlier)
  require every other in before { other == stack or after.has(other) }
  require every height, rivals in extended {
    every rival in rivals {
      (rival == stack and height == stack.height)
        or (earlier.get(height) is some(olds) and olds.has(rival))
    }
  }

  require every layout: Layout {
    if stack.follows(job, strips, layout) { is_ahead(job, strips, after, layout, stack.height) }
  }

  claim is_on_track(job, strips, after, extended)
}
