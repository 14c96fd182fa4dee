// The search for the best layout. It builds stacks of lifts from the ground up. Each lift may rule
// out some strips of the wall as places for a line of ties, and the bays have to suit what's left.
//
// Losing a strip never makes a better run of bays possible, so a stack's rank can only get worse as
// it grows. The best-ranked stack is always extended first, so the first to reach the top is best.
part proofs/search

import ./anchorable { anchorable_spans, joins, spans_for_lines }
import ./bays { best_run }
import ./climb { latest_tie, next_level, passes }
import ./job { Job }
import ./layout { Layout, Position }
import ./outlooks { Outlook, is_hopeful_at, outlooks_by_height }
import ./rules {
  has_highest_ties, has_nearest_ties, has_no_layout, has_tied_ends, has_two_lines_if_possible,
  keeps_rules,
}
import ./runs { Demand, Run, is_anchorable }
import ./spans { Span, are_in_order }
import ./strips { Strip, are_strips_of, cut_into_strips, no_line }
import ./ties/placing { place_ties }

// Where a stack is kept, among those that have been extended.
data Place { height: Position, index: Size }

// The search keeps many stacks, so they share their runs and their lower lifts.
type Stack {
  height: Position,
  lifts_so_far: Int,
  grew_from: Place?,
  // For each strip, the highest level so far that can be tied, which is 0 at first, or `no_line`.
  latest_ties: List<Int>,
  // The best run for this stack, or for one that it grew from. That one may no longer fit.
  run: Frozen<Run>,
  // The least that a finished stack could have.
  lift_count: Int,
  top: Int,
}

// Among equals the taller stack goes first, so that the search finishes one before it starts more.
fn Stack.rank(self) -> (Int, Int, Int, Int, Int, Int) {
  (@lift_count, @run.hung.size, @run.bay_count(), @run.length(), @top, -@height)
}

fn is_ranked_before(a: Stack, b: Stack) -> Bool { a.rank() < b.rank() }

// Whether this does as well as `other`, which is as high, whatever lifts are added to both.
fn Stack.is_as_good_as(self, other: Stack) -> Bool {
  @lifts_so_far <= other.lifts_so_far
    and every i in 0..@latest_ties.size { @latest_ties[i] >= other.latest_ties[i] }
}

type Search {
  queue: Heap<Stack>,               // the stacks that are waiting, with the best-ranked first
  extended: Map<Int, List<Stack>>,  // those that have had lifts added, by height
}

// Returns the valid layout with the fewest lifts, then the fewest beams, then the fewest bays, then
// the least length, then the least height. Returns none only if no layout is valid.
pub fn best_layout(job: Job) -> Layout? {
  claim if result is none { has_no_layout(job) }
  claim if result is some(layout) {
    has_highest_ties(layout, job) and has_nearest_ties(layout, job)
  }

  claim if result is some(layout) {
    has_tied_ends(layout, job) and has_two_lines_if_possible(layout, job)
  }

  strips = cut_into_strips(job)
  outlooks = outlooks_by_height(job, strips)
  ground = try bare_ground(job, strips, try outlooks.get(0))
  var search = Search { queue: Heap(), extended: Map() }

  // The pairs that beams rest on are ignored unless the best stack turns out to have a beam. Ruling
  // out runs any sooner would slow a plan with none, and change which of its equals is found first.
  var best = try search.reach_top(ground, job, strips, outlooks, :spacing)
  if not best.run.hung.is_empty() {
    best = try search.reach_top(best, job, strips, outlooks, :spacing_and_bearers)
  }

  place_ties(job, strips, best.latest_ties, best.run.value, best.levels(search.extended))
}

// Goes on from `stack`, which ranks no worse than any in the queue, and returns the first stack
// that reaches the top with a run that meets the demand.
fn Search.reach_top(
  edit self,
  take stack: Stack,
  job: Job,
  strips: [Strip],
  outlooks: Map<Int, Outlook>,
  demand: Demand,
) -> Stack? {
  proved require are_strips_of(job, strips), @is_sound(job, strips, stack)
  proved require every height: Int { is_hopeful_at(job, strips, outlooks.get(height), height) }
  claim if result is some(found) { @is_sound(job, strips, found) } else { has_no_layout(job) }

  var best_runs = Map<List<Span>, Frozen<Run>?>()
  loop {
    // This is why the queue can only run empty if there's no layout.
    invariant @is_sound(job, strips, stack)

    spec waiting = @queue.items() + [stack]
    if is_beaten(@extended, stack) {
      proof drop_beaten(job, strips, waiting, @queue.items(), stack, @extended)
    } else {
      anchorable = anchorable_spans(strips, stack.latest_ties)
      if stack.run.meets(demand, job.ties, anchorable) {
        if stack.height >= job.wall.height { return stack }
        @add_lifts_to(stack, job, strips, outlooks)
      } else if cached_best_run(edit best_runs, job, anchorable, demand) is some(run) {
        spec (before, again) = (stack, Stack { ..stack, run })
        @queue.push(Stack { ..stack, run }, is_ranked_before)
        proof requeue(job, strips, waiting, @queue.items(), before, again, @extended)
      } else {
        proof drop_unanchored(job, strips, waiting, @queue.items(), stack, @extended, anchorable)
      }
    }

    spec rest = @queue.items()
    stack = try @queue.pop(is_ranked_before)
    proof take_out(job, strips, rest, @queue.items(), stack, @extended)
  }
}

// Many stacks leave the same spans, and so have the same best run.
fn cached_best_run(
  edit best_runs: Map<List<Span>, Frozen<Run>?>,
  job: Job,
  anchorable: List<Span>,
  demand: Demand,
) -> Frozen<Run>? {
  proved require every spans, run in best_runs { run is not none or rules_out(job, spans) }
  claim every spans, run in best_runs { run is not none or rules_out(job, spans) }
  claim result is not none or rules_out(job, anchorable)

  best_runs.get_or_insert_by(anchorable, () => Frozen.of(try best_run(job, anchorable, demand)))
}

// Queues the stack with each lift that could go on it, and keeps it among the extended.
fn Search.add_lifts_to(
  edit self,
  take stack: Stack,
  job: Job,
  strips: [Strip],
  outlooks: Map<Int, Outlook>,
) {
  proved require are_strips_of(job, strips), @is_sound(job, strips, stack)
  proved require stack.height < job.wall.height
  proved require every height: Int { is_hopeful_at(job, strips, outlooks.get(height), height) }
  claim is_on_track(job, strips, @queue.items(), @extended)
  claim @fits(strips)

  spec (waiting, earlier, current) = (@queue.items() + [stack], @extended, stack)
  place = Place { height: stack.height, index: @extended.get(stack.height)?.size else 0 }
  stack.queue_next_lifts(place, job, strips, outlooks, edit @queue)
  @extended.get_or_insert(stack.height, []).push(stack)
  proof extend(job, strips, waiting, @queue.items(), current, earlier, @extended)
}

// A quick test that tries no stacks. It's false if the bays don't suit the strips that are left
// even when each strip may choose its own lifts.
pub fn may_have_layout(job: Job) -> Bool {
  claim result or has_no_layout(job)

  strips = cut_into_strips(job)
  outlooks = outlooks_by_height(job, strips)
  outlooks.get(0) is some(outlook) and bare_ground(job, strips, outlook) is not none
}

// Whether some bays can be tied on these lifts, which have to suit the wall and its headroom.
pub fn has_layout_on(job: Job, levels: [Position]) -> Bool {
  best_run(job, spans_for_lines(job, cut_into_strips(job), levels)) is not none
}

// The stack with no lifts yet, unless no run could be tied to any stack.
fn bare_ground(job: Job, strips: [Strip], outlook: Outlook) -> Stack? {
  proved require are_strips_of(job, strips), is_hopeful_at(job, strips, outlook, 0)
  claim if result is some(stack) { stack.latest_ties.size == outlook.lowest_ties.size }
  claim every layout: Layout {
    if keeps_rules(layout, job) { result is some(stack) and stack.follows(job, strips, layout) }
  }

  untied = outlook.lowest_ties.map(lowest => if lowest > 0 { no_line } else { 0 })
  anchorable = anchorable_spans(strips, untied)
  Stack {
    height: 0,
    lifts_so_far: 0,
    grew_from: none,
    latest_ties: untied,
    run: Frozen.of(try best_run(job, anchorable, :spacing)),
    lift_count: outlook.lifts_left,
    top: outlook.top,
  }
}

// Whether a stack that's as high, and does as well, has already been extended.
fn is_beaten(extended: Map<Int, List<Stack>>, stack: Stack) -> Bool {
  rivals = extended.get(stack.height) else return false
  rivals.any(rival => rival.is_as_good_as(stack))
}

fn Stack.queue_next_lifts(
  self,
  place: Place,
  job: Job,
  strips: [Strip],
  outlooks: Map<Int, Outlook>,
  edit queue: Heap<Stack>,
) {
  proved require are_strips_of(job, strips), @height < job.wall.height
  proved require every height: Int { is_hopeful_at(job, strips, outlooks.get(height), height) }
  claim every stack in (old queue).items() { queue.items().has(stack) }
  claim every stack in queue.items() {
    (old queue).items().has(stack) or stack.latest_ties.size == strips.size
  }

  claim every layout: Layout {
    if @follows(job, strips, layout) { is_ahead(job, strips, queue.items(), layout, @height) }
  }

  for done, lift in job.lifts {
    invariant every layout: Layout {
      if @follows(job, strips, layout)
          and job.lifts[..done].any(
            tried => @height + tried.height == next_level(layout, job, @height)
          ) {
        is_ahead(job, strips, queue.items(), layout, @height)
      }
    }

    if @height == 0 and job.keep_clear.any(stretch => stretch.headroom > lift.height) { continue }
    height = @height + lift.height
    outlook = outlooks.get(height) else continue
    queue.push(@raised_to(place, height, outlook, strips, job), is_ranked_before)
  }
}

fn Stack.raised_to(
  self,
  place: Place,
  height: Position,
  outlook: Outlook,
  strips: [Strip],
  job: Job,
) -> Stack {
  proved require are_strips_of(job, strips), @height < job.wall.height
  proved require is_hopeful_at(job, strips, outlook, height)
  claim result.height == height and result.latest_ties.size == strips.size
  claim every layout: Layout {
    if @follows(job, strips, layout) and height == next_level(layout, job, @height) {
      result.follows(job, strips, layout)
    }
  }

  latest_ties = List.filled_by(strips.size, i => {
    below = @latest_ties[i]
    if below == no_line or height - below > job.ties.up { return no_line }
    latest = if strips[i].takes_tie_at(height) { height } else { below }
    if latest < outlook.lowest_ties[i] { no_line } else { latest }
  })

  lifts_so_far = @lifts_so_far + 1
  Stack {
    height,
    lifts_so_far,
    grew_from: place,
    latest_ties,
    run: @run,
    lift_count: lifts_so_far + outlook.lifts_left,
    top: outlook.top,
  }
}

// The ground, and then the top of each lift.
fn Stack.levels(self, extended: Map<Int, List<Stack>>) -> List<Position> {
  var levels: List<Position> = [@height], below = @grew_from
  while below is some(place) {
    levels.push(place.height)
    below = extended[place.height][place.index].grew_from
  }

  levels.reversed()
}
