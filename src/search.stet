// The search for the best layout. It builds stacks of lifts from the ground up. Each lift may rule
// out some strips of the wall as places for a line of ties, and the bays have to suit what's left.
//
// Losing a strip never makes a better run of bays possible, so a stack's rank can only get worse as
// it grows. The best-ranked stack is always extended first, so the first to reach the top is best.
import ./bays { Run, Span, best_run }
import ./job { Job }
import ./layout { Layout, Position, TieLine }
import ./highest { ties_highest_lifts }
import ./outlooks { Outlook, outlooks_by_height }
import ./rules { has_highest_ties }
import ./strips { Strip, are_strips_of, cut_into_strips, strip_index_at }
import ./tops { Front }

// In place of a strip's latest tie, once the strip can't carry a line of ties to the top.
const lost = -1

type Stack {
  levels: List<Position>,
  // For each strip, the highest level so far that can be tied, which is 0 at first, or `lost`.
  latest_ties: List<Int>,
  // The best run for this stack, or for one that it grew from. That one may no longer fit.
  run: Run,
  // The least that a finished stack could have.
  lift_count: Int,
  top: Int,
}

fn Stack.height(self) -> Position { @levels[@levels.size - 1] }

// Among equals the taller stack goes first, so that the search finishes one before it starts more.
fn Stack.rank(self) -> (Int, Int, Int, Int, Int) {
  (@lift_count, @run.bay_count(), @run.length(), @top, -@height())
}

fn is_ranked_before(a: Stack, b: Stack) -> Bool { a.rank() < b.rank() }

// Whether this does as well as `other`, which is as high, whatever lifts are added to both.
fn Stack.is_as_good_as(self, other: Stack) -> Bool {
  @levels.size <= other.levels.size
    and every i in 0..@latest_ties.size { @latest_ties[i] >= other.latest_ties[i] }
}

// Returns the valid layout with the fewest lifts, then the fewest bays, then the least length, then
// the least height. Returns none only if no layout is valid.
pub fn best_layout(job: Job) -> Layout? {
  claim if result is some(layout) { has_highest_ties(layout, job) }

  strips = cut_into_strips(job)
  outlooks = outlooks_by_height(job, strips)
  from_ground = try outlooks.get(0)
  untied = from_ground.lowest_ties.map(lowest => if lowest > 0 { lost } else { 0 })

  var queue = Heap.of(
    [
      Stack {
        levels: [0],
        latest_ties: untied,
        run: try best_run(job, anchorable_spans(strips, untied)),
        lift_count: from_ground.lifts_left,
        top: from_ground.top,
      },
    ],
    is_ranked_before,
  )
  var extended = Map<Int, List<Stack>>(), best_runs = Map<List<Span>, Run?>()

  loop {
    stack = try queue.pop(is_ranked_before)
    edit rivals = extended.get_or_insert(stack.height(), [])
    if rivals.any(rival => rival.is_as_good_as(stack)) { continue }

    anchorable = anchorable_spans(strips, stack.latest_ties)
    if not stack.run.can_be_tied(job.ties, anchorable) {
      run = best_runs.get_or_insert_by(anchorable, () => best_run(job, anchorable)) else continue
      queue.push(Stack { ..stack, run }, is_ranked_before)
      continue
    }

    if stack.height() >= job.wall.height { return tie_in(job, strips, stack) }

    for lift in job.lifts {
      height = stack.height() + lift.height
      outlook = outlooks.get(height) else continue
      queue.push(stack.raised_to(height, outlook, strips, job), is_ranked_before)
    }

    rivals.push(stack)
  }
}

fn Stack.raised_to(self, height: Position, outlook: Outlook, strips: [Strip], job: Job) -> Stack {
  latest_ties = List.filled_by(strips.size, i => {
    below = @latest_ties[i]
    if below == lost or height - below > job.ties.up { return lost }
    latest = if strips[i].takes_tie_at(height) { height } else { below }
    if latest < outlook.lowest_ties[i] { lost } else { latest }
  })

  lift_count = @levels.size + outlook.lifts_left
  Stack { levels: @levels + [height], latest_ties, run: @run, lift_count, top: outlook.top }
}

// The strips that aren't lost, with neighbors joined.
fn anchorable_spans(strips: [Strip], latest_ties: [Int]) -> List<Span> {
  var spans = List<Span>()
  for i, strip in strips {
    if latest_ties[i] == lost { continue }
    if i > 0 and latest_ties[i - 1] != lost {
      spans[spans.size - 1].last = strip.span.last
    } else {
      spans.push(strip.span)
    }
  }

  spans
}

fn tie_in(job: Job, strips: [Strip], stack: Stack) -> Layout {
  proved require are_strips_of(job, strips)
  claim has_highest_ties(result, job)

  anchorable = anchorable_spans(strips, stack.latest_ties)
  var anchors = stack.run.anchors(job.ties, anchorable) else panic("the stack's run can be tied")
  front = Front { run: stack.run, rules: job.ties, strips, top_ties: stack.latest_ties }
  front.raise_lines(edit anchors)

  tie_lines = anchors.map(anchor => {
    strip = strips[strip_index_at(strips, anchor.x)]
    heights = strip.tie_heights(stack.levels, job.ties.up)
    TieLine { standard: anchor.standard, x: anchor.x, heights }
  })

  layout = Layout { standards: stack.run.standards, levels: stack.levels, tie_lines }
  if not ties_highest_lifts(layout, job, strips) { panic("a line of ties could be tied higher") }
  layout
}
