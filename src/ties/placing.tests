// Where the lines of a plan stand, judged by the model on thousands of drawn jobs.
import ../drawn
import ../model
import ../runs { Anchor }
import ../search { best_layout }
import ../strips { cut_into_strips, no_line }

fn run_of(job: Job, layout: Layout) -> Run {
  feet = model.feet(job, layout.standards)
  pairs = List.filled_by(layout.standards.size, pair => pair)
  Run { standards: layout.standards, hung: Set.of(pairs.filter(pair => not feet.has(pair))) }
}

// Where the lines would stand if no lift were better to tie than another.
fn first_anchors(job: Job, layout: Layout) -> List<Anchor> {
  anchorable = model.possible_spans(job, layout.levels)
  choose_anchors(run_of(job, layout), job.ties, anchorable) else panic("it's been tied")
}

// The layout as it was once its lines had moved to go higher, and before any came nearer.
fn once_raised(job: Job, layout: Layout) -> Layout {
  replayed(job, layout, (frame, anchors) => frame.raise_lines(edit anchors))
}

// The layout as it was before any line gave way to a bearer's. With no beam, that's the plan.
fn once_settled(job: Job, layout: Layout) -> Layout {
  if run_of(job, layout).hung.is_empty() { return layout }
  replayed(job, layout, (frame, anchors) => {
    frame.raise_lines(edit anchors)
    frame.settle_lines(edit anchors)
  })
}

fn replayed(job: Job, layout: Layout, move_lines: fn(Frame, edit List<Anchor>)) -> Layout {
  levels = layout.levels
  strips = cut_into_strips(job)
  top_ties = strips.map(strip => {
    x = strip.span.first
    if model.can_tie_line(job, levels, x) { model.top_tie(job, levels, x) } else { no_line }
  })

  var anchors = first_anchors(job, layout)
  frame = Frame { run: run_of(job, layout), rules: job.ties, strips, top_ties }
  move_lines(frame, edit anchors)
  tie_lines = anchors.map(anchor => {
    heights = strips[strip_index_at(strips, anchor.x)].tie_heights(layout.levels, job.ties.up)
    TieLine { standard: anchor.standard, x: anchor.x, heights }
  })

  Layout { ..layout, tie_lines }
}

test "at first a line only moves to tie a higher lift, and to the nearest spot that does" {
  set_time_limit(120s)
  var moved = 0
  for seed in 0..3000 {
    job = if seed % 2 == 0 { drawn.tiny_job(u64(seed)) } else { drawn.crowded_job(u64(seed)) }
    layout = once_raised(job, best_layout(job) else continue)
    expect layout.is_valid_for(job)

    levels = layout.levels
    anchors = first_anchors(job, layout)
    expect layout.tie_lines.map(line => line.standard) == anchors.map(anchor => anchor.standard)
    for i, line in layout.tie_lines {
      best = model.best_spot(job, layout, i)
      top = model.top_tie(job, levels, best)
      expect (seed, i, Int(line.heights[line.heights.size - 1])) == (seed, i, top)

      has_to_move = model.top_tie(job, levels, anchors[i].x) < top
      expect (seed, i, Int(line.x)) == (seed, i, if has_to_move { best } else { anchors[i].x })
      if has_to_move { moved += 1 }
    }
  }

  // The jobs have to be varied enough to make lines move.
  expect moved > 1000
}

// Checks the layouts of each kind of job in turn, with where the model says that lines can go.
fn for_drawn_layouts(check: fn(Job, Layout, [Bool])) {
  jobs = List.filled_by(3600, seed => match seed % 3 {
    0 => drawn.tiny_job(u64(seed))
    1 => drawn.crowded_job(u64(seed))
    else => drawn.slotted_job(u64(seed))
  })

  close_set = List.filled_by(700, seed => drawn.close_set_job(u64(seed)))
  with_entrances = List.filled_by(2000, seed => drawn.entrance_job(u64(seed)))
  glazed = List.filled_by(2000, seed => drawn.glazed_job(u64(seed)))
  bridged = List.filled_by(2500, seed => drawn.crowded_job_with_drives(u64(seed)))
  clerestories = List.filled_by(4000, seed => drawn.clerestory_job(u64(seed)))
  narrow = List.filled_by(2500, seed => drawn.narrow_job(u64(seed)))
  for job in jobs + close_set + with_entrances + glazed + bridged + clerestories + narrow {
    layout = best_layout(job) else continue
    check(job, layout, model.possible_lines(job, layout.levels))
  }
}

test "every line ends up at its highest and then nearest spot, and holds the nearest pair" {
  set_time_limit(120s)
  var standing_aside = 0
  for_drawn_layouts((job, layout, _) => {
    expect layout.is_valid_for(job)
    levels = layout.levels
    for i, line in layout.tie_lines {
      expect (job, i, Int(line.x)) == (job, i, model.best_spot(job, layout, i))
      expect (job, i, line.heights.last()) == (job, i, some(model.top_tie(job, levels, line.x)))
      expect (job, i, model.has_nearer_pair(job, layout, i)) == (job, i, false)
      if line.x != layout.standards[line.standard] { standing_aside += 1 }
    }
  })

  expect standing_aside > 1000
}

test "coming nearer drops no line, lowers no top tie, and leaves a plan alone if none has to" {
  set_time_limit(120s)
  var kept = 0, came_nearer = 0, changed_pair = 0
  for_drawn_layouts((job, planned, _) => {
    (before, layout) = (once_raised(job, planned), once_settled(job, planned))
    expect (job, layout.tie_lines.size) == (job, before.tie_lines.size)
    for i, line in before.tie_lines {
      top = line.heights[line.heights.size - 1]
      expect (job, i, layout.tie_lines[i].heights.any(y => y >= top)) == (job, i, true)
    }

    has_far_pair = any i in 0..before.tie_lines.size { model.has_nearer_pair(job, before, i) }
    has_far_spot = any i in 0..before.tie_lines.size { model.can_come_nearer(job, before, i) }
    if has_far_pair { changed_pair += 1 }
    if has_far_spot { came_nearer += 1 }
    if not has_far_pair and not has_far_spot {
      expect (job, layout) == (job, before)
      kept += 1
    }
  })

  expect kept > 500 and came_nearer > 100 and changed_pair > 100
}

test "the first and the last pair that can be tied both are, unless spots are short" {
  set_time_limit(120s)
  var shared_spot = 0, one_spot = 0, out_of_reach = 0, first_loose = 0, last_loose = 0
  for_drawn_layouts((job, layout, lines) => {
    reach = job.ties.reach
    spots = layout.standards.map(standard => {
      List.filled_by(2 * reach + 1, i => standard - reach + i).filter(x => lines.get(x) == true)
    })

    first = spots.find_where(xs => not xs.is_empty()) else panic("a pair is tied")
    last = spots.find_last_where(xs => not xs.is_empty()) else panic("a pair is tied")
    held = layout.tie_lines.map(line => Int(line.standard))
    standards = layout.standards
    var required = model.bearers(job, standards)
    if not required.is_empty() {
      for end in [first, last] {
        if model.can_tie_run(job, standards, lines, required + [end]) { required.push(end) }
      }

      expect (job, required.all(pair => held.has(pair))) == (job, true)
      expect (job, held.first(), held.last()) == (job, required.min(), required.max())
      if held[0] > first { first_loose += 1 }
      if held[held.size - 1] < last { last_loose += 1 }
    } else if spots.all(xs => xs.all(x => x == spots[first][0])) {
      expect (job, held) == (job, [first])
      if last > first { one_spot += 1 }
    } else {
      expect (job, held[0], held[held.size - 1]) == (job, first, last)
      if last > first and spots[last - 1].last() == spots[last].last() { shared_spot += 1 }
    }

    if first > 0 { out_of_reach += 1 }
  })

  expect shared_spot > 20 and one_spot > 5 and out_of_reach > 20
  expect first_loose > 20 and last_loose > 20
}

test "below a line's top tie, no tie can be left out" {
  set_time_limit(120s)
  var lower_ties = 0
  for_drawn_layouts((job, layout, _) => {
    for line in layout.tie_lines {
      supports = [0] + line.heights
      for i in 2..supports.size {
        expect (job, supports[i] - supports[i - 2] > job.ties.up) == (job, true)
        lower_ties += 1
      }
    }
  })

  expect lower_ties > 500
}

test "between the outermost lines, no line but a bearer's is spare, unless a neighbor has moved" {
  set_time_limit(120s)
  var inner_lines = 0
  for_drawn_layouts((job, planned, _) => {
    layout = once_settled(job, planned)
    xs = layout.tie_lines.map(line => line.x)
    first_xs = first_anchors(job, layout).map(anchor => anchor.x)
    for i in 2..xs.size {
      if model.holds_bearer(job, layout, i - 1) { continue }
      expect (job, first_xs[i] - first_xs[i - 2] > job.ties.across) == (job, true)
      has_moved = xs[i] != first_xs[i] or xs[i - 2] != first_xs[i - 2]
      expect (job, has_moved or xs[i] - xs[i - 2] > job.ties.across) == (job, true)
      inner_lines += 1
    }
  })

  expect inner_lines > 500
}

test "a hung pair is only tied if the spacing needs it" {
  set_time_limit(120s)
  var needed = 0, dropped = 0
  for_drawn_layouts((job, layout, _) => {
    hung = run_of(job, layout).hung
    for i, line in layout.tie_lines {
      if not hung.has(line.standard) { continue }
      var without = copy layout
      without.tie_lines.remove_range(i, i + 1)
      expect (job, without.is_valid_for(job)) == (job, false)
      needed += 1
    }

    dropped += once_settled(job, layout).tie_lines.size - layout.tie_lines.size
  })

  expect needed > 100 and dropped > 5
}

fn could_a_bearer_win(job: Job, layout: Layout) -> Bool {
  are_bearers = List.filled_by(layout.tie_lines.size, i => model.holds_bearer(job, layout, i))
  any i, is_bearer in are_bearers {
    is_bearer
      and [i - 1, i + 1].any(
        rival => are_bearers.get(rival) == false and model.could_win_spot(job, layout, i, rival)
      )
  }
}

// How well a pair is tied: by its top tie, and then by how near its line is.
fn merit(layout: Layout, pair: Int) -> (Int, Int) {
  line = layout.tie_lines.first_where(line => line.standard == pair) else panic("it's tied")
  (line.heights[line.heights.size - 1], -(line.x - layout.standards[pair]).abs())
}

test "a pair that carries a beam wins a spot that it competes for, and never ends up worse off" {
  set_time_limit(120s)
  var contested = 0
  for_drawn_layouts((job, layout, _) => {
    expect (job, could_a_bearer_win(job, layout)) == (job, false)

    before = once_settled(job, layout)
    for pair in model.bearers(job, layout.standards) {
      expect (job, merit(layout, pair) >= merit(before, pair)) == (job, true)
    }

    if could_a_bearer_win(job, before) { contested += 1 }
  })

  expect contested > 20
}

test "a plan only has one line of ties if it couldn't stand on two anywhere along the wall" {
  set_time_limit(120s)
  var stuck = 0
  for_drawn_layouts((job, layout, lines) => {
    if layout.tie_lines.size > 1 { return }
    positions = model.positions(job, layout.standards)
    expect (job, positions.filter(run => model.can_stand_on_two_lines(job, run, lines)))
      == (job, [])
    if positions.size > 1 { stuck += 1 }
  })

  expect stuck > 50
}

fn unevenness(job: Job, standards: [Position]) -> Int {
  (-standards[0] - (standards[standards.size - 1] - job.wall.length)).abs()
}

test "no run that ranks as well splits the overhang more evenly, unless it's moved for a line" {
  set_time_limit(120s)
  var forced_aside = 0, moved = 0
  for_drawn_layouts((job, layout, lines) => {
    chosen = layout.standards
    equals = model.runs(job, job.overhang.side).filter(run => {
      run.size == chosen.size
        and run[run.size - 1] - run[0] == layout.right() - layout.left()
        and model.is_held_up(job, run)
        and model.beam_count(job, run) == model.beam_count(job, chosen)
    })

    tied = equals.filter(run => model.can_tie_run(job, run, lines, model.bearers(job, run)))
    least = tied.map(run => unevenness(job, run)).min() else panic("the plan is among them")
    if unevenness(job, chosen) == least {
      if least > 1 { forced_aside += 1 }
      return
    }

    // Then these bays have to have been the most even, at a position with just one line.
    positions = model.positions(job, chosen).filter(run => tied.has(run))
    on_two = positions.filter(run => model.can_stand_on_two_lines(job, run, lines))
    expect (job, positions.any(run => unevenness(job, run) == least)) == (job, true)
    expect (job, on_two.has(chosen)) == (job, true)
    expect (job, on_two.map(run => unevenness(job, run)).min())
      == (job, some(unevenness(job, chosen)))
    moved += 1
  })

  expect forced_aside > 20 and moved > 50
}
