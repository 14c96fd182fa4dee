// Places the ties, once the search has settled the bays and the lifts. Each step has a module in
// this folder: choosing the pairs, moving their lines, and sliding the run if it has just one.
import ../anchorable { anchorable_spans, spans_for_lines }
import ../checks/ends { ties_both_ends }
import ../checks/spots { ties_highest_lifts, ties_nearest_spots }
import ../job { Job }
import ../layout { Layout, Position, TieLine }
import ../rules { has_highest_ties, has_nearest_ties, has_tied_ends, has_two_lines_if_possible }
import ../runs { Run }
import ../strips { Strip, are_strips_of, strip_index_at }
import ./anchors { choose_anchors }
import ./moves { Frame }
import ./slide { slide_for_two_lines }

// The layout for a run that can be tied on these levels. `top_ties` has each strip's highest tie,
// or `no_line`. A scaffold can twist about a single line of ties, so a second line comes before an
// even overhang.
pub fn place_ties(
  job: Job,
  strips: [Strip],
  top_ties: [Int],
  run: Run,
  levels: [Position],
) -> Layout {
  proved require are_strips_of(job, strips)
  claim has_highest_ties(result, job)
    and has_nearest_ties(result, job)
    and has_tied_ends(result, job)

  claim has_two_lines_if_possible(result, job)

  layout = layout_without_sliding(job, strips, top_ties, run, levels)
  if layout.tie_lines.size >= 2 { return layout }

  slid = slide_for_two_lines(job, spans_for_lines(job, strips, levels), layout.standards)
    else return layout
  moved = layout_without_sliding(job, strips, top_ties, slid, levels)
  if moved.tie_lines.size < 2 { panic("the scaffold moved, and has no second line of ties") }
  moved
}

// Ties the run where it stands, and checks its lines.
fn layout_without_sliding(
  job: Job,
  strips: [Strip],
  top_ties: [Int],
  run: Run,
  levels: [Position],
) -> Layout {
  proved require are_strips_of(job, strips)
  claim has_highest_ties(result, job)
    and has_nearest_ties(result, job)
    and has_tied_ends(result, job)

  anchorable = anchorable_spans(strips, top_ties)
  var anchors = choose_anchors(run, job.ties, anchorable) else panic("the run can be tied")
  frame = Frame { run, rules: job.ties, strips, top_ties }
  frame.move_lines(edit anchors)

  tie_lines = anchors.map(anchor => {
    strip = strips[strip_index_at(strips, anchor.x)]
    heights = strip.tie_heights(levels, job.ties.up)
    TieLine { standard: anchor.standard, x: anchor.x, heights }
  })

  layout = Layout { standards: run.standards, levels, tie_lines }
  if not ties_highest_lifts(layout, job, strips) { panic("a line of ties could be tied higher") }
  if not ties_nearest_spots(layout, job, strips) { panic("a line of ties could stand nearer") }
  if not ties_both_ends(layout, job, strips) { panic("an end pair of standards could be tied") }
  layout
}
