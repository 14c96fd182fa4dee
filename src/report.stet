// Plans and obstacles, in words for a scaffolder.
import printf
import unicode
import ./job { Job, Opening, Stretch }
import ./layout { Layout, Position, TieLine }
import ./obstacles { Obstacle }
import ./scaffold { Plan }

pub fn describe_plan(job: Job, plan: Plan) -> Text {
  layout = plan.layout
  bays = (layout.standards.size - 1).with_noun("bay", "bays")
  lifts = (layout.levels.size - 1).with_noun("lift", "lifts")
  ties = layout.tie_count().with_noun("tie", "ties")

  overhang = "{-layout.left()} left, {layout.right() - job.wall.length} right, "
    + "{layout.top() - job.wall.height} on top"
  frame: List<List<Text>> = [
    ["Bays", gaps(layout.standards)],
    ["Standards at", listed(layout.standards)],
    ["Lifts", gaps(layout.levels)],
    ["Decks at", listed(layout.levels[1..])],
    ["Overhang", overhang],
  ]

  var tie_rows: List<List<Text>> = [["Standards at", "Ties at", "Heights"]]
  for line in layout.tie_lines {
    tie_rows.push(["{layout.standards[line.standard]}", "{line.x}", listed(line.heights)])
  }

  var part_rows: List<List<Text>> = [["Count", "Part"]]
  for name, count in plan.parts { part_rows.push(["{count}", name]) }

  var sections: List<Text> = [
    "{bays}, {lifts} and {ties}. Sizes are in mm, from the wall's left end and the ground.\n",
    unicode.format_table(frame, []),
  ]

  if not plan.beams.is_empty() { sections.push(describe_beams(job, plan)) }
  sections.push(unicode.format_table(tie_rows, [:right, :right]))
  sections.push(unicode.format_table(part_rows, [:right]))
  sections.join("\n")
}

fn describe_beams(job: Job, plan: Plan) -> Text {
  var rows: List<List<Text>> = [["Beam", "From", "Hung pair", "To", "Over"]]
  for beam in plan.beams {
    pairs = plan.layout.standards[beam.standard - 1..beam.standard + 2]
    names = job.keep_clear.filter(stretch => stretch.has(pairs[1])).map(stretch => stretch.name)
    rows.push(["{beam.length}", "{pairs[0]}", "{pairs[1]}", "{pairs[2]}", names.join(", ")])
  }

  unicode.format_table(rows, [:right, :right, :right, :right])
}

fn listed(positions: [Position]) -> Text { positions.map(position => "{position}").join(" ") }

fn gaps(positions: [Position]) -> Text {
  List.filled_by(positions.size - 1, i => "{positions[i + 1] - positions[i]}").join(" ")
}

// Gives every limit that the obstacle rests on, since easing any of them may be enough.
pub fn describe_obstacle(job: Job, obstacle: Obstacle) -> Text {
  rules = job.ties
  side_limit = "at most {job.overhang.side} mm over at each end"
  top_limit = "at most {job.overhang.top} mm over"
  overhang_limits = "The scaffold may be {side_limit}, and {top_limit} on top."
  rule_across = "A tie has to be within {rules.reach} mm of its standard, "
    + "and at least {rules.clearance} mm from the wall's ends."
  rule_up = "A tie has to be at the top of a lift, "
    + "and at least {rules.clearance} mm below the top of the wall."

  lines: List<Text> = match obstacle {
    :bays_do_not_fit(side) => [
      "No run of stock bays covers {job.wall.length} mm with {side_limit}.",
      "The closest fit needs {side} mm.",
    ]
    :lifts_do_not_fit(top) => [
      "No stack of stock lifts reaches {job.wall.height} mm with {top_limit}.",
      "The closest fit needs {top} mm.",
    ]
    :spacing_across_too_tight(across) => [
      "No run of stock bays with {side_limit}",
      "can be tied every {rules.across} mm across.",
      "Even with no openings, the spacing would have to be {across} mm.",
      rule_across,
    ]
    :spacing_up_too_tight(up) => [
      "No stack of stock lifts with {top_limit} can be tied every {rules.up} mm up.",
      "Even with no openings, the spacing would have to be {up} mm.",
      rule_up,
    ]
    :no_standard_meets_wall => [
      "No run of stock bays with {side_limit} can be tied to the wall.",
      rule_across,
    ]
    :no_lift_meets_wall => [
      "No stack of stock lifts with {top_limit} can be tied to the wall.",
      rule_up,
    ]
    :blocked_by(openings) => [
      describe_blockage(job, openings),
      "A tie has to be within {rules.reach} mm of its standard.",
      overhang_limits,
    ]
    :cannot_keep_clear(clash) => [
      describe_clash(job, clash.stretches, clash.openings),
      describe_beam_limit(job),
      "Ties may be at most {rules.across} mm apart across and {rules.up} mm up.",
      rule_across,
      rule_up,
      overhang_limits,
    ]
  }

  "No layout works. {lines.join("\n")}\n"
}

fn describe_blockage(job: Job, openings: [Opening]) -> Text {
  "However the bays and lifts are arranged, ties can't be at most\n"
    + "{job.ties.across} mm apart across and {job.ties.up} mm up, "
    + "and stay {clear_of(job, openings)}"
}

fn describe_clash(job: Job, stretches: [Stretch], openings: [Opening]) -> Text {
  culprit = if stretches.size == 1 { "this stretch can't" } else { "these stretches can't all" }
  var text = "However the bays and lifts are arranged, {culprit} be kept clear:"
  for stretch in stretches {
    text.add("\n  {printf.replace_control_chars(stretch.name)}: ")
    text.add("{stretch.left} to {stretch.right()} across")
    if stretch.headroom > 0 { text.add(", with {stretch.headroom} mm of headroom") }
  }

  if not openings.is_empty() { text.add("\nwhile ties stay {clear_of(job, openings)}") }

  if stretches.any(stretch => stretch.headroom > 0) {
    tallest = job.lifts.map(lift => lift.height).max() else panic("a job has a lift")
    text.add("\nThe first lift has to give the headroom, and the tallest lift is {tallest} mm.")
  }

  text
}

fn describe_beam_limit(job: Job) -> Text {
  longest = job.beams.map(beam => beam.length).max()
    else return "There's no beam in stock, so every pair of standards has to stand."
  var text =
    "The longest beam is {longest} mm, and a beam carries one pair between two that stand.\n"
  allowed = job.longest_beam_allowed()
  if longest > allowed {
    text.add("A beam may be at most {allowed} mm long, to lie within the wall and its overhang.\n")
  }

  text + "Both pairs that a beam rests on have to be tied."
}

fn clear_of(job: Job, openings: [Opening]) -> Text {
  culprit = if openings.size == 1 { "this opening" } else { "these openings together" }
  var text = "{job.ties.clearance} mm clear of {culprit}:"
  for opening in openings {
    text.add("\n  {printf.replace_control_chars(opening.name)}: ")
    text.add("{opening.left} to {opening.left + opening.width} across, ")
    text.add("{opening.bottom} to {opening.bottom + opening.height} up")
  }

  text
}
