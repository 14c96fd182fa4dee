// Moves lines of ties along the wall, within their reach, so that they hold the highest lifts that
// they can. Which standards are tied has already been chosen.
import ./bays { Anchor, Run, Span, nearest }
import ./job { TieRules }
import ./layout { Position }
import ./strips { Strip, strip_index_at }

// Where lines can go, once the bays and the lifts are settled.
pub data Front {
  run: Run,
  rules: TieRules,
  strips: [Strip],
  top_ties: [Int],  // for each strip, its line's highest tie, or less than 0 if it can't have one
}

// Afterward no line could be tied higher by moving it alone. A line only moves if that ties it
// higher, and then ends up at the spot nearest to its standard of those that are as high.
pub fn Front.raise_lines(self, edit anchors: [Anchor]) {
  var has_moved = List.filled(anchors.size, false)
  var unsettled: List<Size> = List.filled_by(anchors.size, line => line)

  // One line's move can make room for its neighbors, so they're tried again. This ends because each
  // round ties some line higher, or else only brings lines to spots that they prefer.
  while not unsettled.is_empty() {
    before = unsettled.map(line => (line, anchors[line].x))

    // These go as far right as they can for now, which leaves the next line the most spacing.
    for line in unsettled.filter(line => @can_go_higher(anchors, line)) {
      if not @can_go_higher(anchors, line) { continue }  // The line on its left took the room.
      spots = @highest_spots(anchors, line)
      anchors[line].x = spots[spots.size - 1].last
      has_moved[line] = true
    }

    for line in reverse unsettled {
      if not has_moved[line] { continue }
      spots = @highest_spots(anchors, line)
      standard = @run.standards[anchors[line].standard]
      anchors[line].x = nearest(spots, standard, spots[0].first, spots[spots.size - 1].last)
    }

    unsettled.clear()
    for (line, x) in before {
      if anchors[line].x == x { continue }
      if line > 0 { unsettled.push(line - 1) }
      if line + 1 < anchors.size { unsettled.push(line + 1) }
    }

    unsettled.sort()
    unsettled.dedup()
  }
}

fn Front.top_tie_at(self, x: Int) -> Int { @top_ties[strip_index_at(@strips, x)] }

fn Front.can_go_higher(self, anchors: [Anchor], line: Size) -> Bool {
  @top_tie_at(@highest_spots(anchors, line)[0].first) > @top_tie_at(anchors[line].x)
}

// The spots in a line's leeway where its top tie is highest, from left to right.
fn Front.highest_spots(self, anchors: [Anchor], line: Size) -> List<Span> {
  leeway = @leeway(anchors, line)
  var spots = List<Span>(), highest = 0
  for i in strip_index_at(@strips, leeway.first)..@strips.size {
    span = @strips[i].span
    if span.first > leeway.last { break }
    if @top_ties[i] < highest { continue }
    if @top_ties[i] > highest { spots.clear() }
    highest = @top_ties[i]
    spots.push(Span { first: max(span.first, leeway.first), last: min(span.last, leeway.last) })
  }

  spots
}

// Where a line is within reach, between its neighbors, and within the spacing of both. The end of
// the run stands in for a neighbor that's missing.
fn Front.leeway(self, anchors: [Anchor], line: Size) -> Span {
  standard = @run.standards[anchors[line].standard]
  left = if line > 0 { anchors[line - 1].x } else { @run.standards[0] }
  right = if line + 1 < anchors.size {
    anchors[line + 1].x
  } else {
    @run.standards[@run.bay_count()]
  }

  Span {
    first: max(standard - @rules.reach, max(left + 1, right - @rules.across)),
    last: min(standard + @rules.reach, min(right - 1, left + @rules.across)),
  }
}
