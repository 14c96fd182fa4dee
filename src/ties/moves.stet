// Moves lines of ties along the wall, within their reach, so that they hold the highest lifts that
// they can, from as near their standards as they can. No line is added, and one is only dropped
// next to a bearer, which is a pair that a beam rests on.
import ../job { TieRules }
import ../layout { Position }
import ../runs { Anchor, Run }
import ../spans { Span, nearest }
import ../strips { Strip, no_line, strip_index_at }

// The scaffold's settled bays, and how high its settled lifts can be tied along the wall.
pub data Frame {
  run: Run,
  rules: TieRules,
  strips: [Strip],
  top_ties: [Int],  // for each strip, its line's highest tie, or `no_line`
}

// Raises and settles the lines, and does so again whenever one has given way to a bearer's. This
// ends because each round drops a line, or else leaves a bearer's higher or nearer.
pub fn Frame.move_lines(self, edit anchors: List<Anchor>) {
  loop {
    @raise_lines(edit anchors)
    @settle_lines(edit anchors)
    if not @favor_bearers(edit anchors) and not @untie_hung_pairs(edit anchors) { return }
  }
}

// Offers each other line's spot to the bearers next to it. Returns whether any took one.
fn Frame.favor_bearers(self, edit anchors: List<Anchor>) -> Bool {
  var has_changed = false
  for rival in reverse 0..anchors.size {
    if @run.is_bearer(anchors[rival].standard) { continue }
    if @take_spot(edit anchors, rival - 1, rival) or @take_spot(edit anchors, rival + 1, rival) {
      has_changed = true
    }
  }

  has_changed
}

// If `line` is a bearer's, and would be higher or else nearer at its neighbor's spot, it takes it.
// Then the spacing has no need of that neighbor, but an outer line stays, and has to step aside.
fn Frame.take_spot(self, edit anchors: List<Anchor>, line: Int, rival: Size) -> Bool {
  if not 0 <= line < anchors.size or not @run.is_bearer(anchors[line].standard) { return false }

  (own, spot) = (anchors[line].x, anchors[rival].x)
  standard = @run.standards[anchors[line].standard]
  far_side = @line_or_end(anchors, line + line - rival)
  is_allowed = (spot - standard).abs() <= @rules.reach and (spot - far_side).abs() <= @rules.across
  rise = @top_tie_at(spot) - @top_tie_at(own)
  is_better = rise > 0 or (rise == 0 and (spot - standard).abs() < (own - standard).abs())
  if not is_allowed or not is_better { return false }

  anchors[line].x = spot
  if 0 < rival < anchors.size - 1 {
    anchors.remove_range(rival, rival + 1)
    return true
  }

  // Height comes before nearness, so it isn't lowered just to bring the bearer's line nearer.
  if @highest_spots(anchors, rival).first() is some(aside)
      and (rise > 0 or @top_tie_at(aside.first) >= @top_tie_at(spot)) {
    anchors[rival].x = @best_spot(anchors, rival)
    return true
  }

  anchors[line].x = own
  false
}

// Drops a hung pair's line if its bearers' lines meet the spacing. Returns whether it dropped any.
fn Frame.untie_hung_pairs(self, edit anchors: List<Anchor>) -> Bool {
  count = anchors.size
  for line in reverse 1..count - 1 {
    is_spare = anchors[line + 1].x - anchors[line - 1].x <= @rules.across
    if is_spare and @run.hung.has(anchors[line].standard) { anchors.remove_range(line, line + 1) }
  }

  anchors.size < count
}

// Afterward no line could be tied higher by moving it alone. A line only moves if that ties it
// higher, and then ends up at the spot nearest to its standard of those that are as high.
pub fn Frame.raise_lines(self, edit anchors: [Anchor]) {
  var has_moved = List.filled(anchors.size, false)
  var unsettled: List<Size> = List.filled_by(anchors.size, line => line)

  // One line's move can make room for its neighbors, so they're tried again. This ends because each
  // round ties some line higher, or else only brings lines to spots that they prefer.
  while not unsettled.is_empty() {
    before = unsettled.map(line => (line, anchors[line].x))

    // These go as far right as they can for now, which leaves the next line the most spacing.
    for line in unsettled.filter(line => @can_go_higher(anchors, line)) {
      if not @can_go_higher(anchors, line) { continue }  // The line on its left took the room.
      spots = @highest_spots(anchors, line)
      anchors[line].x = spots[spots.size - 1].last
      has_moved[line] = true
    }

    for line in reverse unsettled {
      if has_moved[line] { anchors[line].x = @best_spot(anchors, line) }
    }

    unsettled.clear()
    for (line, x) in before {
      if anchors[line].x == x { continue }
      if line > 0 { unsettled.push(line - 1) }
      if line + 1 < anchors.size { unsettled.push(line + 1) }
    }

    unsettled.sort()
    unsettled.dedup()
  }
}

// Afterward each line holds its nearest pair, and is at its best spot. This comes after
// `raise_lines`, so that coming nearer doesn't take room that a neighbor needs to go higher.
pub fn Frame.settle_lines(self, edit anchors: [Anchor]) {
  var unsettled: List<Size> = List.filled_by(anchors.size, line => line)

  // This ends because each change leaves a line higher, or else nearer its standard, or else as
  // near and further right.
  while unsettled.pop() is some(line) {
    before = anchors[line]
    anchors[line].standard = @nearest_pair(anchors, line)
    anchors[line].x = @best_spot(anchors, line)
    if anchors[line] == before { continue }

    if line > 0 { unsettled.push(line - 1) }
    if line + 1 < anchors.size { unsettled.push(line + 1) }
    unsettled.push(line)  // Another pair may be the nearest now.
  }
}

// Of the pairs between those of its neighbors, the nearest to a line. It keeps its own if that's as
// near, and a bearer's line and the outer two always do.
fn Frame.nearest_pair(self, anchors: [Anchor], line: Size) -> Size {
  Anchor { standard: own, x } = anchors[line]
  if line == 0 or line == anchors.size - 1 or @run.is_bearer(own) { return own }

  first = anchors[line - 1].standard + 1
  last = anchors[line + 1].standard - 1
  next = @run.standards.partition_point(standard => standard < x)
  pairs = [own, (next - 1).clamp(first, last), next.clamp(first, last)]
  pairs.min_by(pair => (@run.standards[pair] - x).abs()) else panic("there are three")
}

// Of a line's highest spots, the nearest to its standard, and of two such, the right-hand one.
fn Frame.best_spot(self, anchors: [Anchor], line: Size) -> Position {
  spots = @highest_spots(anchors, line)
  standard = @run.standards[anchors[line].standard]
  nearest(spots, standard, spots[0].first, spots[spots.size - 1].last)
}

fn Frame.top_tie_at(self, x: Int) -> Int { @top_ties[strip_index_at(@strips, x)] }

fn Frame.can_go_higher(self, anchors: [Anchor], line: Size) -> Bool {
  @top_tie_at(@highest_spots(anchors, line)[0].first) > @top_tie_at(anchors[line].x)
}

// The spots in a line's leeway where its top tie is highest, from left to right.
fn Frame.highest_spots(self, anchors: [Anchor], line: Size) -> List<Span> {
  leeway = @leeway(anchors, line)
  var spots = List<Span>(), highest = no_line
  for i in strip_index_at(@strips, leeway.first)..@strips.size {
    span = @strips[i].span
    if max(span.first, leeway.first) > leeway.last { break }
    if @top_ties[i] == no_line or @top_ties[i] < highest { continue }
    if @top_ties[i] > highest { spots.clear() }
    highest = @top_ties[i]
    spots.push(Span { first: max(span.first, leeway.first), last: min(span.last, leeway.last) })
  }

  spots
}

// Where a line is within reach, between its neighbors, and within the spacing of both.
fn Frame.leeway(self, anchors: [Anchor], line: Size) -> Span {
  standard = @run.standards[anchors[line].standard]
  left = @line_or_end(anchors, line - 1)
  right = @line_or_end(anchors, line + 1)
  Span {
    first: max(standard - @rules.reach, max(left + 1, right - @rules.across)),
    last: min(standard + @rules.reach, min(right - 1, left + @rules.across)),
  }
}

// The ends of the run stand in for the lines before the first and after the last.
fn Frame.line_or_end(self, anchors: [Anchor], line: Int) -> Position {
  if line < 0 { return @run.standards[0] }
  anchors.get(line)?.x else @run.standards[@run.bay_count()]
}
