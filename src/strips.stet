// The wall, cut into upright strips at the sides of its openings. A tie can go at the same heights
// anywhere across one strip, so the search only has to follow each strip, and not each millimeter.
import ./bays { Span }
import ./job { Job }
import ./layout { Position }

pub type Strip {
  pub readonly span: Span,
  highest_tie: Int,
  blocked: List<Span>,  // the heights that are in an opening, or within its clearance
}

// From left to right. They leave out the clearance at the wall's ends.
pub fn cut_into_strips(job: Job) -> List<Strip> {
  clearance = job.ties.clearance
  end = job.wall.length - clearance + 1
  keep_outs = job.openings.map(opening => {
    across = widened(opening.left, opening.width, job)
    (across, widened(opening.bottom, opening.height, job))
  })

  var cuts: List<Int> = [clearance, end]
  for (across, _) in keep_outs { cuts.extend([across.first, across.last + 1]) }
  cuts.retain(x => clearance <= x <= end)
  cuts.sort()
  cuts.dedup()

  var strips = List<Strip>()
  for i in 1..cuts.size {
    span = Span { first: cuts[i - 1], last: cuts[i] - 1 }
    blocked = keep_outs.filter(((across, _)) => across.has(span.first)).map(((_, up)) => up)
    strips.push(Strip { span, highest_tie: job.wall.height - clearance, blocked })
  }

  strips
}

// The strip that has x, or else the first one to its right.
pub fn strip_index_at(strips: [Strip], x: Int) -> Int {
  strips.partition_point(strip => strip.span.last < x)
}

// What's nearer than the clearance to an opening's extent. A tie may be exactly that far away.
fn widened(start: Int, size: Int, job: Job) -> Span {
  Span { first: start - job.ties.clearance + 1, last: start + size + job.ties.clearance - 1 }
}

pub fn Strip.takes_tie_at(self, height: Int) -> Bool {
  0 < height <= @highest_tie and not @blocked.any(span => span.has(height))
}

// Ties the highest level that can be tied, and skips those below it that the spacing doesn't need.
pub fn Strip.tie_heights(self, levels: [Position], spacing: Int) -> List<Position> {
  usable = levels.filter(level => @takes_tie_at(level))
  var heights = List<Position>()
  for i, level in usable {
    is_needed = i == usable.size - 1 or usable[i + 1] - (heights.last() else 0) > spacing
    if is_needed { heights.push(level) }
  }

  heights
}
