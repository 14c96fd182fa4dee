// The wall, cut into upright strips at the sides of its openings. A tie can go at the same heights
// anywhere across one strip, so the search only has to follow each strip, and not each millimeter.
import ./climb { climb_to, latest_tie }
import ./job { Job }
import ./layout { Position, TieLine }
import ./rules { is_stock_stack, takes_tie, ties_stack }
import ./spans { Span, are_in_order }

// In place of the height of a strip's tie, where the strip can't carry a line of ties to the top.
pub const no_line = -1

pub type Strip {
  pub readonly span: Span,
  highest_tie: Int,
  blocked: List<Span>,  // the heights that are in an opening, or within its clearance
}

// The strips are in order, have every spot that a tie may, and agree with the rules about each.
pub spec fn are_strips_of(job: Job, strips: [Strip]) -> Bool {
  are_in_order(strips.map(strip => strip.span))
    and (every x in job.ties.clearance..=job.wall.length - job.ties.clearance {
      any strip in strips { strip.span.has(x) }
    })
    and every strip in strips { strip.is_true_to(job) }
}

pub spec fn Strip.is_true_to(self, job: Job) -> Bool {
  every x in @span.first..=@span.last {
    every y: Int { @takes_tie_at(y) == takes_tie(job, x, y) }
  }
}

// Where one opening rules out ties.
type KeepOut { across: Span, up: Span }

// From left to right. They leave out the clearance at the wall's ends.
pub fn cut_into_strips(job: Job) -> List<Strip> {
  claim are_strips_of(job, result)

  clearance = job.ties.clearance
  keep_outs = job.openings.map(opening => KeepOut {
    across: widened(opening.left, opening.width, job),
    up: widened(opening.bottom, opening.height, job),
  })

  cuts = cuts_between(clearance, job.wall.length - clearance + 1, keep_outs)
  var strips = List<Strip>()
  for i in 1..cuts.size {
    invariant if cuts.size > 0 {
      every x in clearance..cuts[i - 1] {
        any strip in strips { strip.span.has(x) }
      }
    }

    span = Span { first: cuts[i - 1], last: cuts[i] - 1 }
    strip = Strip {
      span,
      highest_tie: job.wall.height - clearance,
      blocked: blocked_at(span.first, keep_outs),
    }

    prove strip.is_true_to(job)
    strips.push(strip)
  }

  strips
}

// Where each strip starts, and then `end`.
fn cuts_between(start: Int, end: Int, keep_outs: [KeepOut]) -> List<Int> {
  claim every j in 0..result.size {
    start <= result[j] <= end and every i in 0..j { result[i] < result[j] }
  }

  claim if start <= end {
    result.size > 0 and result[0] == start and result[result.size - 1] == end
  }

  claim every keep_out in keep_outs {
    if start <= keep_out.across.first <= end { result.has(keep_out.across.first) }
  }

  claim every keep_out in keep_outs {
    if start <= keep_out.across.last + 1 <= end { result.has(keep_out.across.last + 1) }
  }

  var cuts: List<Int> = [start, end]
  for at, keep_out in keep_outs {
    invariant every k in 0..at {
      cuts.has(keep_outs[k].across.first) and cuts.has(keep_outs[k].across.last + 1)
    }

    cuts.extend([keep_out.across.first, keep_out.across.last + 1])
  }

  cuts.retain(x => start <= x <= end)
  cuts.sort()
  cuts.dedup()
  prove if start <= end { cuts.has(start) and cuts.has(end) }
  cuts
}

fn blocked_at(x: Int, keep_outs: [KeepOut]) -> List<Span> {
  claim every keep_out in keep_outs {
    if keep_out.across.has(x) { result.has(keep_out.up) }
  }

  claim every up in result {
    any keep_out in keep_outs { keep_out.across.has(x) and keep_out.up == up }
  }

  keep_outs.filter(keep_out => keep_out.across.has(x)).map(keep_out => keep_out.up)
}

// The strip that has x, or else the first one to its right.
pub fn strip_index_at(strips: [Strip], x: Int) -> Int {
  strips.partition_point(strip => strip.span.last < x)
}

// What's nearer than the clearance to an opening's extent. A tie may be exactly that far away.
fn widened(start: Int, size: Int, job: Job) -> Span {
  Span { first: start - job.ties.clearance + 1, last: start + size + job.ties.clearance - 1 }
}

pub fn Strip.takes_tie_at(self, height: Int) -> Bool {
  0 < height <= @highest_tie and not @blocked.any(span => span.has(height))
}

// The highest tie that a line in this strip can have, or `no_line`.
pub fn Strip.top_tie(self, job: Job, levels: [Position]) -> Int {
  proved require @is_true_to(job)
  claim every line: TieLine {
    if is_stock_stack(job, levels) and ties_stack(job, levels, line) and @span.has(line.x) {
      every y in line.heights { y <= result }
    }
  }

  var latest = 0
  for k in 1..levels.size {
    invariant every line: TieLine {
      if is_stock_stack(job, levels) and ties_stack(job, levels, line) and @span.has(line.x) {
        latest_tie(line.heights, levels[k - 1]) <= latest
      }
    }

    prove every line: TieLine {
      if is_stock_stack(job, levels) and ties_stack(job, levels, line) and @span.has(line.x) {
        levels[k] - latest <= job.ties.up
          and (@takes_tie_at(levels[k]) or latest_tie(line.heights, levels[k]) <= latest)
      }
    } by {
      climb_to(job, levels, line, k)
    }

    if levels[k] - latest > job.ties.up { return no_line }
    if @takes_tie_at(levels[k]) { latest = levels[k] }
  }

  if latest > 0 { latest } else { no_line }
}

// Ties the highest level that can be tied, and skips those below it that the spacing doesn't need.
pub fn Strip.tie_heights(self, levels: [Position], spacing: Int) -> List<Position> {
  usable = levels.filter(level => @takes_tie_at(level))
  var heights = List<Position>()
  for i, level in usable {
    is_needed = i == usable.size - 1 or usable[i + 1] - (heights.last() else 0) > spacing
    if is_needed { heights.push(level) }
  }

  heights
}
