// The checks that no line of ties could be moved by itself to tie a higher lift, or to tie as high
// from nearer its standards. They share only the strips with the code that moves lines, and those
// are proved to agree with the rules.
import ../job { Job }
import ../layout { Layout, Position, TieLine }
import ../rules {
  could_replace, has_highest_ties, has_nearest_ties, is_highest, is_nearest, is_stock_stack,
  ties_stack,
}
import ../spans { Span }
import ../strips { Strip, are_strips_of, strip_index_at }

pub fn ties_highest_lifts(layout: Layout, job: Job, strips: [Strip]) -> Bool {
  proved require are_strips_of(job, strips)
  claim if result { has_highest_ties(layout, job) }

  for index in 0..layout.tie_lines.size {
    if not line_is_highest(layout, job, strips, index) { return false }
  }

  true
}

fn line_is_highest(layout: Layout, job: Job, strips: [Strip], index: Size) -> Bool {
  require index < layout.tie_lines.size
  proved require are_strips_of(job, strips)
  claim if result { is_highest(layout, job, index) }

  top = layout.tie_lines[index].heights.last() else return false
  not can_tie_above(job, layout.levels, strips, room_for(layout, job, index), top)
}

pub fn ties_nearest_spots(layout: Layout, job: Job, strips: [Strip]) -> Bool {
  proved require are_strips_of(job, strips)
  claim if result { has_nearest_ties(layout, job) }

  for index in 0..layout.tie_lines.size {
    if not line_is_nearest(layout, job, strips, index) { return false }
  }

  true
}

fn line_is_nearest(layout: Layout, job: Job, strips: [Strip], index: Size) -> Bool {
  require index < layout.tie_lines.size
  proved require are_strips_of(job, strips)
  claim if result { is_nearest(layout, job, index) }

  line = layout.tie_lines[index]
  top = line.heights.last() else return false
  standard = layout.standards[line.standard]
  offset = (line.x - standard).abs()
  room = room_for(layout, job, index)
  nearer = Span {
    first: max(room.first, standard - offset + 1),
    last: min(room.last, standard + offset - 1),
  }

  not can_tie_above(job, layout.levels, strips, nearer, top - 1)
}

// Whether a line at any of these spots could have a tie above this height.
pub fn can_tie_above(
  job: Job,
  levels: [Position],
  strips: [Strip],
  spots: Span,
  height: Int,
) -> Bool {
  proved require are_strips_of(job, strips)
  claim every line: TieLine {
    if is_stock_stack(job, levels) and ties_stack(job, levels, line) and spots.has(line.x) {
      result or every y in line.heights { y <= height }
    }
  }

  for at in strip_index_at(strips, spots.first)..strips.size {
    invariant every line: TieLine {
      if is_stock_stack(job, levels) and ties_stack(job, levels, line) and spots.has(line.x) {
        (every y in line.heights { y <= height })
          or any i in at..strips.size { strips[i].span.has(line.x) }
      }
    }

    if max(strips[at].span.first, spots.first) > spots.last { break }
    if strips[at].top_tie(job, levels) > height { return true }
  }

  false
}

// Where a line is within reach, and in order and within the spacing of what's on each side of it.
fn room_for(layout: Layout, job: Job, index: Size) -> Span {
  require index < layout.tie_lines.size
  claim every moved: TieLine {
    if could_replace(layout, job, index, moved) { result.has(moved.x) }
  }

  lines = layout.tie_lines
  standard = layout.standards[lines[index].standard]
  before = if index == 0 { layout.left() } else { lines[index - 1].x }
  after = if index == lines.size - 1 { layout.right() } else { lines[index + 1].x }
  Span {
    first: max(max(before + 1, after - job.ties.across), standard - job.ties.reach),
    last: min(min(after - 1, before + job.ties.across), standard + job.ties.reach),
  }
}
