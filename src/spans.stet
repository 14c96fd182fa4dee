// Pieces of wall, and how to look up a spot in a list of them that runs from left to right.
import ./job { max_millimeters }
import ./layout { Position }

// A piece of wall that includes both of its ends.
pub data Span { first: Int, last: Int }

pub fn Span.has(self, position: Int) -> Bool { @first <= position <= @last }

// From left to right along a wall, with none empty and no overlaps.
pub spec fn are_in_order(spans: [Span]) -> Bool {
  every j in 0..spans.size {
    0 < spans[j].first <= spans[j].last <= max_millimeters
      and every i in 0..j { spans[i].last < spans[j].first }
  }
}

pub spec fn covers(spans: [Span], x: Int) -> Bool {
  any span in spans { span.has(x) }
}

// The last spot in the spans that's no further right than `limit`.
pub fn last_up_to(spans: [Span], limit: Int) -> Position? {
  claim if are_in_order(spans) {
    every span in spans {
      if span.first <= limit { result is some(x) and min(span.last, limit) <= x }
    }
  }

  span = try spans.get(spans.partition_point(span => span.first <= limit) - 1)
  min(span.last, limit)
}

// The first spot in the spans that's no further left than `limit`.
pub fn first_from(spans: [Span], limit: Int) -> Position? {
  claim if are_in_order(spans) {
    every span in spans {
      if span.last >= limit { result is some(x) and x <= max(span.first, limit) }
    }
  }

  span = try spans.get(spans.partition_point(span => span.last < limit))
  max(span.first, limit)
}

// The spot from `low` to `high` that's nearest to `x`, and of two such, the right-hand one. `high`
// has to be in one of the spans.
pub fn nearest(spans: [Span], x: Position, low: Int, high: Position) -> Position {
  ideal = x.clamp(low, high)
  right = first_from(spans, ideal) else panic("`high` is in a span")
  left = last_up_to(spans, ideal) else return right
  if left >= low and ideal - left < right - ideal { left } else { right }
}
