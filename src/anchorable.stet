// Where along the wall a line of ties can go, as the spans that the search for bays takes.
import ./job { Job }
import ./layout { Layout, Position, TieLine }
import ./rules { is_stock_stack, keeps_rules, ties_stack }
import ./runs { is_anchorable }
import ./spans { Span, are_in_order }
import ./strips { Strip, are_strips_of, no_line }

// The spans include each strip that can have a line.
pub spec fn joins(strips: [Strip], latest_ties: [Int], spans: [Span]) -> Bool {
  are_in_order(spans) and every i in 0..strips.size {
    i < latest_ties.size and (latest_ties[i] == no_line or includes(spans, strips[i].span))
  }
}

spec fn includes(spans: [Span], inner: Span) -> Bool {
  any span in spans { span.first <= inner.first and inner.last <= span.last }
}

// The strips that can have a line, with neighbors joined.
pub fn anchorable_spans(strips: [Strip], latest_ties: [Int]) -> List<Span> {
  claim if are_in_order(strips.map(strip => strip.span)) { joins(strips, latest_ties, result) }

  var spans = List<Span>()
  for i, strip in strips {
    invariant if are_in_order(strips.map(each => each.span)) {
      are_in_order(spans)
        and (spans.size == 0 or (i > 0 and spans[spans.size - 1].last <= strips[i - 1].span.last))
    }

    if latest_ties[i] == no_line { continue }
    if i > 0 and latest_ties[i - 1] != no_line {
      spans[spans.size - 1].last = strip.span.last
    } else {
      spans.push(strip.span)
    }
  }

  spans
}

// Where a line of ties can go on these lifts. It's worked out from the levels, and not taken from
// the stack, so that it's proved to leave out no spot.
pub fn spans_for_lines(job: Job, strips: [Strip], levels: [Position]) -> List<Span> {
  proved require are_strips_of(job, strips)
  claim are_in_order(result)
  claim every layout: Layout {
    if keeps_rules(layout, job) and layout.levels == levels { is_anchorable(job, result, layout) }
  }

  var top_ties = List<Int>()
  for done, strip in strips {
    invariant top_ties.size == done and every line: TieLine {
      every i in 0..done {
        if is_stock_stack(job, levels)
            and ties_stack(job, levels, line)
            and strips[i].span.has(line.x) {
          top_ties[i] != no_line
        }
      }
    }

    top_ties.push(strip.top_tie(job, levels))
  }

  anchorable_spans(strips, top_ties)
}
