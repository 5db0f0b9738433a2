// Finds the white space between boxes, along one axis.
import ./geometry { Span }

// A gap runs from the end of one span to the start of another, and no span reaches into it. Two
// spans that touch have a gap of no width.
pub spec fn is_gap(spans: [Span], gap: Span) -> Bool {
  (any span in spans { span.end == gap.start })
    and (any span in spans { span.start == gap.end })
    and (every span in spans { span.end <= gap.start or gap.end <= span.start })
}

pub fn find_gaps(spans: [Span]) -> List<Span> {
  require spans.all(span => span.start < span.end)
  claim every gap in result { is_gap(spans, gap) }
  claim every gap: Span {
    if is_gap(spans, gap) { result.has(gap) }
  }

  sorted = spans.sorted_by(span => span.start)
  var gaps = List<Span>()
  first = sorted.first() else return gaps
  var reach = first.end
  for at in 1..sorted.size {
    invariant any i in 0..at { sorted[i].end == reach }
    invariant every i in 0..at { sorted[i].end <= reach }
    invariant every gap: Span {
      if is_gap(spans, gap) and gap.end <= sorted[at - 1].start { gaps.has(gap) }
    }

    span = sorted[at]
    if reach <= span.start { gaps.push(Span { start: reach, end: span.start }) }
    reach = max(reach, span.end)
  }

  gaps
}
