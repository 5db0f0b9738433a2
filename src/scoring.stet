// What a gap scores, as README.md words it. Only claims use this, and it shares no sums or weights
// with cuts.stet, so that a slip there can't change both.
import ./geometry { Direction, Rect, Span }
import ./page { Word, median_height }

// The gap's width, plus its share of twice the median word height.
pub spec fn score_of(words: [Word], rules: [Rect], direction: Direction, gap: Span) -> Int {
  gap.end - gap.start + ruled_share(2 * median_height(words), words, rules, direction, gap)
}

// The gap runs beside the words, from the first to the last. It earns the part of `whole` that has
// a printed line, rounded down.
pub spec fn ruled_share(
  whole: Int,
  words: [Word],
  rules: [Rect],
  direction: Direction,
  gap: Span,
) -> Int {
  start = words.map(word => word.box.along(direction).start).min() else 0
  end = words.map(word => word.box.along(direction).end).max() else 0
  if end <= start { return 0 }
  whole * ruled_count(rules, direction, gap, start, end) / (end - start)
}

pub spec fn ruled_count(
  rules: [Rect],
  direction: Direction,
  gap: Span,
  start: Int,
  end: Int,
) -> Int {
  range_list(start, end).count(at => is_ruled_at(rules, direction, gap, at))
}

// Whether a printed line passes this place, running the same way as the gap and with its middle,
// rounded down, in it.
pub spec fn is_ruled_at(rules: [Rect], direction: Direction, gap: Span, at: Int) -> Bool {
  any rule in rules {
    (along, across) = (rule.along(direction), rule.across(direction))
    along.start <= at < along.end
      and along.end - along.start > across.end - across.start
      and 2 * gap.start <= across.start + across.end <= 2 * gap.end + 1
  }
}
