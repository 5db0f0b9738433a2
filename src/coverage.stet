// Measures how much of a span is covered by others, which may overlap each other.
import ./geometry { Span }

pub spec fn is_covered(pieces: [Span], at: Int) -> Bool {
  any piece in pieces { piece.start <= at < piece.end }
}

spec fn covered_count(pieces: [Span], start: Int, end: Int) -> Int {
  range_list(start, end).count(at => is_covered(pieces, at))
}

pub fn covered_length(pieces: [Span], reach: Span) -> Int {
  proved require every piece in pieces { reach.start <= piece.start and piece.end <= reach.end }
  claim result == range_list(reach.start, reach.end).count(at => is_covered(pieces, at))

  sorted = pieces.sorted_by(piece => piece.start)
  var total = 0, counted_to = reach.start
  for index, piece in sorted {
    invariant every i in 0..index { sorted[i].end <= counted_to }
    invariant total == covered_count(sorted, reach.start, counted_to)

    if piece.end <= counted_to { continue }
    from = max(piece.start, counted_to)
    proof count_stretch(sorted, reach.start, counted_to, from, is_full: false)
    proof count_stretch(sorted, reach.start, from, piece.end, is_full: true)
    total += piece.end - from
    counted_to = piece.end
  }

  proof count_stretch(sorted, reach.start, counted_to, reach.end, is_full: false)
  proof count_same(
    range_list(reach.start, reach.end),
    at => is_covered(sorted, at),
    at => is_covered(pieces, at),
  )
  total
}

// A stretch that's all covered adds its length to the count, and one that's all bare adds nothing.
proof fn count_stretch(pieces: [Span], start: Int, from: Int, to: Int, is_full: Bool) {
  require start <= from <= to
  require every at in from..to { is_covered(pieces, at) == is_full }
  claim covered_count(pieces, start, to)
    == covered_count(pieces, start, from) + if is_full { to - from } else { 0 }
  decreases to - from

  if from < to { count_stretch(pieces, start, from, to - 1, is_full) }
}
