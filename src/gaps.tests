fn gaps_among(pairs: [(i16, i16)]) -> List<(Int, Int)> {
  spans = pairs.map(((start, end)) => Span { start, end })
  find_gaps(spans).map(gap => (Int(gap.start), Int(gap.end)))
}

test "gaps are found from left to right, whatever order the spans are in" {
  expect gaps_among([(50, 60), (0, 10), (20, 30)]) == [(10, 20), (30, 50)]
}

test "a long span closes the gaps between the short ones beside it" {
  expect gaps_among([(0, 40), (5, 10), (20, 30), (45, 50)]) == [(40, 45)]
}

test "spans that touch have a gap of no width, and spans that overlap have none" {
  expect gaps_among([(0, 10), (10, 20), (19, 30)]) == [(10, 10)]
}

test "a gap needs a span on each side" {
  expect gaps_among([]).is_empty() and gaps_among([(0, 10)]).is_empty()
}
