// Finds the gutters that would be clear gaps, but for a few words.
import ./cuts { Cut }
import ./geometry { Coordinate, Rect, Span }
import ./page { Word, bounds }

// A place is nearly clear if boxes cover at most one part in this many of the region's height.
const parts_of_height = 10

// A blocked gutter is upright, and has a word on each side. The rest of its rule is only tested.
pub spec fn is_gutter_among(words: [Word], cut: Cut) -> Bool {
  cut.is_blocked_gutter() and cut.direction is :vertical and is_flanked(words, cut.gap)
}

spec fn is_flanked(words: [Word], strip: Span) -> Bool {
  (any word in words { word.box.x.end == strip.start })
    and (any word in words { word.box.x.start == strip.end })
}

// Returns them from left to right. `candidates` and `median` are those of these words.
pub fn blocked_gutters(words: [Word], rules: [Rect], candidates: [Cut], median: Int) -> List<Cut> {
  require not words.is_empty()
  claim every cut in result { is_gutter_among(words, cut) }

  // A gap is nearly clear all over, so it's within any strip that has its middle.
  real_gutters = candidates.filter(cut => cut.direction is :vertical and cut.score() >= median)
  middles = real_gutters.map(cut => cut.position()).sorted()
  reach = bounds(words).y
  nearly_clear_strips(words, reach.length()).filter_map(strip => {
    next = middles.get(middles.partition_point(middle => middle < strip.start))
    if next is some(middle) and strip.has(middle) { return none }

    as_gap = Cut.measured(:vertical, strip, reach, median, rules)
    if as_gap.score() >= median { Cut { ..as_gap, kind: :blocked_gutter } } else { none }
  })
}

// The left edge of a box adds its height to what's covered, and the right edge takes it away.
data Edge { x: Coordinate, change: Int }

spec fn is_edge_of(words: [Word], edge: Edge) -> Bool {
  any word in words {
    edge.x == if edge.change > 0 { word.box.x.start } else { word.box.x.end }
  }
}

// Leaves out the strips at the two margins, which have nothing beyond them.
fn nearly_clear_strips(words: [Word], height: Int) -> List<Span> {
  claim every strip in result { is_flanked(words, strip) }

  var edges = List<Edge>()
  for word in words {
    invariant every edge in edges { is_edge_of(words, edge) }

    edges.push(Edge { x: word.box.x.start, change: word.box.y.length() })
    edges.push(Edge { x: word.box.x.end, change: -word.box.y.length() })
  }

  // Right edges come first, so that boxes that touch have a strip of no width, as they have a gap.
  edges.sort_by_int(edge => 2 * edge.x + Int(edge.change > 0))

  limit = height / parts_of_height
  var strips = List<Span>(), covered = 0, start: Coordinate? = none
  for edge in edges {
    invariant if start is some(x) {
      any word in words { word.box.x.end == x }
    }

    before = covered
    covered += edge.change
    if covered <= limit < before { start = edge.x }
    if before <= limit < covered and start is some(x) {
      strips.push(Span { start: x, end: edge.x })
    }
  }

  strips
}
