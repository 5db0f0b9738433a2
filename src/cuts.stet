// Measures and scores the ways to cut a set of words in two.
import ./coverage { covered_length, is_covered }
import ./gaps { find_gaps, is_gap }
import ./geometry { Coordinate, Direction, Rect, Span }
import ./page { Word, bounds, has_lettered_word, median_height }
import ./scoring { is_ruled_at, ruled_count, ruled_share, score_of }

// A printed line that runs the whole length of a gap counts as much as this many word heights.
const rule_weight = 2

pub type Kind =
  | real_gap(score: Int)  // no word is in it
  | blocked_gutter        // it has words in it, so it has no score and is never ranked

// A cut runs down the middle of `gap`. `ruled_percent` is how much of it has a printed line.
pub data Cut { direction: Direction, gap: Span, ruled_percent: Int, kind: Kind }

// `reach` is how far the words run beside the gap, and `median` is their median word height.
pub fn Cut.measured(
  direction: Direction,
  gap: Span,
  reach: Span,
  median: Int,
  rules: [Rect],
) -> Cut {
  ruled = ruled_length(rules, direction, gap, reach)
  rule_bonus = rule_weight * median * ruled / reach.length()
  Cut {
    direction,
    gap,
    ruled_percent: 100 * ruled / reach.length(),
    kind: :real_gap(gap.length() + rule_bonus),
  }
}

pub fn Cut.position(self) -> Coordinate { @gap.middle() }

pub fn Cut.is_blocked_gutter(self) -> Bool { @kind is :blocked_gutter }

pub fn Cut.score(self) -> Int {
  require not @is_blocked_gutter()

  :real_gap(score) = @kind else panic("a blocked gutter has no score")
  score
}

// Whether the word goes to the side that's read first. It does if the exact middle of its box is to
// the left of the cut, above it or on it.
pub fn Cut.puts_first(self, word: Word) -> Bool {
  Span { start, end } = word.box.across(@direction)
  start + end <= 2 * @position()
}

// Whether the word's box reaches to both sides of the cut.
pub fn Cut.is_crossed_by(self, word: Word) -> Bool {
  Span { start, end } = word.box.across(@direction)
  start < @position() < end
}

// Takes the words of the cut's own region, and returns those that cross it, from the top down.
pub fn Cut.words_in_way(self, words: [Word]) -> List<Word> {
  claim if @is_blocked_gutter() or is_gap_between(words, @direction, @gap) {
    is_permutation(result, words.filter(word => {
      word.box.across(@direction).start < @position() < word.box.across(@direction).end
    }))
  }

  if not @is_blocked_gutter() { return [] }
  words
    .filter(word => @is_crossed_by(word))
    .sorted_by(word => { (word.box.y.start, word.box.x.start, word.text[..]) })
}

pub spec fn is_gap_between(words: [Word], direction: Direction, gap: Span) -> Bool {
  is_gap(words.map(word => word.box.across(direction)), gap)
}

// There's a cut for every gap between the words, and no other.
pub spec fn are_all_cuts(words: [Word], cuts: [Cut]) -> Bool {
  (every cut in cuts {
    not cut.is_blocked_gutter() and is_gap_between(words, cut.direction, cut.gap)
  })
    and (every direction: Direction, gap: Span {
      if is_gap_between(words, direction, gap) {
        any cut in cuts { cut.direction == direction and cut.gap == gap }
      }
    })
}

// Each cut has the score and the ruled share that the words and the printed lines give its gap.
pub spec fn are_measured(words: [Word], rules: [Rect], cuts: [Cut]) -> Bool {
  every cut in cuts {
    cut.score() == score_of(words, rules, cut.direction, cut.gap)
      and cut.ruled_percent == ruled_share(100, words, rules, cut.direction, cut.gap)
  }
}

pub spec fn is_ranked(cuts: [Cut]) -> Bool {
  every i in 0..cuts.size, j in i..cuts.size { cuts[i].score() >= cuts[j].score() }
}

// Returns every cut, best first. In a tie, columns come before rows, and then the cut that's nearer
// the middle, which keeps the tree shallow for an evenly spaced list.
pub fn candidates(words: [Word], rules: [Rect], median: Int) -> List<Cut> {
  require not words.is_empty()
  proved require median == median_height(words)
  claim are_all_cuts(words, result) and is_ranked(result)
  claim are_measured(words, rules, result)

  box = bounds(words)
  cuts =
    cuts_running(:vertical, words, rules, median) + cuts_running(:horizontal, words, rules, median)
  cuts.sorted_by(cut => {
    off_center = (cut.position() - box.across(cut.direction).middle()).abs()
    (-cut.score(), Int(cut.direction), off_center)
  })
}

// The candidates that the program would cut by itself, best first. A gap that scores less than the
// median word height is likely to be the space between two words or two lines. Marks alone give no
// such measure, since even the spaces in `- - -` beat their height.
pub fn clear_cuts(words: [Word], ranked: [Cut], median: Int) -> [Cut] {
  if not has_lettered_word(words) { return [] }
  ranked[..ranked.find_where(cut => cut.score() < median) else ranked.size]
}

fn cuts_running(direction: Direction, words: [Word], rules: [Rect], median: Int) -> List<Cut> {
  require not words.is_empty()
  proved require median == median_height(words)
  claim are_measured(words, rules, result)
  claim every cut in result {
    cut.direction == direction
      and not cut.is_blocked_gutter()
      and is_gap_between(words, direction, cut.gap)
  }

  claim every gap: Span {
    if is_gap_between(words, direction, gap) {
      any cut in result { cut.gap == gap }
    }
  }

  reach = bounds(words).along(direction)
  prove words.map(word => word.box.along(direction).start).min() == reach.start
  prove words.map(word => word.box.along(direction).end).max() == reach.end
  find_gaps(words.map(word => word.box.across(direction)))
    .map(gap => { Cut.measured(direction, gap, reach, median, rules) })
}

// How much of `reach` has a printed line in the gap. A scan often breaks one line into pieces, and
// a double line counts once.
fn ruled_length(rules: [Rect], direction: Direction, gap: Span, reach: Span) -> Int {
  claim result == ruled_count(rules, direction, gap, reach.start, reach.end)

  pieces = rules.filter_map(rule => {
    (along, across) = (rule.along(direction), rule.across(direction))
    if along.length() <= across.length() or not gap.has(across.middle()) { return none }
    along.overlap(reach)
  })

  proof count_same(
    range_list(reach.start, reach.end),
    at => is_covered(pieces, at),
    at => is_ruled_at(rules, direction, gap, at),
  )
  covered_length(pieces, reach)
}
