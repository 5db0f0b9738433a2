import ./fixtures { Speckled, columns_with, speck }
import ./page { Page, median_word_height }

fn gutters_of(page: Page) -> List<Cut> {
  Page { words, rules } = page
  median = median_word_height(words)
  blocked_gutters(words, rules, cuts.candidates(words, rules, median), median)
}

// The position, width and ruled share of each blocked gutter.
fn measurements(page: Page) -> List<(Int, Int, Int)> {
  gutters_of(page).map(cut => (Int(cut.position()), cut.gap.length(), cut.ruled_percent))
}

test "a speck blocks a gutter" {
  expect measurements(fixtures.tall_columns()).is_empty()
  expect measurements(columns_with(speck)) == [(605, 30, 0)]
}

test "words may cover a tenth of the height, and no more" {
  expect measurements(columns_with(fixtures.crosses(19))) == [(605, 30, 0)]
  expect measurements(columns_with(fixtures.crosses(20))).is_empty()
  expect measurements(columns_with(fixtures.crosses(20) + "word 0 3990 9 4000 .")) == [(605, 30, 0)]
}

test "a printed line counts, unless it makes a real gap in the strip clear" {
  line = "line 605 0 605 3995\n"
  expect measurements(columns_with(line + "word 600 1003 610 1013 ~")) == [(605, 30, 100)]
  expect measurements(columns_with(line + "word 612 1003 618 1013 ~")).is_empty()
}

test "columns that touch have a blocked gutter only along a printed line" {
  words = fixtures.tall_columns(gutter: 0).words + Page.parse(speck).words
  expect measurements(Page { words, rules: [] }).is_empty()
  expect measurements(Page { words, rules: [fixtures.rect(590, 0, 590, 3995)] }) == [(590, 0, 100)]
}

test "a speck in a margin makes no gutter" {
  expect measurements(columns_with("word -90 3 5 13 ~\nword 1200 3 1300 13 ~")).is_empty()
}

// The stretches of places that pass a test, with one on each side that doesn't. A place is given
// in half units, so that there's one on each edge and one between any two edges.
fn stretches(passes: fn(Int) -> Bool) -> List<Span> {
  failing = List.filled_by(400, at => at - 200).filter(place => not passes(place))
  var found = List<Span>()
  for at in 1..failing.size {
    (first, last) = (failing[at - 1] + 1, failing[at] - 1)
    if first <= last { found.push(Span { start: first / 2, end: last / 2 }) }
  }

  found
}

// How much of `whole` a strip earns by its printed lines.
fn plain_share(page: Page, strip: Span, whole: Int) -> Int {
  reach = bounds(page.words).y
  ruled = List.filled_by(reach.length(), at => reach.start + at).count(y => {
    page.rules.any(rule => strip.has(rule.x.start) and rule.y.start <= y < rule.y.end)
  })

  whole * ruled / reach.length()
}

fn would_be_clear(page: Page, strip: Span) -> Bool {
  median = page.words.map(word => word.box.y.length()).sorted()[page.words.size / 2]
  strip.length() + plain_share(page, strip, 2 * median) >= median
}

fn heights_over(page: Page, place: Int) -> Int {
  page.words.sum(word => {
    if 2 * word.box.x.start < place < 2 * word.box.x.end { word.box.y.length() } else { 0 }
  })
}

test "the blocked gutters are those that trying every place finds" (speckled: Speckled) {
  page = speckled.page()
  height = bounds(page.words).y.length()
  gaps = stretches(place => heights_over(page, place) == 0).filter(gap => would_be_clear(page, gap))
  expected = stretches(place => 10 * heights_over(page, place) <= height).filter(strip => {
    would_be_clear(page, strip)
      and not gaps.any(gap => strip.start <= gap.start and gap.end <= strip.end)
  })

  expect gutters_of(page).map(cut => (cut.gap, cut.ruled_percent))
    == expected.map(strip => (strip, plain_share(page, strip, 100)))
}
