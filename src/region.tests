import ./fixtures { Sketch, columns_with, drawn, lined_speck, part_at, speck, tall_columns_text }
import ./reading

// Writes a tree with | for a vertical cut and / for a horizontal one.
fn shape(region: Region) -> Text {
  split = region.split else return region.words.map(word => word.text).join(" ")
  mark = if split.cut.direction is :vertical { "|" } else { "/" }
  "({shape(split.first)} {mark} {shape(split.second)})"
}

fn shape_of(drawing: Str) -> Text { shape(Region.of_page(drawn(drawing))) }

test "a headline comes off, and then the columns part" {
  page = """
    HEADLINE

    aa   cc
    bb   dd
    """
  expect shape_of(page) == "(HEADLINE / (aa bb | cc dd))"
}

test "the spaces between words and between lines aren't cut" {
  expect shape_of("aa bb\ncc dd") == "aa bb cc dd"
}

test "a gap is clear once it scores the height of the type" {
  page = Page.parse("word 0 0 10 16 a\nword 25 0 35 16 b\nword 51 0 60 16 c")
  expect shape(Region.of_page(page)) == "(a b | c)"
}

test "words that overlap can't be parted" {
  page = Page.parse("word 0 0 10 10 a\nword 0 0 10 10 a\nword 5 5 20 20 b")
  expect Region.of_page(page).candidates.is_empty()
}

// Tries every position as a place to cut, without the code's sweep.
fn widest_gap(words: [Word]) -> Int? {
  var widest: Int? = none
  for spans in [words.map(word => word.box.x), words.map(word => word.box.y)] {
    for position in 0..30 {
      if spans.any(span => span.start < position < span.end) { continue }
      before = spans.filter(span => span.end <= position).map(span => span.end).max() else continue
      after =
        spans.filter(span => span.start >= position).map(span => span.start).min() else continue
      widest = max(widest else 0, after - before)
    }
  }

  widest
}

fn expect_widest_cuts(region: Region) {
  widest = widest_gap(region.words)
  split = region.split else {
    expect (widest else 0)
      < region.words.map(word => word.box.y.length()).sorted()[region.words.size / 2]
    return
  }

  expect split.cut.gap.length() == widest
  expect_widest_cuts(split.first)
  expect_widest_cuts(split.second)
}

test "with no printed lines, each cut takes its region's widest gap" (sketch: Sketch) {
  expect_widest_cuts(Region.of_page(Page { words: sketch.page().words, rules: [] }))
}

// Gives each word one of these texts in turn.
fn respelled(words: [Word], texts: [Str]) -> List<Word> {
  List.filled_by(words.size, at => Word { ..words[at], text: texts[at % texts.size] })
}

const marks = [".", "-", "—", "\"", "____", "£", "½"]

fn plain_median(words: [Word]) -> Int {
  words.map(word => word.box.y.length()).sorted()[words.size / 2]
}

// Each mark is inside a word's box, so that the gaps stay as they were.
test "no number of marks changes the median, the scores or the cut among other words" (
  sketch: Sketch,
  copies: fixtures.Extent,
) {
  Page { words: boxes, rules } = sketch.page()
  words = respelled(boxes, ["a", "7", "2s.", "é", "船", "(٣)"])
  thin = words.flat_map(word => {
    Rect { x, y } = word.box
    List.filled(copies, Word { ..word, box: fixtures.rect(x.start, y.end - 1, x.end, y.end) })
  })

  plain = Region.of_page(Page { words, rules })
  marked = Region.of_page(Page { words: respelled(thin, marks) + words, rules })
  expect marked.median == plain_median(words)
  expect marked.candidates == plain.candidates and marked.cut() == plain.cut()
}

test "any region of marks alone is a block, with its gaps still on offer" (sketch: Sketch) {
  page = sketch.page()
  block = Region.of_page(Page { ..page, words: respelled(page.words, marks) })
  expect block.split is none and not block.is_by_hand and block.choices()[0] is none
  expect block.median == plain_median(page.words)
  expect block.candidates == Region.of_page(page).candidates
}

test "dots don't make blocked gutters of the spaces between words" {
  page = columns_with(speck + "word 85 3 105 13 ~")
  dots = page.words.flat_map(word => {
    Rect { x, y } = word.box
    List.filled(2, Word { text: ".", box: fixtures.rect(x.end - 3, y.end - 3, x.end, y.end) })
  })

  region = Region.of_page(Page { ..page, words: dots + page.words })
  expect region.gutters.map(gutter => gutter.position()) == [605]
}

// The blank rows line up, so the best cut runs across both columns.
const misread = """
  HEADLINE



  aa  cc

  bb  dd
  """

test "another candidate replaces a cut, and its parts are cut afresh" {
  tree = Region.of_page(drawn(misread))
  expect shape(tree) == "(HEADLINE / ((aa | cc) / (bb | dd)))"

  repaired = tree.recut([:second], part_at(tree, [:second]).candidates[1], [])
  expect shape(repaired) == "(HEADLINE / ((aa / bb) | (cc / dd)))"
  expect part_at(repaired, [:second]).is_by_hand and not repaired.is_by_hand
}

test "a region can be left whole, and choosing the best cut hands it back to the program" {
  tree = Region.of_page(drawn(misread))
  whole = tree.recut([:second], none, [])
  expect shape(whole) == "(HEADLINE / aa cc bb dd)" and part_at(whole, [:second]).is_by_hand
  expect whole.recut([:second], part_at(tree, [:second]).cut(), []) == tree
}

test "a block can be cut at a gap that isn't clear" {
  block = Region.of_page(drawn("aa cc\nbb dd"))
  expect shape(block.recut([], block.candidates[0], [])) == "(aa bb | cc dd)"
}

test "one repair survives another elsewhere" {
  tree = Region.of_page(drawn(misread))
  repaired = tree.recut([:second, :first], none, []).recut([:second, :second], none, [])
  expect shape(repaired) == "(HEADLINE / (aa cc / bb dd))"
}

fn cut_at_gutter(page: Page) -> Region {
  block = Region.of_page(page)
  expect block.split is none and block.gutters.size == 1
  block.recut([], block.gutters[0], page.rules)
}

test "a blocked gutter is cut by hand, and its speck goes whole to one side" {
  tree = cut_at_gutter(columns_with(each(speck, lined_speck)))
  expect reading.text(tree) == tall_columns_text().replace("w245\n", "w245 ~\n")
  expect tree.is_by_hand and tree.breaks(tree.gutters[0]) == [Span { start: 1003, end: 1013 }]
}

test "words that were run together go to the side that has their middle, or left in a tie" {
  (left, ending, beginning) =
    each((520, "", "wreckSoap "), (501, "", "wreckSoap "), (500, " wreckSoap", ""))
  page = columns_with("word {left} 1000 710 1020 wreckSoap")
  expect reading.text(cut_at_gutter(fixtures.without(page, n => n == 245 or n == 1200)))
    == tall_columns_text().replace(" w245", ending).replace("w1200 ", beginning)
}

test "each of 19 words in the way ends its own line" {
  var lines = tall_columns_text().lines().map(line => Text(line))
  for at in 0..19 { lines[at].add(" x") }
  expect reading.text(cut_at_gutter(columns_with(fixtures.crosses(19)))) == lines.join("\n") + "\n"
}

test "a speck that went left doesn't change the right part's scores, but its cut stops short" {
  tree = cut_at_gutter(fixtures.speck_beside_a_break())
  expect reading.text(tree).split_text("\n\n").map(block => block.lines().size) == [160, 39, 118]

  right = part_at(tree, [:second])
  cut = right.cut() else panic("the right part is cut")
  expect (cut.direction, cut.position(), cut.score()) == (:horizontal, 1010, 80)
  expect not right.is_by_hand and right.breaks(cut) == [Span { start: 575, end: 625 }]
}
