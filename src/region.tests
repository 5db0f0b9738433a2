import ./fixtures { Sketch, drawn }

// Writes a tree with | for a vertical cut and / for a horizontal one.
fn shape(region: Region) -> Text {
  split = region.split else return region.words.map(word => word.text).join(" ")
  mark = if split.cut.direction is :vertical { "|" } else { "/" }
  "({shape(split.first)} {mark} {shape(split.second)})"
}

fn shape_of(drawing: Str) -> Text { shape(Region.of_page(drawn(drawing))) }

test "a headline comes off, and then the columns part" {
  page = """
    HEADLINE

    aa   cc
    bb   dd
    """
  expect shape_of(page) == "(HEADLINE / (aa bb | cc dd))"
}

test "the spaces between words and between lines aren't cut" {
  expect shape_of("aa bb\ncc dd") == "aa bb cc dd"
}

test "a gap is clear once it scores the height of the type" {
  page = Page.parse("word 0 0 10 16 a\nword 25 0 35 16 b\nword 51 0 60 16 c")
  expect shape(Region.of_page(page)) == "(a b | c)"
}

test "words that overlap can't be parted" {
  page = Page.parse("word 0 0 10 10 a\nword 0 0 10 10 a\nword 5 5 20 20 b")
  expect Region.of_page(page).candidates.is_empty()
}

// Tries every position as a place to cut, without the code's sweep.
fn widest_gap(words: [Word]) -> Int? {
  var widest: Int? = none
  for spans in [words.map(word => word.box.x), words.map(word => word.box.y)] {
    for position in 0..30 {
      if spans.any(span => span.start < position < span.end) { continue }
      before = spans.filter(span => span.end <= position).map(span => span.end).max() else continue
      after =
        spans.filter(span => span.start >= position).map(span => span.start).min() else continue
      widest = max(widest else 0, after - before)
    }
  }

  widest
}

fn expect_widest_cuts(region: Region) {
  widest = widest_gap(region.words)
  split = region.split else {
    expect (widest else 0)
      < region.words.map(word => word.box.y.length()).sorted()[region.words.size / 2]
    return
  }

  expect split.cut.gap.length() == widest
  expect_widest_cuts(split.first)
  expect_widest_cuts(split.second)
}

test "with no printed lines, each cut takes its region's widest gap" (sketch: Sketch) {
  expect_widest_cuts(Region.of_page(Page { words: sketch.page().words, rules: [] }))
}
