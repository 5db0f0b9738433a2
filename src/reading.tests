import random
import ./fixtures { Sketch, drawn, listed, quoted_line, rect }
import ./page { Page }
import ./typesetting { Lettering, Marks, Phrase, Slope, set_line }

const gazette: [u8] = embed "../examples/gazette.page"

fn text_of(page: Page) -> Text { text(Region.of_page(page)) }

test "each column is read to its end before the next" {
  page = """
    SHIP NEWS

    The ship | Buy our
    was lost | soap
    """
  expect text_of(drawn(page)) == "SHIP NEWS\n\nThe ship\nwas lost\n\nBuy our\nsoap\n"
}

test "the order of the file doesn't matter" {
  page = drawn("one two\nthree four")
  expect text_of(Page { words: page.words.reversed(), rules: [] }) == "one two\nthree four\n"
}

test "sloping lines that overlap each other stay whole" {
  slope = each(-3, 3)
  var words = List<Word>()
  for row, name in ["a", "b"] {
    for column in 0..8 {
      (left, top) = (column * 25, row * 14 + column * slope)
      words.push(Word { text: "{name}{column}", box: rect(left, top, left + 20, top + 16) })
    }
  }

  expect block_text(words) == "a0 a1 a2 a3 a4 a5 a6 a7\nb0 b1 b2 b3 b4 b5 b6 b7\n"
}

test "short words and punctuation stay in their line" {
  page = Page.parse("""
    word 0 0 30 16 Hull
    word 32 12 35 19 ,
    word 40 5 70 16 was
    word 0 18 60 34 broken
    """)
  expect text_of(page) == "Hull , was\nbroken\n"
}

// The page's text, which has to be the same however its file is shuffled.
fn text_in_any_order(page: Page) -> Text {
  var words = copy page.words, rng = random.new(1)
  for _ in 0..20 {
    rng.shuffle(edit words)
    expect text_of(Page { ..page, words }) == text_of(page)
  }

  text_of(page)
}

test "a quotation mark before a short word stays in its line" {
  expect text_in_any_order(quoted_line()) == "you said, \" we are lost\"\n"
}

test "a low mark and a high one can be neighbors" {
  page =
    listed(`0 0 56 22 Hull | 62 18 68 27 , | 74 0 80 8 " | 86 0 142 22 that | 148 7 190 22 was`)
  expect text_in_any_order(page) == "Hull , \" that was\n"
}

test "a mark can start a line" {
  page = listed("""
    0 0 28 22 he | 34 0 90 22 said
    0 33 6 41 " | 12 40 40 55 we | 46 40 88 55 are | 94 33 156 55 lost"
    """)
  expect text_in_any_order(page) == "he said\n\" we are lost\"\n"
}

test "marks stay in a line of short words, and at the end of a line" {
  page = listed("""
    0 0 42 22 the | 48 0 104 22 mate | 110 0 166 22 said
    0 40 42 55 our | 48 33 54 41 " | 60 40 102 55 men | 108 40 164 55 were
    0 66 42 88 all | 48 66 118 88 saved | 124 66 130 74 * | 136 84 142 88 .
    """)
  expect text_in_any_order(page) == "the mate said\nour \" men were\nall saved * .\n"
}

test "marks stay in lines that slope" {
  page = listed("""
    0 7 42 28 you | 48 2 110 29 said, | 116 4 122 12 "
    128 11 156 26 we | 162 13 204 28 are | 210 7 272 29 lost"
    0 40 42 55 our | 48 35 54 43 " | 60 42 102 57 men | 108 44 164 59 were | 170 39 246 61 saved"
    """)
  expect text_in_any_order(page) == "you said, \" we are lost\"\nour \" men were saved\"\n"
}

test "a row of marks is a line of its own" {
  page = listed("""
    0 0 42 22 the | 48 0 90 22 end
    0 33 6 41 * | 12 33 18 41 * | 24 33 30 41 *
    0 56 42 78 New | 48 56 118 84 story
    """)
  expect text_in_any_order(page) == "the end\n* * *\nNew story\n"
}

fn expect_read_as_printed(printed: [List<Word>]) {
  var words = printed.flat_map(line => line), rng = random.new(1)
  rng.shuffle(edit words)
  expect block_text(words) == printed.map(line => "{line_text(line)}\n").join("")
}

type Phrases = List<Phrase> where 1 <= it.size <= 6
type Space = Int where 3 <= it <= 10

// Each line may have a row of marks below it.
test "any lines of words and marks are read as they were printed" (
  rows: List<(Phrases, Marks)>,
  slope: Slope,
  space: Space,
) {
  var printed = List<List<Word>>()
  for (phrases, marks) in rows {
    for inks in [phrases.flat_map(phrase => phrase.inks()), marks.map(mark => mark.ink())] {
      if not inks.is_empty() {
        printed.push(set_line(inks, 33 * printed.size, slope, space))
      }
    }
  }

  expect_read_as_printed(printed)
}

// A mark here may touch the next line too. The lines are full and thinly spaced, so that only its
// own has room for it.
test "any close lines whose boxes overlap are read as they were printed" (
  rows: List<Phrases>,
  slope: Slope,
) {
  var printed = List<List<Word>>()
  for phrases in rows {
    inks = phrases.flat_map(phrase => phrase.inks()) + List.filled(12, Lettering.the.ink())
    line = set_line(inks, 26 * printed.size, slope, space: 1)
    printed.push(line.filter(word => word.box.x.start < 500))
  }

  expect_read_as_printed(printed)
}

test "any page has the same text in whatever order its file lists the words" (sketch: Sketch) {
  _ = text_in_any_order(sketch.page())
}

test "a word that the file lists twice is exported twice" {
  expect text_of(Page.parse("word 0 0 9 9 a\nword 0 0 9 9 a")) == "a a\n"
}

test "every word of any page is in the text once" (sketch: Sketch) {
  page = sketch.page()
  exported = text_of(page).words().map(word => Text(word))
  expect exported.sorted() == page.words.map(word => Text(word.text)).sorted()
}

test "the example's shipwreck leaps into the soap, until its third cut is changed" {
  page = Page.parse(gazette.utf8() else panic("the example is text"))
  tree = Region.of_page(page)
  expect text(tree).contains("clinging\nto the\n\nMARLOW'S SOAP.")

  route: region.Route = [:second, :first]
  repaired = text(tree.recut(route, tree.at(route).candidates[1], page.rules))
  expect repaired.contains("clinging\nto the\n\nstump of the mizzen")
}
