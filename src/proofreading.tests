// Reads words back for the tests. A text is written on one line, with / between its lines and //
// between its blocks.
import random
import ./fixtures { rect }
import ./geometry { Rect }
import ./page { Page, Word }
import ./reading
import ./region { Region }

// Writes an export in that notation, and checks that nothing is lost by it.
pub fn slashed(export: Str) -> Text {
  expect export.ends_with("\n") and not export.contains("/")
  export[..export.size - 1].replace("\n\n", " // ").replace("\n", " / ")
}

// Cuts the page as the program does, and reads it. The text has to be the same in any order of the
// words, and with every coordinate tripled.
pub fn read_page(page: Page) -> Text {
  expect_same_in_any_order(page)
  enlarged = Page {
    words: page.words.map(word => Word { ..word, box: tripled(word.box) }),
    rules: page.rules.map(tripled),
  }

  expect automatic_text(enlarged) == automatic_text(page)
  slashed(automatic_text(page))
}

// Reads the page as one block, however far apart its words are.
pub fn read_block(page: Page) -> Text { slashed(lines_text(reading.lines(page.words))) }

pub fn expect_same_in_any_order(page: Page) {
  expected = automatic_text(page)
  expect automatic_text(Page { ..page, words: page.words.reversed() }) == expected

  var words = copy page.words, rng = random.new(1)
  for _ in 0..20 {
    rng.shuffle(edit words)
    expect automatic_text(Page { ..page, words }) == expected
  }
}

// Shuffles the words of these lines, and reads them as one block.
pub fn expect_read_as_printed(printed: [List<Word>]) {
  var words = printed.flat_map(line => line), rng = random.new(1)
  rng.shuffle(edit words)
  expect lines_text(reading.lines(words)) == lines_text(printed)
}

fn automatic_text(page: Page) -> Text { reading.text(Region.of_page(page)) }

fn lines_text(lines: [List<Word>]) -> Text {
  lines.map(line => "{reading.line_text(line)}\n").join("")
}

fn tripled(box: Rect) -> Rect {
  rect(3 * box.x.start, 3 * box.y.start, 3 * box.x.end, 3 * box.y.end)
}
