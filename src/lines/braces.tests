// A brace, or any other deep character, goes in the highest line beside it.
import ../fixtures { listed, rect }
import ../geometry { Rect }
import ../page { Page, Word }
import ../proofreading { expect_read_as_printed, read_block, read_page }
import ../reading
import ../typesetting { Depth, Ink, Lettering, Phrase, Punctuation, Standoff, set_line }

fn with_word(page: Page, box: Rect, text: Str) -> Page {
  Page { ..page, words: copy page.words + [Word { text, box }] }
}

test "a brace goes in the higher of its two lines, and leaves them whole" {
  brace = each("}", "|", "I", "},")
  page = listed("0 0 80 20 Smith | 106 0 185 20 drowned | 0 25 80 45 Jones | 105 25 185 45 saved")
  expect read_page(with_word(page, rect(88, 0, 98, 45), brace))
    == "Smith {brace} drowned / Jones saved"
}

test "a bar beside four of a table's lines goes in the highest of them" {
  rows = List.filled_by(6, i => {
    "0 {25 * i} 80 {25 * i + 20} a{i} | {110 - i} {25 * i} 185 {25 * i + 20} b{i}"
  })

  expect read_page(with_word(listed(rows.join("\n")), rect(88, 25, 92, 120), "|"))
    == "a0 b0 / a1 | b1 / a2 b2 / a3 b3 / a4 b4 / a5 b5"
}

test "a brace doesn't join two lines that are on opposite sides of it" {
  page = listed("0 0 80 20 man | 105 25 185 45 {each("was", "lost")}")
  expect read_block(with_word(page, rect(88, 0, 98, 45), "}")).starts_with("man } / ")
}

test "braces side by side go in the same line, even among marks alone" {
  for text in ["all", "—"] {
    page = listed("0 9 40 12 {text} | 0 34 40 37 {text} | 44 0 54 45 } | 58 0 68 45 )")
    expect read_block(page) == "{text} } ) / {text}"
  }
}

test "a ditto mark before a deep I isn't taken for an opening quotation mark" {
  page = listed(`-6 0 0 8 " | 0 0 3 55 I | 3 33 9 41 " | -50 66 48 88 weather`)
  expect read_block(page) == "\" I / \" / weather"
}

table Brace | text: Str {
  closing   | "}"
  opening   | "\{"
  bar       | "|"
  letter    | "I"
  digit     | "1"
  piece     | "⎬"
}

// What a table's row has on one side of a brace.
type Cell = words(Lettering, Phrase) | word(Lettering) | leader(Lettering) | ditto | dash | empty

fn Cell.inks(self) -> List<Ink> {
  match self {
    :words(word, phrase) => [word.ink()] + phrase.inks()
    :word(word) => [word.ink()]
    :leader(word) => [word.ink()] + List.filled(12, Punctuation.stop.ink())
    :ditto => [Punctuation.quote.ink()]
    :dash => [Punctuation.dash.ink()]
    :empty => []
  }
}

type FirstRow = Int where 0 <= it <= 2
type BraceWidth = Int where 3 <= it <= 20
type Overshoot = Int where -2 <= it <= 9

// Each row stands at its own distance from the brace, on one side of it or on both.
test "any character that's several lines deep goes in the highest, and changes none of them" (
  rows: [(Cell, Standoff, Standoff, Cell); 6],
  brace: Brace,
  first: FirstRow,
  depth: Depth,
  width: BraceWidth,
  overshoot: Overshoot,
) {
  var printed = List.filled_by(rows.size, row => {
    (left, before, after, right) = rows[row]
    inks = if left is :empty and right is :empty { Cell.word(:the).inks() } else { left.inks() }
    indent = 6 - before - inks.sum(ink => ink.width + 6)
    set_line(inks, 33 * row, 0, indent: indent)
      + set_line(right.inks(), 33 * row, 0, indent: width + after)
  })

  printed.push(set_line(List.filled(4, Lettering.weather.ink()), 33 * rows.size, 0, indent: -200))
  bottom = 33 * (first + depth - 1) + Lettering.the.bottom + max(overshoot, 0)
  added = Word { text: brace.text, box: rect(0, 33 * first - overshoot, width, bottom) }
  others = printed.flat_map(line => line)
  expect reading.lines([added] + others).map(line => line.filter(word => word != added))
    == reading.lines(others)

  // README.md's limits let rows of mixed marks run together, with or without a brace.
  cells = rows.flat_map(row => [row.0, row.3])
  if cells.has(:ditto) and cells.has(:dash) { return }

  printed[first].insert(printed[first].count(word => word.box.x.start < 0), added)
  expect_read_as_printed(printed)
}
