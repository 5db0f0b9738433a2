// Lines stay whole and in order though they slope, or their boxes overlap.
import ../fixtures { listed, rect }
import ../page { Page, Word }
import ../proofreading { expect_read_as_printed, read_block, read_page }
import ../typesetting {
  Face, Fall, Lettering, Marks, Phrase, Phrases, Punctuation, Space, scanned, set_line,
}

// Lines that slope.

test "sloping lines that overlap each other stay whole" {
  fall = each(-3, 3)
  var words = List<Word>()
  for row, name in ["a", "b"] {
    for column in 0..8 {
      (left, top) = (column * 25, row * 14 + column * fall)
      words.push(Word { text: "{name}{column}", box: rect(left, top, left + 20, top + 16) })
    }
  }

  expect read_block(Page { words, rules: [] })
    == "a0 a1 a2 a3 a4 a5 a6 a7 / b0 b1 b2 b3 b4 b5 b6 b7"
}

test "a sloping line is followed along a row of dots" {
  fall = each(-35, 35)
  inks = List.filled(80, Punctuation.stop.ink())
  entry = [Lettering.the.ink()] + inks + [Lettering.we.ink()]
  expect_read_as_printed(List.filled_by(3, row => set_line(entry, 33 * row, fall)))
}

test "a sloping line is followed along dashes, past a mark that's tall enough to cover them" {
  page = listed("""
    0 0 42 23 the | 51 15 71 17 — | 80 16 100 18 — | 109 2 113 20 ’ | 122 15 220 36 company
    """)
  expect read_block(page) == "the — — ’ company"
}

test "an indented quotation stays below the line above it on a rising page" {
  above = set_line(List.filled(16, Lettering.you.ink()), 0, -35)
  below = set_line([Punctuation.quote.ink(), Lettering.we.ink()], 33, -35, indent: 700)
  expect_read_as_printed([above, below])
}

test "two short lines aren't joined across a line that slopes between them" {
  expect_read_as_printed([
    set_line([Lettering.the.ink(), Punctuation.comma.ink()], 0, -26),
    set_line(List.filled(20, Lettering.weather.ink()), 33, -26),
    set_line([Punctuation.semicolon.ink(), Lettering.the.ink()], 66, -26, indent: 1700),
  ])
}

// Each line may have a row of marks below it.
test "any lines of words and marks are read as they were printed" (
  rows: List<(Phrases, Marks)>,
  fall: Fall,
  space: Space,
) {
  var printed = List<List<Word>>()
  for (phrases, marks) in rows {
    for inks in [phrases.flat_map(phrase => phrase.inks()), marks.map(mark => mark.ink())] {
      if not inks.is_empty() { printed.push(set_line(inks, 33 * printed.size, fall, space)) }
    }
  }

  expect_read_as_printed(printed)
}

type Indent = Int where 0 <= it <= 1800

test "any short lines between full ones are read as they were printed" (
  rows: List<(Phrase, Indent)>,
  fall: Fall,
) {
  full = List.filled(20, Lettering.weather.ink())
  var printed = List<List<Word>>()
  for (phrase, indent) in rows {
    if not printed.is_empty() { printed.push(set_line(full, 33 * printed.size, fall)) }
    printed.push(set_line(phrase.inks(), 33 * printed.size, fall, indent: indent))
  }

  expect_read_as_printed(printed)
}

// Marks on a slope.

test "marks stay in lines that slope" {
  page = listed("""
    0 7 42 28 you | 48 2 110 29 said, | 116 4 122 12 "
    128 11 156 26 we | 162 13 204 28 are | 210 7 272 29 lost"
    0 40 42 55 our | 48 35 54 43 " | 60 42 102 57 men | 108 44 164 59 were | 170 39 246 61 saved"
    """)
  expect read_page(page) == "you said, \" we are lost\" / our \" men were saved\""
}

test "a rising line keeps a high mark that's some way past its last word" {
  phrase = Phrase { before: [], word: :we, after: [:dash, :dash, :apostrophe] }
  expect_read_as_printed([set_line(phrase.inks(), 0, -33, space: 8)])
}

test "a mark doesn't join a line that slopes down to its level further on" {
  page = listed("""
    0 7 14 22 a | 22 7 120 25 summons | 128 10 226 28 summons | 234 14 276 36 you
    0 40 6 60 ; | 14 33 18 39 ’
    """)
  expect read_page(page) == "a summons summons you / ; ’"

  dashed =
    listed("0 7 14 22 a | 21 14 110 18 — | 117 10 215 35 company | 0 51 6 60 , | 13 33 17 39 ’")
  expect read_block(dashed) == "a — company / , ’"
}

test "marks above small letters stay in their line, though a far one slopes level with them" {
  face = Face { short_top: 8, high_bottom: 5, comma_bottom: 27 }
  phrase = Phrase { before: [:apostrophe], word: :a, after: [:apostrophe] }
  inks = face.restyle(List.filled(3, Lettering.summons.ink()) + phrase.inks())
  above = set_line([Punctuation.comma.ink(), Lettering.ship.ink()], 0, -28)
  expect_read_as_printed(scanned([above, set_line(inks, 35, -28)], 1, each(0, 1, 2, 3)))
}

test "a high mark isn't drawn up by a far word whose tail a slope brings level with it" {
  page = listed("""
    200 95 290 127 ship | 298 95 397 120 company
    297 122 353 152 ship | 386 125 483 143 summons | 542 124 556 139 a | 575 115 578 120 ’
    """)
  expect read_block(page) == "ship company / ship summons a ’"
}

test "a row's mark isn't drawn down by a tall word that slopes up to it further on" {
  phrase = Phrase { before: [:comma], word: :company, after: [:comma, :dash, :comma] }
  row = [Punctuation.quote.ink(), Punctuation.quote.ink(), Punctuation.semicolon.ink()]
  below = [Lettering.a.ink()] + phrase.inks() + [Lettering.ship.ink()]
  expect_read_as_printed([set_line(row, 0, -27, space: 9), set_line(below, 33, -27, space: 9)])
}

test "a rising row of ditto marks stays apart from an indented line below it" {
  page = listed(`0 10 8 22 " | 38 9 46 21 " | 76 8 84 20 " | 143 31 185 53 NOW`)
  expect read_block(page) == "\" \" \" / NOW"
}

// Lines whose boxes overlap.

test "a headline's tail that hangs into the next line doesn't break that line" {
  page = listed("40 21 250 84 young | 0 72 56 94 that | 62 79 90 94 on | 96 72 400 94 Saturdays")
  expect read_page(page) == "young / that on Saturdays"
}

test "a short line stays apart from an indented one that its tails reach into" {
  expect read_block(listed("0 10 56 38 ship | 116 36 172 58 Rose")) == "ship / Rose"
  expect read_block(listed("0 10 56 38 ship | 69 36 125 64 ship")) == "ship / ship"
  expect read_block(
    listed("0 22 42 32 was | 48 22 54 39 ; | 120 36 176 64 ship | 0 74 98 84 summons")
  ) == "was ; / ship / summons"
}

// A mark here may touch the next line too. The lines are full and thinly spaced, so that only its
// own has room for it.
test "any close lines whose boxes overlap are read as they were printed" (
  rows: List<Phrases>,
  fall: Fall,
) {
  var printed = List<List<Word>>()
  for phrases in rows {
    inks = phrases.flat_map(phrase => phrase.inks()) + List.filled(12, Lettering.the.ink())
    line = set_line(inks, 26 * printed.size, fall, space: 1)
    printed.push(line.filter(word => word.box.x.start < 500))
  }

  expect_read_as_printed(printed)
}
