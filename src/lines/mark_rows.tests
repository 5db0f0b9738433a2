// A row of nothing but marks is a line of its own.
import ../fixtures { listed }
import ../page { Word }
import ../proofreading { expect_read_as_printed, read_block, read_page }
import ../typesetting { Ink, Lettering, Punctuation, set_line }

test "a row of marks is a line of its own" {
  page = listed("""
    0 0 42 22 the | 48 0 90 22 end
    0 33 6 41 * | 12 33 18 41 * | 24 33 30 41 *
    0 56 42 78 New | 48 56 118 84 story
    """)
  expect read_page(page) == "the end / * * * / New story"
}

test "a row of high and low marks is one line, and doesn't take a mark from another row" {
  page = listed("""
    0 0 56 28 ship | 0 40 6 60 ;
    0 66 98 88 weather | 0 112 20 114 — | 23 99 27 105 ’
    """)
  expect read_block(page) == "ship / ; / weather / — ’"
  expect read_block(listed(`0 18 6 27 , | 12 0 18 8 "`)) == ", \""
}

test "a row of high and low marks is one line among small letters too" {
  page = listed(`0 8 56 21 more | 0 50 9 60 , | 16 32 25 42 " | 0 72 42 85 are`)
  expect read_block(page) == "more / , \" / are"
}

test "a table's row of a ditto mark and far dashes is one line" {
  page = listed("""
    0 0 56 22 Corn | 400 0 442 22 12s. | 460 0 502 22 6d.
    20 33 26 41 " | 410 46 430 48 — | 470 46 490 48 —
    """)
  expect read_block(page) == "Corn 12s. 6d. / \" — —"
}

test "a row of dashes stays whole, in a block of its own or above close words" {
  expect read_page(fixtures.dashed_page()) == "all lost. // - - - // The mate"
  expect read_page(fixtures.dashed_page(last_top: 66)) == "all lost. // - - - / The mate"
}

type WideSpace = Int where 3 <= it <= 400

test "any row of marks on a level page is one line, however far apart they are" (
  word: Lettering,
  marks: [(Punctuation, WideSpace); 4],
) {
  var row = List<Word>(), left = 0
  for (mark, space) in marks {
    row.append(set_line([mark.ink()], 33, 0, indent: left + space))
    left += space + mark.width
  }

  full = [Lettering.the.ink()] + List.filled(left / word.ink().width + 1, word.ink())
  expect_read_as_printed([set_line(full, 0, 0), row, set_line(full, 66, 0)])
}

// A row stays apart from the lines above and below it.

test "a centered row of marks stays apart from the tails of the short line above it" {
  row = each("80 26 86 34 * | 110 26 116 34 *", "200 26 206 34 * | 230 26 236 34 *")
  page = listed("0 0 70 28 story | {row} | 0 52 400 74 Another")
  expect read_page(page) == "story / * * / Another"
}

test "a row of asterisks stays whole where the tails above reach into it" {
  expect read_block(listed("0 10 56 38 ship | 40 36 49 42 * | 61 36 70 42 * | 82 36 91 42 *"))
    == "ship / * * *"
  expect read_block(listed("""
    0 10 42 32 the | 72 24 114 40 you | 144 13 153 19 *
    0 36 9 42 * | 39 37 48 43 * | 78 38 87 44 * | 117 39 126 45 *
    """))
    == "the you * / * * * *"
}

test "a short word among tall ones isn't taken for a mark" {
  page = listed("0 7 14 22 a | 0 51 6 55 . | 9 46 29 48 — | 0 66 56 94 ship")
  expect read_block(page) == "a / . — / ship"
}

test "a row of dashes stays apart from the row of marks below it" {
  page = listed("50 23 70 25 — | 82 23 102 25 — | 0 56 6 75 ; | 18 64 24 68 .")
  expect read_block(page) == "— — / ; ."
}

test "a row of marks that just clears the end of a line of short words stays a row" {
  page = listed("84 0 93 10 * | 100 0 109 10 * | 0 14 28 27 we | 35 14 77 27 are")
  expect read_page(page) == "* * / we are"
}

test "two staggered rows of marks stay apart among small letters" {
  page = listed("0 8 56 21 more | 10 32 19 42 * | 0 50 9 60 * | 20 50 29 60 * | 0 70 42 83 are")
  expect read_block(page) == "more / * / * * / are"
}

test "a row of tall marks between lines of short words is a line of its own" {
  left = each(0, 84, 100, 300)
  page = listed("""
    0 8 28 21 no | 35 8 91 21 more
    {left} 32 {left + 9} 42 * | {left + 16} 32 {left + 25} 42 * | {left + 32} 32 {left + 41} 42 *
    0 53 28 66 we | 35 53 77 66 are
    """)
  expect read_block(page) == "no more / * * * / we are"
  if left == 0 { expect read_page(page) == "no more / * * * / we are" }
}

// Some scans give every box the height of its line, so that all their marks are as tall as words.
test "a row of marks with full-height boxes is a line of its own, at any indent" {
  (word, mark, pitch) = (each("we", "the"), each("*", ".", "\"", "—"), each(16, 18, 20, 24))
  line = [Ink { text: word, width: 30, top: 0, bottom: 16 }]
  row = List.filled(each(2, 3), Ink { ..line[0], text: mark, width: 10 })
  for indent in 0..200 by 5 {
    expect_read_as_printed([
      set_line(line, 0, 0),
      set_line(row, pitch, 0, indent: indent),
      set_line(line, 2 * pitch, 0),
    ])
  }
}
