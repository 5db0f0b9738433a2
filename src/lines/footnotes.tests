// Footnotes' numbers and raised letters stay in their lines.
import ../fixtures { listed }
import ../proofreading { expect_read_as_printed, read_block, read_page }
import ../typesetting { Face, Ink, Lettering, Marks, Overlap, ShortTop, Space, TinyTop, set_line }

test "raised letters stay in a line of short words" {
  page = listed("0 7 28 22 on | 34 7 48 28 y | 54 0 78 9 th | 84 7 126 22 sea")
  expect read_page(page) == "on y th sea"
}

test "a footnote's number, a misread mark and raised letters stay among small letters" {
  (raised, right) = each(("1", 54), ("11", 56), ("th", 69))
  page = listed("0 8 42 21 was | 49 0 {right} 10 {raised} | {right + 7} 8 {right + 35} 21 as")
  expect read_page(page) == "was {raised} as"
}

test "a footnote's number that's level with a tall word stays in its line, past tiny letters" {
  expect read_block(listed("0 10 56 38 ship | 60 22 158 32 summons | 162 10 169 22 1"))
    == "ship summons 1"
  expect read_block(listed("0 10 56 32 Rose | 62 10 69 22 1 | 75 22 173 32 summons"))
    == "Rose 1 summons"
  expect read_block(listed("0 22 98 32 summons | 118 10 125 22 1 | 145 10 159 32 A"))
    == "summons 1 A"
}

test "a footnote's number doesn't cut a dash off from its line" {
  page = listed("0 13 20 15 — | 23 -3 31 12 2 | 38 0 94 22 1871 | 100 7 142 22 was")
  expect read_page(page) == "— 2 1871 was"
}

type RaisedWidth = Int where 4 <= it <= 24

test "raised letters and rows of marks are read as printed, in any face and among any words" (
  word: Lettering,
  marks: Marks,
  short_top: ShortTop,
  overlap: Overlap,
  raised_width: RaisedWidth,
) {
  face = Face { short_top, high_bottom: short_top + overlap, comma_bottom: 27 }
  raised = Ink { text: "1", width: raised_width, top: 0, bottom: face.high_bottom }
  rows: List<List<Ink>> = [
    [word.ink(), raised, word.ink()],
    marks.map(mark => mark.ink()),
    [word.ink()],
  ]
  printed = List.filled_by(rows.size, row => set_line(face.restyle(rows[row]), 35 * row, 0))
  expect_read_as_printed(printed.filter(line => not line.is_empty()))
}

type NumberBottom = Int where 10 <= it <= 14

test "a footnote's number is read as printed among tiny letters, if the line has a tall letter" (
  word: Lettering,
  short_top: TinyTop,
  number_bottom: NumberBottom,
  space: Space,
) {
  number = Ink { text: "1", width: 7, top: 0, bottom: number_bottom }
  face = Face { short_top, high_bottom: 8, comma_bottom: 27 }
  for tall in [Lettering.the.ink(), Lettering.ship.ink()] {
    for inks in [
      [tall, word.ink(), number],
      [tall, number, word.ink()],
      [word.ink(), number, tall],
    ] {
      expect_read_as_printed([set_line(face.restyle(inks), 0, 0, space)])
    }
  }
}

type NumberHeight = Int where 11 <= it <= 16
type NumberTop = Int where -3 <= it <= 0

test "any marks on either side of a footnote's number are read as printed" (
  before: Marks,
  after: Marks,
  top: NumberTop,
  height: NumberHeight,
  space: Space,
) {
  number = Ink { text: "2", width: 8, top, bottom: top + height }
  noted = before.map(mark => mark.ink()) + [number] + after.map(mark => mark.ink())
  words = [Lettering.the.ink(), Lettering.we.ink()]
  for inks in [copy noted + words, copy words + noted, copy words + noted + words] {
    expect_read_as_printed([set_line(inks, 0, 0, space)])
  }
}
