// A blank stays in the line at whose foot it lies.
import ../fixtures { listed }
import ../page { Word }
import ../proofreading { expect_read_as_printed, read_block, read_page }
import ../typesetting { Ink, Lettering, Punctuation, set_line }

test "a blank at the foot of the letters stays in its line" {
  top = each(18..=25)
  page =
    listed("0 0 40 20 Mr. | 50 {top} 110 {top + 2} ____ | 120 0 150 20 of | 160 0 220 20 Leeds")
  expect read_page(page) == "Mr. ____ of Leeds"
}

test "a coupon's blanks end their lines, and one by itself stays a line" {
  page = listed("""
    0 0 60 20 Name | 70 22 200 24 ____ | 0 25 60 45 Town | 70 47 200 49 ____ | 0 72 200 74 ____
    """)
  expect read_page(page) == "Name ____ / Town ____ // ____"
}

test "a blank that overlaps the top of the next line neither goes there nor joins the two" {
  next = each("210 25 270 45 Town", `204 25 210 33 " | 214 25 270 45 Town`, "80 25 140 45 Town")
  expect read_block(listed("0 0 60 20 Name | 70 25 200 27 ____ | {next}"))
    .starts_with("Name ____ / ")
  expect read_block(listed("70 25 200 27 ____ | 400 0 460 20 Esq. | {next}"))
    .starts_with("____ Esq. / ")
  expect read_block(listed("70 25 200 27 ____ | {next}")).starts_with("____ / ")
}

test "a blank at an odd height stays in a space between two words, but not far under one" {
  (top, expected) = each((0, "Mr. __ of"), (9, "Mr. __ of"), (26, "Mr. of / __"))
  page = listed("0 0 40 20 Mr. | 50 {top} 110 {top + 2} __ | 120 0 150 20 of")
  expect read_block(page) == expected
}

test "a blank that runs under a word is a line of its own" {
  page = listed("0 0 60 20 Sign | 0 22 60 24 ____ | 70 0 130 20 here")
  expect read_page(page) == "Sign here / ____"
}

test "a blank stays in a row of marks" {
  page = listed(`0 0 60 20 Name | 20 25 26 33 " | 170 48 300 50 ____ | 304 42 307 45 .`)
  expect read_block(page) == "Name / \" ____ ."
}

type BlankWidth = Int where 14 <= it <= 300
type Thickness = Int where 1 <= it <= 4

// How far a blank's top is under the foot of the letters, in percent of its word's height.
type Sag = Int where -15 <= it <= 25

data Blank { width: BlankWidth, thickness: Thickness, sag: Sag, mark: Punctuation? }

fn Blank.inks(self, word: Lettering) -> List<Ink> {
  top = Lettering.the.bottom + @sag * (word.bottom - word.top) / 100
  var inks: List<Ink> = [
    Ink { text: "_".repeat(@width / 14), width: @width, top, bottom: top + @thickness },
  ]
  if @mark is some(mark) { inks.push(mark.ink()) }
  inks
}

type FormRow = alone(Blank) | worded(Blank?, Lettering, Blank?, Lettering?)

fn FormRow.inks(self) -> List<Ink> {
  match self {
    :alone(blank) => Blank { ..blank, mark: none }.inks(:the)
    :worded(before, word, after, last) => {
      var inks = before.map(blank => blank.inks(word)) else []
      inks.push(word.ink())
      if after is some(blank) { inks.append(blank.inks(word)) }
      if last is some(other) { inks.push(other.ink()) }
      inks
    }
  }
}

type Pitch = Int where 29 <= it <= 36
type FormIndent = Int where 0 <= it <= 400

// A blank here may be nearer to the next line than to its own, and may touch that line's top.
test "any lines with blanks, and blanks by themselves, are read as printed" (
  rows: [(FormRow, FormIndent); 4],
  pitch: Pitch,
) {
  var printed: List<List<Word>> = [set_line(List.filled(6, Lettering.weather.ink()), 0, 0)]
  for (row, indent) in rows {
    printed.push(set_line(row.inks(), pitch * printed.size, 0, indent: indent))
  }

  expect_read_as_printed(printed)
}
