// A mark stays in its place among the words of its line.
import ../fixtures { listed, quoted_line, small_lettered_line }
import ../proofreading { expect_read_as_printed, read_block, read_page }
import ../typesetting {
  Face, Fall, Ink, Lettering, Overlap, Phrase, Phrases, Scale, ShortTop, Space, TinyTop, scanned,
  set_line,
}

test "short words and punctuation stay in their line" {
  page = listed("0 0 30 16 Hull | 32 12 35 19 , | 40 5 70 16 was | 0 18 60 34 broken")
  expect read_page(page) == "Hull , was / broken"
}

test "a quotation mark before a short word stays in its line" {
  expect read_page(quoted_line()) == "you said, \" we are lost\""
}

test "a low mark and a high one can be neighbors" {
  page =
    listed(`0 0 56 22 Hull | 62 18 68 27 , | 74 0 80 8 " | 86 0 142 22 that | 148 7 190 22 was`)
  expect read_page(page) == "Hull , \" that was"
}

test "a mark can start a line" {
  page = listed("""
    0 0 28 22 he | 34 0 90 22 said
    0 33 6 41 " | 12 40 40 55 we | 46 40 88 55 are | 94 33 156 55 lost"
    """)
  expect read_page(page) == "he said / \" we are lost\""
}

test "marks stay in a line of short words, and at the end of a line" {
  page = listed("""
    0 0 42 22 the | 48 0 104 22 mate | 110 0 166 22 said
    0 40 42 55 our | 48 33 54 41 " | 60 40 102 55 men | 108 40 164 55 were
    0 66 42 88 all | 48 66 118 88 saved | 124 66 130 74 * | 136 84 142 88 .
    """)
  expect read_page(page) == "the mate said / our \" men were / all saved * ."
}

test "a mark's box may overlap its word's a little" {
  expect read_page(listed(`0 0 6 8 " | 4 7 32 22 we | 30 18 36 27 ,`)) == "\" we ,"
}

test "a price list with spaced dots is read line by line" {
  page = listed("""
    0 0 50 20 Tea | 60 17 63 20 . | 73 17 76 20 . | 86 17 89 20 . | 99 0 129 20 2s.
    0 25 50 45 Soap | 60 42 63 45 . | 73 42 76 45 . | 86 42 89 45 . | 99 25 129 45 4d.
    """)
  expect read_page(page) == "Tea . . . 2s. / Soap . . . 4d."
}

test "a headline's marks are placed by its own size" {
  page = listed("""
    0 0 18 24 " | 36 21 120 66 we | 138 0 306 66 lost | 324 54 342 81 ,
    0 90 170 112 The | 176 90 342 112 Albion | 0 123 200 145 struck | 206 123 342 145 at
    """)
  expect read_page(page) == "\" we lost , / The Albion / struck at"
}

test "a mark that was read as a letter or a digit keeps its place" {
  page = listed("0 0 56 22 Hull | 62 18 68 27 j | 74 0 80 8 11 | 86 7 128 22 was")
  expect read_page(page) == "Hull j 11 was"
}

test "a mark that only one line can take goes there, whatever it was read as" {
  expect read_page(listed(`0 0 56 22 Hull | 62 18 68 27 " | 74 0 80 8 ,`)) == "Hull \" ,"
}

// Marks that another line could take.

test "a comma doesn't pair with a high mark that it overlaps on the next line" {
  page = listed("""
    200 13 298 38 company | 299 28 305 37 , | 306 10 348 33 the
    130 30 228 55 weather | 229 33 235 41 " | 236 33 240 39 ’ | 241 41 255 56 a
    """)
  expect read_page(page) == "company , the / weather \" ’ a"
}

test "a mark that touches a short line and an indented one doesn't join them" {
  page = listed(`0 7 42 28 you | 48 26 54 34 " | 60 33 88 48 we | 94 33 136 48 are`)
  expect read_page(page) == "you / \" we are"
}

test "a mark that two lines have room for goes where it's nearest its usual place" {
  (mark, expected) = each(
    ("48 24 54 32 ’", "you / your ’"),
    ("48 26 54 34 ’", "you / your ’"),
    ("48 26 54 34 ,", "you , / your"),
    ("48 26 54 34 °", "you ° / your"),
    ("48 28 54 36 °", "you / your °"),
  )
  expect read_page(listed("0 7 42 28 you | 0 33 42 54 your | {mark}")) == expected
}

test "a tall mark that two lines have room for goes where it's nearest its usual place" {
  (mark, expected) = each((",", "men , / our"), ("\"", "men / our \""))
  page = listed("0 8 42 21 men | 0 29 42 42 our | 49 18 58 32 {mark}")
  expect read_page(page) == expected
}

test "a high mark isn't drawn up into a space in the line above" {
  page = listed("0 7 14 22 a | 21 7 63 31 you | 0 40 6 60 ; | 13 33 17 39 ’")
  expect read_page(page) == "a you / ; ’"
}

test "a semicolon isn't drawn down into a space in the line below" {
  page = listed("0 0 6 22 ! | 12 7 18 27 ; | 0 40 12 55 a | 18 33 74 63 ship")
  expect read_page(page) == "! ; / a ship"

  dashes = listed("0 7 6 27 ; | 0 46 20 48 — | 30 45 50 48 — | 60 30 116 60 ship")
  expect read_page(dashes) == "; / — — ship"
}

test "a mark that's level with a tail on the line above still finds its own word" {
  page = listed("""
    0 0 4 6 ’ | 5 13 25 15 — | 26 7 124 32 company
    0 26 4 32 ’ | 5 39 25 41 — | 26 26 124 52 weather
    """)
  expect read_page(page) == "’ — company / ’ — weather"
}

// Marks that are as tall as the short letters.

test "a quotation mark that's as tall as the short words stays in its line, at any size" {
  expect read_page(small_lettered_line(each(8..=13))) == "she was \" as sound"

  large = listed("""
    0 0 126 63 she | 147 24 273 63 was | 294 0 321 30 " | 342 24 426 63 as | 447 0 657 63 sound
    """)
  expect read_page(large) == "she was \" as sound"
}

test "a tall quotation mark can start or end a line" {
  opening = listed(`0 0 9 10 " | 16 8 44 21 we | 51 8 93 21 are | 100 0 165 21 lost"`)
  expect read_page(opening) == "\" we are lost\""
  expect read_page(listed(`0 8 28 21 we | 35 8 77 21 are | 84 0 93 10 "`)) == "we are \""
}

test "a comma that's as tall as the short words stays in its line" {
  page =
    listed("0 0 42 21 the | 49 8 91 21 men | 98 18 107 28 , | 114 8 142 21 we | 149 0 205 21 hear")
  expect read_page(page) == "the men , we hear"
}

test "tall marks stay in a line of short words, between two other lines" {
  page = listed("""
    0 0 42 21 the | 49 0 105 21 mate | 112 0 168 21 said
    0 32 9 42 " | 16 40 58 53 our | 65 40 107 53 men | 114 50 123 60 , | 130 40 158 53 we
    0 64 56 85 hear | 63 72 105 85 are | 112 64 177 85 safe"
    """)
  expect read_page(page) == "the mate said / \" our men , we / hear are safe\""
}

test "a tall mark stays beside short words that are misread or in small capitals" {
  page = listed(`0 8 42 21 wbs | 49 0 58 10 " | 65 8 93 21 MR | 100 18 109 28 ,`)
  expect read_page(page) == "wbs \" MR ,"
}

test "a tall mark may only touch its word, or be repeated" {
  expect read_page(listed(`0 -1 6 11 " | 9 11 37 21 we`)) == "\" we"

  starred = listed("0 8 28 21 we | 35 0 44 10 * | 51 0 60 10 * | 67 0 76 10 *")
  expect read_page(starred) == "we * * *"
}

test "two tall quotation marks can open a line, before a word with a tail" {
  page = listed(`0 1 5 15 " | 9 -1 14 15 " | 18 10 116 27 company | 119 1 218 22 weather`)
  expect read_page(page) == "\" \" company weather"
}

type CommaBottom = Int where 25 <= it <= 30

// These marks are from about a third as tall as the short words to half as tall again.
test "marks that overlap the short letters are read as printed, in any face and size" (
  rows: List<Phrases>,
  short_top: ShortTop,
  overlap: Overlap,
  comma_bottom: CommaBottom,
  fall: Fall,
  space: Space,
  scale: Scale,
  seed: u32,
) {
  face = Face { short_top, high_bottom: short_top + overlap, comma_bottom }
  printed = List.filled_by(rows.size, row => {
    // The noise can undo an overlap of 2, and then a repeated mark looks just like a row of its
    // own.
    phrases = rows[row].map(phrase => if overlap > 2 { phrase } else { phrase.without_repeats() })
    set_line(face.restyle(phrases.flat_map(phrase => phrase.inks())), 35 * row, fall, space)
  })

  expect_read_as_printed(scanned(printed, scale, seed))
}

// Marks that are wholly above the short letters.

test "a high mark stays in its line when it's wholly above very small letters" {
  inside = listed("0 0 42 21 she | 49 12 91 21 was | 98 0 102 6 ’ | 109 12 137 21 as")
  expect read_page(inside) == "she was ’ as"

  ellipsis = listed("0 0 42 21 she | 49 12 91 21 was | 96 0 102 7 * | 107 0 113 7 *")
  expect read_page(ellipsis) == "she was * *"

  no_tall_letters = listed("0 0 9 {each(5, 10)} \" | 16 12 44 22 we | 51 12 93 22 are")
  expect read_page(no_tall_letters) == "\" we are"
}

test "a mark that's higher than a line's tall letters isn't drawn into that line" {
  page = listed("98 0 107 6 * | 0 10 42 31 she | 49 15 91 31 was")
  expect read_page(page) == "* / she was"
}

test "two marks above a tiny word with a tail go by the tall word beyond it" {
  page = listed(`0 0 6 11 " | 12 0 18 11 " | 24 14 122 28 company | 128 0 170 22 the`)
  expect read_page(page) == "\" \" company the"
}

test "a small mark goes by a tall word that's some way along its line" {
  face = Face { short_top: 12, high_bottom: 4, comma_bottom: 27 }
  phrase = Phrase { before: [:quote], word: :summons, after: [:dash, :dash, :semicolon] }
  inks = face.restyle(phrase.inks() + [Lettering.the.ink()])
  expect_read_as_printed([set_line(inks, 0, each(-35, 0, 35))])
}

test "with no tall letter, a mark that just clears a word joins it only if it's close by" {
  expect read_block(listed("0 22 42 32 was | 62 10 66 20 ’")) == "was ’"
  expect read_block(listed("0 22 42 32 was | 142 10 146 20 ’")) == "’ / was"
}

test "marks above a line of short words aren't left as a row under the line above" {
  page = listed("""
    0 10 14 32 I | 26 10 30 18 ’ | 42 22 84 32 was
    0 58 98 68 summons | 110 46 118 54 " | 130 46 138 54 " | 150 58 178 68 we
    """)
  expect read_block(page) == "I ’ was / summons \" \" we"
}

type Clearance = Int where -1 <= it <= 4

test "marks that clear the short letters are read as printed, in any face and size" (
  rows: List<Phrases>,
  short_top: ShortTop,
  clearance: Clearance,
  fall: Fall,
  space: Space,
  scale: Scale,
  seed: u32,
) {
  face = Face { short_top, high_bottom: max(short_top - clearance, 5), comma_bottom: 27 }
  printed = List.filled_by(rows.size, row => {
    inks = rows[row].flat_map(phrase => phrase.without_repeats().inks())

    // Any closer, and a short line could slope level with a mark on the next, and so take it.
    set_line(face.restyle(inks), 42 * row, fall, space)
  })

  expect_read_as_printed(scanned(printed, scale, seed))
}

type HighBottom = Int where 4 <= it <= 14

// The short letters here can be little over a third as high as the tall ones.
test "any marks beside tiny letters are read as printed, if the line has a tall letter" (
  phrase: Phrase,
  short_top: TinyTop,
  high_bottom: HighBottom,
  is_tall_first: Bool,
) {
  face = Face { short_top, high_bottom, comma_bottom: 27 }
  tall: List<Ink> = [Lettering.the.ink()]
  inks = if is_tall_first { tall + phrase.inks() } else { phrase.inks() + tall }
  expect_read_as_printed([set_line(face.restyle(inks), 0, 0)])
}
