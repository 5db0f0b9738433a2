// A large initial begins the highest of the lines beside it.
import ../fixtures { listed }
import ../page { Word }
import ../proofreading { expect_read_as_printed, read_block, read_page }
import ../typesetting {
  Depth, Fall, Ink, Lettering, Phrase, Phrases, Punctuation, Scale, Standoff, scanned, set_line,
}

// An initial in a box of its own.

test "a large initial goes with the first of the lines beside it" {
  page = listed("0 0 50 55 T | 56 0 84 22 he | 90 0 146 28 ship | 56 40 98 55 was")
  expect read_page(page) == "T he ship / was"
}

test "a large initial goes with the first line, though the second starts a little nearer" {
  page = listed("0 0 50 55 T | 56 0 84 22 he | 90 0 146 28 ship | 55 40 98 55 was")
  expect read_page(page) == "T he ship / was"
}

test "a line that grazes a large initial's box stays below the first" {
  page = listed("0 0 80 88 T | 78 0 106 22 he | 79 32 135 54 boat | 79 73 121 88 was")
  expect read_page(page) == "T he / boat / was"
}

test "a large initial doesn't draw an indented second line into the first" {
  page = listed("-50 10 -6 68 T | 0 20 42 38 you | 315 46 413 68 weather")
  expect read_block(page) == "T you / weather"
}

test "a large initial among words with tails doesn't join its two lines" {
  page = listed("-50 10 -6 58 T | 0 10 56 38 ship | 280 36 378 58 weather")
  expect read_block(page) == "T ship / weather"
}

test "a speck over the first line doesn't take a large initial" {
  page = listed("0 0 50 55 T | 56 7 98 22 was | 70 0 73 3 ~ | 56 33 112 55 lost")
  expect read_block(page) == "~ / T was / lost"
}

type InitialWidth = Int where 24 <= it <= 60

// Each line starts at its own distance from the initial, and may graze its box.
test "any lines beside a large initial are read as printed, with the initial in the first" (
  rows: [(Phrases, Standoff); 5],
  depth: Depth,
  width: InitialWidth,
  fall: Fall,
  scale: Scale,
  seed: u32,
) {
  initial = Ink { text: "T", width, top: 0, bottom: 33 * (depth - 1) + Lettering.the.bottom }
  var printed = List.filled_by(rows.size, row => {
    (phrases, gap) = rows[row]
    inks = [Lettering.we.ink()] + phrases.flat_map(phrase => phrase.without_repeats().inks())
    set_line(inks, 33 * row, fall, indent: if row < depth { width + gap } else { 0 })
  })

  printed[0].insert(0, set_line([initial], 0, fall)[0])
  expect_read_as_printed(scanned(printed, scale, seed))
}

// An initial that shares its word's box.

test "a word that shares a large initial's box begins the first line" {
  page = listed("""
    0 0 85 45 THE | 95 0 175 20 barque | 45 25 140 45 struck
    0 50 60 70 last | 68 50 175 70 Tuesday
    """)
  expect read_page(page) == "THE barque / struck / last Tuesday"
}

test "lines that start inside the box of an initial's word stay whole" {
  beside = """
    180 0 260 20 barque | 270 0 320 20 was
    45 25 120 45 lost | 130 25 170 45 on | 180 25 320 45 Tuesday
    """
  expect read_page(listed("0 0 170 45 ANOTHER | {beside}"))
    == "ANOTHER barque was / lost on Tuesday"

  below = "45 50 120 70 near | 130 50 320 70 Whitby | 0 75 90 95 pier."
  expect read_page(listed("0 0 170 70 ANOTHER | {beside} | {below}"))
    == "ANOTHER barque was / lost on Tuesday / near Whitby / pier."
}

test "an initial's word is a line by itself if even the highest line starts under its letters" {
  page = listed("0 0 170 45 ANOTHER | 45 25 120 45 barque | 0 50 60 70 lost")
  expect read_page(page) == "ANOTHER / barque / lost"
}

test "an initial's word keeps a quotation mark that's wholly above the rest of its line" {
  page = listed(`-9 0 -3 5 " | 0 0 170 55 ANOTHER | 180 12 222 22 man | 45 33 101 55 lost`)
  expect read_block(page) == "\" ANOTHER man / lost"
}

test "a second line that starts just inside the box of an initial's word stays a line" {
  page = listed("0 0 40 55 IT | 46 13 66 15 — | 72 0 114 22 the | 28 33 84 61 ship")
  expect read_block(page) == "IT — the / ship"
}

test "a row of marks inside the box of an initial's word stays a line" {
  page = listed("0 0 170 45 ANOTHER | 180 0 260 20 loss | 45 34 65 36 — | 75 34 95 36 —")
  expect read_block(page) == "ANOTHER loss / — —"
}

type LetterCount = Int where 0 <= it <= 30
type FewPhrases = List<Phrase> where it.size <= 3

// The lines under the first start beside the initial itself, and so inside its word's box. The word
// may have a quotation mark before it, and a long one may have the first line to itself.
test "any story that opens with a large initial's word is read as printed" (
  opening: FewPhrases,
  rows: [(Lettering, FewPhrases); 4],
  more_letters: LetterCount,
  is_quoted: Bool,
  depth: Depth,
  width: InitialWidth,
  scale: Scale,
  seed: u32,
) {
  initial = Ink {
    text: "T" + "E".repeat(more_letters),
    width: width + 16 * more_letters,
    top: 0,
    bottom: 33 * (depth - 1) + Lettering.the.bottom,
  }

  var first: List<Ink> = if is_quoted { [Punctuation.quote.ink(), initial] } else { [initial] }
  first.append(opening.flat_map(phrase => phrase.without_repeats().inks()))
  if more_letters < 2 { first.push(Lettering.we.ink()) }

  var printed: List<List<Word>> = [set_line(first, 0, 0)]
  for (word, phrases) in rows {
    inks = [word.ink()] + phrases.flat_map(phrase => phrase.without_repeats().inks())
    indent = if printed.size < depth { 12 * Int(is_quoted) + width + 4 } else { 0 }
    printed.push(set_line(inks, 33 * printed.size, 0, indent: indent))
  }

  expect_read_as_printed(scanned(printed, scale, seed))
}

// Large and careless boxes that aren't initials.

test "a headline keeps its single characters, beside two small lines" {
  page = listed("""
    0 0 40 45 A | 50 0 200 45 GREAT | 210 0 330 45 SALE | 336 0 346 45 !
    357 0 420 20 this | 356 25 420 45 week
    """)
  expect read_block(page).contains("A GREAT SALE !")
}

test "a large word beside only one line stays in it, with its marks" {
  page =
    listed(`0 25 50 45 Buy | 56 0 68 16 " | 72 0 200 45 SOAP | 204 38 211 45 . | 0 50 60 70 today`)
  expect read_block(page) == "Buy \" SOAP . / today"
}

test "a large figure's own asterisk isn't taken for a line beside it" {
  expect read_block(listed("13 24 79 44 barque | 86 0 110 44 4 | 116 0 133 20 *")) == "barque 4 *"
  expect read_block(listed(`13 0 37 44 4 | 44 0 59 18 " | 68 24 90 44 at | 120 0 241 57 pier.`))
    == "4 \" at pier."
}

test "an italic word that overhangs a short one isn't taken for an initial's" {
  page = listed("0 0 56 22 half | 62 0 96 28 of | 89 10 103 22 a | 109 0 165 22 mile")
  expect read_block(page) == "half of a mile"
}

test "a word whose tail reaches a mark on the next line isn't taken for an initial's" {
  (high, dash, ship) = (Punctuation.apostrophe.ink(), Punctuation.dash.ink(), Lettering.ship.ink())
  rows: List<List<Ink>> = [
    [Lettering.summons.ink(), ship, dash, high, dash, ship, high, dash, dash, Lettering.a.ink()],
    [
      high,
      dash,
      Lettering.company.ink(),
      high,
      dash,
      high,
      dash,
      ship,
      high,
      dash,
      high,
      dash,
      Lettering.we.ink(),
    ],
    [ship, Punctuation.exclamation.ink(), dash, Lettering.weather.ink(), high],
  ]
  expect_read_as_printed(List.filled_by(rows.size, row => {
    set_line(copy rows[row] + List.filled(6, Lettering.the.ink()), 26 * row, -32, space: 1)
  }))
}

test "a word whose box reaches halfway into the lines above and below stays in its own" {
  page = listed("""
    0 0 60 20 the | 70 0 130 20 old | 140 0 200 20 ship
    0 25 60 45 had | 70 9 130 61 lost | 140 25 200 45 her
    0 50 60 70 mast | 70 50 130 70 and | 140 50 200 70 boats
    """)
  expect read_block(page) == "the old ship / had lost her / mast and boats"
}
