// Sets text in type, with each box tight around its ink, so that a test knows the printed lines
// without having to work them out from the boxes.
import random
import ./fixtures { askew, rect }
import ./page { Word }

// Tall letters reach up to 0 and short ones to 7. They stand on 22, and tails hang down to 28.
pub table Lettering | top: Int | bottom: Int {
  we                | 7        | 22
  a                 | 7        | 22
  summons           | 7        | 22
  the               | 0        | 22
  weather           | 0        | 22
  you               | 7        | 28
  company           | 7        | 28
  ship              | 0        | 28
}

pub table Punctuation | text: Str | width: Int | top: Int | bottom: Int {
  quote               | "\""      | 6          | 0        | 8
  apostrophe          | "’"       | 4          | 0        | 6
  comma               | ","       | 6          | 18       | 27
  stop                | "."       | 6          | 18       | 22
  dash                | "—"       | 20         | 13       | 15
  semicolon           | ";"       | 6          | 7        | 27
  exclamation         | "!"       | 6          | 0        | 22
}

pub type Marks = List<Punctuation> where it.size <= 3

// A word, with the marks on each side of it.
pub data Phrase { before: Marks, word: Lettering, after: Marks }

pub type Phrases = List<Phrase> where 1 <= it.size <= 6

pub data Ink { text: Text, width: Int, top: Int, bottom: Int }

pub fn Lettering.ink(self) -> Ink {
  Ink { text: @name, width: 14 * @name.size, top: @top, bottom: @bottom }
}

pub fn Punctuation.ink(self) -> Ink {
  Ink { text: @text, width: @width, top: @top, bottom: @bottom }
}

pub fn Phrase.inks(self) -> List<Ink> {
  @before.map(mark => mark.ink()) + [@word.ink()] + @after.map(mark => mark.ink())
}

pub fn Phrase.without_repeats(self) -> Phrase {
  Phrase { ..self, before: Set.of(@before).keys(), after: Set.of(@after).keys() }
}

// Other proportions for the same type: where its short letters start, and where its high marks and
// its commas end.
pub data Face { short_top: Int, high_bottom: Int, comma_bottom: Int }

// Where the short letters start in an ordinary face, and in one whose letters are tiny.
pub type ShortTop = Int where 5 <= it <= 10
pub type TinyTop = Int where 10 <= it <= 14

// How far the high marks come down past that.
pub type Overlap = Int where 2 <= it <= 8

pub fn Face.restyle(self, inks: [Ink]) -> List<Ink> {
  inks.map(ink => match ink.text {
    "\"" | "’" => Ink { ..ink, bottom: @high_bottom }
    "," => Ink { ..ink, bottom: @comma_bottom }
    ";" => Ink { ..ink, top: @short_top, bottom: @comma_bottom }
    else => Ink { ..ink, top: if ink.top == Lettering.we.top { @short_top } else { ink.top } }
  })
}

// How far a line falls over a length of 1,000. This is two degrees either way.
pub type Fall = Int where -35 <= it <= 35

pub type Space = Int where 3 <= it <= 10

pub fn set_line(inks: [Ink], top: Int, fall: Fall, space: Int = 6, indent: Int = 0) -> List<Word> {
  var line = List<Word>(), left = indent
  for ink in inks {
    right = left + ink.width
    (at_left, at_right) = (top + left * fall / 1000, top + right * fall / 1000)
    box = rect(left, min(at_left, at_right) + ink.top, right, max(at_left, at_right) + ink.bottom)
    line.push(Word { text: ink.text, box })
    left = right + space
  }

  line
}

pub type Scale = Int where 1 <= it <= 4

// Enlarges the lines, and then moves each edge by up to a pixel, as a scan does.
pub fn scanned(printed: [List<Word>], scale: Scale, seed: u32) -> List<List<Word>> {
  var rng = random.new(seed)
  printed.map(line => line.map(word => {
    edges = [word.box.x.start, word.box.y.start, word.box.x.end, word.box.y.end]
    moved = edges.map(edge => scale * edge + rng.below(3) - 1)
    Word { ..word, box: rect(moved[0], moved[1], moved[2], max(moved[3], moved[1] + 1)) }
  }))
}

// How many lines deep an initial or a brace is, and how far from it a line starts or ends.
pub type Depth = Int where 2 <= it <= 4
pub type Standoff = Int where -2 <= it <= 10

pub type ColumnCount = Int where 2 <= it <= 3
pub type LineCount = Int where 60 <= it <= 90
pub type ColumnWidth = Int where 400 <= it <= 600
pub type Gutter = Int where 30 <= it <= 60

pub data Layout {
  columns: ColumnCount,
  lines: LineCount,
  width: ColumnWidth,
  gutter: Gutter,
  is_justified: Bool,
  seed: u32,
}

// The lines of level columns of paragraphs, in reading order. Each column starts at its own height,
// so that its lines aren't level with its neighbor's.
pub fn Layout.printed(self) -> List<List<Word>> {
  var rng = random.new(@seed), printed = List<List<Word>>()
  for column in 0..@columns {
    (left, top) = (column * (@width + @gutter), rng.below(32))
    var indent = 0
    for line in 0..@lines {
      ends_paragraph = rng.below(10) == 0
      room = if ends_paragraph { rng.between(150, @width - indent) } else { @width - indent }
      inks = words_to_fill(room, edit rng)
      spare = room - inks.sum(ink => ink.width)
      space = if @is_justified and not ends_paragraph { spare / (inks.size - 1) } else { 6 }
      printed.push(set_line(inks, top + 32 * line, 0, space, left + indent))
      indent = if ends_paragraph { 20 } else { 0 }
    }
  }

  printed
}

fn words_to_fill(width: Int, edit rng: random.Rng) -> List<Ink> {
  var inks = List<Ink>(), room = width
  loop {
    ink = Lettering.all[rng.below(Lettering.all.size)].ink()
    if ink.width > room { return inks }
    room -= ink.width + 6
    inks.push(ink)
  }
}

// How far a whole page is turned, in thousandths of a degree.
pub type Tilt = Int where -3000 <= it <= 3000

pub fn tilted(words: [Word], tilt: Tilt) -> List<Word> { askew(words, F64(tilt) / 1000.0) }
