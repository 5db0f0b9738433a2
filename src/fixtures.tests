// Pages and helpers for the tests of other modules.
import ./geometry { Rect, Span }
import ./page { Page, Word }
import ./region { Region, Side }

pub fn rect(left: Int, top: Int, right: Int, bottom: Int) -> Rect {
  Rect { x: Span { start: left, end: right }, y: Span { start: top, end: bottom } }
}

// Turns a drawing into a page. Each character is 10 wide and 20 high, and a word is 16 high. So a
// space is a gap of 10, the next row a gap of 4, and a blank row a gap of 24. Each | and - is a
// piece of a printed line.
pub fn drawn(drawing: Str) -> Page {
  var words = List<Word>(), rules = List<Rect>()
  for row, line in drawing.lines() {
    top = row * 20
    var left = 0
    for text in line.split(' ') {
      right = left + text.size * 10
      if text == "|" {
        rules.push(rect(left + 5, top, left + 5, top + 20))
      } else if text.starts_with("-") {
        rules.push(rect(left, top + 10, right, top + 10))
      } else if not text.is_empty() {
        words.push(Word { text, box: rect(left, top + 2, right, top + 18) })
      }

      left = right + 10
    }
  }

  Page { words, rules }
}

// Each word is given as LEFT TOP RIGHT BOTTOM TEXT, with a | or a new line before the next.
pub fn listed(words: Str) -> Page {
  Page.parse(words.replace("|", "\n").lines().map(word => "word {word}").join("\n"))
}

const gazette_file: [u8] = embed "../examples/gazette.page"

pub fn gazette() -> Page {
  Page.parse(gazette_file.utf8() else panic("the example is text"))
}

// Copies of the gazette that each have one bad line.
pub fn damaged_gazettes() -> List<List<u8>> {
  [
    concat([gazette_file, "word 1 2 3\n"]),
    concat(["Page 4\n", gazette_file]),
    concat([gazette_file, "word 0 0 9 9 caf", [0xe9], "\n"]),
  ]
}

// One level line, in which every box is tight around its ink.
pub fn quoted_line() -> Page {
  listed("""
    0 7 42 28 you | 48 0 110 27 said, | 116 0 122 8 "
    128 7 156 22 we | 162 7 204 22 are | 210 0 272 22 lost"
    """)
}

// One level line, in a face whose quotation mark is nearly as tall as its short letters.
pub fn small_lettered_line(mark_bottom: Int = 10) -> Page {
  listed("""
    0 0 42 21 she | 49 8 91 21 was | 98 0 107 {mark_bottom} "
    114 8 142 21 as | 149 0 219 21 sound
    """)
}

pub fn dashed_page(last_top: Int = 72) -> Page {
  listed("""
    0 0 42 21 all | 49 0 120 21 lost.
    20 45 29 48 - | 36 45 45 48 - | 52 45 61 48 -
    0 {last_top} 42 {last_top + 21} The | 49 {last_top} 120 {last_top + 21} mate
    """)
}

// Few positions and sizes, so that generated boxes often touch, overlap and tie.
pub type Position = Int where 0 <= it <= 24
pub type Extent = Int where 1 <= it <= 5
pub data Patch { x: Position, y: Position, width: Extent, height: Extent }
pub data Sketch { first: Patch, others: List<Patch>, rules: List<(Patch, Bool)> }

// The words are w0, w1 and so on.
pub fn Sketch.page(self) -> Page {
  var words = List<Word>()
  for number, patch in [@first] + @others {
    box = rect(patch.x, patch.y, patch.x + patch.width, patch.y + patch.height)
    words.push(Word { text: "w{number}", box })
  }

  rules = @rules.map(((patch, is_vertical)) => {
    (width, height) = if is_vertical { (0, patch.height * 4) } else { (patch.width * 4, 0) }
    rect(patch.x, patch.y, patch.x + width, patch.y + height)
  })

  Page { words, rules }
}

// Four columns of 25 lines, on both sides of x = 0, each with a hole. The specks are thin, and some
// reach over several columns, so most of these pages have blocked gutters.
pub data Speckled { holes: [Patch; 4], specks: [Patch; 5], rules: List<Patch> }

pub fn Speckled.page(self) -> Page {
  var boxes = List<Rect>()
  for column, hole in @holes {
    left = 12 * column - 24
    for line in 0..25 {
      if hole.y <= line < hole.y + hole.height - 1 { continue }
      boxes.push(rect(left, 4 * line, left + 13 - hole.width - line * hole.x % 3, 4 * line + 3))
    }
  }

  for patch in @specks {
    (left, top) = (2 * patch.x - 30, 4 * patch.y + patch.x % 4)
    boxes.push(rect(left, top, left + patch.width * (patch.width + 2), top + patch.height))
  }

  Page {
    words: List.filled_by(boxes.size, number => Word { text: "w{number}", box: boxes[number] }),
    rules: @rules.map(
      patch => rect(2 * patch.x - 24, patch.y, 2 * patch.x - 24, 25 * patch.height)
    ),
  }
}

// The blank rows of the two columns line up, so cut 2 runs across both of them.
pub fn misread_page() -> Page {
  drawn("""
    THE HARBOUR GAZETTE



    The ship    Buy our
    went on     fine soap.

    the rocks.  Corn rose.
    """)
}

// Columns of 160 lines, each 590 wide. The words are w0, w1 and so on, in reading order.
pub fn tall_columns(gutter: Int = 30, count: Size = 2) -> Page {
  words = List.filled_by(960 * count, number => {
    (left, top) = (number / 960 * (590 + gutter) + number % 6 * 100, number % 960 / 6 * 25)
    Word { text: "w{number}", box: rect(left, top, left + 90, top + 20) }
  })

  Page { words, rules: [] }
}

// Lies across the gutter of the tall columns, beside w245.
pub const speck = "word 575 1003 625 1013 ~\n"

// A printed line down that gutter, with a smaller speck on it that leaves a real gap on each side.
pub const lined_speck = "line 605 0 605 3995\nword 600 1003 610 1013 ~\n"

// An x across that gutter, on each of the first lines.
pub fn crosses(count: Size) -> Text {
  List.filled_by(count, line => "word 585 {25 * line} 625 {25 * line + 20} x\n").join("")
}

// The tall columns, with these lines added to their file.
pub fn columns_with(more: Str) -> Page { Page.parse(source(tall_columns().words) + more) }

// Takes out the words with these numbers.
pub fn without(page: Page, is_dropped: fn(Int) -> Bool) -> Page {
  words = page.words.filter(word => not (word.text[1..].to_int() is some(n) and is_dropped(n)))
  Page { ..page, words }
}

// The right column has a break between two articles, just where the speck juts into it.
pub fn speck_beside_a_break() -> Page { without(columns_with(speck), n => 1194 <= n <= 1211) }

pub fn tall_columns_text() -> Text {
  lines = List.filled_by(320, line => List.filled_by(6, place => "w{6 * line + place}").join(" "))
  "{lines[..160].join("\n")}\n\n{lines[160..].join("\n")}\n"
}

pub fn turned(x: Int, y: Int, degrees: F64) -> (Int, Int) {
  (sin, cos) = (degrees.to_radians().sin(), degrees.to_radians().cos())
  (nearest(F64(x) * cos - F64(y) * sin), nearest(F64(x) * sin + F64(y) * cos))
}

fn nearest(value: F64) -> Int { value.round().to_int() else panic("it's on the page") }

// Turns the top left corner of each word, and keeps its size.
pub fn askew(words: [Word], degrees: F64) -> List<Word> {
  words.map(word => {
    Rect { x, y } = word.box
    (left, top) = turned(x.start, y.start, degrees)
    Word { ..word, box: rect(left, top, left + x.length(), top + y.length()) }
  })
}

// The line of a file that lists this word, with no line ending.
pub fn word_line(word: Word) -> Text {
  Rect { x, y } = word.box
  "word {x.start} {y.start} {x.end} {y.end} {word.text}"
}

// The file that lists these words.
pub fn source(words: [Word]) -> Text { words.map(word => "{word_line(word)}\n").join("") }

// The region that a route leads to.
pub fn part_at(root: Region, route: [Side]) -> read Region {
  [side, ..] = route else return root
  some(split) = root.split else panic("the route goes on past a block")
  part_at(split.on(side), route[1..])
}
