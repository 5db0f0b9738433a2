// A page's word boxes and printed dividing lines, and the file that lists them.
import ./geometry { Coordinate, Rect, Span, is_inside }

// Whitespace separates the words of an export, so a word can't hold any.
pub type WordText = Text where not it.is_empty() and it.bytes.all(byte => not byte.is_space())

pub data Word { text: WordText, box: Rect }
  where box.x.start < box.x.end and box.y.start < box.y.end

// The smallest box around all of these words.
pub fn bounds(words: [Word]) -> Rect {
  require not words.is_empty()
  claim every word in words { is_inside(word.box, result) }

  var box = words[0].box
  for word in words { box = box.union(word.box) }
  box
}

// The median height of these words' boxes.
pub fn type_size(words: [Word]) -> Int {
  require not words.is_empty()

  words.map(word => word.box.y.length()).sorted()[words.size / 2]
}

// `rules` has the box around each printed line, which printers call a rule.
pub data Page { words: List<Word>, rules: List<Rect> } where not words.is_empty()

pub table Problem | message: LogLine {
  unknown_kind    | "expected `word`, `line` or a # comment"
  word_fields     | "expected `word LEFT TOP RIGHT BOTTOM TEXT`, with no spaces in TEXT"
  line_fields     | "expected `line X1 Y1 X2 Y2`"
  bad_coordinate  | "a coordinate has to be a whole number between -1000000000 and 1000000000"
  empty_box       | "a word's box needs LEFT < RIGHT and TOP < BOTTOM"
  no_direction    | "a printed line has to be longer than it is thick"
}

pub type ParseError = bad_line(number: Int, Problem) | no_words

ParseError is Shown {
  fn text(self) -> LogLine {
    match self {
      :bad_line(number, problem) => "line {number}: {problem.message}"
      :no_words => "the page has no words"
    }
  }
}

pub fn Page.parse(text: Str) -> Page {
  var words = List<Word>(), rules = List<Rect>()
  for index, line in text.lines() {
    fields = line.words().list()
    kind = fields.first() else continue
    if kind.starts_with("#") { continue }

    {
      match kind {
        "word" => words.push(parse_word(fields[1..]))
        "line" => rules.push(parse_rule(fields[1..]))
        else => fail Problem.unknown_kind
      }
    } catch problem {
      fail ParseError.bad_line(index + 1, problem)
    }
  }

  if words.is_empty() { fail ParseError.no_words }
  Page { words, rules }
}

fn parse_word(fields: [Str]) -> Word {
  [left, top, right, bottom, text] = fields else fail Problem.word_fields
  Word { text, box: Rect { x: parse_extent(left, right), y: parse_extent(top, bottom) } }
}

fn parse_extent(from: Str, to: Str) -> Span {
  (start, end) = (parse_coordinate(from), parse_coordinate(to))
  if start >= end { fail Problem.empty_box }
  Span { start, end }
}

// The ends may come in either order, and a scanned line may be slightly askew.
fn parse_rule(fields: [Str]) -> Rect {
  [x1, y1, x2, y2] = fields else fail Problem.line_fields
  x = Span.between(parse_coordinate(x1), parse_coordinate(x2))
  y = Span.between(parse_coordinate(y1), parse_coordinate(y2))
  if x.length() == y.length() { fail Problem.no_direction }
  Rect { x, y }
}

fn parse_coordinate(text: Str) -> Coordinate {
  number = text.to_int() else fail Problem.bad_coordinate
  Coordinate.of(number) else fail Problem.bad_coordinate
}
