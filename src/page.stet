// A page's word boxes and printed dividing lines, and the file that lists them.
import unicode
import ./page_file { edges, is_good_line, is_page_of, lines_of, listing, rule_on, word_on }
import ./geometry { Rect, Span, is_inside }

// Whitespace separates the words of an export, so a word can't hold any.
pub type WordText = Text where not it.is_empty() and it.bytes.all(byte => not byte.is_space())

pub data Word { text: WordText, box: Rect }
  where box.x.start < box.x.end and box.y.start < box.y.end

pub fn is_letter_or_digit(char: Char) -> Bool { unicode.is_letter(char) or unicode.is_digit(char) }

pub fn Word.is_lettered(self) -> Bool { @text.chars.any(is_letter_or_digit) }

pub fn has_lettered_word(words: [Word]) -> Bool { words.any(word => word.is_lettered()) }

// The smallest box around all of these words.
pub fn bounds(words: [Word]) -> Rect {
  require not words.is_empty()
  claim every word in words { is_inside(word.box, result) }
  claim any word in words { word.box.x.start == result.x.start }
  claim any word in words { word.box.x.end == result.x.end }
  claim any word in words { word.box.y.start == result.y.start }
  claim any word in words { word.box.y.end == result.y.end }

  var box = words[0].box
  for word in words { box = box.union(word.box) }
  box
}

// Words with no letter or digit count only if there are no others.
pub spec fn median_height(words: [Word]) -> Int {
  lettered = words.filter(word => word.is_lettered())
  if lettered.size > 0 { median_of_all(lettered) } else { median_of_all(words) }
}

spec fn median_of_all(words: [Word]) -> Int {
  heights = words.map(word => word.box.y.end - word.box.y.start)
  heights.first_where(height => is_median(heights, height)) else 0
}

// At most half of the values are lower, and fewer than half are higher.
spec fn is_median(values: [Int], median: Int) -> Bool {
  2 * values.count(value => value < median) <= values.size
    and 2 * values.count(value => value > median) < values.size
}

// The `median` that a region's gaps are scored by and have to reach. It leaves out dots and dashes,
// which say nothing of the size of the type.
pub fn median_word_height(words: [Word]) -> Int {
  require not words.is_empty()
  claim result == median_height(words)

  lettered = words.filter(word => word.is_lettered())
  if lettered.is_empty() {
    median_height_with_marks(words)
  } else {
    median_height_with_marks(lettered)
  }
}

pub fn median_height_with_marks(words: [Word]) -> Int {
  require not words.is_empty()
  claim result == median_of_all(words)

  heights = words.map(word => word.box.y.length()).sorted()
  proof rank_in_sorted(heights, words.size / 2)
  spec unsorted = words.map(word => word.box.y.end - word.box.y.start)
  prove is_median(unsorted, heights[words.size / 2]) and unsorted.has(heights[words.size / 2])
  proof median_is_unique(unsorted, heights[words.size / 2], median_of_all(words))
  heights[words.size / 2]
}

proof fn median_is_unique(values: [Int], a: Int, b: Int) {
  require is_median(values, a) and is_median(values, b)
  claim a == b

  prove if a < b {
    values.count(value => value > a) + values.count(value => value < b) >= values.size
  }

  prove if b < a {
    values.count(value => value > b) + values.count(value => value < a) >= values.size
  }
}

proof fn rank_in_sorted(sorted: [Int], at: Int) {
  require 0 <= at < sorted.size
  require every i in 0..sorted.size, j in i..sorted.size { sorted[i] <= sorted[j] }
  claim sorted.count(other => other < sorted[at]) <= at
  claim sorted.count(other => other > sorted[at]) < sorted.size - at
}

// `rules` has the box around each printed line, which printers call a rule.
pub data Page { words: List<Word>, rules: List<Rect> } where not words.is_empty()

pub type FileCoordinate = Int where -1_000_000_000 <= it <= 1_000_000_000

pub table Problem | message: LogLine {
  unknown_kind    | "expected `word`, `line` or a # comment"
  word_fields     | "expected `word LEFT TOP RIGHT BOTTOM TEXT`, with no spaces in TEXT"
  line_fields     | "expected `line X1 Y1 X2 Y2`"
  bad_coordinate  | "a coordinate has to be a whole number between -1000000000 and 1000000000"
  empty_box       | "a word's box needs LEFT < RIGHT and TOP < BOTTOM"
  no_direction    | "a printed line has to be longer than it is thick"
}

pub type ParseError = bad_line(number: Int, Problem) | no_words

ParseError is Shown {
  fn text(self) -> LogLine {
    match self {
      :bad_line(number, problem) => "line {number}: {problem.message}"
      :no_words => "the page has no words"
    }
  }
}

pub fn Page.parse(text: Str) -> Page {
  // The page has the word or the printed line of each line of the file, and nothing else.
  claim if succeeds { is_page_of(result, lines_of(text)) }

  // A file is refused only if it has no words, or for its first bad line.
  claim if fails :no_words {
    every line in lines_of(text) { is_good_line(line) and word_on(line) is none }
  }

  claim if fails :bad_line(number, _) {
    lines_of(text).find_where(line => not is_good_line(line)) == number - 1
  }

  var words = List<Word>(), rules = List<Rect>()
  lines = split_lines(text)
  for index, line in lines {
    invariant every i in 0..index { is_good_line(lines[i]) }
    invariant words.map(word => listing(word)) == lines[..index].filter_map(done => word_on(done))
    invariant rules.map(rule => edges(rule)) == lines[..index].filter_map(done => rule_on(done))

    fields = line.words().list()
    kind = fields.first() else continue
    if kind.starts_with("#") { continue }

    {
      match kind {
        "word" => words.push(parse_word(fields[1..]))
        "line" => rules.push(parse_rule(fields[1..]))
        else => fail Problem.unknown_kind
      }
    } catch problem {
      fail ParseError.bad_line(index + 1, problem)
    }
  }

  if words.is_empty() { fail ParseError.no_words }
  Page { words, rules }
}

// Whether any line is a good `word` line, as in a page that has some bad ones.
pub fn has_word_line(text: Str) -> Bool {
  claim result == page_file.lists_a_word(text)

  split_lines(text).any(line => is_word_line(line))
}

fn is_word_line(line: Str) -> Bool {
  claim result == (word_on(line) is not none)

  fields = line.words().list()
  if fields.first() != "word" { return false }
  _ = parse_word(fields[1..]) catch _ { return false }
  true
}

// Old Mac files end their lines with a CR alone, which `lines` doesn't split at.
fn split_lines(text: Str) -> List<Str> { text.lines().flat_map(line => line.split_in("\r")) }

fn parse_word(fields: [Str]) -> Word {
  claim if succeeds {
    page_file.word_of(fields) == listing(result)
  } else {
    page_file.word_of(fields) is none
  }

  [left, top, right, bottom, text] = fields else fail Problem.word_fields
  Word { text, box: Rect { x: parse_extent(left, right), y: parse_extent(top, bottom) } }
}

fn parse_extent(from: Str, to: Str) -> Span {
  (start, end) = (parse_coordinate(from), parse_coordinate(to))
  if start >= end { fail Problem.empty_box }
  Span { start, end }
}

// The ends may come in either order, and a scanned line may be slightly askew.
fn parse_rule(fields: [Str]) -> Rect {
  claim if succeeds {
    page_file.rule_of(fields) == edges(result)
  } else {
    page_file.rule_of(fields) is none
  }

  [x1, y1, x2, y2] = fields else fail Problem.line_fields
  x = Span.between(parse_coordinate(x1), parse_coordinate(x2))
  y = Span.between(parse_coordinate(y1), parse_coordinate(y2))
  if x.length() == y.length() { fail Problem.no_direction }
  Rect { x, y }
}

fn parse_coordinate(text: Str) -> FileCoordinate {
  number = text.to_int() else fail Problem.bad_coordinate
  FileCoordinate.of(number) else fail Problem.bad_coordinate
}
