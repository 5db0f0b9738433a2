// What a page's file means, as README.md words it. Only claims use this, and it shares no code with
// the reader in page.stet.
import ./geometry { Rect }
import ./page { Page, Word }

pub spec data Edges { left: Int, top: Int, right: Int, bottom: Int }
pub spec data Listing { box: Edges, text: List<u8> }

pub spec fn edges(box: Rect) -> Edges {
  Edges { left: box.x.start, top: box.y.start, right: box.x.end, bottom: box.y.end }
}

pub spec fn listing(word: Word) -> Listing {
  Listing { box: edges(word.box), text: word.text.bytes }
}

// A line ends at LF, CR LF or CR.
pub spec fn lines_of(text: Str) -> [Str] { text.lines().flat_map(line => line.split_in("\r")) }

// No line is passed over but a blank one or a comment.
pub spec fn is_page_of(page: Page, lines: [Str]) -> Bool {
  (every line in lines { is_good_line(line) })
    and page.words.map(word => listing(word)) == lines.filter_map(line => word_on(line))
    and page.rules.map(rule => edges(rule)) == lines.filter_map(line => rule_on(line))
}

pub spec fn lists_a_word(text: Str) -> Bool {
  any line in lines_of(text) { word_on(line) is not none }
}

pub spec fn is_good_line(line: [u8]) -> Bool {
  kind = line.word_list().first() else return true
  kind.starts_with("#") or word_on(line) is not none or rule_on(line) is not none
}

pub spec fn word_on(line: [u8]) -> Listing? {
  fields = line.word_list()
  if fields.size > 0 and fields[0] == "word" { word_of(fields[1..]) } else { none }
}

pub spec fn rule_on(line: [u8]) -> Edges? {
  fields = line.word_list()
  if fields.size > 0 and fields[0] == "line" { rule_of(fields[1..]) } else { none }
}

// LEFT TOP RIGHT BOTTOM TEXT
pub spec fn word_of(fields: [[u8]]) -> Listing? {
  if fields.size != 5 { return none }
  box = try four_numbers(fields)
  if box.left < box.right and box.top < box.bottom {
    Listing { box, text: fields[4] }
  } else {
    none
  }
}

// X1 Y1 X2 Y2
pub spec fn rule_of(fields: [[u8]]) -> Edges? {
  if fields.size != 4 { return none }
  Edges { left: x1, top: y1, right: x2, bottom: y2 } = try four_numbers(fields)
  box = Edges { left: min(x1, x2), top: min(y1, y2), right: max(x1, x2), bottom: max(y1, y2) }
  if box.right - box.left != box.bottom - box.top { box } else { none }
}

spec fn four_numbers(fields: [[u8]]) -> Edges? {
  Edges {
    left: try coordinate(try fields.get(0)),
    top: try coordinate(try fields.get(1)),
    right: try coordinate(try fields.get(2)),
    bottom: try coordinate(try fields.get(3)),
  }
}

spec fn coordinate(field: [u8]) -> Int? {
  number = try parsed_int(field)
  if -1_000_000_000 <= number <= 1_000_000_000 { number } else { none }
}
