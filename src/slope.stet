// Straightens a page that was scanned askew.
import ./geometry { Rect, Span }
import ./page { Page, Word }

pub type Degrees = Decimal(2)

// It's positive if the text falls toward the right.
pub type Slope = Degrees where -3 <= it <= 3

// A Decimal's own reader would also take 0.500 and 5e-1.
pub fn parse(text: Str) -> Slope? {
  (_, decimals) = text.cut('.')
  if (decimals?.size else 0) > 2 or text.bytes.any(byte => byte.is_letter()) { return none }
  Slope.of(try Degrees.read(text))
}

pub fn radians(slope: Slope) -> F64 { (F64(slope.units) / 100.0).to_radians() }

// The page has the same words and printed lines as the scan, and each has the same size.
pub spec fn only_moves(scan: Page, page: Page) -> Bool {
  page.words.size == scan.words.size
    and page.rules.size == scan.rules.size
    and (every i, word in page.words {
      word.text == scan.words[i].text and is_same_size(word.box, scan.words[i].box)
    })
    and (every i, rule in page.rules { is_same_size(rule, scan.rules[i]) })
}

spec fn is_same_size(a: Rect, b: Rect) -> Bool {
  a.x.end - a.x.start == b.x.end - b.x.start and a.y.end - a.y.start == b.y.end - b.y.start
}

// Turns the middle of each box back by the slope, around the point (0, 0).
pub fn straightened(scan: Page, slope: Slope) -> Page {
  claim only_moves(scan, result)
  claim if slope == 0 { result == scan }

  if slope == 0 { return scan }
  Page {
    words: scan.words.map(word => Word { ..word, box: turned_back(word.box, slope) }),
    rules: scan.rules.map(rule => turned_back(rule, slope)),
  }
}

fn turned_back(box: Rect, slope: Slope) -> Rect {
  (sin, cos) = (radians(slope).sin(), radians(slope).cos())
  (x, y) = (exact_middle(box.x), exact_middle(box.y))
  Rect { x: centered_on(box.x, x * cos + y * sin), y: centered_on(box.y, y * cos - x * sin) }
}

fn exact_middle(span: Span) -> F64 { F64(span.start + span.end) / 2.0 }

fn centered_on(span: Span, middle: F64) -> Span {
  shift = (middle - exact_middle(span)).round().to_int() else panic("a box doesn't move far")
  Span { start: span.start + shift, end: span.end + shift }
}
