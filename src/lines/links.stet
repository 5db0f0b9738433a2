// Finds the pairs of words in a block that may be on the same printed line, and ranks them.
import unicode
import ../geometry { Rect, Span }
import ../page { Word, is_letter_or_digit }

// The space between two words, in heights of the type, up to which they're near and beyond which
// they're far apart.
const near_heights = 3
const far_heights = 8

// The weaker doubtful links rank as if they were this many heights longer. So they wait until the
// lines around them are joined, but go before a far line that has sloped level with the mark.
const delay_heights = 5

// A line's high and low marks together span at most this many times the height of the taller one.
const mark_heights = 4

const short_letters = ascii_set("acemnorsuvwxz")

type Place = high | middle | low

// Where in its line a mark is usually printed. A scan can misread it, so this is only a hint.
fn usual_place(text: Str) -> Place {
  if text.chars.all(char => char is '"' | '\'' | '`' | '‘' | '’' | '“' | '”' | '*') { return :high }
  if text.chars.all(char => char is ',' | '.' | '…' | '„' | '_') { :low } else { :middle }
}

fn is_tall_letter(char: Char) -> Bool {
  char is 'b' | 'd' | 'f' | 'h' | 'k' | 'l' | 't'
    or unicode.is_upper(char)
    or unicode.is_digit(char)
}

// All that matters of a word here. Words with letters all cover the middle of their line, but a
// mark may sit wholly above that, or hang below it.
pub type Shape {
  pub readonly box: Rect,
  pub readonly is_mark: Bool,
  pub readonly is_single: Bool,  // it has at most one letter or digit
  pub readonly has_tall_letter: Bool,
  pub readonly first_char: Char,
  pub readonly is_blank: Bool,  // it's a thin word of underscores
  is_footnote: Bool,
  place: Place,
}

// The reasons to think that two words share a line, strongest first.
pub type Evidence =
  | level         // they're near, and share most of their height
  | uneven        // they're near, and overlap less or are a word and its mark
  | in_line       // their heights suit one line, however far apart they are
  | high_and_low  // they're near, and are marks that one line is high enough for
  | in_place      // they're marks at their usual places in one line, however far apart they are

// `left` and `right` are positions in the block's words. The link only counts while each word in
// `strays` is in a line of nothing but marks. That stops a mark that touches two lines from joining
// them into one. A link `is_doubtful` if its one stray could as well be in a row of its own, for
// all that the two boxes show, so that the rest of the word's line has to decide.
pub data Link {
  left: Size,
  right: Size,
  evidence: Evidence,
  strays: List<Size> = [],
  is_doubtful: Bool = false,
}

// A word like "was" is only about two thirds as high as the tall letters of its type.
fn full_height(word: Word) -> Int {
  height = word.box.y.length()
  if word.text.bytes.all(byte => short_letters.has(byte)) { 3 * height / 2 } else { height }
}

// The median full height of the lettered words, each counted by its width so that tiny ones have
// little say. If there are only marks, it's a guess at the letters that would go with them.
pub fn typical_height(words: [Word]) -> Int {
  sizes = words.filter_map(word => {
    if word.is_lettered() { (full_height(word), word.box.x.length()) } else { none }
  })

  var remaining = sizes.sum(((_, width)) => width) / 2
  for (height, width) in sizes.sorted_by(((height, _)) => height) {
    remaining -= width
    if remaining < 0 { return height }
  }

  2 * (words.map(word => word.box.y.length()).max() else 0)
}

// A mark has no letter or digit, or else is tiny, like a footnote's number or a misread comma.
pub fn Shape.new(word: Word, text_height: Int) -> Shape {
  (width, height) = (word.box.x.length(), word.box.y.length())
  is_tiny = 5 * width <= 2 * text_height and 5 * height <= 3 * text_height
  is_mark = is_tiny or not word.is_lettered()
  is_footnote = word.text.bytes.all(byte => byte.is_digit())
    and 4 * height <= 3 * text_height
    and 2 * width <= word.text.size * text_height
  Shape {
    box: word.box,
    is_mark,
    is_single: word.text.chars.filter(is_letter_or_digit).size <= 1,
    has_tall_letter: not is_mark and word.text.chars.any(is_tall_letter),
    first_char: word.text.chars.first() else panic("a word isn't empty"),
    is_blank: word.text.bytes.all(byte => byte == '_') and 2 * height <= text_height,
    is_footnote,
    place: usual_place(word.text),
  }
}

// A footnote's number that's too big to be a mark is still raised clear of a dash or a comma.
pub fn Shape.shows_its_line(self) -> Bool { not (@is_mark or @is_footnote) }

pub fn Shape.is_usually_high(self) -> Bool { @place is :high }

pub fn Shape.height(self) -> Int { @box.y.length() }

fn shorter_and_taller(a: Shape, b: Shape) -> (Shape, Shape) {
  if a.height() < b.height() { (a, b) } else { (b, a) }
}

fn upper_and_lower(a: Shape, b: Shape) -> (Shape, Shape) {
  if a.box.y.start < b.box.y.start { (a, b) } else { (b, a) }
}

fn mark_and_word(a: Shape, b: Shape) -> (Shape, Shape)? {
  if a.is_mark == b.is_mark { none } else if a.is_mark { (a, b) } else { (b, a) }
}

// A mark that's about as tall as the word, such as ; or !, is first tried like any other word.
pub fn Shape.is_small_mark_beside(self, word: Shape) -> Bool {
  max_percent = if @place is :middle { 60 } else { 75 }
  @is_mark and not word.is_mark and 100 * @height() <= max_percent * word.height()
}

pub fn are_near(a: Shape, b: Shape, text_height: Int) -> Bool {
  -a.box.x.shared(b.box.x) <= near_heights * max(max(a.height(), b.height()), text_height)
}

// Whether two lettered words are level.
pub fn are_surely_level(a: Shape, b: Shape, text_height: Int) -> Bool {
  (short, tall) = shorter_and_taller(a, b)
  not (a.is_mark or b.is_mark) and tall.height() <= 3 * text_height and short.is_level_with(tall)
}

// Whether it shares half of its height with the other, beyond what a slope could account for.
pub fn Shape.is_level_with(self, other: Shape) -> Bool {
  2 * (@box.y.shared(other.box.y) - drift(@box.x.shared(other.box.x))) >= @height()
}

// Whether one is over the other, so that they can't be on the same line. Neighbors may overlap a
// little, as italics do.
pub fn are_stacked(a: Shape, b: Shape) -> Bool {
  (short, tall) = shorter_and_taller(a, b)
  narrower = min(a.box.x.length(), b.box.x.length())
  if 2 * a.box.x.shared(b.box.x) < min(narrower, tall.height()) { return false }

  shared = a.box.y.shared(b.box.y)
  if short.is_small_mark_beside(tall) {
    shared < short.height()
  } else {
    2 * shared < short.height()
  }
}

// Returns the links between words that are sorted from left to right, best first. Each word is only
// compared with those that can be seen by looking left from it.
pub fn find_links(shapes: [Shape], text_height: Int) -> List<Link> {
  tallest = shapes.map(shape => shape.height()).max() else 0

  // Two words whose tops are further apart than this are never linked.
  reach = mark_heights * tallest
  var links = List<Link>(), visible = List<Size>()  // `visible` is kept in order of their tops.
  for right, shape in shapes {
    top = shape.box.y.start
    start = visible.partition_point(left => shapes[left].box.y.start < top - reach)
    end = visible.partition_point(left => shapes[left].box.y.start <= top + reach)
    for left in visible[start..end] {
      if link_between(shapes, left, right, text_height) is some(link) { links.push(link) }
    }

    for at in reverse start..end {
      if shape.hides(shapes[visible[at]]) { visible.remove(at) }
    }

    visible.insert(visible.partition_point(left => shapes[left].box.y.start <= top), right)
  }

  links.sorted_by(link => {
    (a, b) = (shapes[link.left], shapes[link.right])
    is_weak = link.evidence is :in_line and (link.is_doubtful or is_high_mark_at_foot(a, b))
    delay = if is_weak { delay_heights * tallest } else { 0 }
    (Int(link.evidence), link.evidence.rank(a, b) + delay)
  })
}

// That's likelier to be the next line's mark, which a slope has brought level with the word's tail.
fn is_high_mark_at_foot(a: Shape, b: Shape) -> Bool {
  (mark, word) = mark_and_word(a, b) else return false
  mark.is_usually_high() and mark.box.y.start > word.box.y.middle()
}

// Among links with the same evidence, the one with the lowest rank is best.
fn Evidence.rank(self, left: Shape, right: Shape) -> Int {
  match self {
    :level | :in_line | :in_place => right.box.x.start - left.box.x.end
    :uneven => misalignment(left, right)
    // A low mark is as close to the next row's high ones as to its own, so go from the top down.
    :high_and_low => min(left.box.y.start, right.box.y.start)
  }
}

// How far a mark's middle is from its usual place beside a word. Of two words or two marks, the
// shorter one is placed beside the taller.
fn misalignment(a: Shape, b: Shape) -> Int {
  (placed, anchor) = mark_and_word(a, b) else shorter_and_taller(a, b)
  expected = match placed.place {
    :high => anchor.box.y.start
    :middle => anchor.box.y.middle()
    :low => anchor.box.y.end
  }

  (placed.box.y.middle() - expected).abs()
}

// Whether later words should no longer be linked to the earlier one.
fn Shape.hides(self, earlier: Shape) -> Bool {
  shared = @box.y.shared(earlier.box.y)

  // What covers a blank may be the top of the next line.
  if earlier.is_blank and not @is_blank { return not @is_mark and earlier.is_at_foot_of(self) }

  // A long link mustn't pass through another line that slopes across it.
  is_far = @box.x.start - earlier.box.x.end > far_heights * @height()
  if is_far and not @is_mark and 2 * shared >= min(@height(), earlier.height()) { return true }

  // A dash says where its line is, which a high or low mark that covers it can't.
  if @place is not :middle and earlier.is_mark and earlier.place is :middle { return false }
  if @is_mark == earlier.is_mark { return 4 * shared >= 3 * earlier.height() }

  // A mark leaves the word before it in view, so that the line carries on from that word. And a
  // word leaves a mark in view, since it may be the next line's. Only one that dwarfs the other
  // hides it, which keeps huge boxes from each being linked to all the small ones.
  shared == earlier.height() and @height() >= 8 * earlier.height()
}

fn link_between(shapes: [Shape], left: Size, right: Size, text_height: Int) -> Link? {
  (a, b) = (shapes[left], shapes[right])
  (short, tall) = shorter_and_taller(a, b)
  shared = a.box.y.shared(b.box.y)
  is_in_line = 2 * shared >= short.height()
  is_near = are_near(a, b, text_height)
  stray = if a.is_mark { left } else { right }

  if a.is_blank != b.is_blank { return link_to_blank(shapes, left, right, text_height) }

  if short.is_small_mark_beside(tall) {
    if short.reaches(tall, is_near) {
      evidence: Evidence = if is_near { :uneven } else { :in_line }
      return Link { left, right, evidence, strays: if is_in_line { [] } else { [stray] } }
    }
  } else if a.is_mark and b.is_mark {
    // Only like marks count as level, since a comma can overlap a quotation mark on the next line.
    if is_near and 4 * shared >= 3 * tall.height() { return Link { left, right, evidence: :level } }
    if is_near and not is_in_line and fit_one_row(short, tall, text_height) {
      return Link { left, right, evidence: :high_and_low, strays: [left, right] }
    }

    if not is_in_line and are_usually_placed(a, b, text_height) {
      return Link { left, right, evidence: :in_place, strays: [left, right] }
    }
  } else if is_near {
    if 3 * shared >= 2 * short.height() { return Link { left, right, evidence: :level } }
    if 3 * shared >= short.height()
        or is_superscript(a, b)
        or is_raised_or_lowered(short.box.y, tall.box.y, text_height) {
      return Link { left, right, evidence: :uneven }
    }
  }

  if is_in_line { return Link { left, right, evidence: :in_line } }

  (mark, word) = try mark_and_word(a, b)
  is_possible = mark.overhangs(word)
    or (mark.touches(word) and mark.reaches(word, is_near))
    or mark.is_in_headroom_of(word)
  if not is_possible { return none }

  evidence: Evidence = if is_near and mark.overhangs(word) { :uneven } else { :in_line }
  Link { left, right, evidence, strays: [stray], is_doubtful: true }
}

// A blank can lie wholly under its own line, and so be closer to the next one.
fn link_to_blank(shapes: [Shape], left: Size, right: Size, text_height: Int) -> Link? {
  (stray, beside) = if shapes[left].is_blank { (left, right) } else { (right, left) }
  (blank, other) = (shapes[stray], shapes[beside])
  is_in_line = 2 * blank.box.y.shared(other.box.y) >= min(blank.height(), other.height())
  if blank.is_at_foot_of(other) and not other.is_mark {
    evidence: Evidence = if are_near(blank, other, text_height) { :uneven } else { :in_line }
    return Link { left, right, evidence, strays: if is_in_line { [] } else { [stray] } }
  }

  is_high = blank.is_high_beside(other)
  if is_in_line {
    return Link { left, right, evidence: :in_place, strays: [stray], is_doubtful: is_high }
  }

  fits_row = other.is_mark
    and not is_high
    and 4 * (blank.box.y.start - other.foot_of_line(text_height)) <= text_height
  if fits_row {
    Link { left, right, evidence: :in_place, strays: [left, right] }
  } else {
    none
  }
}

// Whether a blank is below a word's top third, and under the word by at most a quarter of its
// height.
fn Shape.is_at_foot_of(self, word: Shape) -> Bool {
  not @is_high_beside(word) and 4 * (@box.y.start - word.box.y.end) <= word.height()
}

fn Shape.is_high_beside(self, other: Shape) -> Bool {
  if other.place is :high { return @box.y.start < other.box.y.end }
  3 * (@box.y.middle() - other.box.y.start) < other.height()
}

// Where the letters of a mark's line would stand, if it's at its usual place.
fn Shape.foot_of_line(self, text_height: Int) -> Int {
  match @place {
    :high => @box.y.start + text_height
    :middle => @box.y.middle() + text_height / 2
    :low => @box.y.end
  }
}

// A high or low mark can be as tall as a short word, and still lie mostly above or below it. But it
// sticks out by less than their height, unlike a box of that size that's a whole line away. Other
// marks, such as ; or a dagger, keep within the height of their own line's tall words.
pub fn Shape.overhangs(self, word: Shape) -> Bool {
  overhang = @box.y.union(word.box.y).length() - word.height()
  overhang < max(@height(), word.height())
    and not (@place is :middle and word.has_tall_letter)
    and @reaches(word, is_near: false)
}

// Whether a high or low mark touches the word, allowing for a slope.
pub fn Shape.touches(self, word: Shape) -> Bool { @place is not :middle and @clearance(word) <= 0 }

// Tall letters, and so high marks, can rise above short ones by as much as twice their height.
fn Shape.is_in_headroom_of(self, word: Shape) -> Bool {
  @place is not :low and not word.has_tall_letter and 0 < @rise_above(word) <= 2 * word.height()
}

pub fn Shape.rise_above(self, word: Shape) -> Int { word.box.y.start - @box.y.start }

// A guess at whether the mark is in a short word's line, for when that has no tall letter to go by.
pub fn Shape.just_clears(self, word: Shape) -> Bool {
  @reaches(word, is_near: false) or (@place is :high and 4 * @clearance(word) <= 3 * word.height())
}

// How far the mark is above or below the word, less what a slope between them could account for.
pub fn Shape.clearance(self, word: Shape) -> Int {
  -@box.y.shared(word.box.y) - drift(@box.x.shared(word.box.x))
}

// How far a line that slopes by two degrees rises or falls over this distance.
fn drift(distance: Int) -> Int { distance.abs() / 28 }

// A high mark can clear the top of a short word, and on a slope a low one can clear the bottom. On
// the other side a mark has to overlap the word, and by enough to tell it from a row of asterisks
// that touches the tails of the line above.
fn Shape.reaches(self, word: Shape, is_near: Bool) -> Bool {
  shared = @box.y.shared(word.box.y)
  is_above = @box.y.start < word.box.y.start
  leeway = @height() / 2 + drift(@box.x.start - word.box.x.start)
  match (@place, is_above) {
    (:high, true) | (:low, false) => -shared <= min(leeway, @height())
    // A raised dagger or number gets much the same leeway, but not a long, thin mark such as ;
    (:middle, true) => -shared <= min(@height(), @box.x.length()) / 2
    (:middle, false) if is_near => shared > 0
    (:high | :middle, false) | (:low, true) => 3 * shared >= @height()
  }
}

// Small letters, such as the raised "th" of a date, may only just overlap the word beside them.
fn is_raised_or_lowered(short: Span, tall: Span, text_height: Int) -> Bool {
  shared = short.shared(tall)
  shared > 0
    and 2 * (short.length() - shared) <= tall.length()
    and fit_one_line(short, tall, text_height)
}

// A tall letter or two, or a footnote's number, may stand mostly above a short word.
fn is_superscript(a: Shape, b: Shape) -> Bool {
  (upper, lower) = upper_and_lower(a, b)
  upper.has_tall_letter
    and not (lower.has_tall_letter or lower.is_mark)
    and upper.box.y.shared(lower.box.y) > 0
    and upper.box.x.length() <= 2 * lower.height()
    and 3 * upper.height() <= 4 * lower.height()
}

// Unless the upper mark is usually printed higher than the other, they're likelier to be two rows.
fn fit_one_row(short: Shape, tall: Shape, text_height: Int) -> Bool {
  (upper, lower) = upper_and_lower(short, tall)
  is_usual = Int(upper.place) < Int(lower.place)
  fit_one_line(short.box.y, tall.box.y, if is_usual { text_height } else { 2 * text_height / 3 })
}

// The upper mark is one that's usually printed higher, and the lower is too close to be a row down.
fn are_usually_placed(a: Shape, b: Shape, text_height: Int) -> Bool {
  (upper, lower) = upper_and_lower(a, b)
  Int(upper.place) < Int(lower.place) and lower.box.y.middle() - upper.box.y.middle() <= text_height
}

// A line is less than twice the height of its type, from its highest ink to its lowest.
fn fit_one_line(short: Span, tall: Span, text_height: Int) -> Bool {
  short.union(tall).length() <= min(mark_heights * tall.length(), 2 * text_height)
}
