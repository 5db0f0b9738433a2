// Describes a word by all that its line depends on, and says how it stands to another.
import unicode
import ../geometry { Rect, Span }
import ../page { Word, is_letter_or_digit }

// These sizes are in percent of the type's height. A short letter is about half as wide as that,
// and two thirds as high.
const tiny_width = 40            // narrower than a short letter
const tiny_height = 60           // lower than a short letter
const footnote_digit_width = 50  // no wider than a short letter
const footnote_height = 75       // clearly lower than an ordinary figure
const blank_height = 50          // too thin to be a box that was given its whole line's height
const ordinary_height = 300      // a taller box could be level with several lines

// A mark is small beside a word if it has at most this percent of the word's height. The limit is
// lower in the middle of a line, where a mark such as ; or ! is shaped much like a letter.
table small_mark_height(place: Place) -> Int {
  :middle       => 60
  :high or :low => 75
}

// Two words are near if the space between them is at most this many heights of the type.
const near_heights = 3

// A line that slopes by two degrees rises or falls by one unit in this many.
const length_per_drift = 28

const short_letters = ascii_set("acemnorsuvwxz")

pub type Place = high | middle | low

// Where in its line a mark is usually printed. A scan can misread it, so this is only a hint.
fn usual_place(text: Str) -> Place {
  if text.chars.all(char => char is '"' | '\'' | '`' | '‘' | '’' | '“' | '”' | '*') { return :high }
  if text.chars.all(char => char is ',' | '.' | '…' | '„' | '_') { :low } else { :middle }
}

fn is_tall_letter(char: Char) -> Bool {
  char is 'b' | 'd' | 'f' | 'h' | 'k' | 'l' | 't'
    or unicode.is_upper(char)
    or unicode.is_digit(char)
}

pub type Kind =
  | word   // it has letters or digits, and so covers the middle of its line
  | mark   // it has none, or is tiny, and may sit wholly above that middle or hang below it
  | blank  // it's a thin mark of underscores, and may lie wholly under its line

pub type Shape {
  pub readonly box: Rect,
  pub readonly kind: Kind,
  pub readonly is_single: Bool,  // it has at most one letter or digit
  pub readonly has_tall_letter: Bool,
  pub readonly first_char: Char,
  is_footnote: Bool,
  pub readonly place: Place,
}

// A word like "was" is only about two thirds as high as the tall letters of its type.
fn full_height(word: Word) -> Int {
  height = word.box.y.length()
  if word.text.bytes.all(byte => short_letters.has(byte)) { 3 * height / 2 } else { height }
}

// How high the type's tall letters are, which is what "the type's height" means in this folder. It
// isn't the median word height that cuts go by, since short words count at their full height, and
// each word counts by its width, so that tiny ones have little say. If there are only marks, it's a
// guess that their letters would be twice as tall.
pub fn full_type_height(words: [Word]) -> Int {
  sizes = words.filter_map(word => {
    if word.is_lettered() { (full_height(word), word.box.x.length()) } else { none }
  })

  var remaining = sizes.sum(((_, width)) => width) / 2
  for (height, width) in sizes.sorted_by(((height, _)) => height) {
    remaining -= width
    if remaining < 0 { return height }
  }

  2 * (words.map(word => word.box.y.length()).max() else 0)
}

pub fn Shape.new(word: Word, type_height: Int) -> Shape {
  kind = kind_of(word, type_height)
  Shape {
    box: word.box,
    kind,
    is_single: word.text.chars.filter(is_letter_or_digit).size <= 1,
    has_tall_letter: kind is :word and word.text.chars.any(is_tall_letter),
    first_char: word.text.chars.first() else panic("a word isn't empty"),
    is_footnote: is_footnote_number(word, type_height),
    place: usual_place(word.text),
  }
}

fn kind_of(word: Word, type_height: Int) -> Kind {
  if is_blank(word, type_height) { return :blank }
  if is_tiny(word.box, type_height) or not word.is_lettered() { :mark } else { :word }
}

fn is_blank(word: Word, type_height: Int) -> Bool {
  word.text.bytes.all(byte => byte == '_') and is_at_most(word.box.y, blank_height, of: type_height)
}

// No ordinary letter is this small, so it's a raised number or a mark that was misread.
fn is_tiny(box: Rect, type_height: Int) -> Bool {
  is_at_most(box.x, tiny_width, of: type_height) and is_at_most(box.y, tiny_height, of: type_height)
}

fn is_footnote_number(word: Word, type_height: Int) -> Bool {
  word.text.bytes.all(byte => byte.is_digit())
    and is_at_most(word.box.y, footnote_height, of: type_height)
    and is_at_most(word.box.x, word.text.size * footnote_digit_width, of: type_height)
}

fn is_at_most(side: Span, percent: Int, of: Int) -> Bool { 100 * side.length() <= percent * of }

// A blank counts as a mark.
pub fn Shape.is_mark(self) -> Bool { @kind is not :word }

// A footnote's number that's too big to be a mark is still raised clear of a dash or a comma.
pub fn Shape.shows_its_line(self) -> Bool { not (@is_mark() or @is_footnote) }

pub fn Shape.is_usually_high(self) -> Bool { @place is :high }

pub fn Shape.height(self) -> Int { @box.y.length() }

pub fn shorter_and_taller(a: Shape, b: Shape) -> (Shape, Shape) {
  if a.height() < b.height() { (a, b) } else { (b, a) }
}

pub fn upper_and_lower(a: Shape, b: Shape) -> (Shape, Shape) {
  if a.box.y.start < b.box.y.start { (a, b) } else { (b, a) }
}

pub fn mark_and_word(a: Shape, b: Shape) -> (Shape, Shape)? {
  if a.is_mark() == b.is_mark() { none } else if a.is_mark() { (a, b) } else { (b, a) }
}

pub fn Shape.is_small_mark_beside(self, word: Shape) -> Bool {
  @is_mark()
    and not word.is_mark()
    and is_at_most(@box.y, small_mark_height(@place), of: word.height())
}

pub fn are_near(a: Shape, b: Shape, type_height: Int) -> Bool {
  -a.box.x.shared(b.box.x) <= near_heights * max(max(a.height(), b.height()), type_height)
}

pub fn are_in_line(a: Shape, b: Shape) -> Bool { a.box.y.shares_half(b.box.y) }

// Whether two words are so plainly level that neither a slope nor a large box could explain it.
pub fn are_surely_level(a: Shape, b: Shape, type_height: Int) -> Bool {
  (short, tall) = shorter_and_taller(a, b)
  not (a.is_mark() or b.is_mark())
    and is_at_most(tall.box.y, ordinary_height, of: type_height)
    and short.is_level_with(tall)
}

// Whether it shares half of its height with the other, beyond what a slope could account for.
pub fn Shape.is_level_with(self, other: Shape) -> Bool {
  2 * (@box.y.shared(other.box.y) - drift(@box.x.shared(other.box.x))) >= @height()
}

// Whether one is over the other, so that they can't be on the same line. Neighbors may overlap as
// italics do, by less than half of the narrower one's width and of the taller one's height.
pub fn are_stacked(a: Shape, b: Shape) -> Bool {
  (short, tall) = shorter_and_taller(a, b)
  narrower = min(a.box.x.length(), b.box.x.length())
  if 2 * a.box.x.shared(b.box.x) < min(narrower, tall.height()) { return false }

  if short.is_small_mark_beside(tall) {
    a.box.y.shared(b.box.y) < short.height()
  } else {
    not are_in_line(a, b)
  }
}

// Whether a blank is where it would be printed in the word's line.
pub fn Shape.is_at_foot_of(self, word: Shape) -> Bool {
  not @is_high_beside(word) and not @is_too_far_under(word.box.y.end, word.height())
}

// A blank's top may be under the foot of its line's letters by up to a quarter of their height.
pub fn Shape.is_too_far_under(self, foot: Int, height: Int) -> Bool {
  4 * (@box.y.start - foot) > height
}

// Whether a blank is too high to be at the foot of the other's line. It is if it's level with a
// high mark, or with the top third of anything else.
pub fn Shape.is_high_beside(self, other: Shape) -> Bool {
  if other.place is :high { return @box.y.start < other.box.y.end }
  3 * (@box.y.middle() - other.box.y.start) < other.height()
}

// Where the letters of a mark's line would stand, if it's at its usual place.
pub fn Shape.foot_of_line(self, type_height: Int) -> Int {
  match @place {
    :high => @box.y.start + type_height
    :middle => @box.y.middle() + type_height / 2
    :low => @box.y.end
  }
}

// A high or low mark can be as tall as a short word, and still lie mostly above or below it. But it
// sticks out by less than their height, unlike a box of that size that's a whole line away. Other
// marks, such as ; or a dagger, keep within the height of their own line's tall words.
pub fn Shape.overhangs(self, word: Shape) -> Bool {
  overhang = @box.y.union(word.box.y).length() - word.height()
  overhang < max(@height(), word.height())
    and not (@place is :middle and word.has_tall_letter)
    and @reaches(word, is_near: false)
}

// Whether a high or low mark touches the word, allowing for a slope.
pub fn Shape.touches(self, word: Shape) -> Bool { @place is not :middle and @clearance(word) <= 0 }

// Tall letters, and so high marks, can rise above short ones by as much as twice their height.
pub fn Shape.is_in_headroom_of(self, word: Shape) -> Bool {
  @place is not :low and not word.has_tall_letter and 0 < @rise_above(word) <= 2 * word.height()
}

pub fn Shape.rise_above(self, word: Shape) -> Int { word.box.y.start - @box.y.start }

// A guess at whether the mark is in a short word's line, for when that has no tall letter to go by.
// A high mark that clears the word by over three quarters of its height is likelier to be a row.
pub fn Shape.just_clears(self, word: Shape) -> Bool {
  @reaches(word, is_near: false) or (@place is :high and 4 * @clearance(word) <= 3 * word.height())
}

// How far the mark is above or below the word, less what a slope between them could account for.
pub fn Shape.clearance(self, word: Shape) -> Int {
  -@box.y.shared(word.box.y) - drift(@box.x.shared(word.box.x))
}

// How far a sloping line may rise or fall over this distance.
fn drift(distance: Int) -> Int { distance.abs() / length_per_drift }

// A high mark can clear the top of a short word, and on a slope a low one can clear the bottom. On
// the other side a mark has to overlap the word, and by a third of its own height, to tell it from
// a row of asterisks that touches the tails of the line above.
pub fn Shape.reaches(self, word: Shape, is_near: Bool) -> Bool {
  shared = @box.y.shared(word.box.y)
  is_above = @box.y.start < word.box.y.start
  leeway = @height() / 2 + drift(@box.x.start - word.box.x.start)
  match (@place, is_above) {
    (:high, true) | (:low, false) => -shared <= min(leeway, @height())
    // A raised dagger or number gets much the same leeway, but not a long, thin mark such as ;
    (:middle, true) => -shared <= min(@height(), @box.x.length()) / 2
    (:middle, false) if is_near => shared > 0
    (:high | :middle, false) | (:low, true) => 3 * shared >= @height()
  }
}
