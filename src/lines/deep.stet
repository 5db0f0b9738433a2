// Finds the words that are as deep as several lines, such as braces and large initials. Each is
// level with all of those lines, so it's set aside until they're in order.
import ../geometry { Rect }
import ./shape { Shape, are_stacked, full_type_height }
import ../page { Word, has_lettered_word }

// How many words to each side of a word are consulted, and in how many bands from its top.
const context = 8

// The words whose middles are in one strip across the block, which is as high as the type.
// `members` has their positions, in order.
data Band { number: Int, members: List<Size> }

// A block's words, arranged so that those beside any one of them are quick to find.
type Survey { shapes: List<Shape>, body_height: Int, has_letters: Bool, bands: List<Band> }

// A word that's set aside goes in the same line as its `anchor`. That's the deep word itself, or
// the initial that a quotation mark opens.
pub data Aside { word: Word, anchor: Word }

pub data Parted { ordinary: List<Word>, aside: List<Aside> }

pub spec fn words_of(aside: [Aside]) -> [Word] { aside.map(item => item.word) }

// Takes words that are sorted from left to right, and keeps that order in both parts.
pub fn set_aside(words: [Word]) -> Parted {
  claim is_permutation(result.ordinary + words_of(result.aside), words)

  anchors = Survey.new(words).anchors()
  var ordinary = List<Word>(), aside = List<Aside>()
  for at, word in words {
    invariant is_permutation(ordinary + words_of(aside), words[..at])

    match anchors.get(at) {
      some(anchor) => aside.push(Aside { word, anchor: words[anchor] })
      none => ordinary.push(word)
    }
  }

  Parted { ordinary, aside }
}

// The height of the ordinary type, before it's known which words are deep. It leaves out the
// tallest word, since an initial's can be wider than the rest of a short story.
fn body_type_height(words: [Word]) -> Int {
  var lettered = words.filter(word => word.is_lettered())
  if lettered.size < 2 { return full_type_height(words) }

  lettered.remove(lettered.find_max_by(word => word.box.y.length()) else panic("there are two"))
  full_type_height(lettered)
}

fn Survey.new(words: [Word]) -> Survey {
  body_height = body_type_height(words)
  var members = Map<Int, List<Size>>()
  for at, word in words {
    members.get_or_insert(word.box.y.middle().floor_div(body_height), []).push(at)
  }

  Survey {
    shapes: words.map(word => Shape.new(word, body_height)),
    body_height,
    has_letters: has_lettered_word(words),
    bands: members
      .map((number, found) => Band { number, members: found })
      .sorted_by(band => band.number),
  }
}

// The position of each word that has to be set aside, with that of its anchor.
fn Survey.anchors(self) -> Map<Size, Size> {
  var anchors = Map<Size, Size>()
  for word in 0..@shapes.size {
    if not @is_deep(word) { continue }

    anchors[word] = word
    for mark in @opening_marks(word) { anchors[mark] = word }
  }

  anchors
}

// The nearest words that have their middles between this one's top and its bottom.
fn Survey.neighbors(self, word: Size) -> List<Size> {
  span = @shapes[word].box.y
  first = @bands.partition_point(band => (band.number + 1) * @body_height <= span.start)
  var found = List<Size>()
  for band in @bands[first..].first_items(context) {
    if band.number * @body_height > span.end { break }

    at = band.members.partition_point(member => member < word)
    found.extend(band.members[..at].last_items(context))
    found.extend(band.members[at..].first_items(context))
  }

  found.filter(other => other != word and span.has(@shapes[other].box.y.middle()))
}

fn Survey.is_deep(self, word: Size) -> Bool {
  (shape, neighbors) = (@shapes[word], @neighbors(word))
  small = neighbors.filter(other => dwarfs(shape, @shapes[other])).map(other => @shapes[other])
  spans_lines = small.any(lower => {
    @is_under_letters(shape, lower) or small.any(upper => @shows_two_lines(shape, upper, lower))
  })

  spans_lines and (is_brace(shape) or not neighbors.any(other => @is_same_large_type(word, other)))
}

fn is_brace(shape: Shape) -> Bool { shape.is_mark() and shape.first_char is '{' | '}' | '|' }

// Being half as tall again is the least that lets a box reach well into a second line.
fn dwarfs(large: Shape, small: Shape) -> Bool { 2 * large.height() >= 3 * small.height() }

// Lines are at least three quarters of the type's height apart, even where their boxes overlap.
pub fn is_a_line_lower(drop: Int, type_height: Int) -> Bool { 4 * drop >= 3 * type_height }

// Whether a box reaches well into the lower part of an initial's word, as its second line does.
// An italic neighbor overlaps the word by less than half of its own width and height.
pub fn is_tucked_into(word: Rect, box: Rect, type_height: Int) -> Bool {
  2 * word.x.shared(box.x) >= min(box.x.length(), box.y.length())
    and is_a_line_lower(box.y.start - word.y.start, type_height)
}

fn Survey.is_under_letters(self, shape: Shape, lower: Shape) -> Bool {
  not shape.is_single
    and lower.shows_its_line()
    and is_tucked_into(shape.box, lower.box, @body_height)
}

// Whether two smaller words beside `shape` are in different lines.
fn Survey.shows_two_lines(self, shape: Shape, upper: Shape, lower: Shape) -> Bool {
  if drop_between(upper, lower) <= 0 { return false }
  if @are_stacked_lines(upper, lower) { return true }

  match (@is_large(shape), shape.is_single) {
    (true, false) => @are_lines_beside_large_word(shape, upper, lower)
    (true, true) => @are_lines_beside_large_character(shape, upper, lower)
    (false, true) => @are_lines_beside_small_character(upper, lower)
    (false, false) => false
  }
}

fn drop_between(upper: Shape, lower: Shape) -> Int { lower.box.y.middle() - upper.box.y.middle() }

fn Survey.are_a_line_apart(self, upper: Shape, lower: Shape) -> Bool {
  is_a_line_lower(drop_between(upper, lower), @body_height)
}

fn both_show_lines(a: Shape, b: Shape) -> Bool { a.shows_its_line() and b.shows_its_line() }

// It's over half as tall again as the type, which is more than a tail would add.
fn Survey.is_large(self, shape: Shape) -> Bool { 2 * shape.height() > 3 * @body_height }

// A speck can stand over a word of its own line, so marks count only where there's nothing else.
fn Survey.are_stacked_lines(self, upper: Shape, lower: Shape) -> Bool {
  (both_show_lines(upper, lower) or not @has_letters) and are_stacked(upper, lower)
}

// A large word's own line can have words and marks at two heights, as in "25 cts. each". But the
// line under an initial's word starts back inside its box.
fn Survey.are_lines_beside_large_word(self, word: Shape, upper: Shape, lower: Shape) -> Bool {
  @are_a_line_apart(upper, lower)
    and upper.shows_its_line()
    and word.box.x.has(lower.box.x.start)
    and (lower.shows_its_line() or is_tucked_into(word.box, lower.box, @body_height))
}

// Such a character is likely to be deep, so even marks count, unless the upper one is its own.
fn Survey.are_lines_beside_large_character(self, large: Shape, upper: Shape, lower: Shape) -> Bool {
  are_stacked(upper, lower) or (@are_a_line_apart(upper, lower) and not is_own_mark(large, upper))
}

// Such a character is seldom deep, so it takes two words, one of which is wholly above the other.
fn Survey.are_lines_beside_small_character(self, upper: Shape, lower: Shape) -> Bool {
  @are_a_line_apart(upper, lower) and both_show_lines(upper, lower) and upper.clearance(lower) >= 0
}

// A large letter or figure can have a quotation mark or an asterisk in its own size of type, which
// is over a quarter of its height.
fn is_own_mark(shape: Shape, mark: Shape) -> Bool {
  not shape.is_mark() and mark.is_usually_high() and 4 * mark.height() > shape.height()
}

// Whether the word is close beside another of its own size, as a headline's are. It then belongs to
// that word's line, whatever smaller lines are beside them both.
fn Survey.is_same_large_type(self, word: Size, other: Size) -> Bool {
  (shape, beside) = (@shapes[word], @shapes[other])
  not (beside.is_single or dwarfs(shape, beside) or dwarfs(beside, shape))
    and -shape.box.x.shared(beside.box.x) <= shape.height()
    and not (shape.is_single and @is_deep(other))
}

// The marks just before an initial, at its top. Without it, they'd be far from their line.
fn Survey.opening_marks(self, word: Size) -> List<Size> {
  (initial, neighbors) = (@shapes[word], @neighbors(word))
  if initial.is_mark() { return [] }

  at_top = neighbors.filter(other => {
    not is_a_line_lower(@shapes[other].box.y.start - initial.box.y.start, @body_height)
  })

  before = neighbors.filter(other => {
    other < word and -initial.box.x.shared(@shapes[other].box.x) <= @body_height
  })

  // An I with no word after it may be a table's rule, beside a ditto mark that's a row by itself.
  opens = before.all(other => @shapes[other].is_mark() and at_top.has(other))
    and (not initial.is_single or at_top.any(other => @shapes[other].shows_its_line()))
  if opens { before } else { [] }
}
