// Finds the words that are as deep as several lines, such as braces. Each is level with all of
// those lines, so it's set aside until they have been joined and ordered, and is then put in one.
import ./geometry { Rect }
import ./links { Shape, are_stacked }
import ./page { Word, has_lettered_word }

// How many words to each side of a word are consulted, and in how many bands from its top.
const context = 8

// The words whose middles are in one strip across the block, which is as high as the type.
// `members` has their positions, in order.
data Band { number: Int, members: List<Size> }

type Block { shapes: List<Shape>, text_height: Int, has_letters: Bool, bands: List<Band> }

// Takes words that are sorted from left to right, and says which of them are deep.
pub fn find(words: [Word]) -> List<Bool> {
  block = Block.new(words)
  List.filled_by(words.size, at => block.is_deep(at))
}

fn Block.new(words: [Word]) -> Block {
  text_height = links.typical_height(words)
  var members = Map<Int, List<Size>>()
  for at, word in words {
    members.get_or_insert(word.box.y.middle().floor_div(text_height), []).push(at)
  }

  Block {
    shapes: words.map(word => Shape.new(word, text_height)),
    text_height,
    has_letters: has_lettered_word(words),
    bands: members
      .map((number, found) => Band { number, members: found })
      .sorted_by(band => band.number),
  }
}

// The nearest words that have their middles between this one's top and its bottom.
fn Block.neighbors(self, word: Size) -> List<Size> {
  span = @shapes[word].box.y
  first = @bands.partition_point(band => (band.number + 1) * @text_height <= span.start)
  var found = List<Size>()
  for band in @bands[first..].first_items(context) {
    if band.number * @text_height > span.end { break }

    at = band.members.partition_point(member => member < word)
    found.extend(band.members[..at].last_items(context))
    found.extend(band.members[at..].first_items(context))
  }

  found.filter(other => other != word and span.has(@shapes[other].box.y.middle()))
}

fn Block.is_deep(self, word: Size) -> Bool {
  (shape, neighbors) = (@shapes[word], @neighbors(word))
  small = neighbors.filter(other => dwarfs(shape, @shapes[other])).map(other => @shapes[other])
  small.any(upper => small.any(lower => @shows_two_lines(shape, upper, lower)))
    and (is_brace(shape) or not neighbors.any(other => @is_same_large_type(word, other)))
}

fn is_brace(shape: Shape) -> Bool { shape.is_mark and shape.first_char is '{' | '}' | '|' }

fn dwarfs(large: Shape, small: Shape) -> Bool { 2 * large.height() >= 3 * small.height() }

// Whether two smaller words beside `shape` are in different lines.
fn Block.shows_two_lines(self, shape: Shape, upper: Shape, lower: Shape) -> Bool {
  drop = lower.box.y.middle() - upper.box.y.middle()
  if drop <= 0 or not shape.is_single { return false }

  // A speck can stand over a word of its own line, so marks count only beside a large character.
  is_large = 2 * shape.height() > 3 * @text_height
  are_words = upper.shows_its_line() and lower.shows_its_line()
  if are_stacked(upper, lower) { return are_words or is_large or not @has_letters }
  is_a_line_lower(drop, @text_height) and (is_large or (are_words and upper.clearance(lower) >= 0))
}

fn is_a_line_lower(drop: Int, text_height: Int) -> Bool { 4 * drop >= 3 * text_height }

// Whether the word is close beside another of its own size, as the A or the ! of a headline is. It
// then belongs to that word's line, whatever smaller lines are beside them both.
fn Block.is_same_large_type(self, word: Size, other: Size) -> Bool {
  (shape, beside) = (@shapes[word], @shapes[other])
  not (beside.is_single or dwarfs(shape, beside) or dwarfs(beside, shape))
    and -shape.box.x.shared(beside.box.x) <= shape.height()
}

// The boxes that show how high a line is, from left to right. They're marks only in a row of marks.
type Track { boxes: List<Rect>, is_only_marks: Bool }

fn Track.new(line: [Word]) -> Track {
  is_only_marks = not has_lettered_word(line)
  boxes = line.filter(word => is_only_marks or word.is_lettered()).map(word => word.box)
  Track { boxes, is_only_marks }
}

fn Track.nearest(self, box: Rect) -> Rect {
  at = @boxes.partition_point(other => other.x.start < box.x.start)
  @boxes[max(at - 1, 0)..min(at + 1, @boxes.size)].max_by(other => other.x.shared(box.x))
    else panic("a line isn't empty")
}

fn Track.is_beside(self, box: Rect) -> Bool {
  span = @nearest(box).y
  2 * span.shared(box.y) >= min(span.length(), box.y.length())
}

// Where each deep word goes, among lines that are ordered from top to bottom. Slot 2n + 1 is line
// n, and slot 2n is a new line above that.
pub fn slots(lines: [List<Word>], aside: [Word]) -> List<Size> {
  if aside.is_empty() { return [] }

  tracks = lines.map(line => Track.new(line))
  text_height = links.typical_height(lines.flat_map(line => line))
  aside.map(word => slot(tracks, word.box, text_height))
}

fn slot(lines: [Track], box: Rect, text_height: Int) -> Size {
  highest = lines.find_where(line => line.is_beside(box))
    else return 2 * lines.count(line => line.nearest(box).y.start < box.y.start)

  // If there's no room for a line above some words, then any marks there are only specks.
  topmost_words = lines[highest..].find_where(line => {
    not line.is_only_marks
      and line.is_beside(box)
      and not is_a_line_lower(line.nearest(box).y.start - box.y.start, text_height)
  })

  2 * (highest + (topmost_words else 0)) + 1
}
