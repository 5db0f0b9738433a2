// Works out which of a block's words share a printed line. Each word starts as a line of its own,
// and lines are joined along the best links first, unless that would put one word over another.
import ./links { Link }
import ./ranking { best_first }
import ./shape { Shape, are_near, are_stacked, are_surely_level, full_type_height }
import ./sweep { find_links }
import ../page { Word }

// How many words on each side of a doubtful mark are consulted. On a slope, far ones say little.
const context_words = 8

// `members` has the positions of the line's words, in order.
data Line { members: List<Size>, is_only_marks: Bool }

// `line_of` has each word's position in `lines`. A line is left empty once it's joined to another.
type Joiner { shapes: List<Shape>, type_height: Int, lines: List<Line>, line_of: List<Size> }

// Takes words that are sorted from left to right, and returns the line of each. The lines are
// numbered from 0, in the order that they start in.
pub fn line_numbers(words: [Word]) -> List<Size> {
  height = full_type_height(words)
  var joiner = Joiner.new(words.map(word => Shape.new(word, height)), height)
  found = find_links(joiner.shapes, height)
  for link in best_first(found, joiner.shapes) { joiner.join(link) }

  var numbers = Map<Size, Size>()
  joiner.line_of.map(line => numbers.get_or_insert(line, numbers.size))
}

fn Joiner.new(take shapes: List<Shape>, type_height: Int) -> Joiner {
  lines =
    List.filled_by(shapes.size, at => Line { members: [at], is_only_marks: shapes[at].is_mark() })
  line_of = lines.map(line => line.members[0])
  Joiner { shapes, type_height, lines, line_of }
}

fn Joiner.join(edit self, link: Link) {
  var small = @line_of[link.left], large = @line_of[link.right]
  if @lines[small].members.size > @lines[large].members.size { swap(edit small, edit large) }

  can_join = small != large
    and @meets_condition(link)
    and @lines[small].members.all(word => @has_room(@lines[large], word))
    and not @has_nearer_word(link, link.left, link.right)
    and not @has_nearer_word(link, link.right, link.left)
  if not can_join { return }

  moved = replace(edit @lines[small], Line { members: [], is_only_marks: true })
  for word in moved.members { @line_of[word] = large }
  @lines[large].absorb(moved)
}

fn Joiner.meets_condition(self, link: Link) -> Bool {
  (stray, other) = link.stray_and_other(@shapes)
  match link.verdict.condition {
    :always => true
    :if_stray => @is_stray(stray)
    :if_both_stray => @is_stray(link.left) and @is_stray(link.right)
    :if_borne_out => @is_stray(stray) and @is_borne_out(stray, other)
    :if_fills_space => @is_stray(stray) and @fills_space(stray, @line_with(other))
  }
}

fn Joiner.line_with(self, word: Size) -> read Line { @lines[@line_of[word]] }

fn Joiner.is_stray(self, mark: Size) -> Bool { @line_with(mark).is_only_marks }

fn Joiner.fills_space(self, blank: Size, line: Line) -> Bool {
  line.neighbors(blank).count(at => @space(at, blank) >= 0) == 2
}

fn Joiner.has_room(self, line: Line, word: Size) -> Bool {
  not line.neighbors(word).any(neighbor => are_stacked(@shapes[neighbor], @shapes[word]))
}

// Whether the line of `far`, one end of a link, has a word that's nearer to the other end. On a
// slope, only its nearest words say where a line is, since the rest drift up or down.
fn Joiner.has_nearer_word(self, link: Link, far: Size, other: Size) -> Bool {
  line = @line_with(far)
  if line.is_only_marks { return false }

  // The nearer word may be too short to show how high the line goes.
  if are_surely_level(@shapes[link.left], @shapes[link.right], @type_height) { return false }

  at = line.place_for(other)
  before = line.members[..at].last_where(word => @shapes[word].shows_its_line())
  after = line.members[at..].first_where(word => @shapes[word].shows_its_line())
  [before, after].any(neighbor => {
    word = neighbor else return false
    is_between = link.left < word < link.right
    is_between or (link.verdict.evidence is :in_line and @space(word, other) < @space(far, other))
  })
}

// Whether a doubtful mark belongs to the line of the other word, and not to a row of its own.
fn Joiner.is_borne_out(self, stray: Size, other: Size) -> Bool {
  (mark, word, line) = (@shapes[stray], @shapes[other], @line_with(other))
  neighbors = line.neighbors(stray)
  if not neighbors.any(at => are_near(mark, @shapes[at], @type_height)) { return false }

  is_like_row = neighbors.size == 1 and @is_repeated(stray, other)
  tall = @nearest_tall_word(line, stray)
    else return mark.overhangs(word) or (mark.just_clears(word) and not is_like_row)

  // The word with tall letters may itself be short, if it was misread or is in small capitals.
  if mark.overhangs(word) {
    return mark.is_small_mark_beside(tall) or mark.is_level_with(tall) or not is_like_row
  }

  // Tall letters show how high the line goes.
  (fits_type_of(tall, mark, word) or mark.touches(word))
    and (mark.box.y.shared(tall.box.y) > 0 or (mark.touches(tall) and not is_like_row))
}

// Short letters are at least a third as high as tall ones, so a mark rises above them by no more
// than the rest. The tall word's place isn't enough, since a slope can lift it into the row above.
fn fits_type_of(tall: Shape, mark: Shape, word: Shape) -> Bool {
  3 * mark.rise_above(word) <= 2 * tall.height()
}

fn Joiner.nearest_tall_word(self, line: Line, mark: Size) -> Shape? {
  tall_words = line.neighbors(mark, context_words).filter(at => @shapes[at].has_tall_letter)
  @shapes[try tall_words.min_by(at => @space(at, mark))]
}

// Whether the same mark comes again on that side of the word, as in a row of asterisks.
fn Joiner.is_repeated(self, mark: Size, word: Size) -> Bool {
  @line_with(mark).neighbors(mark, context_words).any(at => {
    is_same_side = (at < word) == (mark < word)
    at != mark and is_same_side and @shapes[at].first_char == @shapes[mark].first_char
  })
}

fn Joiner.space(self, a: Size, b: Size) -> Int { -@shapes[a].box.x.shared(@shapes[b].box.x) }

fn Line.place_for(self, word: Size) -> Size { @members.partition_point(member => member < word) }

// Up to `count` members from each side of the word's place.
fn Line.neighbors(self, word: Size, count: Size = 1) -> [Size] {
  at = @place_for(word)
  @members[max(at - count, 0)..min(at + count, @members.size)]
}

// Only the stretch where the two lines interleave is sorted, so a long line grows cheaply.
fn Line.absorb(edit self, other: Line) {
  (start, end) = (@place_for(other.members[0]), @place_for(other.members[other.members.size - 1]))
  @members.replace_range(start, end, (copy other.members + @members[start..end]).sorted())
  @is_only_marks = @is_only_marks and other.is_only_marks
}
