// Says where a deep word goes, once the lines beside it have been read without it.
import ../geometry { Rect }
import ../page { Word, has_lettered_word }
import ./deep { is_a_line_lower, is_tucked_into }
import ./shape { Shape, full_type_height }

// Lines are numbered from 0 at the top. A new line at the very bottom is above one past the last.
pub type Destination = in_line(Size) | new_line_above(Size)

// It has a track for each line. `type_height` is that of these lines, which have no deep words.
pub type Placer { tracks: List<Track>, type_height: Int }

// Takes lines that are ordered from top to bottom.
pub fn Placer.new(lines: [List<Word>]) -> Placer {
  Placer {
    tracks: lines.map(line => Track.new(line)),
    type_height: full_type_height(lines.flat_map(line => line)),
  }
}

pub fn Placer.destination(self, deep_word: Word) -> Destination {
  (shape, box) = (Shape.new(deep_word, @type_height), deep_word.box)
  line = @highest_line_beside(shape)
    else return :new_line_above(@tracks.count(track => track.nearest(box).y.start < box.y.start))

  starts_under_letters = not shape.is_single
    and @tracks[line].boxes.any(other => is_tucked_into(box, other, @type_height))
  if starts_under_letters { :new_line_above(line) } else { :in_line(line) }
}

fn Placer.highest_line_beside(self, shape: Shape) -> Size? {
  box = shape.box
  highest = try @tracks.find_where(track => track.is_beside(box) and not track.passes_over(shape))

  // If there's no room for a line above some words, then any marks there are only specks.
  rows_of_specks = @tracks[highest..].find_where(track => {
    not track.is_only_marks
      and track.is_beside(box)
      and not is_a_line_lower(track.nearest(box).y.start - box.y.start, @type_height)
  })

  highest + (rows_of_specks else 0)
}

// The boxes that show how high a line is, from left to right. They're marks only in a row of marks.
type Track { boxes: List<Rect>, is_only_marks: Bool }

fn Track.new(line: [Word]) -> Track {
  is_only_marks = not has_lettered_word(line)
  boxes = line.filter(word => is_only_marks or word.is_lettered()).map(word => word.box)
  Track { boxes, is_only_marks }
}

fn Track.nearest(self, box: Rect) -> Rect {
  at = @boxes.partition_point(other => other.x.start < box.x.start)
  @boxes[max(at - 1, 0)..min(at + 1, @boxes.size)].max_by(other => other.x.shared(box.x))
    else panic("a line isn't empty")
}

fn Track.is_beside(self, box: Rect) -> Bool { @nearest(box).y.shares_half(box.y) }

// A careless box can reach up into the line above, which its word is too far along to begin.
// Such a box starts below that line's top third, which an initial's doesn't.
fn Track.passes_over(self, word: Shape) -> Bool {
  span = @nearest(word.box).y
  not word.is_single
    and @boxes[0].x.start < word.box.x.middle()
    and 3 * (word.box.y.start - span.start) > span.length()
}
