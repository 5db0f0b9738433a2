// Sweeps across a block from left to right, to find the pairs of words that are worth judging.
import ./links { Link, judge, mark_heights }
import ./shape { Shape, are_in_line }

// Two words are far apart if the space between them is over this many heights of the later one.
const far_heights = 8

// A box that's this many times as high as another is too large to be its word or its mark.
const huge_heights = 8

// Returns the links between words that are sorted from left to right. Each word is only compared
// with those that can be seen by looking left from it.
pub fn find_links(shapes: [Shape], type_height: Int) -> List<Link> {
  tallest = shapes.map(shape => shape.height()).max() else 0

  // Two words whose tops are further apart than this are never linked.
  reach = mark_heights * tallest
  var links = List<Link>(), visible = List<Size>()  // `visible` is kept in order of their tops.
  for right, shape in shapes {
    top = shape.box.y.start
    start = visible.partition_point(left => shapes[left].box.y.start < top - reach)
    end = visible.partition_point(left => shapes[left].box.y.start <= top + reach)
    for left in visible[start..end] {
      verdict = judge(shapes[left], shape, type_height) else continue
      links.push(Link { left, right, verdict })
    }

    for at in reverse start..end {
      if hides(shape, shapes[visible[at]]) { visible.remove(at) }
    }

    visible.insert(visible.partition_point(left => shapes[left].box.y.start <= top), right)
  }

  links
}

// Whether the words still to come should no longer be linked to the earlier one.
fn hides(later: Shape, earlier: Shape) -> Bool {
  match (later.kind, earlier.kind) {
    (:word, :word) => cuts_off(later, earlier) or covers(later, earlier)
    // The mark stays in view, since it may be the next line's.
    (:word, :mark) => cuts_off(later, earlier) or engulfs(later, earlier)
    // The word stays in view, so that its line carries on from it.
    (:mark | :blank, :word) => engulfs(later, earlier)
    (:mark | :blank, :mark) => covers(later, earlier) and not shows_line_better(earlier, later)
    // What covers a blank may be the top of the next line.
    (:word, :blank) => earlier.is_at_foot_of(later)
    (:mark, :blank) => false
    (:blank, :blank) => covers(later, earlier)
  }
}

// It's level with three quarters of the earlier one, and so stands in for it.
fn covers(later: Shape, earlier: Shape) -> Bool {
  4 * later.box.y.shared(earlier.box.y) >= 3 * earlier.height()
}

// A long link mustn't pass through another line that slopes across it.
fn cuts_off(word: Shape, earlier: Shape) -> Bool {
  word.box.x.start - earlier.box.x.end > far_heights * word.height() and are_in_line(word, earlier)
}

// This keeps huge boxes from each being linked to all the small ones.
fn engulfs(later: Shape, earlier: Shape) -> Bool {
  later.box.y.shared(earlier.box.y) == earlier.height()
    and later.height() >= huge_heights * earlier.height()
}

// A dash says where its line is, which a high or low mark can't.
fn shows_line_better(mark: Shape, other: Shape) -> Bool {
  mark.place is :middle and other.place is not :middle
}
