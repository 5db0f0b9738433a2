// Sweeps across a block from left to right, to find the pairs of words that are worth judging.
import ./links { Link, link_between, mark_heights }
import ./shape { Shape }

// Two words are far apart if the space between them is over this many heights of the later one.
const far_heights = 8

// Returns the links between words that are sorted from left to right. Each word is only compared
// with those that can be seen by looking left from it.
pub fn find_links(shapes: [Shape], text_height: Int) -> List<Link> {
  tallest = shapes.map(shape => shape.height()).max() else 0

  // Two words whose tops are further apart than this are never linked.
  reach = mark_heights * tallest
  var links = List<Link>(), visible = List<Size>()  // `visible` is kept in order of their tops.
  for right, shape in shapes {
    top = shape.box.y.start
    start = visible.partition_point(left => shapes[left].box.y.start < top - reach)
    end = visible.partition_point(left => shapes[left].box.y.start <= top + reach)
    for left in visible[start..end] {
      if link_between(shapes, left, right, text_height) is some(link) { links.push(link) }
    }

    for at in reverse start..end {
      if hides(shape, shapes[visible[at]]) { visible.remove(at) }
    }

    visible.insert(visible.partition_point(left => shapes[left].box.y.start <= top), right)
  }

  links
}

// Whether the words still to come should no longer be linked to the earlier one.
fn hides(later: Shape, earlier: Shape) -> Bool {
  shared = later.box.y.shared(earlier.box.y)

  // What covers a blank may be the top of the next line.
  if earlier.is_blank and not later.is_blank {
    return not later.is_mark and earlier.is_at_foot_of(later)
  }

  // A long link mustn't pass through another line that slopes across it.
  is_far = later.box.x.start - earlier.box.x.end > far_heights * later.height()
  if is_far and not later.is_mark and later.box.y.shares_half(earlier.box.y) { return true }

  // A dash says where its line is, which a high or low mark that covers it can't.
  if later.place is not :middle and earlier.is_mark and earlier.place is :middle { return false }
  if later.is_mark == earlier.is_mark { return 4 * shared >= 3 * earlier.height() }

  // A mark leaves the word before it in view, so that the line carries on from that word. And a
  // word leaves a mark in view, since it may be the next line's. Only one that dwarfs the other
  // hides it, which keeps huge boxes from each being linked to all the small ones.
  shared == earlier.height() and later.height() >= 8 * earlier.height()
}
