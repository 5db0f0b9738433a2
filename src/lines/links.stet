// Judges whether two words may be on the same printed line.
import ../geometry { Span }
import ./shape { Shape, are_near, mark_and_word, shorter_and_taller, upper_and_lower }

// A line's high and low marks together span at most this many times the height of the taller one.
pub const mark_heights = 4

// The reasons to think that two words share a line, strongest first.
pub type Evidence =
  | level         // they're near, and share most of their height
  | uneven        // they're near, and overlap less or are a word and its mark
  | in_line       // their heights suit one line, however far apart they are
  | high_and_low  // they're near, and are marks that one line is high enough for
  | in_place      // they're marks at their usual places in one line, however far apart they are

// `left` and `right` are positions in the block's words. The link only counts while each word in
// `strays` is in a line of nothing but marks. That stops a mark that touches two lines from joining
// them into one. A link `is_doubtful` if its one stray could as well be in a row of its own, for
// all that the two boxes show, so that the rest of the word's line has to decide.
pub data Link {
  left: Size,
  right: Size,
  evidence: Evidence,
  strays: List<Size> = [],
  is_doubtful: Bool = false,
}

pub fn link_between(shapes: [Shape], left: Size, right: Size, text_height: Int) -> Link? {
  (a, b) = (shapes[left], shapes[right])
  (short, tall) = shorter_and_taller(a, b)
  shared = a.box.y.shared(b.box.y)
  is_in_line = a.box.y.shares_half(b.box.y)
  is_near = are_near(a, b, text_height)
  stray = if a.is_mark { left } else { right }

  if a.is_blank != b.is_blank { return link_to_blank(shapes, left, right, text_height) }

  if short.is_small_mark_beside(tall) {
    if short.reaches(tall, is_near) {
      evidence: Evidence = if is_near { :uneven } else { :in_line }
      return Link { left, right, evidence, strays: if is_in_line { [] } else { [stray] } }
    }
  } else if a.is_mark and b.is_mark {
    // Only like marks count as level, since a comma can overlap a quotation mark on the next line.
    if is_near and 4 * shared >= 3 * tall.height() { return Link { left, right, evidence: :level } }
    if is_near and not is_in_line and fit_one_row(short, tall, text_height) {
      return Link { left, right, evidence: :high_and_low, strays: [left, right] }
    }

    if not is_in_line and are_usually_placed(a, b, text_height) {
      return Link { left, right, evidence: :in_place, strays: [left, right] }
    }
  } else if is_near {
    if 3 * shared >= 2 * short.height() { return Link { left, right, evidence: :level } }
    if 3 * shared >= short.height()
        or is_superscript(a, b)
        or is_raised_or_lowered(short.box.y, tall.box.y, text_height) {
      return Link { left, right, evidence: :uneven }
    }
  }

  if is_in_line { return Link { left, right, evidence: :in_line } }

  (mark, word) = try mark_and_word(a, b)
  is_possible = mark.overhangs(word)
    or (mark.touches(word) and mark.reaches(word, is_near))
    or mark.is_in_headroom_of(word)
  if not is_possible { return none }

  evidence: Evidence = if is_near and mark.overhangs(word) { :uneven } else { :in_line }
  Link { left, right, evidence, strays: [stray], is_doubtful: true }
}

// A blank can lie wholly under its own line, and so be closer to the next one.
fn link_to_blank(shapes: [Shape], left: Size, right: Size, text_height: Int) -> Link? {
  (stray, beside) = if shapes[left].is_blank { (left, right) } else { (right, left) }
  (blank, other) = (shapes[stray], shapes[beside])
  is_in_line = blank.box.y.shares_half(other.box.y)
  if blank.is_at_foot_of(other) and not other.is_mark {
    evidence: Evidence = if are_near(blank, other, text_height) { :uneven } else { :in_line }
    return Link { left, right, evidence, strays: if is_in_line { [] } else { [stray] } }
  }

  is_high = blank.is_high_beside(other)
  if is_in_line {
    return Link { left, right, evidence: :in_place, strays: [stray], is_doubtful: is_high }
  }

  fits_row = other.is_mark
    and not is_high
    and 4 * (blank.box.y.start - other.foot_of_line(text_height)) <= text_height
  if fits_row {
    Link { left, right, evidence: :in_place, strays: [left, right] }
  } else {
    none
  }
}

// Small letters, such as the raised "th" of a date, may only just overlap the word beside them.
fn is_raised_or_lowered(short: Span, tall: Span, text_height: Int) -> Bool {
  shared = short.shared(tall)
  shared > 0
    and 2 * (short.length() - shared) <= tall.length()
    and fit_one_line(short, tall, text_height)
}

// A tall letter or two, or a footnote's number, may stand mostly above a short word.
fn is_superscript(a: Shape, b: Shape) -> Bool {
  (upper, lower) = upper_and_lower(a, b)
  upper.has_tall_letter
    and not (lower.has_tall_letter or lower.is_mark)
    and upper.box.y.shared(lower.box.y) > 0
    and upper.box.x.length() <= 2 * lower.height()
    and 3 * upper.height() <= 4 * lower.height()
}

// Unless the upper mark is usually printed higher than the other, they're likelier to be two rows.
fn fit_one_row(short: Shape, tall: Shape, text_height: Int) -> Bool {
  (upper, lower) = upper_and_lower(short, tall)
  is_usual = Int(upper.place) < Int(lower.place)
  fit_one_line(short.box.y, tall.box.y, if is_usual { text_height } else { 2 * text_height / 3 })
}

// The upper mark is one that's usually printed higher, and the lower is too close to be a row down.
fn are_usually_placed(a: Shape, b: Shape, text_height: Int) -> Bool {
  (upper, lower) = upper_and_lower(a, b)
  Int(upper.place) < Int(lower.place) and lower.box.y.middle() - upper.box.y.middle() <= text_height
}

// A line is less than twice the height of its type, from its highest ink to its lowest.
fn fit_one_line(short: Span, tall: Span, text_height: Int) -> Bool {
  short.union(tall).length() <= min(mark_heights * tall.length(), 2 * text_height)
}
