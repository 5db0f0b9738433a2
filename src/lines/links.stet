// Judges whether two words may be on the same printed line. Each pair of kinds has its own rule.
import ../geometry { Span }
import ./shape { Shape, are_in_line, are_near, shorter_and_taller, upper_and_lower }

// A line's high and low marks together span at most this many times the height of the taller one.
pub const mark_heights = 4

// The reasons to think that two words share a line, strongest first.
pub type Evidence =
  | level         // they're near, and share most of their height
  | uneven        // they're near, and overlap less or are a word and its mark or blank
  | in_line       // their heights suit one line, however far apart they are
  | high_and_low  // they're near, and are marks that one line is high enough for
  | plausible     // one line could hold these two marks, or a blank that isn't at a word's foot

// What has to be true of the lines so far, for a link to count. A mark or a blank is "stray" while
// its line has nothing but marks. Requiring that keeps it from joining two lines that it touches.
pub type Condition =
  | always          // nothing more is needed
  | if_stray        // the mark is stray
  | if_both_stray   // both are marks, and stray
  | if_borne_out    // the mark is stray, and the word's line shows that it isn't a row of its own
  | if_fills_space  // the blank is stray, and lies between two words of the other's line

pub data Verdict { evidence: Evidence, condition: Condition = :always }

// `left` and `right` are positions in the block's words.
pub data Link { left: Size, right: Size, verdict: Verdict }

// The end that the link's condition is about, and then the other. Beside a mark, that's the blank.
pub fn Link.stray_and_other(self, shapes: [Shape]) -> (Size, Size) {
  is_left = shapes[@left].kind is :blank or shapes[@right].kind is :word
  if is_left { (@left, @right) } else { (@right, @left) }
}

// Returns none if nothing suggests that they share a line.
pub fn judge(a: Shape, b: Shape, type_height: Int) -> Verdict? {
  match (a.kind, b.kind) {
    (:word, :word) => judge_words(a, b, type_height)
    (:mark, :word) => judge_mark_and_word(a, b, type_height)
    (:word, :mark) => judge_mark_and_word(b, a, type_height)
    (:mark, :mark) | (:blank, :blank) => judge_marks(a, b, type_height)
    (:blank, :word) => judge_blank_and_word(a, b, type_height)
    (:word, :blank) => judge_blank_and_word(b, a, type_height)
    (:blank, :mark) => judge_blank_and_mark(a, b, type_height)
    (:mark, :blank) => judge_blank_and_mark(b, a, type_height)
  }
}

// Near words are level if they share two thirds of the shorter one's height, as "you" and "the" do.
// A third is enough to link them, but could be a tail that reaches into the next line.
fn judge_words(a: Shape, b: Shape, type_height: Int) -> Verdict? {
  if not are_near(a, b, type_height) { return judge_by_height(a, b) }

  (short, tall) = shorter_and_taller(a, b)
  shared = a.box.y.shared(b.box.y)
  if 3 * shared >= 2 * short.height() { return Verdict { evidence: :level } }

  is_uneven = 3 * shared >= short.height()
    or is_superscript(a, b)
    or is_raised_or_lowered(short.box.y, tall.box.y, type_height)
  if is_uneven { Verdict { evidence: :uneven } } else { none }
}

fn judge_by_height(a: Shape, b: Shape) -> Verdict? {
  if are_in_line(a, b) { Verdict { evidence: :in_line } } else { none }
}

// Small letters, such as the raised "th" of a date, may only just overlap the word beside them.
// What sticks out by more than half of that word's height is likelier to be in the next line.
fn is_raised_or_lowered(short: Span, tall: Span, type_height: Int) -> Bool {
  shared = short.shared(tall)
  shared > 0
    and 2 * (short.length() - shared) <= tall.length()
    and fit_one_line(short, tall, type_height)
}

// A tall letter or two, or a footnote's number, may stand mostly above a short word. Being in
// smaller type, it's at most twice as wide as that word is high, and a third as tall again.
fn is_superscript(a: Shape, b: Shape) -> Bool {
  (upper, lower) = upper_and_lower(a, b)
  upper.has_tall_letter
    and not (lower.has_tall_letter or lower.is_mark())
    and upper.box.y.shared(lower.box.y) > 0
    and upper.box.x.length() <= 2 * lower.height()
    and 3 * upper.height() <= 4 * lower.height()
}

// A mark that's about as tall as the word, such as ; or !, is first tried like any other word.
fn judge_mark_and_word(mark: Shape, word: Shape, type_height: Int) -> Verdict? {
  is_near = are_near(mark, word, type_height)
  if not mark.is_small_mark_beside(word) {
    judge_words(mark, word, type_height) else judge_doubtful_mark(mark, word, is_near)
  } else if mark.reaches(word, is_near) {
    own_mark_verdict(mark, word, is_near)
  } else {
    judge_doubtful_mark(mark, word, is_near)
  }
}

// The verdict on a mark or a blank that's where one of the word's own would be.
fn own_mark_verdict(mark: Shape, word: Shape, is_near: Bool) -> Verdict {
  Verdict {
    evidence: if is_near { :uneven } else { :in_line },
    condition: if are_in_line(mark, word) { :always } else { :if_stray },
  }
}

// For all that the two boxes show, this mark could as well be in a row of its own.
fn judge_doubtful_mark(mark: Shape, word: Shape, is_near: Bool) -> Verdict? {
  if mark.overhangs(word) {
    Verdict { evidence: if is_near { :uneven } else { :in_line }, condition: :if_borne_out }
  } else if (mark.touches(word) and mark.reaches(word, is_near)) or mark.is_in_headroom_of(word) {
    Verdict { evidence: :in_line, condition: :if_borne_out }
  } else {
    none
  }
}

fn judge_marks(a: Shape, b: Shape, type_height: Int) -> Verdict? {
  is_near = are_near(a, b, type_height)
  if are_in_line(a, b) {
    Verdict { evidence: if is_near and are_like_marks(a, b) { :level } else { :in_line } }
  } else if is_near and fit_one_row(a, b, type_height) {
    Verdict { evidence: :high_and_low, condition: :if_both_stray }
  } else if are_usually_placed(a, b, type_height) {
    Verdict { evidence: :plausible, condition: :if_both_stray }
  } else {
    none
  }
}

// They share three quarters of the taller one's height. Less won't do, since a comma can overlap a
// quotation mark on the next line.
fn are_like_marks(a: Shape, b: Shape) -> Bool {
  4 * a.box.y.shared(b.box.y) >= 3 * max(a.height(), b.height())
}

// Unless the upper mark is usually printed higher than the other, they're likelier to be two rows.
// So then they have to fit the type's short letters, which are two thirds as high.
fn fit_one_row(a: Shape, b: Shape, type_height: Int) -> Bool {
  (short, tall) = shorter_and_taller(a, b)
  (upper, lower) = upper_and_lower(a, b)
  is_usual = Int(upper.place) < Int(lower.place)
  fit_one_line(short.box.y, tall.box.y, if is_usual { type_height } else { 2 * type_height / 3 })
}

// The upper mark is one that's usually printed higher, and the lower is too close to be a row down.
fn are_usually_placed(a: Shape, b: Shape, type_height: Int) -> Bool {
  (upper, lower) = upper_and_lower(a, b)
  Int(upper.place) < Int(lower.place) and lower.box.y.middle() - upper.box.y.middle() <= type_height
}

// A line is less than twice the height of its type, from its highest ink to its lowest.
fn fit_one_line(short: Span, tall: Span, type_height: Int) -> Bool {
  short.union(tall).length() <= min(mark_heights * tall.length(), 2 * type_height)
}

// A blank can lie wholly under its own line, and so be closer to the next one.
fn judge_blank_and_word(blank: Shape, word: Shape, type_height: Int) -> Verdict? {
  if blank.is_high_beside(word) {
    judge_high_blank(blank, word)
  } else if blank.is_at_foot_of(word) {
    own_mark_verdict(blank, word, are_near(blank, word, type_height))
  } else {
    none
  }
}

fn judge_blank_and_mark(blank: Shape, mark: Shape, type_height: Int) -> Verdict? {
  if blank.is_high_beside(mark) {
    judge_high_blank(blank, mark)
  } else if are_in_line(blank, mark) {
    Verdict { evidence: :plausible, condition: :if_stray }
  } else if not blank.is_too_far_under(mark.foot_of_line(type_height), type_height) {
    Verdict { evidence: :plausible, condition: :if_both_stray }
  } else {
    none
  }
}

// A blank at a line's top is likelier to be a row above it, unless it fills a space in that line.
fn judge_high_blank(blank: Shape, other: Shape) -> Verdict? {
  if not are_in_line(blank, other) { return none }
  Verdict { evidence: :plausible, condition: :if_fills_space }
}
