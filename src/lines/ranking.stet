// Puts a block's links in the order that they're tried in, so that the surest settle the lines.
import ./links { Evidence, Link, Verdict }
import ./shape { Shape, mark_and_word, shorter_and_taller }

// The weaker doubtful links rank as if they were this many heights longer. So they wait until the
// lines around them are joined, but go before a far line that has sloped level with the mark.
const delay_heights = 5

pub fn best_first(links: [Link], shapes: [Shape]) -> List<Link> {
  tallest = shapes.map(shape => shape.height()).max() else 0
  links.sorted_by(link => {
    (a, b) = (shapes[link.left], shapes[link.right])
    Verdict { evidence, condition } = link.verdict
    is_weak = evidence is :in_line and (condition is :if_borne_out or is_high_mark_at_foot(a, b))
    delay = if is_weak { delay_heights * tallest } else { 0 }
    (Int(evidence), rank(evidence, a, b) + delay)
  })
}

// That's likelier to be the next line's mark, which a slope has brought level with the word's tail.
fn is_high_mark_at_foot(a: Shape, b: Shape) -> Bool {
  (mark, word) = mark_and_word(a, b) else return false
  mark.is_usually_high() and mark.box.y.start > word.box.y.middle()
}

// Among links with the same evidence, the one with the lowest rank is best.
fn rank(evidence: Evidence, left: Shape, right: Shape) -> Int {
  match evidence {
    :level | :in_line | :plausible => right.box.x.start - left.box.x.end
    :uneven => misalignment(left, right)
    // A low mark is as close to the next row's high ones as to its own, so go from the top down.
    :high_and_low => min(left.box.y.start, right.box.y.start)
  }
}

// How far a mark's middle is from its usual place beside a word. Of two words or two marks, the
// shorter one is placed beside the taller.
fn misalignment(a: Shape, b: Shape) -> Int {
  (placed, anchor) = mark_and_word(a, b) else shorter_and_taller(a, b)
  expected = match placed.place {
    :high => anchor.box.y.start
    :middle => anchor.box.y.middle()
    :low => anchor.box.y.end
  }

  (placed.box.y.middle() - expected).abs()
}
