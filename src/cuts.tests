import ./fixtures { Sketch, drawn, rect }
import ./page { Page, median_word_height }

fn candidates_of(words: [Word], rules: [Rect]) -> List<Cut> {
  candidates(words, rules, median_word_height(words))
}

// The direction, width, ruled share and score of each cut, best first.
fn measurements(drawing: Str) -> List<(Direction, Int, Int, Int)> {
  page = drawn(drawing)
  cuts = candidates_of(page.words, page.rules)
  cuts.map(cut => (cut.direction, cut.gap.length(), cut.ruled_percent, cut.score()))
}

test "a wider gap scores more" {
  expect measurements("aa   bb\naa   bb") == [(:vertical, 30, 0, 30), (:horizontal, 4, 0, 4)]
}

test "a printed line outweighs a somewhat wider gap" {
  expect measurements("aa    bb\n--------\naa    bb")
    == [(:horizontal, 24, 100, 56), (:vertical, 40, 0, 40)]
}

test "a short line counts for its share of the cut" {
  expect measurements("aaaaaaaa\n  --\naaaaaaaa") == [(:horizontal, 24, 25, 32)]
}

test "a double line counts once, and only beside the words" {
  expect measurements("aaaa\n---------\n---------\naaaa") == [(:horizontal, 44, 100, 76)]
}

test "a line that crosses a gap adds nothing to it" {
  words = drawn("aa   bb").words
  expect candidates_of(words, [rect(20, 8, 50, 12)]).map(cut => cut.score()) == [30]
}

test "a tie goes to a column, and then to the cut nearest the middle" {
  square = [(0, 0), (20, 0), (0, 20), (20, 20)].map(((x, y)) => {
    Word { text: "a", box: rect(x, y, x + 10, y + 10) }
  })

  expect candidates_of(square, []).map(cut => cut.direction) == [:vertical, :horizontal]
  expect candidates_of(drawn("a b c d").words, []).map(cut => cut.position()) == [35, 15, 55]
}

test "the largest coordinates don't overflow a score" {
  far = 1_000_000_000
  words = [rect(-far, -far, -1, far), rect(1, -far, far, far)].map(box => Word { text: "a", box })
  expect candidates_of(words, [rect(0, -far, 0, far)]).map(cut => cut.score()) == [4 * far + 2]
}

test "a thick or askew line counts if its middle is in the gap, even at the gap's edge" {
  (left, right, score) = each((10, 26, 30), (12, 28, 62), (42, 58, 62), (44, 58, 30))
  words = drawn("aa   bb").words
  expect candidates_of(words, [rect(left, 0, right, 20)]).map(cut => cut.score()) == [score]
}

test "of two middle heights, the median is the taller" {
  expect median_word_height(
    fixtures.listed("0 0 9 30 a | 0 0 9 4 b | 0 0 9 10 c | 0 0 9 7 d").words
  ) == 10
}

// Swaps x and y, so that a horizontal cut becomes a vertical one.
fn transposed(box: Rect) -> Rect { Rect { x: box.y, y: box.x } }

// Works out a vertical gap's ruled share and score from README.md's words, one unit of its length
// at a time.
fn plain_measures(boxes: [Rect], rules: [Rect], gap: Span, height: Int) -> (Int, Int) {
  top = boxes.map(box => box.y.start).sorted()[0]
  bottom = boxes.map(box => box.y.end).sorted()[boxes.size - 1]
  var ruled = 0
  for y in top..bottom {
    if rules.any(rule => {
      rule.x.end - rule.x.start < rule.y.end - rule.y.start
        and gap.start <= (rule.x.start + rule.x.end).floor_div(2) <= gap.end
        and rule.y.start <= y < rule.y.end
    }) {
      ruled += 1
    }
  }

  (100 * ruled / (bottom - top), gap.end - gap.start + 2 * height * ruled / (bottom - top))
}

test "scores agree with a plain count, in both directions and for lines of any thickness" (
  sketch: Sketch,
  thick_rules: List<fixtures.Patch>,
) {
  Page { words, rules: thin_rules } = sketch.page()
  rules = thin_rules + thick_rules.map(patch => {
    rect(
      patch.x - 3,
      patch.y - 3,
      patch.x + patch.width * patch.width,
      patch.y + patch.height * patch.height,
    )
  })

  boxes = words.map(word => word.box)
  height = boxes.map(box => box.y.end - box.y.start).sorted()[boxes.size / 2]
  expect median_word_height(words) == height
  for cut in candidates_of(words, rules) {
    expect (cut.ruled_percent, cut.score()) == match cut.direction {
      :vertical => plain_measures(boxes, rules, cut.gap, height)
      :horizontal => plain_measures(boxes.map(transposed), rules.map(transposed), cut.gap, height)
    }
  }
}
