import ./fixtures { Sketch, drawn, rect }

// The direction, width, ruled share and score of each cut, best first.
fn measurements(drawing: Str) -> List<(Direction, Int, Int, Int)> {
  page = drawn(drawing)
  cuts = candidates(page.words, page.rules)
  cuts.map(cut => (cut.direction, cut.gap.length(), cut.ruled_percent, cut.score()))
}

test "a wider gap scores more" {
  expect measurements("aa   bb\naa   bb") == [(:vertical, 30, 0, 30), (:horizontal, 4, 0, 4)]
}

test "a printed line outweighs a somewhat wider gap" {
  expect measurements("aa    bb\n--------\naa    bb")
    == [(:horizontal, 24, 100, 56), (:vertical, 40, 0, 40)]
}

test "a short line counts for its share of the cut" {
  expect measurements("aaaaaaaa\n  --\naaaaaaaa") == [(:horizontal, 24, 25, 32)]
}

test "a double line counts once, and only beside the words" {
  expect measurements("aaaa\n---------\n---------\naaaa") == [(:horizontal, 44, 100, 76)]
}

test "a line that crosses a gap adds nothing to it" {
  words = drawn("aa   bb").words
  expect candidates(words, [rect(20, 8, 50, 12)]).map(cut => cut.score()) == [30]
}

test "a tie goes to a column, and then to the cut nearest the middle" {
  square = [(0, 0), (20, 0), (0, 20), (20, 20)].map(((x, y)) => {
    Word { text: "a", box: rect(x, y, x + 10, y + 10) }
  })

  expect candidates(square, []).map(cut => cut.direction) == [:vertical, :horizontal]
  expect candidates(drawn("a b c d").words, []).map(cut => cut.position()) == [35, 15, 55]
}

test "the largest coordinates don't overflow a score" {
  far = 1_000_000_000
  words = [rect(-far, -far, -1, far), rect(1, -far, far, far)].map(box => Word { text: "a", box })
  expect candidates(words, [rect(0, -far, 0, far)]).map(cut => cut.score()) == [4 * far + 2]
}

// Works out a vertical gap's score from README.md's words, one unit of its length at a time.
fn plain_score(words: [Word], rules: [Rect], gap: Span) -> Int {
  top = words.map(word => word.box.y.start).sorted()[0]
  bottom = words.map(word => word.box.y.end).sorted()[words.size - 1]
  height = words.map(word => word.box.y.end - word.box.y.start).sorted()[words.size / 2]
  var ruled = 0
  for y in top..bottom {
    if rules.any(rule => {
      rule.x.start == rule.x.end
        and gap.start <= rule.x.start <= gap.end
        and rule.y.start <= y < rule.y.end
    }) {
      ruled += 1
    }
  }

  gap.end - gap.start + 2 * height * ruled / (bottom - top)
}

test "scores agree with a plain count" (sketch: Sketch) {
  page = sketch.page()
  for cut in candidates(page.words, page.rules) {
    if cut.direction is :vertical {
      expect cut.score() == plain_score(page.words, page.rules, cut.gap)
    }
  }
}
