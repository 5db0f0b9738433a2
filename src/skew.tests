import random
import ./fixtures { askew, gazette, rect, tall_columns, tall_columns_text }
import ./page { Page }
import ./reading
import ./region { Region }
import ./slope { straightened }
import ./typesetting { Layout, Scale, Tilt, scanned, tilted }

fn is_close(slope: Slope, tilt: Tilt) -> Bool { (10 * slope.units - tilt).abs() <= 50 }

fn moved(word: Word, right: Int, down: Int) -> Word {
  Rect { x, y } = word.box
  Word { ..word, box: rect(x.start + right, y.start + down, x.end + right, y.end + down) }
}

fn tree_of(scan: Page) -> Region { Region.of_page(straightened(scan, measure(scan.words))) }

test "tall columns are measured and parted, whichever way round the file is" {
  tilt = each(250, 500, -500, 1300, 3000, -3000)
  words = tilted(tall_columns().words, tilt)
  expect is_close(measure(words), tilt) and measure(words.reversed()) == measure(words)

  for listed in [words, words.reversed()] {
    tree = tree_of(Page { words: listed, rules: [] })
    expect tree.cut()?.direction == :vertical and reading.text(tree) == tall_columns_text()
  }
}

test "a printed line that's askew still earns a narrow gutter its bonus" {
  ((x1, y1), (x2, y2)) = (fixtures.turned(598, 0, -1.0), fixtures.turned(598, 3995, -1.0))
  words = askew(tall_columns(gutter: 16).words, -1.0)
  tree = tree_of(Page.parse("{fixtures.source(words)}line {x1} {y1} {x2} {y2}"))
  expect tree.cut() is some(cut) and cut.ruled_percent >= 99
  expect reading.text(tree) == tall_columns_text()
}

test "level pages have no slope, and nor do a few words" {
  few = fixtures.listed("0 0 50 10 Wreck | 90 1 130 11 Soap")
  for page in [tall_columns(), gazette(), few] { expect measure(page.words) == 0 }
  expect measure(askew(tall_columns().words[..5], 2.0)) == 0
}

test "the gazette's slope is measured, for all its headlines" {
  tilt = each(250, -700, 1500, -3000)
  expect is_close(measure(tilted(gazette().words, tilt)), tilt)
}

test "a step between two columns' lines isn't taken for a slope" {
  (step, tilt) = (each(1, 3, -7, 12), each(0, 800))
  words = tall_columns(gutter: 16).words
  stepped = words[..960] + words[960..].map(word => moved(word, 0, step))
  expect 10 * measure(tilted(stepped, tilt)).units == tilt
}

test "level lines have no slope, though their margins step or slant" {
  words = tall_columns().words
  expect measure(words.map(word => moved(word, 3 * (word.box.y.start / 2000), 0))) == 0
  expect measure(words.map(word => moved(word, word.box.y.start / 200, 0))) == 0
}

test "a stray word far away changes nothing" {
  words = askew(tall_columns().words, 1.3)
  expect measure(words + [moved(words[0], 900_000_000, -900_000_000)]) == 1.3
}

test "any scanned columns are measured to 0.05°, in any order" (
  layout: Layout,
  tilt: Tilt,
  scale: Scale,
) {
  lines = scanned(layout.printed().map(line => tilted(line, tilt)), scale, layout.seed)
  var words = lines.flat_map(line => line), rng = random.new(layout.seed)
  slope = measure(words)
  expect is_close(slope, tilt)

  rng.shuffle(edit words)
  expect measure(words) == slope
}

test "any scanned columns that are level have no slope" (layout: Layout, scale: Scale) {
  expect measure(scanned(layout.printed(), scale, layout.seed).flat_map(line => line)) == 0
}

test "scattered words have no slope" {
  (count, side) = each((20, 200), (500, 1000), (1000, 500), (1000, 3000))
  var rng = random.new(each(0..4))
  words = List.filled_by(count, _ => {
    (left, top) = (rng.below(side), rng.below(side))
    Word { text: "a", box: rect(left, top, left + rng.between(20, 99), top + rng.between(16, 24)) }
  })

  expect measure(words) == 0
}

test "any boxes at all can be measured" (first: Word, others: List<Word>) {
  expect measure([first] + others) == measure(others.reversed() + [first])
}

test "the running sums count what visiting each pair would" (places: List<u8>) {
  values = places.map(place => F64(place) / 16.0)
  var expected = 0.0
  for at, a in values {
    for b in values[..at] { expected += max(1.0 - (a - b) * (a - b), 0.0) }
  }

  // Sixteenths and their squares add up exactly.
  expect close_pairs(values) == expected
}
