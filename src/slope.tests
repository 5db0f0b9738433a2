import ./fixtures { rect }
import ./page { FileCoordinate }

test "a slope has at most two decimals, and goes up to 3 either way" {
  expect ["3", "-3.00", "-0.5", "+.25"].filter_map(text => parse(text)?.units)
    == [300, -300, -50, 25]
  expect parse(each("3.01", "-3.01", "0.125", "0.500", "1e0", "steep", "1,5", "-", "")) is none
}

test "turning a straightened box forward again puts its middle where it was" (
  corners: [FileCoordinate; 4],
  slope: Slope,
) {
  box = Rect { x: Span.between(corners[0], corners[1]), y: Span.between(corners[2], corners[3]) }
  if box.x.length() == 0 or box.y.length() == 0 { return }

  page = straightened(Page { words: [Word { text: "a", box }], rules: [box] }, slope)
  moved = page.words[0].box
  expect page.rules == [moved]

  // These are twice the middles, so 1 allows for rounding to a whole unit.
  (x, y) = fixtures.turned(
    moved.x.start + moved.x.end,
    moved.y.start + moved.y.end,
    F64(slope.units) / 100.0,
  )
  expect (x - box.x.start - box.x.end).abs() <= 1 and (y - box.y.start - box.y.end).abs() <= 1
}

test "a positive slope lifts what's on the right, and moves what's low down to the right" {
  scan = fixtures.listed("950 -10 1050 10 right | -50 990 50 1010 low")
  expect straightened(scan, 3).words.map(word => word.box)
    == [rect(949, -62, 1049, -42), rect(2, 989, 102, 1009)]
}
