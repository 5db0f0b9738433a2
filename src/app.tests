import ./fixtures { Sketch, Speckled }
import ./geometry { Rect }

// Picks a row of the tree, and one of its choices.
data Change { row: u8, choice: u8 }

fn App.highlight(edit self, change: Change) {
  @select(change.row % @outline.rows.size)
  @choice = change.choice % @row().region.choices().size
}

// Highlights one of the tree's blocked gutters, if it has any.
fn App.highlight_gutter(edit self, change: Change) {
  rows = List
    .filled_by(@outline.rows.size, row => row)
    .filter(row => not @outline.rows[row].region.gutters.is_empty())
  if rows.is_empty() { return }

  @select(rows[change.row % rows.size])
  @choice = @row().region.choices().size - 1 - change.choice % @row().region.gutters.size
}

fn texts(app: App) -> List<Text> { app.outline.lines.map(line => line.text) }

test "a change leaves the text before and after its region alone, and undo restores it" (
  sketch: Sketch,
  changes: [Change; 4],
) {
  var app = App.new(sketch.page()), trees = List<Frozen<Region>>()
  for change in changes {
    app.highlight(change)
    (before, (start, end), wanted) = (texts(app), app.row().lines, app.highlighted_cut())
    if wanted != app.row().region.cut() { trees.push(app.root) }
    _ = app.choose()

    expect app.row().region.cut() == wanted
    expect texts(app)[..start] == before[..start]
    expect texts(app)[app.row().lines.1..] == before[end..]
  }

  for tree in reverse trees {
    app.undo()
    expect app.root == tree
  }

  expect not app.has_unexported_changes()
}

// Treats an unbroken cut as a rectangle with no thickness, without the claims' own test.
fn is_struck(box: Rect, area: Rect, cut: Cut) -> Bool {
  at = cut.position()
  line = match cut.direction {
    :vertical => fixtures.rect(at, area.y.start, at, area.y.end)
    :horizontal => fixtures.rect(area.x.start, at, area.x.end, at)
  }

  box.x.start < line.x.end
    and line.x.start < box.x.end
    and box.y.start < line.y.end
    and line.y.start < box.y.end
}

// Each cut breaks off at just the boxes that it would strike, and each of those was in the way of a
// blocked gutter that was chosen by hand.
fn expect_no_word_struck(app: App) {
  excused = app.outline.rows.filter(row => row.region.is_by_hand).flat_map(row => {
    cut = row.region.cut() else return []
    cut.words_in_way(row.region.words)
  })

  for row in app.outline.rows {
    cut = row.region.cut() else continue
    met = app.page.words.filter(word => is_struck(word.box, row.region.area, cut))
    expect met.all(word => excused.has(word))
    expect Set.of(row.region.breaks(cut)) == Set.of(met.map(word => word.box.along(cut.direction)))
  }
}

test "no cut strikes a word, whatever has been chosen" (sketch: Sketch, changes: [Change; 4]) {
  var app = App.new(sketch.page())
  for change in changes {
    app.highlight(change)
    _ = app.choose()
  }

  expect_no_word_struck(app)
}

test "cuts at blocked gutters, and within their parts, strike and lose no word" (
  speckled: Speckled,
  changes: [Change; 6],
) {
  var app = App.new(speckled.page())
  expect not app.outline.rows.any(row => row.region.cut()?.is_blocked_gutter() == true)
  for at, change in changes {
    if at % 3 == 2 { app.highlight(change) } else { app.highlight_gutter(change) }
    _ = app.choose()

    expect_no_word_struck(app)
    expect reading.text(app.root.value).words().map(word => Text(word)).sorted()
      == app.page.words.map(word => Text(word.text)).sorted()
  }
}
