import ./fixtures { Sketch }
import ./geometry { Rect }

// Picks a row of the tree, and one of its choices.
data Change { row: u8, choice: u8 }

fn App.highlight(edit self, change: Change) {
  @select(change.row % @outline.rows.size)
  @choice = change.choice % @row().region.choices().size
}

fn texts(app: App) -> List<Text> { app.outline.lines.map(line => line.text) }

test "a change leaves the text before and after its region alone, and undo restores it" (
  sketch: Sketch,
  changes: [Change; 4],
) {
  var app = App.new(sketch.page()), trees = List<Frozen<Region>>()
  for change in changes {
    app.highlight(change)
    (before, (start, end), wanted) = (texts(app), app.row().lines, app.highlighted_cut())
    if wanted != app.row().region.cut() { trees.push(app.root) }
    app.choose()

    expect app.row().region.cut() == wanted
    expect texts(app)[..start] == before[..start]
    expect texts(app)[app.row().lines.1..] == before[end..]
  }

  for tree in reverse trees {
    app.undo()
    expect app.root == tree
  }

  expect not app.has_unexported_changes()
}

// Treats a cut as a rectangle with no thickness, without the claims' own test.
fn is_struck(box: Rect, area: Rect, cut: Cut) -> Bool {
  at = cut.position()
  line = match cut.direction {
    :vertical => fixtures.rect(at, area.y.start, at, area.y.end)
    :horizontal => fixtures.rect(area.x.start, at, area.x.end, at)
  }

  box.x.start < line.x.end
    and line.x.start < box.x.end
    and box.y.start < line.y.end
    and line.y.start < box.y.end
}

test "no cut strikes a word, whatever has been chosen" (sketch: Sketch, changes: [Change; 4]) {
  var app = App.new(sketch.page())
  for change in changes {
    app.highlight(change)
    app.choose()
  }

  for row in app.outline.rows {
    cut = row.region.cut() else continue
    expect not app.page.words.any(word => is_struck(word.box, row.region.area, cut))
  }
}
