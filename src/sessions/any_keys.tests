// What has to hold whatever keys are pressed.
import system { FakeDisk }
import extra/tui { Frame }
import ../app { App }
import ../fixtures { Sketch, Speckled }
import ../geometry { Rect }
import ../page { Page }
import ../panes
import ../region { Region }
import ../slope { Slope }
import ./desk { Desk, down, end, left, right, up }

with Fs, Disk, FileInfo, FileControl = FakeDisk.new()

// Choosing is listed more than once, so that a run makes several changes.
const session_keys = [
  left,
  right,
  right,
  up,
  down,
  end,
  "\t",
  " ",
  "p",
  "n",
  "g",
  "u",
  "z",
  "/w1\r",
  "\r",
  down + "\r",
  up + "\r",
  "g\r",
]

test "after any keys on any screen, the export is the text pane and has each word once" (
  sketch: Sketch,
  slope: Slope,
  size: (u8, fixtures.Position),
  choices: [u8; 16],
) {
  expect_whole_export(sketch.page(), slope, size, choices)
}

test "the same holds on a page with blocked gutters" (
  speckled: Speckled,
  size: (u8, fixtures.Position),
  choices: [u8; 16],
) {
  expect_whole_export(speckled.page(), 0, size, choices)
}

fn expect_whole_export(page: Page, slope: Slope, size: (Int, Int), choices: [u8]) {
  var desk = Desk.of(page, size, slope)

  for choice in choices { _ = desk.press(session_keys[choice % session_keys.size]) }
  _ = desk.press("e")

  exported = Fs.files["out"].utf8() else panic("the export is text")
  expect exported == desk.screen.app.outline.lines.map(line => "{line.text}\n").join("")
  expect exported == drawn_text(desk.screen.app)
  expect exported.words().map(word => Text(word)).sorted()
    == page.words.map(word => Text(word.text)).sorted()
}

// What the text pane draws when it has room for everything, with a blank line for each seam.
fn drawn_text(app: App) -> Text {
  var frame = Frame.new((20 + 5 * app.page.words.size, app.outline.lines.size))
  panes.draw_text(edit frame, app)
  rows = frame.text().replace("▸", " ").lines().map(row => Text(row.trim()))
  rows.map(row => if row.starts_with("┄┄ cut") { "\n" } else { "{row}\n" }).join("")
}

test "only Enter in Gaps and u change the tree, and only in the region that's on the screen" (
  sketch: Sketch,
  choices: [u8; 16],
) {
  expect_changes_in_place(sketch.page(), choices)
}

test "g changes no tree, and choosing a blocked gutter changes only its region" (
  speckled: Speckled,
  choices: [u8; 16],
) {
  expect_changes_in_place(speckled.page(), choices)
}

fn expect_changes_in_place(page: Page, choices: [u8]) {
  var desk = Desk.of(page), earlier = List<(Frozen<Region>, Rect)>()
  for choice in choices {
    keys = session_keys[choice % session_keys.size]
    (moves, last_key) = if keys == down + "\r" or keys == up + "\r" or keys == "g\r" {
      (keys[..keys.size - 1], "\r")
    } else {
      (keys[..0], keys[..])
    }

    _ = desk.press(moves)
    before = desk.screen.app
    _ = desk.press(last_key)
    (after, area) = (desk.screen.app, before.row().region.area)

    if keys == "u" and earlier.pop() is some((tree, changed)) {
      expect after.root == tree and after.row().region.area == changed
      expect regions_outside(after, changed) == regions_outside(before, changed)
    } else if last_key == "\r"
        and before.pane is :gaps
        and marked_gaps(before, "▸") != marked_gaps(before, "✓") {
      earlier.push((before.root, area))
      expect after.row().region.area == area and marked_gaps(after, "✓") == marked_gaps(before, "▸")
      expect regions_outside(after, area) == regions_outside(before, area)
    } else {
      expect after.root == before.root
    }
  }
}

// Goes by where the regions are on the page, and not by their routes.
fn regions_outside(app: App, area: Rect) -> List<Frozen<Region>> {
  regions = app.outline.rows.map(row => row.region)
  regions.filter(region => region.area.x.shared(area.x) <= 0 or region.area.y.shared(area.y) <= 0)
}

// The place of each cut that has this mark in the gaps pane, as it's drawn there.
fn marked_gaps(app: App, mark: Str) -> List<Text> {
  var frame = Frame.new((40, 2 * (app.row().region.choices().size + 1)))
  panes.draw_gaps(edit frame, app)
  rows = frame.text().lines().filter(row => row.contains(mark))
  rows.map(row => row.replace("▸", "").replace("✓", "").words().list()[..3].join(" "))
}
