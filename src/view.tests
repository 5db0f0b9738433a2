import system { FakeDisk }
import ./fixtures { Sketch, Speckled, columns_with, gazette, lined_speck, misread_page, speck }
import ./geometry { Rect }
import ./page { Page }
import ./page_map
import ./panes
import ./reading
import ./region { Region }
import ./sessions/desk {
  Desk, down, end, home, left, page_down, page_up, place, repair, right, screen_after, up,
}
import ./skew
import ./slope { Slope }

with Fs, Disk, FileInfo, FileControl = FakeDisk.new()

test "it starts at the first cut, with the tree and the text" {
  screen = screen_after("")
  expect screen.contains("Cut 1 of 4 · 15 of 15 words")
  expect screen.contains("▸#1 horizontal, 15 words") and screen.contains("├ ¶ THE HARBOUR GAZETTE")
  expect screen.contains("▸┄┄ cut #1 ┄") and screen.contains("went on")
}

test "the arrows step from cut to cut, and stop at the ends" {
  expect screen_after(right).contains("Cut 2 of 4 · 12 of 15 words")
  expect screen_after(right.repeat(9)).contains("Cut 4 of 4")
  expect screen_after(right.repeat(9) + left).contains("▸┄┄ cut #3")
  expect screen_after(right + left + left).contains("Cut 1 of 4")
}

test "p goes to the cut that made a region" {
  expect screen_after(right.repeat(3) + "p").contains("Cut 2 of 4")
  expect screen_after("p").contains("Cut 1 of 4")
}

test "playing makes one cut at a time, stops at the last and can start again" {
  var desk = Desk()
  expect desk.press(" ").contains("Cut 1 of 4 · 15 of 15 words · playing")
  for cut in 2..=4 { expect desk.wait(play_interval).contains("Cut {cut} of 4") }
  expect not desk.screen.app.is_playing and desk.press(" ").contains("Cut 1 of 4")
}

test "any key pauses" {
  var desk = Desk()
  _ = desk.press(" " + each(" ", "\t", "x"))
  expect desk.wait(10s).contains("Cut 1 of 4") and not desk.screen.app.is_playing
}

test "the tree's cursor also reaches the blocks" {
  screen = screen_after("\t" + end)
  expect screen.contains("Uncut block · 2 of 15 words") and screen.contains("▸Corn rose.")
}

test "PgUp and PgDn move ten rows, and Home goes to the first" {
  var desk = Desk.of(fixtures.drawn("word\n".repeat(30)))
  _ = desk.press("\t\t")
  for (keys, line) in [(page_down, 10), (page_down, 20), (page_up, 10), (home, 0), (page_up, 0)] {
    _ = desk.press(keys)
    expect desk.screen.app.line == line
  }
}

test "Enter on a seam in the text goes to the cut that made it" {
  expect screen_after("\t\t" + down.repeat(3) + "\r").contains("Cut 3 of 4")
  expect screen_after("\t\t" + up + "\r").contains("Uncut block · 3 of 15 words")
}

test "all four panes are there on a narrow screen and on a wide one" {
  var desk = Desk(each((80, 24), (150, 40)))
  screen = desk.press("")
  expect ["Page", "Gaps", "Regions", "Text"].all(title => screen.contains("╭ {title} ─"))
  expect desk.press("z").contains("Page, zoomed in")
}

test "a line that's wider than the text pane is wrapped" {
  var desk = Desk((30, 24))
  expect desk.press("").contains("│ THE HARBOUR │") and desk.press("").contains("│ GAZETTE ")
}

test "the gaps are listed best first, with the cut that was taken" {
  screen = screen_after(right)
  expect screen.contains("▸✓ ─ y 130      24         24 ■■■■■")
  expect screen.contains("   │ x 110      20         20 ■■■■")
  expect screen.contains("   no cut                  16 ╌╌╌")
}

fn after_ship(app: App) -> List<Text> { app.outline.lines[3..6].map(line => line.text) }

test "choosing another gap mends the story, and u takes that back" {
  var desk = Desk()
  leap: List<Text> = ["went on", "", "Buy our"]
  expect after_ship(desk.screen.app) == leap

  expect desk.press(right + down + "\r").contains("✎ #2 vertical")
  expect after_ship(desk.screen.app) == ["went on", "", "the rocks."]

  screen = desk.press(left + "u")
  expect screen.contains("Cut 2 of 4")
    and not screen.contains("✎")
    and after_ship(desk.screen.app) == leap
}

test "choosing the cut that a region has keeps the repairs inside it" {
  expect screen_after(right + down + "\r" + left + "\r").contains("✎ #2 vertical")
}

test "a region can be left whole, and a block can be cut" {
  expect screen_after(right + down + down + "\r").contains("✎ ¶ The ship Buy our")
  expect screen_after("\t" + down + "\r" + down + "\r").contains("✎ #2 vertical, 3 words")
}

test "n visits the cuts that break a sentence, outermost first, until they're mended" {
  screen = screen_after("n")
  expect screen.contains("▸┄┄ cut #2 ! broken sentence") and screen.contains("└ ! #2 horizontal")
  expect screen_after("nn").contains("Cut 3 of 4") and screen_after("nnn").contains("Cut 2 of 4")
  expect screen_after(repair + "n").contains("No cut seems to break a sentence")
}

test "finding a phrase that leaps goes to the cut that it leaps across" {
  expect screen_after("/went on buy\r").contains("Cut 3 of 4")
  expect screen_after("/quiet\r").contains("Not found: quiet")
  expect screen_after("/\r") == screen_after("")
}

test "finding ignores case and accents" {
  var desk = Desk.of(fixtures.listed("0 0 60 20 Wreck | 100 0 160 20 Café"))
  screen = desk.press("/CAFE\r")
  expect screen.contains("▸Café") and screen.lines()[0].trim() == "Uncut block · 1 of 2 words"
}

test "a line with a quotation mark is shown, found and exported as it was printed" {
  var desk = Desk.of(fixtures.quoted_line())
  screen = desk.press("/said, \" we are\r")
  expect not screen.contains("Not found") and screen.contains(`▸you said, " we are lost"`)

  _ = desk.press("e")
  expect Fs.files["out"] == "you said, \" we are lost\"\n"
}

test "a mark among small letters is shown, found and exported in its line" {
  var desk = Desk.of(fixtures.small_lettered_line())
  screen = desk.press("/was \" as\r")
  expect not screen.contains("Not found") and screen.contains(`▸she was " as sound`)

  _ = desk.press("e")
  expect Fs.files["out"] == "she was \" as sound\n"
}

test "Enter alone finds the last phrase again, and goes round at the end" {
  expect screen_after("/the\r").contains("▸The ship")
  expect screen_after("/the\r/\r").contains("▸the rocks.")
  expect screen_after("/the\r/\r/\r").contains("▸THE HARBOUR GAZETTE")
}

test "Esc closes the find dialog, and forgets what was typed" {
  var desk = Desk()
  _ = desk.press("/soap")
  expect desk.escape() == screen_after("") and desk.press("/\r") == screen_after("")
}

test "? shows the keys, and hides them again" {
  expect screen_after("?").contains("undo a change") and not screen_after("??").contains("undo a")
}

// Choosing is listed more than once, so that a run makes several changes.
const session_keys = [
  left,
  right,
  right,
  up,
  down,
  end,
  "\t",
  " ",
  "p",
  "n",
  "g",
  "u",
  "z",
  "/w1\r",
  "\r",
  down + "\r",
  up + "\r",
  "g\r",
]

test "after any keys on any screen, the export is the text pane and has each word once" (
  sketch: Sketch,
  slope: Slope,
  size: (u8, fixtures.Position),
  choices: [u8; 16],
) {
  expect_whole_export(sketch.page(), slope, size, choices)
}

test "the same holds on a page with blocked gutters" (
  speckled: Speckled,
  size: (u8, fixtures.Position),
  choices: [u8; 16],
) {
  expect_whole_export(speckled.page(), 0, size, choices)
}

fn expect_whole_export(page: Page, slope: Slope, size: (Int, Int), choices: [u8]) {
  var desk = Desk.of(page, size, slope)

  for choice in choices { _ = desk.press(session_keys[choice % session_keys.size]) }
  _ = desk.press("e")

  exported = Fs.files["out"].utf8() else panic("the export is text")
  expect exported == desk.screen.app.outline.lines.map(line => "{line.text}\n").join("")
  expect exported == drawn_text(desk.screen.app)
  expect exported.words().map(word => Text(word)).sorted()
    == page.words.map(word => Text(word.text)).sorted()
}

// Goes by where the regions are on the page, and not by their routes.
fn regions_outside(app: App, area: Rect) -> List<Frozen<Region>> {
  regions = app.outline.rows.map(row => row.region)
  regions.filter(region => region.area.x.shared(area.x) <= 0 or region.area.y.shared(area.y) <= 0)
}

// The place of each cut that has this mark in the gaps pane, as it's drawn there.
fn marked_gaps(app: App, mark: Str) -> List<Text> {
  var frame = Frame.new((40, 2 * (app.row().region.choices().size + 1)))
  panes.draw_gaps(edit frame, app)
  rows = frame.text().lines().filter(row => row.contains(mark))
  rows.map(row => row.replace("▸", "").replace("✓", "").words().list()[..3].join(" "))
}

test "only Enter in Gaps and u change the tree, and only in the region that's on the screen" (
  sketch: Sketch,
  choices: [u8; 16],
) {
  expect_changes_in_place(sketch.page(), choices)
}

test "g changes no tree, and choosing a blocked gutter changes only its region" (
  speckled: Speckled,
  choices: [u8; 16],
) {
  expect_changes_in_place(speckled.page(), choices)
}

fn expect_changes_in_place(page: Page, choices: [u8]) {
  var desk = Desk.of(page), earlier = List<(Frozen<Region>, Rect)>()
  for choice in choices {
    keys = session_keys[choice % session_keys.size]
    (moves, last_key) = if keys == down + "\r" or keys == up + "\r" or keys == "g\r" {
      (keys[..keys.size - 1], "\r")
    } else {
      (keys[..0], keys[..])
    }

    _ = desk.press(moves)
    before = desk.screen.app
    _ = desk.press(last_key)
    (after, area) = (desk.screen.app, before.row().region.area)

    if keys == "u" and earlier.pop() is some((tree, changed)) {
      expect after.root == tree and after.row().region.area == changed
      expect regions_outside(after, changed) == regions_outside(before, changed)
    } else if last_key == "\r"
        and before.pane is :gaps
        and marked_gaps(before, "▸") != marked_gaps(before, "✓") {
      earlier.push((before.root, area))
      expect after.row().region.area == area and marked_gaps(after, "✓") == marked_gaps(before, "▸")
      expect regions_outside(after, area) == regions_outside(before, area)
    } else {
      expect after.root == before.root
    }
  }
}

// What the text pane draws when it has room for everything, with a blank line for each seam.
fn drawn_text(app: App) -> Text {
  var frame = Frame.new((20 + 5 * app.page.words.size, app.outline.lines.size))
  panes.draw_text(edit frame, app)
  rows = frame.text().replace("▸", " ").lines().map(row => Text(row.trim()))
  rows.map(row => if row.starts_with("┄┄ cut") { "\n" } else { "{row}\n" }).join("")
}

test "the top line shows a slope that isn't 0" {
  var desk = Desk.of(misread_page(), slope: -0.5)
  expect desk.press("").lines()[0].trim() == "Cut 1 of 4 · 15 of 15 words · slope -0.50°"
  expect not screen_after("").contains("slope")
}

test "a blocked gutter is listed last, with no score, and the real gaps within it stay" {
  var desk = Desk.of(columns_with(lined_speck), (80, 60))
  screen = desk.press("")
  expect screen.contains("│ x 595      10         10")
    and screen.contains("│ x 615      10         10")
  expect not screen.contains("in its way")
  expect desk.press(end).contains("▸  │ x 605      30 100% blocked       │")
}

test "the words in a highlighted gutter's way are counted, and given from the top down" {
  (more, told) = each(
    (speck, "1 word in its way: ~ "),
    (
      "word 580 903 620 913 a\nword 585 53 625 63 b\nword 605 78 615 88 c",
      "2 words in its way: b a ",
    ),
    ("word 605 1003 612 1013 ~", "0 words in its way "),
  )
  var desk = Desk.of(columns_with(more), each((80, 24), (150, 40)))
  screen = desk.press(end)
  expect screen.contains(told) and screen.contains("▸  │ x 605      30      blocked")
  expect not desk.press(up).contains("in its way")
}

test "many words in the way take up to half of the pane" {
  specks = List.filled_by(150, at => "word 585 {25 * at} 625 {25 * at + 2} s{at}\n")
  var desk = Desk.of(columns_with(specks.join("")))
  screen = desk.press(end)
  expect screen.contains("150 words in its way: s0 s1 s2") and screen.contains("s9 s10 s11")
  expect screen.contains("▸  │ x 605")
}

// The Page pane's cells that have the color of a word in the way.
fn cells_in_way(app: App) -> Text {
  var frame = Frame.new((38, 12))
  page_map.draw(edit frame, app)
  runs = frame.runs().flat_map(row => row)
  runs.filter(run => run.style.color == panes.in_way_style.color).map(run => run.text).join("")
}

test "a speck in the way has a color of its own, even on a printed line" {
  var desk = Desk.of(columns_with(each(speck, lined_speck)))
  _ = desk.press(each("", "z"))
  expect cells_in_way(desk.screen.app).is_empty()

  _ = desk.press(end)
  expect cells_in_way(desk.screen.app).char_list() is ['⠁'..='⣿']
}

const no_gutter = "No blocked gutter"

test "g goes to the gutter that a speck blocks, and Enter cuts there, on a level page or one askew" {
  words = fixtures.askew(columns_with(speck).words, each(0.0, 0.5))
  var desk = Desk.of(Page { words, rules: [] }, slope: skew.measure(words))
  expect desk.press("").contains("▸⊘ ¶ w0") and desk.screen.app.outline.rows.size == 1
  expect desk.press("\tg").contains("1 word in its way: ~ ")

  screen = desk.press("\re")
  expect screen.contains("✎ #1 vertical")
    and screen.contains("▸✓ │ x 605")
    and not screen.contains("⊘")
  expect Fs.files["out"] == fixtures.tall_columns_text().replace("w245\n", "w245 ~\n")
  expect desk.press("\t" + end + "/w959 w960\r").contains("Cut 1 of 1")
}

test "if there's no blocked gutter, g says so and moves nothing" {
  (more, taken) = each(
    (fixtures.crosses(20), "✓ no cut"),
    (Text("line 605 0 605 3995\nword 612 1003 618 1013 ~"), "✓ │ x 601      22 100%    62"),
  )
  var desk = Desk.of(columns_with(more))
  before = desk.press(down + "\t")
  after = desk.press("g")
  expect before.contains(taken) and after.contains(no_gutter)
  expect after.lines()[..23] == before.lines()[..23] and desk.screen.app.pane is :regions
}

test "g goes round a region's gutters, and on to those that are left after a cut" {
  specks = Page.parse(speck + "word 1195 2003 1245 2013 ~").words
  var desk = Desk.of(Page { words: fixtures.tall_columns(count: 3).words + specks, rules: [] })
  for x in [605, 1225, 605] { expect desk.press("g").contains("▸  │ x {x} ") }

  _ = desk.press("\rg\r")
  blocks = reading.text(desk.screen.app.root.value).split_text("\n\n").map(block => Text(block))
  expect blocks.map(block => block.lines().size) == [160, 160, 160]
  expect blocks[0].contains(" w245 ~\n") and blocks[1].contains(" w1445 ~\n")
  expect desk.press("g").contains(no_gutter) and desk.press("q").contains("haven't been exported")

  _ = desk.escape()
  expect desk.press("uu").contains("Uncut block · 2,882 of")
}

test "g goes from one marked region to the next, and round to the first" {
  specks = Page.parse(speck + "word 1815 2003 1865 2013 ~").words
  var desk = Desk.of(Page { words: fixtures.tall_columns(count: 4).words + specks, rules: [] })

  // The whole page is cut at its clear gutter, and has both of the others.
  expect desk.press("").count("⊘") == 3
  for (row, x) in [(0, 605), (0, 1845), (1, 605), (2, 1845), (0, 605)] {
    expect desk.press("g").contains("▸  │ x {x} ") and desk.screen.app.selected == row
  }
}

test "a region that's cut at a real gap inside its blocked gutter keeps its mark" {
  var desk = Desk.of(columns_with(lined_speck))
  desk.cut_block("w0", "x 595")
  expect desk.press("").contains("▸⊘ ! ✎ #1 vertical")
  expect desk.blocks().size == 2 and desk.exported().contains("\n~ w1200 ")
}

test "the gazette's title blocks both of its gutters" {
  var desk = Desk.of(gazette(), (150, 40))
  screen = desk.press("")
  expect screen.contains("Cut 1 of 7") and screen.contains("▸⊘ #1") and screen.count("⊘") == 1
  for (x, word) in [(433, "HARBOUR"), (843, "GAZETTE."), (433, "HARBOUR")] {
    shown = desk.press("g")
    expect shown.contains("▸  │ x {x} ") and shown.contains("1 word in its way: {word} ")
  }

  expect not desk.screen.app.has_unexported_changes()
}

test "the help has g and its mark" {
  expect screen_after("?").contains("g        go to the next blocked gutter")
  expect screen_after("?").contains("⊘ has a blocked gutter")
}

test "a row of dashes lists no cut first, and can still be cut by hand" {
  var desk = Desk.of(fixtures.dashed_page())
  regions = desk.screen.app.outline.rows.map(row => row.region)
  expect regions.filter_map(region => region.cut()).map(cut => place(cut)).sorted()
    == ["y 33", "y 60"]
  expect desk.marked().is_empty()

  dashes = regions.first_where(region => region.words.size == 3) else panic("they have no region")
  expect dashes.choices().map(place) == ["no cut", "x 32", "x 48"]

  desk.cut_block("- - -", "x 32")
  expect desk.marked() == ["x 32"] and desk.blocks() == ["all lost.", "-", "- -", "The mate"]

  _ = desk.change_row("no cut", row => row.region.is_by_hand)
  expect desk.marked().is_empty() and desk.blocks() == ["all lost.", "- - -", "The mate"]
}
