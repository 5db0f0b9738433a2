// Seeing blocked gutters, going to them and cutting there.
import system { FakeDisk }
import extra/tui { Frame }
import ../app { App }
import ../fixtures { columns_with, gazette, lined_speck, speck }
import ../page { Page }
import ../page_map
import ../panes
import ../reading
import ../skew
import ./desk { Desk, down, end, screen_after, up }

with Fs, Disk, FileInfo, FileControl = FakeDisk.new()

test "a blocked gutter is listed last, with no score, and the real gaps within it stay" {
  var desk = Desk.of(columns_with(lined_speck), (80, 60))
  screen = desk.press("")
  expect screen.contains("│ x 595      10         10")
    and screen.contains("│ x 615      10         10")
  expect not screen.contains("in its way")
  expect desk.press(end).contains("▸  │ x 605      30 100% blocked       │")
}

test "the words in a highlighted gutter's way are counted, and given from the top down" {
  (more, told) = each(
    (speck, "1 word in its way: ~ "),
    (
      "word 580 903 620 913 a\nword 585 53 625 63 b\nword 605 78 615 88 c",
      "2 words in its way: b a ",
    ),
    ("word 605 1003 612 1013 ~", "0 words in its way "),
  )
  var desk = Desk.of(columns_with(more), each((80, 24), (150, 40)))
  screen = desk.press(end)
  expect screen.contains(told) and screen.contains("▸  │ x 605      30      blocked")
  expect not desk.press(up).contains("in its way")
}

test "many words in the way take up to half of the pane" {
  specks = List.filled_by(150, at => "word 585 {25 * at} 625 {25 * at + 2} s{at}\n")
  var desk = Desk.of(columns_with(specks.join("")))
  screen = desk.press(end)
  expect screen.contains("150 words in its way: s0 s1 s2") and screen.contains("s9 s10 s11")
  expect screen.contains("▸  │ x 605")
}

// The Page pane's cells that have the color of a word in the way.
fn cells_in_way(app: App) -> Text {
  var frame = Frame.new((38, 12))
  page_map.draw(edit frame, app)
  runs = frame.runs().flat_map(row => row)
  runs.filter(run => run.style.color == panes.in_way_style.color).map(run => run.text).join("")
}

test "a speck in the way has a color of its own, even on a printed line" {
  var desk = Desk.of(columns_with(each(speck, lined_speck)))
  _ = desk.press(each("", "z"))
  expect cells_in_way(desk.screen.app).is_empty()

  _ = desk.press(end)
  expect cells_in_way(desk.screen.app).char_list() is ['⠁'..='⣿']
}

test "the help has g and its mark" {
  expect screen_after("?").contains("g        go to the next blocked gutter")
  expect screen_after("?").contains("⊘ has a blocked gutter")
}

// Going to a gutter by g, and cutting.

const no_gutter = "No blocked gutter"

test "g goes to the gutter that a speck blocks, and Enter cuts there, on a level page or one askew" {
  words = fixtures.askew(columns_with(speck).words, each(0.0, 0.5))
  var desk = Desk.of(Page { words, rules: [] }, slope: skew.measure(words))
  expect desk.press("").contains("▸⊘ ¶ w0") and desk.screen.app.outline.rows.size == 1
  expect desk.press("\tg").contains("1 word in its way: ~ ")

  screen = desk.press("\re")
  expect screen.contains("✎ #1 vertical")
    and screen.contains("▸✓ │ x 605")
    and not screen.contains("⊘")
  expect Fs.files["out"] == fixtures.tall_columns_text().replace("w245\n", "w245 ~\n")
  expect desk.press("\t" + end + "/w959 w960\r").contains("Cut 1 of 1")
}

test "if there's no blocked gutter, g says so and moves nothing" {
  (more, taken) = each(
    (fixtures.crosses(20), "✓ no cut"),
    (Text("line 605 0 605 3995\nword 612 1003 618 1013 ~"), "✓ │ x 601      22 100%    62"),
  )
  var desk = Desk.of(columns_with(more))
  before = desk.press(down + "\t")
  after = desk.press("g")
  expect before.contains(taken) and after.contains(no_gutter)
  expect after.lines()[..23] == before.lines()[..23] and desk.screen.app.pane is :regions
}

test "g goes round a region's gutters, and on to those that are left after a cut" {
  specks = Page.parse(speck + "word 1195 2003 1245 2013 ~").words
  var desk = Desk.of(Page { words: fixtures.tall_columns(count: 3).words + specks, rules: [] })
  for x in [605, 1225, 605] { expect desk.press("g").contains("▸  │ x {x} ") }

  _ = desk.press("\rg\r")
  blocks = reading.text(desk.screen.app.root.value).split_text("\n\n").map(block => Text(block))
  expect blocks.map(block => block.lines().size) == [160, 160, 160]
  expect blocks[0].contains(" w245 ~\n") and blocks[1].contains(" w1445 ~\n")
  expect desk.press("g").contains(no_gutter) and desk.press("q").contains("haven't been exported")

  _ = desk.escape()
  expect desk.press("uu").contains("Uncut block · 2,882 of")
}

test "g goes from one marked region to the next, and round to the first" {
  specks = Page.parse(speck + "word 1815 2003 1865 2013 ~").words
  var desk = Desk.of(Page { words: fixtures.tall_columns(count: 4).words + specks, rules: [] })

  // The whole page is cut at its clear gutter, and has both of the others.
  expect desk.press("").count("⊘") == 3
  for (row, x) in [(0, 605), (0, 1845), (1, 605), (2, 1845), (0, 605)] {
    expect desk.press("g").contains("▸  │ x {x} ") and desk.screen.app.selected == row
  }
}

test "the gazette's title blocks both of its gutters" {
  var desk = Desk.of(gazette(), (150, 40))
  screen = desk.press("")
  expect screen.contains("Cut 1 of 7") and screen.contains("▸⊘ #1") and screen.count("⊘") == 1
  for (x, word) in [(433, "HARBOUR"), (843, "GAZETTE."), (433, "HARBOUR")] {
    shown = desk.press("g")
    expect shown.contains("▸  │ x {x} ") and shown.contains("1 word in its way: {word} ")
  }

  expect not desk.screen.app.has_unexported_changes()
}

test "a region that's cut at a real gap inside its blocked gutter keeps its mark" {
  var desk = Desk.of(columns_with(lined_speck))
  desk.cut_block("w0", "x 595")
  expect desk.press("").contains("▸⊘ ! ✎ #1 vertical")
  expect desk.blocks().size == 2 and desk.exported().contains("\n~ w1200 ")
}
