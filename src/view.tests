// The tests of exporting, blocked gutters and repairs are in sessions/.
import system { FakeDisk }
import ./fixtures { misread_page }
import ./sessions/desk {
  Desk, down, end, home, left, page_down, page_up, place, repair, right, screen_after, up,
}

with Fs, Disk, FileInfo, FileControl = FakeDisk.new()

// What the screen shows.

test "it starts at the first cut, with the tree and the text" {
  screen = screen_after("")
  expect screen.contains("Cut 1 of 4 · 15 of 15 words")
  expect screen.contains("▸#1 horizontal, 15 words") and screen.contains("├ ¶ THE HARBOUR GAZETTE")
  expect screen.contains("▸┄┄ cut #1 ┄") and screen.contains("went on")
}

test "all four panes are there on a narrow screen and on a wide one" {
  var desk = Desk(each((80, 24), (150, 40)))
  screen = desk.press("")
  expect ["Page", "Gaps", "Regions", "Text"].all(title => screen.contains("╭ {title} ─"))
  expect desk.press("z").contains("Page, zoomed in")
}

test "a line that's wider than the text pane is wrapped" {
  var desk = Desk((30, 24))
  expect desk.press("").contains("│ THE HARBOUR │") and desk.press("").contains("│ GAZETTE ")
}

test "the gaps are listed best first, with the cut that was taken" {
  screen = screen_after(right)
  expect screen.contains("▸✓ ─ y 130      24         24 ■■■■■")
  expect screen.contains("   │ x 110      20         20 ■■■■")
  expect screen.contains("   no cut                  16 ╌╌╌")
}

test "the top line shows a slope that isn't 0" {
  var desk = Desk.of(misread_page(), slope: -0.5)
  expect desk.press("").lines()[0].trim() == "Cut 1 of 4 · 15 of 15 words · slope -0.50°"
  expect not screen_after("").contains("slope")
}

test "? shows the keys, and hides them again" {
  expect screen_after("?").contains("undo a change") and not screen_after("??").contains("undo a")
}

// Stepping, playing and moving the cursor.

test "the arrows step from cut to cut, and stop at the ends" {
  expect screen_after(right).contains("Cut 2 of 4 · 12 of 15 words")
  expect screen_after(right.repeat(9)).contains("Cut 4 of 4")
  expect screen_after(right.repeat(9) + left).contains("▸┄┄ cut #3")
  expect screen_after(right + left + left).contains("Cut 1 of 4")
}

test "p goes to the cut that made a region" {
  expect screen_after(right.repeat(3) + "p").contains("Cut 2 of 4")
  expect screen_after("p").contains("Cut 1 of 4")
}

test "n visits the cuts that break a sentence, outermost first, until they're mended" {
  screen = screen_after("n")
  expect screen.contains("▸┄┄ cut #2 ! broken sentence") and screen.contains("└ ! #2 horizontal")
  expect screen_after("nn").contains("Cut 3 of 4") and screen_after("nnn").contains("Cut 2 of 4")
  expect screen_after(repair + "n").contains("No cut seems to break a sentence")
}

test "playing makes one cut at a time, stops at the last and can start again" {
  var desk = Desk()
  expect desk.press(" ").contains("Cut 1 of 4 · 15 of 15 words · playing")
  for cut in 2..=4 { expect desk.wait(play_interval).contains("Cut {cut} of 4") }
  expect not desk.screen.app.is_playing and desk.press(" ").contains("Cut 1 of 4")
}

test "any key pauses" {
  var desk = Desk()
  _ = desk.press(" " + each(" ", "\t", "x"))
  expect desk.wait(10s).contains("Cut 1 of 4") and not desk.screen.app.is_playing
}

test "the tree's cursor also reaches the blocks" {
  screen = screen_after("\t" + end)
  expect screen.contains("Uncut block · 2 of 15 words") and screen.contains("▸Corn rose.")
}

test "PgUp and PgDn move ten rows, and Home goes to the first" {
  var desk = Desk.of(fixtures.drawn("word\n".repeat(30)))
  _ = desk.press("\t\t")
  for (keys, line) in [(page_down, 10), (page_down, 20), (page_up, 10), (home, 0), (page_up, 0)] {
    _ = desk.press(keys)
    expect desk.screen.app.line == line
  }
}

test "Enter on a seam in the text goes to the cut that made it" {
  expect screen_after("\t\t" + down.repeat(3) + "\r").contains("Cut 3 of 4")
  expect screen_after("\t\t" + up + "\r").contains("Uncut block · 3 of 15 words")
}

// Choosing a cut.

fn after_ship(app: App) -> List<Text> { app.outline.lines[3..6].map(line => line.text) }

test "choosing another gap mends the story, and u takes that back" {
  var desk = Desk()
  leap: List<Text> = ["went on", "", "Buy our"]
  expect after_ship(desk.screen.app) == leap

  expect desk.press(right + down + "\r").contains("✎ #2 vertical")
  expect after_ship(desk.screen.app) == ["went on", "", "the rocks."]

  screen = desk.press(left + "u")
  expect screen.contains("Cut 2 of 4")
    and not screen.contains("✎")
    and after_ship(desk.screen.app) == leap
}

test "choosing the cut that a region has keeps the repairs inside it" {
  expect screen_after(right + down + "\r" + left + "\r").contains("✎ #2 vertical")
}

test "a region can be left whole, and a block can be cut" {
  expect screen_after(right + down + down + "\r").contains("✎ ¶ The ship Buy our")
  expect screen_after("\t" + down + "\r" + down + "\r").contains("✎ #2 vertical, 3 words")
}

test "a row of dashes lists no cut first, and can still be cut by hand" {
  var desk = Desk.of(fixtures.dashed_page())
  regions = desk.screen.app.outline.rows.map(row => row.region)
  expect regions.filter_map(region => region.cut()).map(cut => place(cut)).sorted()
    == ["y 33", "y 60"]
  expect desk.marked().is_empty()

  dashes = regions.first_where(region => region.words.size == 3) else panic("they have no region")
  expect dashes.choices().map(place) == ["no cut", "x 32", "x 48"]

  desk.cut_block("- - -", "x 32")
  expect desk.marked() == ["x 32"] and desk.blocks() == ["all lost.", "-", "- -", "The mate"]

  _ = desk.change_row("no cut", row => row.region.is_by_hand)
  expect desk.marked().is_empty() and desk.blocks() == ["all lost.", "- - -", "The mate"]
}

// Finding a phrase.

test "finding a phrase that leaps goes to the cut that it leaps across" {
  expect screen_after("/went on buy\r").contains("Cut 3 of 4")
  expect screen_after("/quiet\r").contains("Not found: quiet")
  expect screen_after("/\r") == screen_after("")
}

test "finding ignores case and accents" {
  var desk = Desk.of(fixtures.listed("0 0 60 20 Wreck | 100 0 160 20 Café"))
  screen = desk.press("/CAFE\r")
  expect screen.contains("▸Café") and screen.lines()[0].trim() == "Uncut block · 1 of 2 words"
}

test "a line with a quotation mark is shown, found and exported as it was printed" {
  var desk = Desk.of(fixtures.quoted_line())
  screen = desk.press("/said, \" we are\r")
  expect not screen.contains("Not found") and screen.contains(`▸you said, " we are lost"`)

  _ = desk.press("e")
  expect Fs.files["out"] == "you said, \" we are lost\"\n"
}

test "a mark among small letters is shown, found and exported in its line" {
  var desk = Desk.of(fixtures.small_lettered_line())
  screen = desk.press("/was \" as\r")
  expect not screen.contains("Not found") and screen.contains(`▸she was " as sound`)

  _ = desk.press("e")
  expect Fs.files["out"] == "she was \" as sound\n"
}

test "Enter alone finds the last phrase again, and goes round at the end" {
  expect screen_after("/the\r").contains("▸The ship")
  expect screen_after("/the\r/\r").contains("▸the rocks.")
  expect screen_after("/the\r/\r/\r").contains("▸THE HARBOUR GAZETTE")
}

test "Esc closes the find dialog, and forgets what was typed" {
  var desk = Desk()
  _ = desk.press("/soap")
  expect desk.escape() == screen_after("") and desk.press("/\r") == screen_after("")
}
