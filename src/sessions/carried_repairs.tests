// What becomes of the repairs below a cut that's changed.
import system { FakeDisk }
import ../fixtures { columns_with, speck }
import ../page { Page }
import ./desk { Desk, down, gazette_desk }

with Fs, Disk, FileInfo, FileControl = FakeDisk.new()

// The export after README.md's repair.
fn repaired_gazette() -> Text {
  var desk = gazette_desk()
  _ = desk.press("n" + down + "\r")
  desk.exported()
}

// Four columns, with a speck in the last gutter.
fn four_columns_desk() -> Desk {
  specks = Page.parse("word 1815 1003 1865 1013 ~").words
  Desk.of(Page { words: fixtures.tall_columns(count: 4).words + specks, rules: [] })
}

// One block, with gaps at y 22, 47, 72, 97 and 122.
fn list_desk() -> Desk {
  Desk.of(fixtures.listed("""
    0 0 40 20 a | 0 25 40 45 b | 0 50 40 70 c
    0 75 40 95 d | 0 100 40 120 e | 0 125 40 145 f
    """))
}

fn list_in_four_blocks() -> Desk {
  var desk = list_desk()
  expect desk.change_row("y 72", _ => true).starts_with("? help")
  desk.cut_block("d e f", "y 122")
  desk.cut_block("a b c", "y 22")
  desk
}

// A new region that has the same words as a repair.

test "a headline stays cut off when a cut above it is changed, and after undo" {
  headline = "WRECK OF THE ALBION."
  var desk = gazette_desk()
  desk.cut_block(headline, "y 202")
  before = desk.screen.app.root

  expect desk.change_cut(3, "x 433") == "Repairs carried over: 1 of 1"
  expect desk.screen.app.outline.cut_count() == 8 and desk.marked() == ["x 433", "y 202"]
  expect desk.exported() == repaired_gazette().replace("{headline}\n", "{headline}\n\n")

  screen = desk.press("u")
  expect screen.contains("Cut 3 of 8") and screen.contains("✓ ─ y 483")
  expect desk.screen.app.root == before and desk.blocks().has(headline)
}

test "no cut is carried over to a region with the same words" {
  var desk = gazette_desk()
  _ = desk.change_cut(7, "no cut")
  expect desk.change_cut(2, "x 433") == "Repairs carried over: 1 of 1"
  expect desk.marked() == ["x 433", "no cut"]

  joined = desk.blocks().filter(block => block.contains("HIGH WATER.") and block.contains("LOST."))
  expect joined.map(block => block.words().count()) == [55]
}

test "no cut is dropped if no new region has the same words" {
  var desk = gazette_desk()
  _ = desk.change_cut(4, "no cut")
  expect desk.screen.app.row().region.words.size == 121

  expect desk.change_cut(3, "x 433") == "Repairs carried over: 0 of 1"
  expect desk.marked() == ["x 433"] and desk.exported() == repaired_gazette()
}

test "a cut in a row of dashes is carried over" {
  var desk = Desk.of(fixtures.dashed_page())
  desk.cut_block("- - -", "x 32")
  expect desk.cuts()[0] == "y 33"

  expect desk.change_cut(1, "y 60") == "Repairs carried over: 1 of 1"
  expect desk.marked() == ["y 60", "x 32"]
  expect desk.read_export() == "all lost. // - // - - // The mate"
}

test "a cut at a blocked gutter is carried over to a region with the same words" {
  var desk = four_columns_desk()
  expect desk.cuts() == ["x 1225", "x 605"]

  // The first g stops at the whole page, which has that gutter too.
  _ = desk.press("gg\r")
  expect desk.change_cut(1, "x 605") == "Repairs carried over: 1 of 1"
  expect desk.cuts() == ["x 605", "x 1225", "x 1845"] and desk.marked() == ["x 605", "x 1845"]
  expect desk.blocks().map(block => block.words().count()) == [960, 960, 961, 960]
}

test "the cut that's being replaced isn't a repair" {
  var desk = four_columns_desk()
  _ = desk.press("g\r")
  expect desk.cuts() == ["x 1845", "x 1225", "x 605"]

  expect desk.change_cut(1, "x 605").starts_with("? help")
  expect desk.cuts() == ["x 605", "x 1225"] and desk.marked() == ["x 605"]
}

// A new block that a repair fits.

test "a repair is carried over to a block with other words, if it fits" {
  var desk = list_in_four_blocks()
  expect desk.change_cut(1, "y 47") == "Repairs carried over: 2 of 2"
  expect desk.read_export() == "a // b // c / d / e // f"
    and desk.marked() == ["y 47", "y 22", "y 122"]
}

test "a repair that's dropped comes back only by undo" {
  var desk = list_in_four_blocks()
  expect desk.change_cut(1, "y 22") == "Repairs carried over: 1 of 2"
  expect desk.read_export() == "a // b / c / d / e // f"
  expect desk.change_cut(1, "y 72") == "Repairs carried over: 1 of 1"
  expect desk.read_export() == "a / b / c // d / e // f"
  expect desk.change_cut(1, "no cut") == "Repairs carried over: 0 of 1"
  expect desk.read_export() == "a / b / c / d / e / f"

  _ = desk.press("uuu")
  expect desk.read_export() == "a // b / c // d / e // f"
}

test "if two repairs fit, the cut that's first in Gaps is made first" {
  var desk = list_desk()
  desk.cut_block("a", "y 22")
  desk.cut_block("b c d e f", "y 122")
  desk.cut_block("b c d e", "y 97")
  expect desk.change_cut(1, "y 47") == "Repairs carried over: 2 of 2"
  expect desk.cuts() == ["y 47", "y 97", "y 122"]
    and desk.read_export() == "a / b // c / d // e // f"
}

test "a repair that fits doesn't overrule the program's cut, or spread to other words" {
  var desk = Desk.of(fixtures.listed("""
    0 0 40 20 a | 70 0 110 20 c | 140 0 180 20 e
    0 25 40 45 b | 70 25 110 45 d | 140 25 180 45 f
    """))
  expect desk.cuts() == ["x 55", "x 125"]

  desk.cut_block("c d", "y 22")
  expect desk.change_cut(1, "x 125") == "Repairs carried over: 1 of 1"
  expect desk.cuts() == ["x 125", "x 55", "y 22"] and desk.marked() == ["x 125", "y 22"]
  expect desk.read_export() == "a / b // c // d // e / f"
}

test "a repair fits at either edge of a gap, but not beyond it" {
  (end_of_e, start_of_f, is_taken) =
    each((45, 50, true), (46, 50, false), (40, 45, true), (40, 44, false))
  var desk = Desk.of(fixtures.listed("""
    0 0 40 20 a | 50 0 90 20 b
    0 25 40 45 c | 50 25 90 45 d
    0 50 {end_of_e} 70 e | {start_of_f} 50 90 70 f
    """))
  desk.cut_block("a", "y 47")
  desk.cut_block("a b c d", "x 45")
  expect desk.change_cut(1, "y 22") == "Repairs carried over: 1 of 1"
  expect desk.read_export()
    == if is_taken { "a // b // c / e // d / f" } else { "a // b // c d / e f" }
}

test "a repair doesn't fit a block that has words from only one of its sides" {
  var desk = Desk.of(fixtures.listed("""
    0 0 40 20 a | 50 0 90 20 b
    {each("0 25 40 45", "50 25 90 45")} c
    0 50 40 70 d | 50 50 90 70 e
    """))
  desk.cut_block("a", "y 47")
  desk.cut_block("a b c", "x 45")
  expect desk.change_cut(1, "y 22") == "Repairs carried over: 1 of 1"
  expect desk.read_export() == "a // b // c / d e"
}

fn table_with_a_shared_repair() -> Desk {
  var desk = Desk.of(fixtures.listed("""
    0 0 36 20 a | 50 0 90 20 b
    0 25 40 45 c | 50 25 90 45 d
    0 50 40 70 e | 50 50 90 70 f
    """))
  desk.cut_block("a", "y 47")
  desk.cut_block("a b c d", "x 45")
  expect desk.change_cut(1, "y 22") == "Repairs carried over: 1 of 1"
  desk
}

test "two regions can take one repair, each at its own position" {
  var desk = table_with_a_shared_repair()
  expect desk.marked() == ["y 22", "x 43", "x 45"]
    and desk.read_export() == "a // b // c / e // d / f"
}

// The count on the bottom line.

test "a repair that two regions took counts as two at the next change" {
  var desk = table_with_a_shared_repair()
  expect desk.change_cut(1, "y 47") == "Repairs carried over: 2 of 2"
  expect desk.read_export() == "a / c // b / d // e // f"
}

test "the count lasts until the next key, and isn't shown if nothing changes" {
  var desk = list_in_four_blocks()
  expect desk.change_cut(1, "y 47") == "Repairs carried over: 2 of 2"
  expect not desk.press(each("\r", "u", down)).contains("Repairs")
}

// A blocked gutter that a repair fits.

const lower_speck = "word 575 2503 625 2513 ~\n"

// The tall columns are cut in half, and their upper half is given this choice.
fn halved_columns(more: Str, choice: Str) -> Desk {
  var desk = Desk.of(columns_with(more))
  desk.cut_block("w0", "y 1997")
  desk.cut_block("w0", choice)
  desk
}

test "a blocked gutter is carried over to a larger block, if no other word is in its way" {
  var desk = halved_columns(speck, "x 605")
  expect desk.change_cut(1, "y 2997") == "Repairs carried over: 1 of 1"
  expect desk.marked() == ["y 2997", "x 605"] and desk.exported().contains("w245 ~\n")
}

test "a repair is dropped if its gutter has a word in the way that she wasn't told of" {
  var desk = halved_columns(speck + lower_speck, "x 605")
  expect desk.change_cut(1, "y 2997") == "Repairs carried over: 0 of 1"
  expect desk.marked() == ["y 2997"] and desk.press("").contains("├ ⊘ ¶ w0")
}

test "two repairs can between them account for the words in a gutter's way" {
  var desk = halved_columns(speck + lower_speck, "x 605")
  desk.cut_block("w480", "x 605")
  expect desk.change_cut(1, "y 2997") == "Repairs carried over: 2 of 2"
  expect desk.marked() == ["y 2997", "x 605"]
}

test "a repair at a real gap isn't carried over to a blocked gutter, even with no word in its way" {
  specks = "word 596 1003 604 1013 ~\nword 585 2503 {each(600, 625)} 2513 ~"
  var desk = halved_columns(specks, "x 593")
  expect desk.change_cut(1, "y 2997") == "Repairs carried over: 0 of 1"
  expect desk.marked() == ["y 2997"] and desk.press("").contains("├ ⊘ ¶ w0")
}

test "a real gap that a repair fits comes before the blocked gutter around it" {
  var desk = halved_columns("word 607 1003 612 1013 ~", "x 605")
  expect desk.change_cut(1, "y 2997") == "Repairs carried over: 1 of 1"
  expect desk.marked() == ["y 2997", "x 598"]
}
