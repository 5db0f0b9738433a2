// Helpers for the tests that work the screen by its keys, as the archivist does.
import io
import extra/term_ui as ui
import ../app { App }
import ../cuts { Cut }
import ../fixtures { gazette, misread_page }
import ../outline { Row }
import ../page { Page }
import ../proofreading { slashed }
import ../reading
import ../slope { Slope }
import ../view { Screen }

pub const left = "\x1b[D"
pub const right = "\x1b[C"
pub const up = "\x1b[A"
pub const down = "\x1b[B"
pub const home = "\x1b[H"
pub const end = "\x1b[F"
pub const page_up = "\x1b[5~"
pub const page_down = "\x1b[6~"

// Runs the view with no terminal. Its page is named "page", and it exports to "out".
pub data Desk { screen: Screen, session: ui.Session }

pub fn Desk.new(size: (Int, Int) = (80, 24)) -> Desk { Desk.of(misread_page(), size) }

pub fn Desk.of(page: Page, size: (Int, Int) = (80, 24), slope: Slope = 0) -> Desk {
  Desk { screen: Screen.new(App.new(page, slope), "page", "out"), session: ui.Session.new(size) }
}

pub fn gazette_desk() -> Desk { Desk.of(gazette()) }

// The keys that repair the page of a new Desk, and its text before and after them.
pub const repair = right + down + "\r"

pub const unrepaired_text =
  "THE HARBOUR GAZETTE\n\nThe ship\nwent on\n\nBuy our\nfine soap.\n\nthe rocks.\n\nCorn rose.\n"

pub const repaired_text =
  "THE HARBOUR GAZETTE\n\nThe ship\nwent on\n\nthe rocks.\n\nBuy our\nfine soap.\n\nCorn rose.\n"

// Pressing keys.

// Types these keys, and returns the text on the screen.
pub fn Desk.press(edit self, keys: Str) -> Text {
  @session.send_keys(keys)
  frame =
    @session.render((edit provider) => with ui.View = edit provider { view.show(edit @screen) })
  frame.text()
}

pub fn Desk.wait(edit self, time: Duration) -> Text {
  @session.advance(time)
  @press("")
}

pub fn Desk.escape(edit self) -> Text {
  @session.send_event(:key(:escape, :plain))
  @press("")
}

pub fn screen_after(keys: Str) -> Text {
  var desk = Desk()
  desk.press(keys)
}

// Changing the tree, and reading it back.

// A choice as Gaps names it.
pub fn place(choice: Cut?) -> Text {
  cut = choice else return "no cut"
  "{if cut.direction is :vertical { "x" } else { "y" }} {cut.position()}"
}

// Goes to the first such row of Regions, and makes this choice in Gaps. Returns the bottom line.
pub fn Desk.change_row(edit self, choice: Str, is_wanted: fn(Row) -> Bool) -> Text {
  row = @screen.app.outline.rows.find_where(is_wanted) else panic("there's no such region")
  _ = @press("\t" + home + down.repeat(row) + "\r")
  at = @screen.app.row().region.choices().find_where(listed => place(listed) == choice)
    else panic("{choice} isn't listed")
  screen = @press(home + down.repeat(at) + "\r")
  expect @screen.app.selected == row
  screen.lines()[23].trim()
}

pub fn Desk.change_cut(edit self, number: Int, choice: Str) -> Text {
  @change_row(choice, row => row.cut_number == number)
}

// Makes this choice in the block whose text starts with these words.
pub fn Desk.cut_block(edit self, first_words: Str, choice: Str) {
  _ = @change_row(choice, row => {
    not row.is_cut() and reading.text(row.region.value).replace("\n", " ").starts_with(first_words)
  })
}

// Every cut, in the order that Regions lists them.
pub fn Desk.cuts(self) -> List<Text> {
  @screen.app.outline.rows.filter(row => row.is_cut()).map(row => place(row.region.cut()))
}

// The choices that are marked ✎, in the order that Regions lists them.
pub fn Desk.marked(self) -> List<Text> {
  @screen.app.outline.rows.filter(row => row.region.is_by_hand).map(row => place(row.region.cut()))
}

// Exporting.

pub const question = "Replace the text in OUT?"

// Presses e, and then y if it asks.
pub fn Desk.export_anyway(edit self) -> Text {
  screen = @press("e")
  if screen.contains(question) { @press("y") } else { screen }
}

pub fn Desk.exported(edit self) -> Text {
  expect @export_anyway().contains("Exported")
  io.read("out").utf8_lossy()
}

// The export, with / between its lines and // between its blocks.
pub fn Desk.read_export(edit self) -> Text { slashed(@exported()) }

// The words of each exported block, on one line.
pub fn Desk.blocks(edit self) -> List<Text> {
  @exported().split_text("\n\n").map(block => block.words().list().join(" "))
}
