// The program's state, and what the archivist can do to it. This knows nothing about the screen.
import io
import ./cuts { Cut }
import ./order { text_after, text_before, text_in_order }
import ./outline { Outline, Row, are_rows_of, as_text }
import ./page { Page, has_word_line }
import ./page_file { lists_a_word }
import ./reading
import ./region { Region, differs_only_at, is_automatic, is_scored_by }
import ./repairs { Tally, tally }
import ./slope { Slope, only_moves, straightened }

// The panes that have a cursor.
pub type Pane = gaps | regions | text

// A tree as it was before a change, and the row that was changed.
data Earlier { root: Frozen<Region>, row: Size }

// The whole tree is always there. Stepping only moves `selected`, a row of the outline, and the
// cuts after that row are shown as still to come. `choice` and `line` are the cursors in the gaps
// and the text. `exported` is the tree that was last written, or else the automatic one, and
// `last_written` is the text of this run's last export, or else empty. `page` has already been
// straightened by `slope`.
pub type App {
  pub readonly page: Frozen<Page>,
  pub readonly slope: Slope,
  pub readonly root: Frozen<Region>,
  pub readonly outline: Frozen<Outline>,
  pub readonly selected: Size = 0,
  pub readonly choice: Size = 0,
  pub readonly line: Size = 0,
  pub readonly pane: Pane = :gaps,
  pub readonly is_playing: Bool = false,
  pub is_zoomed: Bool = false,
  history: List<Earlier> = [],
  exported: Frozen<Region>,
  last_written: Text = "",
}
  claim is_tree_of(@root, @page) and every earlier in @history { is_tree_of(earlier.root, @page) }

  // The text pane's lines and the tree's rows are never out of date.
  claim as_text(@outline.lines) == text_in_order(@root) and are_rows_of(@outline.rows, @root)

  // Stepping, finding, exporting and the rest leave the tree alone, and nothing changes the page.
  claim every method except [choose, undo, show_tree] {
    @root == old @root and @history == old @history
  }
  claim every method { @page == old @page and @slope == old @slope }
  claim every method except [export] { @last_written == old @last_written }

// The tree has the page's words and no others, and was scored by its printed lines.
spec fn is_tree_of(root: Region, page: Page) -> Bool {
  root.words == page.words and root.jutting.is_empty() and is_scored_by(root, page.rules)
}

// The session has the scan's words and printed lines, which have moved only if it has a slope.
pub spec fn is_session_of(app: App, scan: Page) -> Bool {
  only_moves(scan, app.page) and if app.slope == 0 { app.page.value == scan }
}

pub fn App.new(scan: Page, slope: Slope = 0) -> App {
  claim is_session_of(result, scan) and result.slope == slope
  claim is_automatic(result.root) and result.history.is_empty() and result.last_written.is_empty()

  page = straightened(scan, slope)
  root = Frozen.of(Region.of_page(page))
  outline = Frozen.of(Outline(root))
  var app = App { page: Frozen.of(page), slope, root, outline, exported: root }
  app.select(0)
  app
}

pub fn App.row(self) -> read Row { @outline.rows[@selected] }

fn App.select(edit self, row: Size) {
  @selected = row
  @line = @row().anchor
  region = @row().region
  @choice = region.choices().find(region.cut()) else panic("a region's cut is among its choices")
}

// The cut under the cursor in the gaps, or none for leaving the region whole.
pub fn App.highlighted_cut(self) -> Cut? { @row().region.choices()[@choice] }

// Gives the selected region the highlighted cut, and says what became of the repairs inside it. If
// it has that cut already, nothing changes and none are counted.
pub fn App.choose(edit self) -> Tally {
  // Only the selected region changes, and it stays selected. The tree before is kept for undo.
  claim {
    (row, cut) = ((old self).row(), (old self).highlighted_cut())
    if cut == row.region.cut() {
      self == old self
    } else {
      differs_only_at(old @root, @root, row.route, cut)
        and @row().route == row.route
        and @history == old @history + [Earlier { root: old @root, row: old @selected }]
    }
  }

  // The text before that region, and the text after it, stay as they were.
  claim {
    route = (old self).row().route
    text_before(@root, route) == text_before(old @root, route)
      and text_after(@root, route) == text_after(old @root, route)
  }

  (before, cut) = (@row().region, @highlighted_cut())
  if cut == before.cut() { return Tally {} }

  changed = @root.recut(@row().route, cut, @page.rules)
  proof outline.change_keeps_row(@root, changed, @selected, cut)
  proof order.change_keeps_other_text(@root, changed, @row().route, cut)
  @history.push(Earlier { root: @root, row: @selected })
  @show_tree(Frozen.of(changed), @selected)
  tally(before, @row().region)
}

pub fn App.undo(edit self) {
  // The tree goes back to exactly what it was before the latest change that's still in it.
  claim match (old @history).last() {
    some(earlier) =>
      @root == earlier.root and @selected == earlier.row and @history + [earlier] == old @history
    none => self == old self
  }

  if @history.pop() is some(earlier) { @show_tree(earlier.root, earlier.row) }
}

fn App.show_tree(edit self, take root: Frozen<Region>, row: Size) {
  proved require is_tree_of(root, @page)

  @outline = Frozen.of(Outline(root))
  @root = root
  @select(row)
}

fn App.next_cut(self) -> Size? {
  @selected + 1 + (try @outline.rows[@selected + 1..].find_where(row => row.is_cut()))
}

pub fn App.step_forward(edit self) {
  if @next_cut() is some(row) { @select(row) }
}

pub fn App.step_back(edit self) {
  if @outline.rows[..@selected].find_last_where(row => row.is_cut()) is some(row) { @select(row) }
}

// Goes up to the cut that made the selected region.
pub fn App.select_parent(edit self) {
  depth = @row().route.size
  if @outline.rows[..@selected].find_last_where(row => row.route.size < depth) is some(row) {
    @select(row)
  }
}

// Goes to the next cut whose seam is suspect, going round from the last to the first. A cut comes
// before those inside it, so a bad one is reached before the leaps that it leads to. Returns false
// if there's none.
pub fn App.select_suspect(edit self) -> Bool {
  count = @outline.rows.size
  for distance in 1..=count {
    index = (@selected + distance) % count
    if @outline.is_suspect(@outline.rows[index]) {
      @select(index)
      return true
    }
  }

  false
}

// Highlights the next blocked gutter that's pending, going round from the last to the first.
// Returns false if there's none.
pub fn App.select_gutter(edit self) -> Bool {
  claim if result {
    @pane is :gaps
      and @row().region.has_pending_gutter()
      and @highlighted_cut()?.is_blocked_gutter() == true
  } else {
    self == old self
  }

  count = @outline.rows.size
  for distance in 0..=count {
    index = (@selected + distance) % count
    region = @outline.rows[index].region
    if not region.has_pending_gutter() { continue }

    from = if distance == 0 { @choice + 1 } else { 0 }
    found = region.choices()[from..]
        .find_where(choice => choice is some(cut) and cut.is_blocked_gutter())
      else continue
    @select(index)
    (@choice, @pane) = (from + found, :gaps)
    return true
  }

  false
}

// Plays the cuts one after another, from the first again if there are none left.
pub fn App.play(edit self) {
  if @next_cut() is none { @select(0) }
  @is_playing = @next_cut() is not none
}

pub fn App.pause(edit self) { @is_playing = false }

pub fn App.tick(edit self) {
  @step_forward()
  if @next_cut() is none { @pause() }
}

pub fn App.activate(edit self, pane: Pane) { @pane = pane }

pub fn App.next_pane(edit self) { @pane = Pane.all[(Int(@pane) + 1) % Pane.all.size] }

// The position of the active pane's cursor, and the number of items that it can be on.
pub fn App.cursor(self) -> (Size, Size) {
  match @pane {
    :gaps => (@choice, @row().region.choices().size)
    :regions => (@selected, @outline.rows.size)
    :text => (@line, @outline.lines.size)
  }
}

// The cursor stops at either end.
pub fn App.move_cursor(edit self, distance: Int) {
  (from, count) = @cursor()
  to = (from + distance).clamp(0, count - 1)
  match @pane {
    :gaps => @choice = to
    :regions => @select(to)
    :text => @line = to
  }
}

// Selects the cut that made the seam under the text's cursor, or the block that has that line.
pub fn App.select_line(edit self) {
  line = @line
  @select(@outline.lines[line].row)
  @line = line
}

// Goes to the phrase's next place in the text, going round from the end to the start. Returns false
// if it's nowhere.
pub fn App.find(edit self, phrase: Str) -> Bool {
  places = @outline.find(phrase)
  @line = places.first_where(line => line > @line) else places.first() else return false
  @select_line()
  true
}

// Why OUT mustn't be replaced. The archivist can overrule only `other_text`.
pub table Refusal | message: LogLine {
  same_file       | "OUT is the same file as PAGE"
  holds_page      | "OUT holds a page's word boxes"
  other_text      | "OUT has other text"
}

Refusal is Shown {
  fn text(self) -> LogLine { @message }
}

// Names alone don't show a page that has been moved to `path`, or one that was named by mistake.
pub fn refusal_to_replace(path: Path, page_path: Path) -> Refusal? {
  if io.is_same_file(page_path, path) { return :same_file }
  if holds_page(path) { :holds_page } else { none }
}

fn holds_page(path: Path) -> Bool {
  // A file holds a page just if it has a good `word` line, whatever other bytes are in it.
  claim if succeeds {
    (not result and last io.stat(path) returned stat and stat?.kind != :file)
      or (last io.read(path) returned found and result == lists_a_word(found.utf8_lossy()))
  }

  // Reading a pipe or a device might never end.
  if io.stat(path)?.kind != :file { return false }

  has_word_line(io.read(path).utf8_lossy())
}

fn holds_other_text(path: Path, text: Str, last_written: Str) -> Bool {
  if io.stat(path)?.kind != :file { return false }

  found = io.read(path)
  not (found.is_empty() or found == text or found == last_written)
}

// Writes the whole page in its reading order, whichever cut is selected. `is_confirmed` says that
// the archivist has agreed to replace whatever text is there.
pub fn App.export(edit self, path: Path, page_path: Path, is_confirmed: Bool) {
  // What's written has each of the page's words once, and nothing else but whitespace.
  claim before io.save(_, contents, _) {
    is_permutation(contents.word_list(), reading.spellings(old @page.words))
  }

  // It's exactly the text pane's lines, in their order.
  claim before io.save(_, contents, _) { contents == as_text(old @outline.lines) }

  // Only `path` is written, and only after it was found not to lead to the page's own file, or to
  // hold any page.
  claim before io.save(saved, _, _) {
    saved == path
      and last io.is_same_file(page_path, path) returned false
      and last holds_page(path) returned false
  }

  // Without her yes, a file is replaced only if it was found to have nothing that would be lost but
  // this run's last export.
  claim before io.save(_, contents, _) {
    is_confirmed
      or (last io.stat(path) returned stat and stat?.kind != :file)
      or (last io.read(path) returned found
        and (found.is_empty() or found == contents or found == old @last_written))
  }

  claim never uses files except [files.read, io.save]

  // It counts as exported only if it was saved.
  claim if succeeds {
    @exported == @root and any io.save(_, contents, _) returned _ { @last_written == contents }
  } else {
    @exported == old @exported and @last_written == old @last_written
  }

  // main checks this at startup, but files may have been linked or moved since.
  if refusal_to_replace(path, page_path) is some(refusal) { fail refusal }
  text = reading.text(@root.value)
  if not is_confirmed and holds_other_text(path, text, @last_written) { fail Refusal.other_text }

  io.save(path, text)
  @exported = @root
  @last_written = text
}

pub fn App.has_unexported_changes(self) -> Bool { @root != @exported }
