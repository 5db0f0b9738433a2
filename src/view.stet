// How the screen is laid out, and what each key does.
import extra/term_ui as ui
import extra/tui { Frame, Style }
import ./app { App, Pane, Refusal }
import ./page_map
import ./panes

const play_interval = 600ms
const page_rows = 10

// From this width on, the page and the text each have the screen's full height.
const wide_columns = 130

// A notice takes the place of the key help until the next key.
data Notice { text: Text, is_error: Bool = false }

type Dialog = confirm_quit | confirm_replace(then_quit: Bool) | find | help

// `typed` is what's in the find dialog, and `phrase` is what was last looked for.
pub type Screen {
  pub readonly app: App,
  pub readonly page_path: Path,
  out: Path,
  notice: Notice? = none,
  dialog: Dialog? = none,
  typed: Text = "",
  phrase: Text = "",
}

pub fn Screen.new(take app: App, take page_path: Path, take out: Path) -> Screen {
  Screen { app, page_path, out }
}

// This runs again after every key or timer, so the state changes only inside a handler.
pub fn show(edit screen: Screen) {
  // No key gives the session another page, or other files.
  claim screen.app.page == old screen.app.page
    and screen.page_path == old screen.page_path
    and screen.out == old screen.out
  claim before App.export(_, path, page_path) {
    path == old screen.out and page_path == old screen.page_path
  }

  // Only the y key lets an export replace other text.
  claim before App.export(_, _, _, is_confirmed) {
    if is_confirmed { last ui.is_pressed(:char('y')) returned true }
  }

  ui.intercept_keys(_ => {
    screen.notice = none
    false
  })

  ui.label(heading(screen.app), style: Style { bold: true })
  ui.with_size((columns, _) => four_panes(screen.app, columns >= wide_columns))
  status_line(screen)

  handle_stepping(edit screen.app)
  handle_cursor(edit screen.app)
  if ui.is_pressed(:enter) { handle_enter(edit screen) }
  handle_commands(edit screen)

  match screen.dialog {
    some(:confirm_quit) => quit_dialog(edit screen)
    some(:confirm_replace(then_quit)) => replace_dialog(edit screen, then_quit)
    some(:find) => find_dialog(edit screen)
    some(:help) => help_dialog(edit screen)
    none => {}
  }
}

fn handle_commands(edit screen: Screen) {
  if ui.is_pressed(:char('z')) { screen.app.is_zoomed = not screen.app.is_zoomed }
  if ui.is_pressed(:char('u')) { screen.app.undo() }
  if ui.is_pressed(:char('n')) and not screen.app.select_suspect() {
    screen.notice = Notice { text: "No cut seems to break a sentence" }
  }

  if ui.is_pressed(:char('g')) and not screen.app.select_gutter() {
    screen.notice = Notice { text: "No blocked gutter to go to" }
  }

  if ui.is_pressed(:char('/')) { screen.dialog = :find }
  if ui.is_pressed(:char('?')) { screen.dialog = :help }
  if ui.is_pressed(:char('e')) { export(edit screen) }
  if ui.is_pressed(:char('q')) {
    if screen.app.has_unexported_changes() { screen.dialog = :confirm_quit } else { ui.quit() }
  }
}

table enter_help(pane: Pane) -> Str {
  :gaps    => "choose"
  :regions => "its gaps"
  :text    => "its cut"
}

fn status_line(screen: Screen) {
  shown = screen.notice else {
    keys = " ? help  ←→ step  space play  tab pane  enter {enter_help(screen.app.pane)}  e export  q quit"
    return ui.label(keys, style: panes.faint)
  }

  ui.text(shown.text, style: Style {
    color: if shown.is_error { :red } else { :green },
    bold: true,
  })
}

fn export(edit screen: Screen, then_quit: Bool = false, is_confirmed: Bool = false) {
  // She's either asked, or told whether the file was written.
  claim if screen.dialog is some(dialog) {
    dialog == :confirm_replace(then_quit) and not App.export returned _
  } else {
    screen.notice is some(notice) and notice.is_error == not App.export returned _
  }

  claim before ui.quit() { then_quit and App.export returned _ }

  screen.dialog = none
  screen.app.export(screen.out, screen.page_path, is_confirmed) catch e {
    match e {
      Refusal(:other_text) => screen.dialog = :confirm_replace(then_quit)
      else => screen.notice = Notice { text: "Not exported: {e}", is_error: true }
    }

    return
  }

  count = screen.app.page.words.size.with_noun("word", "words")
  screen.notice = Notice { text: "Exported {count} to {screen.out.display()}" }
  if then_quit { ui.quit() }
}

fn replace_dialog(edit screen: Screen, then_quit: Bool) {
  ui.dialog("replace", "Replace the text in OUT?", width: :fixed(56), () => {
    ui.text("{screen.out.display()} has other text, which would be lost.")
    if ui.is_pressed(
      :char('y'),
      help: if then_quit { "replace it and quit" } else { "replace it" },
    ) {
      export(edit screen, then_quit, is_confirmed: true)
    }

    if ui.is_pressed(:escape, help: "keep it") { screen.dialog = none }
    ui.key_help()
  })
}

fn quit_dialog(edit screen: Screen) {
  ui.dialog("quit", "Your changes haven't been exported", width: :fixed(56), () => {
    if ui.is_pressed(:char('e'), help: "export and quit") { export(edit screen, then_quit: true) }
    if ui.is_pressed(:char('d'), help: "discard them") { ui.quit() }
    if ui.is_pressed(:escape, help: "go back") { screen.dialog = none }
    ui.key_help()
  })
}

// The last phrase is offered as a placeholder, so that Enter alone finds its next place.
fn find_dialog(edit screen: Screen) {
  ui.dialog("find", "Find a phrase", () => {
    if ui.text_input("phrase", edit screen.typed, placeholder: screen.phrase) {
      if not screen.typed.is_blank() { screen.phrase = screen.typed }
      (screen.dialog, screen.typed) = (none, "")
      if not screen.phrase.is_empty() and not screen.app.find(screen.phrase) {
        screen.notice = Notice { text: "Not found: {screen.phrase}", is_error: true }
      }
    }

    if ui.is_pressed(:escape) { (screen.dialog, screen.typed) = (none, "") }
  })
}

const help_text = """
  ← →      rewind a cut, or make the next one
  space    play the cuts, or pause
  p        go to the cut that made this region
  n        go to the next cut marked !
  g        go to the next blocked gutter, marked ⊘
  /        find a phrase, or the cut that it leaps across
  tab      switch between Gaps, Regions and Text
  ↑ ↓      move in that pane (also PgUp, PgDn, Home, End)
  enter    in Gaps, cut there; in Text, go to that cut
  u        undo a change
  z        zoom the page in to this region, or out
  e        export the whole text
  q        quit

  ✓ the cut taken   ■ gap width   □ printed line's bonus
  ¶ uncut block     ✎ by hand     ! may break a sentence
  ⊘ has a blocked gutter, and isn't cut at one
  """

fn help_dialog(edit screen: Screen) {
  ui.dialog("help", "Keys (Esc closes this)", width: :fixed(62), () => {
    for line in help_text.lines() { ui.label(line) }
    if ui.is_pressed(:escape) or ui.is_pressed(:char('?')) or ui.is_pressed(:char('q')) {
      screen.dialog = none
    }
  })
}

fn heading(app: App) -> Text {
  (row, total) = (app.row(), app.outline.cut_count())
  place = if row.is_cut() { "Cut {row.cut_number} of {total}" } else { "Uncut block" }
  size = "{row.region.words.size.with_commas()} of {app.page.words.size.with_noun("word", "words")}"
  slope = if app.slope == 0 { "" } else { " · slope {app.slope}°" }
  " {place} · {size}{slope}{if app.is_playing { " · playing" } else { "" }}"
}

fn four_panes(app: App, is_wide: Bool) {
  ui.row(height: :fill, () => if is_wide {
    page_pane(app)
    ui.column(width: :fixed(42), () => {
      gaps_pane(app)
      regions_pane(app)
    })

    ui.column(width: :percent(30), () => text_pane(app))
  } else {
    ui.column(width: :fill, () => {
      page_pane(app)
      ui.column(height: :percent(36), () => gaps_pane(app))
    })

    ui.column(width: :fill, () => {
      text_pane(app)
      ui.column(height: :percent(36), () => regions_pane(app))
    })
  })
}

fn page_pane(app: App) {
  title = if app.is_zoomed { "Page, zoomed in" } else { "Page" }
  pane(title, false, (edit frame) => page_map.draw(edit frame, app))
}

fn gaps_pane(app: App) {
  pane("Gaps", app.pane is :gaps, (edit frame) => panes.draw_gaps(edit frame, app))
}

fn regions_pane(app: App) {
  pane("Regions", app.pane is :regions, (edit frame) => panes.draw_regions(edit frame, app))
}

fn text_pane(app: App) {
  pane("Text", app.pane is :text, (edit frame) => panes.draw_text(edit frame, app))
}

fn pane(title: Str, is_active: Bool, draw: fn(edit Frame)) {
  border = if is_active { ui.theme().focus } else { Style {} }
  ui.panel(title, width: :fill, height: :fill, border_style: border, () => ui.canvas(draw: draw))
}

fn handle_stepping(edit app: App) {
  if app.is_playing {
    if ui.every("play", play_interval) { app.tick() }

    // Any key stops the playing first, so that it acts on the cut that was on the screen.
    ui.intercept_keys(event => {
      app.pause()
      event is :key(:char(' '), _)
    })
  }

  if ui.is_pressed(:char(' ')) { app.play() }
  if ui.is_pressed(:left) { app.step_back() }
  if ui.is_pressed(:right) { app.step_forward() }
  if ui.is_pressed(:char('p')) { app.select_parent() }
}

fn handle_cursor(edit app: App) {
  if ui.is_pressed(:tab) { app.next_pane() }
  if ui.is_pressed(:up) { app.move_cursor(-1) }
  if ui.is_pressed(:down) { app.move_cursor(1) }
  if ui.is_pressed(:page_up) { app.move_cursor(-page_rows) }
  if ui.is_pressed(:page_down) { app.move_cursor(page_rows) }
  if ui.is_pressed(:home) { app.move_cursor(-app.cursor().1) }
  if ui.is_pressed(:end) { app.move_cursor(app.cursor().1) }
}

fn handle_enter(edit screen: Screen) {
  match screen.app.pane {
    :gaps => {
      tally = screen.app.choose()
      if tally.total > 0 {
        screen.notice = Notice { text: "Repairs carried over: {tally.carried} of {tally.total}" }
      }
    }
    :regions => screen.app.activate(:gaps)
    :text => screen.app.select_line()
  }
}
