// Draws the panes that are lists. Each keeps its cursor in the middle, so that both sides of a seam
// are in view.
import extra/tui { Frame, Run, Style }
import ./app { App }
import ./cuts { Cut }
import ./geometry { Direction }
import ./outline { Row }
import ./region { Region, Side }

// The columns of a gap's row that come before its bar.
const gap_label_width = 31

pub const faint = Style { dim: true }
pub const cut_style = Style { color: :magenta, bold: true }
pub const in_way_style = Style { color: :red, bold: true }
const suspect_style = Style { color: :red, bold: true }

// The two parts of the selected region have the same colors in every pane.
pub table side_style(side: Side) -> Style {
  :first  => Style { color: :cyan }
  :second => Style { color: :yellow }
}

pub table stroke(direction: Direction) -> Str {
  :vertical   => "│"
  :horizontal => "─"
}

// `item` returns the rows that an item takes up, and is only asked for those near the cursor.
fn draw_list(
  edit frame: Frame,
  count: Size,
  cursor: Size,
  is_active: Bool,
  item: fn(Size) -> List<List<Run>>,
) {
  var rows = List<List<Run>>(), cursor_row = 0
  for index in max(cursor - frame.rows, 0)..min(cursor + frame.rows + 1, count) {
    if index == cursor { cursor_row = rows.size }
    for runs in item(index) {
      is_reversed = is_active and index == cursor
      rows.push(runs.map(run => Run { ..run, style: Style { ..run.style, reverse: is_reversed } }))
    }
  }

  top = (cursor_row - frame.rows / 2).clamp(0, max(rows.size - frame.rows, 0))
  for y, runs in rows[top..].first_items(frame.rows) { frame.put_row(1, y, runs) }
  frame.put(0, cursor_row - top, "▸", Style { bold: true })
}

// One row for each choice: where the gap is, how wide it is, how much of it has a printed line, and
// its score as a number and as a bar. The words in a blocked gutter's way get up to half the pane.
pub fn draw_gaps(edit frame: Frame, app: App) {
  region = app.row().region.value
  choices = region.choices()
  frame.put(3, 0, gap_columns(["cut at", "width", "line", "score"]), faint)

  bar_width = max(frame.columns - gap_label_width, 0)
  footer = in_way_rows(app, max(frame.columns - 1, 1))
  var list = Frame.new((frame.columns, max(frame.rows - 1 - min(footer.size, frame.rows / 2), 0)))
  draw_list(edit list, choices.size, app.choice, app.pane is :gaps, index => {
    choice = choices[index]
    mark = if choice == region.cut() { "✓" } else { " " }
    label = Run { text: "{mark} {gap_columns(gap_cells(region, choice))} " }
    [[label, score_bar(region, choice, bar_width)]]
  })

  frame.put_frame(0, 1, list)
  for y, runs in footer { frame.put_row(1, 1 + list.rows + y, runs) }
}

fn in_way_rows(app: App, width: Size) -> List<List<Run>> {
  cut = app.highlighted_cut() else return []
  if not cut.is_blocked_gutter() { return [] }

  words = cut.words_in_way(app.row().region.words)
  count =
    "{words.size.with_noun("word", "words")} in its way{if words.is_empty() { "" } else { ": " }}"
  texts = words.map(word => word.text).join(" ")
  tui.wrap([Run { text: count }, Run { text: texts, style: in_way_style }], width)
}

// The best choice fills the width. The hollow part of a bar is the printed line's bonus.
fn score_bar(region: Region, choice: Cut?, width: Size) -> Run {
  top_score = max(region.candidates.first()?.score() else 0, region.median)
  cut = choice else return Run { text: "╌".repeat(width * region.median / top_score), style: faint }
  :real_gap(score) = cut.kind else return Run { text: "" }

  solid = width * cut.gap.length() / top_score
  hollow = width * score / top_score - solid
  Run { text: "■".repeat(solid) + "□".repeat(hollow), style: Style { color: :green } }
}

fn gap_cells(region: Region, choice: Cut?) -> [Text; 4] {
  cut = choice else return ["no cut", "", "", "{region.median}"]
  axis = match cut.direction {
    :vertical => "x"
    :horizontal => "y"
  }

  [
    "{stroke(cut.direction)} {axis} {cut.position()}",
    "{cut.gap.length()}",
    if cut.ruled_percent > 0 { "{cut.ruled_percent}%" } else { "" },
    match cut.kind {
      :real_gap(score) => "{score}"
      :blocked_gutter => "blocked"
    },
  ]
}

fn gap_columns(cells: [Text; 4]) -> Text {
  [place, width, ruled, score] = cells
  "{place.pad_end(9)} {width.pad_start(5)} {ruled.pad_start(4)} {score.pad_start(5)}"
}

pub fn draw_regions(edit frame: Frame, app: App) {
  rows = app.outline.rows

  // In a deep tree, the left of the branches is scrolled out of sight.
  hidden_levels = max(app.row().route.size - frame.columns / 6, 0)
  draw_list(edit frame, rows.size, app.selected, app.pane is :regions, index => {
    row = rows[index]
    style = if index > app.selected { faint } else { Style {} }
    tree = Run { text: branches(row.route, hidden_levels), style: faint }
    warning = Run {
      text: if app.outline.is_suspect(row) { "! " } else { "" },
      style: suspect_style,
    }

    blocked = Run {
      text: if row.region.has_pending_gutter() { "⊘ " } else { "" },
      style: in_way_style,
    }

    [[tree, blocked, warning, Run { text: row_label(app, row), style }]]
  })
}

fn branches(route: [Side], hidden_levels: Size) -> Text {
  var text = ""
  for level, side in route {
    if level >= hidden_levels { text.add(branch(side, level == route.size - 1)) }
  }

  text
}

table branch(side: Side, is_own: Bool) -> Str {
  :first  | true  => "├ "
  :second | true  => "└ "
  :first  | false => "│ "
  :second | false => "  "
}

fn row_label(app: App, row: Row) -> Text {
  mark = if row.region.is_by_hand { "✎ " } else { "" }
  cut = row.region.cut() else return "{mark}¶ {app.outline.lines[row.anchor].text}"
  "{mark}#{row.cut_number} {cut.direction.name}, {row.region.words.size} words"
}

// Long lines are wrapped, since it's the last words before a seam that show a leap.
pub fn draw_text(edit frame: Frame, app: App) {
  lines = app.outline.lines
  width = max(frame.columns - 1, 1)
  draw_list(edit frame, lines.size, app.line, app.pane is :text, index => {
    line = lines[index]
    if line.is_seam() { return [seam(app, line.row, width)] }
    tui.wrap([Run { text: line.text, style: line_style(app.row(), index) }], width)
  })
}

fn seam(app: App, index: Size, width: Size) -> List<Run> {
  row = app.outline.rows[index]
  style = if index == app.selected { cut_style } else { faint }
  warning = if app.outline.is_suspect(row) { "! broken sentence " } else { "" }
  [
    Run { text: "┄┄ cut #{row.cut_number} ", style },
    Run { text: warning, style: suspect_style },
    Run { text: "┄".repeat(width), style },
  ]
}

fn line_style(selected: Row, index: Size) -> Style {
  (start, end) = selected.lines
  if not start <= index < end { return Style {} }
  side_style(if selected.is_cut() and index > selected.anchor { :second } else { :first })
}
