// Draws the panes that are lists. Each keeps its cursor in the middle, so that both sides of a seam
// are in view.
import extra/tui { Frame, Run, Style }
import ./app { App }
import ./geometry { Direction }
import ./outline { Row }
import ./region { Side }

pub const faint = Style { dim: true }
pub const cut_style = Style { color: :magenta, bold: true }

// The two parts of the selected region have the same colors in every pane.
pub table side_style(side: Side) -> Style {
  :first  => Style { color: :cyan }
  :second => Style { color: :yellow }
}

pub table stroke(direction: Direction) -> Str {
  :vertical   => "│"
  :horizontal => "─"
}

fn draw_list(
  edit frame: Frame,
  count: Size,
  cursor: Size,
  is_active: Bool,
  item: fn(Size) -> List<Run>,
) {
  first = (cursor - frame.rows / 2).clamp(0, max(count - frame.rows, 0))
  for index in first..min(first + frame.rows, count) {
    var runs = item(index)
    if index == cursor {
      frame.put(0, index - first, "▸", Style { bold: true })
      for edit run in runs { run.style.reverse = is_active }
    }

    frame.put_row(1, index - first, runs)
  }
}

pub fn draw_regions(edit frame: Frame, app: App) {
  rows = app.outline.rows

  // In a deep tree, the left of the branches is scrolled out of sight.
  hidden_levels = max(app.row().route.size - frame.columns / 6, 0)
  draw_list(edit frame, rows.size, app.selected, app.pane is :regions, index => {
    row = rows[index]
    style = if index > app.selected { faint } else { Style {} }
    [
      Run { text: branches(row.route, hidden_levels), style: faint },
      Run { text: row_label(app, row), style },
    ]
  })
}

fn branches(route: [Side], hidden_levels: Size) -> Text {
  var text = ""
  for level, side in route {
    if level >= hidden_levels { text.add(branch(side, level == route.size - 1)) }
  }

  text
}

table branch(side: Side, is_own: Bool) -> Str {
  :first  | true  => "├ "
  :second | true  => "└ "
  :first  | false => "│ "
  :second | false => "  "
}

fn row_label(app: App, row: Row) -> Text {
  cut = row.region.cut() else return "¶ {app.outline.lines[row.anchor].text}"
  "#{row.cut_number} {cut.direction.name}, {row.region.words.size} words"
}

pub fn draw_text(edit frame: Frame, app: App) {
  lines = app.outline.lines
  width = frame.columns
  draw_list(edit frame, lines.size, app.line, app.pane is :text, index => {
    line = lines[index]
    if not line.is_seam() {
      return [Run { text: line.text, style: line_style(app.row(), index) }]
    }

    label = "┄┄ cut #{app.outline.rows[line.row].cut_number} "
    style = if line.row == app.selected { cut_style } else { faint }
    [Run { text: label + "┄".repeat(width), style }]
  })
}

fn line_style(selected: Row, index: Size) -> Style {
  (start, end) = selected.lines
  if not start <= index < end { return Style {} }
  side_style(if selected.is_cut() and index > selected.anchor { :second } else { :first })
}
