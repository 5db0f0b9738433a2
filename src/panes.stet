// Draws the panes that are lists. Each keeps its cursor in the middle, so that both sides of a seam
// are in view.
import extra/tui { Frame, Run, Style }
import ./app { App }
import ./cuts { Cut }
import ./geometry { Direction }
import ./outline { Row }
import ./region { Region, Side }

pub const faint = Style { dim: true }
pub const cut_style = Style { color: :magenta, bold: true }

// The two parts of the selected region have the same colors in every pane.
pub table side_style(side: Side) -> Style {
  :first  => Style { color: :cyan }
  :second => Style { color: :yellow }
}

pub table stroke(direction: Direction) -> Str {
  :vertical   => "│"
  :horizontal => "─"
}

fn draw_list(
  edit frame: Frame,
  count: Size,
  cursor: Size,
  is_active: Bool,
  item: fn(Size) -> List<Run>,
) {
  first = (cursor - frame.rows / 2).clamp(0, max(count - frame.rows, 0))
  for index in first..min(first + frame.rows, count) {
    var runs = item(index)
    if index == cursor {
      frame.put(0, index - first, "▸", Style { bold: true })
      for edit run in runs { run.style.reverse = is_active }
    }

    frame.put_row(1, index - first, runs)
  }
}

// One row for each choice: where the gap is, how wide it is, how much of it has a printed line, and
// its score as a number and as a bar.
pub fn draw_gaps(edit frame: Frame, app: App) {
  region = app.row().region.value
  choices = region.choices()
  frame.put(3, 0, gap_columns(["cut at", "width", "line", "score"]), faint)

  bar_width = max(frame.columns - 31, 0)
  top_score = max(region.candidates.first()?.score() else 0, region.clear_score)
  var list = Frame.new((frame.columns, max(frame.rows - 1, 0)))
  draw_list(edit list, choices.size, app.choice, app.pane is :gaps, index => {
    mark = if choices[index] == region.cut() { "✓ " } else { "  " }
    label = Run { text: mark + gap_columns(gap_cells(region, choices[index])) + " " }
    cut = choices[index] else return [
      label,
      Run { text: "╌".repeat(bar_width * region.clear_score / top_score), style: faint },
    ]
    from_width = bar_width * cut.gap.length() / top_score
    from_rule = bar_width * cut.score() / top_score - from_width
    [
      label,
      Run { text: "■".repeat(from_width) + "□".repeat(from_rule), style: Style { color: :green } },
    ]
  })

  frame.put_frame(0, 1, list)
}

fn gap_cells(region: Region, choice: Cut?) -> [Text; 4] {
  cut = choice else return ["no cut", "", "", "{region.clear_score}"]
  axis = match cut.direction {
    :vertical => "x"
    :horizontal => "y"
  }

  [
    "{stroke(cut.direction)} {axis} {cut.position()}",
    "{cut.gap.length()}",
    if cut.ruled_percent > 0 { "{cut.ruled_percent}%" } else { "" },
    "{cut.score()}",
  ]
}

fn gap_columns(cells: [Text; 4]) -> Text {
  [place, width, ruled, score] = cells
  "{place.pad_end(9)} {width.pad_start(5)} {ruled.pad_start(4)} {score.pad_start(5)}"
}

pub fn draw_regions(edit frame: Frame, app: App) {
  rows = app.outline.rows

  // In a deep tree, the left of the branches is scrolled out of sight.
  hidden_levels = max(app.row().route.size - frame.columns / 6, 0)
  draw_list(edit frame, rows.size, app.selected, app.pane is :regions, index => {
    row = rows[index]
    style = if index > app.selected { faint } else { Style {} }
    [
      Run { text: branches(row.route, hidden_levels), style: faint },
      Run { text: row_label(app, row), style },
    ]
  })
}

fn branches(route: [Side], hidden_levels: Size) -> Text {
  var text = ""
  for level, side in route {
    if level >= hidden_levels { text.add(branch(side, level == route.size - 1)) }
  }

  text
}

table branch(side: Side, is_own: Bool) -> Str {
  :first  | true  => "├ "
  :second | true  => "└ "
  :first  | false => "│ "
  :second | false => "  "
}

fn row_label(app: App, row: Row) -> Text {
  mark = if row.region.is_by_hand { "✎ " } else { "" }
  cut = row.region.cut() else return "{mark}¶ {app.outline.lines[row.anchor].text}"
  "{mark}#{row.cut_number} {cut.direction.name}, {row.region.words.size} words"
}

pub fn draw_text(edit frame: Frame, app: App) {
  lines = app.outline.lines
  width = frame.columns
  draw_list(edit frame, lines.size, app.line, app.pane is :text, index => {
    line = lines[index]
    if not line.is_seam() {
      return [Run { text: line.text, style: line_style(app.row(), index) }]
    }

    label = "┄┄ cut #{app.outline.rows[line.row].cut_number} "
    style = if line.row == app.selected { cut_style } else { faint }
    [Run { text: label + "┄".repeat(width), style }]
  })
}

fn line_style(selected: Row, index: Size) -> Style {
  (start, end) = selected.lines
  if not start <= index < end { return Style {} }
  side_style(if selected.is_cut() and index > selected.anchor { :second } else { :first })
}
