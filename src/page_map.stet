// Draws the page in braille dots, with the cuts that have been made so far.
import extra/tui { Frame, Style }
import ./app { App }
import ./cuts { Cut }
import ./geometry { Direction, Rect, Span }
import ./page { bounds }
import ./panes { cut_style, faint, in_way_style, side_style, stroke }
import ./region { Region }

// A character has 2 by 4 dots, which are about square.
const dots_across = 2
const dots_down = 4
const blank_braille: u32 = 0x2800
const dot_bits: [[u8; 2]; 4] = [[0x01, 0x08], [0x02, 0x10], [0x04, 0x20], [0x40, 0x80]]

const rule_style = Style { color: :green }

// Fits `area` into the middle of a frame, at `dots` dots for every `units` of the page.
data Scale { area: Rect, dots: Int, units: Int, left: Int, top: Int }

fn Scale.new(area: Rect, frame: Frame) -> Scale {
  (width, height) = (frame.columns * dots_across - 1, frame.rows * dots_down - 1)
  is_wide = area.x.length() * height > area.y.length() * width
  (dots, units) = if is_wide { (width, area.x.length()) } else { (height, area.y.length()) }
  left = (width - area.x.length() * dots / units) / 2
  top = (height - area.y.length() * dots / units) / 2
  Scale { area, dots, units, left, top }
}

fn Scale.x(self, x: Int) -> Int { @left + (x - @area.x.start) * @dots / @units }
fn Scale.y(self, y: Int) -> Int { @top + (y - @area.y.start) * @dots / @units }

// The column of a vertical line, or the row of a horizontal one.
fn Scale.cell_across(self, direction: Direction, position: Int) -> Int {
  match direction {
    :vertical => @x(position) / dots_across
    :horizontal => @y(position) / dots_down
  }
}

// The first and last rows of a vertical line, or columns of a horizontal one.
fn Scale.cells_along(self, direction: Direction, reach: Span) -> (Int, Int) {
  crossing: Direction = match direction {
    :vertical => :horizontal
    :horizontal => :vertical
  }

  (@cell_across(crossing, reach.start), @cell_across(crossing, reach.end))
}

pub fn draw(edit frame: Frame, app: App) {
  if frame.columns == 0 or frame.rows == 0 { return }

  selected = app.row().region.value
  shown = if app.is_zoomed { selected.area.union(bounds(selected.words)) } else { app.root.area }
  scale = Scale(shown, frame)
  cut = app.highlighted_cut()

  var dots = Dots(frame)
  if app.is_zoomed {
    for word in selected.jutting {
      (some(x), some(y)) = (word.box.x.overlap(shown.x), word.box.y.overlap(shown.y))
        else panic("a jutting word is partly in the area")
      dots.fill(scale, Rect { x, y }, faint)
    }
  } else {
    for word in app.page.words { dots.fill(scale, word.box, faint) }
  }

  for word in selected.words {
    is_second = cut is some(chosen) and not chosen.puts_first(word)
    dots.fill(scale, word.box, side_style(if is_second { :second } else { :first }))
  }

  dots.draw(edit frame)
  for rule in app.page.rules { draw_rule(edit frame, scale, rule) }

  // The cuts that came earlier are all outside the selected region.
  if not app.is_zoomed {
    for row in app.outline.rows[..app.selected] {
      made = row.region.cut() else continue
      draw_cut(edit frame, scale, row.region.value, made, Style {})
    }
  }

  chosen = cut else return
  draw_cut(edit frame, scale, selected, chosen, cut_style)

  // These come last, since a speck may have just one cell, which a line would hide.
  var in_way = Dots(frame)
  for word in chosen.words_in_way(selected.words) { in_way.fill(scale, word.box, in_way_style) }
  in_way.draw(edit frame)
}

// A character has one style, which is that of the last word drawn in it.
data Cell { bits: u8 = 0, style: Style = Style {} }
data Dots { columns: Size, cells: List<Cell> }

fn Dots.new(frame: Frame) -> Dots {
  Dots { columns: frame.columns, cells: List.filled(frame.columns * frame.rows, Cell {}) }
}

// A box is drawn a dot short, so that it doesn't merge with the next line, but it never vanishes.
fn Dots.fill(edit self, scale: Scale, box: Rect, style: Style) {
  (left, top) = (scale.x(box.x.start), scale.y(box.y.start))
  for y in top..max(scale.y(box.y.end) - 1, top + 1) {
    for x in left..max(scale.x(box.x.end), left + 1) {
      edit cell = @cells[y / dots_down * @columns + x / dots_across]
      cell = Cell { bits: cell.bits | dot_bits[y % dots_down][x % dots_across], style }
    }
  }
}

fn Dots.draw(self, edit frame: Frame) {
  for index, cell in @cells {
    if cell.bits == 0 { continue }
    glyph = Char.of(blank_braille + u32(cell.bits)) else panic("every braille pattern exists")
    frame.put(index % @columns, index / @columns, "{glyph}", cell.style)
  }
}

table dashes(direction: Direction) -> Str {
  :vertical   => "┊"
  :horizontal => "┈"
}

fn draw_rule(edit frame: Frame, scale: Scale, rule: Rect) {
  direction: Direction = if rule.y.length() > rule.x.length() { :vertical } else { :horizontal }
  position = rule.across(direction).middle()
  if not scale.area.across(direction).has(position) { return }

  reach = rule.along(direction).overlap(scale.area.along(direction)) else return
  (first, last) = scale.cells_along(direction, reach)
  across = scale.cell_across(direction, position)
  for along in first..=last {
    put(edit frame, direction, across, along, dashes(direction), rule_style)
  }
}

// A cut stops a cell short of the earlier cuts that it runs between, so that it doesn't seem to
// cross them. It also leaves out each cell that has a box across it.
fn draw_cut(edit frame: Frame, scale: Scale, region: Region, cut: Cut, style: Style) {
  direction = cut.direction
  (reach, whole) = (region.area.along(direction), scale.area.along(direction))
  (start, end) = scale.cells_along(direction, reach)
  first = min(start + Int(reach.start > whole.start), end)
  last = max(end - Int(reach.end < whole.end), first)
  across = scale.cell_across(direction, cut.position())
  breaks = region.breaks(cut).map(stretch => scale.cells_along(direction, stretch))
  for along in first..=last {
    if breaks.any(((from, to)) => from <= along <= to) { continue }
    put(edit frame, direction, across, along, stroke(direction), style)
  }
}

fn put(edit frame: Frame, direction: Direction, across: Int, along: Int, glyph: Str, style: Style) {
  match direction {
    :vertical => frame.put(across, along, glyph, style)
    :horizontal => frame.put(along, across, glyph, style)
  }
}
