// Flattens a tree of regions into the rows and the lines of text that the panes show.
import text_search
import ./cuts { Cut }
import ./order { text_in_order, written }
import ./reading
import ./region { Region, Route, Side, differs_only_at, region_at }
import ./seams

// `cut_number` counts the cuts up to and including this row. `lines` is where the region's text
// starts and ends, and `anchor` is the seam that its cut made, or a block's first line.
pub data Row {
  route: Route,
  region: Frozen<Region>,
  cut_number: Size,
  lines: (Size, Size),
  anchor: Size,
}

pub fn Row.is_cut(self) -> Bool { @region.split is not none }

// Each cut makes one seam in the text, where its first part ends and its second begins. A seam has
// no text, and its `row` is that cut's. Any other line has the row of its block.
pub data Line { row: Size, text: Text }

pub fn Line.is_seam(self) -> Bool { @text.is_empty() }

// `rows` has each region before its parts, which is the order that the cuts are made in.
pub type Outline { pub readonly rows: List<Row> = [], pub readonly lines: List<Line> = [] }

// The lines as a file would have them, in which a seam is a blank line.
pub spec fn as_text(lines: [Line]) -> [u8] { lines.flat_map(line => line.text.bytes + "\n") }

// There's a row for each region of the tree, and each row's route leads to its region.
pub spec fn are_rows_of(rows: [Row], root: Region) -> Bool {
  rows.size == region_count(root) and every index, row in rows { is_row(row, root, [], index) }
}

pub fn Outline.new(root: Frozen<Region>) -> Outline {
  claim as_text(result.lines) == text_in_order(root) and are_rows_of(result.rows, root)

  var outline = Outline {}
  outline.add(root, [])
  outline
}

pub fn Outline.cut_count(self) -> Size { @rows[@rows.size - 1].cut_number }

// Whether this row is a cut whose seam seems to run two stories together.
pub fn Outline.is_suspect(self, row: Row) -> Bool {
  row.is_cut() and seams.is_suspect(@lines[row.anchor - 1].text, @lines[row.anchor + 1].text)
}

// Returns the line of each place where the phrase appears, whatever its case and accents. A phrase
// can run over several lines. If it crosses a seam, that's the line returned.
pub fn Outline.find(self, phrase: Str) -> List<Size> {
  var joined = "", ends = List<Size>()
  for line in @lines {
    if not line.is_seam() { joined.add("{line.text} ") }
    ends.push(joined.size)
  }

  text_search.find_all(joined, phrase.words().list().join(" ")).map(found => {
    first = ends.partition_point(end => end <= found.start)
    last = ends.partition_point(end => end < found.end)
    first + (@lines[first..last].find_where(line => line.is_seam()) else 0)
  })
}

fn Outline.add(edit self, region: Frozen<Region>, route: Route) {
  claim as_text(@lines) == as_text(old @lines) + text_in_order(region)
  claim @rows.size == old @rows.size + region_count(region)
  claim every i in 0..old @rows.size { @rows[i] == (old @rows)[i] }
  claim every i in old @rows.size..@rows.size {
    is_row(@rows[i], region, route, i - old @rows.size)
  }

  (row, start) = (@rows.size, @lines.size)
  cut_number = (@rows.last()?.cut_number else 0) + Int(region.split is not none)
  @rows.push(Row { route, region, cut_number, lines: (start, start), anchor: start })

  if region.split is some(split) {
    @add(split.first, copy route + [:first])
    @rows[row].anchor = @lines.size
    @lines.push(Line { row, text: "" })
    @add(split.second, copy route + [:second])
  } else {
    printed = reading.lines(region.words)
    for at, line in printed {
      invariant as_text(@lines) == as_text(old @lines) + written(printed[..at])

      @lines.push(Line { row, text: reading.line_text(line) })
    }
  }

  @rows[row].lines = (start, @lines.size)
}

// Whether this is row `index` of a part of the tree that's at `route`.
spec fn is_row(row: Row, part: Region, route: [Side], index: Int) -> Bool {
  row.route == route + route_of_row(part, index)
    and region_at(part, route_of_row(part, index)) == row.region.value
}

pub spec fn region_count(root: Region) -> Int {
  claim result >= 1

  split = root.split else return 1
  1 + region_count(split.first) + region_count(split.second)
}

pub spec fn route_of_row(root: Region, index: Int) -> [Side] {
  split = root.split else return []
  if index <= 0 { return [] }
  if index <= region_count(split.first) {
    return [Side.first] + route_of_row(split.first, index - 1)
  }

  [Side.second] + route_of_row(split.second, index - 1 - region_count(split.first))
}

// The regions that come before a changed one are as many as they were, so it keeps its row.
pub proof fn change_keeps_row(before: Region, after: Region, index: Int, cut: Cut?) {
  require 0 <= index < region_count(before)
  require differs_only_at(before, after, route_of_row(before, index), cut)
  claim index < region_count(after) and route_of_row(after, index) == route_of_row(before, index)

  if index > 0 and before.split is some(was) and after.split is some(now) {
    if index <= region_count(was.first) {
      change_keeps_row(was.first, now.first, index - 1, cut)
    } else {
      change_keeps_row(was.second, now.second, index - 1 - region_count(was.first), cut)
    }
  }
}
