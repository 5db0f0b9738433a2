// Measures a page's slope, by trying slopes to see which one lines up the most edges of its words.
import ./geometry { Rect }
import ./page { Word, median_height_with_marks }
import ./slope { Degrees, Slope, radians }

// Returns 0 for a page that's level, or that doesn't clearly show a slope.
pub fn measure(words: [Word]) -> Slope {
  require not words.is_empty()

  // Unlike a region's median, this counts every box, so many dots or dashes can lower it.
  height = median_height_with_marks(words)
  tolerance = 1.0 + F64(height) / 12.0
  runs = find_runs(words, height, tolerance)
  lines = runs.filter(run => run.size > 1).flat_map(run => top_and_bottom(run))

  // Only the lines say which way the text runs, since a margin may slant round a picture.
  rough = best_slope(lines, slopes_near(0, reach: 3, step: 0.1), tolerance)
  if rough == 0 and are_exactly_level(lines, tolerance) { return 0 }

  // But margins are much longer, so they show the slope more exactly.
  edges = lines + margins(runs)
  closer = best_slope(edges, slopes_near(rough, reach: 0.5, step: 0.05), tolerance)
  best = best_slope(edges, slopes_near(closer, reach: 0.05, step: 0.01), tolerance)
  gain = aligned_pairs(edges, best, tolerance) - aligned_pairs(edges, 0, tolerance)
  if is_clear_gain(gain, runs.size) { best } else { 0 }
}

// Chance alone lines up a few more pairs at some slope, and more of them on a fuller page.
fn is_clear_gain(pairs: F64, run_count: Size) -> Bool { pairs >= 20.0 + F64(run_count) / 2.0 }

// Nearly all of the pairs that line up do so to the very unit.
fn are_exactly_level(lines: [Edge], tolerance: F64) -> Bool {
  aligned_pairs(lines, 0, 1.0) >= 0.95 * aligned_pairs(lines, 0, tolerance)
}

// Words that follow each other in a line, from left to right.
type Run = List<Rect>

// A run ends at any space that's wider than usual. Otherwise it could cross a narrow gutter, and
// take the step between two columns' lines for a slope.
fn find_runs(words: [Word], height: Int, tolerance: F64) -> List<Run> {
  // Every tie is broken, so that the order of the page's file doesn't matter.
  boxes = words
    .map(word => word.box)
    .sorted_by(box => { (box.x.start, box.y.start, box.x.end, box.y.end) })

  neighbors = left_neighbors(boxes, height)
  spaces = neighbors.filter_map(neighbor => neighbor?.space).sorted()
  usual_space = spaces.get(spaces.size / 2) else return []

  var runs = List<Run>(), run_numbers = List<Size>()
  for at, box in boxes {
    if neighbors[at] is some(left) and F64(left.space - usual_space) <= tolerance {
      run_numbers.push(run_numbers[left.index])
      runs[run_numbers[at]].push(box)
    } else {
      run_numbers.push(runs.size)
      runs.push([box])
    }
  }

  runs
}

data Neighbor { index: Size, space: Int }

// For each of these boxes, which go from left to right, the nearest one that's just before it.
fn left_neighbors(boxes: [Rect], height: Int) -> List<Neighbor?> {
  // The page is divided into bands of half a word's height, and `latest` has each one's last box.
  var latest = Map<Int, Size>(), neighbors = List<Neighbor?>()
  for at, box in boxes {
    band = (2 * box.y.middle()).floor_div(height)
    nearby = [band - 1, band, band + 1].filter_map(other_band => {
      index = try latest.get(other_band)
      other = boxes[index]
      space = box.x.start - other.x.end
      is_level = box.y.shares_half(other.y)
      if is_level and space <= 2 * height { Neighbor { index, space } } else { none }
    })

    neighbors.push(nearby.min_by(neighbor => neighbor.space))
    latest[band] = at
  }

  neighbors
}

// An edge has points of which many would have the same `across` if the page were level.
data Point { along: F64, across: F64 }
type Edge = List<Point>

fn Point.new(along: Int, across: Int) -> Point { Point { along: F64(along), across: F64(across) } }

fn top_and_bottom(run: Run) -> List<Edge> {
  [
    run.map(box => Point(box.x.middle(), box.y.start)),
    run.map(box => Point(box.x.middle(), box.y.end)),
  ]
}

// Where the text falls toward the right, a margin drifts to the left, so x is negated.
fn margins(runs: [Run]) -> List<Edge> {
  [
    runs.map(run => run[0]).map(box => Point(box.y.middle(), -box.x.start)),
    runs.map(run => run[run.size - 1]).map(box => Point(box.y.middle(), -box.x.end)),
  ]
}

fn slopes_near(middle: Slope, reach: Degrees, step: Degrees) -> List<Slope> {
  var slopes = List<Slope>()
  for change in -reach.units..=reach.units by step.units {
    if Slope.of(middle + Degrees.units(change)) is some(slope) { slopes.push(slope) }
  }

  slopes
}

fn best_slope(edges: [Edge], slopes: [Slope], tolerance: F64) -> Slope {
  slopes.max_by(slope => (aligned_pairs(edges, slope, tolerance), -slope.units.abs()))
    else panic("there's a slope to try")
}

// Counts the pairs of each edge's points that line up at this slope.
fn aligned_pairs(edges: [Edge], slope: Slope, tolerance: F64) -> F64 {
  fall = radians(slope).tan()
  edges.sum(edge => close_pairs(edge.map(point => (point.across - fall * point.along) / tolerance)))
}

// Two values that are a distance d apart count as 1 - d² of a pair, or as nothing from 1 on. This
// keeps running sums, since a long margin has too many pairs to visit.
fn close_pairs(take values: List<F64>) -> F64 {
  values.sort()

  // The sums are of the distances back from the latest value to those from `first` on.
  var total = 0.0, first = 0, sum = 0.0, sum_of_squares = 0.0
  for at in 1..values.size {
    while values[at] - values[first] >= 1.0 {
      distance = values[at - 1] - values[first]
      sum -= distance
      sum_of_squares -= distance * distance
      first += 1
    }

    if first == at { continue }
    (count, step) = (F64(at - first), values[at] - values[at - 1])
    sum_of_squares += step * (2.0 * sum + count * step)
    sum += count * step
    total += count - sum_of_squares
  }

  total
}
