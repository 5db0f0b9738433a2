// Positions on a page. x grows to the right, and y grows downward.

const max_coordinate = 1_060_000_000

// This range is only here to keep sums and products of lengths within an Int. It leaves room
// to straighten any page, which moves a box by up to 5.4% of the largest coordinate in a file.
pub type Coordinate = Int where -max_coordinate <= it <= max_coordinate

// The way that a cut or a printed line runs. A vertical cut separates left from right.
pub type Direction = vertical | horizontal

pub data Span { start: Coordinate, end: Coordinate } where start <= end

pub fn Span.between(a: Coordinate, b: Coordinate) -> Span {
  Span { start: min(a, b), end: max(a, b) }
}

pub fn Span.length(self) -> Int { @end - @start }

pub fn Span.middle(self) -> Coordinate { @start + @length() / 2 }

pub fn Span.has(self, position: Int) -> Bool { @start <= position <= @end }

// Returns the part that's in both spans, or none if they don't meet.
pub fn Span.overlap(self, other: Span) -> Span? {
  (start, end) = (max(@start, other.start), min(@end, other.end))
  if start <= end { Span { start, end } } else { none }
}

// The length that's in both spans. If they don't meet, it's minus the distance between them.
pub fn Span.shared(self, other: Span) -> Int { min(@end, other.end) - max(@start, other.start) }

// Whether at least half of the shorter span is in the other. Two boxes whose heights share that
// much could be in one line.
pub fn Span.shares_half(self, other: Span) -> Bool {
  2 * @shared(other) >= min(@length(), other.length())
}

pub fn Span.union(self, other: Span) -> Span {
  Span { start: min(@start, other.start), end: max(@end, other.end) }
}

pub data Rect { x: Span, y: Span }

// The side that a cut in this direction would divide.
pub fn Rect.across(self, direction: Direction) -> Span {
  match direction {
    :vertical => @x
    :horizontal => @y
  }
}

// The side that a cut in this direction would run beside.
pub fn Rect.along(self, direction: Direction) -> Span {
  match direction {
    :vertical => @y
    :horizontal => @x
  }
}

pub fn Rect.union(self, other: Rect) -> Rect { Rect { x: @x.union(other.x), y: @y.union(other.y) } }

// Boxes that only touch don't overlap.
pub fn Rect.overlaps(self, other: Rect) -> Bool {
  @x.shared(other.x) > 0 and @y.shared(other.y) > 0
}

pub spec fn is_inside(inner: Rect, outer: Rect) -> Bool {
  outer.x.start <= inner.x.start
    and inner.x.end <= outer.x.end
    and outer.y.start <= inner.y.start
    and inner.y.end <= outer.y.end
}

// A middle that's on the border of two areas is in the left or the top one.
pub spec fn has_middle_in(box: Rect, area: Rect) -> Bool {
  2 * area.x.start < box.x.start + box.x.end <= 2 * area.x.end
    and 2 * area.y.start < box.y.start + box.y.end <= 2 * area.y.end
}

pub fn Rect.has_middle_of(self, box: Rect) -> Bool {
  claim result == has_middle_in(box, self)

  @x.has_middle_of(box.x) and @y.has_middle_of(box.y)
}

fn Span.has_middle_of(self, other: Span) -> Bool {
  2 * @start < other.start + other.end <= 2 * @end
}

// Returns the left and right parts, or the top and bottom ones.
pub fn Rect.divide(self, direction: Direction, position: Coordinate) -> (Rect, Rect) {
  require @across(direction).has(position)

  Span { start, end } = @across(direction)
  (before, after) = (Span { start, end: position }, Span { start: position, end })
  match direction {
    :vertical => (Rect { x: before, y: @y }, Rect { x: after, y: @y })
    :horizontal => (Rect { x: @x, y: before }, Rect { x: @x, y: after })
  }
}
