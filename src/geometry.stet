// Positions on a page. x grows to the right, and y grows downward.

const max_coordinate = 1_000_000_000

// This range is only here to keep sums and products of lengths within an Int.
pub type Coordinate = Int where -max_coordinate <= it <= max_coordinate

// The way that a cut or a printed line runs. A vertical cut separates left from right.
pub type Direction = vertical | horizontal

pub data Span { start: Coordinate, end: Coordinate } where start <= end

pub fn Span.between(a: Coordinate, b: Coordinate) -> Span {
  Span { start: min(a, b), end: max(a, b) }
}

pub fn Span.length(self) -> Int { @end - @start }

pub data Rect { x: Span, y: Span }
