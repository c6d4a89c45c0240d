// The machine's integer grid. Lengths are compared by their squares, so no comparison rounds.

// At 0.1 mm a unit this is 100 m, far beyond any frame. It keeps the squares from overflowing.
pub const max_coordinate = 1_000_000

pub type Coordinate = Int where -max_coordinate <= it <= max_coordinate

pub data Point { x: Coordinate, y: Coordinate }

pub fn Point.new(x: Coordinate, y: Coordinate) -> Point { Point { x, y } }
