// The machine's integer grid. Lengths are compared by their squares, so no comparison rounds.

// At 0.1 mm a unit this is 100 m, far beyond any frame. It keeps the squares from overflowing.
pub const max_coordinate = 1_000_000

pub type Coordinate = Int where -max_coordinate <= it <= max_coordinate
pub type Length = Int where 0 <= it < max_coordinate

pub data Point { x: Coordinate, y: Coordinate }

pub fn Point.new(x: Coordinate, y: Coordinate) -> Point { Point { x, y } }

pub fn Point.squared_distance(self, other: Point) -> Int {
  (other.x - @x) * (other.x - @x) + (other.y - @y) * (other.y - @y)
}

pub fn Point.is_within(self, length: Length, other: Point) -> Bool {
  @squared_distance(other) <= length * length
}
