// The machine's integer grid. Lengths are compared by their squares, so no comparison rounds.
import ./squares { dot_product_limit }

// At 0.1 mm a unit this is 100 m, far beyond any frame. It keeps the squares from overflowing.
pub const max_coordinate = 1_000_000

pub type Coordinate = Int where -max_coordinate <= it <= max_coordinate
pub type Length = Int where 0 <= it < max_coordinate

pub data Point { x: Coordinate, y: Coordinate }

pub fn Point.new(x: Coordinate, y: Coordinate) -> Point { Point { x, y } }

pub fn Point.squared_distance(self, other: Point) -> Int {
  (other.x - @x) * (other.x - @x) + (other.y - @y) * (other.y - @y)
}

pub fn Point.distance(self, other: Point) -> F64 { F64(@squared_distance(other)).sqrt() }

// What the claims mean by a length. It shares no arithmetic with the code.
pub spec fn spans_at_most(from: Point, to: Point, length: Int) -> Bool {
  (to.x - from.x) * (to.x - from.x) + (to.y - from.y) * (to.y - from.y) <= length * length
}

pub spec fn spans_under(from: Point, to: Point, length: Int) -> Bool {
  (to.x - from.x) * (to.x - from.x) + (to.y - from.y) * (to.y - from.y) < length * length
}

// The distance to the line is twice the area of the three points' triangle, over its base.
pub spec fn lies_near_line(at: Point, start: Point, end: Point, length: Int) -> Bool {
  (width, height) = (end.x - start.x, end.y - start.y)
  twice_area = (at.x - start.x) * height - (at.y - start.y) * width
  start != end and twice_area * twice_area <= length * length * (width * width + height * height)
}

pub spec fn lies_near_segment(at: Point, start: Point, end: Point, length: Int) -> Bool {
  (width, height) = (end.x - start.x, end.y - start.y)
  along = (at.x - start.x) * width + (at.y - start.y) * height
  spans_at_most(at, start, length)
    or spans_at_most(at, end, length)
    or (0 <= along <= width * width + height * height and lies_near_line(at, start, end, length))
}

// The stitches from `start` through these holes are each at least `length` long.
pub spec fn is_spaced(start: Point, holes: [Point], length: Int) -> Bool {
  (holes.size == 0 or not spans_under(start, holes[0], length))
    and every i in 1..holes.size { not spans_under(holes[i - 1], holes[i], length) }
}

pub fn Point.is_within(self, length: Length, other: Point) -> Bool {
  claim result == spans_at_most(self, other, length)

  @squared_distance(other) <= length * length
}

pub fn Point.is_closer_than(self, length: Length, other: Point) -> Bool {
  claim result == spans_under(self, other, length)

  @squared_distance(other) < length * length
}

// Whether this is within `length` of the endless line through `start` and `end`. If those are the
// same place there's no such line, and nothing is near it.
pub fn Point.is_near_line(self, length: Length, start: Point, end: Point) -> Bool {
  claim result == lies_near_line(self, start, end, length)

  across = i128((@x - start.x) * (end.y - start.y) - (@y - start.y) * (end.x - start.x))
  start != end and across * across <= i128(length * length) * start.squared_distance(end)
}

// Whether this is within `length` of the segment from `start` to `end`.
pub fn Point.is_near_segment(self, length: Length, start: Point, end: Point) -> Bool {
  claim if result { lies_near_segment(self, start, end, length) }

  // This goes from 0 abreast of the start to the squared length abreast of the end. Beyond those,
  // the nearest part of the segment is that end.
  along = (@x - start.x) * (end.x - start.x) + (@y - start.y) * (end.y - start.y)
  if along <= 0 { return @is_within(length, start) }
  if along >= start.squared_distance(end) { return @is_within(length, end) }
  @is_near_line(length, start, end)
}

// Whether a needle turns here by more than a right angle, on its way from `before` to `after`.
pub fn Point.turns_back(self, before: Point, after: Point) -> Bool {
  (@x - before.x) * (after.x - @x) + (@y - before.y) * (after.y - @y) < 0
}

// Whether it turns by a right angle or more.
pub fn Point.turns_sharply(self, before: Point, after: Point) -> Bool {
  (@x - before.x) * (after.x - @x) + (@y - before.y) * (after.y - @y) <= 0
}

pub proof fn triangle_inequality(from: Point, via: Point, to: Point, first: Int, second: Int) {
  require first >= 0, second >= 0, spans_under(from, via, first), spans_at_most(via, to, second)
  claim spans_under(from, to, first + second)

  dot_product_limit(via.x - from.x, via.y - from.y, to.x - via.x, to.y - via.y, first, second)
}
