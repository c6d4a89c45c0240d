const origin = Point(0, 0)

test "a right angle is sharp, but doesn't turn back" {
  corner = Point(100, 0)
  expect corner.turns_back(origin, each(Point(99, 100), origin))
  expect not corner.turns_back(origin, each(Point(100, 100), Point(200, 0)))
  expect corner.turns_sharply(origin, Point(100, 100))
  expect not corner.turns_sharply(origin, Point(101, 100))
}

test "a line is endless, and the distance itself counts as near" {
  end = Point(30, 40)
  hole = each(Point(4, -3), Point(11, 23), Point(304, 397), Point(-304, -397))
  expect hole.is_near_line(5, origin, end) and not hole.is_near_line(4, origin, end)
}

test "a segment stops at its ends" {
  end = Point(30, 40)
  hole = each(Point(4, -3), Point(11, 23), Point(33, 44), Point(-5, 0))
  expect hole.is_near_segment(5, origin, end) and not hole.is_near_segment(4, origin, end)
}

test "a hole is as far from a segment as from its nearest part" {
  (hole, end, length) =
    each((Point(5, 3), Point(10, 0), 3), (Point(12, 0), Point(10, 0), 2), (Point(3, 4), origin, 5))

  expect hole.is_near_segment(length, origin, end)
  expect not hole.is_near_segment(length - 1, origin, end)
}

test "one place is a segment, but not a line" {
  expect Point(0, 2).is_near_segment(2, origin, origin)
  expect not Point(1, 2).is_near_segment(2, origin, origin)
  expect not origin.is_near_line(2, origin, origin)
}

test "nothing rounds, even across the whole grid" {
  (start, end) = (Point(-1_000_000, -750_000), Point(1_000_000, 750_000))
  expect Point(-2, 1).is_near_segment(2, start, end)
  expect not Point(-1, 2).is_near_segment(2, start, end)

  // These lines pass a trillionth of a unit or so outside the limit, and inside it.
  expect not Point(2, 0).is_near_line(1, origin, Point(716_035, 413_403))
  expect Point(2, 0).is_near_line(1, origin, Point(978_122, 564_719))
}
