import ./limits { defaults }

test "a lock goes two steps along its stitch, and back" {
  expect lock(Point(0, 0), Point(0, 42), defaults)
    == [Point(0, 7), Point(0, 14), Point(0, 7), Point(0, 0)]
}

test "a lock doesn't overshoot a short stitch" {
  expect lock(Point(0, 0), Point(3, 4), defaults) == [Point(3, 4), Point(0, 0)]
}

test "a lone hole is locked, even at the edge of the grid" {
  side = each(-1, 1)
  edge = Point(side * 1_000_000, 0)
  expect lock(edge, edge, defaults)
    == [Point(side * 999_996, 0), Point(side * 999_992, 0), Point(side * 999_996, 0), edge]
}

test "a lock takes one step if two would be tiny" {
  expect lock(Point(0, 0), Point(5, 5), defaults) == [Point(3, 3), Point(0, 0)]
  expect lock(Point(5, 5), Point(0, 0), defaults) == [Point(2, 2), Point(5, 5)]
}

test "a lock that has no room for a full step takes a nearly full one" {
  limits = Limits { ..defaults, min_stitch: each(6, 7) }
  expect lock(Point(0, 0), Point(5, 5), limits) == [Point(4, 4), Point(0, 0)]
}

test "a lock is tiny if the options ask for that" {
  expect lock(Point(0, 0), Point(30, 0), Limits { ..defaults, lock_stitch: 3 })
    == [Point(3, 0), Point(6, 0), Point(3, 0), Point(0, 0)]
}
