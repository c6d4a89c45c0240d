import ./limits { defaults }

const middle = Point(0, 0)

fn pierced(times: Int, at: Point = middle) -> RecentHoles {
  var recent = RecentHoles()
  for _ in 0..times { recent.add(at) }
  recent
}

fn stitch_to(hole: Point) -> Link { Link { hole, longest: defaults.max_stitch } }

fn eased(recent: RecentHoles, limits: Limits = defaults) -> Point {
  recent.ease(stitch_to(Point(-20, 0)), middle, stitch_to(Point(20, 0)), limits)
}

test "a spot takes three holes, and the fourth goes to the nearest free place" {
  expect eased(pierced(2)) == middle
  expect eased(pierced(3)).squared_distance(middle) == 5
}

test "only recent holes count" {
  var recent = pierced(3)
  for _ in 0..125 { recent.add(Point(500, 500)) }
  expect eased(recent) != middle
  recent.add(Point(500, 500))
  expect eased(recent) == middle
}

test "a hole stays if no place in reach is better" {
  expect eased(pierced(3), Limits { ..defaults, max_nudge: each(0, 2) }) == middle
}

test "if every place is crowded, the least crowded is taken" {
  var recent = pierced(3)
  recent.add(Point(-2, 0))
  recent.add(Point(0, -1))
  recent.add(Point(0, 2))
  recent.add(Point(0, -2))
  expect eased(recent, Limits { ..defaults, max_nudge: 1 }) == Point(1, 0)
}

test "a hole stays if moving it would stretch a stitch over the maximum" {
  (before, after) = (Point(-70, 0), Point(70, 0))
  expect pierced(9).ease(stitch_to(before), middle, stitch_to(after), defaults) == middle
}

test "easing makes no tiny stitch" {
  (before, after) = (Point(0, -4), Point(-4, 0))
  place = pierced(9).ease(stitch_to(before), middle, stitch_to(after), defaults)
  expect place != middle
  expect place.squared_distance(before) >= 16 and place.squared_distance(after) >= 16
}

test "a hole at the corner of the grid moves inward" {
  corner = Point(-1_000_000, -1_000_000)
  expect pierced(3, corner).ease(none, corner, none, defaults) == Point(-999_998, -999_999)
}
