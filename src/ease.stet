// Eases spots where recent needle holes crowd together, by moving the next hole a little aside.
import ./grid { Coordinate, Point }
import ./limits { Limits, Nudge }

const remembered_holes = 128

// The cloth keeps its holes, so these span cuts and colors, and include the locks' holes.
pub type RecentHoles { holes: Deque<Point> }

pub fn RecentHoles.new() -> RecentHoles { RecentHoles { holes: Deque() } }

pub fn RecentHoles.add(edit self, hole: Point) {
  if @holes.size == remembered_holes { @holes.pop_front() }
  @holes.push_back(hole)
}

// Returns where to make a hole that's planned between `before` and `after`. That's the nearest
// place in reach that isn't crowded, or else the least crowded.
pub fn RecentHoles.ease(
  self,
  before: Point,
  planned: Point,
  after: Point,
  limits: Limits,
) -> Point {
  var best = planned, best_cost = (@excess(planned, limits), 0)
  if best_cost.0 == 0 { return planned }

  for place in places_around(planned, limits.max_nudge) {
    if not (is_good_stitch(before, place, limits) and is_good_stitch(place, after, limits)) {
      continue
    }

    cost = (@excess(place, limits), place.squared_distance(planned))
    if cost < best_cost {
      best = place
      best_cost = cost
    }
  }

  best
}

// How many holes too many a spot would have, with one more at its middle.
fn RecentHoles.excess(self, middle: Point, limits: Limits) -> Int {
  nearby = @holes.count(hole => hole.is_within(limits.crowd_radius, middle))
  max(nearby + 1 - limits.crowd_holes, 0)
}

fn is_good_stitch(from: Point, to: Point, limits: Limits) -> Bool {
  from.is_within(limits.max_stitch, to) and not from.is_closer_than(limits.min_stitch, to)
}

fn places_around(middle: Point, reach: Nudge) -> List<Point> {
  var places = List<Point>()
  for down in -reach..=reach {
    for across in -reach..=reach {
      x = Coordinate.of(middle.x + across) else continue
      y = Coordinate.of(middle.y + down) else continue
      if middle.is_within(reach, Point(x, y)) { places.push(Point(x, y)) }
    }
  }

  places
}
