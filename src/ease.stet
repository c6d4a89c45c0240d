// Eases spots where recent needle holes crowd together, by moving the next hole a little aside.
import ./grid { Coordinate, Length, Point, spans_at_most }
import ./limits { Limits, Nudge }
import ./rules { is_tiny }

const remembered_holes = 128

// A neighboring hole on the same thread, and how long the thread to it may be.
pub data Link { hole: Point, longest: Length }

pub spec fn suits(neighbor: Link?, place: Point, limits: Limits) -> Bool {
  link = neighbor else return true
  spans_at_most(link.hole, place, link.longest) and not is_tiny(link.hole, place, limits)
}

// The cloth keeps its holes, so these span cuts and colors, and include the locks' holes.
pub type RecentHoles { holes: Deque<Point> }

pub fn RecentHoles.new() -> RecentHoles { RecentHoles { holes: Deque() } }

pub fn RecentHoles.add(edit self, hole: Point) {
  if @holes.size == remembered_holes { @holes.pop_front() }
  @holes.push_back(hole)
}

// Returns where to make a hole that's planned between `before` and `after`. That's the nearest
// place in reach that isn't crowded, or else the least crowded.
pub fn RecentHoles.ease(
  self,
  before: Link?,
  planned: Point,
  after: Link?,
  limits: Limits,
) -> Point {
  claim spans_at_most(planned, result, limits.max_nudge)
  claim result == planned or (suits(before, result, limits) and suits(after, result, limits))

  var best = planned, best_cost = (@excess(planned, limits), 0)
  if best_cost.0 == 0 { return planned }

  for place in places_around(planned, limits.max_nudge) {
    if not (allows(before, place, limits) and allows(after, place, limits)) { continue }

    cost = (@excess(place, limits), place.squared_distance(planned))
    if cost < best_cost {
      best = place
      best_cost = cost
    }
  }

  best
}

// How many holes too many a spot would have, with one more at its middle.
fn RecentHoles.excess(self, middle: Point, limits: Limits) -> Int {
  nearby = @holes.count(hole => hole.is_within(limits.crowd_radius, middle))
  max(nearby + 1 - limits.crowd_holes, 0)
}

// Whether the thread from a neighbor to this place would be neither too long nor tiny.
fn allows(neighbor: Link?, place: Point, limits: Limits) -> Bool {
  link = neighbor else return true
  link.hole.is_within(link.longest, place)
    and not link.hole.is_closer_than(limits.min_stitch, place)
}

fn places_around(middle: Point, reach: Nudge) -> List<Point> {
  claim every place in result { spans_at_most(middle, place, reach) }

  var places = List<Point>()
  for down in -reach..=reach {
    for across in -reach..=reach {
      x = Coordinate.of(middle.x + across) else continue
      y = Coordinate.of(middle.y + down) else continue
      if middle.is_within(reach, Point(x, y)) { places.push(Point(x, y)) }
    }
  }

  places
}
