// Eases spots where recent needle holes crowd together, by moving the next hole a little aside.
import ./grid { Coordinate, Length, Point, spans_at_most }
import ./limits { Limits, Nudge }
import ./rules { Mark, is_tiny }

const remembered_holes = 128

// A neighboring hole on the same thread, and how long the thread to it may be.
pub data Link { hole: Point, longest: Length }

pub spec fn suits(neighbor: Link?, place: Point, limits: Limits) -> Bool {
  link = neighbor else return true
  spans_at_most(link.hole, place, link.longest) and not is_tiny(link.hole, place, limits)
}

// The cloth keeps its holes, so these span cuts and colors, and include the locks' holes.
// Counting over a List is so much faster than over a Deque that it pays to shift the List.
pub type RecentHoles { pub readonly holes: List<Point> }

pub fn RecentHoles.new() -> RecentHoles { RecentHoles { holes: [] } }

pub fn RecentHoles.add(edit self, hole: Point) {
  if @holes.size == remembered_holes { @holes.remove(0) }
  @holes.push(hole)
}

// These are the latest of all the holes that were made.
pub spec fn RecentHoles.are_latest_of(self, marks: [Mark]) -> Bool {
  @holes.size == min(marks.size, 128)
    and every i in 0..@holes.size { @holes[i] == marks[marks.size - @holes.size + i].at }
}

// What the claims mean by crowded. It's 0 for a spot that can take another hole.
pub spec fn RecentHoles.crowding(self, spot: Point, limits: Limits) -> Int {
  count = @holes.count(hole => spans_at_most(hole, spot, limits.crowd_radius))
  if count < limits.crowd_holes { 0 } else { count - limits.crowd_holes + 1 }
}

// Returns where to make a hole that's planned between `before` and `after`. That's the nearest
// place in reach that isn't crowded, or else the least crowded.
pub fn RecentHoles.ease(
  self,
  before: Link?,
  planned: Point,
  after: Link?,
  limits: Limits,
) -> Point {
  claim spans_at_most(planned, result, limits.max_nudge)
  claim result == planned or (suits(before, result, limits) and suits(after, result, limits))

  // A hole only moves to a less crowded place, and no place that it could go to is better.
  claim result == planned or @crowding(result, limits) < @crowding(planned, limits)
  claim every place: Point {
    if spans_at_most(planned, place, limits.max_nudge)
        and suits(before, place, limits)
        and suits(after, place, limits) {
      @crowding(result, limits) <= @crowding(place, limits)
    }
  }

  var best = planned, best_cost = (@excess(planned, limits), 0)
  if best_cost.0 == 0 { return planned }

  places = places_around(planned, limits.max_nudge)
  for done, place in places {
    invariant best_cost.0 == @crowding(best, limits)
    invariant if best == planned {
      best_cost.1 == 0
    } else {
      best_cost.0 < @crowding(planned, limits)
    }

    invariant every tried in places[..done] {
      if suits(before, tried, limits) and suits(after, tried, limits) {
        best_cost.0 <= @crowding(tried, limits)
      }
    }

    if not (allows(before, place, limits) and allows(after, place, limits)) { continue }

    cost = (@excess(place, limits), place.squared_distance(planned))
    if cost < best_cost {
      best = place
      best_cost = cost
    }
  }

  best
}

// How many holes too many a spot would have, with one more at its middle.
fn RecentHoles.excess(self, middle: Point, limits: Limits) -> Int {
  claim result == @crowding(middle, limits)

  nearby = @holes.count(hole => hole.is_within(limits.crowd_radius, middle))
  max(nearby + 1 - limits.crowd_holes, 0)
}

// Whether the thread from a neighbor to this place would be neither too long nor tiny.
fn allows(neighbor: Link?, place: Point, limits: Limits) -> Bool {
  link = neighbor else return true
  link.hole.is_within(link.longest, place)
    and not link.hole.is_closer_than(limits.min_stitch, place)
}

fn places_around(middle: Point, reach: Nudge) -> List<Point> {
  claim every place in result { spans_at_most(middle, place, reach) }
  claim every place: Point {
    if spans_at_most(middle, place, reach) { result.has(place) }
  }

  var places = List<Point>()
  for down in -reach..reach + 1 {
    invariant has_places_before(places, middle, reach, down, -reach)

    for across in -reach..reach + 1 {
      x = Coordinate.of(middle.x + across) else continue
      y = Coordinate.of(middle.y + down) else continue
      if middle.is_within(reach, Point(x, y)) { places.push(Point(x, y)) }
    }
  }

  places
}

// The list has every place in reach that comes before this row and column.
spec fn has_places_before(
  places: [Point],
  middle: Point,
  reach: Int,
  down: Int,
  across: Int,
) -> Bool {
  every place: Point {
    (x, y) = (place.x - middle.x, place.y - middle.y)
    if spans_at_most(middle, place, reach) and (y < down or (y == down and x < across)) {
      places.has(place)
    }
  }
}
