// Locking stitches, which keep a cut end from unraveling.
import ./divide { divide }
import ./grid { Point, spans_under, triangle_inequality }
import ./limits { Limits }
import ./rules { is_small_stitch }

// Returns small stitches that go from `anchor` toward `guide` and back. The guide is the other
// end of a stitch at the anchor, so the lock lies on that stitch and doesn't show. If there's no
// such stitch, it's the anchor itself.
pub fn lock(anchor: Point, guide: Point, limits: Limits) -> List<Point> {
  claim (result.size == 2 or result.size == 4) and result[result.size - 1] == anchor
  claim is_small_stitch(anchor, result[0], limits)
  claim every i in 1..result.size { is_small_stitch(result[i - 1], result[i], limits) }

  toward = if guide.is_closer_than(limits.min_stitch, anchor) {
    beside(anchor, limits)
  } else {
    guide
  }

  steps = divide(anchor, toward, limits.lock_stitch)

  // A short stitch has room for one step. Sewing that twice would crowd both of its holes.
  if steps.size == 1 { return [steps[0], anchor] }

  is_tiny = anchor.is_closer_than(limits.min_stitch, steps[0])
    or steps[0].is_closer_than(limits.min_stitch, steps[1])
  if is_tiny and full_step(anchor, toward, limits) is some(step) { return [step, anchor] }

  [steps[0], steps[1], steps[0], anchor]
}

// The nearest hole on the way that isn't a tiny stitch away, unless that's too far for a lock.
fn full_step(anchor: Point, toward: Point, limits: Limits) -> Point? {
  claim if result is some(step) {
    is_small_stitch(anchor, step, limits)
  } else {
    limits.lock_stitch < limits.min_stitch + 2 or spans_under(anchor, toward, limits.min_stitch)
  }

  holes = divide(anchor, toward, 2)
  at = try holes.find_where(hole => not anchor.is_closer_than(limits.min_stitch, hole))
  spec before = if at == 0 { anchor } else { holes[at - 1] }
  proof triangle_inequality(anchor, before, holes[at], limits.min_stitch, 2)
  if anchor.is_within(limits.lock_stitch, holes[at]) { holes[at] } else { none }
}

// The guide for a hole that has no stitch long enough to hold a lock. It's two steps away, toward
// the middle of the grid so that it can't be over the edge.
fn beside(anchor: Point, limits: Limits) -> Point {
  reach = limits.lock_stitch + 1
  Point(if anchor.x > 0 { anchor.x - reach } else { anchor.x + reach }, anchor.y)
}
