// Locking stitches, which keep a cut end from unraveling.
import ./divide { divide }
import ./grid { Point, spans_at_most, spans_under, triangle_inequality }
import ./limits { Limits, Minimum, StitchLimit }
import ./rules { is_small_stitch }
import ./squares { square_grows }

// Returns small stitches that go from `anchor` toward `guide` and back. The guide is the other
// end of a stitch at the anchor, so the lock lies on that stitch and doesn't show. If there's no
// such stitch, it's the anchor itself.
pub fn lock(anchor: Point, guide: Point, limits: Limits) -> List<Point> {
  claim (result.size == 2 or result.size == 4) and result[result.size - 1] == anchor
  claim is_small_stitch(anchor, result[0], limits)
  claim every i in 1..result.size { is_small_stitch(result[i - 1], result[i], limits) }

  toward = if guide.is_closer_than(limits.min_stitch, anchor) {
    beside(anchor, limits)
  } else {
    guide
  }

  steps = divide(anchor, toward, limits.lock_stitch)

  // A short stitch has room for one step. Sewing that twice would crowd both of its holes.
  if steps.size == 1 { return [steps[0], anchor] }

  if has_step_under(limits.min_stitch, anchor, steps)
      and one_step(anchor, toward, limits.min_stitch, limits.lock_stitch) is some(step) {
    return [step, anchor]
  }

  // Even with no room for a full step, there's room for one that's within 2 of the limit.
  nearly_full = (limits.lock_stitch - 2).clamp(1, limits.min_stitch)
  proof square_grows(nearly_full, limits.min_stitch)
  if has_step_under(nearly_full, anchor, steps)
      and one_step(anchor, toward, nearly_full, limits.lock_stitch) is some(step) {
    return [step, anchor]
  }

  prove is_small_stitch(anchor, steps[0], limits) and is_small_stitch(steps[0], steps[1], limits)
  [steps[0], steps[1], steps[0], anchor]
}

fn has_step_under(length: Minimum, anchor: Point, steps: [Point]) -> Bool {
  require steps.size >= 2

  anchor.is_closer_than(length, steps[0]) or steps[0].is_closer_than(length, steps[1])
}

// The nearest hole on the way that's at least `shortest` away, unless that's beyond `longest`.
fn one_step(anchor: Point, toward: Point, shortest: Minimum, longest: StitchLimit) -> Point? {
  claim if result is some(step) {
    not spans_under(anchor, step, shortest) and spans_at_most(anchor, step, longest)
  } else {
    longest < shortest + 2 or spans_under(anchor, toward, shortest)
  }

  holes = divide(anchor, toward, 2)
  at = try holes.find_where(hole => not anchor.is_closer_than(shortest, hole))
  spec before = if at == 0 { anchor } else { holes[at - 1] }
  proof triangle_inequality(anchor, before, holes[at], shortest, 2)
  if anchor.is_within(longest, holes[at]) { holes[at] } else { none }
}

// The guide for a hole that has no stitch long enough to hold a lock. It's two steps away, toward
// the middle of the grid so that it can't be over the edge.
fn beside(anchor: Point, limits: Limits) -> Point {
  reach = limits.lock_stitch + 1
  Point(if anchor.x > 0 { anchor.x - reach } else { anchor.x + reach }, anchor.y)
}
