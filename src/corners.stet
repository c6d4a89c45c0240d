// Chooses which of the holes that merging holds is the next to keep: the first corner, or else the
// first hole. In each function, `kept` is the last hole that was kept, and `held` follows it.
import ./grid { Point, spans_under }
import ./limits { Minimum }

// Rounding to the grid can put a hole of a straight line this far off it.
const grid_noise = 1

// Narrows the held holes down to the next one to keep, and returns its position. The needle is now
// at `needle`.
pub fn choose(kept: Point, held: [Point], needle: Point, shortest: Minimum) -> Int {
  proved require held.size > 0 and not spans_under(kept, held[0], shortest)
  claim can_keep(kept, held, result, shortest)

  if held.size == 1 { return 0 }

  count = count_candidates(kept, held, shortest)
  var holes = held[..count], after = held.get(count) else needle
  loop {
    invariant holes.size > 0 and holes.is_prefix_of(held)
    invariant every hole in holes { not spans_under(kept, hole, shortest) }

    at = find_corner(kept, holes, after) else return 0
    corner = holes[at]
    if find_exit(holes, at, shortest) is some(exit) {
      // The needle may have turned again since, so look again from nearer.
      after = holes[exit]
      holes = holes[..exit]
    } else {
      // A hole that's too far back to merge into the corner has to be settled first.
      earlier = holes[..at].find_last_where(hole => not corner.is_closer_than(shortest, hole))
        else return at
      after = corner
      holes = holes[..earlier + 1]
    }
  }
}

// Whether the held hole at `at` is a full stitch away, and all those before it can merge into it.
pub fn can_keep(kept: Point, held: [Point], at: Int, shortest: Minimum) -> Bool {
  0 <= at < held.size
    and not kept.is_closer_than(shortest, held[at])
    and held[..at].all(hole => held[at].is_closer_than(shortest, hole))
}

// Finds the first hole after the one at `at` that's too far from it to merge into it.
pub fn find_exit(holes: [Point], at: Int, shortest: Minimum) -> Int? {
  require 0 <= at < holes.size

  at + 1 + try holes[at + 1..].find_where(hole => not holes[at].is_closer_than(shortest, hole))
}

// How many held holes to choose among. A corner may not show against the holes that come after the
// line has doubled back, so these stop where the needle leaves its first turn back.
fn count_candidates(kept: Point, held: [Point], shortest: Minimum) -> Int {
  proved require held.size > 0 and not spans_under(kept, held[0], shortest)
  claim 0 < result <= held.size
  claim every hole in held[..result] { not spans_under(kept, hole, shortest) }

  // A needle that's come back near the kept hole has turned around too.
  var count = held.find_where(hole => kept.is_closer_than(shortest, hole)) else held.size
  for at, hole in held {
    if at >= count { break }

    exit = find_exit(held[..count], at, shortest) else continue
    if hole.turns_back(kept, held[exit]) { count = exit }
  }

  count
}

// Finds the hole that's the longest way around from `before` to `after`, unless it's on the line
// between them. The hole that's furthest from that line may be beside the tip, if the corner's two
// sides differ in length.
fn find_corner(before: Point, holes: [Point], after: Point) -> Int? {
  at = try holes.find_max_by(hole => before.distance(hole) + hole.distance(after))
  if holes[at].is_near_segment(grid_noise, before, after) { none } else { at }
}
